// Reads CSV that has a header, and whose rows each take one line and have a cell for each heading.
import csv
import ./input { Mistake, line_breaks }

// The current row is the header at first, and then the one that `next` found.
pub type Rows { text: Str, reader: csv.Reader, width: Size }
  claim @reader.separator_byte() == ',' and not @reader.is_exact()

// Reads the header, which has no cells if the file is empty.
pub fn Rows.new(text: Str) -> Rows {
  claim if succeeds { result.unread() == rows_below_header(text) }
  claim if succeeds and are_single_lines(result.unread()) { are_single_lines(all_rows(text)) }

  // A named_reader won't do, since it refuses a repeated heading even if that column is ignored.
  var reader = csv.reader(text, ',')
  _ = read_row(edit reader, text)
  Rows { text, width: reader.row.size, reader }
}

pub fn Rows.cells(self) -> [Text] { @reader.row }

pub fn Rows.line(self) -> Int { @reader.line }

// Moves to the next row that isn't blank, or returns false if there's none.
pub fn Rows.next(edit self) -> Bool {
  spec before = (old self).unread()

  // Only blank rows are passed over, and none of those has a line break.
  claim if succeeds {
    filled_rows(before) == filled_rows(@unread()) + if result { 1 } else { 0 }
  }

  claim if succeeds and are_single_lines(@unread()) { are_single_lines(before) }
  claim if succeeds and not result { @unread().size == 0 }

  while read_row(edit @reader, @text) {
    invariant filled_rows(before) == filled_rows(@unread())
    invariant if are_single_lines(@unread()) { are_single_lines(before) }

    if @cells().size != @width {
      message = "a row has a different number of cells than the header"
      fail Mistake { line: @line(), message }
    }

    // A spreadsheet saves an empty row as a line of commas.
    if not @cells().all(cell => cell.is_blank()) { return true }
  }

  false
}

fn read_row(edit reader: csv.Reader, text: Str) -> Bool {
  is_found = reader.next() catch e { fail csv_mistake(text, e) }
  if is_found { refuse_line_breaks(reader.row, reader.line) }
  is_found
}

// Two stray quotes, such as ditto marks, are valid CSV for a single cell that takes in every
// customer between them. Nothing in its text tells that for sure from an address of several lines.
fn refuse_line_breaks(row: [Text], line: Int) {
  claim if succeeds {
    every text in row { not text.has('\n') and not text.has('\r') }
  }

  if row.any(text => line_breaks.any(line_break => text.contains(line_break))) {
    message = "a cell has a line break, or a quote isn't closed on this line"
    fail Mistake { line, message }
  }
}

// The CSV reader follows an open quote onto later lines, and may only fail on one that's correct.
// The rows that it read before each took one line, so their quotes come in pairs.
fn csv_mistake(text: Str, error: csv.ParseError) -> Mistake {
  reason = "{error.kind.message()}"
  for index, each in text.lines().first_items(error.line) {
    if each.count("\"") % 2 == 0 { continue }

    line = index + 1
    if line < error.line or error.kind is :unclosed_quote {
      return Mistake { line, message: "a quote isn't closed" }
    }

    // A later cell's opening quote may have been taken for the one that's missing.
    return Mistake { line, message: "{reason}, or a quote isn't closed" }
  }

  Mistake { line: error.line, message: reason }
}

// The terms below describe a file's rows, for the claims to use.

pub spec fn Rows.unread(self) -> List<List<List<u8>>> { csv.table_of(@reader.remaining(), ',') }

pub spec fn all_rows(text: Str) -> List<List<List<u8>>> {
  csv.table_of(csv.without_bom(text, true), ',')
}

pub spec fn rows_below_header(text: Str) -> List<List<List<u8>>> {
  csv.table_of(csv.after_records(csv.without_bom(text, true), ',', exact: false, n: 1), ',')
}

// Counts the rows that aren't blank.
pub spec fn filled_rows(rows: [List<List<u8>>]) -> Int { rows.count(row => not is_blank_row(row)) }

spec fn is_blank_row(row: [List<u8>]) -> Bool {
  every text in row {
    every char in utf8_chars(text) { is_blank_char(char) }
  }
}

pub spec fn are_single_lines(rows: [List<List<u8>>]) -> Bool {
  every row in rows { is_on_one_line(row) }
}

spec fn is_on_one_line(row: [List<u8>]) -> Bool {
  every text in row { not text.has('\n') and not text.has('\r') }
}
