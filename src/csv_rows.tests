// These tests of quotes and line breaks read their rows as a customers' file.
import server/scenarios
import ./customer_file { customer_mistake, find_mistake, parse_customers, several_lines }
import ./input_model { first_bad_line }
import ./main { expect_refusal }

test "a missing quote is reported on its own line, and not on the next with a quote"
    with scenarios {
  customers = """
    name,start,weeks,access
    "Ash, 1 Elm Road,2027-01-04,1,any
    Birch,2027-01-04,1,any
    "Cedar, 3 Oak Road",2027-01-04,1,any
    """
  expect_refusal(customers, "customers:2: a quote isn't closed")
}

test "a missing quote in the header is reported there" with scenarios {
  expect_refusal(
    "name,start,weeks,\"access\n\"Cedar, 3 Oak Road\",2027-01-04,1,any\n",
    "customers:1: a quote isn't closed",
  )
}

test "a missing quote is mentioned even if another quoted cell follows on its line" with scenarios {
  expect_refusal(
    "name,start,weeks,access\n\"Ash, 1 Elm Road,2027-01-04,1,\"mon, tue\"\n",
    "customers:2: there's text after a cell's closing quote, or a quote isn't closed",
  )
}

test "two stray quotes in an ignored column don't hide a customer" {
  (ann, bo) = ("Ann,2027-01-04,1,any", "Bo, 2027-01-05 ,1,any")
  newline = each("\n", "\r\n")
  expect customer_mistake("name,start,weeks,access,pays{newline}{ann},\"{newline}{bo},\"")
    == "2: {several_lines}"
  expect customer_mistake("town,name,start,weeks,access{newline}\",{ann}{newline}\",{bo}")
    == "2: {several_lines}"
  expect customer_mistake("name,start,weeks,access,\"gap{newline}{ann},30\"{newline}{bo},")
    == "1: {several_lines}"
  expect customer_mistake(
    "start,gap,name,weeks,access{newline}2027-01-04,\"tight,Ann,1,any{newline}2027-01-05,30\",Bo,1,any"
  ) == "2: {several_lines}"
}

test "two stray quotes are refused, whatever is between them" {
  rows = each(
    "Ann,2027-01-04,1,any,\",555\nBo,5/1/2027,1,any,\",556",  // Bo's date is mistyped.
    "Ann,2027-01-04,1,any,\",555\nBo,,1,any,\",556",
    "Ann,2027-01-04,1,any,\"\nBo,2027-01-05,1,any,\",556",  // Ann has no cell for a phone.
    "Ann,2027-01-04,1,any,\",555\rBo,2027-01-05,1,any,\",556",
  )
  expect find_mistake("name,start,weeks,access,pays,phone\n{rows}")?.line == 2
}

test "two stray quotes don't give one customer another's dates" {
  expect find_mistake(
    "name,town,start,weeks,access\nAnn,\",4/1/27,4,mon\nBo,\",2027-01-05,1,any"
  )?.line == 2
}

test "an address or a note of several lines is refused, even in an ignored column" {
  note = each("Flat 1, 3 Elm Road,\nOld Town, Leeds, UK", "Last paid\n2026-12-07, in cash")
  expect customer_mistake("name,start,weeks,access,note\nAnn,2027-01-04,1,any,\"{note}\"")
    == "2: {several_lines}"
}

// What follows the name on a line, which may be good, have an open quote, or have another mistake.
table Tail      | text: Str                       | is_open: Bool {
  plain         | `,2027-01-04,1,any,`            | false
  quoted        | `,2027-01-04,1,"mon,tue",""""`  | false
  quoted_comma  | `,2027-01-04,1,any,","`         | false
  bad_date      | `,2027-02-30,1,any,`            | false
  too_short     | `,2027-01-04,1,"any"`           | false
  after_quote   | `,2027-01-04,1,"mon"x,`         | false
  lone_cr       | ",2027-01-04,1,any,\rx"         | false
  open          | `,2027-01-04,1,"mon,tue,`       | true
  open_doubled  | `,2027-01-04,1,any,"5"" pipe`   | true
  open_and_pair | `,2027-01-04,1,"mon,tue,"a, b"` | true
  ditto         | `,2027-01-04,1,any,"`           | true
  unopened      | `,2027-01-04,1,mon",`           | true
}

data Line { tail: Tail, is_name_quoted: Bool, is_after_blank: Bool, has_cr: Bool }

test "the first bad line is reported, and an open quote is called one, whatever follows" (
  lines: List<Line>,
  is_header_open: Bool,
) {
  var text: Text = if is_header_open {
    `name,start,weeks,access,"note`
  } else {
    `name,start,weeks,access,"note"`
  }

  var open_lines: List<Int> = if is_header_open { [1] } else { [] }
  for id, line in lines {
    text.add((if line.has_cr { "\r\n" } else { "\n" }).repeat(1 + Int(line.is_after_blank)))
    text.add(if line.is_name_quoted { "\"C{id}, Elm Road\"" } else { "C{id}" })
    text.add(line.tail.text)
    if line.tail.is_open { open_lines.push(text.count("\n") + 1) }
  }

  bad_line = first_bad_line(text)
  expect (text, find_mistake(text)?.line) == (text, bad_line)
  expect (text, customer_mistake(text).contains("a quote isn't closed"))
    == (text, bad_line is some(line) and open_lines.has(line))
}

// How one line of a file departs from "C1,town,2027-01-04,1,any,pays,phone".
data Slips { ditto_at: u8?, mistyped_at: u8?, left_out_at: u8? }

fn line_with(slips: Slips, id: Int) -> Text {
  var cells: List<Text> = ["C{id}", "Leeds", "2027-01-04", "1", "any", "cash", "555"]
  if slips.mistyped_at is some(at) { cells[Int(at) % 7] += "?" }
  if slips.ditto_at is some(at) { cells[Int(at) % 7] = "\"" }
  if slips.left_out_at is some(at) { _ = cells.remove(Int(at) % 7) }
  cells.join(",")
}

test "each line gives a customer, unless the file is refused" (one: Slips, other: Slips) {
  text = "name,town,start,weeks,access,pays,phone\n{line_with(one, 1)}\n{line_with(other, 2)}"
  customers = parse_customers(text) catch _ { return }
  expect (text, customers.size) == (text, 2)
}
