// Finds the columns of the customers' file by their headings.
import unicode
import ./input { Mistake }

// Where in each row the cells that are read are, counting from 0.
pub data Columns { name: Size, start: Size, weeks: Size, access: Size, minutes: Size?, end: Size? }

pub fn find_columns(header: [Text], needs_minutes: Bool, line: Int) -> Columns {
  headings = header.map(each => unicode.trim_where(each, is_unseen).lower_ascii())
  Columns {
    name: find_column(headings, "name", line),
    start: find_column(headings, "start", line),
    weeks: find_column(headings, "weeks", line),
    access: find_column(headings, "access", line),
    minutes: if needs_minutes { find_column(headings, "minutes", line) } else { none },
    end: find_end_column(header, headings, line),
  }
}

// A heading that's pasted from a web page or an email can bring these with it.
fn is_unseen(char: Char) -> Bool { char.is_space() or unicode.is_default_ignorable(char) }

fn find_column(headings: [Text], name: Str, line: Int) -> Size {
  if headings.count(heading => heading == name) > 1 {
    fail Mistake { line, message: "two columns are called \"{name}\"" }
  }

  headings.find_where(heading => heading == name)
    else fail Mistake { line, message: "the header has no column called \"{name}\"" }
}

// This column may be left out, so under another heading its dates would be lost without a word.
fn find_end_column(header: [Text], headings: [Text], line: Int) -> Size? {
  if headings.has("end") { return find_column(headings, "end", line) }

  misnamed = try header.first_where(heading => mentions_end(heading))
  message = "a column is called \"{misnamed}\", but end dates need the heading \"end\""
  fail Mistake { line, message }
}

fn mentions_end(heading: Str) -> Bool {
  unicode
    .split_where(heading.lower_ascii(), char => char is not 'a'..='z')
    .any(word => word is "end" | "ends" | "enddate")
}
