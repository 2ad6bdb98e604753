import csv
import server/scenarios
import ./customer_file {
  customer_mistake, find_mistake, header, parse_customers, several_lines, timed_header,
}
import ./input_model { model_heading, model_mentions_end, unseen_chars }
import ./main { expect_calendar, expect_refusal }
import ./schedule { Customer }

data Column { heading: Text, cell: Text }

// Returns a file that has one customer.
fn file_of(file: [Column]) -> Text {
  var writer = csv.Writer.for_programs(',')
  writer.write_row(file.map(column => column.heading))
  writer.write_row(file.map(column => column.cell))
  writer.take_text()
}

const anns_columns: List<Column> = [
  Column { heading: "name", cell: "Ann" },
  Column { heading: "start", cell: "1970-01-02" },
  Column { heading: "weeks", cell: "4" },
  Column { heading: "access", cell: "mon" },
]

const leavers_columns = anns_columns
  + [Column { heading: "Minutes", cell: "30" }, Column { heading: "END", cell: "1970-01-09" }]

const leaver = Customer {
  name: "Ann",
  start: 1,
  weeks: 4,
  access: Set.of([:monday]),
  minutes: 30,
  end: 8,
}

// Columns that are missing, repeated or ignored

test "a bad header is refused" {
  expect customer_mistake("") == `1: the header has no column called "name"`
  expect customer_mistake("name,start,weeks,acess\n")
    == `1: the header has no column called "access"`
  expect customer_mistake("name,Name,start,weeks,access\n") == `1: two columns are called "name"`
}

test "a bad header below blank lines is reported on its own line" {
  expect customer_mistake("\n\nname,start,weeks\n") == `3: the header has no column called "access"`
}

test "there has to be one column of minutes, unless they aren't needed" {
  expect customer_mistake(header, needs_minutes: true)
    == `1: the header has no column called "minutes"`
  twice = "minutes,{timed_header}"
  expect customer_mistake(twice, needs_minutes: true) == `1: two columns are called "minutes"`
  expect customer_mistake(twice) == "no mistake"
}

test "two columns of end dates are refused" with scenarios {
  expect_refusal(
    "name,start,weeks,access,end,END\nAsh,2027-01-04,1,any,,\n",
    `customers:1: two columns are called "end"`,
  )
}

test "two ignored columns may have the same heading" {
  expect parse_customers("name,start,weeks,access,Phone,phone\nAnn,1970-01-02,1,any,555,556")
    == parse_customers(header + "Ann,1970-01-02,1,any")
}

// These are few, so that they're often repeated.
const other_texts: [Str; 8] = ["", " ", "phone", " Phone", "names", "2027-01-04", "a, b", "\""]

data OtherColumn { position: u8, heading: u8, cell: u8 }

test "other columns make no difference, wherever they are" (others: List<OtherColumn>) {
  var file = anns_columns
  for other in others {
    column = Column { heading: other_texts[other.heading % 8], cell: other_texts[other.cell % 8] }
    file.insert(Int(other.position) % (file.size + 1), column)
  }

  expect parse_customers(file_of(file))
    == [Customer { name: "Ann", start: 1, weeks: 4, access: Set.of([:monday]) }]
}

// Spaces and invisible characters

test "an end date is read with an unseen character beside its heading" with scenarios {
  unseen = each("\u{a0}", "\u{3000}", "\u{200b}")
  heading = each("end{unseen}", "{unseen}end")
  expect_calendar(
    "--from 2027-01-18 --to 2027-01-18",
    customers: "name,start,weeks,access,{heading}\nAsh,2027-01-04,1,any,2027-01-11\n",
    rain: "",
    calendar: "Mon 2027-01-18: no visits",
  )
}

test "every heading may have a mix of unseen characters around it" with scenarios {
  customers = """
    Name\u{a0},start,weeks,access,minutes\u{200b}, \u{200b}\u{a0}END\u{3000}\u{200e}
    Ash,2027-01-04,1,any,45,2027-01-11
    Birch,2027-01-04,1,any,30,
    """
  rain = "2027-01-18\n"
  calendar = """
    Mon 2027-01-18: rained off
    Tue 2027-01-19: 30 of 60 minutes
      Birch - moved from Mon 2027-01-18 (rain)
    """
  expect_calendar("--from 2027-01-18 --to 2027-01-19 --day-limit 60", customers, rain, calendar)
}

test "an unseen character doesn't tell two columns of end dates apart" with scenarios {
  expect_refusal(
    "name,start,weeks,access,end,end\u{200b}\nAsh,2027-01-04,1,any,,2027-01-11\n",
    `customers:1: two columns are called "end"`,
  )
}

test "a line break beside a heading is refused" {
  line_break = each("\n", "\r", "\u{b}", "\u{c}", "\u{85}", "\u{2028}", "\u{2029}")
  heading = each("end{line_break}", "\u{200b}{line_break}end")
  expect customer_mistake("name,start,weeks,access,\"{heading}\"") == "1: {several_lines}"
}

test "every space and invisible character is passed over on both sides of every heading" {
  expect "\t \u{a0}\u{ad}\u{200b}\u{3000}\u{feff}\u{e0fff}".chars.all(
    char => unseen_chars.has(char)
  )

  for char in unseen_chars {
    file = leavers_columns.map(each => Column { ..each, heading: "{char}{each.heading}{char}" })
    found = some(parse_customers(file_of(file), needs_minutes: true)) catch _ { none }
    expect (char, found) == (char, some([leaver]))
  }
}

data Padding { column: u8, char: u16, is_space: Bool, is_before: Bool }

test "any mix of unseen characters around the headings makes no difference" (
  paddings: List<Padding>,
) {
  var file = leavers_columns
  for padding in paddings {
    // There are far fewer spaces than invisible characters, so they're drawn separately.
    chars = unseen_chars.filter(char => char.is_space() == padding.is_space)
    char = chars[Int(padding.char) % chars.size]
    edit column = file[Int(padding.column) % file.size]
    column.heading.insert(if padding.is_before { 0 } else { column.heading.size }, "{char}")
  }

  expect parse_customers(file_of(file), needs_minutes: true) == [leaver]
}

// Headings that could be meant as "end"

test "a column headed End Date is refused if none is headed end" with scenarios {
  expect_refusal(
    "name,start,weeks,access,End Date\nAsh,2027-01-04,1,any,2027-01-11\n",
    `customers:1: a column is called "End Date", but end dates need the heading "end"`,
  )
}

test "other headings about the end are ignored if there's an end column" with scenarios {
  customers = """
    name,start,weeks,access,end reason,end\u{a0}
    Ash,2027-01-04,1,any,moved house,2027-01-11
    Birch,2027-01-04,1,any,,
    """
  expect_calendar("--from 2027-01-18 --to 2027-01-18", customers, "", "Mon 2027-01-18\n  Birch")
}

const heading_parts: [Str; 12] = [
  "end",
  "END",
  "s",
  "Date",
  "fri",
  "z",
  "A",
  " ",
  "_",
  "2",
  "é",
  "\u{200b}",
]

test "without an end column, the first heading that has end as a word is refused" {
  for one in heading_parts {
    for two in heading_parts {
      for three in heading_parts {
        heading = "{one}{two}{three}"
        others = [Column { heading, cell: "1970-01-09" }, Column { heading: "Ends ", cell: "" }]
        refused = if model_mentions_end(heading) { heading[..] } else { "Ends " }
        expected = if model_heading(heading) == "end" {
          "no mistake"
        } else {
          "2: a column is called \"{refused}\", but end dates need the heading \"end\""
        }

        expect (heading, customer_mistake("\n" + file_of(anns_columns + others)))
          == (heading, expected)
      }
    }
  }
}

test "other headings are ignored if there's an end column, or none has end as a word" (
  parts: List<u8>,
) {
  heading = parts.map(part => heading_parts[part % 12]).join("")
  if model_heading(heading) == "end" { return }

  other: List<Column> = [Column { heading, cell: "1970-01-03" }]
  expect parse_customers(file_of(other + leavers_columns), needs_minutes: true) == [leaver]
  expect (find_mistake(file_of(other + anns_columns))?.line == 1) == model_mentions_end(heading)
}
