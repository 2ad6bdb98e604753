// Keeps a customer from being entered twice, which would put each of their visits on a round twice.
import unicode
import ./input { Mistake }
import ./schedule { Customer }

// The customers who have been read so far, and the line that each name's key was on.
pub type Roster { pub readonly customers: List<Customer>, lines: Map<Text, Int> }
  claim have_distinct_names(@customers)

  // So a repeated name is always noticed.
  claim every customer in @customers {
    name_key(customer.name) returns _ and @lines.has(name_key(customer.name))
  }

pub fn Roster.new() -> Roster { Roster { customers: [], lines: Map() } }

pub fn Roster.add(edit self, take customer: Customer, line: Int) {
  claim if succeeds { @customers == old @customers + [customer] }

  // This follows from the claim above, but saying it keeps the proof of parse_customers quick.
  claim if succeeds { @customers.size == old @customers.size + 1 }

  key = name_key(customer.name)
  if @lines.get(key) is some(earlier) {
    fail Mistake { line, message: "\"{customer.name}\" is already on line {earlier}" }
  }

  @lines[key] = line
  @customers.push(customer)
}

pub fn Roster.into_list(take self) -> List<Customer> { take @customers }

const dot_above: Char = '\u{307}'

// Names with the same key are one customer. Turkish pairs ı with I and i with İ, and the file
// doesn't say what language a name is in, so all four are one letter.
fn name_key(name: Str) -> Text {
  folded = unicode.name_key(name)
  if folded.is_ascii() { return folded }  // Most names are, and this is quicker.

  // With the accents apart from their letters, İ comes as an i and then a dot.
  var key = "", is_on_i = false
  for char in unicode.nfd(folded).chars {
    if is_on_i and char == dot_above { continue }

    letter: Char = if char == 'ı' { 'i' } else { char }
    is_on_i = letter == 'i' or (is_on_i and is_clear_of_dot(letter))
    key.push_char(letter)
  }

  key
}

// Whether this is an accent that can be typed before or after a dot above, as one below the letter
// can. A dot that follows it is then still the letter's own.
fn is_clear_of_dot(char: Char) -> Bool {
  unicode.nfd("{char}{dot_above}") == unicode.nfd("{dot_above}{char}")
}

pub spec fn have_distinct_names(customers: [Customer]) -> Bool {
  every i in 0..customers.size {
    every j in 0..i { customers[i].name != customers[j].name }
  }
}
