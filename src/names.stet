// Says which names are the same customer's.
import unicode

const dot_above: Char = '\u{307}'

// Names with the same key are one customer. Turkish pairs ı with I and i with İ, and the file
// doesn't say what language a name is in, so all four are one letter.
pub fn name_key(name: Str) -> Text {
  folded = unicode.name_key(name)
  if folded.is_ascii() { return folded }  // Most names are, and this is quicker.

  // With the accents apart from their letters, İ comes as an i and then a dot.
  var key = "", is_on_i = false
  for char in unicode.nfd(folded).chars {
    if is_on_i and char == dot_above { continue }

    letter: Char = if char == 'ı' { 'i' } else { char }
    is_on_i = letter == 'i' or (is_on_i and is_clear_of_dot(letter))
    key.push_char(letter)
  }

  key
}

// Whether this is an accent that can be typed before or after a dot above, as one below the letter
// can. A dot that follows it is then still the letter's own.
fn is_clear_of_dot(char: Char) -> Bool {
  unicode.nfd("{char}{dot_above}") == unicode.nfd("{dot_above}{char}")
}
