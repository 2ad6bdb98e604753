import ./customer_file { customer_mistake, several_lines }
import ./input_model { is_line_break }
import ./rain_file

test "every line break, and no other whitespace, ends a line in both files" {
  for code in 0..=0x10_ffff {
    char = Char.of(u32(code)) else continue
    if not char.is_space() { continue }

    rain = rain_file.parse_rain("1970-01-01 # hail{char}1970-01-02")
    mistake = customer_mistake("name,start,weeks,access,note\nAnn,2027-01-04,1,any,\"a{char}b\"")
    expected = if is_line_break(char) { (2, "2: {several_lines}") } else { (1, "no mistake") }
    expect (code, (rain.size, mistake)) == (code, expected)
  }
}
