import server/scenarios
import ./customer_file { customer_mistake, header }
import ./main { expect_calendar, expect_refusal }

// Whether a file with these two names is refused for the repeat. It mustn't have another mistake.
fn is_repeat(one: Str, other: Str) -> Bool {
  mistake = customer_mistake("{header}{one},2027-01-04,1,any\n{other},2027-01-04,1,any")
  expect mistake == "no mistake" or mistake == "3: \"{other}\" is already on line 2"
  mistake != "no mistake"
}

test "a customer who is entered twice is refused" {
  expect customer_mistake(
    header + "Zoë,2027-01-04,1,any\nBo,2027-01-04,1,any\n ZOË ,2027-01-05,2,tue"
  ) == `4: "ZOË" is already on line 2`
}

test "a leaver's name can't be used again" with scenarios {
  expect_refusal(
    "name,start,weeks,access,end\nAsh,2025-01-06,1,any,2025-06-30\nAsh,2027-01-04,1,any,\n",
    `customers:3: "Ash" is already on line 2`,
  )
}

test "a Turkish name can't be entered again in capitals" with scenarios {
  expect_refusal(
    "name,start,weeks,access\nMrs Yılmaz,2027-01-04,1,any\nMRS YILMAZ,2027-01-04,1,any\n",
    `customers:3: "MRS YILMAZ" is already on line 2`,
  )
}

test "a Turkish name in capitals can't be entered again in small letters" with scenarios {
  expect_refusal(
    "name,start,weeks,access\nİPEK,2027-01-04,1,any\nBirch,2027-01-04,1,any\nipek,2027-01-04,1,any\n",
    `customers:4: "ipek" is already on line 2`,
  )
}

test "other accents tell names apart, and names are printed as they were written" with scenarios {
  customers = """
    name,start,weeks,access,weekend,friend of
    Mrs Yılmaz,2027-01-04,1,any,no,
    René,2027-01-04,1,any,,Rene
    Rene,2027-01-04,1,any,yes,
    """
  calendar = "Mon 2027-01-04\n  Mrs Yılmaz\n  René\n  Rene"
  expect_calendar("--from 2027-01-04 --to 2027-01-04", customers, "", calendar)
}

test "any accent but the dot of an i tells names apart" {
  names = "Kir Kír Kìr Kîr Kïr Kịr Kįr Kí\u{307}r Kiṙ Kiir Kr Kzr Kżr Kẓr Kẓ\u{307}r Kjr Kj\u{307}r"
  for one in names.words() {
    for other in names.words() {
      expect (one, other, is_repeat(one, unicode.upper(other))) == (one, other, one == other)
    }
  }
}

test "capitals that drop an accent make another name" {
  expect not is_repeat("Οδός", "ΟΔΟΣ")
  expect is_repeat("Οδος", "ΟΔΟΣ")
}

test "every letter is the same as its capital and its small form, with or without an accent" {
  for code in 0..=0x10_ffff {
    char = Char.of(u32(code)) else continue
    letter = "{char}"
    if unicode.upper(letter) == letter and unicode.lower(letter) == letter { continue }

    for accent in ["", "\u{301}", "\u{307}", "\u{323}\u{307}"] {
      // Unicode moves a Greek iota subscript after any accent before it makes a capital of it.
      name = letter + accent
      ordered = if unicode.nfd(name).contains("\u{345}") { unicode.nfd(name) } else { name }
      for other in [unicode.upper(ordered), unicode.lower(ordered)] {
        expect (name, other, is_repeat(name, other)) == (name, other, true)
      }
    }
  }
}

// Letters, and accents that go above or below the one before.
const name_parts = "iIıİíịįzßﬁ\u{307}\u{301}\u{323}\u{328}".char_list()

test "a name is the same in capitals, with any kind of i, and however it's typed" (
  parts: List<u8>,
) {
  var name = "K"
  for part in parts { name.push_char(name_parts[Int(part) % name_parts.size]) }

  apart = unicode.nfd(name)
  spellings = [
    unicode.upper(name),
    unicode.upper(apart.replace("i", "İ")),
    unicode.lower(name),
    unicode.nfc(name),
    apart.replace("i", "ı"),
    apart.replace("I", "ı"),
    name.replace("İ", "i"),
  ]
  for other in spellings {
    expect (name, other, is_repeat(name, other)) == (name, other, true)
  }
}
