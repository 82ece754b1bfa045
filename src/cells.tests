import unicode

test "a time may be written in either style" {
  text = each("2026-03-02 07:05", "2026-03-02T07:05:59", "02.03.2026 07:05:00", "2.3.2026 7:05")
  expect parse_time(text).map(moment => format_minute(minute_of(moment))) == "2026-03-02 07:05"
}

test "a time that's impossible, ambiguous or in another zone is refused" {
  text = each(
    "",
    "2026-03-02",
    "30.02.2026 07:05",
    "2.3.26 7:05",
    "3/2/2026 07:05",
    "2026-03-02 24:00",
    "2026-03-02T07:05:00Z",
  )
  expect parse_time(text) is none
}

test "the earliest and latest times are read" {
  text = each("0000-01-01 00:00", "1969-12-31 23:59", "9999-12-31 23:59")
  expect parse_time("{text}:30").map(moment => format_minute(minute_of(moment))) == text
}

test "a width may have a decimal comma" {
  expect parse_width("190,5") == 190.5
  expect parse_width("190.0") == parse_width("190")
  expect parse_width(each("0", "-1", "wide")) is none
}

test "names match in Turkish and English capitals" {
  expect name_key(each("İPEK", "IPEK", "ipek")) == "ipek"
  expect name_key("IŞIK") == name_key("ışık")
  expect name_key("şal") != name_key("sal")
}

test "İ matches the i with an extra dot that other programs write as its lower case" {
  expect name_key("i\u{307}pek") == name_key("İPEK")
}

// Each has its mark built in, and then as a separate character.
const turkish_letters = [
  ("İ", "I\u{307}"),
  ("I", "I"),
  ("ı", "ı"),
  ("i", "i"),
  ("Ş", "S\u{327}"),
  ("ç", "c\u{327}"),
  ("ğ", "g\u{306}"),
  ("Ö", "O\u{308}"),
  ("ü", "u\u{308}"),
  ("î", "i\u{302}"),
]

test "a name matches itself in either case, however its marks are written" (choices: List<u8>) {
  letters = choices.map(choice => turkish_letters[Int(choice) % turkish_letters.size])
  name = letters.map(letter => letter.0).join("")
  for written in [name, letters.map(letter => letter.1).join("")] {
    for other in [written, unicode.lower(written), unicode.upper(written)] {
      expect name_key(other) == name_key(name)
    }
  }
}
