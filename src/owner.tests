fn words_of(text: Str) -> Text? { (try parse_name(text)).text }

test words_of {
  "Ana Ruiz"             => "ana ruiz"
  " Ruiz-Tran  Dairy"    => "ruiz tran dairy"
  "Muñoz & Sons"         => "muñoz sons"
  "MUÑOZ"                => "muñoz"
  "O'Neil, 4H"           => "o neil 4h"
  "O’Neil"               => "o neil"
  "Ana\u{a0}\r\nRuiz"    => "ana ruiz"
  "Ru\u{ad}iz"           => "ruiz"
  "Mun\u{200d}\u{303}oz" => "muñoz"
  "शर्मा"                 => "शर्मा"
  "李 ٤٢ Ⅻ"              => "李 ٤٢ ⅻ"
  "Ana🐐Ruiz"            => "ana ruiz"
  "-\u{301}Ruiz"         => "ruiz"
  "\u{301}"              => none
  "-"                    => none
  ""                     => none
}

test "every printable ASCII character but a letter or a digit separates words" {
  for code in 32..127 {
    byte = u8(code)
    is_in_word = byte.is_letter() or byte.is_digit()
    expect words_of("a{Char(byte)}b")
      == if is_in_word { "a{Char(byte.lower_ascii())}b" } else { "a b" }
  }
}

test "no character's case, or how it's stored, changes a name" {
  for code in 0..0x2200 {
    name = "a{Char.of(u32(code)) else continue}b"
    for other in [unicode.upper(name), unicode.lower(name), unicode.nfd(name)] {
      expect (code, words_of(other)) == (code, words_of(name))
    }
  }
}

test "an apostrophe separates words even if Unicode calls it a letter" {
  for apostrophe in "ʹʻʼʽʾʿˈˊ\u{02cb}Ꞌꞌ".chars { expect words_of("O{apostrophe}Neil") == "o neil" }
}

test "a cell that's blank or unknown names nobody" {
  expect parse_cell(each("", " ", "\u{200b}", "?", "unknown", "\u{a0}Unknown ", "(Owner)")) is none
}

test "nor does a dash or a ditto mark" {
  expect parse_cell(
    each("-", "??", "\"", "''", "“", "”", "” ”", "\u{3003}", "\u{02ba}", "\u{02ee}", "ʼʼ")
  ) is none
}

test "any other cell is a name" {
  cell = each("Unknown Acres", "“ Ana ”", "none", "李")
  expect parse_cell(cell) is some(name) and name == parse_name(cell)
}
