fn words_of(text: Str) -> Text? { (try parse_name(text)).text }

test words_of {
  "Ana Ruiz"          => "ana ruiz"
  " Ruiz-Tran  Dairy" => "ruiz tran dairy"
  "Muñoz & Sons"      => "muñoz sons"
  "MUÑOZ"             => "muÑoz"
  "O'Neil, 4H"        => "o neil 4h"
  "O’Neil"            => "o’neil"
  "Ana\u{a0}\r\nRuiz" => "ana ruiz"
  "-"                 => none
  ""                  => none
}

test "every printable ASCII character but a letter or a digit separates words" {
  for code in 32..127 {
    byte = u8(code)
    is_in_word = byte.is_letter() or byte.is_digit()
    expect words_of("a{Char(byte)}b")
      == if is_in_word { "a{Char(byte.lower_ascii())}b" } else { "a b" }
  }
}

test "a cell that's blank or unknown names nobody" {
  expect parse_cell(each("", " ", "\u{200b}", "?", "unknown", "\u{a0}Unknown ")) is none
}

test "nor does a dash or a ditto mark" {
  expect parse_cell(each("-", "??", "\"", "''", "“", "”", "” ”", "\u{3003}")) is none
}

test "any other cell is a name" {
  cell = each("Unknown Acres", "“ Ana ”", "none", "李")
  expect parse_cell(cell) is some(name) and name == parse_name(cell)
}
