import ./helpers { all_rows, load }

fn words_of(text: Str) -> Text? { (try parse_name(text)).text }

test words_of {
  "Ana Ruiz"             => "ana ruiz"
  " Ruiz-Tran  Dairy"    => "ruiz tran dairy"
  "Muñoz & Sons"         => "muñoz sons"
  "MUÑOZ"                => "muñoz"
  "O'Neil, 4H"           => "o neil 4h"
  "O’Neil"               => "o neil"
  "Ana\u{a0}\r\nRuiz"    => "ana ruiz"
  "Ru\u{ad}iz"           => "ruiz"
  "Mun\u{200d}\u{303}oz" => "muñoz"
  "शर्मा"                 => "शर्मा"
  "李 ٤٢ Ⅻ"              => "李 ٤٢ ⅻ"
  "Ana🐐Ruiz"            => "ana ruiz"
  "-\u{301}Ruiz"         => "ruiz"
  "\u{301}"              => none
  "-"                    => none
  ""                     => none
}

test "every printable ASCII character but a letter or a digit separates words" {
  for code in 32..127 {
    byte = u8(code)
    is_in_word = byte.is_letter() or byte.is_digit()
    expect words_of("a{Char(byte)}b")
      == if is_in_word { "a{Char(byte.lower_ascii())}b" } else { "a b" }
  }
}

test "no character's case, or how it's stored, changes a name" {
  for code in 0..0x2200 {
    name = "a{Char.of(u32(code)) else continue}b"
    for other in [unicode.upper(name), unicode.lower(name), unicode.nfd(name)] {
      expect (code, words_of(other)) == (code, words_of(name))
    }
  }
}

test "an apostrophe separates words even if Unicode calls it a letter" {
  for apostrophe in "ʹʻʼʽʾʿˈˊ\u{02cb}Ꞌꞌ".chars { expect words_of("O{apostrophe}Neil") == "o neil" }
}

test "a cell that's blank or unknown names nobody" {
  expect parse_cell(each("", " ", "\u{200b}", "?", "unknown", "\u{a0}Unknown ", "(Owner)")) is none
}

test "nor does a dash or a ditto mark" {
  expect parse_cell(
    each("-", "??", "\"", "''", "“", "”", "” ”", "\u{3003}", "\u{02ba}", "\u{02ee}", "ʼʼ")
  ) is none
}

test "any other cell is a name" {
  cell = each("Unknown Acres", "“ Ana ”", "none", "李")
  expect parse_cell(cell) is some(name) and name == parse_name(cell)
}

// The capitals are written out, since Turkish and German have their own.
table Word | small: Str | capitals: Str {
  plain    | "ruiz"     | "RUIZ"
  spanish  | "muñoz"    | "MUÑOZ"
  german   | "weiß"     | "WEISS"
  dotless  | "yıldız"   | "YILDIZ"
  dotted   | "çelik"    | "ÇELİK"
  stacked  | "nguyễn"   | "NGUYỄN"
  greek    | "νίκος"    | "ΝΊΚΟΣ"
  russian  | "йорк"     | "ЙОРК"
  hindi    | "शर्मा"     | "शर्मा"
  korean   | "김"       | "김"
  club     | "4h"       | "4H"
}

// Dashes and apostrophes. Unicode calls the last seven letters.
const joiners = "-‐‑‒–—―−－'’‘‛′`´＇ʼʻʹʽʾʿꞌ"
const invisibles = "\u{ad}\u{34f}\u{61c}\u{200b}\u{200c}\u{200d}\u{200e}\u{200f}\u{202a}\u{202c}\u{202e}\u{2060}\u{2066}\u{2069}\u{3164}\u{fe0f}\u{feff}\u{fff9}\u{e0041}"

data Spelling {
  is_capitals: Bool,
  is_decomposed: Bool,
  joiner: u8,
  unseen: [(u8, u8)?; 3],  // which of the invisibles, and where
}

fn one_of(characters: Str, n: u8) -> Char { characters.char_list()[n % characters.char_count()] }

fn Spelling.write(self, words: [Word]) -> Text {
  text = words
    .map(word => if @is_capitals { word.capitals } else { word.small })
    .join("{one_of(joiners, @joiner)}")
  var characters = if @is_decomposed { unicode.nfd(text).char_list() } else { text.char_list() }
  for (which, at) in @unseen.filter_map(each => each) {
    characters.insert(at % (characters.size + 1), one_of(invisibles, which))
  }

  characters.map(c => "{c}").join("")
}

test "however a name is spelled out, it finds its own rows and those that name nobody" (
  name: [Word; 2],
  written: Spelling,
  said: Spelling,
  nobody: Spelling,
) {
  filler = nobody.write([]) + "{one_of(joiners, nobody.joiner)}"
  owners = [written.write(name), said.write(name), "Okafor", filler, "Unknown{filler}OWNER"]
  listed = load(owners.map(owner => "{owner},,goat,,,"))
  expect all_rows(listed, "owner={said.write(name)}") == [2, 3, 5, 6]
  expect all_rows(listed, "owner={said.write(name[1..])}") == [2, 3, 5, 6]
  expect all_rows(listed, "owner=okafor") == [4, 5, 6]
}
