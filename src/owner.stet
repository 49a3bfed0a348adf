// Owners' names, as the lists and the volunteers write them.
import unicode

// A name's words, folded and with a space between them. It's one text because a lookup copies each
// candidate's.
pub type Name { text: Text }

pub fn Name.words(self) -> List<Str> { @text.words().list() }

// Whether each of its words is a whole word of the listed name, in any order.
pub fn Name.matches(self, listed: Name) -> Bool {
  claim result == every word in @words() { listed.words().has(word) }

  listed_words = Set.of(listed.words())
  @words().all(word => listed_words.has(word))
}

// A pasted name can bring direction marks, joiners and soft hyphens with it.
pub fn without_invisibles(text: Str) -> Text {
  claim if not text.has('\n') { not result.has('\n') }

  var visible = ""
  for c in text.chars {
    if not is_invisible(c) { visible.push_char(c) }
  }

  visible
}

fn is_invisible(c: Char) -> Bool {
  unicode.is_default_ignorable(c) or unicode.category(c) is :format
}

// Gives the same text for either case, and however an accent is stored. Turkish pairs ı with I and
// i with İ, so all four become i.
fn fold(text: Str) -> Text {
  unicode.nfc(unicode.name_key(text).replace("ı", "i").replace("i\u{307}", "i"))
}

// Unicode calls some apostrophes and ditto marks letters, such as those in OʼNeil and Kaʻai.
fn is_apostrophe(c: Char) -> Bool {
  c is '\u{2b9}'..='\u{2bf}' | '\u{2c8}' | '\u{2ca}' | '\u{2cb}' | '\u{2ee}' | '\u{a78c}'
}

fn is_letter(c: Char) -> Bool { unicode.is_letter(c) and not is_apostrophe(c) }

fn is_accent(c: Char) -> Bool {
  unicode.category(c) is :nonspacing_mark | :spacing_mark | :enclosing_mark
}

fn is_numeral(c: Char) -> Bool {
  unicode.category(c) is :decimal_number | :letter_number | :other_number
}

// Returns none if the text has no words.
pub fn parse_name(text: Str) -> Name? {
  var spaced = "", is_in_letter = false
  for c in fold(without_invisibles(text)).chars {
    is_in_letter = is_letter(c) or (is_in_letter and is_accent(c))
    spaced.push_char(if is_in_letter or is_numeral(c) { c } else { ' ' })
  }

  words = spaced.words().list()
  if words.is_empty() { none } else { Name { text: words.join(" ") } }
}

// Returns none if the cell names nobody, so that its animal could be anyone's.
pub fn parse_cell(cell: Str) -> Name? {
  name = try parse_name(cell)
  if name.words().all(word => word is "unknown" | "owner") { none } else { name }
}
