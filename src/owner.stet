// Owners' names, as the lists and the volunteers write them.
import unicode

// A name's words, with a space between them and A to Z in lower case. It's one text because a
// lookup copies each candidate's.
pub type Name { text: Text }

pub fn Name.words(self) -> List<Str> { @text.words().list() }

// Whether each of its words is a whole word of the listed name, in any order.
pub fn Name.matches(self, listed: Name) -> Bool {
  claim result == every word in @words() { listed.words().has(word) }

  listed_words = Set.of(listed.words())
  @words().all(word => listed_words.has(word))
}

fn separates_words(c: Char) -> Bool {
  c.is_space() or c is '!'..='/' | ':'..='@' | '['..='`' | '{'..='~'
}

// Returns none if the text has no words.
pub fn parse_name(text: Str) -> Name? {
  words = unicode.split_where(text, c => separates_words(c)).filter(part => not part.is_empty())
  if words.is_empty() { none } else { Name { text: words.join(" ").lower_ascii() } }
}

// Returns none if the cell names nobody, so that its animal could be anyone's.
pub fn parse_cell(cell: Str) -> Name? {
  if cell.is_blank() or unicode.trim(cell).equals_no_case_ascii("unknown") { return none }
  name = try parse_name(cell)

  // A plain ditto mark is punctuation, but a spreadsheet may have curled it.
  if name.words().all(word => word is "“" | "”" | "\u{3003}") { none } else { name }
}
