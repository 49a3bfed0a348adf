// Owners' names, as the lists and the volunteers write them.
import unicode

// A name's words, with A to Z in lower case. It's frozen so that a lookup needn't copy each
// candidate's.
pub type Name = Frozen<Set<Text>>

fn separates_words(c: Char) -> Bool {
  c.is_space() or c is '!'..='/' | ':'..='@' | '['..='`' | '{'..='~'
}

// Returns none if the text has no words.
pub fn parse_name(text: Str) -> Name? {
  var words = Set<Text>()
  for part in unicode.split_where(text, c => separates_words(c)) {
    if not part.is_empty() { words.add(part.lower_ascii()) }
  }

  if words.is_empty() { none } else { Frozen.of(words) }
}

// Returns none if the cell names nobody, so that its animal could be anyone's.
pub fn parse_cell(cell: Str) -> Name? {
  if cell.is_blank() or unicode.trim(cell).equals_no_case_ascii("unknown") { return none }
  name = try parse_name(cell)

  // A plain ditto mark is punctuation, but a spreadsheet may have curled it.
  if name.all(word => word is "“" | "”" | "\u{3003}") { none } else { name }
}
