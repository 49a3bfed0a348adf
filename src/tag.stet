// What's printed on an ear tag.

pub const max_size = 20  // An official tag has up to 15 digits.

// With no digit, this many letters may be a state's code, but more are a word, such as "muddy".
pub const max_code_size = 3

// Digits and capital letters, as `canonical` gives them.
pub type Characters = List<u8> where 1 <= it.size <= max_size

// What's printed on a tag.
pub data Tag {
  characters: Characters,
  // Whether a dash, a space or a # comes after its first n characters.
  has_separator: [Bool; max_size + 1],
}

// A character's place on a tag. It's counted from the right, where lost leading zeros can't move
// it.
pub type Place = Int where 1 <= it <= max_size

// Returns none if the tag is too short to have that place.
pub fn character_at(tag: Tag, place: Place) -> u8? {
  tag.characters.get(tag.characters.size - place)
}

pub fn is_number(tag: Tag) -> Bool { tag.characters.all(character => character.is_digit()) }

// Even on a clean tag, nobody can tell O from 0 or I from 1.
pub fn canonical(byte: u8) -> u8? {
  match byte.upper_ascii() {
    'O' => '0'
    'I' => '1'
    '0'..='9' | 'A'..='Z' => byte.upper_ascii()
    else => none
  }
}

pub fn has_digit(text: Str) -> Bool { text.bytes.any(byte => byte.is_digit()) }
