// Ear tags, and what can be read of one through mud.

pub const max_size = 20  // An official tag has up to 15 digits.

// Its digits and capital letters, as `canonical` gives them.
pub type Tag = List<u8> where 1 <= it.size <= max_size

// What an owner says about an animal's tag.
pub type Listing = untagged | tagged(Tag)

// A character's place on a tag. It's counted from the right, where lost leading zeros can't move
// it.
pub type Place = Int where 1 <= it <= max_size

// Returns none if the tag is too short to have that place.
pub fn character_at(tag: Tag, place: Place) -> u8? { tag.get(tag.size - place) }

pub type Symbol =
  | character(u8)  // one that was read, perhaps as another that looks like it
  | hidden         // one that couldn't be read
  | gap            // any number that couldn't be read, or none

// Covers a tag from edge to edge, so a fragment has a gap on each side.
pub type Reading = List<Symbol>

// Even on a clean tag, nobody can tell O from 0 or I from 1.
pub fn canonical(byte: u8) -> u8? {
  match byte.upper_ascii() {
    'O' => '0'
    'I' => '1'
    '0'..='9' | 'A'..='Z' => byte.upper_ascii()
    else => none
  }
}

// Reads an owner's lower-case text. Each word of a tag has a digit, so that "not sure" and
// "yellow 47" aren't taken for what's printed on it.
pub fn parse_listing(text: Str) -> Listing? {
  if text is "none" | "no tag" | "untagged" { return :untagged }
  if not text.words().all(word => word.bytes.any(byte => byte.is_digit())) { return none }
  var characters = List<u8>()
  for byte in text.bytes {
    if byte is not ' ' | '-' | '#' { characters.push(try canonical(byte)) }
  }

  :tagged(try Tag.of(characters))
}

// Reads a volunteer's text, such as "4?7*2". It may lie anywhere on the tag, unless a bracket says
// that the tag's edge was seen there. Returns none if it says nothing that's on a tag.
pub fn parse_reading(text: Str) -> Reading? {
  var reading = Reading()
  if not text.starts_with("[") { reading.push(:gap) }
  for byte in text.trim_prefix("[").trim_suffix("]").bytes {
    match byte {
      '?' => reading.push(:hidden)
      '*' => reading.push(:gap)
      '-' | '#' => {}
      else => reading.push(:character(try canonical(byte)))
    }
  }

  if not text.ends_with("]") { reading.push(:gap) }

  // A few letters may be a state's code, but more are a word, such as "muddy".
  is_word = characters_read(reading) > 3 and not text.bytes.any(byte => byte.is_digit())
  if is_word or characters_read(reading) == 0 { none } else { reading }
}

pub fn characters_read(reading: [Symbol]) -> Size {
  reading.count(symbol => symbol is :character(_))
}

// Each pair is written just once.
table resembles(a: u8, b: u8) -> Bool {
  '0' | '6' or '8' or '9' or 'C' or 'D' or 'Q' => true
  '1' | '4' or '7' or 'L' or 'T'               => true
  '2' | '7' or 'Z'                             => true
  '3' | '5' or '8' or 'B'                      => true
  '4' | '9' or 'A'                             => true
  '5' | '6' or '8' or 'S'                      => true
  '6' | '8' or '9' or 'G'                      => true
  '7' | 'T' or 'Z'                             => true
  '8' | '9' or 'B' or 'S'                      => true
  'C' | 'G'                                    => true
  'F' | 'E' or 'P'                             => true
  'K' | 'X'                                    => true
  'N' | 'H' or 'M'                             => true
  'R' | 'B' or 'P'                             => true
  'V' | 'U' or 'Y'                             => true
  _   | _                                      => false
}

fn looks_like(a: u8, b: u8) -> Bool { a == b or resembles(a, b) or resembles(b, a) }

// How a reading may differ from a listed tag, and still match it.
data Allowance { look_alikes: Bool = false, leading_zeros: Bool = false }

pub fn is_exact(reading: [Symbol], tag: Tag) -> Bool { matches(reading, tag, Allowance {}) }

// Owners and their spreadsheets drop a number's leading zeros, so a listed 47 may read as 0047.
pub fn is_close(reading: [Symbol], tag: Tag) -> Bool {
  matches(reading, tag, Allowance { look_alikes: true, leading_zeros: is_number(tag) })
}

pub fn is_number(tag: Tag) -> Bool { tag.all(character => character.is_digit()) }

fn Symbol.can_stand_for(self, character: u8, allowance: Allowance) -> Bool {
  match self {
    :character(seen) => seen == character or (allowance.look_alikes and looks_like(seen, character))
    :hidden | :gap => true
  }
}

fn Symbol.can_precede_tag(self, allowance: Allowance) -> Bool {
  self is :gap or (allowance.leading_zeros and self is :hidden | :character('0'))
}

// Never backtracks, so a reading that's full of gaps takes no longer than any other.
fn matches(reading: [Symbol], tag: Tag, allowance: Allowance) -> Bool {
  // covers[n] says whether the symbols so far can stand for the tag's first n characters.
  var covers = [false; max_size + 1]
  covers[0] = true
  for symbol in reading {
    var next = [false; max_size + 1]
    next[0] = covers[0] and symbol.can_precede_tag(allowance)
    for n, character in tag {
      next[n + 1] = if symbol is :gap {
        covers[n + 1] or next[n]
      } else {
        covers[n] and symbol.can_stand_for(character, allowance)
      }
    }

    covers = next
  }

  covers[tag.size]
}
