// Ear tags, and what can be read of one through mud.
import ./coat
import ./tag_color { TagColor }

pub const max_size = 20  // An official tag has up to 15 digits.

// With no digit, this many letters may be a state's code, but more are a word, such as "muddy".
const max_code_size = 3

const separators = ascii_set(" -#")

// Digits and capital letters, as `canonical` gives them.
pub type Characters = List<u8> where 1 <= it.size <= max_size

// What's printed on a tag.
pub data Tag {
  characters: Characters,
  // Whether a dash, a space or a # comes after its first n characters.
  has_separator: [Bool; max_size + 1],
}

// An owner may give what's printed on a tag, its color, or both.
pub data ListedTag { printed: Tag?, color: TagColor? }

// What an owner says about an animal's tags.
pub type Listing = untagged | tagged(first: ListedTag, second: ListedTag?)

// A character's place on a tag. It's counted from the right, where lost leading zeros can't move
// it.
pub type Place = Int where 1 <= it <= max_size

// Returns none if the tag is too short to have that place.
pub fn character_at(tag: Tag, place: Place) -> u8? {
  tag.characters.get(tag.characters.size - place)
}

pub type Symbol =
  | character(u8)  // one that was read, perhaps as another that looks like it
  | hidden         // one that couldn't be read, which may really be a separator
  | gap            // any number that couldn't be read, or none

// Covers a tag from edge to edge, so a fragment has a gap on each side.
pub type Reading = List<Symbol>

// Even on a clean tag, nobody can tell O from 0 or I from 1.
pub fn canonical(byte: u8) -> u8? {
  match byte.upper_ascii() {
    'O' => '0'
    'I' => '1'
    '0'..='9' | 'A'..='Z' => byte.upper_ascii()
    else => none
  }
}

pub fn has_digit(text: Str) -> Bool { text.bytes.any(byte => byte.is_digit()) }

// Whether this part of an owner's text describes the tag, as in "tan-417" or "417-torn".
fn is_remark(part: Str) -> Bool {
  (part.size > max_code_size and not has_digit(part)) or coat.is_color_name(part)
}

// Reads an owner's lower-case text.
pub fn parse_listing(text: Str) -> Listing? {
  if text is "none" | "no tag" | "untagged" { return :untagged }

  // Without its space, a comma or a slash may be part of one number, as in "1,234".
  separated = text.replace(", ", ";").replace("/ ", ";")
  match separated.split(';').map(part => part.trim())[..] {
    [only] => :tagged(try parse_listed_tag(only), none)
    [first_part, second_part] => {
      first = try parse_listed_tag(first_part)
      second = try parse_listed_tag(second_part)
      whole = as_one_tag(first, second) else as_one_tag(second, first)
      if whole is some(only) and not text.has(';') {
        :tagged(only, none)
      } else {
        :tagged(first, second)
      }
    }
    else => none
  }
}

// Returns none unless the parts are a tag with no color and a color alone, as in "417, yellow".
fn as_one_tag(number: ListedTag, color: ListedTag) -> ListedTag? {
  if number.color is not none or color.printed is not none { return none }
  ListedTag { printed: number.printed, color: color.color }
}

fn parse_listed_tag(text: Str) -> ListedTag? {
  (color, rest) = cut_color(text)
    else return ListedTag { printed: try parse_printed(text), color: none }
  if rest.is_empty() { return ListedTag { printed: none, color } }
  if cut_color(rest) is not none { return none }  // Either color could be the tag's.
  ListedTag { printed: try parse_printed(rest), color }
}

// Returns the color at the text's start or end, and the rest without the separators between them.
fn cut_color(text: Str) -> (TagColor, Str)? {
  if tag_color.at_start(text) is some(color) {
    return (color, text.trim_prefix(color.name).trim_start_chars(separators))
  }

  color = try tag_color.at_end(text)
  (color, text.trim_suffix(color.name).trim_end_chars(separators))
}

// Each word has a digit, so that "not sure" and "old 47" aren't taken for what's printed on a tag.
fn parse_printed(text: Str) -> Tag? {
  if not text.words().all(word => has_digit(word)) { return none }
  if text.split_in(separators).any(part => is_remark(part)) { return none }
  var characters = List<u8>(), has_separator = [false; max_size + 1]
  for byte in text.bytes {
    if characters.size > max_size { return none }
    if separators.has(byte) {
      has_separator[characters.size] = true
    } else {
      characters.push(try canonical(byte))
    }
  }

  Tag { characters: try Characters.of(characters), has_separator }
}

// Reads a volunteer's text, such as "4?7*2". It may lie anywhere on the tag, unless a bracket says
// that the tag's edge was seen there. Returns none if it says nothing that's on a tag, or names a
// tag's color.
pub fn parse_reading(text: Str) -> Reading? {
  if tag_color.is_named_in(text) { return none }
  var reading = Reading()
  if not text.starts_with("[") { reading.push(:gap) }
  for byte in text.trim_prefix("[").trim_suffix("]").bytes {
    match byte {
      '?' => reading.push(:hidden)
      '*' => reading.push(:gap)
      '-' | '#' => {}
      else => reading.push(:character(try canonical(byte)))
    }
  }

  if not text.ends_with("]") { reading.push(:gap) }

  // Only mud or an edge tells a code from a short word, such as "red".
  is_code = characters_read(reading) <= max_code_size
    and text.bytes.any(byte => byte is '?' | '*' | '[' | ']')
  is_word = not is_code and not has_digit(text)
  if is_word or characters_read(reading) == 0 { none } else { reading }
}

pub fn characters_read(reading: [Symbol]) -> Size {
  reading.count(symbol => symbol is :character(_))
}

// Each pair is written just once.
table resembles(a: u8, b: u8) -> Bool {
  '0' | '6' or '8' or '9' or 'C' or 'D' or 'Q' => true
  '1' | '4' or '7' or 'L' or 'T'               => true
  '2' | '7' or 'Z'                             => true
  '3' | '5' or '8' or 'B'                      => true
  '4' | '9' or 'A'                             => true
  '5' | '6' or '8' or 'S'                      => true
  '6' | '8' or '9' or 'G'                      => true
  '7' | 'T' or 'Z'                             => true
  '8' | '9' or 'B' or 'S'                      => true
  'C' | 'G'                                    => true
  'F' | 'E' or 'P'                             => true
  'K' | 'X'                                    => true
  'N' | 'H' or 'M'                             => true
  'R' | 'B' or 'P'                             => true
  'V' | 'U' or 'Y'                             => true
  _   | _                                      => false
}

fn looks_like(a: u8, b: u8) -> Bool { a == b or resembles(a, b) or resembles(b, a) }

// How a reading may differ from a listed tag, and still match it.
data Allowance { look_alikes: Bool = false, leading_zeros: Bool = false }

pub fn is_exact(reading: [Symbol], tag: Tag) -> Bool { matches(reading, tag, Allowance {}) }

// Owners and their spreadsheets drop a number's leading zeros, so a listed 47 may read as 0047.
fn close_allowance(tag: Tag) -> Allowance {
  Allowance { look_alikes: true, leading_zeros: is_number(tag) }
}

pub fn is_close(reading: [Symbol], tag: Tag) -> Bool { matches(reading, tag, close_allowance(tag)) }

pub fn is_number(tag: Tag) -> Bool { tag.characters.all(character => character.is_digit()) }

fn Symbol.can_stand_for(self, character: u8, allowance: Allowance) -> Bool {
  match self {
    :character(seen) => seen == character or (allowance.look_alikes and looks_like(seen, character))
    :hidden | :gap => true
  }
}

// A zero that the list lost can be hidden or misread like any other.
fn Symbol.can_precede_tag(self, allowance: Allowance) -> Bool {
  self is :gap or (allowance.leading_zeros and @can_stand_for('0', allowance))
}

// Nobody can tell that there's only a dash under the mud.
fn Symbol.can_hide_separator(self, tag: Tag, after: Size) -> Bool {
  require after <= max_size

  self is :hidden and tag.has_separator[after]
}

// Whether the reading's first `symbols` can stand for the tag's first `characters`.
spec fn spells(
  reading: [Symbol],
  symbols: Int,
  tag: Tag,
  characters: Int,
  allowance: Allowance,
) -> Bool {
  decreases symbols + characters

  if not (0 <= characters <= tag.characters.size) { return false }
  last = reading.get(symbols - 1) else return characters == 0
  if last is :hidden
      and tag.has_separator[characters]
      and spells(reading, symbols - 1, tag, characters, allowance) {
    return true
  }

  if characters == 0 {
    last.can_precede_tag(allowance) and spells(reading, symbols - 1, tag, 0, allowance)
  } else if last is :gap {
    spells(reading, symbols - 1, tag, characters, allowance)
      or spells(reading, symbols, tag, characters - 1, allowance)
  } else {
    last.can_stand_for(tag.characters[characters - 1], allowance)
      and spells(reading, symbols - 1, tag, characters - 1, allowance)
  }
}

// For each n, whether the symbols so far can stand for the tag's first n characters.
type Covers = [Bool; max_size + 1]

// Takes in one more symbol.
fn advance(covers: Covers, symbol: Symbol, tag: Tag, allowance: Allowance) -> Covers {
  var next = [false; max_size + 1]
  next[0] = covers[0] and (symbol.can_precede_tag(allowance) or symbol.can_hide_separator(tag, 0))
  for n, character in tag.characters {
    next[n + 1] = if symbol is :gap {
      covers[n + 1] or next[n]
    } else {
      (covers[n] and symbol.can_stand_for(character, allowance))
        or (covers[n + 1] and symbol.can_hide_separator(tag, n + 1))
    }
  }

  next
}

// Never backtracks, so a reading that's full of gaps takes no longer than any other.
fn matches(reading: [Symbol], tag: Tag, allowance: Allowance) -> Bool {
  claim result == spells(reading, reading.size, tag, tag.characters.size, allowance)

  var covers = [false; max_size + 1]
  covers[0] = true
  for at, symbol in reading {
    invariant every k in 0..=tag.characters.size {
      covers[k] == spells(reading, at, tag, k, allowance)
    }

    covers = advance(covers, symbol, tag, allowance)
  }

  covers[tag.characters.size]
}

// Whether the reading is close in some way that puts one of its characters on the very same
// character of the tag, and not on a look-alike or a lost zero.
pub fn shares_a_character(reading: [Symbol], tag: Tag) -> Bool {
  claim if result {
    any character in tag.characters { reading.has(:character(character)) }
  }

  allowance = close_allowance(tag)
  var covers = [false; max_size + 1]
  covers[0] = true
  var sharing = [false; max_size + 1]  // like `covers`, but only in ways that share a character
  for at, symbol in reading {
    invariant if any k in 0..=tag.characters.size { sharing[k] } {
      any character in tag.characters { reading[..at].has(:character(character)) }
    }

    sharing = advance(sharing, symbol, tag, allowance)
    for n, character in tag.characters {
      if covers[n] and symbol == :character(character) { sharing[n + 1] = true }
    }

    covers = advance(covers, symbol, tag, allowance)
  }

  sharing[tag.characters.size]
}

// Whether mud and misreading could have turned the tag into this reading. Each symbol stands for
// the characters between two `edges`.
pub spec fn is_smudged(tag: Tag, reading: [Symbol], edges: [Int]) -> Bool {
  edges.size == reading.size + 1
    and edges[0] == 0
    and edges[reading.size] == tag.characters.size
    and every i, symbol in reading {
      0 <= edges[i] <= edges[i + 1] <= tag.characters.size and match symbol {
        :gap => true
        :hidden =>
          edges[i + 1] == edges[i] + 1 or (edges[i + 1] == edges[i] and tag.has_separator[edges[i]])
        :character(seen) =>
          edges[i + 1] == edges[i] + 1 and looks_like(seen, tag.characters[edges[i]])
      }
    }
}

pub proof fn mud_never_hides_a_tag(tag: Tag, reading: Reading, edges: [Int]) {
  require is_smudged(tag, reading, edges)
  claim is_close(reading, tag)

  smudge_spells(tag, reading, edges, reading.size, tag.characters.size, Allowance {
    look_alikes: true,
  })

  smudge_spells(tag, reading, edges, reading.size, tag.characters.size, Allowance {
    look_alikes: true,
    leading_zeros: true,
  })
}

// The first `symbols` spell the tag up to their edge, or to anywhere within a gap that ends them.
proof fn smudge_spells(
  tag: Tag,
  reading: [Symbol],
  edges: [Int],
  symbols: Int,
  characters: Int,
  allowance: Allowance,
) {
  require is_smudged(tag, reading, edges), allowance.look_alikes
  require 0 <= symbols <= reading.size, 0 <= characters <= edges[symbols]
  require characters == edges[symbols]
    or (symbols > 0 and reading[symbols - 1] is :gap and edges[symbols - 1] <= characters)
  claim spells(reading, symbols, tag, characters, allowance)
  decreases symbols + characters

  if symbols == 0 { return }
  if reading[symbols - 1] is :gap and characters > edges[symbols - 1] {
    smudge_spells(tag, reading, edges, symbols, characters - 1, allowance)
  } else {
    smudge_spells(tag, reading, edges, symbols - 1, edges[symbols - 1], allowance)
  }
}

// Whether `full` is a number, and `short` is what's left of it without some of its leading zeros.
pub spec fn has_lost_zeros(short: Tag, full: Tag) -> Bool {
  lost = full.characters.size - short.characters.size
  full.characters.all(character => character is '0'..='9')
    and lost >= 0
    and short.characters[..] == full.characters[lost..]
    and every i in 0..lost { full.characters[i] == '0' }
    and every n in 1..=short.characters.size {
      short.has_separator[n] == full.has_separator[lost + n]
    }
}

pub proof fn lost_zeros_never_hide_a_tag(short: Tag, full: Tag, reading: Reading) {
  require has_lost_zeros(short, full)
  claim if is_close(reading, full) { is_close(reading, short) }

  short_tag_spells(short, full, reading, reading.size, full.characters.size)
}

// Symbols that spell the start of the full tag also spell as much of it as the short one has.
proof fn short_tag_spells(short: Tag, full: Tag, reading: [Symbol], symbols: Int, characters: Int) {
  require has_lost_zeros(short, full),
    0 <= symbols <= reading.size,
    0 <= characters <= full.characters.size

  spec allowance = Allowance { look_alikes: true, leading_zeros: true }
  claim if spells(reading, symbols, full, characters, allowance) {
    spells(
      reading,
      symbols,
      short,
      max(characters - (full.characters.size - short.characters.size), 0),
      allowance,
    )
  }

  decreases symbols + characters

  if symbols == 0 { return }
  short_tag_spells(short, full, reading, symbols - 1, characters)
  if characters == 0 { return }
  short_tag_spells(short, full, reading, symbols, characters - 1)
  short_tag_spells(short, full, reading, symbols - 1, characters - 1)
}
