// Whether a volunteer's reading could be of a listed tag.
import ./reading { Reading, Symbol }
import ./tag { Tag, is_number, max_size }

part proofs/tag_match

// Each pair is written just once.
table resembles(a: u8, b: u8) -> Bool {
  '0' | '6' or '8' or '9' or 'C' or 'D' or 'Q' => true
  '1' | '4' or '7' or 'L' or 'T'               => true
  '2' | '7' or 'Z'                             => true
  '3' | '5' or '8' or 'B'                      => true
  '4' | '9' or 'A'                             => true
  '5' | '6' or '8' or 'S'                      => true
  '6' | '8' or '9' or 'G'                      => true
  '7' | 'T' or 'Z'                             => true
  '8' | '9' or 'B' or 'S'                      => true
  'C' | 'G'                                    => true
  'F' | 'E' or 'P'                             => true
  'K' | 'X'                                    => true
  'N' | 'H' or 'M'                             => true
  'R' | 'B' or 'P'                             => true
  'V' | 'U' or 'Y'                             => true
  _   | _                                      => false
}

fn looks_like(a: u8, b: u8) -> Bool { a == b or resembles(a, b) or resembles(b, a) }

// How a reading may differ from a listed tag, and still match it.
data Allowance { look_alikes: Bool = false, leading_zeros: Bool = false }

pub fn is_exact(reading: [Symbol], tag: Tag) -> Bool { matches(reading, tag, Allowance {}) }

// Owners and their spreadsheets drop a number's leading zeros, so a listed 47 may read as 0047.
fn close_allowance(tag: Tag) -> Allowance {
  Allowance { look_alikes: true, leading_zeros: is_number(tag) }
}

pub fn is_close(reading: [Symbol], tag: Tag) -> Bool { matches(reading, tag, close_allowance(tag)) }

fn can_stand_for(symbol: Symbol, character: u8, allowance: Allowance) -> Bool {
  match symbol {
    :character(seen) => seen == character or (allowance.look_alikes and looks_like(seen, character))
    :hidden | :gap => true
  }
}

// A zero that the list lost can be hidden or misread like any other.
fn can_precede_tag(symbol: Symbol, allowance: Allowance) -> Bool {
  symbol is :gap or (allowance.leading_zeros and can_stand_for(symbol, '0', allowance))
}

// Nobody can tell that there's only a dash under the mud.
fn can_hide_separator(symbol: Symbol, tag: Tag, after: Size) -> Bool {
  require after <= max_size

  symbol is :hidden and tag.has_separator[after]
}

// Whether the reading's first `symbols` can stand for the tag's first `characters`.
spec fn spells(
  reading: [Symbol],
  symbols: Int,
  tag: Tag,
  characters: Int,
  allowance: Allowance,
) -> Bool {
  decreases symbols + characters

  if not (0 <= characters <= tag.characters.size) { return false }
  last = reading.get(symbols - 1) else return characters == 0
  if last is :hidden
      and tag.has_separator[characters]
      and spells(reading, symbols - 1, tag, characters, allowance) {
    return true
  }

  if characters == 0 {
    can_precede_tag(last, allowance) and spells(reading, symbols - 1, tag, 0, allowance)
  } else if last is :gap {
    spells(reading, symbols - 1, tag, characters, allowance)
      or spells(reading, symbols, tag, characters - 1, allowance)
  } else {
    can_stand_for(last, tag.characters[characters - 1], allowance)
      and spells(reading, symbols - 1, tag, characters - 1, allowance)
  }
}

// For each n, whether the symbols so far can stand for the tag's first n characters.
type Covers = [Bool; max_size + 1]

// Takes in one more symbol.
fn advance(covers: Covers, symbol: Symbol, tag: Tag, allowance: Allowance) -> Covers {
  var next = [false; max_size + 1]
  next[0] = covers[0] and (can_precede_tag(symbol, allowance) or can_hide_separator(symbol, tag, 0))
  for n, character in tag.characters {
    next[n + 1] = if symbol is :gap {
      covers[n + 1] or next[n]
    } else {
      (covers[n] and can_stand_for(symbol, character, allowance))
        or (covers[n + 1] and can_hide_separator(symbol, tag, n + 1))
    }
  }

  next
}

// Never backtracks, so a reading that's full of gaps takes no longer than any other.
fn matches(reading: [Symbol], tag: Tag, allowance: Allowance) -> Bool {
  claim result == spells(reading, reading.size, tag, tag.characters.size, allowance)

  var covers = [false; max_size + 1]
  covers[0] = true
  for at, symbol in reading {
    invariant every k in 0..=tag.characters.size {
      covers[k] == spells(reading, at, tag, k, allowance)
    }

    covers = advance(covers, symbol, tag, allowance)
  }

  covers[tag.characters.size]
}

// Whether the reading is close in some way that puts one of its characters on the very same
// character of the tag, and not on a look-alike or a lost zero.
pub fn shares_a_character(reading: [Symbol], tag: Tag) -> Bool {
  claim if result {
    any character in tag.characters { reading.has(:character(character)) }
  }

  allowance = close_allowance(tag)
  var covers = [false; max_size + 1]
  covers[0] = true
  var sharing = [false; max_size + 1]  // like `covers`, but only in ways that share a character
  for at, symbol in reading {
    invariant if any k in 0..=tag.characters.size { sharing[k] } {
      any character in tag.characters { reading[..at].has(:character(character)) }
    }

    sharing = advance(sharing, symbol, tag, allowance)
    for n, character in tag.characters {
      if covers[n] and symbol == :character(character) { sharing[n + 1] = true }
    }

    covers = advance(covers, symbol, tag, allowance)
  }

  sharing[tag.characters.size]
}
