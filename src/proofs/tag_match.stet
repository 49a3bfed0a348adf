// Proofs that neither mud nor lost zeros keep a reading from matching its tag.
part of tag_match

// Whether mud and misreading could have turned the tag into this reading. Each symbol stands for
// the characters between two `edges`.
pub spec fn is_smudged(tag: Tag, reading: [Symbol], edges: [Int]) -> Bool {
  edges.size == reading.size + 1
    and edges[0] == 0
    and edges[reading.size] == tag.characters.size
    and every i, symbol in reading {
      0 <= edges[i] <= edges[i + 1] <= tag.characters.size and match symbol {
        :gap => true
        :hidden =>
          edges[i + 1] == edges[i] + 1 or (edges[i + 1] == edges[i] and tag.has_separator[edges[i]])
        :character(seen) =>
          edges[i + 1] == edges[i] + 1 and looks_like(seen, tag.characters[edges[i]])
      }
    }
}

pub proof fn mud_never_hides_a_tag(tag: Tag, reading: Reading, edges: [Int]) {
  require is_smudged(tag, reading, edges)
  claim is_close(reading, tag)

  smudge_spells(tag, reading, edges, reading.size, tag.characters.size, Allowance {
    look_alikes: true,
  })

  smudge_spells(tag, reading, edges, reading.size, tag.characters.size, Allowance {
    look_alikes: true,
    leading_zeros: true,
  })
}

// The first `symbols` spell the tag up to their edge, or to anywhere within a gap that ends them.
proof fn smudge_spells(
  tag: Tag,
  reading: [Symbol],
  edges: [Int],
  symbols: Int,
  characters: Int,
  allowance: Allowance,
) {
  require is_smudged(tag, reading, edges), allowance.look_alikes
  require 0 <= symbols <= reading.size, 0 <= characters <= edges[symbols]
  require characters == edges[symbols]
    or (symbols > 0 and reading[symbols - 1] is :gap and edges[symbols - 1] <= characters)
  claim spells(reading, symbols, tag, characters, allowance)
  decreases symbols + characters

  if symbols == 0 { return }
  if reading[symbols - 1] is :gap and characters > edges[symbols - 1] {
    smudge_spells(tag, reading, edges, symbols, characters - 1, allowance)
  } else {
    smudge_spells(tag, reading, edges, symbols - 1, edges[symbols - 1], allowance)
  }
}

// Whether `full` is a number, and `short` is what's left of it without some of its leading zeros.
pub spec fn has_lost_zeros(short: Tag, full: Tag) -> Bool {
  lost = full.characters.size - short.characters.size
  full.characters.all(character => character is '0'..='9')
    and lost >= 0
    and short.characters[..] == full.characters[lost..]
    and every i in 0..lost { full.characters[i] == '0' }
    and every n in 1..=short.characters.size {
      short.has_separator[n] == full.has_separator[lost + n]
    }
}

pub proof fn lost_zeros_never_hide_a_tag(short: Tag, full: Tag, reading: Reading) {
  require has_lost_zeros(short, full)
  claim if is_close(reading, full) { is_close(reading, short) }

  short_tag_spells(short, full, reading, reading.size, full.characters.size)
}

// Symbols that spell the start of the full tag also spell as much of it as the short one has.
proof fn short_tag_spells(short: Tag, full: Tag, reading: [Symbol], symbols: Int, characters: Int) {
  require has_lost_zeros(short, full),
    0 <= symbols <= reading.size,
    0 <= characters <= full.characters.size

  spec allowance = Allowance { look_alikes: true, leading_zeros: true }
  claim if spells(reading, symbols, full, characters, allowance) {
    spells(
      reading,
      symbols,
      short,
      max(characters - (full.characters.size - short.characters.size), 0),
      allowance,
    )
  }

  decreases symbols + characters

  if symbols == 0 { return }
  short_tag_spells(short, full, reading, symbols - 1, characters)
  if characters == 0 { return }
  short_tag_spells(short, full, reading, symbols, characters - 1)
  short_tag_spells(short, full, reading, symbols - 1, characters - 1)
}
