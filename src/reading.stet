// What a volunteer can read of a tag through mud.
import ./tag
import ./tag_color

pub type Symbol =
  | character(u8)  // one that was read, perhaps as another that looks like it
  | hidden         // one that couldn't be read, which may really be a separator
  | gap            // any number that couldn't be read, or none

// Covers a tag from edge to edge, so a fragment has a gap on each side.
pub type Reading = List<Symbol>

// Reads a volunteer's text, such as "4?7*2". It may lie anywhere on the tag, unless a bracket says
// that the tag's edge was seen there. Returns none if it says nothing that's on a tag, or names a
// tag's color.
pub fn parse(text: Str) -> Reading? {
  if tag_color.is_named_in(text) { return none }
  var reading = Reading()
  if not text.starts_with("[") { reading.push(:gap) }
  for byte in text.trim_prefix("[").trim_suffix("]").bytes {
    match byte {
      '?' => reading.push(:hidden)
      '*' => reading.push(:gap)
      '-' | '#' => {}
      else => reading.push(:character(try tag.canonical(byte)))
    }
  }

  if not text.ends_with("]") { reading.push(:gap) }

  // Only mud or an edge tells a code from a short word, such as "red".
  is_code = characters_read(reading) <= tag.max_code_size
    and text.bytes.any(byte => byte is '?' | '*' | '[' | ']')
  is_word = not is_code and not tag.has_digit(text)
  if is_word or characters_read(reading) == 0 { none } else { reading }
}

pub fn characters_read(reading: [Symbol]) -> Size {
  reading.count(symbol => symbol is :character(_))
}
