// What an owner writes in a tag cell.
import ./coat
import ./tag { Characters, Tag }
import ./tag_color { TagColor }

const separators = ascii_set(" -#")

// An owner may give what's printed on a tag, its color, or both.
pub data ListedTag { printed: Tag?, color: TagColor? }

// What an owner says about an animal's tags.
pub type Listing = untagged | tagged(first: ListedTag, second: ListedTag?)

// Reads an owner's lower-case text. Returns none if it has three or more parts, since no tag has a
// comma, a slash or a semicolon in it.
pub fn parse(text: Str) -> Listing? {
  if text is "none" | "no tag" | "untagged" { return :untagged }

  // A semicolon always separates two tags, so that an owner can list a second by its color alone.
  if text.cut(';') is (first, some(second)) {
    return :tagged(try parse_listed_tag(first), try parse_listed_tag(second))
  }

  // A comma or a slash may separate two tags, or one tag's number and color. Without its space, it
  // may be part of one number, as in "1,234".
  with_commas = text.replace("/ ", ", ")
  (before, some(after)) =
    with_commas.cut_text(", ") else return :tagged(try parse_listed_tag(text), none)
  first = try parse_listed_tag(before)
  second = try parse_listed_tag(after)
  whole = as_one_tag(first, second) else as_one_tag(second, first)
  if whole is some(only) { :tagged(only, none) } else { :tagged(first, second) }
}

// Returns none unless the parts are a tag with no color and a color alone, as in "417, yellow".
fn as_one_tag(number: ListedTag, color: ListedTag) -> ListedTag? {
  if number.color is not none or color.printed is not none { return none }
  ListedTag { printed: number.printed, color: color.color }
}

fn parse_listed_tag(part: Str) -> ListedTag? {
  text = part.trim()
  (color, rest) = cut_color(text)
    else return ListedTag { printed: try parse_printed(text), color: none }
  if rest.is_empty() { return ListedTag { printed: none, color } }
  if cut_color(rest) is not none { return none }  // Either color could be the tag's.
  ListedTag { printed: try parse_printed(rest), color }
}

// Returns the color at the text's start or end, and the rest without the separators between them.
fn cut_color(text: Str) -> (TagColor, Str)? {
  if tag_color.at_start(text) is some(color) {
    return (color, text.trim_prefix(color.name).trim_start_chars(separators))
  }

  color = try tag_color.at_end(text)
  (color, text.trim_suffix(color.name).trim_end_chars(separators))
}

// Each word has a digit, so that "not sure" and "old 47" aren't taken for what's printed on a tag.
fn parse_printed(text: Str) -> Tag? {
  if not text.words().all(word => tag.has_digit(word)) { return none }
  if text.split_in(separators).any(part => is_remark(part)) { return none }
  var characters = List<u8>(), has_separator = [false; tag.max_size + 1]
  for byte in text.bytes {
    if characters.size > tag.max_size { return none }
    if separators.has(byte) {
      has_separator[characters.size] = true
    } else {
      characters.push(try tag.canonical(byte))
    }
  }

  Tag { characters: try Characters.of(characters), has_separator }
}

// Whether this part of an owner's text describes the tag, as in "tan-417" or "417-torn".
fn is_remark(part: Str) -> Bool {
  (part.size > tag.max_code_size and not tag.has_digit(part)) or coat.is_color_name(part)
}
