import ./helpers { tag_colors }
import ./tag_match { compare }

fn listing(printed: Str, color: Str) -> Listing {
  :tagged(ListedTag { printed: parse_printed(printed), color: TagColor.from_name(color) }, none)
}

test "an owner's doubts and remarks aren't a tag" {
  expect parse(each("not sure", "old 47", "47?", "47 or 48", "47/48", "8.4e+14", "-")) is none
}

test "a tag's color may come before or after the rest, or alone" {
  name = each(tag_colors.words().list())
  expect parse(name) == listing("", name)
  for separator in ["", "-", " ", "#", " - ", " #"] {
    for printed in ["417", "12-38", "93vab2260", "77777777777777777777"] {
      expect parse("{name}{separator}{printed}") == listing(printed, name)
      expect parse("{printed}{separator}{name}") == listing(printed, name)
    }
  }
}

expect parse("#k7 red") == listing("#k7", "red")
expect parse("redd4 red") == listing("redd4", "red")

test "letters that aren't just a color, or aren't at an end, are printed on the tag" {
  cell = each("yel-417", "yellowk7", "417fred", "4red7")
  expect parse(cell) == listing(cell, "")
}

test "a color doesn't make the rest of a cell understood" {
  for cell in [
    "yellow red 417", "yellow 417 red", "yellow417red", "yellow red", "yellow none", "none-red",
    "yellow 47?", "yellow/417", "dark blue 417", "blue tag",
  ] {
    expect (cell, parse(cell)) == (cell, none)
  }
}

test "a word or a color isn't printed on a tag, wherever it is and however it's set off" {
  separator = each("-", " ", "#", "--", " - ", " #")
  for word in "red tan blk bay dun blue green left torn oooo scrapie".words() {
    for pattern in ["_ 417", "417 _", "ca12 _ 0038"] {
      cell = pattern.replace(" ", separator).replace("_", word)
      is_its_color = word is "red" | "blue" | "green" and pattern != "ca12 _ 0038"
      expected: Listing? = if is_its_color { listing("417", word) } else { none }
      expect (cell, parse(cell)) == (cell, expected)
    }
  }
}

test "up to three letters that name no color are part of a tag, as are more with a digit" {
  code = each("k", "ca", "or", "usa", "and", "off", "tan4", "usaca12")
  separator = each("-", "#")
  expect compare("[{code}417]", "{code}{separator}417") == :exact
  expect compare("[417{code}]", "417{separator}{code}") == :exact
}

test "a space or a # isn't one of a tag's characters" {
  expect parse(each("840 003 123", "#840003123")) is some(:tagged(listed, none))
    and listed.printed is some(tag)
    and tag.characters[..] == "840003123".bytes
}

test "a cell's two parts are two tags, unless they're just a number and its color" {
  first = each("417", "yellow 417", "12-38 red", "green", "7".repeat(20))
  second = each("52", "metal 93vab2260", "blue", "8".repeat(20))
  for separator in [";", "; ", " ; ", ", ", " , ", "/ ", " / "] {
    expected: Listing = match (first[..], second[..], separator.has(';')) {
      ("417" | "77777777777777777777", "blue", false) => listing(first, second)
      ("green", "52" | "88888888888888888888", false) => listing(second, first)
      else => :tagged(try parse_listed_tag(first), try parse_listed_tag(second))
    }

    expect parse("{first}{separator}{second}") == expected
  }
}

test "half of a cell isn't taken for the whole" {
  for cell in [
    "417;", "; 417", "417;; 52", "417,52", "417 /52", "417; ?", "none, red", "1, 2 / 3",
    "417, red; 52", "417, red, 52", "417,red",
  ] {
    expect (cell, parse(cell)) == (cell, none)
  }
}

test "an owner can say that there's no tag" {
  expect parse(each("none", "no tag", "untagged")) == :untagged
}

test "a tag of 20 characters is the longest" {
  expect parse("7".repeat(20)) is some(:tagged(_, _))
  expect parse("7".repeat(21)) is none
}
