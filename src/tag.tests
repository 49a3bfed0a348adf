type Match = exact | close | different

fn compare(seen: Str, listed: Str) -> Match {
  reading = parse_reading(seen) else panic("that isn't a reading")
  some(:tagged(ListedTag { printed: some(tag), .. }, none)) =
    parse_listing(listed) else panic("that isn't a tag")
  if is_exact(reading, tag) { :exact } else if is_close(reading, tag) { :close } else { :different }
}

test "fragments may lie anywhere on a tag, in their order" {
  expect compare(each("25", "4*3", "2?3", "4253", "4*2*5*3"), "4253") == :exact
  expect compare(each("52", "3*4", "2??3", "42533"), "4253") == :different
}

test "a bracket ties a reading to the tag's edge" {
  expect compare(each("[42", "53]", "[4253]", "[4*3]", "[?2"), "4253") == :exact
  expect compare(each("[25", "42]", "[425]"), "4253") == :different
}

test "characters that look alike are close" {
  expect compare(each("[718]", "[113]", "[T1B]"), "118") == :close
  expect compare("[112]", "118") == :different
}

const look_alike_pairs = """
  06 08 09 0C 0D 0Q 14 17 1L 1T 27 2Z 35 38 3B 49 4A 56 58 5S 68 69 6G 7T 7Z 89 8B 8S
  BR CG EF FP HN KX MN PR UV VY
  """

test "each pair of look-alikes is close both ways round, and no other pair is" {
  characters = "0123456789ABCDEFGHJKLMNPQRSTUVWXYZ"  // O and I are 0 and 1.
  for seen in characters.chars {
    for listed in characters.chars {
      is_pair =
        look_alike_pairs.words().any(pair => pair == "{seen}{listed}" or pair == "{listed}{seen}")
      expected: Match = if seen == listed { :exact } else if is_pair { :close } else { :different }
      expect (seen, listed, compare("[{seen}2]", "{listed}2")) == (seen, listed, expected)
    }
  }
}

test "case, dashes, O and I make no difference" {
  expect compare(each("[0r1256]", "[OR-I2-56]"), "or12-56") == :exact
}

test "mud may hide anything that's printed on a tag, or a space" {
  printed = each("#k7", "k#7", "12-38", "4 k7", "k--7", "k7-", "a1-2-3")
  muddy = printed.char_list().map(c => "{each(c, '?', '*')}").join("").replace(" ", "")
  if muddy.bytes.any(byte => byte.is_digit() or byte.is_letter()) {
    expect (muddy, compare("[{muddy}]", printed)) == (muddy, :exact)
  }
}

test "a hidden character needs something on the tag to stand for" {
  expect compare(each("[k?2-38]", "[k2-3?8]", "[?k2-38]", "[k2-38?]", "[k2538]"), "k2-38")
    == :different
}

test "a listed number may have lost its leading zeros" {
  expect compare(each("[0047]", "047", "[??47]", "[00"), "47") == :close
  expect compare("[0k7]", "k7") == :different
}

test "a lost zero may be misread, but only as a character that looks like it" {
  expect compare(each("[847]", "[6947]", "[D?47]", "[8*7]", "84"), "47") == :close
  expect compare(each("[547]", "[5847]", "[8547]", "[478]"), "47") == :different
}

test "many gaps don't slow a match down" {
  expect compare("{"1*".repeat(19)}5", "1".repeat(20)) == :different
}

test "an owner's doubts and remarks aren't a tag" {
  expect parse_listing(each("not sure", "old 47", "47?", "47 or 48", "47/48", "8.4e+14", "-"))
    is none
}

const tag_colors = "white yellow orange red pink purple blue green black metal"

fn listing(printed: Str, color: Str) -> Listing {
  :tagged(ListedTag { printed: parse_printed(printed), color: TagColor.from_name(color) }, none)
}

test "a tag's color may come before or after the rest, or alone" {
  name = each(tag_colors.words().list())
  expect parse_listing(name) == listing("", name)
  for separator in ["", "-", " ", "#", " - ", " #"] {
    for printed in ["417", "12-38", "93vab2260", "77777777777777777777"] {
      expect parse_listing("{name}{separator}{printed}") == listing(printed, name)
      expect parse_listing("{printed}{separator}{name}") == listing(printed, name)
    }
  }
}

expect parse_listing("#k7 red") == listing("#k7", "red")
expect parse_listing("redd4 red") == listing("redd4", "red")

test "letters that aren't just a color, or aren't at an end, are printed on the tag" {
  cell = each("yel-417", "yellowk7", "417fred", "4red7")
  expect parse_listing(cell) == listing(cell, "")
}

test "a color doesn't make the rest of a cell understood" {
  for cell in [
    "yellow red 417", "yellow 417 red", "yellow417red", "yellow red", "yellow none", "none-red",
    "yellow 47?", "yellow/417", "dark blue 417", "blue tag",
  ] {
    expect (cell, parse_listing(cell)) == (cell, none)
  }
}

test "a word or a color isn't printed on a tag, wherever it is and however it's set off" {
  separator = each("-", " ", "#", "--", " - ", " #")
  for word in "red tan blk bay dun blue green left torn oooo scrapie".words() {
    for pattern in ["_ 417", "417 _", "ca12 _ 0038"] {
      cell = pattern.replace(" ", separator).replace("_", word)
      is_its_color = word is "red" | "blue" | "green" and pattern != "ca12 _ 0038"
      expected: Listing? = if is_its_color { listing("417", word) } else { none }
      expect (cell, parse_listing(cell)) == (cell, expected)
    }
  }
}

test "up to three letters that name no color are part of a tag, as are more with a digit" {
  code = each("k", "ca", "or", "usa", "and", "off", "tan4", "usaca12")
  separator = each("-", "#")
  expect compare("[{code}417]", "{code}{separator}417") == :exact
  expect compare("[417{code}]", "417{separator}{code}") == :exact
}

test "a space or a # isn't one of a tag's characters" {
  expect parse_listing(each("840 003 123", "#840003123")) is some(:tagged(listed, none))
    and listed.printed is some(tag)
    and tag.characters[..] == "840003123".bytes
}

test "a cell's two parts are two tags, unless they're just a number and its color" {
  first = each("417", "yellow 417", "12-38 red", "green", "7".repeat(20))
  second = each("52", "metal 93vab2260", "blue", "8".repeat(20))
  for separator in [";", "; ", " ; ", ", ", " , ", "/ ", " / "] {
    expected: Listing = match (first[..], second[..], separator.has(';')) {
      ("417" | "77777777777777777777", "blue", false) => listing(first, second)
      ("green", "52" | "88888888888888888888", false) => listing(second, first)
      else => :tagged(try parse_listed_tag(first), try parse_listed_tag(second))
    }

    expect parse_listing("{first}{separator}{second}") == expected
  }
}

test "half of a cell isn't taken for the whole" {
  for cell in [
    "417;", "; 417", "417;; 52", "417,52", "417 /52", "417; ?", "none, red", "1, 2 / 3",
    "417, red; 52", "417, red, 52", "417,red",
  ] {
    expect (cell, parse_listing(cell)) == (cell, none)
  }
}

test "an owner can say that there's no tag" {
  expect parse_listing(each("none", "no tag", "untagged")) == :untagged
}

test "a tag of 20 characters is the longest" {
  expect parse_listing("7".repeat(20)) is some(:tagged(_, _))
  expect parse_listing("7".repeat(21)) is none
}

test "three letters may be on a tag, but four need a digit" {
  expect compare(each("usa*", "usab1", "#12"), "usab12") == :exact
  expect parse_reading(each("usab", "usab*", "usab?", "[usab]")) is none
}

test "a volunteer's remarks, or mud alone, aren't a reading" {
  expect parse_reading(each("muddy", "n/a", "???", "*", "[]", "[", "4[7")) is none
}

test "a reading can't name a tag's color, unless that's only part of a run of letters" {
  name = each(tag_colors.words().list())
  for pattern in ["_-417", "_417", "417_", "[417#_]", "4_7", "_*", "4?_?"] {
    expect (pattern, parse_reading(pattern.replace("_", name))) == (pattern, none)
  }

  for text in ["k{name}-417", "417{name}s", "yel-417", "tan-417"] {
    expect parse_reading(text) is not none
  }
}
