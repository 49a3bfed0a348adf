import ./listing { ListedTag }

pub type Match = exact | close | different

pub fn compare(seen: Str, listed: Str) -> Match {
  symbols = reading.parse(seen) else panic("that isn't a reading")
  some(:tagged(ListedTag { printed: some(tag), .. }, none)) =
    listing.parse(listed) else panic("that isn't a tag")
  if is_exact(symbols, tag) { :exact } else if is_close(symbols, tag) { :close } else { :different }
}

test "fragments may lie anywhere on a tag, in their order" {
  expect compare(each("25", "4*3", "2?3", "4253", "4*2*5*3"), "4253") == :exact
  expect compare(each("52", "3*4", "2??3", "42533"), "4253") == :different
}

test "a bracket ties a reading to the tag's edge" {
  expect compare(each("[42", "53]", "[4253]", "[4*3]", "[?2"), "4253") == :exact
  expect compare(each("[25", "42]", "[425]"), "4253") == :different
}

test "characters that look alike are close" {
  expect compare(each("[718]", "[113]", "[T1B]"), "118") == :close
  expect compare("[112]", "118") == :different
}

const look_alike_pairs = """
  06 08 09 0C 0D 0Q 14 17 1L 1T 27 2Z 35 38 3B 49 4A 56 58 5S 68 69 6G 7T 7Z 89 8B 8S
  BR CG EF FP HN KX MN PR UV VY
  """

test "each pair of look-alikes is close both ways round, and no other pair is" {
  characters = "0123456789ABCDEFGHJKLMNPQRSTUVWXYZ"  // O and I are 0 and 1.
  for seen in characters.chars {
    for listed in characters.chars {
      is_pair =
        look_alike_pairs.words().any(pair => pair == "{seen}{listed}" or pair == "{listed}{seen}")
      expected: Match = if seen == listed { :exact } else if is_pair { :close } else { :different }
      expect (seen, listed, compare("[{seen}2]", "{listed}2")) == (seen, listed, expected)
    }
  }
}

test "case, dashes, O and I make no difference" {
  expect compare(each("[0r1256]", "[OR-I2-56]"), "or12-56") == :exact
}

test "mud may hide anything that's printed on a tag, or a space" {
  printed = each("#k7", "k#7", "12-38", "4 k7", "k--7", "k7-", "a1-2-3")
  muddy = printed.char_list().map(c => "{each(c, '?', '*')}").join("").replace(" ", "")
  if muddy.bytes.any(byte => byte.is_digit() or byte.is_letter()) {
    expect (muddy, compare("[{muddy}]", printed)) == (muddy, :exact)
  }
}

test "a hidden character needs something on the tag to stand for" {
  expect compare(each("[k?2-38]", "[k2-3?8]", "[?k2-38]", "[k2-38?]", "[k2538]"), "k2-38")
    == :different
}

test "a listed number may have lost its leading zeros" {
  expect compare(each("[0047]", "047", "[??47]", "[00"), "47") == :close
  expect compare("[0k7]", "k7") == :different
}

test "a lost zero may be misread, but only as a character that looks like it" {
  expect compare(each("[847]", "[6947]", "[D?47]", "[8*7]", "84"), "47") == :close
  expect compare(each("[547]", "[5847]", "[8547]", "[478]"), "47") == :different
}

test "many gaps don't slow a match down" {
  expect compare("{"1*".repeat(19)}5", "1".repeat(20)) == :different
}
