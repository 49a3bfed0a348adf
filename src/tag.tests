type Match = exact | close | different

fn compare(seen: Str, listed: Str) -> Match {
  reading = parse_reading(seen) else panic("that isn't a reading")
  some(:tagged(tag)) = parse_listing(listed) else panic("that isn't a tag")
  if is_exact(reading, tag) { :exact } else if is_close(reading, tag) { :close } else { :different }
}

test "fragments may lie anywhere on a tag, in their order" {
  expect compare(each("25", "4*3", "2?3", "4253", "4*2*5*3"), "4253") == :exact
  expect compare(each("52", "3*4", "2??3", "42533"), "4253") == :different
}

test "a bracket ties a reading to the tag's edge" {
  expect compare(each("[42", "53]", "[4253]", "[4*3]", "[?2"), "4253") == :exact
  expect compare(each("[25", "42]", "[425]"), "4253") == :different
}

test "characters that look alike are close" {
  expect compare(each("[718]", "[113]", "[T1B]"), "118") == :close
  expect compare("[112]", "118") == :different
}

test "case, dashes, O and I make no difference" {
  expect compare(each("[0r1256]", "[OR-I2-56]"), "or12-56") == :exact
}

test "a listed number may have lost its leading zeros" {
  expect compare(each("[0047]", "047", "[??47]", "[00"), "47") == :close
  expect compare("[0k7]", "k7") == :different
}

test "a lost zero may be misread, but only as a character that looks like it" {
  expect compare(each("[847]", "[6947]", "[D?47]", "[8*7]", "84"), "47") == :close
  expect compare(each("[547]", "[5847]", "[8547]", "[478]"), "47") == :different
}

test "many gaps don't slow a match down" {
  expect compare("{"1*".repeat(19)}5", "1".repeat(20)) == :different
}

test "an owner's doubts and remarks aren't a tag" {
  expect parse_listing(each("not sure", "yellow 47", "47?", "47 or 48", "47/48", "8.4e+14", "-"))
    is none
}

expect parse_listing("840 003 123") == parse_listing("#840003123")
expect parse_listing("no tag") == :untagged

test "a volunteer's remarks, or mud alone, aren't a reading" {
  expect parse_reading(each("muddy", "n/a", "???", "*", "[]", "[", "4[7")) is none
}
