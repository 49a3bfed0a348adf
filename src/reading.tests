import ./helpers { tag_colors }
import ./tag_match { compare }

test "three letters may be on a tag, but four need a digit" {
  expect compare(each("usa*", "usab1", "#12"), "usab12") == :exact
  expect parse(each("usab", "usab*", "usab?", "[usab]")) is none
}

test "a volunteer's remarks, or mud alone, aren't a reading" {
  expect parse(each("muddy", "n/a", "???", "*", "[]", "[", "4[7")) is none
}

test "a reading can't name a tag's color, unless that's only part of a run of letters" {
  name = each(tag_colors.words().list())
  for pattern in ["_-417", "_417", "417_", "[417#_]", "4_7", "_*", "4?_?"] {
    expect (pattern, parse(pattern.replace("_", name))) == (pattern, none)
  }

  for text in ["k{name}-417", "417{name}s", "yel-417", "tan-417"] { expect parse(text) is not none }
}
