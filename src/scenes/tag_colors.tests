// A tag's color, as owners list it and volunteers see it.
import server/scenarios
import ../main { ask, gist, sample_lists, was_logged, with_cattle, with_lists, with_rows }

with scenarios

test "a tag's color isn't taken for what's printed on it" {
  cell = each("yellow-417", "417-Red", "green#417", "green417")
  with_rows(["Ana,{cell},cattle,,,", "Ben,411,cattle,,,"], () => {
    reply = ask("find 1 tag=[417]")
    expect reply.starts_with("possible 1 fit=2 ")
    expect reply.lines().last_items(2) == [
      "row 2 | Ana | {cell} | cattle | ? | ? | ?",
      "row 3 | Ben | 411 | cattle | ? | ? | ? | alike=tag",
    ]
    expect not was_logged("unknown")
  })
}

test "a tag's color tells apart animals that have the same number" {
  rows = [
    ("Ana", "orange 417"),
    ("Ben", "417-Yellow"),
    ("Cho", "green417"),
    ("Dee", "417"),
    ("Eli", "none"),
  ]
  with_cattle(rows, () => {
    expect gist("tag=[417]") == "possible fit=4; next tag-color; Ana; Ben; Cho; Dee"
    for fields in ["tag=[417] tag-color=yellow", "tag-color=yellow"] {
      expect gist(fields)
        == "possible fit=3; next none; Ben; Ana alike=tag-color; Dee unknown=tag-color"
    }

    everyone = "next tag-color; Ana; Ben; Cho; Dee; Eli"
    for field in ["tag=yellow-417", "tag-color=teal"] {
      expect gist(field) == "possible fit=5; ignored {field}; {everyone}"
    }

    expect gist("tag=?") == "possible fit=5; {everyone}"
    others = "Ana unknown=tag; Ben unknown=tag; Cho unknown=tag; Dee unknown=tag"
    expect gist("tag-color=none") == "possible fit=5; next none; Eli; {others}"
    expect ask("find 1")
      .contains("white, yellow, orange, red, pink, purple, blue, green, black or metal?\n")
  })
}

test "a color alone is a tag whose characters are unknown" {
  with_cattle([("Ana", "yellow 417"), ("Ben", "green")], () => {
    expect gist("tag=[417]") == "possible fit=2; next tag-color; Ana; Ben unknown=tag"
    expect gist("tag=[417] tag-color=yellow") == "certain fit=1; Ana"
    expect gist("tag=[417] tag-color=green") == "possible fit=1; Ben unknown=tag"
  })
}

test "a number and a color with a comma or a slash between them are one tag" {
  with_cattle([("Ana", each("417, yellow", "Yellow, 417", "417 / yellow")), ("Ben", "52")], () => {
    expect not was_logged("unknown")
    expect gist("tag=[417] tag-color=green") == "unlisted fit=0"
    expect gist("tag=[417] tag-color=yellow") == "certain fit=1; Ana"
    expect gist("tag=[52]") == "certain fit=1; Ben"
  })
}

test "a color is a second tag after a semicolon, or after a tag that has its own" {
  with_cattle([("Ana", each("417; yellow", "green 417, yellow")), ("Ben", "52")], () => {
    expect gist("tag=[52]").starts_with("possible fit=2;")
  })
}

test "an abbreviated color, or a second number after just a space, is taken as printed" {
  with_cattle([("Ana", each("yel-417", "417 418"))], () => {
    expect not was_logged("unknown")
    expect gist("tag=[417]") == "unlisted fit=0"
  })
}

test "a color's name on a listed tag is its color, even if it's really printed" {
  with_cattle([("Ana", "RED417")], () => {
    expect gist("tag=[417] tag-color=red") == "certain fit=1; Ana"
    expect gist("right4=d") == "unlisted fit=0"
  })
}

test "the sample lists have two steers that only their tags tell apart" {
  with_lists(sample_lists, () => {
    steer = "tag=[426] species=steer"
    expect gist(steer) == "possible fit=2; next tag-color; Ana Ruiz; Flo Tran"
    expect gist("{steer} tag-color=yellow other-tag=2260]") == "certain fit=1; Ana Ruiz"
    expect not was_logged("unknown")
  })
}
