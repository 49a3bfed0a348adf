// Rows that list two tags, either of which may be in the volunteer's hand.
import server/scenarios
import ../main { gist, was_logged, with_cattle }

with scenarios

test "either of two tags may be in hand, but not half of each" {
  with_cattle([("Ana", "yellow 417; metal 93VAB2260"), ("Ben", "52")], () => {
    expect not was_logged("unknown")
    expect gist("").starts_with("possible fit=2;")
    for fields in [
      "tag=[417]",
      "tag=2260]",
      "tag=[417] other-tag=2260]",
      "tag=2260] other-tag=[417]",
    ] {
      expect gist(fields) == "certain fit=1; Ana"
    }

    expect gist("tag=[52] other-tag=2260]") == "certain fit=1; Ben unknown=other-tag"

    for fields in [
      "tag=417 tag=2260",
      "tag=[417] right1=0",
      "tag=[417] tag-color=metal",
      "tag=[417] other-tag=[417]",
    ] {
      expect gist(fields) == "unlisted fit=0"
    }
  })
}

test "a row with two tags doesn't allow for a third" {
  with_cattle([("Ana", "417; 52")], () => {
    expect gist("tag=[417] other-tag=[K4]") == "unlisted fit=0"
  })
}

test "a tag cell that's only partly understood is logged, and wholly unknown" {
  cell = each("417; 52; 63", "417; none", "417; 52?", "1,234", "yellow red 417")
  with_cattle([("Ana", cell)], () => {
    expect was_logged("row 2: tag ") and was_logged(cell)
    expect gist("tag=[417]") == "possible fit=1; Ana unknown=tag"
  })
}

test "a row is shown in its best pairing, and confirmed only by one that fits" {
  with_cattle([("Ana", "yellow 52; green 986")], () => {
    expect gist("tag=986") == "certain fit=1; Ana"
    expect gist("tag=986 tag-color=yellow") == "possible fit=1; Ana alike=tag"
    expect gist("tag=986 tag-color=yellow other-tag=986") == "certain fit=1; Ana alike=tag"
  })
}

test "a pairing that fits can confirm a row without being its best" {
  with_cattle([("Ana", "yellow 52; 989")], () => {
    expect gist("tag=986 tag-color=yellow") == "certain fit=1; Ana alike=tag"
  })
}

test "of two pairings with the same points, a row is shown with its first tag in hand" {
  with_cattle([("Ana", "yellow; 417"), ("Ben", "417; yellow")], () => {
    expect gist("right1=7 tag-color=yellow").ends_with("; Ana unknown=tag; Ben unknown=tag-color")
  })
}

test "the next check goes by the tags that may be in hand" {
  with_cattle([("Ana", "417; 52"), ("Ben", "411 / 57")], () => {
    expect gist("tag=[41?]") == "possible fit=2; next right1; Ana; Ben"
    expect gist("tag=[41?] right1=7") == "certain fit=1; Ana"
    expect gist("right1=7") == "possible fit=2; next right2; Ana; Ben"
  })
}

test "the other tag is asked for when nothing else would help" {
  with_cattle([("Ana", "417; 93VAB2260"), ("Ben", "417, 93VAB5531")], () => {
    expect gist("tag=[417]") == "possible fit=2; next other-tag; Ana; Ben"
    expect gist("tag=[417] other-tag=2268]") == "certain fit=1; Ana alike=other-tag"
    for answer in ["none", "?"] {
      expect gist("tag=[417] other-tag={answer}") == "possible fit=2; next none; Ana; Ben"
    }

    expect gist("tag=none") == "possible fit=2; next none; Ana unknown=tag; Ben unknown=tag"
  })
}
