// What a volunteer reads on a muddy tag, or says of one that's missing.
import server/scenarios
import ../main { ask, counting_advice, gist, was_logged, with_rows, with_server }

with scenarios

test "an exact tag isn't certain while another looks like it" {
  with_server(() => {
    reply = ask("find 1 tag=411 color=brown blaze=no")
    expect reply.starts_with("possible 1 fit=2")
    expect reply.lines().last_items(2) == [
      "row 3 | Ben | 2411 | cattle | steer | black | polled | alike=color | unknown=blaze",
      "row 2 | Ana | 417 | cattle | cow | chestnut | white face, horns | alike=tag,color | unknown=blaze",
    ]
    expect ask("find 2 tag=[417]").starts_with("certain 2 fit=1")
  })
}

test "a misread zero that the list lost doesn't make another animal certain" {
  with_rows(["Ana,47,cattle,f,red,", "Ben,847,cattle,f,red,"], () => {
    expect ask("find 1 tag=[847]").lines() == [
      "possible 1 fit=2 shown=2 omitted=0",
      "next right3 Wipe the tag clean. What is character 3 from the right? {counting_advice}",
      "row 3 | Ben | 847 | cattle | f | red | ?",
      "row 2 | Ana | 47 | cattle | f | red | ? | alike=tag",
    ]

    certain = "certain 1 fit=1 shown=1 omitted=0"
    expect ask("find 1 tag=[847] right3=0").starts_with("{certain}\nrow 2 | Ana")
    expect ask("find 1 tag=[847] right3=8").starts_with("{certain}\nrow 3 | Ben")

    // 5 looks like 8, but not like 0.
    expect ask("find 1 tag=[547]").starts_with("{certain}\nrow 3 | Ben")
  })
}

test "a listed tag with a letter in it has lost no zeros" {
  with_rows(["Ana,K7,goat,f,tan,"], () => {
    expect ask("find 1 tag=[8K7]") == "unlisted 1 fit=0 shown=0 omitted=0\n"
  })
}

test "mud on a dash doesn't rule one animal out and make another certain" {
  with_rows(["Ana,12-38,,,,", "Ben,12538,,,,"], () => {
    expect ask("find 1 tag=[12?38]").starts_with("possible 1 fit=2 ")
  })
}

test "a listed tag is taken as printed, even with a dash or a zero too few or too many" {
  (cell, fitting, ruling_out) =
    each(("1238", "[1238]", "[12?38]"), ("047", "[047]", "[47]"), ("415-420", "[415420]", "[417]"))
  with_rows(["Ana,{cell},cattle,,,"], () => {
    expect not was_logged("unknown")
    expect gist("tag={fitting}") == "certain fit=1; Ana"
    expect gist("tag={ruling_out}") == "unlisted fit=0"
  })
}

test "a volunteer who has to count past a dash is told to leave it out" {
  with_rows(["Ana,CA12-0038,,,,", "Ben,CA22-0038,,,,"], () => {
    question = ask("find 1 tag=0038").lines()[1]
    expect question.starts_with("next right6 ") and question.contains("only letters and digits")
    expect ask("find 1 tag=0038 right6=1").contains(" fit=1 shown=1 omitted=0\nrow 2 | Ana")
  })
}

test "a few letters before a dash are printed on the tag" {
  with_rows(["Cho,USA-CA12-0038,sheep,,,"], () => {
    expect ask("find 1 tag=[USACA120038]").starts_with("certain 1 fit=1 ")
  })
}

test "a short word isn't taken for letters on the tag" {
  with_rows(["Ana,417,cattle,,,", "Cho,CA12-0038,sheep,,,"], () => {
    certain = "certain 1 fit=1 shown=1 omitted=0"
    expect ask("find 1 tag=red species=cattle")
      .starts_with("{certain}\nignored tag=red\nrow 2 | Ana")
    for field in ["tag=mud", "tag=yes", "tag=n", "tag=ca"] {
      expect ask("find 1 {field}")
        .starts_with("possible 1 fit=2 shown=2 omitted=0\nignored {field}\n")
    }

    for field in ["tag=[ca", "tag=ca*"] {
      expect ask("find 1 {field} species=sheep").starts_with("{certain}\nrow 3 | Cho")
    }
  })
}

test "a volunteer who has read part of a tag isn't told to give up on the rest" {
  with_rows(["Ana,47,,,,", "Ben,41,,,,"], () => {
    expect ask("find 1 tag=4 {each("right3=none", "tag=?")}").contains("\nnext right1 ")
  })
}

test "an animal with no tag may have lost it" {
  with_server(() => {
    expect ask("find 1 tag=none").starts_with("possible 1 fit=3")
  })
}

test "an animal that has lost its tag isn't ruled out for having no third character" {
  with_rows(["Ana,147,,,,", "Ben,847,,,,", "Cho,none,,,,"], () => {
    expect ask("find 1 tag=none right3=short").starts_with("possible 1 fit=3 ")
  })
}
