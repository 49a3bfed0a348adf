// When a match is certain, and when the only candidate is just possible.
import server/scenarios
import ../main { ask, gist, sample_lists, with_lists, with_rows, with_server }

with scenarios

test "a match is certain only once no other animal fits" {
  with_server(() => {
    expect ask("find 1 species=cattle").starts_with("possible 1 fit=2")
    expect ask("find 2 species=cattle sex=m")
      == "certain 2 fit=1 shown=1 omitted=0\nrow 3 | Ben | 2411 | cattle | steer | black | polled\n"
    expect ask("find 3 species=sheep") == "unlisted 3 fit=0 shown=0 omitted=0\n"
  })
}

test "answering each next check leads to a certain match" {
  with_server(() => {
    expect ask("find 1 tag=41").contains("\nnext color Is its coat black,")
    expect ask("find 2 tag=41 color=brown").contains("\nnext sex Is it female or male?\n")
    expect ask("find 3 tag=41 color=brown sex=?").contains("\nnext horns Does it have horns?\n")
    last = ask("find 4 tag=41 color=brown sex=? horns=no")
    expect last.starts_with("certain 4 fit=1 shown=1 omitted=0\nrow 3 | Ben")
  })
}

test "a stray whose tag was read isn't certain on a row whose tag is blank" {
  with_lists(sample_lists, () => {
    possible = "possible 1 fit=1 shown=1 omitted=0"
    goat = "row 11 | Eli Stone | ? | goat | ? | chocolate | blue collar, limps"
    expect ask("find 1 tag=[999] color=red") == "{possible}\n{goat} | alike=color | unknown=tag\n"
    expect ask("find 1 right1=9 species=goat") == "{possible}\n{goat} | unknown=tag\n"
  })
}

test "a stray isn't certain of a tag that shares nothing with its own" {
  with_rows(["Dee,52,goat,,,"], () => {
    for fields in ["tag=986", "tag=986 species=goat", "tag=[67]", "tag=[0??]", "right3=0"] {
      expect ask("find 1 {fields}")
        == "possible 1 fit=1 shown=1 omitted=0\nrow 2 | Dee | 52 | goat | ? | ? | ? | alike=tag\n"
    }

    for fields in ["tag=[052]", "tag=[852]", "tag=[57]", "tag=[67] right1=2", "species=goat"] {
      expect ask("find 1 {fields}").starts_with("certain 1 fit=1 ")
    }
  })
}

test "a reading that fits in several ways needs to share a character in just one" {
  with_rows(["Dee,86,goat,,,"], () => {
    expect ask("find 1 tag=986").starts_with("certain 1 fit=1 ")
  })
}

test "a row whose tag is blank can be certain if no character was read" {
  with_lists(sample_lists, () => {
    unread = each("", "tag=?", "tag=none", "tag=[??]", "right1=?", "right3=short", "right1=ab")
    reply = ask("find 1 species=goat sex=f color=black {unread}")
    expect reply.starts_with("certain 1 fit=1") and reply.contains("\nrow 11 | Eli Stone")
    expect ask("find 1 species=goat sex=f color=black right1=47").starts_with("possible 1 fit=1")
  })
}

test "a short tag isn't certain of an animal that's listed with none" {
  with_rows(["Ana,147,cattle,,,", "Ben,847,cattle,,,", "Cho,none,cattle,,,"], () => {
    expect ask("find 1 right3=short {each("", "species=cow")}")
      == "possible 1 fit=1 shown=1 omitted=0\nrow 4 | Cho | none | cattle | ? | ? | ?\n"
  })
}

test "short can be certain if there's no tag, or the listed one is short" {
  (row, fields) = each(
    ("Cho,none,cattle,,,", "tag=none right3=short"),
    ("Cho,none,cattle,,,", "right1=short"),
    ("Dee,52,goat,,,", "right3=short"),
  )
  with_rows([row], () => {
    expect ask("find 1 {fields}").starts_with("certain 1 fit=1 ")
  })
}

test "nothing is certain while a tag's digits are ignored" {
  with_rows(["Ana,52,goat,,,", "Ben,none,sheep,,,"], () => {
    for (ignored, others) in [
      ("tag=yellow-417", "species=goat"),
      ("right1=17", "species=goat"),
      ("other-tag=red-9", "tag=[52]"),
      ("tag=4.7", "tag=[52]"),
    ] {
      expect gist("{others} {ignored}") == "possible fit=1; ignored {ignored}; Ana"
    }

    for (ignored, others) in [
      ("tag=mud", "species=goat"),
      ("tag=[??]", "species=goat"),
      ("color=7", "tag=[52]"),
    ] {
      expect gist("{others} {ignored}") == "certain fit=1; ignored {ignored}; Ana"
    }
  })
}

test "digits that are ignored in any other field don't stop a match from being certain" {
  with_rows(["Ana,52,goat,,,"], () => {
    for ignored in ["tag-color=yellow-417", "tga=417"] {
      expect gist("species=goat {ignored}") == "certain fit=1; ignored {ignored}; Ana"
    }
  })
}

test "a place with a leading zero is the same place, whether it's understood or ignored" {
  with_rows(["Ana,52,goat,,,"], () => {
    expect gist("right01=2") == "certain fit=1; Ana"
    expect gist("species=goat right01=47") == "possible fit=1; ignored right01=47; Ana"
  })
}

test "a row that's listed with no tag isn't certain while any tag is ignored" {
  with_rows(["Ana,52,goat,,,", "Ben,none,sheep,,,"], () => {
    expect gist("tag=[???] species=sheep") == "possible fit=1; ignored tag=[???]; Ben"
    expect gist("tag=? species=sheep") == "certain fit=1; Ben"
  })
}
