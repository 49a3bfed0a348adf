// What a volunteer says of an animal's species, coat and markings.
import server/scenarios
import ../main { ask, counting_advice, gist, was_logged, with_rows, with_server }

with scenarios

const heifer_with_a_brand = `Ana,417,cattle,heifer,,"no horns, brand"`

test "what isn't listed, seen or understood rules nothing out" {
  with_server(() => {
    expect ask("find 1 sex=m").contains("Cho")
    expect ask("find 2 sex=?").starts_with("possible 2 fit=3")
    ignoring = ask("find 3 sex=x")
    expect ignoring.starts_with("possible 3 fit=3") and ignoring.contains("\nignored sex=x\n")
  })
}

test "a volunteer who says buck doesn't rule out a ram" {
  with_rows(["Ana,52,sheep,,,", "Ben,52,goat,,,"], () => {
    expect ask("find 1 tag=[52] species=buck")
      .starts_with("possible 1 fit=2 shown=2 omitted=0\nignored species=buck\nnext species ")
  })
}

test "a ram whose owner says buck isn't ruled out" {
  with_rows(["Ana,52,buck,,,", "Ben,52,goat,,,"], () => {
    expect ask("find 1 tag=[52] species=sheep")
      == "certain 1 fit=1 shown=1 omitted=0\nrow 2 | Ana | 52 | buck | ? | ? | ? | unknown=species\n"
    expect was_logged("row 2: species buck is taken as unknown")
  })
}

test "a word for a species says nothing of sex, nor one for a sex of species" {
  with_rows([heifer_with_a_brand], () => {
    for field in ["species=bull", "sex=ewe"] { expect gist(field) == "certain fit=1; Ana" }
  })
}

test "an animal is found by another name for its color" {
  with_server(() => {
    reply = ask("find 1 species=cow color={each("red", "tan", "red/white")}")
    expect reply.starts_with("certain 1 fit=1") and reply.contains("Ana")
  })
}

test "a red cow that looks gray with ash isn't ruled out" {
  with_rows(["Ana,417,cattle,,red,", "Ben,411,cattle,,black,"], () => {
    expect gist("tag=[417] color=gray")
      == "possible fit=2; next right1; Ana alike=color; Ben alike=tag,color"
    expect gist("tag=[417] color=gray right1=7") == "certain fit=1; Ana alike=color"
    expect gist("color=black") == "certain fit=1; Ben"
    expect gist("tag=[417] color=black") == "certain fit=1; Ben alike=tag"
  })
}

test "a cow that's listed as gray may turn out to be brown" {
  with_rows(["Ana,417,cattle,,gray,", "Ben,411,cattle,,black,"], () => {
    expect gist("color=brown").starts_with("possible fit=2;")
  })
}

test "roan and dun have gray in them, so they fit every color" {
  with_rows(["Ana,417,cattle,,roan,", "Ben,52,goat,,dun,"], () => {
    expect gist("color=black") == "possible fit=2; next species; Ana alike=color; Ben alike=color"
    expect gist("color=red/gray") == "possible fit=2; next species; Ana; Ben alike=color"
  })
}

test "a dark coat may be called black, and a light one white" {
  alike = "certain fit=1; Ana alike=color"
  (listed, seen, expected) = each(
    ("dark red", "black", alike),
    ("dark red", "red", "certain fit=1; Ana"),
    ("dark red", "white", "unlisted fit=0"),
    ("cream", "light-brown", alike),
    ("cream", "pale-red", alike),
    ("cream", "brown", "unlisted fit=0"),
    ("black", "dark-red", alike),
    ("black", "light-red", "unlisted fit=0"),
  )
  with_rows(["Ana,417,cattle,,{listed},"], () => { expect gist("color={seen}") == expected })
}

test "a marking rules out only the animals whose owners said the opposite" {
  with_server(() => {
    horned = ask("find 1 horns=yes")
    expect horned.starts_with("possible 1 fit=2") and not horned.contains("Ben")
    expect ask("find 2 white-face=yes").starts_with("possible 2 fit=3")
  })
}

test "half of a phrase doesn't rule one ewe out and make another certain" {
  face = each("black and white face", "black/white face")
  with_rows(["Ana,417,sheep,f,white,{face}", "Ben,411,sheep,f,white,"], () => {
    expect ask("find 1 tag=41? white-face=no").lines() == [
      "possible 1 fit=2 shown=2 omitted=0",
      "next right1 Wipe the tag clean. What is character 1 from the right? {counting_advice}",
      "row 2 | Ana | 417 | sheep | f | white | {face} | unknown=white-face",
      "row 3 | Ben | 411 | sheep | f | white | ? | unknown=white-face",
    ]
  })
}

test "a cell's other phrases count when one isn't understood" {
  with_rows([`Ana,417,sheep,f,white,"black/white face, horns"`], () => {
    reply = ask("find 1 tag=417 white-face=no")
    expect reply.starts_with("certain 1 fit=1") and reply.ends_with(" | unknown=white-face\n")
    expect ask("find 1 tag=417 horns=no") == "unlisted 1 fit=0 shown=0 omitted=0\n"
  })
}

test "a phrase isn't matched if its denial may cover a later part" {
  with_rows(["Ana,417,cattle,f,red,no horns and brand"], () => {
    reply = ask("find 1 tag=417 horns=yes brand=no")
    expect reply.starts_with("certain 1 fit=1") and reply.ends_with(" | unknown=horns,brand\n")
  })
}

test "a phrase whose denials are clear rules an animal out" {
  markings = each("no horns and no brand", "white face and polled")
  with_rows(["Ana,417,cattle,f,red,{markings}"], () => {
    expect ask("find 1 tag=417 horns=yes brand=no") == "unlisted 1 fit=0 shown=0 omitted=0\n"
  })
}

test "a denial ends with its phrase" {
  with_rows([heifer_with_a_brand], () => {
    expect gist("brand=yes") == "certain fit=1; Ana"
    expect gist("brand=no") == "unlisted fit=0"
  })
}
