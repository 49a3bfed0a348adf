// These tests run the real main on a simulated network, disk and clock.
import server/scenarios {
  checkpoint, run_command, send_sigterm, udp_connect_to, wait, write_bytes, write_file,
}
import ./helpers { headings, rows_in }

with scenarios

const three_animals = headings + """
  Ana,417,cattle,cow,chestnut,"white face, horns"
  Ben,2411,cattle,steer,black,polled
  Cho,none,goat,,,

  """

const sample_lists: Str = embed "../animals.csv"

const counting_advice =
  "Count only letters and digits. Say short if it has fewer, or none if there's no tag."

fn with_server(scenario: fn()) { with_lists(three_animals, scenario) }

fn with_rows(rows: [Text], scenario: fn()) { with_lists("{headings}{rows.join("\n")}\n", scenario) }

fn with_lists(contents: Str, scenario: fn()) {
  scenarios.run(
    main,
    settings: ["--listen", "127.0.0.1:8090", "--animals", "animals.csv"],
    files: [("animals.csv", contents)],
    scenario,
  )
}

// Returns the reply, which is empty if there's none within a second.
fn ask(datagram: [u8], handheld: Str = "handheld") -> Text {
  udp_connect_to(handheld, 8090)
  write_bytes(handheld, datagram, 1s).bytes().utf8_lossy()
}

fn was_logged(text: Str) -> Bool { scenarios.server_log(0).any(line => line.contains(text)) }

test "a match is certain only once no other animal fits" {
  with_server(() => {
    expect ask("find 1 species=cattle").starts_with("possible 1 fit=2")
    expect ask("find 2 species=cattle sex=m")
      == "certain 2 fit=1 shown=1 omitted=0\nrow 3 | Ben | 2411 | cattle | steer | black | polled\n"
    expect ask("find 3 species=sheep") == "unlisted 3 fit=0 shown=0 omitted=0\n"
  })
}

test "what isn't listed, seen or understood rules nothing out" {
  with_server(() => {
    expect ask("find 1 sex=m").contains("Cho")
    expect ask("find 2 sex=?").starts_with("possible 2 fit=3")
    ignoring = ask("find 3 sex=x")
    expect ignoring.starts_with("possible 3 fit=3") and ignoring.contains("\nignored sex=x\n")
  })
}

test "an animal is found by another name for its color" {
  with_server(() => {
    reply = ask("find 1 species=cow color={each("red", "tan", "red/white")}")
    expect reply.starts_with("certain 1 fit=1") and reply.contains("Ana")
  })
}

test "a volunteer who says buck doesn't rule out a ram" {
  with_rows(["Ana,52,sheep,,,", "Ben,52,goat,,,"], () => {
    expect ask("find 1 tag=[52] species=buck")
      .starts_with("possible 1 fit=2 shown=2 omitted=0\nignored species=buck\nnext species ")
  })
}

test "a ram whose owner says buck isn't ruled out" {
  with_rows(["Ana,52,buck,,,", "Ben,52,goat,,,"], () => {
    expect ask("find 1 tag=[52] species=sheep")
      == "certain 1 fit=1 shown=1 omitted=0\nrow 2 | Ana | 52 | buck | ? | ? | ? | unknown=species\n"
    expect was_logged("row 2: species buck is taken as unknown")
  })
}

test "a marking rules out only the animals whose owners said the opposite" {
  with_server(() => {
    horned = ask("find 1 horns=yes")
    expect horned.starts_with("possible 1 fit=2") and not horned.contains("Ben")
    expect ask("find 2 white-face=yes").starts_with("possible 2 fit=3")
  })
}

test "half of a phrase doesn't rule one ewe out and make another certain" {
  face = each("black and white face", "black/white face")
  with_rows(["Ana,417,sheep,f,white,{face}", "Ben,411,sheep,f,white,"], () => {
    expect ask("find 1 tag=41? white-face=no").lines() == [
      "possible 1 fit=2 shown=2 omitted=0",
      "next right1 Wipe the tag clean. What is character 1 from the right? {counting_advice}",
      "row 2 | Ana | 417 | sheep | f | white | {face} | unknown=white-face",
      "row 3 | Ben | 411 | sheep | f | white | ? | unknown=white-face",
    ]
  })
}

test "a cell's other phrases count when one isn't understood" {
  with_rows([`Ana,417,sheep,f,white,"black/white face, horns"`], () => {
    reply = ask("find 1 tag=417 white-face=no")
    expect reply.starts_with("certain 1 fit=1") and reply.ends_with(" | unknown=white-face\n")
    expect ask("find 1 tag=417 horns=no") == "unlisted 1 fit=0 shown=0 omitted=0\n"
  })
}

test "a phrase isn't matched if its denial may cover a later part" {
  with_rows(["Ana,417,cattle,f,red,no horns and brand"], () => {
    reply = ask("find 1 tag=417 horns=yes brand=no")
    expect reply.starts_with("certain 1 fit=1") and reply.ends_with(" | unknown=horns,brand\n")
  })
}

test "a phrase whose denials are clear rules an animal out" {
  markings = each("no horns and no brand", "white face and polled")
  with_rows(["Ana,417,cattle,f,red,{markings}"], () => {
    expect ask("find 1 tag=417 horns=yes brand=no") == "unlisted 1 fit=0 shown=0 omitted=0\n"
  })
}

test "an exact tag isn't certain while another looks like it" {
  with_server(() => {
    reply = ask("find 1 tag=411 color=brown blaze=no")
    expect reply.starts_with("possible 1 fit=2")
    expect reply.lines().last_items(2) == [
      "row 3 | Ben | 2411 | cattle | steer | black | polled | alike=color | unknown=blaze",
      "row 2 | Ana | 417 | cattle | cow | chestnut | white face, horns | alike=tag,color | unknown=blaze",
    ]
    expect ask("find 2 tag=[417]").starts_with("certain 2 fit=1")
  })
}

test "a misread zero that the list lost doesn't make another animal certain" {
  with_rows(["Ana,47,cattle,f,red,", "Ben,847,cattle,f,red,"], () => {
    expect ask("find 1 tag=[847]").lines() == [
      "possible 1 fit=2 shown=2 omitted=0",
      "next right3 Wipe the tag clean. What is character 3 from the right? {counting_advice}",
      "row 3 | Ben | 847 | cattle | f | red | ?",
      "row 2 | Ana | 47 | cattle | f | red | ? | alike=tag",
    ]

    certain = "certain 1 fit=1 shown=1 omitted=0"
    expect ask("find 1 tag=[847] right3=0").starts_with("{certain}\nrow 2 | Ana")
    expect ask("find 1 tag=[847] right3=8").starts_with("{certain}\nrow 3 | Ben")

    // 5 looks like 8, but not like 0.
    expect ask("find 1 tag=[547]").starts_with("{certain}\nrow 3 | Ben")
  })
}

test "mud on a dash doesn't rule one animal out and make another certain" {
  with_rows(["Ana,12-38,,,,", "Ben,12538,,,,"], () => {
    expect ask("find 1 tag=[12?38]").starts_with("possible 1 fit=2 ")
  })
}

test "a volunteer who has to count past a dash is told to leave it out" {
  with_rows(["Ana,CA12-0038,,,,", "Ben,CA22-0038,,,,"], () => {
    question = ask("find 1 tag=0038").lines()[1]
    expect question.starts_with("next right6 ") and question.contains("only letters and digits")
    expect ask("find 1 tag=0038 right6=1").contains(" fit=1 shown=1 omitted=0\nrow 2 | Ana")
  })
}

test "a tag's color isn't taken for what's printed on it" {
  cell = each("yellow-417", "417-Red", "green#417", "green417")
  with_rows(["Ana,{cell},cattle,,,", "Ben,411,cattle,,,"], () => {
    reply = ask("find 1 tag=[417]")
    expect reply.starts_with("possible 1 fit=2 ")
    expect reply.lines().last_items(2) == [
      "row 2 | Ana | {cell} | cattle | ? | ? | ?",
      "row 3 | Ben | 411 | cattle | ? | ? | ? | alike=tag",
    ]
    expect not was_logged("unknown")
  })
}

// Each row is just an owner and a tag cell.
fn with_cattle(rows: [(Str, Str)], scenario: fn()) {
  with_rows(rows.map(((owner, cell)) => "{owner},\"{cell}\",cattle,,,"), scenario)
}

// Returns the reply on one line, without its id, its paging, its question or the animals' cells.
fn gist(fields: Str) -> Text {
  lines = ask("find 1 {fields}").lines().map(line => match line.words().list()[..] {
    ["row", ..] => {
      cells = line.split_text(" | ")
      (copy cells[1..2] + cells[7..]).join(" ")
    }
    ["next", field, ..] => "next {field}"
    [verdict, "1", fit, _, _] => "{verdict} {fit}"
    else => "{line}"
  })

  lines.join("; ")
}

test "a red cow that looks gray with ash isn't ruled out" {
  with_rows(["Ana,417,cattle,,red,", "Ben,411,cattle,,black,"], () => {
    expect gist("tag=[417] color=gray")
      == "possible fit=2; next right1; Ana alike=color; Ben alike=tag,color"
    expect gist("tag=[417] color=gray right1=7") == "certain fit=1; Ana alike=color"
    expect gist("color=black") == "certain fit=1; Ben"
    expect gist("tag=[417] color=black") == "certain fit=1; Ben alike=tag"
  })
}

test "a cow that's listed as gray may turn out to be brown" {
  with_rows(["Ana,417,cattle,,gray,", "Ben,411,cattle,,black,"], () => {
    expect gist("color=brown").starts_with("possible fit=2;")
  })
}

test "a dark coat may be called black, and a light one white" {
  alike = "certain fit=1; Ana alike=color"
  (listed, seen, expected) = each(
    ("dark red", "black", alike),
    ("dark red", "red", "certain fit=1; Ana"),
    ("dark red", "white", "unlisted fit=0"),
    ("cream", "light-brown", alike),
    ("cream", "pale-red", alike),
    ("cream", "brown", "unlisted fit=0"),
    ("black", "dark-red", alike),
    ("black", "light-red", "unlisted fit=0"),
  )
  with_rows(["Ana,417,cattle,,{listed},"], () => { expect gist("color={seen}") == expected })
}

test "a tag's color tells apart animals that have the same number" {
  rows = [
    ("Ana", "orange 417"),
    ("Ben", "417-Yellow"),
    ("Cho", "green417"),
    ("Dee", "417"),
    ("Eli", "none"),
  ]
  with_cattle(rows, () => {
    expect gist("tag=[417]") == "possible fit=4; next tag-color; Ana; Ben; Cho; Dee"
    for fields in ["tag=[417] tag-color=yellow", "tag-color=yellow"] {
      expect gist(fields)
        == "possible fit=3; next none; Ben; Ana alike=tag-color; Dee unknown=tag-color"
    }

    everyone = "next tag-color; Ana; Ben; Cho; Dee; Eli"
    for field in ["tag=yellow-417", "tag-color=teal"] {
      expect gist(field) == "possible fit=5; ignored {field}; {everyone}"
    }

    expect gist("tag=?") == "possible fit=5; {everyone}"
    others = "Ana unknown=tag; Ben unknown=tag; Cho unknown=tag; Dee unknown=tag"
    expect gist("tag-color=none") == "possible fit=5; next none; Eli; {others}"
    expect ask("find 1")
      .contains("white, yellow, orange, red, pink, purple, blue, green, black or metal?\n")
  })
}

test "a color alone is a tag whose characters are unknown" {
  with_cattle([("Ana", "yellow 417"), ("Ben", "green")], () => {
    expect gist("tag=[417]") == "possible fit=2; next tag-color; Ana; Ben unknown=tag"
    expect gist("tag=[417] tag-color=yellow") == "certain fit=1; Ana"
    expect gist("tag=[417] tag-color=green") == "possible fit=1; Ben unknown=tag"
  })
}

test "a number and a color with a comma or a slash between them are one tag" {
  with_cattle([("Ana", each("417, yellow", "Yellow, 417", "417 / yellow")), ("Ben", "52")], () => {
    expect not was_logged("unknown")
    expect gist("tag=[417] tag-color=green") == "unlisted fit=0"
    expect gist("tag=[417] tag-color=yellow") == "certain fit=1; Ana"
    expect gist("tag=[52]") == "certain fit=1; Ben"
  })
}

test "a color is a second tag after a semicolon, or after a tag that has its own" {
  with_cattle([("Ana", each("417; yellow", "green 417, yellow")), ("Ben", "52")], () => {
    expect gist("tag=[52]").starts_with("possible fit=2;")
  })
}

test "either of two tags may be in hand, but not half of each" {
  with_cattle([("Ana", "yellow 417; metal 93VAB2260"), ("Ben", "52")], () => {
    expect not was_logged("unknown")
    expect gist("").starts_with("possible fit=2;")
    for fields in [
      "tag=[417]",
      "tag=2260]",
      "tag=[417] other-tag=2260]",
      "tag=2260] other-tag=[417]",
    ] {
      expect gist(fields) == "certain fit=1; Ana"
    }

    expect gist("tag=[52] other-tag=2260]") == "certain fit=1; Ben unknown=other-tag"

    for fields in [
      "tag=417 tag=2260",
      "tag=[417] right1=0",
      "tag=[417] tag-color=metal",
      "tag=[417] other-tag=[417]",
    ] {
      expect gist(fields) == "unlisted fit=0"
    }
  })
}

test "the other tag is asked for when nothing else would help" {
  with_cattle([("Ana", "417; 93VAB2260"), ("Ben", "417, 93VAB5531")], () => {
    expect gist("tag=[417]") == "possible fit=2; next other-tag; Ana; Ben"
    expect gist("tag=[417] other-tag=2268]") == "certain fit=1; Ana alike=other-tag"
    for answer in ["none", "?"] {
      expect gist("tag=[417] other-tag={answer}") == "possible fit=2; next none; Ana; Ben"
    }

    expect gist("tag=none") == "possible fit=2; next none; Ana unknown=tag; Ben unknown=tag"
  })
}

test "the next check goes by the tags that may be in hand" {
  with_cattle([("Ana", "417; 52"), ("Ben", "411 / 57")], () => {
    expect gist("tag=[41?]") == "possible fit=2; next right1; Ana; Ben"
    expect gist("tag=[41?] right1=7") == "certain fit=1; Ana"
    expect gist("right1=7") == "possible fit=2; next right2; Ana; Ben"
  })
}

test "a row is shown in its best pairing, and confirmed only by one that fits" {
  with_cattle([("Ana", "yellow 52; green 986")], () => {
    expect gist("tag=986") == "certain fit=1; Ana"
    expect gist("tag=986 tag-color=yellow") == "possible fit=1; Ana alike=tag"
    expect gist("tag=986 tag-color=yellow other-tag=986") == "certain fit=1; Ana alike=tag"
  })
}

test "a pairing that fits can confirm a row without being its best" {
  with_cattle([("Ana", "yellow 52; 989")], () => {
    expect gist("tag=986 tag-color=yellow") == "certain fit=1; Ana alike=tag"
  })
}

test "of two pairings with the same points, a row is shown with its first tag in hand" {
  with_cattle([("Ana", "yellow; 417"), ("Ben", "417; yellow")], () => {
    expect gist("right1=7 tag-color=yellow").ends_with("; Ana unknown=tag; Ben unknown=tag-color")
  })
}

test "the sample lists have two steers that only their tags tell apart" {
  with_lists(sample_lists, () => {
    steer = "tag=[426] species=steer"
    expect gist(steer) == "possible fit=2; next tag-color; Ana Ruiz; Flo Tran"
    expect gist("{steer} tag-color=yellow other-tag=2260]") == "certain fit=1; Ana Ruiz"
    expect not was_logged("unknown")
  })
}

test "a tag cell that's only partly understood is logged, and wholly unknown" {
  cell = each("417; 52; 63", "417; none", "417; 52?", "1,234", "yellow red 417")
  with_cattle([("Ana", cell)], () => {
    expect was_logged("row 2: tag ") and was_logged(cell)
    expect gist("tag=[417]") == "possible fit=1; Ana unknown=tag"
  })
}

test "an abbreviated color, or a second number after just a space, is taken as printed" {
  with_cattle([("Ana", each("yel-417", "417 418"))], () => {
    expect not was_logged("unknown")
    expect gist("tag=[417]") == "unlisted fit=0"
  })
}

test "a color's name on a listed tag is its color, even if it's really printed" {
  with_cattle([("Ana", "RED417")], () => {
    expect gist("tag=[417] tag-color=red") == "certain fit=1; Ana"
    expect gist("right4=d") == "unlisted fit=0"
  })
}

test "a row with two tags doesn't allow for a third" {
  with_cattle([("Ana", "417; 52")], () => {
    expect gist("tag=[417] other-tag=[K4]") == "unlisted fit=0"
  })
}

test "a few letters before a dash are printed on the tag" {
  with_rows(["Cho,USA-CA12-0038,sheep,,,"], () => {
    expect ask("find 1 tag=[USACA120038]").starts_with("certain 1 fit=1 ")
  })
}

test "a short word isn't taken for letters on the tag" {
  with_rows(["Ana,417,cattle,,,", "Cho,CA12-0038,sheep,,,"], () => {
    certain = "certain 1 fit=1 shown=1 omitted=0"
    expect ask("find 1 tag=red species=cattle")
      .starts_with("{certain}\nignored tag=red\nrow 2 | Ana")
    for field in ["tag=mud", "tag=yes", "tag=n", "tag=ca"] {
      expect ask("find 1 {field}")
        .starts_with("possible 1 fit=2 shown=2 omitted=0\nignored {field}\n")
    }

    for field in ["tag=[ca", "tag=ca*"] {
      expect ask("find 1 {field} species=sheep").starts_with("{certain}\nrow 3 | Cho")
    }
  })
}

test "nothing is certain while a tag's digits are ignored" {
  with_rows(["Ana,52,goat,,,", "Ben,none,sheep,,,"], () => {
    for (ignored, others) in [
      ("tag=yellow-417", "species=goat"),
      ("right1=17", "species=goat"),
      ("other-tag=red-9", "tag=[52]"),
      ("tag=4.7", "tag=[52]"),
    ] {
      expect gist("{others} {ignored}") == "possible fit=1; ignored {ignored}; Ana"
    }

    for (ignored, others) in [
      ("tag=mud", "species=goat"),
      ("tag=[??]", "species=goat"),
      ("color=7", "tag=[52]"),
    ] {
      expect gist("{others} {ignored}") == "certain fit=1; ignored {ignored}; Ana"
    }
  })
}

test "a row that's listed with no tag isn't certain while any tag is ignored" {
  with_rows(["Ana,52,goat,,,", "Ben,none,sheep,,,"], () => {
    expect gist("tag=[???] species=sheep") == "possible fit=1; ignored tag=[???]; Ben"
    expect gist("tag=? species=sheep") == "certain fit=1; Ben"
  })
}

test "a listed tag with a letter in it has lost no zeros" {
  with_rows(["Ana,K7,goat,f,tan,"], () => {
    expect ask("find 1 tag=[8K7]") == "unlisted 1 fit=0 shown=0 omitted=0\n"
  })
}

test "a stray whose tag was read isn't certain on a row whose tag is blank" {
  with_lists(sample_lists, () => {
    possible = "possible 1 fit=1 shown=1 omitted=0"
    goat = "row 11 | Eli Stone | ? | goat | ? | chocolate | blue collar, limps"
    expect ask("find 1 tag=[999] color=red") == "{possible}\n{goat} | alike=color | unknown=tag\n"
    expect ask("find 1 right1=9 species=goat") == "{possible}\n{goat} | unknown=tag\n"
  })
}

test "a stray isn't certain of a tag that shares nothing with its own" {
  with_rows(["Dee,52,goat,,,"], () => {
    for fields in ["tag=986", "tag=986 species=goat", "tag=[67]", "tag=[0??]", "right3=0"] {
      expect ask("find 1 {fields}")
        == "possible 1 fit=1 shown=1 omitted=0\nrow 2 | Dee | 52 | goat | ? | ? | ? | alike=tag\n"
    }

    for fields in ["tag=[052]", "tag=[852]", "tag=[57]", "tag=[67] right1=2", "species=goat"] {
      expect ask("find 1 {fields}").starts_with("certain 1 fit=1 ")
    }
  })
}

test "a reading that fits in several ways needs to share a character in just one" {
  with_rows(["Dee,86,goat,,,"], () => {
    expect ask("find 1 tag=986").starts_with("certain 1 fit=1 ")
  })
}

test "a row whose tag is blank can be certain if no character was read" {
  with_lists(sample_lists, () => {
    unread = each("", "tag=?", "tag=none", "tag=[??]", "right1=?", "right3=short", "right1=ab")
    reply = ask("find 1 species=goat sex=f color=black {unread}")
    expect reply.starts_with("certain 1 fit=1") and reply.contains("\nrow 11 | Eli Stone")
    expect ask("find 1 species=goat sex=f color=black right1=47").starts_with("possible 1 fit=1")
  })
}

test "an animal with no tag may have lost it" {
  with_server(() => {
    expect ask("find 1 tag=none").starts_with("possible 1 fit=3")
  })
}

test "an animal that has lost its tag isn't ruled out for having no third character" {
  with_rows(["Ana,147,,,,", "Ben,847,,,,", "Cho,none,,,,"], () => {
    expect ask("find 1 tag=none right3=short").starts_with("possible 1 fit=3 ")
  })
}

test "a short tag isn't certain of an animal that's listed with none" {
  with_rows(["Ana,147,cattle,,,", "Ben,847,cattle,,,", "Cho,none,cattle,,,"], () => {
    expect ask("find 1 right3=short {each("", "species=cow")}")
      == "possible 1 fit=1 shown=1 omitted=0\nrow 4 | Cho | none | cattle | ? | ? | ?\n"
  })
}

test "short can be certain if there's no tag, or the listed one is short" {
  (row, fields) = each(
    ("Cho,none,cattle,,,", "tag=none right3=short"),
    ("Cho,none,cattle,,,", "right1=short"),
    ("Dee,52,goat,,,", "right3=short"),
  )
  with_rows([row], () => {
    expect ask("find 1 {fields}").starts_with("certain 1 fit=1 ")
  })
}

test "a volunteer who has read part of a tag isn't told to give up on the rest" {
  with_rows(["Ana,47,,,,", "Ben,41,,,,"], () => {
    expect ask("find 1 tag=4 {each("right3=none", "tag=?")}").contains("\nnext right1 ")
  })
}

test "answering each next check leads to a certain match" {
  with_server(() => {
    expect ask("find 1 tag=41").contains("\nnext color Is its coat black,")
    expect ask("find 2 tag=41 color=brown").contains("\nnext sex Is it female or male?\n")
    expect ask("find 3 tag=41 color=brown sex=?").contains("\nnext horns Does it have horns?\n")
    last = ask("find 4 tag=41 color=brown sex=? horns=no")
    expect last.starts_with("certain 4 fit=1 shown=1 omitted=0\nrow 3 | Ben")
  })
}

fn with_owners(more_rows: [Text], scenario: fn()) {
  rows: List<Text> = [
    "Ana Ruiz,417,cattle,,,",
    "Ana Ruiz,411,cattle,,,",
    "Ben Okafor,2477,cattle,,,",
    "Ruiz-Tran Dairy,52,goat,,,",
    "Muñoz & Sons,63,sheep,,,",
  ]
  with_rows(rows + more_rows, scenario)
}

fn rows_for(fields: Str) -> List<Int> { rows_in(ask("find 1 {fields}")) }

test "an owner is found by whole words of the name, in any order" {
  with_owners([], () => {
    expect ask("find 1 owner=ruiz").starts_with("possible 1 fit=3 shown=3 omitted=0\nnext ")
    expect rows_for("owner=ruiz") == [2, 3, 5]
    for field in ["owner=ANA-Ruiz", "owner=ruiz,ana"] {
      expect gist(field).starts_with("possible fit=2; next ") and rows_for(field) == [2, 3]
    }
  })
}

test "an animal is checked against one owner's list" {
  with_owners([], () => {
    expect gist("tag=41?").starts_with("possible fit=3;")
    expect gist("tag=41? owner=ana") == "possible fit=2; next right1; Ana Ruiz; Ana Ruiz"
    expect rows_for("tag=41? owner=ana") == [2, 3]
    expect ask("find 1 tag=41? owner=ana right1=1")
      .starts_with("certain 1 fit=1 shown=1 omitted=0\nrow 3 ")

    expect ask("find 1 owner=muñoz species=sheep")
      == "certain 1 fit=1 shown=1 omitted=0\nrow 6 | Muñoz & Sons | 63 | sheep | ? | ? | ?\n"
    expect ask("find 1 owner=okafor species=goat") == "unlisted 1 fit=0 shown=0 omitted=0\n"
  })
}

test "giving a name doesn't send a neighbor's animal home with that owner" {
  with_owners([], () => {
    expect gist("tag=41? owner=okafor") == "possible fit=1; Ben Okafor alike=tag"
    expect gist("species=cattle owner=okafor") == "possible fit=1; Ben Okafor"
    expect gist("tag=[2477] owner=okafor") == "certain fit=1; Ben Okafor"
  })
}

test "a name that no row matches is ignored" {
  with_owners([], () => {
    for field in ["owner=rui", "owner=ana-okafor", "owner=-", "owner=MUNOZ", "owner=munoz"] {
      expect gist(field).starts_with("possible fit=5; ignored {field}; next ")
    }

    for field in ["owner=?", "owner=unknown"] {
      expect gist(field).starts_with("possible fit=5; next ")
    }

    expect ask("find 1 owner=ana owner=ruiz") == "error 1 a field was given twice\n"
  })
}

test "an ignored name is reported as it was sent, in its place among the others" {
  with_owners([], () => {
    for fields in [
      "Owner=Rui a=1 b=2", "a=1 Owner=Rui b=2", "a=1 b=2 Owner=Rui", "a=1 owner=- b=2",
    ] {
      expect ask("find 1 sex=f {fields}").lines()[1] == "ignored {fields}"
    }

    expect ask("find 1 a=1 owner=ruiz b=2").lines()[1] == "ignored a=1 b=2"
  })
}

test "a row that names no owner could be anyone's" {
  cell = each("", "?", "Unknown", "-", `""""`)
  with_owners(["{cell},88,goat,,,"], () => {
    expect gist("owner=okafor").starts_with("possible fit=2; next species; ")
    expect rows_for("owner=okafor") == [4, 7] and not gist("owner=okafor").contains("unknown=")
    for field in ["owner=rui", "owner=unknown-"] {
      expect gist(field).starts_with("possible fit=6; ignored {field}; ")
    }
  })
}

fn with_goat_of(owner: Str, scenario: fn()) {
  with_rows(["Ana Ruiz,417,cattle,,,", "Ben Okafor,900,cattle,,,", "{owner},52,goat,,,"], scenario)
}

test "an owner cell with no words but unknown and owner could be anyone's" {
  with_goat_of(
    each("—", "…", "’’", "„", "\u{2033}", "\u{200e}", "unknown?", "Owner unknown"),
    () => {
      expect gist("owner=ruiz").starts_with("possible fit=2;") and rows_for("owner=ruiz") == [2, 4]
      expect gist("owner=okafor").starts_with("possible fit=2;")
        and rows_for("owner=okafor") == [3, 4]
      expect gist("owner=—").starts_with("possible fit=3; ignored owner=—; ")
    },
  )
}

test "a name is found among invisible marks, long dashes, curled quotes and remarks" {
  cell = each(
    "\u{202a}Ana Ruiz\u{202c}",
    "Ana Ruiz\u{200b}",
    "Ruiz–Tran",
    "“Ana Ruiz”",
    "Ana Ruiz (phone unknown)",
  )
  with_goat_of(cell, () => {
    for name in ["ruiz", "\u{202a}ruiz\u{202c}"] {
      expect ask("find 1 owner={name} tag=[52]")
        .starts_with("certain 1 fit=1 shown=1 omitted=0\nrow 4 ")
    }

    expect gist("owner=okafor tag=[52]") == "unlisted fit=0"
  })
}

test "an accent counts in a name, but not its case, how it's stored or an apostrophe's style" {
  owners = ["Pat O’Neil", "Pat O'Neil", "Muñoz", "MUÑOZ", "Mun\u{303}oz", "Munoz"]
  with_rows(List.filled_by(6, i => "{owners[i]},{i + 1},cattle,,,"), () => {
    for name in ["o'neil", "O’NEIL"] { expect rows_for("owner={name}") == [2, 3] }
    for name in ["muñoz", "MUÑOZ"] { expect rows_for("owner={name}") == [4, 5, 6] }
    expect rows_for("owner=munoz") == [7]
  })
}

test "paging and the next check go by the owner's animals" {
  owners = ["Ana Ruiz", "Ben Okafor"]
  with_rows(List.filled_by(60, i => "{owners[i % 2]},{101 + i},cattle,,,"), () => {
    shown = rows_for("owner=okafor").size
    expect ask("find 1 owner=okafor")
      .starts_with("possible 1 fit=30 shown={shown} omitted={30 - shown}\nnext right2 ")
    expect ask("find 1 owner=okafor skip=29").starts_with("possible 1 fit=30 shown=1 omitted=29\n")
    expect rows_for("owner=okafor skip=29") == [61]
  })
}

test "the sample lists have an owner with two animals" {
  with_lists(sample_lists, () => {
    expect gist("owner=okafor") == "possible fit=2; next sex; Ben Okafor; Ben Okafor"
    expect gist("owner=okafor tag=[247? species=cow") == "certain fit=1; Ben Okafor"
  })
}

test "a name alone doesn't make a match certain" {
  with_rows(["Ana Ruiz,417,cattle,,,"], () => {
    expect gist("owner=ruiz") == "possible fit=1; Ana Ruiz"
    expect gist("owner=ruiz tag=[417]") == "certain fit=1; Ana Ruiz"
  })
}

test "a new owner's name is recognized once the lists are loaded" {
  with_server(() => {
    write_file("animals.csv", "{three_animals}Dee,52,goat,,,\n")
    lines = ask("find 1 owner=dee").lines()
    expect lines[1].starts_with("stale ") and lines[2] == "ignored owner=dee"
    wait(3s)
    expect gist("owner=dee") == "possible fit=1; Dee"
  })
}

test "the headings of a second owner's file aren't an animal" {
  with_rows(["Ana,417,cattle,,,", "Owner,Tag,Species,Sex,Color,Markings", "Ben,52,goat,,,"], () => {
    certain = "certain 1 fit=1 shown=1 omitted=0"
    expect ask("find 1 tag=[417]").starts_with("{certain}\nrow 2 | Ana")
    expect ask("find 1 tag=[52]").starts_with("{certain}\nrow 4 | Ben")
    expect ask("find 1").starts_with("possible 1 fit=2 ")
  })
}

fn exported(row: Str, ending: Str) -> Text {
  "\u{feff}\"owner\",\"tag\",\"species\",\"sex\",\"color\",\"markings\"{ending}{row}{ending}"
}

test "two files with byte-order marks and quoted headings load once they're joined" {
  ending = each("\n", "\r\n")
  first = exported(`"Ana","417","cattle","","",""`, ending)
  joined = first + exported(`"Ben","52","goat","","",""`, ending)
  is_added_later = each(false, true)
  with_lists(if is_added_later { first } else { joined }, () => {
    if is_added_later {
      write_file("animals.csv", joined)
      wait(3s)
    }

    expect gist("").starts_with("possible fit=2; next ") and rows_for("") == [2, 4]
    expect ask("find 1 tag=[52]").starts_with("certain 1 fit=1 shown=1 omitted=0\nrow 4 ")
  })
}

test "a cell with line breaks can't add a row to a reply" {
  with_rows(["\"Ana\r\nrow 9 | Eve\",417,goat,f,red,"], () => {
    expect ask("find 1 tag=417")
      == "certain 1 fit=1 shown=1 omitted=0\nrow 2 | Ana row 9 Eve | 417 | goat | f | red | ?\n"
  })
}

test "a bad request is refused, and any other datagram gets no reply" {
  with_server(() => {
    refusal = ask("find sex=f")
    expect refusal == "error - find needs an id of up to 16 letters and digits\n"
    expect ask("find 1".pad_end(1400)) == "error 1 a request has at most 512 bytes\n"
    expect ask(refusal) == ""
    expect ask([0, 1, 255]) == ""
  })
}

test "handhelds that ask at once each get their own answer" {
  with_server(() => {
    requests = ["find a species=cow", "find b species=goat", "find c species=ewe"]
    replies = simulate(only: [], () => tasks.map_index(3, i => ask(requests[i], "handheld-{i}")))
    expect replies[0].starts_with("possible a fit=2")
    expect replies[1].starts_with("certain b fit=1")
    expect replies[2].starts_with("unlisted c fit=0")
  })
}

test "one address gets only so many replies at once" {
  with_server(() => {
    replies = tasks.map_index(60, i => ask("find 1", "handheld-{i}"))
    expect replies.count(reply => not reply.is_empty()) == 50
    expect ask("find 2").starts_with("possible 2")
  })
}

test "after its burst, an address gets 10 replies a second" {
  with_server(() => {
    for allowed in [50, 10, 10] {
      // This takes a second, since some of them wait that long for a reply.
      replies = tasks.map_index(60, i => ask("find 1", "handheld-{i}"))
      expect replies.count(reply => not reply.is_empty()) == allowed
    }
  })
}

// Work takes no time in a test, so this lookup sleeps. Returns how long it waited for its turn, or
// none if it was dropped.
fn slow_lookup(address: Str, takes: Duration) -> Text? {
  asked_at = Clock.monotonic()
  in_turn(address, () => {
    waited = Clock.monotonic() - asked_at
    _ = tasks.sleep(takes)
    "{waited}"
  })
}

test "eight addresses' lookups run at once, and another starts only when one of them ends" {
  waits = tasks.map_index(10, i => slow_lookup("address {i}", 3s + 1s * i) else "dropped")
  expect waits.join(" ") == "0s 0s 0s 0s 0s 0s 0s 0s 3s 4s"
}

test "a request waits up to 10 seconds behind its own address's lookup" {
  (takes, expected) = each((9.9s, "9.9s"), (10.1s, "dropped"))
  waits = tasks.map_index(2, _ => slow_lookup("address", takes) else "dropped")
  expect waits == ["0s", expected]
}

// This server takes turns with the test's slow lookups, whereas `main` gets slots of its own.
fn serve_with_shared_slots() -> u8 {
  {
    socket = net.listen_udp("127.0.0.1", 8090)
    with Lists = lists.Latest.new("animals.csv") {
      tasks.cancel_when(() => serve(socket, "animals.csv"), () => { _ = Signal.wait_for_term() })
    }
  } catch _ {
    return 1
  }

  0
}

test "a ninth address gets a reply only if one of eight lookups ends within 10 seconds" {
  takes = each(9.9s, 10.1s)
  scenarios.run(serve_with_shared_slots, files: [("animals.csv", three_animals)], () => {
    udp_connect_to("ninth", 8090)
    tasks.all(
      () => {
        _ = tasks.map_index(8, i => slow_lookup("address {i}", takes))
      },
      () => {
        wait(10ms)  // Lets the eight begin.
        expect write_bytes("ninth", "find 9 tag=[417]", 9.5s).bytes().is_empty()
        reply = write_bytes("ninth", "", 1m).bytes()
        expect if takes < 10s { reply.starts_with("certain 9 ") } else { reply.is_empty() }
      },
    )
    expect ask("find 10 tag=[417]", "ninth").starts_with("certain 10 ")
  })
}

test "a newly listed twin ends a certain match at once, and is soon a candidate" {
  with_server(() => {
    expect ask("find 1 tag=[417]").starts_with("certain 1 fit=1")
    write_file("animals.csv", "{three_animals}Dee,417,cattle,,,\n")
    expect ask("find 2 tag=[417]").starts_with("possible 2 fit=1 shown=1 omitted=0\nstale ")
    wait(3s)
    reply = ask("find 3 tag=[417]")
    expect reply.starts_with("possible 3 fit=2") and not reply.contains("stale")
  })
}

test "a correction that keeps the file's size ends a certain match too" {
  with_server(() => {
    wait(3s)
    expect ask("find 1 right1=7").starts_with("certain 1 fit=1")
    write_file("animals.csv", three_animals.replace("2411", "0417"))
    expect ask("find 2 right1=7").starts_with("possible 2 fit=1 shown=1 omitted=0\nstale ")
    wait(3s)
    expect ask("find 3 right1=7").starts_with("possible 3 fit=2")
  })
}

// Two handhelds ask at each half second, for as long as a reload takes. Returns how many got a
// reply.
fn ask_about_twins() -> Size {
  replies = tasks.map_index(12, i => {
    wait(500ms * (i / 2))
    ask("find {i} tag=[417]", "handheld-{i}")
  })

  for i, reply in replies {
    is_stale = reply.starts_with("possible {i} fit=1 shown=1 omitted=0\nstale ")
    expect reply.is_empty() or is_stale or reply.starts_with("possible {i} fit=2 shown=2")
  }

  replies.count(reply => not reply.is_empty())
}

test "handhelds that ask during a reload are all answered, and never with certainty of a twin" {
  with_server(() => {
    wait(3s)
    write_file("animals.csv", "{three_animals}Dee,417,cattle,,,\n")
    expect simulate(only: [], () => ask_about_twins()) == 12
  })
}

test "whatever fails during a reload, a twin isn't certain, and the lists catch up" {
  with_server(() => {
    wait(3s)
    write_file("animals.csv", "{three_animals}Dee,417,cattle,,,\n")
    _ = simulate(() => ask_about_twins())
    wait(2m)  // A failed reload is tried again within a minute.
    expect ask("find 9 tag=[417]").starts_with("possible 9 fit=2 shown=2 omitted=0\nnext ")
  })
}

test "while the file is broken, the old lists are used and nothing is certain" {
  with_server(() => {
    wait(3s)
    match each(0..3) {
      0 => write_file("animals.csv", "{three_animals}Dee,417\n")
      1 => write_file("animals.csv", "")
      else => scenarios.remove_file("animals.csv")
    }

    wait(10s)
    expect ask("find 1 tag=[417]").starts_with("possible 1 fit=1 shown=1 omitted=0\nstale ")
    write_file("animals.csv", three_animals)
    wait(3s)
    expect ask("find 2 tag=[417]").starts_with("certain 2 fit=1")
  })
}

test "a file that's cut off in its first line doesn't replace the lists" {
  with_server(() => {
    wait(3s)
    write_file("animals.csv", "owner,ta")
    wait(10s)
    expect ask("find 1 tag=[417]").starts_with("possible 1 fit=1 shown=1 omitted=0\nstale ")
  })
}

test "the server doesn't start without lists that it can read" {
  scenarios.run(main, autostart: false, files: [("broken.csv", "{three_animals}\"Dee")], () => {
    ended = run_command("--listen 127.0.0.1:8090 --animals {each("broken.csv", "missing.csv")}")
    expect ended.exit_code == 2 and ended.stderr.contains("--animals")
  })
}

// Has the marks in the last column, and then in the first.
fn lists_with_ditto_marks() -> Text {
  rows = each(
    "Ana,418,cattle,cow,red,\"\nAna,419,cattle,cow,red,\"\n",
    "\",418,cattle,cow,red,horns\n\",419,cattle,cow,red,horns\n",
  )
  "{headings}Ana,417,cattle,cow,red,horns\n{rows}"
}

test "the server doesn't start on lists with ditto marks" {
  scenarios.run(main, autostart: false, files: [("animals.csv", lists_with_ditto_marks())], () => {
    ended = run_command("--listen 127.0.0.1:8090 --animals animals.csv")
    expect ended.exit_code == 2
    expect ended.stderr.contains("line 3") and ended.stderr.contains("ditto marks")
  })
}

test "lists that are saved with ditto marks don't replace the last good ones" {
  with_server(() => {
    wait(3s)
    write_file("animals.csv", lists_with_ditto_marks())
    wait(10s)
    reply = ask("find 1 species=goat")
    expect reply.starts_with("possible 1 fit=1 shown=1 omitted=0\nstale ") and reply.contains("Cho")
    expect was_logged("line 3") and was_logged("ditto marks")
  })
}

test "rows that are joined by a ditto mark with words after it still load, but are logged" {
  with_rows(["Ana,418,cattle,cow,red,\" and brand", "Ana,419,cattle,cow,red,\""], () => {
    expect ask("find 1").starts_with("possible 1 fit=1 ")
    expect was_logged("row 2: this may be several rows, joined by ditto marks")
  })
}

test "a cell that just runs over two lines isn't a ditto mark" {
  with_rows(["Ana,417,cattle,cow,red,\"horns,\nwhite face\""], () => {
    expect ask("find 1 horns=yes white-face=yes")
      == "certain 1 fit=1 shown=1 omitted=0\nrow 2 | Ana | 417 | cattle | cow | red | horns, white face\n"
  })
}

test "SIGTERM stops the server at once" {
  with_server(() => {
    since = checkpoint()
    send_sigterm()
    expect since.exit_codes() == [0] and checkpoint().at - since.at < 1000
  })
}
