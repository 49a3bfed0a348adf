// Lookups that give an owner's name.
import server/scenarios { wait, write_file }
import ../main {
  ask, gist, rows_for, sample_lists, three_animals, with_lists, with_rows, with_server,
}

with scenarios

fn with_owners(more_rows: [Text], scenario: fn()) {
  rows: List<Text> = [
    "Ana Ruiz,417,cattle,,,",
    "Ana Ruiz,411,cattle,,,",
    "Ben Okafor,2477,cattle,,,",
    "Ruiz-Tran Dairy,52,goat,,,",
    "Muñoz & Sons,63,sheep,,,",
  ]
  with_rows(rows + more_rows, scenario)
}

fn with_goat_of(owner: Str, scenario: fn()) {
  with_rows(["Ana Ruiz,417,cattle,,,", "Ben Okafor,900,cattle,,,", "{owner},52,goat,,,"], scenario)
}

test "an owner is found by whole words of the name, in any order" {
  with_owners([], () => {
    expect ask("find 1 owner=ruiz").starts_with("possible 1 fit=3 shown=3 omitted=0\nnext ")
    expect rows_for("owner=ruiz") == [2, 3, 5]
    for field in ["owner=ANA-Ruiz", "owner=ruiz,ana"] {
      expect gist(field).starts_with("possible fit=2; next ") and rows_for(field) == [2, 3]
    }
  })
}

test "a name is found among invisible marks, long dashes, curled quotes and remarks" {
  cell = each(
    "\u{202a}Ana Ruiz\u{202c}",
    "Ana Ruiz\u{200b}",
    "Ruiz–Tran",
    "“Ana Ruiz”",
    "Ana Ruiz (phone unknown)",
  )
  with_goat_of(cell, () => {
    for name in ["ruiz", "\u{202a}ruiz\u{202c}"] {
      expect ask("find 1 owner={name} tag=[52]")
        .starts_with("certain 1 fit=1 shown=1 omitted=0\nrow 4 ")
    }

    expect gist("owner=okafor tag=[52]") == "unlisted fit=0"
  })
}

test "a control character in an owner cell separates words" {
  with_rows(["Ana Ruiz,417,cattle,,,", "Ru\u{1}iz,52,goat,,,"], () => {
    expect gist("owner=ruiz tag=[52]") == "unlisted fit=0"
    expect gist("owner=ru-iz tag=[52]") == "certain fit=1; Ru iz"
  })
}

test "an accent counts in a name, but not its case, how it's stored or an apostrophe's style" {
  owners = ["Pat O’Neil", "Pat O'Neil", "Muñoz", "MUÑOZ", "Mun\u{303}oz", "Munoz"]
  with_rows(List.filled_by(6, i => "{owners[i]},{i + 1},cattle,,,"), () => {
    for name in ["o'neil", "O’NEIL"] { expect rows_for("owner={name}") == [2, 3] }
    for name in ["muñoz", "MUÑOZ"] { expect rows_for("owner={name}") == [4, 5, 6] }
    expect rows_for("owner=munoz") == [7]
  })
}

test "an animal is checked against one owner's list" {
  with_owners([], () => {
    expect gist("tag=41?").starts_with("possible fit=3;")
    expect gist("tag=41? owner=ana") == "possible fit=2; next right1; Ana Ruiz; Ana Ruiz"
    expect rows_for("tag=41? owner=ana") == [2, 3]
    expect ask("find 1 tag=41? owner=ana right1=1")
      .starts_with("certain 1 fit=1 shown=1 omitted=0\nrow 3 ")

    expect ask("find 1 owner=muñoz species=sheep")
      == "certain 1 fit=1 shown=1 omitted=0\nrow 6 | Muñoz & Sons | 63 | sheep | ? | ? | ?\n"
    expect ask("find 1 owner=okafor species=goat") == "unlisted 1 fit=0 shown=0 omitted=0\n"
  })
}

test "paging and the next check go by the owner's animals" {
  owners = ["Ana Ruiz", "Ben Okafor"]
  with_rows(List.filled_by(60, i => "{owners[i % 2]},{101 + i},cattle,,,"), () => {
    shown = rows_for("owner=okafor").size
    expect ask("find 1 owner=okafor")
      .starts_with("possible 1 fit=30 shown={shown} omitted={30 - shown}\nnext right2 ")
    expect ask("find 1 owner=okafor skip=29").starts_with("possible 1 fit=30 shown=1 omitted=29\n")
    expect rows_for("owner=okafor skip=29") == [61]
  })
}

test "the sample lists have an owner with two animals" {
  with_lists(sample_lists, () => {
    expect gist("owner=okafor") == "possible fit=2; next sex; Ben Okafor; Ben Okafor"
    expect gist("owner=okafor tag=[247? species=cow") == "certain fit=1; Ben Okafor"
  })
}

test "a name alone doesn't make a match certain" {
  with_rows(["Ana Ruiz,417,cattle,,,"], () => {
    expect gist("owner=ruiz") == "possible fit=1; Ana Ruiz"
    expect gist("owner=ruiz tag=[417]") == "certain fit=1; Ana Ruiz"
  })
}

test "giving a name doesn't send a neighbor's animal home with that owner" {
  with_owners([], () => {
    expect gist("tag=41? owner=okafor") == "possible fit=1; Ben Okafor alike=tag"
    expect gist("species=cattle owner=okafor") == "possible fit=1; Ben Okafor"
    expect gist("tag=[2477] owner=okafor") == "certain fit=1; Ben Okafor"
  })
}

test "a name that no row matches is ignored" {
  with_owners([], () => {
    for field in ["owner=rui", "owner=ana-okafor", "owner=-", "owner=MUNOZ", "owner=munoz"] {
      expect gist(field).starts_with("possible fit=5; ignored {field}; next ")
    }

    for field in ["owner=?", "owner=unknown"] {
      expect gist(field).starts_with("possible fit=5; next ")
    }

    expect ask("find 1 owner=ana owner=ruiz") == "error 1 a field was given twice\n"
  })
}

test "an ignored name is reported as it was sent, in its place among the others" {
  with_owners([], () => {
    for fields in [
      "Owner=Rui a=1 b=2", "a=1 Owner=Rui b=2", "a=1 b=2 Owner=Rui", "a=1 owner=- b=2",
    ] {
      expect ask("find 1 sex=f {fields}").lines()[1] == "ignored {fields}"
    }

    expect ask("find 1 a=1 owner=ruiz b=2").lines()[1] == "ignored a=1 b=2"
  })
}

test "a new owner's name is recognized once the lists are loaded" {
  with_server(() => {
    write_file("animals.csv", "{three_animals}Dee,52,goat,,,\n")
    lines = ask("find 1 owner=dee").lines()
    expect lines[1].starts_with("stale ") and lines[2] == "ignored owner=dee"
    wait(3s)
    expect gist("owner=dee") == "possible fit=1; Dee"
  })
}

test "a row that names no owner could be anyone's" {
  cell = each("", "?", "Unknown", "-", `""""`)
  with_owners(["{cell},88,goat,,,"], () => {
    expect gist("owner=okafor").starts_with("possible fit=2; next species; ")
    expect rows_for("owner=okafor") == [4, 7] and not gist("owner=okafor").contains("unknown=")
    for field in ["owner=rui", "owner=unknown-"] {
      expect gist(field).starts_with("possible fit=6; ignored {field}; ")
    }
  })
}

test "an owner cell with no words but unknown and owner could be anyone's" {
  with_goat_of(
    each("—", "…", "’’", "„", "\u{2033}", "\u{200e}", "unknown?", "Owner unknown"),
    () => {
      expect gist("owner=ruiz").starts_with("possible fit=2;") and rows_for("owner=ruiz") == [2, 4]
      expect gist("owner=okafor").starts_with("possible fit=2;")
        and rows_for("owner=okafor") == [3, 4]
      expect gist("owner=—").starts_with("possible fit=3; ignored owner=—; ")
    },
  )
}
