// Files that were joined, or that have ditto marks or can't be read.
import server/scenarios { wait, write_file }
import ../helpers { headings }
import ../main {
  ask, gist, refusal_of, rows_for, three_animals, was_logged, with_lists, with_rows, with_server,
}

with scenarios

fn exported(row: Str, ending: Str) -> Text {
  "\u{feff}\"owner\",\"tag\",\"species\",\"sex\",\"color\",\"markings\"{ending}{row}{ending}"
}

// Has the marks in the last column, and then in the first.
fn lists_with_ditto_marks() -> Text {
  rows = each(
    "Ana,418,cattle,cow,red,\"\nAna,419,cattle,cow,red,\"\n",
    "\",418,cattle,cow,red,horns\n\",419,cattle,cow,red,horns\n",
  )
  "{headings}Ana,417,cattle,cow,red,horns\n{rows}"
}

test "the server doesn't start without lists that it can read" {
  said = refusal_of("{three_animals}\"Dee", path: each("animals.csv", "missing.csv"))
  expect said.contains("--animals")
}

test "the server doesn't start if two columns have the same name" {
  expect refusal_of(headings.replace("\n", ",Tag\n") + "Ana,417,cattle,,,,\n")
    .contains("two columns have the same name, on line 1")
}

test "the server doesn't start on joined files if the first had no last line break" {
  expect refusal_of("{headings}Ana,417,cattle,,,{headings}Ben,52,goat,,,\n")
    .contains("a row has a different number of cells than the header, on line 2")
}

test "the headings of a second owner's file aren't an animal" {
  with_rows(["Ana,417,cattle,,,", "Owner,Tag,Species,Sex,Color,Markings", "Ben,52,goat,,,"], () => {
    certain = "certain 1 fit=1 shown=1 omitted=0"
    expect ask("find 1 tag=[417]").starts_with("{certain}\nrow 2 | Ana")
    expect ask("find 1 tag=[52]").starts_with("{certain}\nrow 4 | Ben")
    expect ask("find 1").starts_with("possible 1 fit=2 ")
  })
}

test "two files with byte-order marks and quoted headings load once they're joined" {
  ending = each("\n", "\r\n")
  first = exported(`"Ana","417","cattle","","",""`, ending)
  joined = first + exported(`"Ben","52","goat","","",""`, ending)
  is_added_later = each(false, true)
  with_lists(if is_added_later { first } else { joined }, () => {
    if is_added_later {
      write_file("animals.csv", joined)
      wait(3s)
    }

    expect gist("").starts_with("possible fit=2; next ") and rows_for("") == [2, 4]
    expect ask("find 1 tag=[52]").starts_with("certain 1 fit=1 shown=1 omitted=0\nrow 4 ")
  })
}

test "a cell with line breaks can't add a row to a reply" {
  with_rows(["\"Ana\r\nrow 9 | Eve\",417,goat,f,red,"], () => {
    expect ask("find 1 tag=417")
      == "certain 1 fit=1 shown=1 omitted=0\nrow 2 | Ana row 9 Eve | 417 | goat | f | red | ?\n"
  })
}

test "a cell that just runs over two lines isn't a ditto mark" {
  with_rows(["Ana,417,cattle,cow,red,\"horns,\nwhite face\""], () => {
    expect ask("find 1 horns=yes white-face=yes")
      == "certain 1 fit=1 shown=1 omitted=0\nrow 2 | Ana | 417 | cattle | cow | red | horns, white face\n"
  })
}

test "the server doesn't start on lists with ditto marks" {
  said = refusal_of(lists_with_ditto_marks())
  expect said.contains("line 3") and said.contains("ditto marks")
}

test "lists that are saved with ditto marks don't replace the last good ones" {
  with_server(() => {
    wait(3s)
    write_file("animals.csv", lists_with_ditto_marks())
    wait(10s)
    reply = ask("find 1 species=goat")
    expect reply.starts_with("possible 1 fit=1 shown=1 omitted=0\nstale ") and reply.contains("Cho")
    expect was_logged("line 3") and was_logged("ditto marks")
  })
}

test "rows that are joined by a ditto mark with words after it still load, but are logged" {
  with_rows(["Ana,418,cattle,cow,red,\" and brand", "Ana,419,cattle,cow,red,\""], () => {
    expect ask("find 1").starts_with("possible 1 fit=1 ")
    expect was_logged("row 2: this may be several rows, joined by ditto marks")
  })
}

test "the log gives the unknown cells, then the rows that may be joined, and then the count" {
  with_rows(
    [`Ana,418,cattle,,red," and brand`, `Ana,419,cattle,,red,"`, "Ben,47?,llama,,,"],
    () => {
      expect ask("find 1").starts_with("possible 1 fit=2 ") and rows_for("") == [2, 3]
      expect scenarios.server_log(0).first_items(4) == [
        `row 3: tag "47?" is taken as unknown`,
        "row 3: species llama is taken as unknown",
        "row 2: this may be several rows, joined by ditto marks",
        "2 animals are listed",
      ]
    },
  )
}
