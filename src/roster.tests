test "columns are found by name, and others are left out" {
  roster = parse(
    "\u{feff}Sex, Phone ,OWNER, Species,Color,Markings,Tag\r\n Ewe ,555-0100,Ana Ruiz,sheep,Cream,No  Horns,None\r\n"
  )
  [animal] = roster.animals[..] else panic("there's one row")
  expect animal.species == :sheep and animal.sex == :female and animal.tag == :untagged
  expect animal.description == "Ana Ruiz | None | sheep | Ewe | Cream | No Horns"
  expect animal.markings.get(:horns) == false
  expect roster.warnings.is_empty()
}

const header = "owner,tag,species,sex,color,markings\n"

test "an animal stays listed when a cell isn't understood" {
  roster = parse("{header}Ana,,shep,?,,\n")
  expect roster.animals[0].species is none and roster.animals[0].sex is none
  expect roster.warnings == [Warning { row: 2, column: "species", words: "shep" }]
}

test "an owner who doesn't know gets no warning" {
  roster = parse("{header}Ana{",{each("", "?", "Unknown")}".repeat(5)}\n")
  expect Animal { ..roster.animals[0], description: "" } == Animal { row: 2 }
  expect roster.warnings.is_empty()
}

test "identical rows are different animals, and blank rows aren't animals" {
  roster = parse("{header}Ana,,goat,f,,\n\n, ,,,,\nAna,,goat,f,,\n")
  expect roster.animals.map(animal => animal.row) == [2, 5]
}

expect display("Ana\ncertain 1 | \u{1b}[2J") == "Ana certain 1 [2J"

test "a cell shows nothing that could break up a reply" (cell: Text) {
  shown = display(cell)
  expect not shown.is_empty() and not shown.chars.any(c => c == '|' or c.is_unsafe_to_print())
}

test "a cell of 80 bytes is the longest that's shown whole" {
  expect display("x".repeat(80)) == "x".repeat(80)
  expect display("x".repeat(81)) == "{"x".repeat(77)}..."
}

expect parse("owner,tag,kind,sex,color,markings\nAna,,goat,f,,\n") fails csv.RecordError {
  column: "species",
  ..,
}

expect parse("{header}Ana,,goat\n") fails csv.ParseError { line: 2, .. }

test "a file is read only if it has every column, whether or not it has a row" {
  columns = ["owner", "tag", "species", "sex", "color", "markings"].filter(_ => each(true, false))
  row = each("", columns.map(_ => "").join(","), columns.map(_ => "?").join(","))
  text = "{columns.join(",")}\n{row}"
  if columns.size == 6 {
    expect parse(text).animals.size == if row.has('?') { 1 } else { 0 }
  } else {
    expect parse(text) fails csv.RecordError { .. }
  }
}
