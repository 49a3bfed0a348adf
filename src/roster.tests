import ./helpers { headings }

test "an animal stays listed when a cell isn't understood" {
  roster = parse("{headings}Ana,,shep,?,,\n")
  expect roster.animals[0].species is none and roster.animals[0].sex is none
  expect roster.warnings == [:unknown_cell(2, "species", "shep")]
}

test "an owner who doesn't know gets no warning" {
  roster = parse("{headings}Ana{",{each("", "?", "Unknown")}".repeat(5)}\n")
  expect Animal { ..roster.animals[0], description: "" }
    == Animal { row: 2, owner: owner.parse_name("Ana") }
  expect roster.warnings.is_empty()
}

test "all of an owner's name is read, even where a reply would cut it short" {
  name = "{"Long ".repeat(20)}Ruiz"
  expect parse("{headings}{name},,,,,\n").animals[0].owner?.words().last() == "ruiz"
}

expect display("Ana\ncertain 1 | \u{1b}[2J") == "Ana certain 1 [2J"

test "a cell shows nothing that could break up a reply" (cell: Text) {
  shown = display(cell)
  expect not shown.is_empty() and not shown.chars.any(c => c == '|' or c.is_unsafe_to_print())
}

test "a cell of 80 bytes is the longest that's shown whole" {
  expect display("x".repeat(80)) == "x".repeat(80)
  expect display("x".repeat(81)) == "{"x".repeat(77)}..."
}
