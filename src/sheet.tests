import ./helpers { headings }
import ./roster { parse }

// Returns why the file is refused, or "" if it loads.
fn refusal(text: Str) -> Text {
  _ = parse(text) catch e { return "{e}" }
  ""
}

fn doubtful_rows(text: Str) -> List<Size> {
  parse(text).warnings
    .filter_map(warning => if warning is :may_be_several_rows(row) { row } else { none })
}

test "columns are found by name, and others are left out" {
  listed = parse(
    "\u{feff}Sex, Phone ,OWNER, Species,Color,Markings,Tag\r\n Ewe ,555-0100,Ana Ruiz,sheep,Cream,No  Horns,None\r\n"
  )
  [animal] = listed.animals[..] else panic("there's one row")
  expect animal.species == :sheep and animal.sex == :female and animal.tag == :untagged
  expect animal.description == "Ana Ruiz | None | sheep | Ewe | Cream | No Horns"
  expect animal.markings.get(:horns) == false
  expect listed.warnings.is_empty()
}

test "identical rows are different animals, and blank rows aren't animals" {
  listed = parse("{headings}Ana,,goat,f,,\n\n, ,,,,\nAna,,goat,f,,\n")
  expect listed.animals.map(animal => animal.row) == [2, 5]
}

test "joining files gives just their animals, however their headings are written" {
  names = each(
    "owner,tag,species,sex,color,markings,phone",
    "tag,markings,phone,color,sex,species,owner",
    "phone,owner,tag,species,sex,color,markings",
  )
  spelled = each(names, names.upper_ascii(), names.replace("phone", "mobile"))
  space = each("", " ", "\u{a0}")
  again = "{each("", "\u{feff}")}{space}{spelled.replace(",", "{space},{space}")}{space}"
  listed = parse("{names}\n?,?,?,?,?,?,?\n{again}\r\n{again}\r\n?,?,?,?,?,?,?\r\n{again}")
  expect listed.animals.map(animal => animal.row) == [2, 5]
  expect listed.warnings.is_empty()
}

// The tag comes first, where a mark that was kept would make it unknown.
table Line        | text: Str {
  headings        | "tag,owner,species,sex,color,markings"
  quoted_headings | `"tag","owner","species","sex","color","markings"`
  plain           | "417,Ana,cow,,,"
  quoted          | `"52","Ben ""B"" Okafor",goat,,,""`
  two_lines       | "63,Cho,sheep,,,\"horns,\nbelt\""
  ditto           | `",Ana,cow,,,`
  stray_quote     | `7,Dee,goat,,,5" horns`
  blank           | ""
}

test "a file loads, or is refused, just the same with a byte-order mark before any of its rows" (
  rows: [(Line, Bool); 5],
) {
  ending = each("\n", "\r\n")
  var plain = "", marked = "", is_in_ditto = false
  for (line, has_mark) in [(Line.quoted_headings, true)] + rows[..] {
    plain.add("{line.text}{ending}")
    marked.add("{if has_mark and not is_in_ditto { "\u{feff}" } else { "" }}{line.text}{ending}")
    if line is :ditto { is_in_ditto = true }  // The lines after it may not begin rows.
    expect refusal(marked) == refusal(plain)
    if refusal(plain).is_empty() { expect parse(marked) == parse(plain) }
  }
}

test "a line inside a quoted cell isn't a row, so it keeps a byte-order mark" {
  expect parse("{headings}Ana,,,,,\"5\"\" horns\n\u{feff}belt\"\n").animals[0].description
    .ends_with(" | 5\" horns \u{feff}belt")
}

test "a row is an animal unless all six cells name their own columns" {
  name = each("owner", "tag", "species", "sex", "color", "markings")
  row = headings.replace(name, each("", "{name}s", if name == "sex" { "tag" } else { "sex" }))
  expect parse(headings + row).animals.size == 1
}

expect parse("owner,tag,kind,sex,color,markings\nAna,,goat,f,,\n") fails csv.RecordError {
  column: "species",
  ..,
}

expect parse("{headings}Ana,,goat\n") fails csv.ParseError { line: 2, .. }

test "a file is read only if it has every column, whether or not it has a row" {
  columns = ["owner", "tag", "species", "sex", "color", "markings"].filter(_ => each(true, false))
  row = each("", columns.map(_ => "").join(","), columns.map(_ => "?").join(","))
  text = "{columns.join(",")}\n{row}"
  if columns.size == 6 {
    expect parse(text).animals.size == if row.has('?') { 1 } else { 0 }
  } else {
    expect parse(text) fails csv.RecordError { .. }
  }
}

// Headings and three rows, with a column that isn't read. Its 28 cells are numbered from 0, and
// `typed` may replace any of them.
fn filled_in(ending: Str, typed: fn(Int) -> Text?) -> Text {
  rows = [
    "owner,phone,tag,species,sex,color,markings", "Ana,555,417,cow,f,red,horns", ",,,,,,", ",,,,,,",
  ]
  var text = ""
  for at, cell in rows.join(",").split(',').list() {
    text.add("{typed(at) else cell}{if at % 7 == 6 { ending } else { "," }}")
  }

  text
}

test "ditto marks in any cells of two rows are refused, with the line of the first" {
  ending = each("\n", "\r\n")
  spaces = each("", "  ", "\t", "\u{a0}")
  for first in 0..21 {
    line = first / 7 + 1
    for second in 7 * line..28 {
      message = refusal(filled_in(ending, at => if at == first {
        "\"{spaces}"
      } else if at == second {
        "\""
      } else {
        none
      }))

      is_explained = message.ends_with("on line {line}") and message.contains("ditto marks")
      expect (first, second, is_explained) == (first, second, true)
    }
  }
}

test "no file loads with ditto marks in it, in however many rows and columns" {
  for rows in 0..1 << 4 {
    for columns in 0..1 << 7 {
      text = filled_in("\n", at => if ((rows >> (at / 7)) & (columns >> (at % 7)) & 1) == 1 {
        "\""
      } else {
        none
      })

      expect (text, refusal(text).is_empty()) == (text, not text.has('"'))
    }
  }
}

test "whatever follows the first ditto mark, no animal vanishes without a word" {
  words_after = each("x", " and brand", " horns, belt", "\"\"")
  (first_row, second_row) = each((1, 2), (1, 3), (2, 3))
  for columns in 1..1 << 7 {
    text = filled_in("\n", at => {
      marks_left = columns >> (at % 7)
      if (marks_left & 1) == 0 or (at / 7 != first_row and at / 7 != second_row) { return none }
      if at / 7 == first_row and marks_left == 1 { "\"{words_after}" } else { "\"" }
    })

    if refusal(text).is_empty() {
      expect (text, doubtful_rows(text)) == (text, [first_row + 1])
    }
  }
}

test "a row isn't doubted for its commas alone, or for a line break and too few of them" {
  cell = each("a, b, c, d, e, f, g", "a, b,\nc, d, e")
  expect doubtful_rows("{headings}Ana,417,,,,\"{cell}\"\n").is_empty()
}

test "a ditto mark's line counts the line breaks in earlier cells" {
  expect refusal("{headings}\"Ana\nRuiz\",1,,,,\n\n\"Ana\nRuiz\",2,,,,\"\nAna,3,,,,\"\n")
    .ends_with("on line 6")
}

test "a cell needs both a line break and that beginning to be taken for ditto marks" {
  cell = each(", horns", " ", "horns\n", " horns,\r\n, belt")
  expect parse("{headings}Ana,417,,,,\"{cell}\"\n").animals.size == 1
}
