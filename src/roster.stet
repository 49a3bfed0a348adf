// Reads the owners' lists, which are the rows of one CSV file.
//
// A cell that can't be understood is taken as unknown, with a warning. Dropping its row, or
// guessing at it, could make some other animal look certain.
import csv
import unicode
import ./animal { Animal }
import ./coat
import ./marking
import ./tag
import ./words

// A reply shows this much of each cell, so that it always has room for a candidate.
const max_displayed_size = 80

// The cells that are read. The file may have other columns, such as phone numbers.
data Cells is csv.Csv {
  owner: Text,
  tag: Text,
  species: Text,
  sex: Text,
  color: Text,
  markings: Text,
}

pub data Warning { row: Size, column: Text, words: Text }

pub data Roster { animals: List<Animal> = [], warnings: List<Warning> = [] }

pub fn parse(text: Str) -> Roster {
  var reader = csv.named_reader(text, ',')
  reader.rename_columns(name => name.trim().lower_ascii())

  // `decode` only checks this if there's a row, and a file of one garbled line isn't an empty list.
  for column in csv.column_names<Cells>() {
    if not reader.names.has(column) {
      fail csv.RecordError { column, line: reader.line, message: "this column is missing" }
    }
  }

  var roster = Roster {}
  while reader.next() {
    if reader.row.all(cell => cell.is_blank()) { continue }
    roster.add(reader.row_number, reader.decode<Cells>())
  }

  roster
}

fn Roster.add(edit self, row: Size, cells: Cells) {
  animal = Animal {
    row,
    description: cells.description(),
    tag: @understand(row, "tag", cells.tag, tag.parse_listing),
    species: @understand(row, "species", cells.species, words.parse_species),
    sex: @understand(row, "sex", cells.sex, words.parse_sex),
    coat: @understand(row, "color", cells.color, coat.parse),
    markings: marking.parse(normalize(cells.markings)),
  }

  @animals.push(animal)
}

fn Roster.understand<T: Owned>(
  edit self,
  row: Size,
  column: Str,
  cell: Str,
  parser: fn(Str) -> T?,
) -> T? {
  text = normalize(cell)
  if text is "" | "?" | "unknown" { return none }
  value = parser(text)
  if value is none {
    @warnings.push(Warning { row, column, words: display(cell) })
  }

  value
}

fn normalize(cell: Str) -> Text { unicode.words(cell).join(" ").lower_ascii() }

fn Cells.description(self) -> Text {
  // Whatever the cells hold, they make a Description.
  claim result.size <= animal.max_description_size and not result.has('\n')

  [@owner, @tag, @species, @sex, @color, @markings].map(cell => display(cell)).join(" | ")
}

// Keeps a cell from breaking up a reply's lines or columns, or sending a handheld control codes.
fn display(cell: Str) -> Text {
  claim result.size <= max_displayed_size and not result.has('\n')

  parts = unicode.split_where(cell, c => c == '|' or c.is_space() or c.is_unsafe_to_print())
  text = parts.join(" ").words().list().join(" ")
  if text.is_empty() { "?" } else { words.shorten(text, max_displayed_size) }
}
