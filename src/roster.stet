// Reads the owners' lists, with an animal for each row of their file.
//
// A cell that can't be understood is taken as unknown, with a warning. Dropping its row, or
// guessing at it, could make some other animal look certain.
import unicode
import ./animal { Animal }
import ./coat
import ./listing
import ./marking
import ./one_line
import ./owner
import ./sheet { Cells, normalize }
import ./words

// A reply shows this much of each cell, so that it always has room for a candidate.
const max_displayed_size = 80

pub data Warning { row: Size, column: Text, words: Text }

pub data Roster {
  animals: List<Animal> = [],
  warnings: List<Warning> = [],
  doubtful_rows: List<Size> = [],  // those that may really be several rows
}

pub fn parse(file: Str) -> Roster {
  var roster = Roster {}
  sheet.each_row(file, row => {
    if row.may_be_several { roster.doubtful_rows.push(row.number) }
    roster.add(row.number, row.cells)
  })

  roster
}

fn Roster.add(edit self, row: Size, cells: Cells) {
  animal = Animal {
    row,
    description: describe(cells),
    owner: owner.parse_cell(cells.owner),
    tag: @understand(row, "tag", cells.tag, listing.parse),
    species: @understand(row, "species", cells.species, words.parse_species),
    sex: @understand(row, "sex", cells.sex, words.parse_sex),
    coat: @understand(row, "color", cells.color, coat.parse),
    markings: marking.parse(normalize(cells.markings)),
  }

  @animals.push(animal)
}

fn Roster.understand<T: Owned>(
  edit self,
  row: Size,
  column: Str,
  cell: Str,
  parser: fn(Str) -> T?,
) -> T? {
  text = normalize(cell)
  if text is "" | "?" | "unknown" { return none }
  value = parser(text)
  if value is none {
    @warnings.push(Warning { row, column, words: display(cell) })
  }

  value
}

fn describe(cells: Cells) -> Text {
  // Whatever the cells hold, they make a Description.
  claim result.size <= animal.max_description_size and not result.has('\n')

  [cells.owner, cells.tag, cells.species, cells.sex, cells.color, cells.markings]
    .map(cell => display(cell))
    .join(" | ")
}

// Keeps a cell from breaking up a reply's lines or columns, or sending a handheld control codes.
fn display(cell: Str) -> Text {
  claim result.size <= max_displayed_size and not result.has('\n')

  parts = unicode.split_where(cell, c => c == '|' or c.is_space() or c.is_unsafe_to_print())
  text = parts.join(" ").words().list().join(" ")
  if text.is_empty() { "?" } else { one_line.shorten(text, max_displayed_size) }
}
