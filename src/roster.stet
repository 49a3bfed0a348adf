// Reads the owners' lists, with an animal for each row of their file.
//
// A cell that can't be understood is taken as unknown, with a warning. Dropping its row, or
// guessing at it, could make some other animal look certain.
import unicode
import ./animal { Animal }
import ./coat
import ./listing
import ./marking
import ./one_line
import ./owner
import ./sheet { Cells, normalize }
import ./words

// A reply shows this much of each cell, so that it always has room for a candidate.
const max_displayed_size = 80

// Something to log about a row that was loaded anyway.
pub type Warning =
  | unknown_cell(row: Size, column: Text, words: Text)
  | may_be_several_rows(row: Size)

pub Warning is Shown {
  fn text(self) -> LogLine {
    match self {
      :unknown_cell(row, column, words) => "row {row}: {column} {words} is taken as unknown"
      :may_be_several_rows(row) => "row {row}: this may be several rows, joined by ditto marks"
    }
  }
}

pub data Roster { animals: List<Animal> = [], warnings: List<Warning> = [] }

pub fn parse(file: Str) -> Roster {
  var roster = Roster {}, doubts = List<Warning>()
  sheet.each_row(file, row => {
    roster.add(row.number, row.cells)
    if row.may_be_several { doubts.push(:may_be_several_rows(row.number)) }
  })

  // These may mean that an animal is missing, so they go at the end of the log, where they're seen.
  roster.warnings.append(doubts)
  roster
}

fn Roster.add(edit self, row: Size, cells: Cells) {
  animal = Animal {
    row,
    description: describe(cells),
    owner: owner.parse_cell(cells.owner),
    tag: @understand(row, "tag", cells.tag, listing.parse),
    species: @understand(row, "species", cells.species, words.parse_species),
    sex: @understand(row, "sex", cells.sex, words.parse_sex),
    coat: @understand(row, "color", cells.color, coat.parse),
    markings: marking.parse(normalize(cells.markings)),
  }

  @animals.push(animal)
}

fn Roster.understand<T: Owned>(
  edit self,
  row: Size,
  column: Str,
  cell: Str,
  parser: fn(Str) -> T?,
) -> T? {
  text = normalize(cell)
  if text is "" | "?" | "unknown" { return none }
  value = parser(text)
  if value is none { @warnings.push(:unknown_cell(row, column, display(cell))) }
  value
}

fn describe(cells: Cells) -> Text {
  // Whatever the cells hold, they make a Description.
  claim result.size <= animal.max_description_size and not result.has('\n')

  [cells.owner, cells.tag, cells.species, cells.sex, cells.color, cells.markings]
    .map(cell => display(cell))
    .join(" | ")
}

// Keeps a cell from breaking up a reply's lines or columns, or sending a handheld control codes.
fn display(cell: Str) -> Text {
  claim result.size <= max_displayed_size and not result.has('\n')

  parts = unicode.split_where(cell, c => c == '|' or c.is_space() or c.is_unsafe_to_print())
  text = parts.join(" ").words().list().join(" ")
  if text.is_empty() { "?" } else { one_line.shorten(text, max_displayed_size) }
}
