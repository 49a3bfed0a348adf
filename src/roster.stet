// Reads the owners' lists, which are the rows of one CSV file.
//
// A cell that can't be understood is taken as unknown, with a warning. Dropping its row, or
// guessing at it, could make some other animal look certain.
import csv
import unicode
import ./animal { Animal }
import ./coat
import ./listing
import ./marking
import ./one_line
import ./owner
import ./words

// A reply shows this much of each cell, so that it always has room for a candidate.
const max_displayed_size = 80

const line_breaks = ascii_set("\r\n")

// The cells that are read. The file may have other columns, such as phone numbers.
data Cells is csv.Csv {
  owner: Text,
  tag: Text,
  species: Text,
  sex: Text,
  color: Text,
  markings: Text,
}

pub data Warning { row: Size, column: Text, words: Text }

pub data Roster {
  animals: List<Animal> = [],
  warnings: List<Warning> = [],
  doubtful_rows: List<Size> = [],  // those that may really be several rows
}

pub data DittoMarks { line: Int }

pub DittoMarks is Shown {
  fn text(self) -> Text {
    "ditto marks would join rows, so write out the cell, on line {@line}"
  }
}

pub fn parse(file: Str) -> Roster {
  text = without_byte_order_marks(file)
  refuse_ditto_marks(text)
  var reader = csv.named_reader(text, ',')
  reader.rename_columns(name => name.trim().lower_ascii())

  // `decode` only checks this if there's a row, and a file of one garbled line isn't an empty list.
  for column in csv.column_names<Cells>() {
    if not reader.names.has(column) {
      fail csv.RecordError { column, line: reader.line, message: "this column is missing" }
    }
  }

  var roster = Roster {}
  while reader.next() {
    if reader.row.all(cell => cell.is_blank()) or repeats_headings(reader) { continue }
    if may_be_several_rows(reader.row) { roster.doubtful_rows.push(reader.row_number) }
    roster.add(reader.row_number, reader.decode<Cells>())
  }

  roster
}

// Joining files leaves each one's mark at the start of a row, and csv only passes over the first.
fn without_byte_order_marks(file: Str) -> Text {
  var text = "", quotes = 0
  for part in file.split('"') {
    if quotes > 0 { text.push('"') }
    is_in_quotes = quotes % 2 == 1
    if is_in_quotes { text.add(part) } else { text.add(part.replace("\n\u{feff}", "\n")) }
    quotes += 1
  }

  text
}

// Joining files also leaves their headings. If it's saved again, a mark may be inside their quotes.
fn repeats_headings(reader: csv.Reader) -> Bool {
  csv.column_names<Cells>().all(name => {
    reader.get(name) is some(cell) and normalize(cell.replace("\u{feff}", "")) == name
  })
}

// This has a reader of its own, to see the headings too, and rows that the marks left with the
// wrong number of cells.
fn refuse_ditto_marks(text: Str) {
  var reader = csv.reader(text, ',')
  while reader.next() {
    column = reader.row.find_where(cell => is_between_ditto_marks(cell)) else continue
    fail DittoMarks { line: reader.line + reader.row[..column].sum(cell => cell.count("\n")) }
  }
}

// CSV takes one mark to open a cell and the next to close it, so it begins with the rest of a row.
fn is_between_ditto_marks(cell: Str) -> Bool {
  end = cell.bytes.find_in(line_breaks) else return false
  first_line = unicode.trim(cell[..end])
  first_line.is_empty() or first_line.starts_with(",")
}

// A ditto mark with words after it looks like the start of any other quoted cell. But if it has
// joined rows, the cells hold a line break and a whole row's commas.
fn may_be_several_rows(row: [Text]) -> Bool {
  row.any(cell => cell.has('\n')) and row.sum(cell => cell.count(",")) >= row.size - 1
}

fn Roster.add(edit self, row: Size, cells: Cells) {
  animal = Animal {
    row,
    description: cells.description(),
    owner: owner.parse_cell(cells.owner),
    tag: @understand(row, "tag", cells.tag, listing.parse),
    species: @understand(row, "species", cells.species, words.parse_species),
    sex: @understand(row, "sex", cells.sex, words.parse_sex),
    coat: @understand(row, "color", cells.color, coat.parse),
    markings: marking.parse(normalize(cells.markings)),
  }

  @animals.push(animal)
}

fn Roster.understand<T: Owned>(
  edit self,
  row: Size,
  column: Str,
  cell: Str,
  parser: fn(Str) -> T?,
) -> T? {
  text = normalize(cell)
  if text is "" | "?" | "unknown" { return none }
  value = parser(text)
  if value is none {
    @warnings.push(Warning { row, column, words: display(cell) })
  }

  value
}

fn normalize(cell: Str) -> Text { unicode.words(cell).join(" ").lower_ascii() }

fn Cells.description(self) -> Text {
  // Whatever the cells hold, they make a Description.
  claim result.size <= animal.max_description_size and not result.has('\n')

  [@owner, @tag, @species, @sex, @color, @markings].map(cell => display(cell)).join(" | ")
}

// Keeps a cell from breaking up a reply's lines or columns, or sending a handheld control codes.
fn display(cell: Str) -> Text {
  claim result.size <= max_displayed_size and not result.has('\n')

  parts = unicode.split_where(cell, c => c == '|' or c.is_space() or c.is_unsafe_to_print())
  text = parts.join(" ").words().list().join(" ")
  if text.is_empty() { "?" } else { one_line.shorten(text, max_displayed_size) }
}
