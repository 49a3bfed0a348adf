// Finds the rows in the owners' CSV file, which may be several files joined, and guards against
// ditto marks that would hide some of them.
import csv
import unicode

const byte_order_mark = "\u{feff}"
const line_breaks = ascii_set("\r\n")

// The cells that are read. The file may have other columns, such as phone numbers.
pub data Cells is csv.Csv {
  owner: Text,
  tag: Text,
  species: Text,
  sex: Text,
  color: Text,
  markings: Text,
}

pub data Row { number: Size, cells: Cells, may_be_several: Bool }

pub data DittoMarks { line: Int }

pub DittoMarks is Shown {
  fn text(self) -> Text {
    "ditto marks would join rows, so write out the cell, on line {@line}"
  }
}

// Passes over blank rows and repeated headings.
pub fn each_row(file: Str, visit: fn(Row)) {
  text = without_marks_before_rows(file)
  refuse_ditto_marks(text)
  var reader = csv.named_reader(text, ',')
  reader.rename_columns(name => name.trim().lower_ascii())

  // `decode` only checks this if there's a row, and a file of one garbled line isn't an empty list.
  for column in csv.column_names<Cells>() {
    if not reader.names.has(column) {
      fail csv.RecordError { column, line: reader.line, message: "this column is missing" }
    }
  }

  while reader.next() {
    if reader.row.all(cell => cell.is_blank()) or repeats_headings(reader) { continue }
    visit(Row {
      number: reader.row_number,
      cells: reader.decode<Cells>(),
      may_be_several: may_be_several_rows(reader.row),
    })
  }
}

// A cell's words in lower case, with one space between them.
pub fn normalize(cell: Str) -> Text { unicode.words(cell).join(" ").lower_ascii() }

// Joining files leaves each one's byte-order mark at the start of a row. csv only passes over the
// first, and would refuse a quoted cell after any other, so they have to go before it reads them.
fn without_marks_before_rows(file: Str) -> Text {
  var text = "", quotes = 0
  for part in file.split('"') {
    if quotes > 0 { text.push('"') }

    // After an odd number of quotes, a line break is inside a cell, and doesn't begin a row.
    is_in_cell = quotes % 2 == 1
    if is_in_cell { text.add(part) } else { text.add(part.replace("\n{byte_order_mark}", "\n")) }
    quotes += 1
  }

  text
}

// Joining files also leaves their headings. If the joined file was saved again, a mark may now be
// inside a heading's quotes, where it can't be told from an owner's text until the row is read.
fn repeats_headings(reader: csv.Reader) -> Bool {
  csv.column_names<Cells>().all(name => {
    reader.get(name) is some(cell) and normalize(cell.replace(byte_order_mark, "")) == name
  })
}

// This has a reader of its own, to see the headings too, and rows that the marks left with the
// wrong number of cells.
fn refuse_ditto_marks(text: Str) {
  var reader = csv.reader(text, ',')
  while reader.next() {
    column = reader.row.find_where(cell => is_between_ditto_marks(cell)) else continue
    fail DittoMarks { line: reader.line + reader.row[..column].sum(cell => cell.count("\n")) }
  }
}

// CSV takes one mark to open a cell and the next to close it, so it begins with the rest of a row.
fn is_between_ditto_marks(cell: Str) -> Bool {
  end = cell.bytes.find_in(line_breaks) else return false
  first_line = unicode.trim(cell[..end])
  first_line.is_empty() or first_line.starts_with(",")
}

// A ditto mark with words after it looks like the start of any other quoted cell. But if it has
// joined rows, the cells hold a line break and a whole row's commas.
fn may_be_several_rows(row: [Text]) -> Bool {
  row.any(cell => cell.has('\n')) and row.sum(cell => cell.count(",")) >= row.size - 1
}
