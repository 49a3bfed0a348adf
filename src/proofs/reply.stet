// Lemmas about the text of a reply.
part of reply

proof fn few_digits(n: Int, digits: Int) {
  require n >= 0, digits >= 1
  claim if n < pow10(digits) { signed_decimal(n).size <= digits }
  decreases digits

  if digits > 1 { few_digits(n / 10, digits - 1) }
}

proof fn joined_size(lines: [Text]) { claim lines.join("").size == lines.sum(line => line.size) }

spec fn is_line(text: [u8]) -> Bool {
  text.size > 0 and every i, byte in text { (byte == '\n') == (i == text.size - 1) }
}

proof fn rows_read_back(first: [u8], notes: [Text], rows: [Text]) {
  require is_line(first), not first.starts_with("row ")
  require every note in notes { is_line(note) and not note.starts_with("row ") }
  require every row in rows { is_line(row) and row.starts_with("row ") }
  claim every note in notes { lines_in(first + notes.join("") + rows.join("")).has(note) }
  claim row_lines(first + notes.join("") + rows.join("")) == rows.map(line => line.bytes)

  lines_read_back(first, notes)
  lines_read_back(first + notes.join(""), rows)
  spec head = [first] + notes.map(line => line.bytes)
  spec tail = rows.map(line => line.bytes)
  prove lines_in(first + notes.join("") + rows.join("")) == head + tail
  prove head.filter(line => line.starts_with("row ")).is_empty()
  prove tail.filter(line => line.starts_with("row ")) == tail
}

// Lines that were written after some others are read back as they were.
proof fn lines_read_back(start: [u8], lines: [Text]) {
  require start.ends_with("\n"), every line in lines { is_line(line) }
  claim (start + lines.join("")).ends_with("\n")
  claim lines_in(start + lines.join("")) == lines_in(start) + lines.map(line => line.bytes)
  decreases lines.size

  last = lines.last() else return
  earlier = lines[..lines.size - 1]
  lines_read_back(start, earlier)
  line_reads_back(start + earlier.join(""), last)
}

proof fn line_reads_back(start: [u8], line: [u8]) {
  require start.is_empty() or start.ends_with("\n"), is_line(line)
  claim lines_in(start + line) == lines_in(start) + [line]
  decreases start.size

  if start.find('\n') is some(end) { line_reads_back(start[end + 1..], line) }
}

// Only a tag or a color can be alike.
spec fn fields_that_may_be(fit: Fit) -> [[u8]] {
  claim result.sum(name => name.size + 1) <= if fit is :alike { 35 } else { 185 }

  if fit is :alike { return ["tag", "tag-color", "other-tag", "color"] }
  ["tag", "tag-color", "other-tag", "color", "species", "sex"]
    + Marking.all.map(which => which.field.bytes)
}

// Some of the names, once each, take no more room than all of them.
proof fn some_names_take_less_room(fields: [Str], names: [[u8]]) {
  require fields.all_distinct(field => field.bytes), every field in fields { names.has(field) }
  claim fields.sum(field => field.size + 1) <= names.sum(name => name.size + 1)
  decreases fields.size

  last = fields.last() else return
  at = names.find(last.bytes) else return
  some_names_take_less_room(fields[..fields.size - 1], names.without(at))
}
