// Helpers for the tests of any module.
import ./reply
import ./request { Request }
import ./roster { Roster }

pub const headings = "owner,tag,species,sex,color,markings\n"
pub const tag_colors = "white yellow orange red pink purple blue green black metal"

// Reads these rows as if they came after the headings of a file.
pub fn load(rows: [Text]) -> Roster { roster.parse(headings + rows.join("\n")) }

pub fn request_for(fields: Str, id: Str = "1") -> Request {
  request.parse("find {id} {fields}") else panic("it begins with find")
}

// What the server would send, which is empty if it wouldn't reply.
pub fn reply_to(listed: Roster, datagram: [u8]) -> Text {
  asked = request.parse(datagram) catch refusal { return reply.refuse(refusal) }
  reply.answer(listed.animals, is_current: true, asked else return "")
}

// The numbers of the rows that a reply shows, in order.
pub fn rows_in(text: Str) -> List<Int> {
  text.lines().filter_map(line => (try line.strip_prefix("row ")).cut(' ').0.to_int())
}

// Pages through the candidates, and returns their rows.
pub fn all_rows(listed: Roster, fields: Str) -> List<Int> {
  var rows = List<Int>()
  loop {
    shown = rows_in(reply_to(listed, "find 1 {fields} skip={rows.size}"))
    if shown.is_empty() { return rows }
    rows.extend(shown)
  }
}
