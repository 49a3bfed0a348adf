// Helpers for the tests of any module.
import ./request { Request }
import ./roster { Roster }

pub const headings = "owner,tag,species,sex,color,markings\n"

// Reads these rows as if they came after the headings of a file.
pub fn load(rows: [Text]) -> Roster { roster.parse(headings + rows.join("\n")) }

pub fn request_for(fields: Str, id: Str = "1") -> Request {
  request.parse("find {id} {fields}") else panic("it begins with find")
}

// The numbers of the rows that a reply shows, in order.
pub fn rows_in(reply: Str) -> List<Int> {
  reply.lines().filter_map(line => (try line.strip_prefix("row ")).cut(' ').0.to_int())
}
