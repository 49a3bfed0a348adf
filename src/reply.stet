// Writes the datagram that answers a request.
import ./animal { Animal }
import ./lookup
import ./request { Refusal, Request }

pub fn answer(animals: [Animal], request: Request) -> Text {
  finding = lookup.find(animals, request.clues)
  var text = "{finding.verdict.name} {request.id} fit={finding.candidates.size}\n"
  if not request.ignored.is_empty() { text.add("ignored {request.ignored.join(" ")}\n") }
  for animal in finding.candidates { text.add("row {animal.row} | {animal.description}\n") }

  text
}

pub fn refuse(refusal: Refusal) -> Text {
  id: Str = refusal.id else "-"
  "error {id} {refusal.problem.message}\n"
}
