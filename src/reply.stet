// Writes the datagram that answers a request.
import ./animal { Animal, Fit }
import ./candidate { Candidate }
import ./clue { Clue }
import ./lookup { Verdict }
import ./marking { Marking }
import ./next_check { Check }
import ./one_line
import ./owner { Name }
import ./request { Id, Refusal, Request }

part proofs/reply

// A datagram of this size crosses Wi-Fi or a VPN in one piece.
pub const max_size = 1200
const room_for_first_line = 80
const max_ignored_size = 100
const max_row_size = 800  // The longest notes leave at least this much room.

type Reply {
  id: Id,
  verdict: Verdict,
  notes: List<Text>,  // the lines that come before the candidates
  shown: List<Text>,  // a line for each candidate that there's room for
  omitted: Size,
}
  claim every note in @notes { is_line(note) and not note.starts_with("row ") }
  claim every line in @shown { is_line(line) and line.starts_with("row ") }

// A reply's lines as a handheld reads them, each with its ending.
spec fn lines_in(text: [u8]) -> [[u8]] {
  decreases text.size

  end = text.find('\n') else return if text.is_empty() { [] } else { [text] }
  [text[..end + 1]] + lines_in(text[end + 1..])
}

spec fn row_lines(text: [u8]) -> [[u8]] { lines_in(text).filter(line => line.starts_with("row ")) }

spec fn first_line(verdict: Verdict, id: Id, fit: Int, shown: Int) -> [u8] {
  "{verdict.name} {id} fit={fit} shown={shown} omitted={fit - shown}\n"
}

spec fn shows(line: [u8], animal: Animal) -> Bool {
  line.starts_with("row {animal.row} | {animal.description}")
}

// Whether the lines show the candidates that come after the first `skip`, in order and with no
// gaps. There's at least one line unless no candidate is left.
spec fn is_page(lines: [[u8]], candidates: [Candidate], skip: Int) -> Bool {
  if not (0 <= skip < candidates.size) { return lines.is_empty() }
  1 <= lines.size <= candidates.size - skip
    and every i, line in lines { shows(line, candidates[skip + i].animal) }
}

spec fn asks_for(line: [u8], chosen: Check?) -> Bool {
  best = chosen else return line.starts_with("next none ")
  line.starts_with("next {best.field()} ")
}

spec fn is_named(animal: Animal, name: Name) -> Bool {
  animal.owner is some(listed) and every word in name.words() { listed.words().has(word) }
}

pub fn answer(animals: [Animal], is_current: Bool, request: Request) -> Text {
  claim result.size <= 1200

  // The first line has the lookup's verdict, and counts the animals that fit, the rows that follow
  // and the rest.
  spec name = request.recognized_name(animals)
  spec finding = lookup.find(animals, is_current, request.clues, request.ignored_of_tags(), name)
  spec fit = animals.count(animal => animal.fits(request.clues) and animal.may_belong_to(name))
  claim result.starts_with(first_line(finding.verdict, request.id, fit, row_lines(result).size))

  // Nobody reads "certain" while anyone's other animal fits, or may have been listed since.
  claim if result.starts_with("certain") {
    is_current and fit == 1 and animals.count(animal => animal.fits(request.clues)) == 1
  }

  // Nor while a tag's digits are ignored, or of an untagged row while any `tag` field is.
  claim if result.starts_with("certain") {
    every field in request.ignored {
      not field.has_tag_digits()
        and if field.topic is :tag { finding.candidates[0].animal.tag != :untagged }
    }
  }

  // The rows go on from `skip`, and there's always room for the next one.
  claim is_page(row_lines(result), finding.candidates, request.skip)

  // Nobody who gave a name that's recognized is shown a row that's listed under someone else.
  claim if request.owner is some(given) and animals.any(animal => is_named(animal, given.name)) {
    every each in finding.candidates {
      each.animal.owner is none or is_named(each.animal, given.name)
    }
  }

  // But no row is left out for naming nobody, or for a name that wasn't given or recognized.
  claim every animal in animals {
    animal.may_belong_to(name)
      == (animal.owner is none or match request.owner {
        some(given) =>
          is_named(animal, given.name) or not animals.any(other => is_named(other, given.name))
        none => true
      })
  }

  // The check that's asked for is the one chosen for all the candidates, shown or not.
  claim if fit > 1 {
    any line in lines_in(result) {
      asks_for(line, next_check.choose(finding.candidates, request.tried))
    }
  }

  compose(animals, is_current, request).text()
}

fn compose(animals: [Animal], is_current: Bool, request: Request) -> Reply {
  spec found = lookup.find(
    animals,
    is_current,
    request.clues,
    request.ignored_of_tags(),
    request.recognized_name(animals),
  )

  // Every candidate is either shown or counted as left out.
  claim result.shown.size + result.omitted == found.candidates.size

  // Showing just one of several candidates doesn't make it certain.
  claim if result.verdict is :certain {
    is_current and animals.count(animal => animal.fits(request.clues)) == 1
  }

  claim result.notes.join("").size + result.shown.join("").size <= max_size - room_for_first_line
  claim result.shown.size < 1000

  claim result.id == request.id and result.verdict == found.verdict
  claim is_page(result.shown.map(line => line.bytes), found.candidates, request.skip)
  claim if found.candidates.size > 1 {
    result.notes.last() is some(note)
      and asks_for(note, next_check.choose(found.candidates, request.tried))
  }

  name = request.recognized_name(animals)
  finding = lookup.find(animals, is_current, request.clues, request.ignored_of_tags(), name)
  var notes = List<Text>()
  if not is_current {
    notes.push("stale The lists have changes that aren't loaded yet.\n")
  }

  ignored = request.all_ignored(is_name_recognized: name is not none)
  if not ignored.is_empty() {
    prove not ignored.join(" ").has('\n')
    notes.push("ignored {one_line.shorten(ignored.join(" "), max_ignored_size)}\n")
  }

  // This goes by all the candidates, and not just those that are shown.
  if finding.candidates.size > 1 { notes.push(next_line(finding.candidates, request)) }

  proof joined_size(notes)
  room = max_size - room_for_first_line - notes.sum(note => note.size)
  shown = candidate_lines(finding.candidates, request, room)
  proof joined_size(shown)
  omitted = finding.candidates.size - shown.size
  Reply { id: request.id, verdict: finding.verdict, notes, shown, omitted }
}

fn next_line(candidates: [Candidate], request: Request) -> Text {
  claim result.size <= 155 and is_line(result) and result.starts_with("next ")
  claim asks_for(result, next_check.choose(candidates, request.tried))

  best = next_check.choose(candidates, request.tried)
    else return "next none Nothing else in the lists tells them apart.\n"
  "next {best.field()} {best.question()}\n"
}

// Stops at the first line that's too long, so that a request with `skip` can go on from there.
fn candidate_lines(candidates: [Candidate], request: Request, room: Int) -> List<Text> {
  proved require room >= max_row_size
  claim is_page(result.map(line => line.bytes), candidates, request.skip)
  claim result.size <= candidates.size
  claim every line in result { is_line(line) and line.starts_with("row ") }
  claim 2 * result.size <= result.sum(line => line.size) <= room

  var lines = List<Text>(), used = 0
  for position, candidate in candidates {
    invariant lines.size == max(position - request.skip, 0)

    if position < request.skip { continue }
    line = candidate_line(candidate, request.clues)
    used += line.size
    if used > room { break }
    lines.push(line)
  }

  lines
}

// Ends with the fields that fit less than exactly, so that the volunteer can judge the match.
fn candidate_line(candidate: Candidate, clues: [Clue]) -> Text {
  claim is_line(result) and result.starts_with("row ")
  claim shows(result, candidate.animal) and result.size <= max_row_size

  remarks = remark(:alike, candidate, clues) + remark(:unknown, candidate, clues)
  "row {candidate.animal.row} | {candidate.animal.description}{remarks}\n"
}

// Names the fields that have this fit, if there are any.
fn remark(fit: Fit, candidate: Candidate, clues: [Clue]) -> Text {
  claim not result.has('\n')
  claim result.size <= if fit is :alike { 50 } else { 200 }

  var fields = List<Str>()
  for clue in clues {
    invariant every field in fields { not field.has('\n') and fields_that_may_be(fit).has(field) }

    if candidate.animal.fit(candidate.best, clue) == fit { fields.push_unique(clue.field()) }
  }

  proof some_names_take_less_room(fields, fields_that_may_be(fit))
  if fields.is_empty() { "" } else { " | {fit.name}={fields.join(",")}" }
}

fn Reply.text(self) -> Text {
  claim result.starts_with(first_line(@verdict, @id, @shown.size + @omitted, @shown.size))
  claim every note in @notes { lines_in(result).has(note) }
  claim row_lines(result) == @shown.map(line => line.bytes)
  claim if @shown.size < 1000 and @shown.size + @omitted <= Size.max_items() {
    result.size <= room_for_first_line + @notes.join("").size + @shown.join("").size
  }

  proof few_digits(@shown.size, 3)
  proof few_digits(@omitted, 15)
  proof few_digits(@shown.size + @omitted, 15)
  counts = "fit={@shown.size + @omitted} shown={@shown.size} omitted={@omitted}"
  first = "{@verdict.name} {@id} {counts}\n"
  proof rows_read_back(first, @notes, @shown)
  first + @notes.join("") + @shown.join("")
}

pub fn refuse(refusal: Refusal) -> Text {
  claim result.size <= 1200
  claim result.starts_with("error ")

  id: Str = refusal.id else "-"
  "error {id} {refusal.problem.message}\n"
}

spec fn rows_of(pages: [Text]) -> [[u8]] { pages.flat_map(page => row_lines(page)) }

// A handheld that keeps asking, and skips as many rows as it has been shown, is shown each
// candidate once and in order. That's if the lists don't change meanwhile.
pub proof fn paging_reaches_each_candidate_once(
  animals: [Animal],
  is_current: Bool,
  clues: [Clue],
  name: Name?,
  requests: [Request],
  pages: [Text],
) {
  require requests.size >= pages.size
  require every i, page in pages {
    requests[i].clues == clues
      and identical(requests[i].recognized_name(animals), name)
      and requests[i].skip == rows_of(pages[..i]).size
      and answer(animals, is_current, requests[i]) returns _
      and page == answer(animals, is_current, requests[i])
  }

  // Ignored fields change only the verdict, so each request may have its own, and the candidates
  // are the same as with none.
  spec candidates = lookup.find(animals, is_current, clues, lookup.Ignored {}, name).candidates
  claim min(pages.size, candidates.size) <= rows_of(pages).size <= candidates.size
  claim every i, line in rows_of(pages) { shows(line, candidates[i].animal) }

  decreases pages.size

  last = pages.last() else return
  earlier = pages[..pages.size - 1]
  paging_reaches_each_candidate_once(animals, is_current, clues, name, requests, earlier)
  prove is_page(row_lines(last), candidates, rows_of(earlier).size)
}
