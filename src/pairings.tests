// Compares whole replies with a slow model of how a row's tags are paired, scored and asked about,
// and of whose rows are shown. The model works on text, and uses none of the server's types or
// tables.
import ./helpers { request_for }
import ./reply
import ./roster

// Each has a letter, so no zeros are lost. Of these characters, only 1 and 7 look alike.
table Tag  | color: Str | printed: Str {
  plain_17 | ""         | "k17"
  plain_5  | ""         | "k5"
  red_17   | "red"      | "k17"
  red_57   | "red"      | "k57"
  pink_11  | "pink"     | "k11"
  blue_17  | "blue"     | "k17"
  blue_517 | "blue"     | "k517"
  red      | "red"      | ""
}

type Row = blank | untagged | one(Tag) | two(Tag, Tag)
data Pairing { in_hand: Tag?, other: Tag? }

// A reading is always the end of a tag, as in "17]".
data Field { name: Text, value: Text }

type Fit = same | alike | unknown | differs

fn Row.cell(self) -> Text {
  match self {
    :blank => ""
    :untagged => "none"
    :one(only) => "{only.color} {only.printed}"
    :two(first, second) => "{first.color} {first.printed}; {second.printed} {second.color}"
  }
}

fn Row.pairings(self) -> List<Pairing> {
  match self {
    :blank | :untagged => [Pairing { in_hand: none, other: none }]
    :one(only) => [Pairing { in_hand: only, other: none }]
    :two(a, b) => [Pairing { in_hand: a, other: b }, Pairing { in_hand: b, other: a }]
  }
}

// What's listed for a field. For a reading, that's the whole tag.
fn Pairing.listed(self, name: Str) -> Text? {
  tag = try if name == "other-tag" { @other } else { @in_hand }
  text = if name == "tag-color" { tag.color } else { tag.printed }
  if text.is_empty() { return none }
  place = name.trim_prefix("right").to_int() else return text
  if place > text.size { "short" } else { "{Char(text[text.size - place])}" }
}

fn Field.seen(self) -> Str { @value.trim_suffix("]") }
fn Field.is_reading(self) -> Bool { @value.ends_with("]") }
fn Field.has_characters(self) -> Bool { @name != "tag-color" and @value != "short" }

fn blur(text: Str) -> Text { text.replace("7", "1").replace("pink", "red") }

fn Row.fit(self, pairing: Pairing, field: Field) -> Fit {
  if self is :untagged {
    return if field.value == "short" { :same } else { :differs }
  }

  whole = pairing.listed(field.name) else return :unknown
  listed = if field.is_reading() { whole.last_bytes(field.seen().size) } else { whole[..] }
  if listed == field.seen() { return :same }
  if field.name.starts_with("right") { return :differs }  // It was read for sure.
  if blur(listed) == blur(field.seen()) { :alike } else { :differs }
}

fn Row.fitting(self, fields: [Field]) -> List<Pairing> {
  @pairings().filter(pairing => fields.all(field => @fit(pairing, field) is not :differs))
}

fn Row.points(self, pairing: Pairing, fields: [Field]) -> Int {
  fields.sum(field => {
    weight = if field.is_reading() { field.seen().size } else { 1 }
    match @fit(pairing, field) {
      :same => 2 * weight
      :alike => weight
      :unknown | :differs => 0
    }
  })
}

fn Row.best(self, fields: [Field]) -> Pairing {
  @fitting(fields).sorted_by(pairing => -@points(pairing, fields))[0]
}

fn Row.is_confirmed(self, fields: [Field]) -> Bool {
  readings = fields.filter(field => field.has_characters())
  if readings.is_empty() {
    return self is not :untagged and @points(@best(fields), fields) > 0
  }

  for pairing in @fitting(fields) {
    for field in readings {
      whole = pairing.listed(field.name) else continue
      for at, character in whole.last_bytes(field.seen().size).bytes {
        if character == field.seen()[at] { return true }
      }
    }
  }

  false
}

// With no tag, the answer for any place is `none`, which rules nothing out.
fn Row.has_answer(self, name: Str, fields: [Field]) -> Bool {
  if self is :untagged { name != "tag-color" } else { @best(fields).listed(name) is not none }
}

fn score(name: Str, rows: [Row], fields: [Field]) -> Int {
  rows.sum(penned => {
    if not penned.has_answer(name, fields) {
      return rows.count(row => row.has_answer(name, fields))
    }

    value = penned.best(fields).listed(name) else return 0
    2 * rows.count(row => row.fitting(fields + [Field { name, value }]).is_empty())
  })
}

fn next_field(rows: [Row], fields: [Field]) -> Text {
  longest = rows.map(row => row.best(fields).listed("tag")?.size else 1).max() else 1
  names = [Text("tag-color")] + List.filled_by(longest, i => "right{i + 1}")
  open = names.filter(name => not fields.any(field => field.name == name))
  if open.sorted_by(name => -score(name, rows, fields)).first() is some(best)
      and score(best, rows, fields) > 0 {
    return best
  }

  is_answered = fields.any(field => field.name == "other-tag")
  if not is_answered and rows.any(row => row is :two(_, _)) { "other-tag" } else { "none" }
}

fn Row.remark(self, fit: Fit, fields: [Field]) -> Text {
  var names = List<Str>()
  for field in fields {
    if @fit(@best(fields), field) != fit { continue }
    names.push_unique(if field.name.starts_with("right") { "tag" } else { field.name })
  }

  if names.is_empty() { "" } else { " | {fit.name}={names.join(",")}" }
}

// `answers_to` has those of `names_given` that match the cell.
table Owner | cell: Str         | answers_to: Str {
  ana       | "Ana Ruiz"        | "ruiz Ruiz,ANA"
  dairy     | "Ruiz-Tran Dairy" | "ruiz tran"
  ben       | "Ben Tran"        | "tran"
  blank     | ""                | ""
  unknown   | "Unknown"         | ""
}

const names_given: List<Text> = ["ruiz", "Ruiz,ANA", "tran", "rui", "ana-tran"]

// Each row has a species, since one that's wholly blank isn't an animal.
fn load(rows: [Row], owners: [Owner]) -> roster.Roster {
  helpers.load(List.filled_by(rows.size, at => "{owners[at].cell},{rows[at].cell()},goat,,,"))
}

fn expect_agreement(rows: [Row], owners: [Owner], listed: roster.Roster, all_fields: [Field]) {
  fields = all_fields.filter(field => field.name != "owner")
  name = all_fields.first_where(field => field.name == "owner")?.value
  matches = owners.map(owner => name is some(given) and owner.answers_to.words().has(given))
  is_recognized = matches.has(true)

  sent = all_fields.map(field => "{field.name}={field.value}").join(" ")
  text = reply.answer(listed.animals, is_current: true, request_for(sent))

  order = List
    .filled_by(rows.size, at => at)
    .filter(at => not is_recognized or matches[at] or owners[at] is :blank | :unknown)
    .filter(at => not rows[at].fitting(fields).is_empty())
    .sorted_by(at => -rows[at].points(rows[at].best(fields), fields))
  candidates = order.map(at => rows[at])
  is_alone = rows.count(row => not row.fitting(fields).is_empty()) == 1
  verdict = match candidates[..] {
    [] => "unlisted"
    [only] if is_alone and only.is_confirmed(fields) => "certain"
    else => "possible"
  }

  var lines = text.lines()
  if name is some(given) and not is_recognized {
    expect (sent, lines.remove(1)) == (sent, "ignored owner={given}")
  }

  expect (sent, lines.size) == (sent, order.size + if order.size > 1 { 2 } else { 1 })
  expect (sent, lines[0]) == (sent, "{verdict} 1 fit={order.size} shown={order.size} omitted=0")
  if order.size > 1 {
    expect (sent, lines[1].words().list()[1]) == (sent, next_field(candidates, fields))
  }

  for rank, line in lines.last_items(order.size) {
    remarks = candidates[rank].remark(:alike, fields) + candidates[rank].remark(:unknown, fields)
    is_right = line.starts_with("row {order[rank] + 2} ") and line.ends_with("?{remarks}")
    expect (sent, line, is_right) == (sent, line, true)
  }
}

// Each of the requests as it is, and with each value of one more field.
fn with_field(requests: [List<Field>], name: Str, values: [Str]) -> List<List<Field>> {
  requests + requests.flat_map(fields => values.map(value => fields + [Field { name, value }]))
}

test "every reply about tags and their colors agrees with the model" (
  rows: [Row; 4],
  both: (Tag, Tag),
) {
  herd = rows[..] + [Row.two(both.0, both.1)]
  owners = herd.map(_ => Owner.ana)
  listed = load(herd, owners)

  var requests = with_field([[]], "tag", ["7]", "11]", "57]"])
  requests = with_field(requests, "tag-color", ["red", "blue"])
  requests = with_field(requests, "right3", ["k", "short"])
  requests = with_field(requests, "other-tag", ["1]", "57]"])
  for fields in requests { expect_agreement(herd, owners, listed, fields) }
}

test "every reply about one owner's animals agrees with the model" (
  rows: [Row; 5],
  owners: [Owner; 5],
) {
  listed = load(rows, owners)

  var requests = with_field([[]], "tag", ["7]", "57]"])
  requests = with_field(requests, "owner", names_given.map(name => name[..]))
  requests = with_field(requests, "tag-color", ["blue"])
  requests = with_field(requests, "other-tag", ["1]"])
  for fields in requests { expect_agreement(rows, owners, listed, fields) }
}
