import ./helpers { load, reply_to, request_for }

// Returns the verdict, and the candidates' owners in order.
fn look_up(rows: [Text], fields: Str, name: Str = "") -> (Verdict, Text) {
  listed = load(rows)
  asked = request_for(fields)
  finding = find(
    listed.animals,
    is_current: true,
    asked.clues,
    asked.ignored_of_tags(),
    owner.parse_name(name),
  )
  (
    finding.verdict,
    finding.candidates.map(each => copy each.animal.description.cut(' ').0).join(" "),
  )
}

test "what's the same comes before what's alike, and then what's unknown" {
  expect look_up(["A,,,,,", "B,41,,,,", "C,47,,,,", "D,52,,,,"], "tag=47") == (:possible, "C B A")
}

test "a tag's digits outweigh a color" {
  expect look_up(["A,411,,,red,", "B,417,,,brown,"], "tag=417 color=red") == (:possible, "B A")
}

test "candidates that are equally likely keep the list's order" {
  expect look_up(["B,,goat,,,", "A,,goat,,,", "C,,goat,,,"], "species=goat") == (:possible, "B A C")
}

test "a character that was read clean tells look-alikes apart" {
  expect look_up(["A,411,,,,", "B,417,,,,"], "tag=417 right1=1") == (:certain, "A")
}

test "a clean tag may be shorter than another, or show a zero that the list lost" {
  rows: List<Text> = ["A,47,,,,", "B,847,,,,"]
  expect look_up(rows, "tag=47 right3={each("short", "0")}") == (:certain, "A")
  expect look_up(rows, "tag=47 right3=8") == (:certain, "B")
}

test "a true answer for any place keeps the animal, however many zeros the list lost" {
  (printed, listed) = each(
    ("0047", "47"),
    ("0047", "047"),
    ("0047", "0047"),
    ("000", "0"),
    ("00000000000000000009", "9"),
    ("98765432109876543210", "98765432109876543210"),
    ("OR12I0056", "or12-i0056"),
  )
  answers = List.filled_by(20, i => {
    answer = if i < printed.size {
      printed[printed.size - i - 1..printed.size - i]
    } else {
      "short"
    }

    "right{i + 1}={answer}"
  })

  for i, answer in answers {
    is_lost_zero = listed.replace("-", "").size <= i < printed.size
    verdict: Verdict = if is_lost_zero { :possible } else { :certain }
    expect look_up(["A,{listed},,,,"], answer) == (verdict, "A")
  }

  expect look_up(["A,{listed},,,,"], answers.join(" ")) == (:certain, "A")
}

test "only a number can have lost a zero, and an animal that's listed with no tag has none" {
  expect look_up(["A,K7,,,,", "B,none,,,,", "C,47,,,,"], "right3=0") == (:possible, "C")
}

test "a tag that two owners use isn't certain" {
  expect look_up(["A,25,,,,", "B,25,,,,"], "tag=[25]") == (:possible, "A B")
}

test "an animal whose tag isn't listed keeps an exact match from being certain" {
  expect look_up(["A,25,goat,,,", "B,,goat,,,"], "tag=[25] species=goat") == (:possible, "A B")
}

test "the only candidate is certain once something agrees with its row" {
  rows: List<Text> = ["A,25,cow,,,", "B,,goat,,,"]
  expect look_up(rows, "tag=[999]") == (:possible, "B")
  expect look_up(rows[1..], "sex=f") == (:possible, "B")
  expect look_up(rows, "species=goat") == (:certain, "B")
}

test "once a character is read, the only candidate is certain only if its tag is listed" {
  rows: List<Text> = ["A,25,cow,,,", "B,,goat,,,"]
  expect look_up(rows, "tag=[999] species=goat") == (:possible, "B")
  expect look_up(rows, "tag=none tag=[999] species=goat") == (:possible, "B")
  expect look_up(rows, "tag=[25] species=cow") == (:certain, "A")
}

test "a name leaves that owner's animals and those that could be anyone's, in their usual order" {
  rows: List<Text> = ["A,41,,,,", "B,47,,,,", ",47,,,,", "A,47,,,,", "A,52,,,,", "A,,,,,"]
  expect look_up(rows, "tag=47", name: "a") == (:possible, "? A A A")
  expect look_up(rows, "tag=47", name: "b") == (:possible, "B ?")
  expect look_up(rows[..2], "tag=[52]", name: "b") == (:unlisted, "")
}

test "an owner's only candidate isn't certain while someone else's animal fits" {
  rows: List<Text> = ["A,25,goat,,,", "B,25,sheep,,,"]
  expect look_up(rows, "tag=[25]", name: "a") == (:possible, "A")
  expect look_up(rows, "tag=[25] species=goat", name: "a") == (:certain, "A")
  expect look_up(rows, "tag=[25] species=sheep", name: "a") == (:unlisted, "")
}

// Tries every way to lay a whole reading over a tag, on which _ is a zero that may have been lost.
// With `must_share`, some character has to fall on the very same one.
fn can_lie_on(reading: Str, worn: Str, must_share: Bool) -> Bool {
  if worn.get(0) is some('_' | '-') and can_lie_on(reading, worn[1..], must_share) { return true }
  seen = reading.get(0) else return worn.is_empty() and not must_share
  may_use_nothing = seen == '*' or (seen == '?' and worn.starts_with("-"))
  if may_use_nothing and can_lie_on(reading[1..], worn, must_share) { return true }

  printed = worn.get(0) else return false
  match (seen, printed) {
    ('*', _) => can_lie_on(reading, worn[1..], must_share)
    ('?', _) | ('0', '6' | '_') | ('5', '6') | ('6', '0' | '5' | '_') =>
      can_lie_on(reading[1..], worn[1..], must_share)
    else => seen == printed and can_lie_on(reading[1..], worn[1..], must_share: false)
  }
}

test "a reading is certain just if some way that it fits puts a character on the very same one" {
  listed = each("0", "52", "56", "065", "5-6", "K5", "6K0")
  worn = if listed.has('K') { listed } else { "____{listed}" }
  var readings: List<Text> = [""]
  for _ in 0..4 {
    readings = readings.flat_map(start => "0256?*".char_list().map(symbol => "{start}{symbol}"))
    for reading in readings.filter(each => each.bytes.any(byte => byte.is_digit())) {
      expected: Verdict = if can_lie_on(reading, worn, must_share: true) {
        :certain
      } else if can_lie_on(reading, worn, must_share: false) {
        :possible
      } else {
        :unlisted
      }

      expect (reading, look_up(["A,{listed},goat,,,"], "tag=[{reading}] species=goat").0)
        == (reading, expected)
    }
  }
}

expect look_up([], "") == (:unlisted, "")

table Typed | text: Str {
  digit     | "9"
  zero      | "0"
  letter    | "O"
  color     | "Yellow"
  mud       | "?"
  dash      | "-"
  dot       | "."
  edge      | "["
  equals    | "="
}

type Value = List<Typed> where 1 <= it.size <= 4

test "an ignored field changes only the verdict, and only if it may show another tag" (
  typed: Value,
) {
  value = typed.map(each => each.text).join("")
  has_digit = typed.any(each => each is :digit | :zero)
  readings = "tag TAG other-tag Other-Tag right1 RIGHT20 right0 right21 right{"9".repeat(30)}"
  for cell in ["52", "52; 63", "", "none"] {
    listed = load(["Ana,{cell},goat,,,"])
    plain = reply_to(listed, "find 1 species=goat").lines()
    expect plain[0].starts_with("certain ")
    for name in "{readings} color tag-color tags upright1 right1x owner".words() {
      field = "{name}={value}"
      if not reply_to(listed, "find 1 {field}").contains("\nignored {field}\n") { continue }
      may_be_another =
        (has_digit and readings.words().has(name)) or (cell == "none" and name is "tag" | "TAG")
      verdict = if may_be_another { "possible" } else { "certain" }

      // The second of these pushes the field off the `ignored` line.
      for others in ["species=goat", "species=goat x={"y".repeat(100)}"] {
        lines = reply_to(listed, "find 1 {others} {field}").lines()
        expect (cell, field, lines[0], lines[2..])
          == (cell, field, plain[0].replace("certain", verdict), plain[1..])
      }
    }
  }
}
