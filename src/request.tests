import ./helpers { request_for }

// Expects the request to have nothing but that field, which it ignores.
fn expect_ignored(text: Str) {
  parsed = request_for(text)
  expect parsed.all_ignored(is_name_recognized: false) == [text]
  expect Request { ..parsed, ignored: [] } == Request { id: "1" }
}

expect parse("FIND a7 Species=Doe\tsex=F\r\n")
  == Request { id: "a7", clues: [:species(:goat), :sex(:female)], tried: [:species, :sex] }

expect request_for("species=? sex=").clues.is_empty()

expect request_for("species=llama mane=yes").ignored.map(each => copy each.text)
  == ["species=llama", "mane=yes"]

expect request_for("ear-notch=yes horns=N").clues
  == [:marking(:ear_notch, true), :marking(:horns, false)]

expect request_for("tag=[4? tag=b] tag=none").clues
  == [:tag([:character('4'), :hidden, :gap]), :tag([:gap, :character('B')]), :no_tag]

expect request_for("right1=o right3=short").clues
  == [:tag_character(1, '0'), :tag_character(3, none)]

expect request_for("right1=short right2=none").clues == [:no_tag, :no_tag]
expect request_for("right0=1 right21=1 right2=47 right3=*").ignored.size == 4
expect request_for("skip=12").skip == 12

test "a check has been tried once it's answered, even with a question mark" {
  expect request_for("sex=f horns=? right2=7 color=mauve species= tag=4").tried
    == [:sex, :marking(:horns), :tag_character(2)]
  expect request_for("tag=?").tried == next_check.tag_checks(20)
}

test "seeing no tag answers every check of one, unless a character of it has been read" {
  no_tag = each("tag=none", "right2=none", "right1=short", "tag-color=none")
  expect request_for(no_tag).clues == [:no_tag]
  every_check = Set.of(next_check.tag_checks(20) + [:tag_color, :other_tag])
  expect Set.of(request_for("{no_tag} {each("", "other-tag=4")}").tried) == every_check

  tried = request_for("{no_tag} {each("tag=4", "right3=4")}").tried
  expect tried.has(:tag_color) == (no_tag == "tag-color=none")
  expect not tried.has(:other_tag)
}

test "reading the other tag says nothing of the one in hand" {
  expect request_for("tag=? other-tag=4").tried == [Check.other_tag] + next_check.tag_checks(20)
  expect request_for("tag=none right3=short other-tag=4").clues[..] is [:no_tag, :other_tag(_)]
}

expect request_for("other-tag=[4?").clues == [:other_tag([:character('4'), :hidden, :gap])]
expect request_for("other-tag=4 other-tag=7") fails Refusal { problem: :repeated_field, .. }

test "having no other tag only answers that check" {
  expect request_for("other-tag={each("none", "no", "?")}")
    == Request { id: "1", tried: [:other_tag] }
}

test "what isn't a reading of one tag isn't a reading of the other" {
  field = "other-tag={each("Metal-2260", "ca", "[??]", "[muddy]")}"
  expect_ignored(field)
}

expect request_for("Tag-Color=Metal").clues == [:tag_color(:metal)]

test "a tag's color is just one of the ten" {
  field = "tag-color={each("teal", "tan", "red/white", "dark-red", "yel", "red417", "no")}"
  expect_ignored(field)
}

test "once a character is read, no place counts as tried unless it was answered" {
  (read_it, read_at) = each(("tag=4", 0), ("tag=[4?7]", 0), ("right2=7", 2))
  for (other, other_at) in [
    ("tag=?", 0),
    ("tag=unknown", 0),
    ("tag=none", 0),
    ("tag=no", 0),
    ("right1=short", 1),
    ("right1=none", 1),
    ("right3=short", 3),
    ("right3=none", 3),
    ("right3=?", 3),
  ] {
    for fields in ["{read_it} {other}", "{other} {read_it}"] {
      tried = request_for(fields).tried
      for place in 1..=20 {
        is_answered = place == read_at or place == other_at
        expect (fields, place, tried.has(:tag_character(place))) == (fields, place, is_answered)
      }
    }
  }
}

test "each check can be answered by the field that it names" (asked: Check) {
  expect request_for("{asked.field()}=?").tried == [asked]
}

test "what the volunteer couldn't tell is no clue" (asked: Check) {
  for name in [asked.field(), "tag"] {
    for value in ["?", "unknown", ""] {
      parsed = request_for("{name}={value}")
      expect parsed.clues.is_empty() and parsed.ignored.is_empty()
    }
  }
}

test "an answer that isn't understood is no clue, and its check can still be asked" (asked: Check) {
  for field in ["{asked.field()}=maybe", "tag=maybe"] { expect_ignored(field) }
}

test "a tag of letters alone is ignored, whichever they are" {
  letters = "abcdefghijklmnopqrstuvwxyzOI-#".char_list()
  var values: List<Text> = [""]
  for _ in 0..3 {
    values = values.flat_map(start => letters.map(letter => "{start}{letter}"))
    for value in values.filter(each => each.lower_ascii() != "no") { expect_ignored("tag={value}") }
  }
}

test "a few letters are a reading if they come with a digit, mud or an edge" {
  value = each("_0", "7_", "_?", "?_", "_*", "*_", "[_", "_]").replace("_", each("o", "no", "tan"))
  parsed = request_for("tag={value}")
  expect parsed.clues[..] is [:tag(_)] and parsed.ignored.is_empty()
}

test "a name is no clue, and answers no check" {
  parsed = request_for("Owner=ANA-Ruiz")
  expect parsed.owner?.name == owner.parse_name("ana ruiz")
  expect Request { ..parsed, owner: none } == Request { id: "1" }
}

test "a name is read and reported as if its invisible characters weren't there" {
  value = each("Ruiz", "-", "?", "unknown", "")
  unseen = each("\u{200b}", "\u{200e}", "\u{202e}")
  expect request_for("Owner={unseen}{value}{unseen}") == request_for("Owner={value}")
}

test "a control character is refused in a name, and a direction mark anywhere else" {
  field = each("owner=ruiz\u{1b}", "color=red\u{200e}", "\u{200e}owner=ruiz")
  expect request_for(field) fails Refusal { problem: :bad_field, .. }
}

test "a volunteer who doesn't know the owner gives none" {
  expect request_for("owner={each("?", "Unknown", "")}") == Request { id: "1" }
}

expect request_for("tag=no") == request_for("tag=none")

expect parse("find") fails Refusal { id: none, problem: :bad_id }
expect parse("find sex=f") fails Refusal { id: none, problem: :bad_id }
expect parse("find {"1".repeat(17)}") fails Refusal { id: none, problem: :bad_id }
expect request_for("goat") fails Refusal { problem: :bad_field, .. }
expect request_for("sex=\u{1b}") fails Refusal { problem: :bad_field, .. }
expect request_for("sex=f SEX=m") fails Refusal { problem: :repeated_field, .. }
expect request_for("skip=-1") fails Refusal { problem: :bad_skip, .. }
expect request_for("skip={"9".repeat(30)}") fails Refusal { problem: :bad_skip, .. }

test "a request of 512 bytes is the longest" {
  expect parse("find 1".pad_end(512)) == Request { id: "1" }
  expect parse("find 1".pad_end(513)) fails Refusal { problem: :too_long, .. }
}

test "other datagrams aren't requests" {
  expect parse(each("", "finder 1", "error 1 find", "GET / HTTP/1.1")) is none
}
