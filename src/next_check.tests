import ./helpers { load }
import ./roster

fn everyone(listed: roster.Roster) -> List<Candidate> {
  listed.animals.filter_map(animal => candidate.consider(animal, []))
}

// Each row begins after its owner's name.
fn next_field(rows: [Text], tried: [Check] = []) -> Text? {
  listed = load(rows.map(row => "Ana{row}"))
  choose(everyone(listed), tried)?.field()
}

test "the check that splits the candidates most evenly wins" {
  expect next_field([",,,f,black,", ",,,f,black,", ",,,m,black,", ",,,m,white,"]) == "sex"
  expect next_field([",417,,f,,", ",427,,f,,", ",437,,m,,"]) == "right2"
}

test "of two checks that are as good, the easier wins" {
  expect next_field([",417,,f,,", ",411,,m,,"]) == "sex"
}

test "if two animals differ in everything, each check is asked for in order of ease" {
  markings = "horns white-face black-face belt spots blaze star socks beard docked-tail brand wattles ear-notch"
  listed = load([
    "Ana,red {"1".repeat(20)},goat,f,black,{markings.replace(" ", ";")}",
    "Ben,blue {"2".repeat(20)},sheep,m,white,no {markings.replace(" ", ";no ")}",
  ])
  var tried = List<Check>()
  while choose(everyone(listed), tried) is some(next) { tried.push(next) }

  places = List.filled_by(20, i => "right{i + 1}").join(" ")
  expect tried.map(each => each.field()).join(" ")
    == "species color sex tag-color {markings} {places}"
}

test "colors that people confuse don't tell animals apart" {
  expect next_field([",,,,red,", ",,,,brown,"]) is none
}

test "a marking that one owner mentioned helps, but less than a sure difference" {
  expect next_field([",,,,,blaze", ",,,,,"]) == "blaze"
  expect next_field([",1,,,,blaze", ",7,,,,"]) == "right1"
}

test "a check isn't asked for twice" {
  rows: List<Text> = [",417,,f,,", ",411,,m,,"]
  expect next_field(rows, [:sex]) == "right1"
  expect next_field(rows, [:sex, :tag_character(1)]) is none
}

test "nobody is sent to read a place that no candidate's tag has" {
  expect next_field([",5,,,,", ",,,,,"], [:tag_character(1)]) is none
}

test "the first place is still asked for, to see whether there's a tag at all" {
  expect next_field([",none,,,,", ",,,,,"]) == "right1"
}

test "a row with no tag has no answer for a tag's color, but any color rules it out" {
  listed = load(["Ana,red,,,,", "Ben,none,,,,"])
  expect Check.tag_color.score(everyone(listed)) == 2 + 1
  expect next_field([",none,,,,", ",5,,,,"], [:tag_character(1)]) is none
}

expect choose([], []) is none
expect next_field([",417,cow,f,red,horns"]) is none
