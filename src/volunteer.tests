// Plays whole lookups in generated herds, from the CSV file's text to the replies' text. The true
// animals are modeled here, without the server's types or tables.
import ./helpers { all_rows, load, reply_to }
import ./tag { Place }

// There are few of each, so that animals often resemble each other.
table Digit | printed: Str | misread: Str {
  zero      | "0"          | "8"
  one       | "1"          | "7"
  three     | "3"          | "8"
  seven     | "7"          | "1"
  eight     | "8"          | "0"
}

table Coloring | owner_says: Str | volunteer_says: Str {
  dark         | "Black"         | "dark-brown"
  rusty        | "chestnut"      | "red/white"
  sooty        | "cream"         | "grey"
}

table Plastic | owner_says: Str | volunteer_says: Str {
  bright      | "Yellow"        | "yellow"
  faded       | "orange"        | "yellow"
  bleached    | "red"           | "pink"
}

type Mud = clear | misleading | covering | smeared

// What an owner writes of one tag.
type Wording = number | color | color_first | color_last

type Mention = listed_second | listed_first | left_out

data WornTag {
  last_digit: (Digit, Mud),
  other_digits: [(Digit, Mud)?; 3],
  plastic: Plastic,
  wording: Wording,
  loses_zeros: Bool,
}

data Resident {
  in_hand: WornTag,
  other_tag: WornTag?,
  other_tag_is: Mention,
  is_goat: Bool,
  is_female: Bool,
  coloring: Coloring,
  has_horns: Bool,
  is_listed: [Bool; 5],  // whether the owner filled in each cell
}

type Herd = List<Resident> where it.size <= 100

fn WornTag.digits(self) -> List<(Digit, Mud)> {
  @other_digits.filter_map(digit => digit) + [@last_digit]
}

fn WornTag.printed(self) -> Text { @digits().map(((digit, _)) => digit.printed).join("") }

fn WornTag.written(self) -> Text {
  number = if @loses_zeros {
    "{@printed().to_int() else panic("it's all digits")}"
  } else {
    @printed()
  }

  match @wording {
    :number => number
    :color => @plastic.owner_says
    :color_first => "{@plastic.owner_says} {number}"
    :color_last => "{number}-{@plastic.owner_says}"
  }
}

fn Resident.tag_cell(self) -> Text {
  other = @other_tag else return @in_hand.written()

  // A slash would make one tag of these.
  needs_semicolon = (@in_hand.wording, other.wording) is (:number, :color) | (:color, :number)
  match @other_tag_is {
    :listed_second => "{@in_hand.written()}; {other.written()}"
    :listed_first if needs_semicolon => "{other.written()}; {@in_hand.written()}"
    :listed_first => "{other.written()} / {@in_hand.written()}"
    :left_out => @in_hand.written()
  }
}

fn Resident.row(self) -> Text {
  cells: List<Text> = [
    @tag_cell(),
    if @is_goat { "Goat" } else { "lamb" },
    if @is_female { "F" } else { "wether" },
    @coloring.owner_says,
    if @has_horns { "horned" } else { "polled" },
  ]
  "Ana,{List.filled_by(5, i => if @is_listed[i] { cells[i] } else { "" }).join(",")}"
}

fn WornTag.reading(self) -> Text {
  symbols = @digits().map(((digit, mud)) => match mud {
    :clear => digit.printed
    :misleading => digit.misread
    :covering => "?"
    :smeared => "*"
  })

  "[{symbols.join("")}]"
}

fn Resident.read_other_tag(self) -> Text {
  reading = @other_tag?.reading() else return "none"
  if reading.bytes.any(byte => byte.is_digit()) { reading } else { "?" }
}

fn Resident.observe(self, field: Str) -> Text {
  if field.strip_prefix("right")?.to_int() is some(place) {
    tag = @in_hand.printed()
    return if place > tag.size { "short" } else { "{Char(tag[tag.size - place])}" }
  }

  match field {
    "species" => if @is_goat { "goat" } else { "sheep" }
    "sex" => if @is_female { "female" } else { "male" }
    "color" => @coloring.volunteer_says
    "tag-color" => @in_hand.plastic.volunteer_says
    "other-tag" => @read_other_tag()
    "horns" => if @has_horns { "yes" } else { "no" }
    else => panic("no owner listed that")
  }
}

test "a volunteer who makes each check never loses the animal, or is made certain of another" (
  before: Herd,
  penned: Resident,
  after: Herd,
) {
  herd = before + [penned] + after
  listed = load(herd.map(resident => resident.row()))
  var fields = "tag={penned.in_hand.reading()}"
  loop {
    rows = all_rows(listed, fields)
    expect rows.has(before.size + 2)

    text = reply_to(listed, "find 1 {fields}")
    expect text.contains(" fit={rows.size} ")
    if rows.size == 1 { return }
    expect text.starts_with("possible ")

    (_, some(advice)) = text.cut_text("\nnext ") else panic("there's no next line")
    (field, _) = advice.cut(' ')
    if field == "none" { return }
    expect not fields.contains(" {field}=")
    fields.add(" {field}={penned.observe(field)}")
  }
}

test "whichever tag is in hand, all that can be seen of both keeps the animal" (penned: Resident) {
  seen = ["tag-color", "other-tag", "right1", "right2", "right3", "right4", "right5"].map(
    field => "{field}={penned.observe(field)}"
  )
  listed = load([penned.row()])
  expect listed.warnings.is_empty()
  expect reply_to(listed, "find 1 tag={penned.in_hand.reading()} {seen.join(" ")}")
    .contains(" fit=1 ")
}

test "a tag's number and color get the same replies, however an owner joins them" (
  worn: WornTag,
  penned: Resident,
) {
  number = WornTag { ..worn, wording: :number }.written()
  color = worn.plastic.owner_says
  plain = load(["Ana,{color} {number},,,,", penned.row()])
  for joiner in ["", "-", " #", ", ", " ,  ", "/ ", " / ", ",\u{a0}"] {
    for cell in ["{number}{joiner}{color}", "{color}{joiner}{number}"] {
      var listed = load(["Ana,\"{cell}\",,,,", penned.row()])
      listed.animals[0].description = plain.animals[0].description
      for fields in [
        "tag={penned.in_hand.reading()}",
        "tag={worn.reading()} tag-color={worn.plastic.volunteer_says}",
        "tag={worn.reading()} tag-color=green",
        "other-tag={penned.read_other_tag()}",
      ] {
        expect (cell, reply_to(listed, "find 1 {fields}"))
          == (cell, reply_to(plain, "find 1 {fields}"))
      }
    }
  }
}

test "a volunteer who counts just as the question says is made certain of the right tag" {
  printed = each("CA12-0038", "840 003 123", "K#47", "4-7-", "1-2-3")
  at = each(0..printed.size)
  if not printed[at].is_digit() { return }
  listed = load(["Ana,{printed},,,,", "Ben,{printed[..at]}5{printed[at + 1..]},,,,"])
  question = reply_to(listed, "find 1").lines()[1]
  field = question.words().list()[1]
  place = field.trim_prefix("right").to_int() else panic("only the tags differ")

  skips_separators = question.contains("Count only letters and digits.")
  counted =
    printed.bytes.filter(byte => byte.is_letter() or byte.is_digit() or not skips_separators)
  expect reply_to(listed, "find 1 {field}={Char(counted[counted.size - place])}")
    .starts_with("certain 1 fit=1 shown=1 omitted=0\nrow 2 | Ana")
}

test "however a volunteer says that there's no tag, every animal may have lost one" (
  herd: Herd,
  place: Place,
) {
  listed = load(herd.map(resident => resident.row()))
  for no_tag in ["tag=none", "tag=no", "right1=short", "right1=none", "right3=none"] {
    if no_tag.starts_with("right{place}=") { continue }  // A field can't be given twice.
    for answer in ["right{place}=short", "right{place}=none", "right{place}=?"] {
      for fields in ["{no_tag} {answer}", "{answer} {no_tag}"] {
        expect reply_to(listed, "find 1 {fields}").contains(" fit={herd.size} ")
      }
    }
  }
}

test "a row with an unknown tag is certain only until a character is read" (penned: Resident) {
  row = Resident { ..penned, is_listed: [false, true, true, true, true] }.row()
  listed = load([row.replace("Ana,", "Ana,{each("", "unknown", "torn 47", "yellow")}")])
  var observations: List<(Text, Text)> = [("tag", penned.in_hand.reading())]
  for field in ["right1", "right3", "right5"] { observations.push((field, penned.observe(field))) }

  for (field, value) in observations {
    verdict = if value.bytes.any(byte => byte.is_digit()) { "possible" } else { "certain" }
    text = reply_to(listed, "find 1 sex={penned.observe("sex")} {field}={value}")
    expect text.starts_with("{verdict} 1 fit=1 shown=1 omitted=0\n")
  }
}

test "a tag that's all mud is ignored, and the volunteer is still told what to check" {
  listed = load(["Ana,1,,,,", "Ana,7,,,,"])
  expect reply_to(listed, "find 1 tag=[?]").contains(" omitted=0\nignored tag=[?]\nnext right1 ")
}
