// Plays whole lookups in generated herds, from the CSV file's text to the replies' text. The true
// animals are modeled here, without the server's types or tables.
import unicode
import ./helpers { headings, rows_in }
import ./reply
import ./request
import ./roster
import ./tag { Place }

// There are few of each, so that animals often resemble each other.
table Digit | printed: Str | misread: Str {
  zero      | "0"          | "8"
  one       | "1"          | "7"
  three     | "3"          | "8"
  seven     | "7"          | "1"
  eight     | "8"          | "0"
}

table Shade | owner_says: Str | volunteer_says: Str {
  dark      | "Black"         | "dark-brown"
  rusty     | "chestnut"      | "red/white"
  sooty     | "cream"         | "grey"
}

table Plastic | owner_says: Str | volunteer_says: Str {
  bright      | "Yellow"        | "yellow"
  faded       | "orange"        | "yellow"
  bleached    | "red"           | "pink"
}

type Mud = clear | misleading | covering | smeared

// What an owner writes of one tag.
type Wording = number | color | color_first | color_last

type Mention = listed_second | listed_first | left_out

data WornTag {
  last_digit: (Digit, Mud),
  other_digits: [(Digit, Mud)?; 3],
  plastic: Plastic,
  wording: Wording,
  loses_zeros: Bool,
}

data Resident {
  in_hand: WornTag,
  other_tag: WornTag?,
  other_tag_is: Mention,
  is_goat: Bool,
  is_female: Bool,
  shade: Shade,
  has_horns: Bool,
  is_listed: [Bool; 5],  // whether the owner filled in each cell
}

type Herd = List<Resident> where it.size <= 100

fn WornTag.digits(self) -> List<(Digit, Mud)> {
  @other_digits.filter_map(digit => digit) + [@last_digit]
}

fn WornTag.printed(self) -> Text { @digits().map(((digit, _)) => digit.printed).join("") }

fn WornTag.written(self) -> Text {
  number = if @loses_zeros {
    "{@printed().to_int() else panic("it's all digits")}"
  } else {
    @printed()
  }

  match @wording {
    :number => number
    :color => @plastic.owner_says
    :color_first => "{@plastic.owner_says} {number}"
    :color_last => "{number}-{@plastic.owner_says}"
  }
}

fn Resident.tag_cell(self) -> Text {
  other = @other_tag else return @in_hand.written()

  // A slash would make one tag of these.
  needs_semicolon = (@in_hand.wording, other.wording) is (:number, :color) | (:color, :number)
  match @other_tag_is {
    :listed_second => "{@in_hand.written()}; {other.written()}"
    :listed_first if needs_semicolon => "{other.written()}; {@in_hand.written()}"
    :listed_first => "{other.written()} / {@in_hand.written()}"
    :left_out => @in_hand.written()
  }
}

fn Resident.row(self) -> Text {
  cells: List<Text> = [
    @tag_cell(),
    if @is_goat { "Goat" } else { "lamb" },
    if @is_female { "F" } else { "wether" },
    @shade.owner_says,
    if @has_horns { "horned" } else { "polled" },
  ]
  "Ana,{List.filled_by(5, i => if @is_listed[i] { cells[i] } else { "" }).join(",")}\n"
}

fn WornTag.reading(self) -> Text {
  symbols = @digits().map(((digit, mud)) => match mud {
    :clear => digit.printed
    :misleading => digit.misread
    :covering => "?"
    :smeared => "*"
  })

  "[{symbols.join("")}]"
}

fn Resident.read_other_tag(self) -> Text {
  reading = @other_tag?.reading() else return "none"
  if reading.bytes.any(byte => byte.is_digit()) { reading } else { "?" }
}

fn Resident.observe(self, field: Str) -> Text {
  if field.strip_prefix("right")?.to_int() is some(place) {
    tag = @in_hand.printed()
    return if place > tag.size { "short" } else { "{Char(tag[tag.size - place])}" }
  }

  match field {
    "species" => if @is_goat { "goat" } else { "sheep" }
    "sex" => if @is_female { "female" } else { "male" }
    "color" => @shade.volunteer_says
    "tag-color" => @in_hand.plastic.volunteer_says
    "other-tag" => @read_other_tag()
    "horns" => if @has_horns { "yes" } else { "no" }
    else => panic("no owner listed that")
  }
}

fn ask(listed: roster.Roster, datagram: [u8]) -> Text {
  asked = request.parse(datagram) catch refusal { return reply.refuse(refusal) }
  reply.answer(listed.animals, is_current: true, asked else return "")
}

// Pages through the candidates, and returns their rows.
fn all_rows(listed: roster.Roster, fields: Str) -> List<Int> {
  var rows = List<Int>()
  loop {
    shown = rows_in(ask(listed, "find 1 {fields} skip={rows.size}"))
    if shown.is_empty() { return rows }
    rows.extend(shown)
  }
}

test "a volunteer who makes each check never loses the animal, or is made certain of another" (
  before: Herd,
  penned: Resident,
  after: Herd,
) {
  herd = before + [penned] + after
  listed = roster.parse(headings + herd.map(resident => resident.row()).join(""))
  var fields = "tag={penned.in_hand.reading()}"
  loop {
    rows = all_rows(listed, fields)
    expect rows.has(before.size + 2)

    text = ask(listed, "find 1 {fields}")
    expect text.contains(" fit={rows.size} ")
    if rows.size == 1 { return }
    expect text.starts_with("possible ")

    (_, some(advice)) = text.cut_text("\nnext ") else panic("there's no next line")
    (field, _) = advice.cut(' ')
    if field == "none" { return }
    expect not fields.contains(" {field}=")
    fields.add(" {field}={penned.observe(field)}")
  }
}

test "whichever tag is in hand, all that can be seen of both keeps the animal" (penned: Resident) {
  seen = ["tag-color", "other-tag", "right1", "right2", "right3", "right4", "right5"].map(
    field => "{field}={penned.observe(field)}"
  )
  listed = roster.parse(headings + penned.row())
  expect listed.warnings.is_empty()
  expect ask(listed, "find 1 tag={penned.in_hand.reading()} {seen.join(" ")}").contains(" fit=1 ")
}

test "a tag's number and color get the same replies, however an owner joins them" (
  worn: WornTag,
  penned: Resident,
) {
  number = WornTag { ..worn, wording: :number }.written()
  color = worn.plastic.owner_says
  plain = roster.parse("{headings}Ana,{color} {number},,,,\n{penned.row()}")
  for joiner in ["", "-", " #", ", ", " ,  ", "/ ", " / ", ",\u{a0}"] {
    for cell in ["{number}{joiner}{color}", "{color}{joiner}{number}"] {
      var listed = roster.parse("{headings}Ana,\"{cell}\",,,,\n{penned.row()}")
      listed.animals[0].description = plain.animals[0].description
      for fields in [
        "tag={penned.in_hand.reading()}",
        "tag={worn.reading()} tag-color={worn.plastic.volunteer_says}",
        "tag={worn.reading()} tag-color=green",
        "other-tag={penned.read_other_tag()}",
      ] {
        expect (cell, ask(listed, "find 1 {fields}")) == (cell, ask(plain, "find 1 {fields}"))
      }
    }
  }
}

test "a volunteer who counts just as the question says is made certain of the right tag" {
  printed = each("CA12-0038", "840 003 123", "K#47", "4-7-", "1-2-3")
  at = each(0..printed.size)
  if not printed[at].is_digit() { return }
  listed =
    roster.parse("{headings}Ana,{printed},,,,\nBen,{printed[..at]}5{printed[at + 1..]},,,,\n")
  question = ask(listed, "find 1").lines()[1]
  field = question.words().list()[1]
  place = field.trim_prefix("right").to_int() else panic("only the tags differ")

  skips_separators = question.contains("Count only letters and digits.")
  counted =
    printed.bytes.filter(byte => byte.is_letter() or byte.is_digit() or not skips_separators)
  expect ask(listed, "find 1 {field}={Char(counted[counted.size - place])}")
    .starts_with("certain 1 fit=1 shown=1 omitted=0\nrow 2 | Ana")
}

test "however a volunteer says that there's no tag, every animal may have lost one" (
  herd: Herd,
  place: Place,
) {
  listed = roster.parse(headings + herd.map(resident => resident.row()).join(""))
  for no_tag in ["tag=none", "tag=no", "right1=short", "right1=none", "right3=none"] {
    if no_tag.starts_with("right{place}=") { continue }  // A field can't be given twice.
    for answer in ["right{place}=short", "right{place}=none", "right{place}=?"] {
      for fields in ["{no_tag} {answer}", "{answer} {no_tag}"] {
        expect ask(listed, "find 1 {fields}").contains(" fit={herd.size} ")
      }
    }
  }
}

test "an animal fits, whichever of its names its owner and the volunteer use" {
  names = each(
    "cattle bovine calf cow heifer female",
    "cattle bovine calf bull steer ox male",
    "sheep ovine lamb ewe female",
    "sheep ovine lamb ram buck tup wether male",
    "goat caprine kid doe nanny female",
    "goat caprine kid buck billy wether male",
  )
  for written in names.words() {
    listed = roster.parse("{headings}Ana,,{written},{written},,\n")
    for said in names.words() {
      fits = ask(listed, "find 1 species={said} sex={said}").contains(" fit=1 ")
      expect (written, said, fits) == (written, said, true)
    }
  }
}

table Hair | word: Str {
  black    | "black"
  gray     | "silver"
  white    | "cream"
  tan      | "fawn"
  red      | "red"
  brown    | "chocolate"
}

// `passes_for` is what someone else may call a coat of that tone.
table Tone | word: Str | passes_for: Str {
  plain    | ""        | "grey"
  dark     | "Dark"    | "black"
  light    | "light"   | "white"
  pale     | "pale"    | "ivory"
}

test "no coat is ruled out by ash or its tone, whoever describes it and however it's checked" (
  hair: (Hair, Hair?),
  tone: Tone,
  patch: Hair?,
) {
  coat = "{tone.word}-{hair.0.word}/{hair.1?.word else ""}"
  for look in ["gray", tone.passes_for] {
    impression = "{look}/{patch?.word else ""}"
    for (written, said) in [(coat, impression), (impression, coat)] {
      listed = roster.parse("{headings}Ana,,,,{written},\nBen,,,,{said},\n")
      expect listed.warnings.is_empty()
      expect ask(listed, "find 1 color={said}").starts_with("possible 1 fit=2 ")

      // Nobody is sent to look at a color that would rule neither out.
      expect ask(listed, "find 1").contains("\nnext none ")
    }
  }
}

test "a row with an unknown tag is certain only until a character is read" (penned: Resident) {
  row = Resident { ..penned, is_listed: [false, true, true, true, true] }.row()
  listed =
    roster.parse(headings + row.replace("Ana,", "Ana,{each("", "unknown", "torn 47", "yellow")}"))
  var observations: List<(Text, Text)> = [("tag", penned.in_hand.reading())]
  for field in ["right1", "right3", "right5"] { observations.push((field, penned.observe(field))) }

  for (field, value) in observations {
    verdict = if value.bytes.any(byte => byte.is_digit()) { "possible" } else { "certain" }
    text = ask(listed, "find 1 sex={penned.observe("sex")} {field}={value}")
    expect text.starts_with("{verdict} 1 fit=1 shown=1 omitted=0\n")
  }
}

// The capitals are written out, since Turkish and German have their own.
table Word | small: Str | capitals: Str {
  plain    | "ruiz"     | "RUIZ"
  spanish  | "muñoz"    | "MUÑOZ"
  german   | "weiß"     | "WEISS"
  dotless  | "yıldız"   | "YILDIZ"
  dotted   | "çelik"    | "ÇELİK"
  stacked  | "nguyễn"   | "NGUYỄN"
  greek    | "νίκος"    | "ΝΊΚΟΣ"
  russian  | "йорк"     | "ЙОРК"
  hindi    | "शर्मा"     | "शर्मा"
  korean   | "김"       | "김"
  club     | "4h"       | "4H"
}

// Dashes and apostrophes. Unicode calls the last seven letters.
const joiners = "-‐‑‒–—―−－'’‘‛′`´＇ʼʻʹʽʾʿꞌ"
const invisibles = "\u{ad}\u{34f}\u{61c}\u{200b}\u{200c}\u{200d}\u{200e}\u{200f}\u{202a}\u{202c}\u{202e}\u{2060}\u{2066}\u{2069}\u{3164}\u{fe0f}\u{feff}\u{fff9}\u{e0041}"

data Spelling {
  is_capitals: Bool,
  is_decomposed: Bool,
  joiner: u8,
  unseen: [(u8, u8)?; 3],  // which of the invisibles, and where
}

fn one_of(characters: Str, n: u8) -> Char { characters.char_list()[n % characters.char_count()] }

fn Spelling.write(self, words: [Word]) -> Text {
  text = words
    .map(word => if @is_capitals { word.capitals } else { word.small })
    .join("{one_of(joiners, @joiner)}")
  var characters = if @is_decomposed { unicode.nfd(text).char_list() } else { text.char_list() }
  for (which, at) in @unseen.filter_map(each => each) {
    characters.insert(at % (characters.size + 1), one_of(invisibles, which))
  }

  characters.map(c => "{c}").join("")
}

test "however a name is spelled out, it finds its own rows and those that name nobody" (
  name: [Word; 2],
  written: Spelling,
  said: Spelling,
  nobody: Spelling,
) {
  filler = nobody.write([]) + "{one_of(joiners, nobody.joiner)}"
  owners = [written.write(name), said.write(name), "Okafor", filler, "Unknown{filler}OWNER"]
  listed = roster.parse(headings + owners.map(owner => "{owner},,goat,,,\n").join(""))
  expect all_rows(listed, "owner={said.write(name)}") == [2, 3, 5, 6]
  expect all_rows(listed, "owner={said.write(name[1..])}") == [2, 3, 5, 6]
  expect all_rows(listed, "owner=okafor") == [4, 5, 6]
}

table Typed | text: Str {
  digit     | "9"
  zero      | "0"
  letter    | "O"
  color     | "Yellow"
  mud       | "?"
  dash      | "-"
  dot       | "."
  edge      | "["
  equals    | "="
}

type Value = List<Typed> where 1 <= it.size <= 4

test "an ignored field changes only the verdict, and only if it may show another tag" (
  typed: Value,
) {
  value = typed.map(each => each.text).join("")
  has_digit = typed.any(each => each is :digit | :zero)
  readings = "tag TAG other-tag Other-Tag right1 RIGHT20 right0 right21 right{"9".repeat(30)}"
  for cell in ["52", "52; 63", "", "none"] {
    listed = roster.parse("{headings}Ana,{cell},goat,,,\n")
    plain = ask(listed, "find 1 species=goat").lines()
    expect plain[0].starts_with("certain ")
    for name in "{readings} color tag-color tags upright1 right1x owner".words() {
      field = "{name}={value}"
      if not ask(listed, "find 1 {field}").contains("\nignored {field}\n") { continue }
      may_be_another =
        (has_digit and readings.words().has(name)) or (cell == "none" and name is "tag" | "TAG")
      verdict = if may_be_another { "possible" } else { "certain" }

      // The second of these pushes the field off the `ignored` line.
      for others in ["species=goat", "species=goat x={"y".repeat(100)}"] {
        lines = ask(listed, "find 1 {others} {field}").lines()
        expect (cell, field, lines[0], lines[2..])
          == (cell, field, plain[0].replace("certain", verdict), plain[1..])
      }
    }
  }
}

test "whatever is typed, the reply fits in a datagram" (cell: Text, typed: List<u8>) {
  quoted = "\"{cell.replace("\"", "\"\"")}\""
  text = "{headings}{List.filled(6, quoted).join(",")}\nAna,47,goat,f,red,horns"
  first = cell.char_list().filter(c => c is '\r' | '\n' or not c.is_space()).first()
  if first is some(',' | '\r' | '\n') and (cell.has('\r') or cell.has('\n')) {
    expect roster.parse(text) fails roster.DittoMarks { line: 2 }
    return
  }

  listed = roster.parse(text)
  for start in [
    "", "find ", "find 1 ", "find 1 tag=4", "find 1 color=", "find 1 right", "find 1 skip=",
    "find 1 owner=",
  ] {
    expect ask(listed, concat([start, typed])).size <= 1200
  }
}

test "a tag that's all mud is ignored, and the volunteer is still told what to check" {
  listed = roster.parse("{headings}Ana,1,,,,\nAna,7,,,,\n")
  expect ask(listed, "find 1 tag=[?]").contains(" omitted=0\nignored tag=[?]\nnext right1 ")
}
