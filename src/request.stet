// Reads a handheld's datagram, which is `find ID FIELD=VALUE …`.
import ./animal { Animal }
import ./clue { Clue }
import ./coat
import ./lookup { Unread }
import ./next_check { Check }
import ./one_line { OneLine }
import ./owner { Name }
import ./reading
import ./tag
import ./tag_color { TagColor }
import ./words

const max_request_size = 512
const max_id_size = 16

// The handheld chooses it and the reply repeats it, so that a late reply isn't taken for the answer
// about the next animal.
pub type Id = Text
  where 1 <= it.size <= max_id_size and it.bytes.all(b => b.is_letter() or b.is_digit())

// Only the lists can say whether this field is ignored, so it keeps what's needed to report it.
pub data OwnerField { name: Name, text: OneLine, ignored_before: Size }

pub data Request {
  id: Id,
  clues: List<Clue> = [],
  tried: List<Check> = [],      // what the volunteer has checked, or found no way to check
  ignored: List<OneLine> = [],  // the fields that weren't understood
  skip: Size = 0,               // how many candidates the handheld has been shown already
  owner: OwnerField? = none,
}

// Returns none if no name was given, or no row is listed under it.
pub fn Request.recognized_name(self, animals: [Animal]) -> Name? {
  given = try @owner
  if animals.any(animal => animal.is_listed_under(given.name)) { given.name } else { none }
}

// The fields to report, in the order that they were sent.
pub fn Request.all_ignored(self, is_name_recognized: Bool) -> List<OneLine> {
  var fields = copy @ignored
  if @owner is some(given) and not is_name_recognized {
    fields.insert(given.ignored_before, given.text)
  }

  fields
}

pub fn Request.unread(self) -> Unread {
  Unread {
    has_digits: @ignored.any(field => has_tag_digits(field)),
    has_tag: @ignored.any(field => has_name(field, "tag")),
  }
}

pub fn has_name(field: Str, name: Str) -> Bool { field.cut('=').0.equals_no_case_ascii(name) }

// A place that no tag has counts too, as in `right21=7`, since its digit was still read from one.
pub fn has_tag_digits(field: Str) -> Bool {
  lowered = field.lower_ascii()
  (name, some(value)) = lowered.cut('=') else return false
  is_place = name.strip_prefix(next_check.place_prefix) is some(place)
    and not place.is_empty()
    and place.bytes.all(byte => byte.is_digit())
  (is_place or name is "tag" | "other-tag") and tag.has_digit(value)
}

pub table Problem | message: Str {
  bad_id          | "find needs an id of up to 16 letters and digits"
  too_long        | "a request has at most 512 bytes"
  bad_field       | "write each field as name=value, with no spaces"
  repeated_field  | "a field was given twice"
  bad_skip        | "skip needs a number of candidates"
}

pub data Refusal { id: Id?, problem: Problem }

// Returns none for a datagram that isn't meant for this server. Those get no reply, or two servers
// could answer each other's errors forever.
pub fn parse(datagram: [u8]) -> Request? fails Refusal {
  claim never panics

  text = datagram.first_items(max_request_size).utf8_lossy()
  parts = text.words().list()
  if not (try parts.first()).equals_no_case_ascii("find") { return none }
  id = Id.of(parts.get(1) else "") else fail Refusal { id: none, problem: :bad_id }
  if datagram.size > max_request_size { fail Refusal { id, problem: :too_long } }

  var request = Request { id }
  request.add_fields(parts[2..]) catch problem { fail Refusal { id, problem } }
  request
}

fn Request.add_fields(edit self, fields: [Str]) fails Problem {
  var names = Set<Text>(), is_tag_unreadable = false
  for sent in fields {
    // A direction mark is refused in any other field, and is never sent back.
    field = if has_name(sent, "owner") { owner.without_invisibles(sent) } else { copy sent }
    lowered = field.lower_ascii()
    (name, some(value)) = lowered.cut('=') else fail :bad_field
    if field.chars.any(c => c.is_unsafe_to_print()) { fail :bad_field }

    // Fragments whose order isn't known each come in a tag field of their own.
    if not names.add(name) and name != "tag" { fail :repeated_field }
    if value.is_empty() { continue }
    if name == "skip" {
      @skip = parse_count(value) else fail :bad_skip
    } else if name == "tag" and cannot_tell(value) {
      is_tag_unreadable = true
    } else if name == "owner" {
      @add_owner(field, value)
    } else if not @add_observation(name, value) {
      @ignored.push(field)
    }
  }

  if @clues.any(clue => clue.reads_tag_in_hand()) { return }

  // With no tag in the ear, `short` says nothing about the one that the animal may have lost.
  is_tag_missing = @clues.has(:no_tag)
  if is_tag_missing { @clues.retain(clue => clue is not :tag_character(_, none)) }

  // There's no character to ask for.
  if is_tag_missing or is_tag_unreadable {
    @tried =
      @tried.filter(each => each is not :tag_character(_)) + next_check.tag_checks(tag.max_size)
  }

  // A tag that can't be read still has a color, and there may be another.
  if is_tag_missing {
    @tried.push_unique(:tag_color)
    @tried.push_unique(:other_tag)
  }
}

fn cannot_tell(value: Str) -> Bool { value is "?" | "unknown" }
fn says_no_tag(value: Str) -> Bool { value is "none" | "no" }

fn Request.add_owner(edit self, field: OneLine, value: Str) {
  if cannot_tell(value) { return }
  if owner.parse_name(value) is some(name) {
    @owner = OwnerField { name, text: field, ignored_before: @ignored.size }
  } else {
    @ignored.push(field)
  }
}

// Returns false if the value isn't understood.
fn Request.add_tag(edit self, value: Str) -> Bool {
  if says_no_tag(value) {
    @clues.push(:no_tag)
  } else {
    @clues.push(:tag(reading.parse(value) else return false))
  }

  true
}

// Returns false if the name or the value isn't understood.
fn Request.add_observation(edit self, name: Str, value: Str) -> Bool {
  if name == "tag" { return @add_tag(value) }
  asked = parse_check(name) else return false

  // A second tag may have been lost, so the lack of one is no clue.
  is_clue = not cannot_tell(value) and not (asked is :other_tag and says_no_tag(value))
  if is_clue { @clues.push(parse_answer(asked, value) else return false) }
  @tried.push(asked)
  true
}

fn parse_check(name: Str) -> Check? {
  if parse_place(name) is some(place) { return :tag_character(place) }
  next_check.for_field(name)
}

fn parse_count(digits: Str) -> Size? { Size.of(try digits.parse_digits(10)) }

fn parse_place(name: Str) -> tag.Place? {
  tag.Place.of(try parse_count(try name.strip_prefix(next_check.place_prefix)))
}

fn parse_answer(asked: Check, value: Str) -> Clue? {
  match asked {
    :species => :species(try words.parse_species(value))
    :color => :coat(try coat.parse(value))
    :sex => :sex(try words.parse_sex(value))
    :tag_color if value == "none" => :no_tag
    :tag_color => :tag_color(try TagColor.from_name(value))
    :marking(which) => :marking(which, try words.parse_yes_or_no(value))
    :tag_character(place) if value == "none" or (place == 1 and value == "short") => :no_tag
    :tag_character(place) if value == "short" => :tag_character(place, none)
    :tag_character(place) if value.size == 1 => :tag_character(place, try tag.canonical(value[0]))
    :tag_character(_) => none
    :other_tag => :other_tag(try reading.parse(value))
  }
}
