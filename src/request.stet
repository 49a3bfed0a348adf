// Reads a handheld's datagram, which is `find ID FIELD=VALUE …`.
import ./animal { Animal }
import ./clue { Clue }
import ./coat
import ./field { Field }
import ./lookup { Ignored }
import ./next_check { Check }
import ./one_line { OneLine }
import ./owner { Name }
import ./reading
import ./tag
import ./tag_color { TagColor }
import ./words

const max_request_size = 512
const max_id_size = 16

// The handheld chooses it and the reply repeats it, so that a late reply isn't taken for the answer
// about the next animal.
pub type Id = Text
  where 1 <= it.size <= max_id_size and it.bytes.all(b => b.is_letter() or b.is_digit())

// Only the lists can say whether this field is ignored, so it keeps what's needed to report it.
pub data OwnerField { name: Name, text: OneLine, ignored_before: Size }

pub data Request {
  id: Id,
  clues: List<Clue> = [],
  tried: List<Check> = [],    // what the volunteer has checked, or found no way to check
  ignored: List<Field> = [],  // the fields that weren't understood
  skip: Size = 0,             // how many candidates the handheld has been shown already
  owner: OwnerField? = none,
}

// Returns none if no name was given, or no row is listed under it.
pub fn Request.recognized_name(self, animals: [Animal]) -> Name? {
  given = try @owner
  if animals.any(animal => animal.is_listed_under(given.name)) { given.name } else { none }
}

// The fields to report, in the order that they were sent.
pub fn Request.all_ignored(self, is_name_recognized: Bool) -> List<OneLine> {
  var fields = @ignored.map(each => copy each.text)
  if @owner is some(given) and not is_name_recognized {
    fields.insert(given.ignored_before, given.text)
  }

  fields
}

pub fn Request.ignored_of_tags(self) -> Ignored {
  Ignored {
    has_digits: @ignored.any(each => each.has_tag_digits()),
    has_tag: @ignored.any(each => each.topic is :tag),
  }
}

pub table Problem | message: Str {
  bad_id          | "find needs an id of up to 16 letters and digits"
  too_long        | "a request has at most 512 bytes"
  bad_field       | "write each field as name=value, with no spaces"
  repeated_field  | "a field was given twice"
  bad_skip        | "skip needs a number of candidates"
}

pub data Refusal { id: Id?, problem: Problem }

// Returns none for a datagram that isn't meant for this server. Those get no reply, or two servers
// could answer each other's errors forever.
pub fn parse(datagram: [u8]) -> Request? fails Refusal {
  claim never panics

  text = datagram.first_items(max_request_size).utf8_lossy()
  parts = text.words().list()
  if not (try parts.first()).equals_no_case_ascii("find") { return none }
  id = Id.of(parts.get(1) else "") else fail Refusal { id: none, problem: :bad_id }
  if datagram.size > max_request_size { fail Refusal { id, problem: :too_long } }

  var draft = Draft { request: Request { id } }
  for sent in parts[2..] {
    draft.add(sent) catch problem { fail Refusal { id, problem } }
  }

  draft.finish()
}

// A request whose fields are still being read.
type Draft { request: Request, names: Set<Text> = Set(), is_tag_unreadable: Bool = false }

fn Draft.add(edit self, sent: Str) fails Problem {
  require not sent.has('\n')

  given = field.parse(sent) else fail :bad_field
  if not @names.add(given.name) and not given.may_repeat() { fail :repeated_field }
  if given.value.is_empty() { return }

  is_understood = match given.topic {
    :tag => @add_tag(given.value)
    :check(asked) => @add_answer(asked, given.value)
    :owner => @add_owner(given)
    :skip => {
      @request.skip = parse_count(given.value) else fail :bad_skip
      true
    }
    :missing_place | :unknown => false
  }

  if not is_understood { @request.ignored.push(given) }
}

fn cannot_tell(value: Str) -> Bool { value is "?" | "unknown" }
fn says_no_tag(value: Str) -> Bool { value is "none" | "no" }

// This and the next two return false if the value isn't understood.
fn Draft.add_tag(edit self, value: Str) -> Bool {
  if cannot_tell(value) {
    @is_tag_unreadable = true
  } else if says_no_tag(value) {
    @request.clues.push(:no_tag)
  } else {
    @request.clues.push(:tag(reading.parse(value) else return false))
  }

  true
}

fn Draft.add_answer(edit self, asked: Check, value: Str) -> Bool {
  // A second tag may have been lost, so the lack of one is no clue.
  is_clue = not cannot_tell(value) and not (asked is :other_tag and says_no_tag(value))
  if is_clue {
    @request.clues.push(parse_answer(asked, value) else return false)
  }

  @request.tried.push(asked)
  true
}

fn Draft.add_owner(edit self, given: Field) -> Bool {
  if cannot_tell(given.value) { return true }
  name = owner.parse_name(given.value) else return false
  @request.owner = OwnerField { name, text: given.text, ignored_before: @request.ignored.size }
  true
}

// A tag that's missing or unreadable changes what other fields mean, whichever came first. But once
// a character has been read, it's plainly neither.
fn Draft.finish(take self) -> Request {
  var request = take @request
  if request.clues.any(clue => clue.reads_tag_in_hand()) { return request }
  if request.clues.has(:no_tag) {
    request.allow_for_missing_tag()
  } else if @is_tag_unreadable {
    request.give_up_on_characters()
  }

  request
}

fn Request.allow_for_missing_tag(edit self) {
  // With no tag in the ear, `short` says nothing about the one that the animal may have lost.
  @clues.retain(clue => clue is not :tag_character(_, none))
  @give_up_on_characters()
  @tried.push_unique(:tag_color)
  @tried.push_unique(:other_tag)
}

// The other checks are left, since a tag that can't be read still has a color, and there may be
// another.
fn Request.give_up_on_characters(edit self) {
  @tried =
    @tried.filter(each => each is not :tag_character(_)) + next_check.tag_checks(tag.max_size)
}

fn parse_count(digits: Str) -> Size? { Size.of(try digits.parse_digits(10)) }

fn parse_answer(asked: Check, value: Str) -> Clue? {
  match asked {
    :species => :species(try words.parse_species(value))
    :color => :coat(try coat.parse(value))
    :sex => :sex(try words.parse_sex(value))
    :tag_color if value == "none" => :no_tag
    :tag_color => :tag_color(try TagColor.from_name(value))
    :marking(which) => :marking(which, try words.parse_yes_or_no(value))
    :tag_character(place) if value == "none" or (place == 1 and value == "short") => :no_tag
    :tag_character(place) if value == "short" => :tag_character(place, none)
    :tag_character(place) if value.size == 1 => :tag_character(place, try tag.canonical(value[0]))
    :tag_character(_) => none
    :other_tag => :other_tag(try reading.parse(value))
  }
}
