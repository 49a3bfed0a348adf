// One `NAME=VALUE` of a request, taken apart just once.
import ./clue { Feature }
import ./next_check { Check }
import ./one_line { OneLine }
import ./owner
import ./tag { Place }

// What a field's name says that it's about.
pub type Topic =
  | tag
  | check(Check)
  | missing_place  // one that no tag has, as in `right0` or `right21`
  | owner
  | skip
  | unknown

// The name and the value are in lower case, and the text is what a reply would report.
pub data Field { topic: Topic, name: Text, value: Text, text: OneLine }

// Returns none if it has no `=`, or has a character that isn't safe to send back.
pub fn parse(sent: Str) -> Field? {
  require not sent.has('\n')

  (sent_name, some(sent_value)) = sent.cut('=') else return none
  name = sent_name.lower_ascii()
  topic = topic_of(name)

  // A pasted name may bring direction marks, which would be refused in any other field.
  value = if topic is :owner { owner.without_invisibles(sent_value) } else { copy sent_value }
  text = "{sent_name}={value}"
  if text.chars.any(c => c.is_unsafe_to_print()) { return none }
  Field { topic, name, value: value.lower_ascii(), text }
}

fn topic_of(name: Str) -> Topic {
  if name == Feature.tag.field { return :tag }
  if name == "owner" { return :owner }
  if name == "skip" { return :skip }
  if next_check.for_field(name) is some(asked) { return :check(asked) }

  digits = name.strip_prefix(next_check.place_prefix) else return :unknown
  if digits.is_empty() or not digits.bytes.all(byte => byte.is_digit()) { return :unknown }
  place = Place.of(digits.to_int() else return :missing_place) else return :missing_place
  :check(:tag_character(place))
}

// Fragments whose order isn't known each come in a tag field of their own.
pub fn Field.may_repeat(self) -> Bool { @topic is :tag }

// A place that no tag has counts too, since its digit was still read from one.
pub fn Field.has_tag_digits(self) -> Bool {
  @topic is :tag | :check(:other_tag | :tag_character(_)) | :missing_place and tag.has_digit(@value)
}
