// Markings that an animal either has or lacks. One that its owner doesn't mention is unknown.

pub table Marking | field: Str    | question: Str {
  horns           | "horns"       | "Does it have horns?"
  white_face      | "white-face"  | "Is its face white?"
  black_face      | "black-face"  | "Is its face black?"
  belt            | "belt"        | "Does it have a band of another color around its middle?"
  spots           | "spots"       | "Does it have spots or patches?"
  blaze           | "blaze"       | "Does it have a white stripe down its face?"
  star            | "star"        | "Does it have a white mark on its forehead?"
  socks           | "socks"       | "Are any of its feet white?"
  beard           | "beard"       | "Does it have a beard?"
  docked_tail     | "docked-tail" | "Is its tail docked?"
  brand           | "brand"       | "Does it have a brand?"
  wattles         | "wattles"     | "Does it have wattles on its neck?"
  ear_notch       | "ear-notch"   | "Is either ear notched?"
}

const phrase_ends = ascii_set(",;")
const joiners = ascii_set("/&+")

pub fn for_field(field: Str) -> Marking? {
  Marking.all.first_where(marking => marking.field == field)
}

fn named(name: Str) -> Marking? {
  match name {
    "horned" => :horns
    "baldy" | "bald-face" | "whiteface" => :white_face
    "blackface" => :black_face
    "belted" => :belt
    "spotted" | "patches" => :spots
    "sock" | "stockings" | "white-feet" => :socks
    "bearded" => :beard
    "docked" => :docked_tail
    "branded" => :brand
    "notch" | "notched-ear" => :ear_notch
    else => for_field(name)
  }
}

// Returns the marking that one part of a phrase is about, and whether the animal has it.
fn parse_part(name: Str) -> (Marking, Bool)? {
  if name is "polled" | "dehorned" | "disbudded" | "hornless" { return (:horns, false) }
  if name.strip_prefix("no-") is some(lacking) { return (try named(lacking), false) }
  (try named(name), true)
}

// Returns none unless the whole phrase is clear, since one part can change another's meaning, as in
// "black and white face" or "no horns and brand".
fn parse_phrase(phrase: Str) -> List<(Marking, Bool)>? {
  var said = List<(Marking, Bool)>(), is_after_no = false
  for part in phrase.replace(" and ", "&").split_in(joiners) {
    name = part.trim().replace(" ", "-")
    begins_with_no = name.starts_with("no-")
    if is_after_no and not begins_with_no { return none }
    is_after_no = begins_with_no
    said.push(try parse_part(name))
  }

  said
}

// Reads an owner's lower-case text, such as "white face, no horns". A phrase that isn't clear is
// left for the volunteer to read in the reply.
pub fn parse(text: Str) -> Map<Marking, Bool> {
  said = text.split_in(phrase_ends).flat_map(phrase => parse_phrase(phrase) else [])
  Map.of_pairs(said.filter(((marking, has_it)) => not said.has((marking, not has_it))))
}
