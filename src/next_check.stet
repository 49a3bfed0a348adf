// Chooses the one observation that would best tell the candidates apart.
import ./animal { Animal, Pairing }
import ./candidate { Candidate }
import ./clue { Clue, Feature }
import ./coat
import ./marking { Marking }
import ./tag { Place }
import ./tag_color

pub type Check =
  | species
  | color
  | sex
  | tag_color
  | marking(Marking)
  | tag_character(Place)
  | other_tag

// A place's field is this and then its number.
pub const place_prefix = "right"

// The field of a request that reports what was seen.
pub fn Check.field(self) -> Text {
  match self {
    :species => Feature.species.field
    :color => Feature.color.field
    :sex => Feature.sex.field
    :tag_color => Feature.tag_color.field
    :marking(which) => which.field
    :tag_character(place) => "{place_prefix}{place}"
    :other_tag => Feature.other_tag.field
  }
}

const checks_without_a_place: List<Check> = [Check.species, :color, :sex, :tag_color, :other_tag]
  + Marking.all.map(which => Check.marking(which))

const checks_by_field = Map.of(checks_without_a_place, option => (option.field(), option))

// Returns none for a place's field, which has a number to be read.
pub fn for_field(name: Str) -> Check? { checks_by_field.get(name) }

const how_to_count =
  "Count only letters and digits. Say short if it has fewer, or none if there's no tag."

pub fn Check.question(self) -> Text {
  match self {
    :species => "Is it cattle, sheep or goat?"
    :color => "Is its coat black, gray, white, tan, red or brown?"
    :sex => "Is it female or male?"
    :tag_color =>
      "Is the tag in hand white, yellow, orange, red, pink, purple, blue, green, black or metal?"
    :marking(which) => which.question
    :tag_character(place) =>
      "Wipe the tag clean. What is character {place} from the right? {how_to_count}"
    :other_tag => "What can you read on its other tag? Say none if it has no other."
  }
}

pub fn tag_checks(last: Place) -> List<Check> {
  claim every option: Check {
    result.has(option) == (option is :tag_character(place) and place <= last)
  }

  List.filled_by(last, i => Check.tag_character(i + 1))
}

// The first place never is, since it also shows whether there's a tag at all.
spec fn is_past_every_tag(option: Check, candidates: [Candidate]) -> Bool {
  option is :tag_character(place) and place > 1 and every candidate in candidates {
    if candidate.printed() is some(listed) { place > listed.characters.size }
  }
}

// The easiest come first: those that can be made from the fence, and then those that take handling.
fn possible_checks(candidates: [Candidate]) -> List<Check> {
  claim every option: Check {
    result.has(option) == (option is not :other_tag and not is_past_every_tag(option, candidates))
  }

  var longest_tag: Place = 1
  for at, candidate in candidates {
    invariant every place: Place {
      is_past_every_tag(:tag_character(place), candidates[..at]) == (place > longest_tag)
    }

    if candidate.printed() is some(listed) {
      longest_tag = max(longest_tag, listed.characters.size)
    }
  }

  at_a_glance: List<Check> = [:species, :color, :sex, :tag_color]
  at_a_glance + Marking.all.map(which => Check.marking(which)) + tag_checks(longest_tag)
}

// What a volunteer would report of this animal, or none if its owner didn't say.
fn Check.answer_for(self, candidate: Candidate) -> Clue? {
  // Reporting it can't rule the animal out.
  claim if result is some(clue) { candidate.animal.fit(candidate.best, clue) is :same }
  claim (result is not none) == is_listed(self, candidate)
  claim if result is some(clue) {
    every other: Candidate {
      other.is_ruled_out_by(clue) == rules_out(self, candidate, other)
    }
  }

  match self {
    :species => :species(try candidate.animal.species)
    :color => :coat(try candidate.animal.coat)
    :sex => :sex(try candidate.animal.sex)
    :tag_color => :tag_color(try candidate.tag_color())
    :marking(which) => :marking(which, try candidate.animal.markings.get(which))
    :tag_character(_) if candidate.animal.tag == :untagged => :no_tag
    :tag_character(place) => :tag_character(place, tag.character_at(try candidate.printed(), place))
    :other_tag => none  // It's never scored.
  }
}

// Takes each candidate in turn to be the animal in the pen, and gives two points for each one that
// its answer would rule out. An answer that isn't listed could go either way, so it gets one point
// for each candidate whose answer is.
spec fn usefulness(option: Check, candidates: [Candidate]) -> Int {
  candidates.sum(candidate => points_if_it_is(candidate, option, candidates))
}

spec fn points_if_it_is(candidate: Candidate, option: Check, candidates: [Candidate]) -> Int {
  if is_listed(option, candidate) {
    2 * candidates.count(other => rules_out(option, candidate, other))
  } else {
    candidates.count(other => is_listed(option, other))
  }
}

// This and `rules_out` go by the rows alone. They check `answer_for` and `fit`, so they call
// neither.
spec fn is_listed(option: Check, candidate: Candidate) -> Bool {
  match option {
    :species => candidate.animal.species is not none
    :color => candidate.animal.coat is not none
    :sex => candidate.animal.sex is not none
    :tag_color => candidate.tag_color() is not none
    :marking(which) => candidate.animal.markings.has(which)
    :tag_character(_) => candidate.animal.tag == :untagged or candidate.printed() is not none
    :other_tag => false
  }
}

// Whether making the check on `penned` would rule `other` out, if it's just as its owner listed it.
spec fn rules_out(option: Check, penned: Candidate, other: Candidate) -> Bool {
  rules_out_pairing(option, penned, other.animal, other.best)
    and if other.fits_swapped {
      rules_out_pairing(option, penned, other.animal, other.best.swapped())
    }
}

spec fn rules_out_pairing(
  option: Check,
  penned: Candidate,
  other: Animal,
  pairing: Pairing,
) -> Bool {
  is_listed(option, penned) and match option {
    :species => other.species is not none and penned.animal.species != other.species
    :color => penned.animal.coat is some(seen)
      and other.coat is some(listed)
      and not coat.are_alike(listed, seen)
    :sex => other.sex is not none and penned.animal.sex != other.sex
    :tag_color => other.tag == :untagged
      or (penned.tag_color() is some(seen)
        and other.tag_color(pairing) is some(listed)
        and not tag_color.are_alike(listed, seen))
    :marking(which) =>
      other.markings.has(which) and penned.animal.markings.get(which) != other.markings.get(which)
    :tag_character(place) => penned.printed() is some(worn)
      and not could_show(other, pairing, place, worn.characters.reversed().get(place - 1))
    :other_tag => false
  }
}

// Past its start, a tag shows nothing, or a zero if it's a number.
spec fn could_show(animal: Animal, pairing: Pairing, place: Place, seen: u8?) -> Bool {
  if animal.tag == :untagged { return seen is none }
  listed = animal.printed(pairing) else return true
  if place <= listed.characters.size { return seen == listed.characters.reversed()[place - 1] }
  seen is none or (seen == '0' and listed.characters.all(character => character is '0'..='9'))
}

spec fn tells_none_apart(option: Check, candidates: [Candidate]) -> Bool {
  every penned in candidates {
    every other in candidates { not rules_out(option, penned, other) }
  }
}

fn Check.score(self, candidates: [Candidate]) -> Int {
  claim result == usefulness(self, candidates)

  listed = candidates.count(candidate => @answer_for(candidate) is not none)
  if listed == 0 { return 0 }  // This saves a pass for each marking that nobody mentions.

  // Few answers differ, so each is tried just once.
  var ruled_out = Map<Clue, Int>(), total = 0
  for at, candidate in candidates {
    invariant total == candidates[..at].sum(each => points_if_it_is(each, self, candidates))
    invariant every answer, count in ruled_out {
      count == candidates.count(other => other.is_ruled_out_by(answer))
    }

    if @answer_for(candidate) is some(answer) {
      if not ruled_out.has(answer) {
        ruled_out[answer] = candidates.count(other => other.is_ruled_out_by(answer))
      }

      total += 2 * ruled_out[answer]
    } else {
      total += listed
    }
  }

  total
}

// Returns none if no check would help, other than those that were `tried` already.
pub fn choose(candidates: [Candidate], tried: [Check]) -> Check? {
  // The other tag is asked for only when no check scores, and nobody gives up before that.
  spec scored = most_useful(candidates, tried)
  spec has_last_resort = not tried.has(:other_tag)
    and any candidate in candidates { candidate.animal.tag is some(:tagged(_, some(_))) }
  claim if scored is none and has_last_resort { result == :other_tag } else { result == scored }

  if most_useful(candidates, tried) is some(best) { return best }

  // A second tag often takes a chute to read, so it's the last resort.
  if not tried.has(:other_tag) and candidates.any(candidate => candidate.animal.has_two_tags()) {
    :other_tag
  } else {
    none
  }
}

// Of checks that help equally, it returns the easiest.
fn most_useful(candidates: [Candidate], tried: [Check]) -> Check? {
  claim if result is some(chosen) { not tried.has(chosen) and usefulness(chosen, candidates) > 0 }

  // No untried check of any kind is more useful. The exception is a place past every listed tag,
  // which only gets points from an unknown tag, and is never asked for.
  claim every other: Check {
    tried.has(other)
      or (is_past_every_tag(other, candidates)
        and candidates.any(candidate => not is_listed(other, candidate)))
      or usefulness(other, candidates)
        <= if result is some(chosen) { usefulness(chosen, candidates) } else { 0 }
  }

  claim if result is some(chosen) { not is_past_every_tag(chosen, candidates) }

  // Nobody is told to give up while some untried check would tell two of the rows apart.
  claim if result is none {
    every other: Check { tried.has(other) or tells_none_apart(other, candidates) }
  }

  var best: Check? = none, best_score = 0
  options = possible_checks(candidates)
  for at, option in options {
    invariant every other in options[..at] {
      tried.has(other) or usefulness(other, candidates) <= best_score
    }

    invariant if best is some(chosen) {
      not tried.has(chosen) and 0 < best_score and best_score == usefulness(chosen, candidates)
    } else {
      best_score == 0
    }

    if tried.has(option) { continue }
    score = option.score(candidates)
    if score > best_score {
      best = option
      best_score = score
    }
  }

  prove every other: Check {
    if is_past_every_tag(other, candidates) or usefulness(other, candidates) <= 0 {
      tells_none_apart(other, candidates)
    }
  }

  best
}
