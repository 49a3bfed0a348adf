// Chooses the one observation that would best tell the candidates apart.
import ./animal { Animal, Clue }
import ./marking { Marking }
import ./tag { Listing, Place }

pub type Check = species | color | sex | marking(Marking) | tag_character(Place)

// The field of a request that reports what was seen.
pub fn Check.field(self) -> Text {
  match self {
    :species => "species"
    :color => "color"
    :sex => "sex"
    :marking(which) => which.field
    :tag_character(place) => "right{place}"
  }
}

pub fn Check.question(self) -> Text {
  match self {
    :species => "Is it cattle, sheep or goat?"
    :color => "Is its coat black, gray, white, tan, red or brown?"
    :sex => "Is it female or male?"
    :marking(which) => which.question
    :tag_character(place) => "Wipe the tag clean. What is character {place} from the right?"
  }
}

pub fn tag_checks(last: Place) -> List<Check> {
  List.filled_by(last, i => Check.tag_character(i + 1))
}

// The easiest come first: those that can be made from the fence, and then those that take handling.
fn possible_checks(candidates: [Animal]) -> List<Check> {
  var longest_tag: Place = 1
  for animal in candidates {
    if animal.tag is some(:tagged(listed)) { longest_tag = max(longest_tag, listed.size) }
  }

  at_a_glance: List<Check> = [:species, :color, :sex]
  at_a_glance + Marking.all.map(which => Check.marking(which)) + tag_checks(longest_tag)
}

// What a volunteer would report of this animal, or none if its owner didn't say.
fn Check.answer_for(self, animal: Animal) -> Clue? {
  // Reporting it can't rule the animal out.
  claim if result is some(clue) { animal.fit(clue) is :same }

  match self {
    :species => :species(try animal.species)
    :color => :coat(try animal.coat)
    :sex => :sex(try animal.sex)
    :marking(which) => :marking(which, try animal.markings.get(which))
    :tag_character(place) => {
      :tagged(listed) = try animal.tag else return :no_tag
      :tag_character(place, tag.character_at(listed, place))
    }
  }
}

// Takes each candidate in turn to be the animal in the pen, and gives two points for each one that
// its answer would rule out. An answer that isn't listed could go either way, so it gets one point
// for each candidate whose answer is.
spec fn usefulness(option: Check, candidates: [Animal]) -> Int {
  candidates.sum(animal => points_if_it_is(animal, option, candidates))
}

spec fn points_if_it_is(animal: Animal, option: Check, candidates: [Animal]) -> Int {
  match option.answer_for(animal) {
    some(answer) => 2 * candidates.count(other => other.fit(answer) is :differs)
    none => candidates.count(other => option.answer_for(other) is not none)
  }
}

fn Check.score(self, candidates: [Animal]) -> Int {
  claim result == usefulness(self, candidates)

  listed = candidates.count(animal => @answer_for(animal) is not none)
  var ruled_out = Map<Clue, Int>(), total = 0  // Few answers differ, so each is tried just once.
  for at, animal in candidates {
    invariant total == candidates[..at].sum(each => points_if_it_is(each, self, candidates))
    invariant every answer, count in ruled_out {
      count == candidates.count(other => other.fit(answer) is :differs)
    }

    if @answer_for(animal) is some(answer) {
      if not ruled_out.has(answer) {
        ruled_out[answer] = candidates.count(other => other.fit(answer) is :differs)
      }

      total += 2 * ruled_out[answer]
    } else {
      total += listed
    }
  }

  total
}

// Returns none if no check would help, other than those that were `tried` already. Of checks that
// help equally, it returns the easiest.
pub fn choose(candidates: [Animal], tried: [Check]) -> Check? {
  claim if result is some(chosen) { not tried.has(chosen) and usefulness(chosen, candidates) > 0 }
  claim every other in possible_checks(candidates) {
    tried.has(other)
      or usefulness(other, candidates)
        <= if result is some(chosen) { usefulness(chosen, candidates) } else { 0 }
  }

  var best: Check? = none, best_score = 0
  for option in possible_checks(candidates) {
    invariant if best is some(chosen) {
      not tried.has(chosen) and 0 < best_score and best_score == usefulness(chosen, candidates)
    } else {
      best_score == 0
    }

    if tried.has(option) { continue }
    score = option.score(candidates)
    if score > best_score {
      best = option
      best_score = score
    }
  }

  best
}
