// Finds the listed animals that fit what a volunteer has seen.
import ./animal { Animal, Pairing }
import ./candidate { Candidate }
import ./clue { Clue }
import ./owner { Name }

pub type Verdict = certain | possible | unlisted

// The likeliest candidate comes first.
pub data Finding { verdict: Verdict, candidates: List<Candidate> }

// What was sent of a tag, but ignored. It rules nothing out, though it might have if understood.
pub data Ignored {
  has_digits: Bool = false,  // of either tag
  has_tag: Bool = false,     // whatever was said of the one in hand
}

// Whether any character that was read is really on the listed tag that it's paired with.
spec fn is_really_on_tag(clue: Clue, animal: Animal, pairing: Pairing) -> Bool {
  paired = if clue is :other_tag(_) {
    animal.printed_on_other(pairing)
  } else {
    animal.printed(pairing)
  }

  paired is some(listed) and match clue {
    :tag(reading) | :other_tag(reading) => any character in listed.characters {
      reading.has(:character(character))
    }
    :tag_character(place, some(character)) =>
      listed.characters.reversed().get(place - 1) == character
    else => false
  }
}

// Whether the volunteer has said anything of a tag, without saying that there's none.
spec fn has_seen_a_tag(clues: [Clue]) -> Bool {
  not clues.has(:no_tag) and any clue in clues {
    clue is :tag(_) | :tag_character(_, _) | :tag_color(_) | :other_tag(_)
  }
}

// `is_current` is false if there may be listed animals that haven't been loaded.
pub fn find(
  animals: [Animal],
  is_current: Bool,
  clues: [Clue],
  ignored: Ignored,
  name: Name? = none,
) -> Finding {
  // The candidates are all the animals that fit and may be that owner's, and no others.
  claim is_permutation(
    result.candidates.map(each => each.animal),
    animals.filter(animal => animal.fits(clues) and animal.may_belong_to(name)),
  )
  claim result.candidates.size
    == animals.count(animal => animal.fits(clues) and animal.may_belong_to(name))
  claim (result.verdict is :unlisted) == result.candidates.is_empty()
  claim if result.verdict is :certain {
    is_current and result.candidates.size == 1 and animals.count(animal => animal.fits(clues)) == 1
  }

  // Each has its best pairing, and the likeliest come first.
  claim every each in result.candidates { each.is_paired_for(clues) }
  claim every i in 1..result.candidates.size {
    result.candidates[i - 1].points >= result.candidates[i].points
  }

  // Nobody is sent home with a neighbor's animal: if two rows fit, even identical ones, neither is
  // certain, whatever name was given.
  claim if result.verdict is :certain {
    every i, one in animals {
      every j, other in animals { i == j or not (one.fits(clues) and other.fits(clues)) }
    }
  }

  // Nor with a stray whose tag was read, on the strength of a row that doesn't give one, or of
  // look-alikes and lost zeros alone.
  claim if result.verdict is :certain
      and clues.any(clue => clue is :tag(_) | :tag_character(_, some(_)) | :other_tag(_)) {
    any pairing in Pairing.all {
      result.candidates[0].animal.fits_in(pairing, clues)
        and any clue in clues { is_really_on_tag(clue, result.candidates[0].animal, pairing) }
    }
  }

  // An animal that wears a tag is never certain to be one that's listed without.
  spec wears_a_tag = has_seen_a_tag(clues) or ignored.has_tag
  claim if result.verdict is :certain and wears_a_tag {
    result.candidates[0].animal.tag != :untagged
  }

  // Digits that were ignored may be those of any other animal.
  claim if ignored.has_digits { result.verdict is not :certain }

  // Any other animal that's been singled out is called certain.
  claim if is_current
      and not ignored.has_digits
      and animals.count(animal => animal.fits(clues)) == 1
      and result.candidates[..] is [only]
      and (clues.any(clue => only.shares_a_character(clue))
        or not clues.any(clue => clue.reads_a_character()))
      and not (only.animal.tag == :untagged and wears_a_tag)
      and clues.any(clue => only.animal.fit(only.best, clue) is :same | :alike) {
    result.verdict is :certain
  }

  var candidates = animals.filter_map(animal => {
    if animal.may_belong_to(name) { candidate.consider(animal, clues) } else { none }
  })

  spec unsorted = candidates
  prove identical(
    unsorted.map(each => each.animal),
    animals.filter(animal => animal.fits(clues) and animal.may_belong_to(name)),
  )
  candidates.sort_by(each => -each.points)
  prove is_permutation(candidates.map(each => each.animal), unsorted.map(each => each.animal))
  verdict: Verdict = match candidates[..] {
    [] => :unlisted
    [only]
      if is_current
        and is_confirmed(only, clues, ignored)
        and not has_rival(animals, clues, name) => :certain
    else => :possible
  }

  Finding { verdict, candidates }
}

// Whether another owner's animal fits. A name isn't something seen, so it can't rule that one out.
fn has_rival(animals: [Animal], clues: [Clue], name: Name?) -> Bool {
  claim result == animals.any(animal => animal.fits(clues) and not animal.may_belong_to(name))

  animals.any(
    animal => not animal.may_belong_to(name) and candidate.consider(animal, clues) is not none
  )
}

// Whether what was sent points to this row. Being the only one left isn't enough, since a blank row
// fits anything. An ignored field never counts for a row, but can count against it here.
fn is_confirmed(only: Candidate, clues: [Clue], ignored: Ignored) -> Bool {
  if ignored.has_digits { return false }  // They may be any other animal's.
  if only.animal.tag == :untagged and may_wear_a_tag(clues, ignored) { return false }

  // A row whose tag is unknown, or only looks alike, is what's left when a stray's tag has ruled
  // out all the others.
  if clues.any(clue => clue.reads_a_character()) {
    return clues.any(clue => only.shares_a_character(clue))
  }

  clues.any(clue => only.animal.fit(only.best, clue) is :same | :alike)
}

// These are the signs of a tag that don't already rule out a row that's listed with none. `short`
// may mean a short tag, or one that any animal could have lost.
fn may_wear_a_tag(clues: [Clue], ignored: Ignored) -> Bool {
  is_tag_short = clues.any(clue => clue is :tag_character(_, none)) and not clues.has(:no_tag)
  is_tag_short or ignored.has_tag
}
