// An animal that fits, and how its tags pair with those that were seen.
import ./animal { Animal, Pairing }
import ./clue { Clue }
import ./tag { Tag }
import ./tag_color { TagColor }

// A long reading is slow to match, so this is worked out just once for each lookup.
pub data Candidate {
  animal: Animal,
  best: Pairing,
  points: Int,         // in the best pairing
  fits_swapped: Bool,  // whether the other pairing fits too
}

// The best pairing is the one that fits with most points, and a tie goes to the first.
pub spec fn Candidate.is_paired_for(self, clues: [Clue]) -> Bool {
  rival = @animal.likelihood(@best.swapped(), clues)
  @animal.fits_in(@best, clues)
    and @points == @animal.likelihood(@best, clues)
    and @fits_swapped == @animal.fits_in(@best.swapped(), clues)
    and if @fits_swapped {
      @points > rival or (@points == rival and @best is :first_in_hand)
    }
}

// Returns none if the animal doesn't fit.
pub fn consider(animal: Animal, clues: [Clue]) -> Candidate? {
  claim (result is not none) == animal.fits(clues)
  claim if result is some(found) {
    identical(found.animal, animal) and found.is_paired_for(clues)
  }

  first = animal.points(:first_in_hand, clues)
  second = animal.points(:second_in_hand, clues)
  fits_swapped = first is not none and second is not none
  if second is some(points) and not (first is some(rival) and rival >= points) {
    return Candidate { animal, best: :second_in_hand, points, fits_swapped }
  }

  Candidate { animal, best: :first_in_hand, points: try first, fits_swapped }
}

pub fn Candidate.printed(self) -> read Tag? { @animal.printed(@best) }
pub fn Candidate.tag_color(self) -> TagColor? { @animal.tag_color(@best) }

// Whether none of its pairings would still fit after this answer.
pub fn Candidate.is_ruled_out_by(self, answer: Clue) -> Bool {
  @animal.fit(@best, answer) is :differs
    and (not @fits_swapped or @animal.fit(@best.swapped(), answer) is :differs)
}

// Any pairing that fits will do.
pub fn Candidate.shares_a_character(self, clue: Clue) -> Bool {
  @animal.shares_a_character(@best, clue)
    or (@fits_swapped and @animal.shares_a_character(@best.swapped(), clue))
}

// Scoring foresees just what the next request will find.
pub proof fn ruled_out_means_it_would_not_fit(
  candidate: Candidate,
  clues: List<Clue>,
  answer: Clue,
) {
  require candidate.is_paired_for(clues)
  claim candidate.is_ruled_out_by(answer) == not candidate.animal.fits(clues + [answer])
}
