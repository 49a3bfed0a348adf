// Finds the listed animals that fit what a volunteer has seen.
import ./animal { Animal, Clue }

pub type Verdict = certain | possible | unlisted

// The likeliest candidate comes first.
pub data Finding { verdict: Verdict, candidates: List<Animal> }

pub fn find(animals: [Animal], clues: [Clue]) -> Finding {
  // The candidates are all the animals that fit, and no others.
  claim is_permutation(result.candidates, animals.filter(animal => animal.fits(clues)))
  claim result.candidates.size == animals.count(animal => animal.fits(clues))
  claim (result.verdict is :unlisted) == result.candidates.is_empty()
  claim if result.verdict is :certain { result.candidates.size == 1 }

  candidates =
    animals.filter(animal => animal.fits(clues)).sorted_by(animal => -animal.likelihood(clues))
  verdict: Verdict = match candidates[..] {
    [] => :unlisted
    // A blank row fits anything, so being the only one left isn't enough.
    [only] if clues.any(clue => only.fit(clue) is :same | :alike) => :certain
    else => :possible
  }

  Finding { verdict, candidates }
}
