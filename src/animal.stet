// A listed animal, and how it compares with one thing that a volunteer has seen.
import ./words { Sex, Species }

// Each feature's default means that its owner didn't say.
pub data Animal {
  row: Size,               // its row in the spreadsheet
  description: Text = "",  // the owner's own words, for replies
  species: Species? = none,
  sex: Sex? = none,
}

pub type Clue = species(Species) | sex(Sex)

// Only `differs` rules an animal out.
pub type Fit = same | unknown | differs

fn compare<T: Equal>(listed: T?, seen: T) -> Fit {
  value = listed else return :unknown
  if value == seen { :same } else { :differs }
}

pub fn Animal.fit(self, clue: Clue) -> Fit {
  match clue {
    :species(seen) => compare(@species, seen)
    :sex(seen) => compare(@sex, seen)
  }
}

pub fn Animal.fits(self, clues: [Clue]) -> Bool { clues.all(clue => @fit(clue) is not :differs) }
