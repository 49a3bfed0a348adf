// A listed animal, and how it compares with one thing that a volunteer has seen.
import ./coat { Coat }
import ./marking { Marking }
import ./words { Sex, Species }

// Each feature's default means that its owner didn't say.
pub data Animal {
  row: Size,               // its row in the spreadsheet
  description: Text = "",  // the owner's own words, for replies
  species: Species? = none,
  sex: Sex? = none,
  coat: Coat? = none,
  markings: Map<Marking, Bool> = Map(),
}

pub type Clue = species(Species) | sex(Sex) | coat(Coat) | marking(which: Marking, is_present: Bool)

// Only `differs` rules an animal out.
pub type Fit = same | alike | unknown | differs

fn compare<T: Equal>(listed: T?, seen: T) -> Fit {
  value = listed else return :unknown
  if value == seen { :same } else { :differs }
}

fn compare_coats(listed: Coat, seen: Coat) -> Fit {
  if listed == seen { :same } else if coat.are_alike(listed, seen) { :alike } else { :differs }
}

pub fn Animal.fit(self, clue: Clue) -> Fit {
  match clue {
    :species(seen) => compare(@species, seen)
    :sex(seen) => compare(@sex, seen)
    :coat(seen) => compare_coats(@coat else return :unknown, seen)
    :marking(which, is_present) => compare(@markings.get(which), is_present)
  }
}

pub fn Animal.fits(self, clues: [Clue]) -> Bool { clues.all(clue => @fit(clue) is not :differs) }
