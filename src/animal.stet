// A listed animal, and how it compares with one thing that a volunteer has seen.
import ./coat { Coat }
import ./marking { Marking }
import ./tag { ListedTag, Listing, Place, Reading, Tag }
import ./tag_color { TagColor }
import ./words { OneLine, Sex, Species }

// A reply always has room for this much.
pub const max_description_size = 500
pub type Description = OneLine where it.size <= max_description_size

// Each feature's default means that its owner didn't say.
pub data Animal {
  row: Size,                      // its row in the spreadsheet
  description: Description = "",  // the owner's own words, for replies
  tag: Listing? = none,
  species: Species? = none,
  sex: Sex? = none,
  coat: Coat? = none,
  markings: Map<Marking, Bool> = Map(),
}

// What the row says is printed on its tag.
pub fn Animal.printed(self) -> read Tag? {
  some(:tagged(listed)) = @tag else return none
  try listed.printed
}

pub fn Animal.tag_color(self) -> TagColor? {
  some(:tagged(listed)) = @tag else return none
  listed.color
}

pub type Clue =
  | tag(Reading)
  // This was read where the tag is clean, so it has no look-alikes. It's none past the tag's start.
  | tag_character(place: Place, character: u8?)
  | no_tag
  | tag_color(TagColor)
  | species(Species)
  | sex(Sex)
  | coat(Coat)
  | marking(which: Marking, is_present: Bool)

pub fn Clue.field(self) -> Str {
  match self {
    :tag(_) | :tag_character(_, _) | :no_tag => "tag"
    :tag_color(_) => "tag-color"
    :species(_) => "species"
    :sex(_) => "sex"
    :coat(_) => "color"
    :marking(which, _) => which.field
  }
}

// `tag.parse_reading` gives no reading without a character in it.
pub fn Clue.reads_a_character(self) -> Bool { self is :tag(_) | :tag_character(_, some(_)) }

// Each character that was read counts for as much as any other feature.
fn Clue.weight(self) -> Size {
  if self is :tag(reading) { tag.characters_read(reading) } else { 1 }
}

// Only `differs` rules an animal out. The points just put the candidates in order.
pub table Fit | points: Int {
  same        | 2
  alike       | 1
  unknown     | 0
  differs     | 0
}

fn compare<T: Equal>(listed: T?, seen: T) -> Fit {
  value = listed else return :unknown
  if value == seen { :same } else { :differs }
}

fn compare_tags(listing: Listing, reading: Reading) -> Fit {
  :tagged(in_hand) = listing else return :differs
  listed = in_hand.printed else return :unknown
  if not tag.is_close(reading, listed) { return :differs }
  if tag.is_exact(reading, listed) { :same } else { :alike }
}

fn compare_characters(listing: Listing, place: Place, seen: u8?) -> Fit {
  :tagged(in_hand) = listing else return if seen is none { :same } else { :differs }
  listed = in_hand.printed else return :unknown
  character = tag.character_at(listed, place)
  is_lost_zero = character is none and seen == '0' and tag.is_number(listed)
  if character == seen { :same } else if is_lost_zero { :alike } else { :differs }
}

fn compare_tag_colors(listing: Listing, seen: TagColor) -> Fit {
  :tagged(in_hand) = listing else return :differs
  listed = in_hand.color else return :unknown
  if listed == seen { :same } else if tag_color.are_alike(listed, seen) { :alike } else { :differs }
}

fn compare_coats(listed: Coat, seen: Coat) -> Fit {
  if listed == seen { :same } else if coat.are_alike(listed, seen) { :alike } else { :differs }
}

pub fn Animal.fit(self, clue: Clue) -> Fit {
  // A tag or a color that's only similar doesn't rule the animal out.
  claim if clue is :tag(reading) and @printed() is some(listed) {
    (result is :same | :alike) == tag.is_close(reading, listed)
  }

  claim if clue is :coat(seen) and @coat is some(listed) and coat.are_alike(listed, seen) {
    result is :same | :alike
  }

  // A tag that's been torn off doesn't either.
  claim if clue is :no_tag { result is not :differs }

  // But a character that was read clean rules out a tag that has another in that place. Unless it's
  // a zero, it also rules out one that's too short.
  claim if clue is :tag_character(place, seen) and @printed() is some(listed) {
    match listed.characters.reversed().get(place - 1) {
      some(character) => result == if seen == character { :same } else { :differs }
      none => seen is none or seen == '0' or result is :differs
    }
  }

  match clue {
    :tag(reading) => compare_tags(@tag else return :unknown, reading)
    :tag_character(place, seen) => compare_characters(@tag else return :unknown, place, seen)
    // Tags get torn off, so the lack of one says nothing against an animal that had one.
    :no_tag => if @tag == :untagged { :same } else { :unknown }
    :tag_color(seen) => compare_tag_colors(@tag else return :unknown, seen)
    :species(seen) => compare(@species, seen)
    :sex(seen) => compare(@sex, seen)
    :coat(seen) => compare_coats(@coat else return :unknown, seen)
    :marking(which, is_present) => compare(@markings.get(which), is_present)
  }
}

pub fn Animal.fits(self, clues: [Clue]) -> Bool {
  // Other claims are about one clue at a time, so nothing else may rule the animal out.
  claim result == not any clue in clues { @fit(clue) is :differs }

  clues.all(clue => @fit(clue) is not :differs)
}

// Whether a character that was read falls on the very same character of the listed tag.
pub fn Animal.shares_a_character(self, clue: Clue) -> Bool {
  listed = @printed() else return false
  match clue {
    :tag(reading) => tag.shares_a_character(reading, listed)
    :tag_character(place, some(seen)) => tag.character_at(listed, place) == seen
    else => false
  }
}

pub fn Animal.likelihood(self, clues: [Clue]) -> Int {
  clues.sum(clue => clue.weight() * @fit(clue).points)
}

spec fn Animal.says_nothing_of(self, clue: Clue) -> Bool {
  match clue {
    :tag(_) | :tag_character(_, _) | :no_tag | :tag_color(_) => @tag is none
    :species(_) => @species is none
    :sex(_) => @sex is none
    :coat(_) => @coat is none
    :marking(which, _) => not @markings.has(which)
  }
}

// Seeing a feature that the owner didn't list neither confirms the animal nor costs it any points.
pub proof fn an_unlisted_feature_counts_for_nothing(animal: Animal, clues: List<Clue>, at: Size) {
  require at < clues.size and animal.says_nothing_of(clues[at])
  claim animal.fit(clues[at]) is :unknown
  claim animal.likelihood(clues) == animal.likelihood(clues.without(at))
}

// An animal that fits would still fit if its owner had left any of its features out.
pub proof fn listing_less_rules_nothing_out(full: Animal, vague: Animal, clues: List<Clue>) {
  require vague.tag is none or vague.tag == full.tag
  require vague.species is none or vague.species == full.species
  require vague.sex is none or vague.sex == full.sex
  require vague.coat is none or vague.coat == full.coat
  require every which, is_present in vague.markings { full.markings.get(which) == is_present }
  claim if full.fits(clues) { vague.fits(clues) }
}

// It would also still fit if the volunteer had seen only some of those things.
pub proof fn seeing_less_rules_nothing_out(animal: Animal, more: List<Clue>, fewer: List<Clue>) {
  require every clue in fewer { more.has(clue) }
  claim if animal.fits(more) { animal.fits(fewer) }
}

// And it would still fit if its tag were listed without its leading zeros.
pub proof fn losing_zeros_rules_nothing_out(animal: Animal, short: Tag, clue: Clue) {
  require animal.printed() is some(full) and tag.has_lost_zeros(short, full)
  claim if animal.tag is some(:tagged(listed)) and animal.fit(clue) is not :differs {
    Animal { ..animal, tag: :tagged(ListedTag { ..listed, printed: short }) }.fit(clue)
      is not :differs
  }

  if animal.printed() is some(full) and clue is :tag(reading) {
    tag.lost_zeros_never_hide_a_tag(short, full, reading)
  }
}

// Whether the row could be that of an animal whose tag has this printed on it.
spec fn Animal.may_wear(self, printed: Tag) -> Bool {
  match @tag {
    none => true
    some(:untagged) => false
    some(:tagged(_)) => if @printed() is some(listed) {
      listed == printed or tag.has_lost_zeros(listed, printed)
    }
  }
}

// A true `rightN` answer never rules the animal out, even if it's a zero that the list lost. The
// answer is `short`, or none here, past the start of the printed tag.
pub proof fn a_true_character_rules_nothing_out(animal: Animal, printed: Tag, place: Place) {
  require animal.may_wear(printed)
  claim animal.fit(:tag_character(place, printed.characters.reversed().get(place - 1)))
    is not :differs
}

// Nor does a muddy reading, even if the list has lost zeros as well.
pub proof fn a_muddy_reading_rules_nothing_out(
  animal: Animal,
  printed: Tag,
  reading: Reading,
  edges: [Int],
) {
  require animal.may_wear(printed), tag.is_smudged(printed, reading, edges)
  claim animal.fit(:tag(reading)) is not :differs

  tag.mud_never_hides_a_tag(printed, reading, edges)
  if animal.printed() is some(listed) and listed != printed {
    tag.lost_zeros_never_hide_a_tag(listed, printed, reading)
  }
}
