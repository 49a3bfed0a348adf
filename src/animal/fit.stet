// How a listed animal compares with what a volunteer has seen.
part of animal

// Only `differs` rules an animal out. The points just put the candidates in order.
pub table Fit | points: Int {
  same        | 2
  alike       | 1
  unknown     | 0
  differs     | 0
}

fn compare<T: Equal>(listed: T?, seen: T) -> Fit {
  value = listed else return :unknown
  if value == seen { :same } else { :differs }
}

fn compare_tags(listed: Tag, reading: Reading) -> Fit {
  if not tag_match.is_close(reading, listed) { return :differs }
  if tag_match.is_exact(reading, listed) { :same } else { :alike }
}

fn compare_characters(listed: Tag, place: Place, seen: u8?) -> Fit {
  character = tag.character_at(listed, place)
  is_lost_zero = character is none and seen == '0' and tag.is_number(listed)
  if character == seen { :same } else if is_lost_zero { :alike } else { :differs }
}

fn compare_tag_colors(listed: TagColor, seen: TagColor) -> Fit {
  if listed == seen { :same } else if tag_color.are_alike(listed, seen) { :alike } else { :differs }
}

fn compare_coats(listed: Coat, seen: Coat) -> Fit {
  if listed.colors == seen.colors { return :same }
  if coat.are_alike(listed, seen) { :alike } else { :differs }
}

pub fn Animal.fit(self, pairing: Pairing, clue: Clue) -> Fit {
  // A tag or a color that's only similar doesn't rule the animal out.
  claim if clue is :tag(reading) and @printed(pairing) is some(listed) {
    (result is :same | :alike) == tag_match.is_close(reading, listed)
  }

  claim if clue is :other_tag(reading) and @printed_on_other(pairing) is some(listed) {
    (result is :same | :alike) == tag_match.is_close(reading, listed)
  }

  claim if clue is :tag_color(seen) and @tag_color(pairing) is some(listed) {
    (result is not :differs) == tag_color.are_alike(listed, seen)
  }

  claim if clue is :coat(seen) and @coat is some(listed) and coat.are_alike(listed, seen) {
    result is :same | :alike
  }

  // Any coat may look gray under ash, to the volunteer or to the owner.
  claim if clue is :coat(seen)
      and @coat is some(listed)
      and (seen.colors.has(:gray) or listed.colors.has(:gray)) {
    result is :same | :alike
  }

  // A tag that's been torn off doesn't rule the animal out.
  claim if clue is :no_tag { result is not :differs }

  // But a character that was read clean rules out a tag that has another in that place. Unless it's
  // a zero, it also rules out one that's too short.
  claim if clue is :tag_character(place, seen) and @printed(pairing) is some(listed) {
    match listed.characters.reversed().get(place - 1) {
      some(character) => result == if seen == character { :same } else { :differs }
      none => seen is none or seen == '0' or result is :differs
    }
  }

  is_untagged = @tag is some(:untagged)
  match clue {
    :no_tag | :tag_character(_, none) if is_untagged => :same
    :tag(_) | :tag_character(_, _) | :tag_color(_) | :other_tag(_) if is_untagged => :differs
    :tag(reading) => compare_tags(@printed(pairing) else return :unknown, reading)
    :tag_character(place, seen) =>
      compare_characters(@printed(pairing) else return :unknown, place, seen)
    // Tags get torn off, so the lack of one says nothing against an animal that had one.
    :no_tag => :unknown
    :tag_color(seen) => compare_tag_colors(@tag_color(pairing) else return :unknown, seen)
    :other_tag(reading) => compare_tags(@printed_on_other(pairing) else return :unknown, reading)
    :species(seen) => compare(@species, seen)
    :sex(seen) => compare(@sex, seen)
    :coat(seen) => compare_coats(@coat else return :unknown, seen)
    :marking(which, is_present) => compare(@markings.get(which), is_present)
  }
}

pub spec fn Animal.fits_in(self, pairing: Pairing, clues: [Clue]) -> Bool {
  (pairing is :first_in_hand or @tag is some(:tagged(_, some(_))))
    and every clue in clues { @fit(pairing, clue) is not :differs }
}

pub spec fn Animal.fits(self, clues: [Clue]) -> Bool {
  @fits_in(:first_in_hand, clues) or @fits_in(:second_in_hand, clues)
}

// Whether a character that was read falls on the very same character of its listed tag.
pub fn Animal.shares_a_character(self, pairing: Pairing, clue: Clue) -> Bool {
  match clue {
    :tag(reading) =>
      @printed(pairing) is some(listed) and tag_match.shares_a_character(reading, listed)
    :other_tag(reading) =>
      @printed_on_other(pairing) is some(listed) and tag_match.shares_a_character(reading, listed)
    :tag_character(place, some(seen)) =>
      @printed(pairing) is some(listed) and tag.character_at(listed, place) == seen
    else => false
  }
}

pub spec fn Animal.likelihood(self, pairing: Pairing, clues: [Clue]) -> Int {
  clues.sum(clue => clue.weight() * @fit(pairing, clue).points)
}

// Returns none if the animal doesn't fit in this pairing.
pub fn Animal.points(self, pairing: Pairing, clues: [Clue]) -> Int? {
  // Other claims are about one clue at a time, so nothing else may rule the animal out.
  claim (result is not none) == @fits_in(pairing, clues)
  claim if result is some(points) { points == @likelihood(pairing, clues) }

  if pairing is :second_in_hand and not @has_two_tags() { return none }
  var total = 0
  for clue in clues {
    fit = @fit(pairing, clue)
    if fit is :differs { return none }
    total += clue.weight() * fit.points
  }

  total
}
