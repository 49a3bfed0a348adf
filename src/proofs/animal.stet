// Proofs of what never rules an animal out, and that its two tags are never mixed.
part of animal

spec fn Animal.says_nothing_of(self, pairing: Pairing, clue: Clue) -> Bool {
  match clue {
    :tag(_) | :tag_character(_, _) | :no_tag => @tag != :untagged and @printed(pairing) is none
    :tag_color(_) => @tag != :untagged and @tag_color(pairing) is none
    :other_tag(_) => @tag != :untagged and @printed_on_other(pairing) is none
    :species(_) => @species is none
    :sex(_) => @sex is none
    :coat(_) => @coat is none
    :marking(which, _) => not @markings.has(which)
  }
}

// Seeing a feature that the owner didn't list neither confirms the animal nor costs it any points.
pub proof fn an_unlisted_feature_counts_for_nothing(
  animal: Animal,
  pairing: Pairing,
  clues: List<Clue>,
  at: Size,
) {
  require at < clues.size and animal.says_nothing_of(pairing, clues[at])
  claim animal.fit(pairing, clues[at]) is :unknown
  claim animal.likelihood(pairing, clues) == animal.likelihood(pairing, clues.without(at))
}

// Whether it's the same tag, perhaps without its color or what's printed on it.
spec fn says_no_more(vague: ListedTag?, full: ListedTag?) -> Bool {
  less = vague else return full is none
  full is some(more)
    and (less.printed is none or less.printed == more.printed)
    and (less.color is none or less.color == more.color)
}

// An animal that fits would still fit if its owner had left any of its features out.
pub proof fn listing_less_rules_nothing_out(full: Animal, vague: Animal, clues: List<Clue>) {
  require vague.tag is none
    or vague.tag == full.tag
    or (vague.tag is some(:tagged(first, second))
      and full.tag is some(:tagged(full_first, full_second))
      and says_no_more(first, full_first)
      and says_no_more(second, full_second))
  require vague.species is none or vague.species == full.species
  require vague.sex is none or vague.sex == full.sex
  require vague.coat is none or vague.coat == full.coat
  require every which, is_present in vague.markings { full.markings.get(which) == is_present }
  claim if full.fits(clues) { vague.fits(clues) }
}

// It would also still fit if the volunteer had seen only some of those things.
pub proof fn seeing_less_rules_nothing_out(animal: Animal, more: List<Clue>, fewer: List<Clue>) {
  require every clue in fewer { more.has(clue) }
  claim if animal.fits(more) { animal.fits(fewer) }
}

// Whether it's the same tag, apart from any leading zeros that `short` has lost.
spec fn differs_only_in_zeros(short: ListedTag?, full: ListedTag?) -> Bool {
  short == full
    or (short is some(ListedTag { printed: some(kept), color })
      and full is some(ListedTag { printed: some(whole), color: full_color })
      and color == full_color
      and tag_match.has_lost_zeros(kept, whole))
}

// And it would still fit if either tag were listed without its leading zeros.
pub proof fn losing_zeros_rules_nothing_out(
  animal: Animal,
  listing: Listing,
  pairing: Pairing,
  clue: Clue,
) {
  spec shortened = Animal { ..animal, tag: listing }

  require listing is :tagged(_, _)
  require every each: Pairing {
    differs_only_in_zeros(shortened.in_hand(each), animal.in_hand(each))
  }

  claim if animal.fit(pairing, clue) is not :differs {
    shortened.fit(pairing, clue) is not :differs
  }

  (kept, whole) = if clue is :other_tag(_) {
    (shortened.printed_on_other(pairing), animal.printed_on_other(pairing))
  } else {
    (shortened.printed(pairing), animal.printed(pairing))
  }

  if clue is :tag(reading) | :other_tag(reading)
      and kept is some(short)
      and whole is some(full)
      and short != full {
    tag_match.lost_zeros_never_hide_a_tag(short, full, reading)
  }
}

// Whether the row could be that of an animal whose tag in hand has this printed on it.
spec fn Animal.may_wear(self, pairing: Pairing, printed: Tag) -> Bool {
  listed = @printed(pairing) else return @tag != :untagged
  listed == printed or tag_match.has_lost_zeros(listed, printed)
}

// A true `rightN` answer never rules the animal out, even if it's a zero that the list lost. The
// answer is `short`, or none here, past the start of the printed tag.
pub proof fn a_true_character_rules_nothing_out(
  animal: Animal,
  pairing: Pairing,
  printed: Tag,
  place: Place,
) {
  require animal.may_wear(pairing, printed)
  claim animal.fit(pairing, :tag_character(place, printed.characters.reversed().get(place - 1)))
    is not :differs
}

// Nor does a muddy reading, even if the list has lost zeros as well.
pub proof fn a_muddy_reading_rules_nothing_out(
  animal: Animal,
  pairing: Pairing,
  printed: Tag,
  reading: Reading,
  edges: [Int],
) {
  require animal.may_wear(pairing, printed), tag_match.is_smudged(printed, reading, edges)
  claim animal.fit(pairing, :tag(reading)) is not :differs

  tag_match.mud_never_hides_a_tag(printed, reading, edges)
  if animal.printed(pairing) is some(listed) and listed != printed {
    tag_match.lost_zeros_never_hide_a_tag(listed, printed, reading)
  }
}

// A tag as it really is.
pub data WornTag { printed: Tag, color: TagColor }

// Whether all that the owner says of the tag is true, apart from lost zeros.
spec fn describes(listed: ListedTag, worn: WornTag) -> Bool {
  (listed.color is none or listed.color == worn.color)
    and if listed.printed is some(printed) {
      printed == worn.printed or tag_match.has_lost_zeros(printed, worn.printed)
    }
}

// By `tag_match.mud_never_hides_a_tag`, any muddy reading of a tag is close to it.
spec fn could_be_seen(clue: Clue, in_hand: WornTag, other: WornTag) -> Bool {
  match clue {
    :tag(reading) => tag_match.is_close(reading, in_hand.printed)
    :tag_character(place, seen) => seen == in_hand.printed.characters.reversed().get(place - 1)
    :tag_color(seen) => tag_color.are_alike(in_hand.color, seen)
    :other_tag(reading) => tag_match.is_close(reading, other.printed)
    else => false
  }
}

// Whichever listed tag is in hand, nothing that could be seen of the two rules the animal out. The
// other tag needn't be listed.
pub proof fn either_tag_may_be_in_hand(
  animal: Animal,
  in_hand: WornTag,
  other: WornTag,
  clues: List<Clue>,
) {
  require animal.tag is some(:tagged(first, second)) and match second {
    none => describes(first, in_hand)
    some(last) => (describes(first, in_hand) and describes(last, other))
      or (describes(last, in_hand) and describes(first, other))
  }

  require every clue in clues { could_be_seen(clue, in_hand, other) }
  claim animal.fits(clues)

  pairing: Pairing = if animal.is_true_pairing(:first_in_hand, in_hand, other) {
    :first_in_hand
  } else {
    :second_in_hand
  }

  prove every clue in clues { animal.fit(pairing, clue) is not :differs } by {
    the_true_pairing_fits(animal, pairing, in_hand, other, clue)
  }
}

spec fn Animal.is_true_pairing(self, pairing: Pairing, in_hand: WornTag, other: WornTag) -> Bool {
  @in_hand(pairing) is some(held)
    and describes(held, in_hand)
    and if @other_tag(pairing) is some(listed) { describes(listed, other) }
}

proof fn the_true_pairing_fits(
  animal: Animal,
  pairing: Pairing,
  in_hand: WornTag,
  other: WornTag,
  clue: Clue,
) {
  require animal.is_true_pairing(pairing, in_hand, other), could_be_seen(clue, in_hand, other)
  claim animal.fit(pairing, clue) is not :differs

  match clue {
    :tag(reading) => if animal.printed(pairing) is some(listed) and listed != in_hand.printed {
      tag_match.lost_zeros_never_hide_a_tag(listed, in_hand.printed, reading)
    }
    // The other tag may have lost zeros too.
    :other_tag(reading) => if animal.printed_on_other(pairing) is some(listed)
        and listed != other.printed {
      tag_match.lost_zeros_never_hide_a_tag(listed, other.printed, reading)
    }
    else => {}
  }
}

// Whether a row with just the tag in hand would fit, and `other` fits each reading of the other
// tag.
spec fn Animal.fits_holding(self, in_hand: ListedTag, other: ListedTag, clues: [Clue]) -> Bool {
  Animal { ..self, tag: :tagged(in_hand, none) }.fits(clues) and every clue in clues {
    if clue is :other_tag(reading) and other.printed is some(printed) {
      tag_match.is_close(reading, printed)
    }
  }
}

// What's seen on one tag is never matched partly with one listed tag and partly with the other.
pub proof fn two_tags_are_never_mixed(
  animal: Animal,
  first: ListedTag,
  second: ListedTag,
  clues: List<Clue>,
) {
  require animal.tag == :tagged(first, second)
  claim animal.fits(clues)
    == (animal.fits_holding(first, second, clues) or animal.fits_holding(second, first, clues))
}
