// One thing that a volunteer has seen.
import ./coat { Coat }
import ./marking { Marking }
import ./reading { Reading, characters_read }
import ./tag { Place }
import ./tag_color { TagColor }
import ./words { Sex, Species }

// What a volunteer can describe, and its field in requests and replies. Each marking has one too.
pub table Feature | field: Str {
  tag             | "tag"
  tag_color       | "tag-color"
  other_tag       | "other-tag"
  species         | "species"
  sex             | "sex"
  color           | "color"
}

// What's seen of a tag is about the one in hand, except for `other_tag`.
pub type Clue =
  | tag(Reading)
  // This was read where the tag is clean, so it has no look-alikes. It's none past the tag's start.
  | tag_character(place: Place, character: u8?)
  | no_tag
  | tag_color(TagColor)
  | other_tag(Reading)
  | species(Species)
  | sex(Sex)
  | coat(Coat)
  | marking(which: Marking, is_present: Bool)

pub fn Clue.field(self) -> Str {
  match self {
    :tag(_) | :tag_character(_, _) | :no_tag => Feature.tag.field
    :tag_color(_) => Feature.tag_color.field
    :other_tag(_) => Feature.other_tag.field
    :species(_) => Feature.species.field
    :sex(_) => Feature.sex.field
    :coat(_) => Feature.color.field
    :marking(which, _) => which.field
  }
}

// `reading.parse` gives no reading without a character in it.
pub fn Clue.reads_tag_in_hand(self) -> Bool { self is :tag(_) | :tag_character(_, some(_)) }
pub fn Clue.reads_a_character(self) -> Bool { @reads_tag_in_hand() or self is :other_tag(_) }

// Each character that was read counts for as much as any other feature.
pub fn Clue.weight(self) -> Size {
  if self is :tag(reading) | :other_tag(reading) { characters_read(reading) } else { 1 }
}
