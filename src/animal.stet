// An animal, as its owner listed it.
import ./clue { Clue }
import ./coat { Coat }
import ./listing { ListedTag, Listing }
import ./marking { Marking }
import ./one_line { OneLine }
import ./owner { Name }
import ./reading { Reading }
import ./tag { Place, Tag }
import ./tag_color { TagColor }
import ./tag_match
import ./words { Sex, Species }

part animal/pairing, animal/fit, proofs/animal

// A reply always has room for this much.
pub const max_description_size = 500
pub type Description = OneLine where it.size <= max_description_size

// Each feature's default means that its owner didn't say.
pub data Animal {
  row: Size,                      // its row in the spreadsheet
  description: Description = "",  // the owner's own words, for replies
  owner: Name? = none,
  tag: Listing? = none,
  species: Species? = none,
  sex: Sex? = none,
  coat: Coat? = none,
  markings: Map<Marking, Bool> = Map(),
}

pub fn Animal.is_listed_under(self, name: Name) -> Bool {
  @owner is some(listed) and name.matches(listed)
}

// A row that names nobody could be anyone's. With no name to go by, so could every row.
pub fn Animal.may_belong_to(self, name: Name?) -> Bool {
  @owner is none or @is_listed_under(name else return true)
}
