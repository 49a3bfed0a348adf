// The words that owners and volunteers use to describe an animal. Each parser takes lower case, and
// returns none for a word that it doesn't know.

pub type Species = cattle | sheep | goat
pub type Sex = female | male

// A buck or a wether may be a sheep or a goat, so those words name no species.
pub fn parse_species(word: Str) -> Species? {
  match word {
    "cattle" | "bovine" | "cow" | "heifer" | "bull" | "steer" | "ox" | "calf" => :cattle
    "sheep" | "ovine" | "ewe" | "ram" | "lamb" => :sheep
    "goat" | "caprine" | "doe" | "nanny" | "billy" | "kid" => :goat
    else => none
  }
}

// A castrated male is just a male, since a volunteer may not tell a steer from a bull.
pub fn parse_sex(word: Str) -> Sex? {
  match word {
    "female" | "f" | "cow" | "heifer" | "ewe" | "doe" | "nanny" => :female
    "male" | "m" | "bull" | "steer" | "ram" | "wether" | "buck" | "billy" => :male
    else => none
  }
}

pub fn parse_yes_or_no(word: Str) -> Bool? {
  match word {
    "yes" | "y" => true
    "no" | "n" => false
    else => none
  }
}
