// Coat colors, and the different names that people give them.

pub type Color = black | gray | white | tan | red | brown

// The colors on one animal. `parse` gives each just once, in the order above.
pub type Colors = List<Color> where not it.is_empty()

pub data Coat { colors: Colors, is_dark: Bool = false, is_light: Bool = false }

const separators = ascii_set(" /,;-&+")

// What someone else might call a color, or what it looks like under ash, dust or sun-bleaching.
table may_be_called(color: Color, name: Color) -> Bool {
  :gray  | _                                => true
  _      | :gray                            => true
  :black | :black or :brown                 => true
  :white | :white or :tan                   => true
  :tan   | :tan or :white or :red or :brown => true
  :red   | :red or :tan or :brown           => true
  :brown | :brown or :black or :tan or :red => true
  _      | _                                => false
}

claim every color: Color { may_be_called(color, color) }

// It doesn't matter whether the owner or the volunteer used which name.
claim every a: Color {
  every b: Color { may_be_called(a, b) == may_be_called(b, a) }
}

fn Coat.may_pass_for(self, other: Coat) -> Bool {
  (@is_dark and other.colors.has(:black)) or (@is_light and other.colors.has(:white))
}

// One color in common is enough, since one person's "red" cow is another's "red and white".
pub fn are_alike(listed: Coat, seen: Coat) -> Bool {
  // Either of them may have said dark for the other's black, or light for the other's white.
  spec is_shade = (listed.is_dark and seen.colors.has(:black))
    or (seen.is_dark and listed.colors.has(:black))
    or (listed.is_light and seen.colors.has(:white))
    or (seen.is_light and listed.colors.has(:white))
  claim if is_shade { result }

  claim every color in listed.colors {
    every name in seen.colors {
      if may_be_called(color, name) { result }
    }
  }

  claim if result and not is_shade {
    any color in listed.colors {
      any name in seen.colors { may_be_called(color, name) }
    }
  }

  listed.colors.any(color => seen.colors.any(name => may_be_called(color, name)))
    or listed.may_pass_for(seen)
    or seen.may_pass_for(listed)
}

// Filler joins or softens the other words, and says nothing of the coat.
type Meaning = colors(List<Color>) | dark | light | filler

fn meaning_of(word: Str) -> Meaning? {
  match word {
    "black" | "blk" | "ebony" => :colors([:black])
    "gray" | "grey" | "grayish" | "greyish" | "silver" | "blue" | "smoky" | "charcoal" =>
      :colors([:gray])
    "white" | "cream" | "ivory" => :colors([:white])
    "tan" | "fawn" | "beige" | "buckskin" | "blond" | "blonde" | "gold" | "yellow" =>
      :colors([:tan])
    "red" | "reddish" | "rust" | "ginger" | "orange" | "sorrel" | "chestnut" => :colors([:red])
    "brown" | "brownish" | "chocolate" | "liver" | "bay" | "mahogany" | "moorit" =>
      :colors([:brown])
    "dun" => :colors([:gray, :tan])
    "roan" => :colors([:gray, :red])
    "brindle" => :colors([:black, :brown])
    "dark" => :dark
    "light" | "pale" => :light
    "" | "and" | "or" | "with" | "off" | "solid" | "mostly" => :filler
    else => none
  }
}

pub fn is_color_name(word: Str) -> Bool { meaning_of(word) is some(:colors(_)) }

// Reads lower-case text such as "dark red and white". Returns none if any word is unfamiliar, since
// that may be the color that the other person named.
pub fn parse(text: Str) -> Coat? {
  var named = List<Color>(), is_dark = false, is_light = false
  for word in text.split_in(separators) {
    match try meaning_of(word) {
      :colors(colors) => named.extend(colors)
      :dark => is_dark = true
      :light => is_light = true
      :filler => {}
    }
  }

  Coat { colors: try Colors.of(Color.all.filter(color => named.has(color))), is_dark, is_light }
}
