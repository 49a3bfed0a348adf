// Coat colors, and the different names that people give them.

pub type Color = black | gray | white | tan | red | brown

// The colors on one animal. `parse` gives each just once, in the order above.
pub type Coat = List<Color> where not it.is_empty()

const separators = ascii_set(" /,;-&+")

// What someone else might call a color, or what it looks like under ash, dust or sun-bleaching.
table may_be_called(color: Color, name: Color) -> Bool {
  :black | :black or :gray or :brown        => true
  :gray  | :gray or :black or :white        => true
  :white | :white or :gray or :tan          => true
  :tan   | :tan or :white or :red or :brown => true
  :red   | :red or :tan or :brown           => true
  :brown | :brown or :black or :tan or :red => true
  _      | _                                => false
}

claim every color: Color { may_be_called(color, color) }

// It doesn't matter whether the owner or the volunteer used which name.
claim every a: Color {
  every b: Color { may_be_called(a, b) == may_be_called(b, a) }
}

// One color in common is enough, since one person's "red" cow is another's "red and white".
pub fn are_alike(listed: Coat, seen: Coat) -> Bool {
  claim every color in listed {
    every name in seen {
      if may_be_called(color, name) { result }
    }
  }

  claim if result {
    any color in listed {
      any name in seen { may_be_called(color, name) }
    }
  }

  listed.any(color => seen.any(name => may_be_called(color, name)))
}

// A word that only shades or joins other words names no color.
fn colors_named(word: Str) -> List<Color>? {
  match word {
    "black" | "blk" | "ebony" => [:black]
    "gray" | "grey" | "grayish" | "greyish" | "silver" | "blue" | "smoky" | "charcoal" => [:gray]
    "white" | "cream" | "ivory" => [:white]
    "tan" | "fawn" | "beige" | "buckskin" | "blond" | "blonde" | "gold" | "yellow" => [:tan]
    "red" | "reddish" | "rust" | "ginger" | "orange" | "sorrel" | "chestnut" => [:red]
    "brown" | "brownish" | "chocolate" | "liver" | "bay" | "mahogany" | "moorit" => [:brown]
    "dun" => [:gray, :tan]
    "roan" => [:gray, :red]
    "brindle" => [:black, :brown]
    "" | "and" | "or" | "with" | "dark" | "light" | "pale" | "off" | "solid" | "mostly" => []
    else => none
  }
}

pub fn is_color_name(word: Str) -> Bool {
  colors_named(word) is some(colors) and not colors.is_empty()
}

// Reads lower-case text such as "dark red and white". Returns none if any word is unfamiliar, since
// that may be the color that the other person named.
pub fn parse(text: Str) -> Coat? {
  var named = List<Color>()
  for word in text.split_in(separators) { named.extend(try colors_named(word)) }

  Coat.of(Color.all.filter(color => named.has(color)))
}
