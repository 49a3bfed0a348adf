fn alike(listed: Str, seen: Str) -> Bool? { are_alike(try parse(listed), try parse(seen)) }

expect parse("grey") == parse("silver")
expect parse("white & black") == Coat.of([:black, :white])
expect parse("dark reddish-brown") == Coat.of([:red, :brown])

test "a coat that isn't wholly understood is unknown" {
  expect parse(each("grulla", "grulla/white", "not black", "dark", "")) is none
}

test "each everyday word names its color" {
  for (color, names) in [
    (Color.black, "black blk ebony"),
    (:gray, "gray grey grayish greyish silver blue smoky charcoal"),
    (:white, "white cream ivory"),
    (:tan, "tan fawn beige buckskin blond blonde gold yellow"),
    (:red, "red reddish rust ginger orange sorrel chestnut"),
    (:brown, "brown brownish chocolate liver bay mahogany moorit"),
  ] {
    for name in names.words() { expect (name, parse(name)) == (name, Coat.of([color])) }
  }
}

expect parse("dun") == Coat.of([:gray, :tan])
expect parse("roan") == Coat.of([:gray, :red])
expect parse("brindle") == Coat.of([:black, :brown])

test "a shade changes no color, and isn't one by itself" {
  shade = each("dark", "light", "pale", "off", "solid", "mostly")
  expect parse("{shade} white") == Coat.of([:white])
  expect parse(shade) is none
}

test "two colors can be joined in any of the usual ways" {
  joiner = each(" ", "/", ", ", ";", "-", "&", "+", " and ", " or ", " with ")
  expect parse("red{joiner}white") == Coat.of([:white, :red])
}

test "each pair of similar colors is alike both ways round, and no other pair is" {
  similar = "black/gray black/brown gray/white white/tan tan/red tan/brown red/brown"
  listed = each(Color.all).name
  seen = each(Color.all).name
  is_pair = similar.words().any(pair => pair == "{listed}/{seen}" or pair == "{seen}/{listed}")
  expect alike(listed, seen) == (listed == seen or is_pair)
}

expect alike("chestnut", "brown") == true
expect alike("white", "gray") == true
expect alike("red", "white/red") == true
expect alike("black and white", "cream") == true
expect alike("black", "white") == false
expect alike("red", "black/gray") == false
