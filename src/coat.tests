fn alike(listed: Str, seen: Str) -> Bool? { are_alike(try parse(listed), try parse(seen)) }

expect parse("grey") == parse("silver")
expect parse("white & black") == Coat.of([:black, :white])
expect parse("dark reddish-brown") == Coat.of([:red, :brown])

test "a coat that isn't wholly understood is unknown" {
  expect parse(each("grulla", "grulla/white", "not black", "dark", "")) is none
}

expect alike("chestnut", "brown") == true
expect alike("white", "gray") == true
expect alike("red", "white/red") == true
expect alike("black and white", "cream") == true
expect alike("black", "white") == false
expect alike("red", "black/gray") == false
