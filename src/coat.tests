import ./helpers { load, reply_to }

fn alike(listed: Str, seen: Str) -> Bool? { are_alike(try parse(listed), try parse(seen)) }

expect parse("grey") == parse("silver")
expect parse("white & black")?.colors == Colors.of([:black, :white])
expect parse("dark reddish-brown")?.colors == Colors.of([:red, :brown])

test "a coat that isn't wholly understood is unknown" {
  expect parse(each("grulla", "grulla/white", "not black", "dark", "")) is none
}

test "each everyday word names its color" {
  for (color, names) in [
    (Color.black, "black blk ebony"),
    (:gray, "gray grey grayish greyish silver blue smoky charcoal"),
    (:white, "white cream ivory"),
    (:tan, "tan fawn beige buckskin blond blonde gold yellow"),
    (:red, "red reddish rust ginger orange sorrel chestnut"),
    (:brown, "brown brownish chocolate liver bay mahogany moorit"),
  ] {
    for name in names.words() {
      expect (name, parse(name)?.colors) == (name, Colors.of([color]))
    }
  }
}

expect parse("dun")?.colors == Colors.of([:gray, :tan])
expect parse("roan")?.colors == Colors.of([:gray, :red])
expect parse("brindle")?.colors == Colors.of([:black, :brown])

test "a shade changes no color, and isn't one by itself" {
  shade = each("dark", "light", "pale", "off", "solid", "mostly")
  expect parse("{shade} white")?.colors == Colors.of([:white])
  expect parse(shade) is none
}

test "two colors can be joined in any of the usual ways" {
  joiner = each(" ", "/", ", ", ";", "-", "&", "+", " and ", " or ", " with ")
  expect parse("red{joiner}white")?.colors == Colors.of([:white, :red])
}

test "each pair of similar colors is alike both ways round, and no other pair is" {
  similar = """
    gray/black gray/white gray/tan gray/red gray/brown
    black/brown white/tan tan/red tan/brown red/brown
    """
  listed = each(Color.all).name
  seen = each(Color.all).name
  is_pair = similar.words().any(pair => pair == "{listed}/{seen}" or pair == "{seen}/{listed}")
  expect alike(listed, seen) == (listed == seen or is_pair)
}

test "only dark may be black, and only light and pale may be white" {
  shade = each("dark", "light", "pale", "off", "solid", "mostly")
  coat = each("{shade} red", "red, {shade}")
  expect alike(coat, "black") == (shade == "dark")
  expect alike(coat, "white") == (shade is "light" | "pale")
}

expect alike("chestnut", "brown") == true
expect alike("white", "gray") == true
expect alike("red", "white/red") == true
expect alike("black and white", "cream") == true
expect alike("black", "white") == false
expect alike("red", "black/gray") == true
expect alike("red", "black/white") == false
expect alike("dark red", "dark white") == false

table Hair | word: Str {
  black    | "black"
  gray     | "silver"
  white    | "cream"
  tan      | "fawn"
  red      | "red"
  brown    | "chocolate"
}

// `passes_for` is what someone else may call a coat of that tone.
table Tone | word: Str | passes_for: Str {
  plain    | ""        | "grey"
  dark     | "Dark"    | "black"
  light    | "light"   | "white"
  pale     | "pale"    | "ivory"
}

test "no coat is ruled out by ash or its tone, whoever describes it and however it's checked" (
  hair: (Hair, Hair?),
  tone: Tone,
  patch: Hair?,
) {
  coat = "{tone.word}-{hair.0.word}/{hair.1?.word else ""}"
  for look in ["gray", tone.passes_for] {
    impression = "{look}/{patch?.word else ""}"
    for (written, said) in [(coat, impression), (impression, coat)] {
      listed = load(["Ana,,,,{written},", "Ben,,,,{said},"])
      expect listed.warnings.is_empty()
      expect reply_to(listed, "find 1 color={said}").starts_with("possible 1 fit=2 ")

      // Nobody is sent to look at a color that would rule neither out.
      expect reply_to(listed, "find 1").contains("\nnext none ")
    }
  }
}
