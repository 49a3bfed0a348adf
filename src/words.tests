import ./helpers { load, reply_to }

test "each everyday word names its species" {
  expect parse_species(each("cattle", "bovine", "cow", "heifer", "bull", "steer", "ox", "calf"))
    == :cattle
  expect parse_species(each("sheep", "ovine", "ewe", "ram", "lamb")) == :sheep
  expect parse_species(each("goat", "caprine", "doe", "nanny", "billy", "kid")) == :goat
}

test "a buck or a wether may be a sheep or a goat" {
  expect parse_species(each("buck", "wether")) is none
}

test "each everyday word names its sex" {
  expect parse_sex(each("female", "f", "cow", "heifer", "ewe", "doe", "nanny")) == :female
  expect parse_sex(each("male", "m", "bull", "steer", "ram", "wether", "buck", "billy")) == :male
}

test "a word that's used of either sex names neither" {
  expect parse_sex(each("calf", "lamb", "kid", "ox")) is none
}

test parse_yes_or_no {
  "yes"   => true
  "y"     => true
  "no"    => false
  "n"     => false
  "maybe" => none
}

test "an animal fits, whichever of its names its owner and the volunteer use" {
  names = each(
    "cattle bovine calf cow heifer female",
    "cattle bovine calf bull steer ox male",
    "sheep ovine lamb ewe female",
    "sheep ovine lamb ram buck tup wether male",
    "goat caprine kid doe nanny female",
    "goat caprine kid buck billy wether male",
  )
  for written in names.words() {
    listed = load(["Ana,,{written},{written},,"])
    for said in names.words() {
      fits = reply_to(listed, "find 1 species={said} sex={said}").contains(" fit=1 ")
      expect (written, said, fits) == (written, said, true)
    }
  }
}
