test "each everyday word names its species" {
  expect parse_species(each("cattle", "bovine", "cow", "heifer", "bull", "steer", "ox", "calf"))
    == :cattle
  expect parse_species(each("sheep", "ovine", "ewe", "ram", "lamb")) == :sheep
  expect parse_species(each("goat", "caprine", "doe", "nanny", "billy", "kid")) == :goat
}

test "a buck or a wether may be a sheep or a goat" {
  expect parse_species(each("buck", "wether")) is none
}

test "each everyday word names its sex" {
  expect parse_sex(each("female", "f", "cow", "heifer", "ewe", "doe", "nanny")) == :female
  expect parse_sex(each("male", "m", "bull", "steer", "ram", "wether", "buck", "billy")) == :male
}

test "a word that's used of either sex names neither" {
  expect parse_sex(each("calf", "lamb", "kid", "ox")) is none
}

test parse_yes_or_no {
  "yes"   => true
  "y"     => true
  "no"    => false
  "n"     => false
  "maybe" => none
}
