test "an owner can say that a marking is there, or that it isn't" {
  markings = parse("white face and polled; no ear notch, scar on left hip")
  expect markings.size == 3
  expect markings.get(:white_face) == true
  expect markings.get(:horns) == false
  expect markings.get(:ear_notch) == false
}

test "a marking that's listed both ways is unknown" { expect parse("horned, no horns").is_empty() }

test "owners can use each field's name" {
  marking = each(Marking.all)
  expect parse(marking.field).get(marking) == true
  expect parse("no {marking.field}").get(marking) == false
}
