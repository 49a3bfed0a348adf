test "each pair of neighbors is alike both ways round, and no other pair is" {
  fading = "white yellow orange red pink purple blue green"
  a = each(TagColor.all)
  b = each(TagColor.all)
  is_pair = fading.contains("{a.name} {b.name}") or fading.contains("{b.name} {a.name}")
  expect are_alike(a, b) == (a == b or is_pair)
}
