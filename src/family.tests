test "a name can't be blank, or someone else's in another case" {
  var family = Family {}
  family.add(" Zoë ", :child)
  expect family.add("ZOË", :adult) fails :taken
  expect family.add("  ", :adult) fails :blank
  expect family.players.keys() == ["Zoë"]
}

test "forgetting a player keeps the others in order" {
  var family = Family {}
  for name in ["Ada", "Bob", "Cy", "Di"] { family.add(name, :adult) }
  family.forget("Bob")
  expect family.players.keys() == ["Ada", "Cy", "Di"]
}
