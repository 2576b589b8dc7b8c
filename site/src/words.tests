import ./rules/grounds { Gate }

test "a line names just the dogs whose names are in it" {
  expect dogs_named_in(Puzzle.two_pairs.layout().hint) == [:pepper, :mochi]
  expect dogs_named_in(Puzzle.all_aboard.layout().hint) == []
}

test "no dog's name hides in that of another dog, an owner or a gate" {
  for dog in Dog.all {
    expect dogs_named_in("{dog.owner} wants {dog.title}") == [dog]
  }

  for gate in Gate.all { expect dogs_named_in(gate.title) == [] }
}
