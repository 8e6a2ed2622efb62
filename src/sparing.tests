// Each person is written as a name and then their skills, in the order that they checked in.
fn ranking(people: [Str], wanted: Str) -> Text {
  var free = Map<Name, Card>()
  for place, person in reverse people {
    words = person.words().map(word => names.parse(word))
    free[words[0]] = Card { place, skills: copy words[1..] }
  }

  rank(free, wanted.words().map(word => names.parse(word))).keys().join(" ")
}

test "equals go in the order of their places" {
  expect ranking(["zoe boat", "ann boat", "max boat"], "boat") == "zoe ann max"
}

test "someone with an extra skill is kept back" {
  expect ranking(["ann boat medic", "bob boat"], "boat") == "bob ann"
}

test "the only medic is kept back longer than one of two cooks" {
  expect ranking(["ann boat medic", "bob boat cook", "cy boat cook"], "boat") == "bob cy ann"
}

test "one rare skill counts for more than two common ones" {
  people: [Str] = ["ann boat medic", "bob boat cook radio", "cy boat cook radio"]
  expect ranking(people, "boat") == "bob cy ann"
}

test "a skill is scarcer when other villages are waiting for it" {
  people: [Str] = ["ann boat medic", "bob boat medic", "cy boat juggler"]
  expect ranking(people, "boat") == "ann bob cy"
  expect ranking(people, "boat medic medic") == "cy ann bob"
}
