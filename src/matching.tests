// Each person is written as a name and then their skills, as in "ann medic boat".
fn fill_from(roles: Str, people: [Str]) -> Text? {
  var candidates = Candidates()
  for person in people {
    words = person.words().map(word => names.parse(word))
    candidates[words[0]] = copy words[1..]
  }

  fill(roles.words().map(word => names.parse(word)), candidates)?.join(" ")
}

expect fill_from("medic", ["ann medic", "bob medic"]) == "ann"
expect fill_from("medic boat", ["ann medic boat"]) is none
expect fill_from("medic boat", ["ann medic boat", "bob cook"]) is none
expect fill_from("boat boat", ["ann boat", "bob cook", "cy boat"]) == "ann cy"

test "people shift along a chain to make room" {
  people: [Str] = ["ann medic boat", "bob boat radio", "cy medic"]
  expect fill_from("medic boat radio", people) == "cy ann bob"
}

type Skill = medic | boat | radio | cook
type Roles = List<Skill> where it.size <= 5
type People = List<List<Skill>> where it.size <= 7

// Tries every way to give the roles to different people.
fn every_team(roles: [Skill], people: People, taken: [Int]) -> List<List<Int>> {
  role = roles.get(taken.size) else return [taken.sorted()]
  var teams = List<List<Int>>()
  for person, skills in people {
    if skills.has(role) and not taken.has(person) {
      teams += every_team(roles, people, taken + [person])
    }
  }

  teams
}

test "finds the team that's nearest the front, whenever there is one" (
  roles: Roles,
  people: People,
) {
  var candidates = Candidates()
  for person, skills in people {
    candidates[names.parse("{person}")] = skills.map(skill => names.parse(skill.name))
  }

  found = fill(roles.map(role => names.parse(role.name)), candidates)
  members = found?.map(name => name.to_int() else panic("each name is a number")).sorted()
  expect members == every_team(roles, people, []).min()
}
