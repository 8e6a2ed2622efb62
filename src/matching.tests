// Each person is written as a name and then their skills, as in "ann medic boat".
fn fill_from(roles: Str, people: [Str]) -> Text? {
  var candidates = Candidates<Name>()
  for person in people {
    words = person.words().map(word => names.parse(word))
    candidates[words[0]] = copy words[1..]
  }

  fill(roles.words().map(word => names.parse(word)), candidates)?.join(" ")
}

expect fill_from("medic", ["ann medic", "bob medic"]) == "ann"
expect fill_from("medic boat", ["ann medic boat"]) is none
expect fill_from("medic boat", ["ann medic boat", "bob cook"]) is none
expect fill_from("boat boat", ["ann boat", "bob cook", "cy boat"]) == "ann cy"

test "people shift along a chain to make room" {
  people: [Str] = ["ann medic boat", "bob boat radio", "cy medic"]
  expect fill_from("medic boat radio", people) == "cy ann bob"
}

type Skill = medic | boat | radio | cook
type Roles = List<Skill> where it.size <= 5
type People = List<List<Skill>> where it.size <= 7

// Tries every way to give the roles to different people.
fn every_team(roles: [Skill], people: People, taken: [Int]) -> List<List<Int>> {
  role = roles.get(taken.size) else return [taken.sorted()]
  var teams = List<List<Int>>()
  for person, skills in people {
    if skills.has(role) and not taken.has(person) {
      teams += every_team(roles, people, taken + [person])
    }
  }

  teams
}

fn numbered(people: People) -> Candidates {
  var candidates = Candidates<Name>()
  for person, skills in people {
    candidates[names.parse("{person}")] = skills.map(skill => names.parse(skill.name))
  }

  candidates
}

test "finds the team that's nearest the front, whenever there is one" (
  roles: Roles,
  people: People,
) {
  found = fill(roles.map(role => names.parse(role.name)), numbered(people))
  members = found?.map(name => name.to_int() else panic("each name is a number")).sorted()
  expect members == every_team(roles, people, []).min()
}

// Tries each person in the first role, and leaving it vacant.
fn most(roles: [Skill], people: People, taken: [Int]) -> Int {
  role = roles.first() else return 0
  var best = most(roles[1..], people, taken)
  for person, skills in people {
    if skills.has(role) and not taken.has(person) {
      best = max(best, 1 + most(roles[1..], people, taken + [person]))
    }
  }

  best
}

type Person = Int where 0 <= it <= 7

test "fills as many roles as any arrangement does, whatever it starts from" (
  roles: Roles,
  people: People,
  earlier: List<Person?>,
) {
  candidates = numbered(people)
  var lineup: Lineup = earlier.map(member => member.map(person => names.parse("{person}")))
  filled = fill_most(roles.map(role => names.parse(role.name)), candidates, edit lineup)
  expect filled == most(roles, people, []) and lineup.size == roles.size
  expect lineup.count(member => member is not none) == filled

  for at, member in lineup {
    name = member else continue
    expect candidates.get(name)?.has(names.parse(roles[at].name)) == true
    expect lineup.find(member) == at
  }
}
