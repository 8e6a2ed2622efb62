// A slow, plain model of who is called, written from NOTES.md. It shares no code with the program.
pub type Skill = medic | boat | radio | pilot

// No pilot is ever drawn, so a test can add one to a village that it wants left waiting.
type Common = Skill where it != :pilot
pub type Few = List<Common> where 1 <= it.size <= 3

pub data Waiting { place: Int, skills: List<Skill> }
pub data Need { village: Text, urgency: Size, roles: List<Skill>, is_holding: Bool = false }

// The members are given by their places, from the lowest.
pub data Choice { village: Text, places: List<Int> }

pub fn spelled(skills: [Skill]) -> Text { skills.map(skill => skill.name).join(" ") }

// For each of this person's skills, how many people are left over. The rarest comes first.
fn spares(person: Waiting, free: [Waiting], needs: [Need]) -> List<Int> {
  Skill.all
    .filter(skill => person.skills.has(skill))
    .map(skill => {
      offered = free.count(other => other.skills.has(skill))
      offered - needs.sum(need => need.roles.count(role => role == skill))
    })
    .sorted()
}

fn is_sent_before(one: Waiting, other: Waiting, free: [Waiting], needs: [Need]) -> Bool {
  (mine, theirs) = (spares(one, free, needs), spares(other, free, needs))
  for at in 0..min(mine.size, theirs.size) {
    if mine[at] != theirs[at] { return mine[at] > theirs[at] }
  }

  if mine.size != theirs.size { mine.size < theirs.size } else { one.place < other.place }
}

// Tries every way to give the roles to different people.
fn every_team(roles: [Skill], free: [Waiting]) -> List<List<Waiting>> {
  role = roles.first() else return [[]]
  free.filter(person => person.skills.has(role)).flat_map(person => {
    every_team(roles[1..], free.filter(other => other != person)).map(rest => [person] + rest)
  })
}

// The most of these roles that could be filled at once. It tries each person in the first role, and
// leaving that vacant.
pub fn most(roles: [Skill], free: [Waiting]) -> Int {
  role = roles.first() else return 0
  var best = 0
  for person in free.filter(person => person.skills.has(role)) {
    best = max(best, 1 + most(roles[1..], free.filter(other => other != person)))
    if best == min(roles.size, free.size) { return best }
  }

  max(best, most(roles[1..], free))
}

// `needs` are those of the waiting villages, in the order that they were made.
fn held_ahead_of(need: Need, needs: [Need]) -> List<Skill> {
  var held = List<Skill>(), is_earlier = true
  for other in needs {
    if other == need { is_earlier = false }
    is_ahead = other.urgency > need.urgency or (other.urgency == need.urgency and is_earlier)
    if is_ahead and other.is_holding { held += other.roles }
  }

  held
}

pub fn short_of(need: Need, free: [Waiting], needs: [Need]) -> List<Skill> {
  var roles = held_ahead_of(need, needs), short = List<Skill>()
  for role in need.roles {
    if most(roles + [role], free) == most(roles, free) { short.push(role) }
    roles.push(role)
  }

  short
}

fn allowed_teams(need: Need, free: [Waiting], needs: [Need]) -> List<List<Waiting>> {
  held = held_ahead_of(need, needs)
  before = most(held, free)
  every_team(need.roles, free)
    .filter(team => most(held, free.filter(person => not team.has(person))) == before)
}

// The calls that are due, in order.
pub fn expected_calls(free: [Waiting], needs: [Need]) -> List<Choice> {
  possible = needs.filter(need => not allowed_teams(need, free, needs).is_empty())
  need = possible.first_where(need => possible.all(other => other.urgency <= need.urgency))
    else return []

  allowed = allowed_teams(need, free, needs)
  order = free.sorted_by(person => free.count(other => is_sent_before(other, person, free, needs)))
  var team = List<Waiting>()
  for person in order {
    if allowed.any(one => one.has(person) and team.all(taken => one.has(taken))) {
      team.push(person)
    }
  }

  choice = Choice { village: need.village, places: team.map(member => member.place).sorted() }
  others = free.filter(person => not team.has(person))
  [choice] + expected_calls(others, needs.filter(other => other != need))
}
