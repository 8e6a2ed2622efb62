// A slow, plain model of who is called, written from NOTES.md. It shares no code with the program.
pub type Skill = medic | boat | radio
pub type Few = List<Skill> where 1 <= it.size <= 3

pub data Waiting { place: Int, skills: List<Skill> }
pub data Need { village: Text, urgency: Size, roles: List<Skill> }

// The members are given by their places, from the lowest.
pub data Choice { village: Text, places: List<Int> }

pub fn spelled(skills: [Skill]) -> Text { skills.map(skill => skill.name).join(" ") }

// For each of this person's skills, how many people are left over. The rarest comes first.
fn spares(person: Waiting, free: [Waiting], needs: [Need]) -> List<Int> {
  Skill.all
    .filter(skill => person.skills.has(skill))
    .map(skill => {
      offered = free.count(other => other.skills.has(skill))
      offered - needs.sum(need => need.roles.count(role => role == skill))
    })
    .sorted()
}

fn is_sent_before(one: Waiting, other: Waiting, free: [Waiting], needs: [Need]) -> Bool {
  (mine, theirs) = (spares(one, free, needs), spares(other, free, needs))
  for at in 0..min(mine.size, theirs.size) {
    if mine[at] != theirs[at] { return mine[at] > theirs[at] }
  }

  if mine.size != theirs.size { mine.size < theirs.size } else { one.place < other.place }
}

// Tries every way to give the roles to different people.
fn every_team(roles: [Skill], free: [Waiting]) -> List<List<Waiting>> {
  role = roles.first() else return [[]]
  free.filter(person => person.skills.has(role)).flat_map(person => {
    every_team(roles[1..], free.filter(other => other != person)).map(rest => [person] + rest)
  })
}

// The calls that are due, in order. `needs` are in the order that they were made.
pub fn expected_calls(free: [Waiting], needs: [Need]) -> List<Choice> {
  possible = needs.filter(need => not every_team(need.roles, free).is_empty())
  need = possible.first_where(need => possible.all(other => other.urgency <= need.urgency))
    else return []

  team = every_team(need.roles, free).min_by(team => {
    team.sum(member => free.count(other => is_sent_before(other, member, free, needs)))
  }) else panic("the village can be staffed")

  choice = Choice { village: need.village, places: team.map(member => member.place).sorted() }
  others = free.filter(person => not team.has(person))
  [choice] + expected_calls(others, needs.filter(other => other != need))
}
