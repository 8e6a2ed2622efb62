// Fits people to roles, shifting those who have several skills to make room for the others.
import ./names { Name }

// Each person's skills, with the people who should be taken first at the front.
pub type Candidates = Map<Name, List<Name>>

// Who holds each role so far.
type Holders = List<Name?>

spec fn is_lineup(roles: [Name], candidates: Candidates, holders: [Name?]) -> Bool {
  holders.size == roles.size
    and (every at in 0..holders.size {
      if holders[at] is some(name) {
        candidates.get(name) is some(skills) and skills.has(roles[at])
      }
    })
    and (every at in 0..holders.size {
      every other in 0..holders.size {
        if at != other and holders[at] is not none { holders[at] != holders[other] }
      }
    })
}

// Returns a different person for each role, or none if there's no way to cover them all.
//
// People are taken in order, and each is kept if there's room for them beside those who were kept
// already. So someone is passed over only if the team has no use for them, however it's arranged.
pub fn fill(roles: [Name], candidates: Candidates) -> List<Name>? {
  claim if result is some(people) {
    people.size == roles.size
      and (every at in 0..people.size {
        candidates.get(people[at]) is some(skills) and skills.has(roles[at])
      })
      and (every at in 0..people.size {
        every other in 0..at { people[at] != people[other] }
      })
  }

  if candidates.size < roles.size { return none }

  var holders: Holders = List.filled(roles.size, none), tried = Set<Name>()
  for name, skills in candidates {
    invariant is_lineup(roles, candidates, holders)
    invariant every at in 0..holders.size {
      if holders[at] is some(holder) { not _rest.has(holder) }
    }

    // A search that fails moves nobody, so the skills that it tried needn't be tried again.
    vacant = make_room(roles, candidates, skills, edit holders, edit tried) else continue
    holders[vacant] = name
    tried = Set()
  }

  var people = List<Name>()
  for at, holder in holders {
    invariant people.size == at and every done in 0..at { holders[done] == people[done] }

    people.push(try holder)
  }

  people
}

// Returns a vacant role for someone who has these skills. If there's none, it vacates one by moving
// its holder to another role, whose holder may have to move in turn.
fn make_room(
  roles: [Name],
  candidates: Candidates,
  skills: [Name],
  edit holders: Holders,
  edit tried: Set<Name>,
) -> Size? {
  proved require is_lineup(roles, candidates, holders)
  claim is_lineup(roles, candidates, holders)
  claim if result is some(vacant) {
    vacant < roles.size and holders[vacant] is none and skills.has(roles[vacant])
  } else {
    holders == old holders
  }

  claim every at in 0..roles.size {
    if (old tried).has(roles[at]) { holders[at] == (old holders)[at] }
  }

  claim every at in 0..roles.size { holders[at] is none or (old holders).has(holders[at]) }
  claim if result is some(vacant) { not (old tried).has(roles[vacant]) }
  claim every skill in old tried { tried.has(skill) }

  for skill in skills {
    if not tried.add(skill) { continue }

    for at, role in roles {
      if role == skill and holders[at] is none { return at }
    }

    for at, role in roles {
      invariant holders == old holders and tried.has(skill)
      invariant every known in old tried { tried.has(known) }

      if role != skill { continue }
      holder = holders[at] else continue
      holder_skills = candidates.get(holder) else panic("every holder is a candidate")
      vacant = make_room(roles, candidates, holder_skills, edit holders, edit tried) else continue
      holders.swap(at, vacant)
      return at
    }
  }

  none
}
