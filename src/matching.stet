// Fits people to roles, shifting those who have several skills to make room for the others.
import ./names { Name }

// Each person's skills, with the people who should be taken first at the front. A skill is usually
// a name, but it can be anything that tells one kind of role from another.
pub type Candidates<S = Name> = Map<Name, List<S>>

// Who holds each role so far.
pub type Holders = List<Name?>

// A different, qualified person for each role.
pub spec fn is_team(roles: [Name], candidates: Candidates, people: [Name]) -> Bool {
  people.size == roles.size
    and (every at in 0..people.size {
      candidates.get(people[at]) is some(skills) and skills.has(roles[at])
    })
    and (every at in 0..people.size {
      every other in 0..at { people[at] != people[other] }
    })
}

pub spec fn is_ahead(candidates: Candidates, first: Name, second: Name) -> Bool {
  candidates.keys().find(first) is some(one)
    and candidates.keys().find(second) is some(other)
    and one < other
}

// Whoever is left out, though they could do one of the roles, comes after the person who got it.
pub spec fn passes_nobody_over(roles: [Name], candidates: Candidates, people: [Name]) -> Bool {
  people.size == roles.size and every at in 0..roles.size {
    every name, skills in candidates {
      if skills.has(roles[at]) and not people.has(name) { is_ahead(candidates, people[at], name) }
    }
  }
}

// A different, qualified person for each role that isn't vacant.
pub spec fn is_lineup<S: Key + Copy + Owned>(
  roles: [S],
  candidates: Candidates<S>,
  holders: [Name?],
) -> Bool {
  holders.size == roles.size
    and (every at in 0..holders.size {
      if holders[at] is some(name) {
        candidates.get(name) is some(skills) and skills.has(roles[at])
      }
    })
    and (every at in 0..holders.size {
      every other in 0..holders.size {
        if at != other and holders[at] is not none { holders[at] != holders[other] }
      }
    })
}

pub spec fn filled(holders: [Name?]) -> Int { holders.count(holder => holder is not none) }

// No arrangement fills more than this many of the roles.
pub spec fn fills_at_most<S: Key + Copy + Owned>(
  roles: [S],
  candidates: Candidates<S>,
  most: Int,
) -> Bool {
  every holders: List<Name?> {
    if is_lineup(roles, candidates, holders) { filled(holders) <= most }
  }
}

spec fn has_only<S: Key + Copy + Owned>(
  candidates: Candidates<S>,
  name: Name,
  allowed: [S],
) -> Bool {
  candidates.get(name) is some(skills) and every skill in skills { allowed.has(skill) }
}

// Each role that needs one of the `full` skills is held by someone who has no other kind. So those
// holders can only trade places, which makes room for nobody.
spec fn are_full<S: Key + Copy + Owned>(
  roles: [S],
  candidates: Candidates<S>,
  holders: [Name?],
  full: [S],
) -> Bool {
  holders.size == roles.size and every at in 0..roles.size {
    if full.has(roles[at]) {
      holders[at] is some(name) and has_only(candidates, name, full)
    }
  }
}

// If everyone who was left out has only full skills, no arrangement could fill a vacant role.
proof fn vacancy_is_final(
  roles: [Name],
  candidates: Candidates,
  holders: [Name?],
  full: [Name],
  people: [Name],
) {
  require is_lineup(roles, candidates, holders), are_full(roles, candidates, holders, full)
  require every name, _ in candidates { holders.has(name) or has_only(candidates, name, full) }
  require is_team(roles, candidates, people)
  claim not holders.has(none)

  // Keep the holders of the full roles, and take the rest from the team. These are all different
  // people, and all holders, so there are as many holders as roles.
  mixed = range_list(0, roles.size)
    .map(at => if full.has(roles[at]) { holders[at] } else { some(people[at]) })

  pigeonhole(mixed, holder => holder, holders)
}

// In the same way, no arrangement could fill more of the roles.
proof fn none_is_fuller<S: Key + Copy + Owned>(
  roles: [S],
  candidates: Candidates<S>,
  holders: [Name?],
  full: [S],
  other: [Name?],
) {
  require is_lineup(roles, candidates, holders), are_full(roles, candidates, holders, full)
  require every name, _ in candidates { holders.has(name) or has_only(candidates, name, full) }
  require is_lineup(roles, candidates, other)
  claim filled(other) <= filled(holders)

  mixed =
    range_list(0, roles.size).map(at => if full.has(roles[at]) { holders[at] } else { other[at] })
  no_fewer_filled(other, mixed)
  no_more_filled(mixed, holders)
}

pub proof fn no_fewer_filled(some_filled: [Name?], more_filled: [Name?]) {
  require some_filled.size == more_filled.size
  require every at in 0..some_filled.size {
    if some_filled[at] is not none { more_filled[at] is not none }
  }

  claim filled(some_filled) <= filled(more_filled)

  if some_filled.size > 0 {
    last = some_filled.size - 1
    no_fewer_filled(some_filled[..last], more_filled[..last])
  }
}

pub proof fn no_more_filled(part: [Name?], whole: [Name?]) {
  require every at in 0..part.size {
    if part[at] is not none {
      whole.has(part[at]) and every other in 0..at { part[at] != part[other] }
    }
  }

  claim filled(part) <= filled(whole)

  pigeonhole(
    part.filter(holder => holder is not none),
    holder => holder,
    whole.filter(holder => holder is not none),
  )
}

proof fn team_needs_enough(roles: [Name], candidates: Candidates, people: [Name]) {
  require is_team(roles, candidates, people)
  claim roles.size <= candidates.size

  pigeonhole(people, name => name, candidates.keys())
}

// Returns a different person for each role, or none if there's no way to cover them all.
//
// People are taken in order, and each is kept if there's room for them beside those who were kept
// already. So someone is passed over only if the team has no use for them, however it's arranged.
pub fn fill(roles: [Name], candidates: Candidates) -> List<Name>? {
  claim if result is some(people) { is_team(roles, candidates, people) }
  claim if result is some(people) { passes_nobody_over(roles, candidates, people) }
  claim if result is none {
    every people: List<Name> { not is_team(roles, candidates, people) }
  }

  prove every people: List<Name> {
    if is_team(roles, candidates, people) { roles.size <= candidates.size }
  } by {
    team_needs_enough(roles, candidates, people)
  }

  if candidates.size < roles.size { return none }

  var holders: Holders = List.filled(roles.size, none), tried = Set<Name>()
  spec var full = List<Name>()
  for name, skills in candidates {
    invariant is_lineup(roles, candidates, holders)
    invariant every at in 0..holders.size {
      if holders[at] is some(holder) { not _rest.has(holder) }
    }

    invariant are_full(roles, candidates, holders, full)
    invariant every skill in tried { full.has(skill) }
    invariant every seen, _ in candidates {
      _rest.has(seen) or holders.has(seen) or has_only(candidates, seen, full)
    }

    invariant every at in 0..roles.size {
      every seen, known in candidates {
        if known.has(roles[at]) and not _rest.has(seen) and not holders.has(seen) {
          holders[at] is some(holder) and is_ahead(candidates, holder, seen)
        }
      }
    }

    prove every at in 0..roles.size {
      if holders[at] is some(holder) { is_ahead(candidates, holder, name) }
    }

    // A search that fails moves nobody, so the skills that it tried needn't be tried again.
    vacant = make_room(roles, candidates, skills, edit holders, edit tried, proof_only(full)) else {
      spec full += tried.keys()
      continue
    }

    holders[vacant] = name
    tried = Set()
  }

  prove every team: List<Name> {
    if is_team(roles, candidates, team) { not holders.has(none) }
  } by {
    vacancy_is_final(roles, candidates, holders, full, team)
  }

  var people = List<Name>()
  for at, holder in holders {
    invariant people.size == at and every done in 0..at { holders[done] == people[done] }

    people.push(try holder)
  }

  people
}

// Fills as many of the roles as can be filled at once, and returns how many that is. `holders` may
// start as anything. Those who still fit are kept, so an answer to a similar question saves time.
pub fn fill_most<S: Key + Copy + Owned>(
  roles: [S],
  candidates: Candidates<S>,
  edit holders: Holders,
) -> Size {
  claim is_lineup(roles, candidates, holders) and result == filled(holders)
  claim fills_at_most(roles, candidates, result)

  earlier = replace(edit holders, List.filled(roles.size, none))
  var placed = Set<Name>()
  for at, holder in earlier.first_items(roles.size) {
    invariant is_lineup(roles, candidates, holders)
    invariant every later in at..holders.size { holders[later] is none }
    invariant every name: Name { placed.has(name) == holders.has(name) }

    name = holder else continue
    skills = candidates.get(name) else continue
    if skills.has(roles[at]) and placed.add(name) { holders[at] = name }
  }

  var tried = Set<S>()
  spec var full = List<S>()
  for name, skills in candidates {
    invariant is_lineup(roles, candidates, holders)
    invariant every at in 0..holders.size {
      if holders[at] is some(holder) { placed.has(holder) or not _rest.has(holder) }
    }

    invariant every kept in placed { holders.has(kept) }
    invariant are_full(roles, candidates, holders, full)
    invariant every skill in tried { full.has(skill) }
    invariant every seen, _ in candidates {
      _rest.has(seen) or holders.has(seen) or has_only(candidates, seen, full)
    }

    if placed.has(name) { continue }
    vacant = make_room(roles, candidates, skills, edit holders, edit tried, proof_only(full)) else {
      spec full += tried.keys()
      continue
    }

    holders[vacant] = name
    tried = Set()
  }

  prove every other: List<Name?> {
    if is_lineup(roles, candidates, other) { filled(other) <= filled(holders) }
  } by {
    none_is_fuller(roles, candidates, holders, full, other)
  }

  holders.count(holder => holder is not none)
}

spec fn was_tried<S: Key + Copy + Owned>(
  candidates: Candidates<S>,
  holder: Name?,
  tried: Set<S>,
) -> Bool {
  holder is some(name)
    and candidates.get(name) is some(skills)
    and every skill in skills { tried.has(skill) }
}

spec fn is_searched<S: Key + Copy + Owned>(
  roles: [S],
  candidates: Candidates<S>,
  holders: [Name?],
  before: Set<S>,
  tried: Set<S>,
) -> Bool {
  holders.size == roles.size and every at in 0..roles.size {
    if tried.has(roles[at]) and not before.has(roles[at]) {
      was_tried(candidates, holders[at], tried)
    }
  }
}

// Returns a vacant role for someone who has these skills. If there's none, it vacates one by moving
// its holder to another role, whose holder may have to move in turn.
fn make_room<S: Key + Copy + Owned>(
  roles: [S],
  candidates: Candidates<S>,
  skills: [S],
  edit holders: Holders,
  edit tried: Set<S>,
  full: ProofOnly<List<S>>,
) -> Size? {
  proved require is_lineup(roles, candidates, holders)
  proved require are_full(roles, candidates, holders, full)
  claim is_lineup(roles, candidates, holders)
  claim if result is some(vacant) {
    vacant < roles.size and holders[vacant] is none and skills.has(roles[vacant])
  } else {
    holders == old holders
  }

  claim every at in 0..roles.size {
    if (old tried).has(roles[at]) { holders[at] == (old holders)[at] }
  }

  claim every at in 0..roles.size { holders[at] is none or (old holders).has(holders[at]) }
  claim if result is some(vacant) { not (old tried).has(roles[vacant]) }
  claim every skill in old tried { tried.has(skill) }

  // Nobody loses their role, and the full roles are left as they are.
  claim every holder in old holders { holders.has(holder) }
  claim every at in 0..roles.size {
    if full.has(roles[at]) { holders[at] == (old holders)[at] }
  }

  claim if result is not none {
    any skill in skills { not full.has(skill) }
  }

  // A search that fails has tried each of these skills, and those of each holder that it met.
  claim if result is none {
    (every skill in skills { tried.has(skill) })
      and is_searched(roles, candidates, holders, old tried, tried)
  }

  for done, skill in skills {
    invariant holders == old holders
    invariant every known in old tried { tried.has(known) }
    invariant every known in skills[..done] { tried.has(known) }
    invariant is_searched(roles, candidates, holders, old tried, tried)

    spec before = tried
    if not tried.add(skill) { continue }

    for at, role in roles {
      invariant every other in 0..at {
        if roles[other] == skill { holders[other] is not none }
      }

      if role == skill and holders[at] is none { return at }
    }

    for at, role in roles {
      invariant holders == old holders and tried.has(skill)
      invariant every known in before { tried.has(known) }
      invariant every other in 0..roles.size {
        if tried.has(roles[other])
            and not (old tried).has(roles[other])
            and (roles[other] != skill or other < at) {
          was_tried(candidates, holders[other], tried)
        }
      }

      if role != skill { continue }
      holder = holders[at] else continue
      holder_skills = candidates.get(holder) else panic("every holder is a candidate")
      vacant =
        make_room(roles, candidates, holder_skills, edit holders, edit tried, full) else continue
      holders.swap(at, vacant)
      return at
    }
  }

  none
}
