// Fits people to roles, shifting those who have several skills to make room for the others.
import ./names { Name }

// Each person's skills, with the people who should be taken first at the front. A skill is usually
// a name, but it can be anything that tells one kind of role from another.
pub type Candidates<S = Name> = Map<Name, List<S>>

// Who fills each role so far.
pub type Lineup = List<Name?>

// A different, qualified person for each role.
pub spec fn is_team(roles: [Name], candidates: Candidates, people: [Name]) -> Bool {
  people.size == roles.size
    and (every at in 0..people.size {
      candidates.get(people[at]) is some(skills) and skills.has(roles[at])
    })
    and (every at in 0..people.size {
      every other in 0..at { people[at] != people[other] }
    })
}

pub spec fn is_ahead(candidates: Candidates, first: Name, second: Name) -> Bool {
  candidates.keys().find(first) is some(one)
    and candidates.keys().find(second) is some(other)
    and one < other
}

// Whoever is left out, though they could do one of the roles, comes after the person who got it.
pub spec fn passes_nobody_over(roles: [Name], candidates: Candidates, people: [Name]) -> Bool {
  people.size == roles.size and every at in 0..roles.size {
    every name, skills in candidates {
      if skills.has(roles[at]) and not people.has(name) { is_ahead(candidates, people[at], name) }
    }
  }
}

// A different, qualified person for each role that isn't vacant.
pub spec fn is_lineup<S: Key + Copy + Owned>(
  roles: [S],
  candidates: Candidates<S>,
  lineup: [Name?],
) -> Bool {
  lineup.size == roles.size
    and (every at in 0..lineup.size {
      if lineup[at] is some(name) {
        candidates.get(name) is some(skills) and skills.has(roles[at])
      }
    })
    and (every at in 0..lineup.size {
      every other in 0..lineup.size {
        if at != other and lineup[at] is not none { lineup[at] != lineup[other] }
      }
    })
}

pub spec fn filled(lineup: [Name?]) -> Int { lineup.count(member => member is not none) }

// No arrangement fills more than this many of the roles.
pub spec fn fills_at_most<S: Key + Copy + Owned>(
  roles: [S],
  candidates: Candidates<S>,
  most: Int,
) -> Bool {
  every lineup: List<Name?> {
    if is_lineup(roles, candidates, lineup) { filled(lineup) <= most }
  }
}

spec fn has_only<S: Key + Copy + Owned>(
  candidates: Candidates<S>,
  name: Name,
  allowed: [S],
) -> Bool {
  candidates.get(name) is some(skills) and every skill in skills { allowed.has(skill) }
}

// Each role that needs one of the `full` skills is filled by someone who has no other kind. So
// those members can only trade places, which makes room for nobody.
spec fn are_full<S: Key + Copy + Owned>(
  roles: [S],
  candidates: Candidates<S>,
  lineup: [Name?],
  full: [S],
) -> Bool {
  lineup.size == roles.size and every at in 0..roles.size {
    if full.has(roles[at]) {
      lineup[at] is some(name) and has_only(candidates, name, full)
    }
  }
}

// If everyone who was left out has only full skills, no arrangement could fill a vacant role.
proof fn vacancy_is_final(
  roles: [Name],
  candidates: Candidates,
  lineup: [Name?],
  full: [Name],
  people: [Name],
) {
  require is_lineup(roles, candidates, lineup), are_full(roles, candidates, lineup, full)
  require every name, _ in candidates { lineup.has(name) or has_only(candidates, name, full) }
  require is_team(roles, candidates, people)
  claim not lineup.has(none)

  // Keep the members in the full roles, and take the rest from the team. These are all different
  // people, and all in the lineup, so it has as many members as roles.
  mixed = range_list(0, roles.size)
    .map(at => if full.has(roles[at]) { lineup[at] } else { some(people[at]) })

  pigeonhole(mixed, member => member, lineup)
}

// In the same way, no arrangement could fill more of the roles.
proof fn none_is_fuller<S: Key + Copy + Owned>(
  roles: [S],
  candidates: Candidates<S>,
  lineup: [Name?],
  full: [S],
  other: [Name?],
) {
  require is_lineup(roles, candidates, lineup), are_full(roles, candidates, lineup, full)
  require every name, _ in candidates { lineup.has(name) or has_only(candidates, name, full) }
  require is_lineup(roles, candidates, other)
  claim filled(other) <= filled(lineup)

  mixed =
    range_list(0, roles.size).map(at => if full.has(roles[at]) { lineup[at] } else { other[at] })
  no_fewer_filled(other, mixed)
  no_more_filled(mixed, lineup)
}

pub proof fn no_fewer_filled(some_filled: [Name?], more_filled: [Name?]) {
  require some_filled.size == more_filled.size
  require every at in 0..some_filled.size {
    if some_filled[at] is not none { more_filled[at] is not none }
  }

  claim filled(some_filled) <= filled(more_filled)

  if some_filled.size > 0 {
    last = some_filled.size - 1
    no_fewer_filled(some_filled[..last], more_filled[..last])
  }
}

pub proof fn no_more_filled(part: [Name?], whole: [Name?]) {
  require every at in 0..part.size {
    if part[at] is not none {
      whole.has(part[at]) and every other in 0..at { part[at] != part[other] }
    }
  }

  claim filled(part) <= filled(whole)

  pigeonhole(
    part.filter(member => member is not none),
    member => member,
    whole.filter(member => member is not none),
  )
}

proof fn team_needs_enough(roles: [Name], candidates: Candidates, people: [Name]) {
  require is_team(roles, candidates, people)
  claim roles.size <= candidates.size

  pigeonhole(people, name => name, candidates.keys())
}

// Returns a different person for each role, or none if there's no way to cover them all.
//
// People are taken in order, and each is kept if there's room for them beside those who were kept
// already. So someone is passed over only if the team has no use for them, however it's arranged.
pub fn fill(roles: [Name], candidates: Candidates) -> List<Name>? {
  claim if result is some(people) { is_team(roles, candidates, people) }
  claim if result is some(people) { passes_nobody_over(roles, candidates, people) }
  claim if result is none {
    every people: List<Name> { not is_team(roles, candidates, people) }
  }

  prove every people: List<Name> {
    if is_team(roles, candidates, people) { roles.size <= candidates.size }
  } by {
    team_needs_enough(roles, candidates, people)
  }

  if candidates.size < roles.size { return none }

  var lineup: Lineup = List.filled(roles.size, none), tried = Set<Name>()
  spec var full = List<Name>()
  for name, skills in candidates {
    invariant is_lineup(roles, candidates, lineup)
    invariant every at in 0..lineup.size {
      if lineup[at] is some(member) { not _rest.has(member) }
    }

    invariant are_full(roles, candidates, lineup, full)
    invariant every skill in tried { full.has(skill) }
    invariant every seen, _ in candidates {
      _rest.has(seen) or lineup.has(seen) or has_only(candidates, seen, full)
    }

    invariant every at in 0..roles.size {
      every seen, known in candidates {
        if known.has(roles[at]) and not _rest.has(seen) and not lineup.has(seen) {
          lineup[at] is some(member) and is_ahead(candidates, member, seen)
        }
      }
    }

    prove every at in 0..roles.size {
      if lineup[at] is some(member) { is_ahead(candidates, member, name) }
    }

    // A search that fails moves nobody, so the skills that it tried needn't be tried again.
    vacant = make_room(roles, candidates, skills, edit lineup, edit tried, proof_only(full)) else {
      spec full += tried.keys()
      continue
    }

    lineup[vacant] = name
    tried = Set()
  }

  prove every team: List<Name> {
    if is_team(roles, candidates, team) { not lineup.has(none) }
  } by {
    vacancy_is_final(roles, candidates, lineup, full, team)
  }

  var people = List<Name>()
  for at, member in lineup {
    invariant people.size == at and every done in 0..at { lineup[done] == people[done] }

    people.push(try member)
  }

  people
}

// Fills as many of the roles as can be filled at once, and returns how many that is. `lineup` may
// start as anything. Those who still fit are kept, so an answer to a similar question saves time.
pub fn fill_most<S: Key + Copy + Owned>(
  roles: [S],
  candidates: Candidates<S>,
  edit lineup: Lineup,
) -> Size {
  claim is_lineup(roles, candidates, lineup) and result == filled(lineup)
  claim fills_at_most(roles, candidates, result)

  earlier = replace(edit lineup, List.filled(roles.size, none))
  var placed = Set<Name>()
  for at, member in earlier.first_items(roles.size) {
    invariant is_lineup(roles, candidates, lineup)
    invariant every later in at..lineup.size { lineup[later] is none }
    invariant every name: Name { placed.has(name) == lineup.has(name) }

    name = member else continue
    skills = candidates.get(name) else continue
    if skills.has(roles[at]) and placed.add(name) { lineup[at] = name }
  }

  var tried = Set<S>()
  spec var full = List<S>()
  for name, skills in candidates {
    invariant is_lineup(roles, candidates, lineup)
    invariant every at in 0..lineup.size {
      if lineup[at] is some(member) { placed.has(member) or not _rest.has(member) }
    }

    invariant every kept in placed { lineup.has(kept) }
    invariant are_full(roles, candidates, lineup, full)
    invariant every skill in tried { full.has(skill) }
    invariant every seen, _ in candidates {
      _rest.has(seen) or lineup.has(seen) or has_only(candidates, seen, full)
    }

    if placed.has(name) { continue }
    vacant = make_room(roles, candidates, skills, edit lineup, edit tried, proof_only(full)) else {
      spec full += tried.keys()
      continue
    }

    lineup[vacant] = name
    tried = Set()
  }

  prove every other: List<Name?> {
    if is_lineup(roles, candidates, other) { filled(other) <= filled(lineup) }
  } by {
    none_is_fuller(roles, candidates, lineup, full, other)
  }

  lineup.count(member => member is not none)
}

spec fn was_tried<S: Key + Copy + Owned>(
  candidates: Candidates<S>,
  member: Name?,
  tried: Set<S>,
) -> Bool {
  member is some(name)
    and candidates.get(name) is some(skills)
    and every skill in skills { tried.has(skill) }
}

spec fn is_searched<S: Key + Copy + Owned>(
  roles: [S],
  candidates: Candidates<S>,
  lineup: [Name?],
  before: Set<S>,
  tried: Set<S>,
) -> Bool {
  lineup.size == roles.size and every at in 0..roles.size {
    if tried.has(roles[at]) and not before.has(roles[at]) {
      was_tried(candidates, lineup[at], tried)
    }
  }
}

// Returns a vacant role for someone who has these skills. If there's none, it vacates one by moving
// its member to another role, whose member may have to move in turn.
fn make_room<S: Key + Copy + Owned>(
  roles: [S],
  candidates: Candidates<S>,
  skills: [S],
  edit lineup: Lineup,
  edit tried: Set<S>,
  full: ProofOnly<List<S>>,
) -> Size? {
  proved require is_lineup(roles, candidates, lineup)
  proved require are_full(roles, candidates, lineup, full)
  claim is_lineup(roles, candidates, lineup)
  claim if result is some(vacant) {
    vacant < roles.size and lineup[vacant] is none and skills.has(roles[vacant])
  } else {
    lineup == old lineup
  }

  claim every at in 0..roles.size {
    if (old tried).has(roles[at]) { lineup[at] == (old lineup)[at] }
  }

  claim every at in 0..roles.size { lineup[at] is none or (old lineup).has(lineup[at]) }
  claim if result is some(vacant) { not (old tried).has(roles[vacant]) }
  claim every skill in old tried { tried.has(skill) }

  // Nobody loses their role, and the full roles are left as they are.
  claim every member in old lineup { lineup.has(member) }
  claim every at in 0..roles.size {
    if full.has(roles[at]) { lineup[at] == (old lineup)[at] }
  }

  claim if result is not none {
    any skill in skills { not full.has(skill) }
  }

  // A search that fails has tried each of these skills, and those of each member that it met.
  claim if result is none {
    (every skill in skills { tried.has(skill) })
      and is_searched(roles, candidates, lineup, old tried, tried)
  }

  for done, skill in skills {
    invariant lineup == old lineup
    invariant every known in old tried { tried.has(known) }
    invariant every known in skills[..done] { tried.has(known) }
    invariant is_searched(roles, candidates, lineup, old tried, tried)

    spec before = tried
    if not tried.add(skill) { continue }

    for at, role in roles {
      invariant every other in 0..at {
        if roles[other] == skill { lineup[other] is not none }
      }

      if role == skill and lineup[at] is none { return at }
    }

    for at, role in roles {
      invariant lineup == old lineup and tried.has(skill)
      invariant every known in before { tried.has(known) }
      invariant every other in 0..roles.size {
        if tried.has(roles[other])
            and not (old tried).has(roles[other])
            and (roles[other] != skill or other < at) {
          was_tried(candidates, lineup[other], tried)
        }
      }

      if role != skill { continue }
      member = lineup[at] else continue
      member_skills = candidates.get(member) else panic("every member is a candidate")
      vacant =
        make_room(roles, candidates, member_skills, edit lineup, edit tried, full) else continue
      lineup.swap(at, vacant)
      return at
    }
  }

  none
}
