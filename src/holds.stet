// Chooses a team that the holding villages can spare. Nobody in particular is held for them: a team
// is allowed if, without it, as many of their roles could be filled at once as before.
part proofs/holds

import ./matching {
  Candidates, Lineup, fill_most, filled, fills_at_most, is_ahead, is_lineup, is_team,
}
import ./names { Name }

// A role that's held, or one on the team.
data Post { skill: Name, is_held: Bool }

// Some arrangement that fills as many of the held roles as any does has none of these people.
pub spec fn can_spare(held: [Name], candidates: Candidates, people: [Name]) -> Bool {
  any kept: List<Name?> {
    is_lineup(held, candidates, kept)
      and fills_at_most(held, candidates, filled(kept))
      and every name in people { not kept.has(name) }
  }
}

pub spec fn is_allowed(
  roles: [Name],
  held: [Name],
  candidates: Candidates,
  people: [Name],
) -> Bool {
  is_team(roles, candidates, people) and can_spare(held, candidates, people)
}

// No allowed team has this person along with the members who are ranked ahead of them.
pub spec fn cannot_join(
  roles: [Name],
  held: [Name],
  candidates: Candidates,
  members: [Name],
  name: Name,
) -> Bool {
  every team: List<Name> {
    if is_allowed(roles, held, candidates, team) and team.has(name) {
      any member in members { is_ahead(candidates, member, name) and not team.has(member) }
    }
  }
}

// Returns a different person for each role, or none if no such team is allowed. `held` has the
// roles of the holding villages, and `lineup` only saves time from one call to the next.
pub fn fill(
  roles: [Name],
  held: [Name],
  candidates: Candidates,
  edit lineup: Lineup,
) -> List<Name>? {
  claim if result is some(people) { is_allowed(roles, held, candidates, people) }
  claim if result is some(people) {
    every name, _ in candidates {
      people.has(name) or cannot_join(roles, held, candidates, people, name)
    }
  }

  claim if result is none {
    every people: List<Name> { not is_allowed(roles, held, candidates, people) }
  }

  most = fill_most(held, candidates, edit lineup) + roles.size
  spec kept = lineup
  if fill_most(held + roles, candidates, edit lineup) < most {
    prove every people: List<Name> { not is_allowed(roles, held, candidates, people) } by {
      if is_allowed(roles, held, candidates, people) {
        fits_beside(roles, held, candidates, people, kept)
      }
    }

    return none
  }

  chosen = choose(roles, held, candidates, most, edit lineup, proof_only(kept))
  people = matching.fill(roles, chosen) else panic("those who were chosen make a team")
  proof pigeonhole(people, name => name, chosen.keys())
  people
}

// Goes through the people in order, and takes each who can be on an allowed team with those already
// taken. That's so if they all fit the team's roles, and `most` posts can still be filled once
// they're barred from the held ones.
fn choose(
  roles: [Name],
  held: [Name],
  candidates: Candidates,
  most: Int,
  edit lineup: Lineup,
  kept: ProofOnly<List<Name?>>,
) -> Candidates {
  proved require is_lineup(held, candidates, kept) and fills_at_most(held, candidates, filled(kept))
  proved require most == filled(kept) + roles.size
  claim every name, skills in result { candidates.get(name) == skills }
  claim result.size <= roles.size and can_spare(held, candidates, result.keys())
  claim every name, _ in candidates {
    result.has(name) or cannot_join(roles, held, candidates, result.keys(), name)
  }

  posts = posts_for(held, is_held: true) + posts_for(roles, is_held: false)
  var open_to = Candidates<Post>()
  for name, skills in candidates {
    invariant every seen, _ in open_to { candidates.has(seen) }

    open_to[name] = any_post_for(skills)
  }

  var taken = Candidates<Name>(), seated = Lineup()
  for name, skills in candidates {
    invariant is_barred(candidates, taken, open_to)
    invariant every member, known in taken {
      candidates.get(member) == known and not _rest.has(member)
    }

    invariant every seen, _ in candidates {
      _rest.has(seen) or taken.has(seen) or cannot_join(roles, held, candidates, taken.keys(), seen)
    }

    prove every member, _ in taken { is_ahead(candidates, member, name) }
    spec before = taken
    taken[name] = skills
    open_to[name] = posts_for(skills, is_held: false)
    prove is_barred(candidates, taken, open_to)
    spec tried = taken
    spec tried_open = open_to
    if fill_most(roles, taken, edit seated) < taken.size
        or fill_most(posts, open_to, edit lineup) < most {
      prove every team: List<Name> {
        if is_allowed(roles, held, candidates, team) {
          any member, _ in tried { not team.has(member) }
        }
      } by {
        if every member, _ in tried { team.has(member) } {
          part_fits(roles, candidates, team, tried)
          fits_posts(roles, held, candidates, team, kept, tried, tried_open, posts)
        }
      }

      _ = taken.swap_remove(name)
      open_to[name] = any_post_for(skills)
      prove every member: Name { taken.has(member) == before.has(member) }
      prove cannot_join(roles, held, candidates, taken.keys(), name)
    } else {
      proof leaves_enough(roles, held, candidates, kept, taken, open_to, posts, lineup)
    }
  }

  taken
}

fn posts_for(skills: [Name], is_held: Bool) -> List<Post> {
  claim every post: Post {
    result.has(post) == (skills.has(post.skill) and post.is_held == is_held)
  }

  skills.map(skill => Post { skill, is_held })
}

fn any_post_for(skills: [Name]) -> List<Post> {
  claim are_open(skills, false, result)

  posts_for(skills, is_held: true) + posts_for(skills, is_held: false)
}
