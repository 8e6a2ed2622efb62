// Why counting filled roles decides what's allowed. In these lemmas, `kept` is an arrangement of
// the held roles alone.
part of holds

spec fn are_open(skills: [Name], is_taken: Bool, open: [Post]) -> Bool {
  every post: Post {
    open.has(post) == (skills.has(post.skill) and not (is_taken and post.is_held))
  }
}

// Each person may fill any post that they have the skill for, except that those who are taken may
// fill no held one.
spec fn is_barred(candidates: Candidates, taken: Candidates, open_to: Candidates<Post>) -> Bool {
  (every name, _ in open_to { candidates.has(name) }) and every name, skills in candidates {
    open_to.get(name) is some(open) and are_open(skills, taken.has(name), open)
  }
}

spec fn are_posts(roles: [Name], held: [Name], posts: [Post]) -> Bool {
  posts.size == held.size + roles.size and every at, post in posts {
    post.is_held == (at < held.size)
      and post.skill == if at < held.size { held[at] } else { roles[at - held.size] }
  }
}

proof fn all_filled(team: [Name]) { claim filled(team.map(name => some(name))) == team.size }

// An allowed team adds all of its roles to those that can be filled for the holds.
proof fn fits_beside(
  roles: [Name],
  held: [Name],
  candidates: Candidates,
  team: List<Name>,
  kept: List<Name?>,
) {
  require is_lineup(held, candidates, kept), is_allowed(roles, held, candidates, team)
  require held.size + roles.size <= 1 << 48
  claim not fills_at_most(held + roles, candidates, filled(kept) + roles.size - 1)

  prove every rest: List<Name?> {
    if is_lineup(held, candidates, rest) and every name in team { not rest.has(name) } {
      is_lineup(held + roles, candidates, rest + team.map(name => some(name)))
        and not fills_at_most(held + roles, candidates, filled(rest) + roles.size - 1)
    }
  }
}

// It still does if some of its members are barred from the held posts.
proof fn fits_posts(
  roles: [Name],
  held: [Name],
  candidates: Candidates,
  team: List<Name>,
  kept: List<Name?>,
  taken: Candidates,
  open_to: Candidates<Post>,
  posts: List<Post>,
) {
  require is_lineup(held, candidates, kept), is_allowed(roles, held, candidates, team)
  require are_posts(roles, held, posts), is_barred(candidates, taken, open_to)
  require every member, _ in taken { team.has(member) }
  claim not fills_at_most(posts, open_to, filled(kept) + roles.size - 1)

  all_filled(team)
  prove every rest: List<Name?> {
    if is_lineup(held, candidates, rest) and every name in team { not rest.has(name) } {
      is_lineup(posts, open_to, rest + team.map(name => some(name)))
        and not fills_at_most(posts, open_to, filled(rest) + roles.size - 1)
    }
  }
}

// Any of a team's members can all have roles at once.
proof fn part_fits(roles: [Name], candidates: Candidates, team: List<Name>, taken: Candidates) {
  require is_team(roles, candidates, team)
  require every member, skills in taken { team.has(member) and candidates.get(member) == skills }
  claim not fills_at_most(roles, taken, taken.size - 1)

  seated = team.map(name => if taken.has(name) { some(name) } else { none })
  matching.no_more_filled(taken.keys().map(name => some(name)), seated)
}

// If that many posts are filled, the held ones are as full as they can be, by people who aren't
// taken.
proof fn leaves_enough(
  roles: [Name],
  held: [Name],
  candidates: Candidates,
  kept: List<Name?>,
  taken: Candidates,
  open_to: Candidates<Post>,
  posts: List<Post>,
  lineup: List<Name?>,
) {
  require fills_at_most(held, candidates, filled(kept))
  require are_posts(roles, held, posts), is_barred(candidates, taken, open_to)
  require is_lineup(posts, open_to, lineup), filled(lineup) >= filled(kept) + roles.size
  claim can_spare(held, candidates, taken.keys())

  rest = lineup[..held.size]
  prove is_lineup(held, candidates, rest)
  prove every name, _ in taken { not rest.has(name) }
}
