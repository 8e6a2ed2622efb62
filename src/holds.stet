// Chooses a team that the holding villages can spare. Nobody in particular is held for them: a team
// is allowed if, without it, as many of their roles could be filled at once as before.
import ./matching { Candidates, Holders, fill_most }
import ./names { Name }

// A role that's held, or one on the team.
data Post { skill: Name, is_held: Bool }

// Returns a different person for each role, or none if no such team is allowed. `held` has the
// roles of the holding villages, and `holders` only saves time from one call to the next.
pub fn fill(
  roles: [Name],
  held: [Name],
  candidates: Candidates,
  edit holders: Holders,
) -> List<Name>? {
  most = fill_most(held, candidates, edit holders)
  if fill_most(held + roles, candidates, edit holders) < most + roles.size { return none }

  chosen = choose(roles, held, candidates, edit holders)
  matching.fill(roles, chosen) else panic("those who were chosen make a team")
}

// Goes through the people in order, and takes each who can be on an allowed team with those already
// taken. That's so if they all fit the team's roles, and no post has to go vacant once they're
// barred from the held ones.
fn choose(
  roles: [Name],
  held: [Name],
  candidates: Candidates,
  edit holders: Holders,
) -> Candidates {
  posts = posts_for(held, is_held: true) + posts_for(roles, is_held: false)
  var open_to = Candidates<Post>()
  for name, skills in candidates { open_to[name] = any_post_for(skills) }

  most = fill_most(posts, open_to, edit holders)
  var taken = Candidates<Name>(), seated = Holders()
  for name, skills in candidates {
    if taken.size == roles.size { break }

    taken[name] = skills
    open_to[name] = posts_for(skills, is_held: false)
    if fill_most(roles, taken, edit seated) < taken.size
        or fill_most(posts, open_to, edit holders) < most {
      _ = taken.swap_remove(name)
      open_to[name] = any_post_for(skills)
    }
  }

  taken
}

fn posts_for(skills: [Name], is_held: Bool) -> List<Post> {
  skills.map(skill => Post { skill, is_held })
}

fn any_post_for(skills: [Name]) -> List<Post> {
  posts_for(skills, is_held: true) + posts_for(skills, is_held: false)
}
