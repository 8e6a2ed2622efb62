// Decides who is asked first, so that rare skills are kept for the teams that need them.
import ./matching { Candidates }
import ./names { Name }
import ./records { Card }

// How many more people have each skill than there are roles for it. It's negative in a shortage.
fn surplus_by_skill(free: Map<Name, Card>, wanted: [Name]) -> Map<Name, Int> {
  var surplus = Map<Name, Int>()
  for _, card in free {
    for skill in card.skills { surplus.get_or_insert(skill, 0) += 1 }
  }

  for role in wanted { surplus.get_or_insert(role, 0) -= 1 }
  surplus
}

// What's lost by sending this person: the scarcity of each of their skills, the scarcest first.
// Lists compare item by item, so the scarcest skill counts most, and any extra skill adds to it.
fn loss(card: Card, surplus: Map<Name, Int>) -> List<Int> {
  scarcities = card.skills.map(skill => -(surplus.get(skill) else panic("each skill was counted")))
  scarcities.sorted().reversed()
}

// Puts the people who are easiest to spare first, and equals in the order of their places. `wanted`
// has the roles of every village that's still waiting.
pub fn rank(free: Map<Name, Card>, wanted: [Name]) -> Candidates {
  claim every name, skills in result { free.get(name) is some(card) and card.skills == skills }
  claim every name, _ in free { result.has(name) }

  surplus = surplus_by_skill(free, wanted)
  order = free.map((name, card) => (loss(card, surplus), card.place, copy name)).sorted()

  var ranked = Candidates<Name>()
  for (_, _, name) in order {
    card = free.get(name) else panic("each name came from a card")
    ranked[name] = card.skills
  }

  ranked
}
