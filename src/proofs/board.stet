// Lemmas about the rules. The three public ones are promises in their own right, and the rest are
// steps in proofs.
part of board

// Where no hold is running ahead of a village, any team will do for it.
pub proof fn only_holds_keep_back(board: Board, village: Name, people: List<Name>, now: Moment) {
  require every other, _ in board.requests {
    not (outranks(board, other, village) and is_holding(board, other, now))
  }

  claim if is_waiting(board, village)
      and board.requests.get(village) is some(request)
      and could_fill(board, request.roles, people) {
    can_be_called(board, village, now)
  }

  prove every other in all_holding(board, now) {
    if board.requests.get(village) is some(request) { not comes_first(other, request) }
  }

  prove held_roles(board, village, now).size == 0

  nothing_held(board, people)
}

// No change of holds checks anyone out, withdraws a call or keeps a team from being published.
pub proof fn holds_cost_nothing(before: Board, after: Board, name: Name, now: Moment) {
  require identical(after, Board { ..before, requests: after.requests })
  require every village, _ in before.requests { after.requests.has(village) }
  require every village, request in after.requests {
    before.requests.has(village) and may_save(before, village, request)
  }

  claim may_discard(after, name, now) == may_discard(before, name, now)
  claim may_withdraw(after, name) == may_withdraw(before, name)
  claim may_publish(after, name) == may_publish(before, name)
}

// A correction gets nobody checked out. It ends a call just if it drops the skill that its
// volunteer was called for.
pub proof fn corrections_cost_nothing(
  before: Board,
  after: Board,
  name: Name,
  card: Card,
  now: Moment,
) {
  require may_correct(before, name, card)
  require identical(after, Board { ..before, cards: after.cards })
  require every other: Name {
    after.cards.get(other) == if other == name { card } else { before.cards.get(other) }
  }

  claim every other: Name {
    may_discard(after, other, now) == may_discard(before, other, now)
  }

  claim every village, roster in before.calls {
    if is_sound(before, village, roster) {
      may_withdraw(after, village)
        == any seat in roster.seats { seat.name == name and not card.skills.has(seat.role) }
    }
  }
}

// These are all the free people, with their skills.
spec fn are_candidates(board: Board, candidates: Candidates) -> Bool {
  (every name, skills in candidates {
    is_free(board, name) and board.cards.get(name) is some(card) and card.skills == skills
  }) and every name, _ in board.cards { candidates.has(name) == is_free(board, name) }
}

proof fn spares_alike(board: Board, candidates: Candidates, held: [Name], people: [Name]) {
  require are_candidates(board, candidates)
  claim can_spare(board, held, people) == holds.can_spare(held, candidates, people)

  prove every lineup: List<Name?> {
    could_partly_fill(board, held, lineup) == matching.is_lineup(held, candidates, lineup)
  }
}

proof fn nothing_held(board: Board, people: [Name]) {
  claim can_spare(board, [], people)

  prove could_partly_fill(board, [], List<Name?>())
}
