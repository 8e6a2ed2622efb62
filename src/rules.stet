// The drill's rules, as the claims use them. They never run. Keep each apart from the code that it
// checks, however alike they look, or one slip would change both.
part of board

// --- When each step may be taken ---

// A new call is for qualified people who aren't spoken for, and accepts for none of them. The holds
// ahead can spare them. It's for the most urgent village that has such a team, once those on failed
// calls are free again.
pub spec fn may_call(board: Board, village: Name, roster: Roster, now: Moment) -> Bool {
  not board.calls.has(village)
    and is_sound(board, village, roster)
    and (every seat in roster.seats {
      not seat.has_accepted and not is_on_any(board.calls, seat.name)
    })
    and can_spare(board, held_roles(board, village, now), roster.seats.map(seat => seat.name))
    and roster.call == board.counters.call + 1
    and roster.called_at == now
    and are_calls_open(board, now)
    and every other, _ in board.requests {
      if outranks(board, other, village) { not can_be_called(board, other, now) }
    }
}

pub spec fn may_publish(board: Board, village: Name) -> Bool {
  board.calls.get(village) is some(roster)
    and is_sound(board, village, roster)
    and every seat in roster.seats { seat.has_accepted }
}

pub spec fn may_withdraw(board: Board, village: Name) -> Bool {
  board.calls.get(village) is some(roster) and not is_sound(board, village, roster)
}

pub spec fn may_discard(board: Board, name: Name, now: Moment) -> Bool {
  board.abandoned.has(name) or has_missed_call(board, name, now)
}

// No step is due.
pub spec fn is_settled(board: Board, now: Moment) -> Bool {
  board.abandoned.is_empty()
    and are_calls_open(board, now)
    and every village, _ in board.requests { not can_be_called(board, village, now) }
}

// --- What a command may save ---

// Whoever checks in has no card and no team, and gets a place behind the last that was recorded,
// and behind everyone who's there.
pub spec fn may_check_in(board: Board, name: Name, card: Card) -> Bool {
  not board.cards.has(name)
    and not is_on_any(board.teams, name)
    and card.place > board.counters.place
    and every _, other in board.cards { card.place > other.place }
}

// A corrected card has the place of the one that it replaces, whose volunteer has no team yet.
pub spec fn may_correct(board: Board, name: Name, card: Card) -> Bool {
  board.cards.get(name)?.place == card.place and not is_on_any(board.teams, name)
}

// This is the village's call as it stood, except that this one person has now accepted.
pub spec fn is_acceptance(board: Board, village: Name, roster: Roster, name: Name) -> Bool {
  board.calls.get(village) is some(was)
    and roster.call == was.call
    and roster.called_at == was.called_at
    and roster.seats.size == was.seats.size
    and every at, seat in was.seats {
      roster.seats[at] == if seat.name == name { Seat { ..seat, has_accepted: true } } else { seat }
    }
}

// Saving this request changes at most the hold of one that's there already. A new one counts as
// having asked after all the others.
pub spec fn may_save(board: Board, village: Name, request: Request) -> Bool {
  if board.requests.get(village) is some(was) {
    request == Request { ..was, holds_until: request.holds_until }
  } else {
    every _, other in board.requests { request.number > other.number }
  }
}

// --- Proper teams ---

// The roster would make a proper team for this village, if everyone on it accepted.
spec fn is_sound(board: Board, village: Name, roster: Roster) -> Bool {
  not board.teams.has(village)
    and covers_roles(board, village, roster.seats)
    and (every seat in roster.seats { is_qualified(board, seat) })
    and (every seat in roster.seats { not is_on_any(board.teams, seat.name) })
    and has_no_repeats(roster.seats)
}

spec fn covers_roles(board: Board, village: Name, seats: [Seat]) -> Bool {
  board.requests.get(village) is some(request)
    and seats.size == request.roles.size
    and every at in 0..seats.size { seats[at].role == request.roles[at] }
}

// The very check-in that was called is still there, and has the skill.
spec fn is_qualified(board: Board, seat: Seat) -> Bool {
  board.cards.get(seat.name) is some(card)
    and card.place == seat.place
    and card.skills.has(seat.role)
}

spec fn has_no_repeats(seats: [Seat]) -> Bool {
  every at in 0..seats.size {
    every other in 0..at { seats[at].name != seats[other].name }
  }
}

spec fn is_on_any(rosters: Map<Name, Roster>, name: Name) -> Bool {
  any _, roster in rosters {
    any seat in roster.seats { seat.name == name }
  }
}

// --- Open calls, and the time to answer ---

// Nobody is kept from a team by a call that has failed.
spec fn are_calls_open(board: Board, now: Moment) -> Bool {
  every village, roster in board.calls { is_open(board, village, roster, now) }
}

// The call could still succeed, and is waiting for answers, none of which is late yet.
spec fn is_open(board: Board, village: Name, roster: Roster, now: Moment) -> Bool {
  is_sound(board, village, roster)
    and (any seat in roster.seats { not seat.has_accepted })
    and every seat in roster.seats { not is_late(board, village, roster, seat, now) }
}

// This check-in was called, and let the time run out without accepting.
spec fn has_missed_call(board: Board, name: Name, now: Moment) -> Bool {
  any village, roster in board.calls {
    any seat in roster.seats {
      seat.name == name
        and board.cards.get(name)?.place == seat.place
        and is_late(board, village, roster, seat, now)
    }
  }
}

// The whole time to answer has passed since the call, and since this member's card was touched.
spec fn is_late(board: Board, village: Name, roster: Roster, seat: Seat, now: Moment) -> Bool {
  not seat.has_accepted
    and board.requests.get(village) is some(request)
    and now - roster.called_at > request.answer_within_ms
    and if board.touched.get(seat.name) is some(touched) {
      now - touched > request.answer_within_ms
    }
}

// --- Who could be called, and for which village first ---

spec fn can_be_called(board: Board, village: Name, now: Moment) -> Bool {
  is_waiting(board, village)
    and board.requests.get(village) is some(request)
    and any people: List<Name> {
      could_fill(board, request.roles, people)
        and can_spare(board, held_roles(board, village, now), people)
    }
}

spec fn is_waiting(board: Board, village: Name) -> Bool {
  board.requests.has(village) and not board.calls.has(village) and not board.teams.has(village)
}

// Checked in, and neither called nor on a team.
spec fn is_free(board: Board, name: Name) -> Bool {
  board.cards.has(name) and not is_on_any(board.calls, name) and not is_on_any(board.teams, name)
}

// A different, free and qualified person for each role.
spec fn could_fill(board: Board, roles: [Name], people: [Name]) -> Bool {
  people.size == roles.size
    and (every at in 0..people.size {
      is_free(board, people[at])
        and board.cards.get(people[at]) is some(card)
        and card.skills.has(roles[at])
    })
    and (every at in 0..people.size {
      every other in 0..at { people[at] != people[other] }
    })
}

// The first village is more urgent than the second, or is as urgent and asked earlier.
spec fn outranks(board: Board, first: Name, second: Name) -> Bool {
  board.requests.get(first) is some(one)
    and board.requests.get(second) is some(other)
    and comes_first(one, other)
}

spec fn comes_first(one: Request, other: Request) -> Bool {
  one.urgency > other.urgency or (one.urgency == other.urgency and one.number < other.number)
}

// --- What the holds allow ---

// Without these people, the rest could fill as many of the held roles at once as all of them could.
spec fn can_spare(board: Board, held: [Name], people: [Name]) -> Bool {
  any kept: List<Name?> {
    could_partly_fill(board, held, kept)
      and (every name in people { not kept.has(name) })
      and every other: List<Name?> {
        if could_partly_fill(board, held, other) { filled(other) <= filled(kept) }
      }
  }
}

// The same, except that some of the roles may be vacant.
spec fn could_partly_fill(board: Board, roles: [Name], lineup: [Name?]) -> Bool {
  lineup.size == roles.size
    and (every at in 0..lineup.size {
      if lineup[at] is some(name) {
        is_free(board, name) and board.cards.get(name) is some(card) and card.skills.has(roles[at])
      }
    })
    and (every at in 0..lineup.size {
      every other in 0..lineup.size {
        if at != other and lineup[at] is not none { lineup[at] != lineup[other] }
      }
    })
}

// The roles of all the waiting, holding villages that are ahead of this one.
spec fn held_roles(board: Board, village: Name, now: Moment) -> [Name] {
  request = board.requests.get(village) else return []
  roles_ahead(request, all_holding(board, now))
}

spec fn roles_ahead(request: Request, others: [Request]) -> [Name] {
  others.filter(other => comes_first(other, request)).flat_map(other => other.roles)
}

// This shares the code's sort, which is proved to lose nothing. No rule depends on the order.
spec fn all_holding(board: Board, now: Moment) -> [Request] {
  in_order_served(
    board.requests.entry_list()
      .filter(entry => is_holding(board, entry.key, now))
      .map(entry => entry.value)
  )
}

spec fn is_holding(board: Board, village: Name, now: Moment) -> Bool {
  is_waiting(board, village)
    and board.requests.get(village) is some(request)
    and request.holds_until is some(until)
    and now < until
}
