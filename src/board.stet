// A drill at one moment, and the rules for what happens next. Nothing here touches a file.
import ./holds
import ./matching { Candidates, filled }
import ./names { Name }
import ./records { Card, Counters, Request, Roster, Seat }
import ./sparing

pub data Board {
  // The cards that a running process holds a lock on, by volunteer.
  cards: Map<Name, Card> = Map(),

  // When each of those cards was last touched. A process keeps touching its card while it's on its
  // way to show a call or to save a yes, so that the wait isn't counted against its volunteer.
  touched: Map<Name, Moment> = Map(),

  // The volunteers whose card was left behind by a process that has ended.
  abandoned: List<Name> = [],

  // These three are by village. A request stays after its team is published, so that publishing
  // has only one file to move.
  requests: Map<Name, Request> = Map(),
  calls: Map<Name, Roster> = Map(),
  teams: Map<Name, Roster> = Map(),
  counters: Counters = Counters {},
}

// Any process may take the next step, and each leaves a board that another can carry on from.
pub type Step =
  | discard(volunteers: List<Name>)
  | withdraw(village: Name)
  | publish(village: Name)
  | call(village: Name, roster: Roster)

spec fn is_on_any(rosters: Map<Name, Roster>, name: Name) -> Bool {
  any _, roster in rosters {
    any seat in roster.seats { seat.name == name }
  }
}

// The roster would make a proper team for this village, if everyone on it accepted.
spec fn is_sound(board: Board, village: Name, roster: Roster) -> Bool {
  not board.teams.has(village)
    and covers_roles(board, village, roster.seats)
    and (every seat in roster.seats { is_qualified(board, seat) })
    and (every seat in roster.seats { not is_on_any(board.teams, seat.name) })
    and has_no_repeats(roster.seats)
}

spec fn covers_roles(board: Board, village: Name, seats: [Seat]) -> Bool {
  board.requests.get(village) is some(request)
    and seats.size == request.roles.size
    and every at in 0..seats.size { seats[at].role == request.roles[at] }
}

// The very check-in that was called is still there, and has the skill.
spec fn is_qualified(board: Board, seat: Seat) -> Bool {
  board.cards.get(seat.name) is some(card)
    and card.place == seat.place
    and card.skills.has(seat.role)
}

spec fn has_no_repeats(seats: [Seat]) -> Bool {
  every at in 0..seats.size {
    every other in 0..at { seats[at].name != seats[other].name }
  }
}

pub spec fn may_publish(board: Board, village: Name) -> Bool {
  board.calls.get(village) is some(roster)
    and is_sound(board, village, roster)
    and every seat in roster.seats { seat.has_accepted }
}

// The whole time to answer has passed since the call, and since this member's card was touched.
spec fn is_late(board: Board, village: Name, roster: Roster, seat: Seat, now: Moment) -> Bool {
  not seat.has_accepted
    and board.requests.get(village) is some(request)
    and now - roster.called_at > request.answer_within_ms
    and if board.touched.get(seat.name) is some(touched) {
      now - touched > request.answer_within_ms
    }
}

// This check-in was called, and let the time run out without accepting.
spec fn has_missed_call(board: Board, name: Name, now: Moment) -> Bool {
  any village, roster in board.calls {
    any seat in roster.seats {
      seat.name == name
        and board.cards.get(name)?.place == seat.place
        and is_late(board, village, roster, seat, now)
    }
  }
}

pub spec fn may_discard(board: Board, name: Name, now: Moment) -> Bool {
  board.abandoned.has(name) or has_missed_call(board, name, now)
}

pub spec fn may_withdraw(board: Board, village: Name) -> Bool {
  board.calls.get(village) is some(roster) and not is_sound(board, village, roster)
}

// Whoever checks in has no card and no team, and gets a place behind the last that was recorded,
// and behind everyone who's there.
pub spec fn may_check_in(board: Board, name: Name, card: Card) -> Bool {
  not board.cards.has(name)
    and not is_on_any(board.teams, name)
    and card.place > board.counters.place
    and every _, other in board.cards { card.place > other.place }
}

// A corrected card has the place of the one that it replaces, whose volunteer has no team yet.
pub spec fn may_correct(board: Board, name: Name, card: Card) -> Bool {
  board.cards.get(name)?.place == card.place and not is_on_any(board.teams, name)
}

// Checked in, and neither called nor on a team.
spec fn is_free(board: Board, name: Name) -> Bool {
  board.cards.has(name) and not is_on_any(board.calls, name) and not is_on_any(board.teams, name)
}

spec fn is_waiting(board: Board, village: Name) -> Bool {
  board.requests.has(village) and not board.calls.has(village) and not board.teams.has(village)
}

// A different, free and qualified person for each role.
spec fn could_fill(board: Board, roles: [Name], people: [Name]) -> Bool {
  people.size == roles.size
    and (every at in 0..people.size {
      is_free(board, people[at])
        and board.cards.get(people[at]) is some(card)
        and card.skills.has(roles[at])
    })
    and (every at in 0..people.size {
      every other in 0..at { people[at] != people[other] }
    })
}

// The same, except that some of the roles may be vacant.
spec fn could_partly_fill(board: Board, roles: [Name], holders: [Name?]) -> Bool {
  holders.size == roles.size
    and (every at in 0..holders.size {
      if holders[at] is some(name) {
        is_free(board, name) and board.cards.get(name) is some(card) and card.skills.has(roles[at])
      }
    })
    and (every at in 0..holders.size {
      every other in 0..holders.size {
        if at != other and holders[at] is not none { holders[at] != holders[other] }
      }
    })
}

spec fn is_holding(board: Board, village: Name, now: Moment) -> Bool {
  is_waiting(board, village)
    and board.requests.get(village) is some(request)
    and request.holds_until is some(until)
    and now < until
}

spec fn all_holding(board: Board, now: Moment) -> [Request] {
  in_order_served(
    board.requests.entry_list()
      .filter(entry => is_holding(board, entry.key, now))
      .map(entry => entry.value)
  )
}

spec fn roles_ahead(request: Request, others: [Request]) -> [Name] {
  others.filter(other => comes_first(other, request)).flat_map(other => other.roles)
}

// The roles of all the waiting, holding villages that are ahead of this one.
spec fn held_roles(board: Board, village: Name, now: Moment) -> [Name] {
  request = board.requests.get(village) else return []
  roles_ahead(request, all_holding(board, now))
}

// Without these people, the rest could fill as many of the held roles at once as all of them could.
spec fn can_spare(board: Board, held: [Name], people: [Name]) -> Bool {
  any kept: List<Name?> {
    could_partly_fill(board, held, kept)
      and (every name in people { not kept.has(name) })
      and every other: List<Name?> {
        if could_partly_fill(board, held, other) { filled(other) <= filled(kept) }
      }
  }
}

spec fn can_be_called(board: Board, village: Name, now: Moment) -> Bool {
  is_waiting(board, village)
    and board.requests.get(village) is some(request)
    and any people: List<Name> {
      could_fill(board, request.roles, people)
        and can_spare(board, held_roles(board, village, now), people)
    }
}

// These are all the free people, with their skills.
spec fn are_candidates(board: Board, candidates: Candidates) -> Bool {
  (every name, skills in candidates {
    is_free(board, name) and board.cards.get(name) is some(card) and card.skills == skills
  }) and every name, _ in board.cards { candidates.has(name) == is_free(board, name) }
}

proof fn spares_alike(board: Board, candidates: Candidates, held: [Name], people: [Name]) {
  require are_candidates(board, candidates)
  claim can_spare(board, held, people) == holds.can_spare(held, candidates, people)

  prove every holders: List<Name?> {
    could_partly_fill(board, held, holders) == matching.is_lineup(held, candidates, holders)
  }
}

proof fn nothing_held(board: Board, people: [Name]) {
  claim can_spare(board, [], people)

  prove could_partly_fill(board, [], List<Name?>())
}

// Where no hold is running ahead of a village, any team will do for it.
pub proof fn only_holds_keep_back(board: Board, village: Name, people: List<Name>, now: Moment) {
  require every other, _ in board.requests {
    not (outranks(board, other, village) and is_holding(board, other, now))
  }

  claim if is_waiting(board, village)
      and board.requests.get(village) is some(request)
      and could_fill(board, request.roles, people) {
    can_be_called(board, village, now)
  }

  prove every other in all_holding(board, now) {
    if board.requests.get(village) is some(request) { not comes_first(other, request) }
  }

  prove held_roles(board, village, now).size == 0

  nothing_held(board, people)
}

// The first village is more urgent than the second, or is as urgent and asked earlier.
spec fn outranks(board: Board, first: Name, second: Name) -> Bool {
  board.requests.get(first) is some(one)
    and board.requests.get(second) is some(other)
    and comes_first(one, other)
}

spec fn comes_first(one: Request, other: Request) -> Bool {
  one.urgency > other.urgency or (one.urgency == other.urgency and one.number < other.number)
}

// The call could still succeed, and is waiting for answers, none of which is late yet.
spec fn is_open(board: Board, village: Name, roster: Roster, now: Moment) -> Bool {
  is_sound(board, village, roster)
    and (any seat in roster.seats { not seat.has_accepted })
    and every seat in roster.seats { not is_late(board, village, roster, seat, now) }
}

// Nobody is kept from a team by a call that has failed.
spec fn are_calls_open(board: Board, now: Moment) -> Bool {
  every village, roster in board.calls { is_open(board, village, roster, now) }
}

// No step is due.
pub spec fn is_settled(board: Board, now: Moment) -> Bool {
  board.abandoned.is_empty()
    and are_calls_open(board, now)
    and every village, _ in board.requests { not can_be_called(board, village, now) }
}

// A new call is for qualified people who aren't spoken for, and accepts for none of them. The holds
// ahead can spare them. It's for the most urgent village that has such a team, once those on failed
// calls are free again.
pub spec fn may_call(board: Board, village: Name, roster: Roster, now: Moment) -> Bool {
  not board.calls.has(village)
    and is_sound(board, village, roster)
    and (every seat in roster.seats {
      not seat.has_accepted and not is_on_any(board.calls, seat.name)
    })
    and can_spare(board, held_roles(board, village, now), roster.seats.map(seat => seat.name))
    and roster.call == board.counters.call + 1
    and roster.called_at == now
    and are_calls_open(board, now)
    and every other, _ in board.requests {
      if outranks(board, other, village) { not can_be_called(board, other, now) }
    }
}

// This is the village's call as it stood, except that this one person has now accepted.
pub spec fn is_acceptance(board: Board, village: Name, roster: Roster, name: Name) -> Bool {
  board.calls.get(village) is some(was)
    and roster.call == was.call
    and roster.called_at == was.called_at
    and roster.seats.size == was.seats.size
    and every at, seat in was.seats {
      roster.seats[at] == if seat.name == name { Seat { ..seat, has_accepted: true } } else { seat }
    }
}

// Saving this request changes at most the hold of one that's there already. A new one counts as
// having asked after all the others.
pub spec fn may_save(board: Board, village: Name, request: Request) -> Bool {
  if board.requests.get(village) is some(was) {
    request == Request { ..was, holds_until: request.holds_until }
  } else {
    every _, other in board.requests { request.number > other.number }
  }
}

// No change of holds checks anyone out, withdraws a call or keeps a team from being published.
pub proof fn holds_cost_nothing(before: Board, after: Board, name: Name, now: Moment) {
  require identical(after, Board { ..before, requests: after.requests })
  require every village, _ in before.requests { after.requests.has(village) }
  require every village, request in after.requests {
    before.requests.has(village) and may_save(before, village, request)
  }

  claim may_discard(after, name, now) == may_discard(before, name, now)
  claim may_withdraw(after, name) == may_withdraw(before, name)
  claim may_publish(after, name) == may_publish(before, name)
}

// A correction gets nobody checked out. It ends a call just if it drops the skill that its
// volunteer was called for.
pub proof fn corrections_cost_nothing(
  before: Board,
  after: Board,
  name: Name,
  card: Card,
  now: Moment,
) {
  require may_correct(before, name, card)
  require identical(after, Board { ..before, cards: after.cards })
  require every other: Name {
    after.cards.get(other) == if other == name { card } else { before.cards.get(other) }
  }

  claim every other: Name {
    may_discard(after, other, now) == may_discard(before, other, now)
  }

  claim every village, roster in before.calls {
    if is_sound(before, village, roster) {
      may_withdraw(after, village)
        == any seat in roster.seats { seat.name == name and not card.skills.has(seat.role) }
    }
  }
}

// Returns none when there's nothing to do until someone arrives, answers, leaves or is late.
pub fn Board.next_step(self, now: Moment) -> Step? {
  claim if result is some(:publish(village)) { may_publish(self, village) }
  claim if result is some(:discard(volunteers)) {
    not volunteers.is_empty() and every name in volunteers { may_discard(self, name, now) }
  }

  // A call is never dropped while it could still succeed, and never left once it has.
  claim if result is some(:withdraw(village)) { may_withdraw(self, village) }
  claim if result is none {
    every village, _ in @calls { not may_publish(self, village) }
  }

  claim if result is some(:call(village, roster)) { may_call(self, village, roster, now) }
  claim if result is none { is_settled(self, now) }

  if not @abandoned.is_empty() { return :discard(@abandoned) }

  assigned = members(@teams)
  for village, roster in @calls {
    invariant every seen, call in @calls { _rest.has(seen) or is_open(self, seen, call, now) }

    late = @late_members(village, now)
    if not late.is_empty() { return :discard(late) }
    if not @can_succeed(village, roster, assigned) { return :withdraw(village) }
    if roster.seats.all(seat => seat.has_accepted) { return :publish(village) }
  }

  free = @free_cards()
  villages = @waiting_villages()
  wanted = villages.flat_map(village => copy @request_of(village).roles)
  candidates = sparing.rank(free, wanted)
  prove are_candidates(self, candidates)
  holding = @holding_requests(now)
  var holders = matching.Holders()
  for at, village in villages {
    invariant every done in 0..at { not can_be_called(self, villages[done], now) }

    roles = @request_of(village).roles
    prove every people: List<Name> {
      if could_fill(self, roles, people) { matching.is_team(roles, candidates, people) }
    }

    var people = matching.fill(roles, candidates) else continue
    held = held_ahead_of(@request_of(village), holding)
    prove held == held_roles(self, village, now)
    prove every team: List<Name> {
      can_spare(self, held, team) == holds.can_spare(held, candidates, team)
    } by {
      spares_alike(self, candidates, held, team)
    }

    if not held.is_empty() {
      people = holds.fill(roles, held, candidates, edit holders) else continue
    }

    proof nothing_held(self, people)
    prove can_spare(self, held, people)
    seats = seats_for(roles, people, free)
    prove seats.map(seat => seat.name) == people
    return :call(village, Roster { call: @counters.call + 1, called_at: now, seats })
  }

  none
}

// The counters' file may have been removed, or replaced by an older copy, so this raises them to
// the numbers that are in use. A call that's over leaves no trace, and its number may come up
// again.
pub fn Board.recount(self) -> Counters {
  claim every _, card in @cards { card.place <= result.place }
  claim every _, request in @requests { request.number <= result.request }

  var counters = @counters
  for roster in @calls.values() + @teams.values() {
    counters.call = max(counters.call, roster.call)
    for seat in roster.seats { counters.place = max(counters.place, seat.place) }
  }

  for _, card in @cards {
    invariant every name, seen in @cards { _rest.has(name) or seen.place <= counters.place }

    counters.place = max(counters.place, card.place)
  }

  for _, request in @requests {
    invariant every name, seen in @requests { _rest.has(name) or seen.number <= counters.request }

    counters.request = max(counters.request, request.number)
  }

  counters
}

fn members(rosters: Map<Name, Roster>) -> Set<Name> {
  claim every name: Name { result.has(name) == is_on_any(rosters, name) }

  var found = Set<Name>()
  for _, roster in rosters {
    invariant every name in found { is_on_any(rosters, name) }
    invariant every village, done in rosters {
      _rest.has(village) or every seat in done.seats { found.has(seat.name) }
    }

    spec before = found
    for at, seat in roster.seats {
      invariant every name in found { is_on_any(rosters, name) }
      invariant every name in before { found.has(name) }
      invariant every done in 0..at { found.has(roster.seats[done].name) }

      _ = found.add(seat.name)
    }
  }

  found
}

// When this member's time to answer began.
fn Board.asked_at(self, roster: Roster, name: Name) -> Moment {
  max(roster.called_at, @touched.get(name) else roster.called_at)
}

fn Board.late_members(self, village: Name, now: Moment) -> List<Name> {
  claim every name in result { has_missed_call(self, name, now) }
  claim if result.is_empty() and @calls.get(village) is some(roster) {
    every seat in roster.seats {
      not is_late(self, village, roster, seat, now) or not is_qualified(self, seat)
    }
  }

  roster = @calls.get(village) else return []
  request = @requests.get(village) else return []
  roster.seats
    .filter(seat => not seat.has_accepted and @cards.get(seat.name)?.place == seat.place)
    .filter(seat => now - @asked_at(roster, seat.name) > request.answer_within_ms)
    .map(seat => copy seat.name)
}

// A call comes back from a file, so this takes nothing about it on trust.
fn Board.can_succeed(self, village: Name, roster: Roster, assigned: Set<Name>) -> Bool {
  proved require every name: Name { assigned.has(name) == is_on_any(@teams, name) }
  claim result == is_sound(self, village, roster)

  request = @requests.get(village) else return false
  if @teams.has(village) or roster.seats.size != request.roles.size { return false }

  for at, seat in roster.seats {
    card = @cards.get(seat.name) else return false
    if card.place != seat.place or assigned.has(seat.name) { return false }
    if seat.role != request.roles[at] or not card.skills.has(seat.role) { return false }
    if roster.seats[..at].any(earlier => earlier.name == seat.name) { return false }
  }

  true
}

// A call that has failed stays in its drawer until someone's next turn, and if every process has
// been killed, that may be a long time.
pub fn Board.without_failed_calls(self) -> Board {
  assigned = members(@teams)
  var calls = Map<Name, Roster>()
  for village, roster in @calls {
    if @can_succeed(village, roster, assigned) { calls[village] = roster }
  }

  Board { ..self, calls }
}

// The cards of the people who are neither called nor on a team.
pub fn Board.free_cards(self) -> Map<Name, Card> {
  claim every name, card in result {
    @cards.get(name) == card and not is_on_any(@calls, name) and not is_on_any(@teams, name)
  }

  claim every name, _ in @cards { result.has(name) == is_free(self, name) }

  called = members(@calls)
  assigned = members(@teams)
  var free = @cards
  free.retain((name, _) => not called.has(name) and not assigned.has(name))
  free
}

// The villages that have neither a call nor a team: the most urgent first, and then the earliest.
pub fn Board.waiting_villages(self) -> List<Name> {
  claim every village in result { not @calls.has(village) and not @teams.has(village) }
  claim every village: Name { result.has(village) == is_waiting(self, village) }
  claim every at in 0..result.size {
    every later in at..result.size { not outranks(self, result[later], result[at]) }
  }

  @requests.keys()
    .filter(village => not @calls.has(village) and not @teams.has(village))
    .sorted_by(village => (-@request_of(village).urgency, @request_of(village).number))
}

// The requests of the waiting villages whose holds are running.
pub fn Board.holding_requests(self, now: Moment) -> List<Request> {
  claim result == all_holding(self, now)

  holding = @requests.entry_list().filter(
    entry => not @calls.has(entry.key)
      and not @teams.has(entry.key)
      and entry.value.hold_left(now) is not none
  )
  prove holding == @requests.entry_list().filter(entry => is_holding(self, entry.key, now))
  in_order_served(holding.map(entry => copy entry.value))
}

// The order makes no difference to what's held. It only lets one village's search start from the
// last one's.
fn in_order_served(requests: [Request]) -> List<Request> {
  claim is_permutation(result, requests)

  requests.sorted_by(request => (-request.urgency, request.number))
}

pub fn held_ahead_of(request: Request, holding: [Request]) -> List<Name> {
  claim result == roles_ahead(request, holding)

  holding.filter(other => other.is_ahead_of(request)).flat_map(other => copy other.roles)
}

pub fn Board.request_of(self, village: Name) -> read Request {
  @requests.get(village) else panic("the village has a request")
}

pub fn Board.call_of(self, village: Name) -> read Roster {
  @calls.get(village) else panic("the village has a call")
}

fn seats_for(roles: [Name], people: [Name], free: Map<Name, Card>) -> List<Seat> {
  claim result.size == roles.size and every at, seat in result {
    seat.role == roles[at]
      and at < people.size
      and seat.name == people[at]
      and not seat.has_accepted
      and free.get(seat.name) is some(card)
      and card.place == seat.place
  }

  List.filled_by(roles.size, at => {
    card = free.get(people[at]) else panic("every candidate has a card")
    Seat { role: roles[at], name: people[at], place: card.place, has_accepted: false }
  })
}

// One person's part in a call or a team.
pub data Posting { village: Name, roster: Roster, seat: Seat }

pub fn posting_in(rosters: Map<Name, Roster>, name: Name) -> Posting? {
  claim (result is not none) == is_on_any(rosters, name)
  claim if result is some(posting) {
    rosters.get(posting.village) == posting.roster
      and posting.roster.seats.has(posting.seat)
      and posting.seat.name == name
  }

  for village, roster in rosters {
    if roster.seat_of(name) is some(seat) { return Posting { village, roster, seat } }
  }

  none
}
