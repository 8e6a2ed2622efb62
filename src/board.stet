// A drill at one moment, and what happens next. Nothing here touches a file. The rules that the
// claims name are in rules.stet.
part rules, proofs/board

import ./holds
import ./matching { Candidates, filled }
import ./names { Name }
import ./records { Card, Counters, Request, Roster, Seat }
import ./sparing

pub data Board {
  // The cards that a running process holds a lock on, by volunteer.
  cards: Map<Name, Card> = Map(),

  // When each of those cards was last touched. A process keeps touching its card while it's on its
  // way to show a call or to save a yes, so that the wait isn't counted against its volunteer.
  touched: Map<Name, Moment> = Map(),

  // The volunteers whose card was left behind by a process that has ended.
  abandoned: List<Name> = [],

  // These three are by village. A request stays after its team is published, so that publishing
  // has only one file to move.
  requests: Map<Name, Request> = Map(),
  calls: Map<Name, Roster> = Map(),
  teams: Map<Name, Roster> = Map(),
  counters: Counters = Counters {},
}

// Any process may take the next step, and each leaves a board that another can carry on from.
pub type Step =
  | discard(volunteers: List<Name>)
  | withdraw(village: Name)
  | publish(village: Name)
  | call(village: Name, roster: Roster)

// Returns none when there's nothing to do until someone arrives, answers, leaves or is late.
pub fn Board.next_step(self, now: Moment) -> Step? {
  claim if result is some(:publish(village)) { may_publish(self, village) }
  claim if result is some(:discard(volunteers)) {
    not volunteers.is_empty() and every name in volunteers { may_discard(self, name, now) }
  }

  claim if result is some(:withdraw(village)) { may_withdraw(self, village) }
  claim if result is some(:call(village, roster)) { may_call(self, village, roster, now) }
  claim if result is none { is_settled(self, now) }

  if not @abandoned.is_empty() { return :discard(@abandoned) }

  assigned = members(@teams)
  for village, roster in @calls {
    invariant every seen, call in @calls { _rest.has(seen) or is_open(self, seen, call, now) }

    late = @late_members(village, now)
    if not late.is_empty() { return :discard(late) }
    if not @can_succeed(village, roster, assigned) { return :withdraw(village) }
    if roster.seats.all(seat => seat.has_accepted) { return :publish(village) }
  }

  free = @free_cards()
  villages = @waiting_villages()
  wanted = villages.flat_map(village => copy @request_of(village).roles)
  candidates = sparing.rank(free, wanted)
  prove are_candidates(self, candidates)
  holding_requests = @holding_requests(now)
  var lineup = matching.Lineup()  // Each search behind a hold starts from the last one's answer.
  for at, village in villages {
    invariant every done in 0..at { not can_be_called(self, villages[done], now) }

    roles = @request_of(village).roles
    prove every people: List<Name> {
      if could_fill(self, roles, people) { matching.is_team(roles, candidates, people) }
    }

    var people = matching.fill(roles, candidates) else continue
    roles_held = held_ahead_of(@request_of(village), holding_requests)
    prove roles_held == held_roles(self, village, now)
    prove every team: List<Name> {
      can_spare(self, roles_held, team) == holds.can_spare(roles_held, candidates, team)
    } by {
      spares_alike(self, candidates, roles_held, team)
    }

    if not roles_held.is_empty() {
      people = holds.fill(roles, roles_held, candidates, edit lineup) else continue
    }

    proof nothing_held(self, people)
    prove can_spare(self, roles_held, people)
    seats = seats_for(roles, people, free)
    prove seats.map(seat => seat.name) == people
    return :call(village, Roster { call: @counters.call + 1, called_at: now, seats })
  }

  none
}

// The counters' file may have been removed, or replaced by an older copy, so this raises them to
// the numbers that are in use. A call that's over leaves no trace, and its number may come up
// again.
pub fn Board.recount(self) -> Counters {
  claim every _, card in @cards { card.place <= result.place }
  claim every _, request in @requests { request.number <= result.request }

  var counters = @counters
  for roster in @calls.values() + @teams.values() {
    counters.call = max(counters.call, roster.call)
    for seat in roster.seats { counters.place = max(counters.place, seat.place) }
  }

  for _, card in @cards {
    invariant every name, seen in @cards { _rest.has(name) or seen.place <= counters.place }

    counters.place = max(counters.place, card.place)
  }

  for _, request in @requests {
    invariant every name, seen in @requests { _rest.has(name) or seen.number <= counters.request }

    counters.request = max(counters.request, request.number)
  }

  counters
}

fn members(rosters: Map<Name, Roster>) -> Set<Name> {
  claim every name: Name { result.has(name) == is_on_any(rosters, name) }

  var found = Set<Name>()
  for _, roster in rosters {
    invariant every name in found { is_on_any(rosters, name) }
    invariant every village, done in rosters {
      _rest.has(village) or every seat in done.seats { found.has(seat.name) }
    }

    spec before = found
    for at, seat in roster.seats {
      invariant every name in found { is_on_any(rosters, name) }
      invariant every name in before { found.has(name) }
      invariant every done in 0..at { found.has(roster.seats[done].name) }

      _ = found.add(seat.name)
    }
  }

  found
}

// When this member's time to answer began.
fn Board.asked_at(self, roster: Roster, name: Name) -> Moment {
  max(roster.called_at, @touched.get(name) else roster.called_at)
}

fn Board.late_members(self, village: Name, now: Moment) -> List<Name> {
  claim every name in result { has_missed_call(self, name, now) }
  claim if result.is_empty() and @calls.get(village) is some(roster) {
    every seat in roster.seats {
      not is_late(self, village, roster, seat, now) or not is_qualified(self, seat)
    }
  }

  roster = @calls.get(village) else return []
  request = @requests.get(village) else return []
  roster.seats
    .filter(seat => not seat.has_accepted and @cards.get(seat.name)?.place == seat.place)
    .filter(seat => now - @asked_at(roster, seat.name) > request.answer_within_ms)
    .map(seat => copy seat.name)
}

// A call comes back from a file, so this takes nothing about it on trust.
fn Board.can_succeed(self, village: Name, roster: Roster, assigned: Set<Name>) -> Bool {
  proved require every name: Name { assigned.has(name) == is_on_any(@teams, name) }
  claim result == is_sound(self, village, roster)

  request = @requests.get(village) else return false
  if @teams.has(village) or roster.seats.size != request.roles.size { return false }

  for at, seat in roster.seats {
    card = @cards.get(seat.name) else return false
    if card.place != seat.place or assigned.has(seat.name) { return false }
    if seat.role != request.roles[at] or not card.skills.has(seat.role) { return false }
    if roster.seats[..at].any(earlier => earlier.name == seat.name) { return false }
  }

  true
}

// A call that has failed stays in its drawer until someone's next turn, and if every process has
// been killed, that may be a long time.
pub fn Board.without_failed_calls(self) -> Board {
  assigned = members(@teams)
  var calls = Map<Name, Roster>()
  for village, roster in @calls {
    if @can_succeed(village, roster, assigned) { calls[village] = roster }
  }

  Board { ..self, calls }
}

// The cards of the people who are neither called nor on a team.
pub fn Board.free_cards(self) -> Map<Name, Card> {
  claim every name, card in result {
    @cards.get(name) == card and not is_on_any(@calls, name) and not is_on_any(@teams, name)
  }

  claim every name, _ in @cards { result.has(name) == is_free(self, name) }

  called = members(@calls)
  assigned = members(@teams)
  var free = @cards
  free.retain((name, _) => not called.has(name) and not assigned.has(name))
  free
}

// The villages that have neither a call nor a team: the most urgent first, and then the earliest.
pub fn Board.waiting_villages(self) -> List<Name> {
  claim every village: Name { result.has(village) == is_waiting(self, village) }
  claim every at in 0..result.size {
    every later in at..result.size { not outranks(self, result[later], result[at]) }
  }

  @requests.keys()
    .filter(village => not @calls.has(village) and not @teams.has(village))
    .sorted_by(village => @request_of(village).serving_order())
}

// The requests of the waiting villages whose holds are running.
pub fn Board.holding_requests(self, now: Moment) -> List<Request> {
  claim result == all_holding(self, now)

  holding = @requests.entry_list().filter(
    entry => not @calls.has(entry.key)
      and not @teams.has(entry.key)
      and entry.value.hold_left(now) is not none
  )
  prove holding == @requests.entry_list().filter(entry => is_holding(self, entry.key, now))
  in_order_served(holding.map(entry => copy entry.value))
}

// The order makes no difference to what's held. It only lets one village's search start from the
// last one's.
fn in_order_served(requests: [Request]) -> List<Request> {
  claim is_permutation(result, requests)

  requests.sorted_by(request => request.serving_order())
}

pub fn held_ahead_of(request: Request, holding: [Request]) -> List<Name> {
  claim result == roles_ahead(request, holding)

  holding
    .filter(other => other.serving_order() < request.serving_order())
    .flat_map(other => copy other.roles)
}

pub fn Board.request_of(self, village: Name) -> read Request {
  @requests.get(village) else panic("the village has a request")
}

pub fn Board.call_of(self, village: Name) -> read Roster {
  @calls.get(village) else panic("the village has a call")
}

fn seats_for(roles: [Name], people: [Name], free: Map<Name, Card>) -> List<Seat> {
  claim result.size == roles.size and every at, seat in result {
    seat.role == roles[at]
      and at < people.size
      and seat.name == people[at]
      and not seat.has_accepted
      and free.get(seat.name) is some(card)
      and card.place == seat.place
  }

  List.filled_by(roles.size, at => {
    card = free.get(people[at]) else panic("every candidate has a card")
    Seat { role: roles[at], name: people[at], place: card.place, has_accepted: false }
  })
}

// One person's part in a call or a team.
pub data Posting { village: Name, roster: Roster, seat: Seat }

pub fn posting_in(rosters: Map<Name, Roster>, name: Name) -> Posting? {
  claim (result is not none) == is_on_any(rosters, name)
  claim if result is some(posting) {
    rosters.get(posting.village) == posting.roster
      and posting.roster.seats.has(posting.seat)
      and posting.seat.name == name
  }

  for village, roster in rosters {
    if roster.seat_of(name) is some(seat) { return Posting { village, roster, seat } }
  }

  none
}
