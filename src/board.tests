import ./choosing { Choice, Few, Need, Waiting, spelled }
import ./status

const noon = Moment.from_seconds(1_800_000_000)

fn name_list(words: Str) -> List<Name> { words.words().map(word => names.parse(word)) }

fn Board.arrive(edit self, name: Name, skills: Str) {
  @counters.place += 1
  @cards[name] = Card { place: @counters.place, skills: name_list(skills) }
}

fn Board.ask(edit self, village: Name, urgency: Size, roles: Str) {
  @counters.request += 1
  @requests[village] = Request {
    number: @counters.request,
    urgency,
    roles: name_list(roles),
    answer_within_ms: 1m,
  }
}

fn Board.agree(edit self, name: Name) {
  for _, edit roster in @calls {
    for edit seat in roster.seats {
      if seat.name == name { seat.has_accepted = true }
    }
  }
}

// Takes every step that's due, as the desk does with files.
fn Board.settle(edit self, now: Moment = noon) {
  while @next_step(now) is some(step) {
    match step {
      :discard(volunteers) => {
        @cards.retain((name, _) => not volunteers.has(name))
        @abandoned.retain(name => not volunteers.has(name))
      }
      :withdraw(village) => _ = @calls.swap_remove(village)
      :publish(village) => @teams[village] = @calls.swap_remove(village) else panic("it was called")
      :call(village, roster) => {
        @counters.call = roster.call
        @calls[village] = roster
      }
    }
  }
}

fn listed(rosters: Map<Name, Roster>) -> Text {
  rosters
    .map((village, roster) => "{village}: {roster.seats.map(seat => copy seat.name).join(" ")}")
    .join(", ")
}

// Ann and Bob have been called for Kalapara, and Cy is waiting.
fn board_with_call() -> Board {
  var board = Board {}
  board.ask("kalapara", 1, "medic boat")
  board.arrive("ann", "medic")
  board.arrive("bob", "boat")
  board.arrive("cy", "boat")
  board.settle()
  board
}

test "a team is published only when the last member accepts" {
  var board = board_with_call()
  board.agree("ann")
  board.settle()
  expect listed(board.calls) == "kalapara: ann bob" and board.teams.is_empty()

  board.agree("bob")
  board.settle()
  expect listed(board.teams) == "kalapara: ann bob" and board.calls.is_empty()
}

test "the most urgent village that can be staffed is called, and the earlier of two equals" {
  var board = Board {}
  board.ask("calm", 1, "medic")
  board.ask("first", 5, "medic")
  board.ask("equal", 5, "medic")
  board.ask("stuck", 9, "medic pilot")
  board.arrive("ann", "medic")
  board.settle()
  expect listed(board.calls) == "first: ann"
}

test "the only medic isn't sent out as a boat driver" {
  var board = Board {}
  board.arrive("ann", "boat medic")
  board.arrive("bob", "boat")
  board.ask("ferry", 9, "boat")
  board.ask("clinic", 1, "medic")
  board.settle()
  expect listed(board.calls) == "ferry: bob, clinic: ann"
}

test "someone who accepted and then checked in afresh has to be asked again" {
  var board = board_with_call()
  board.agree("ann")
  board.agree("bob")
  board.arrive("ann", "medic")
  board.settle()
  expect board.teams.is_empty() and board.calls.get("kalapara")?.call == 2
}

test "only the member who doesn't answer in time is checked out" {
  var board = board_with_call()
  board.agree("ann")
  expect board.next_step(noon + 1m) is none
  expect board.next_step(noon - 24h) is none

  board.settle(noon + 1m + 1ms)
  expect board.cards.keys() == ["ann", "cy"] and listed(board.calls) == "kalapara: ann cy"
}

test "each member's time runs from when their card was touched, unless the call came later" {
  var board = board_with_call()
  board.touched = Map.of_pairs([("ann", noon + 30s), ("bob", noon - 1h)])
  expect board.next_step(noon + 1m) is none
  expect board.next_step(noon + 90s) == :discard(["bob"])
  expect board.next_step(noon + 90s + 1ms) == :discard(["ann", "bob"])
}

type Damage = repeated | unqualified | short | wrong_role | on_a_team | canceled

test "a call that couldn't make a proper team is withdrawn, though everyone has accepted" {
  var board = board_with_call()
  board.cards["ann"] = Card { place: 1, skills: ["medic", "boat"] }
  board.agree("ann")
  board.agree("bob")
  expect board.next_step(noon) == :publish("kalapara")

  var roster = board.calls.get("kalapara") else panic("it was called")
  match each(Damage.all) {
    :repeated => roster.seats[1] = Seat { ..roster.seats[0], role: "boat" }
    :unqualified => board.cards["bob"] = Card { place: 2, skills: ["cook"] }
    :short => roster.seats.truncate(1)
    :wrong_role => roster.seats[0].role = "boat"
    :on_a_team => board.teams["other"] = Roster { ..roster, seats: [roster.seats[0]] }
    :canceled => board.requests = Map()
  }

  board.calls["kalapara"] = roster
  expect board.next_step(noon) == :withdraw("kalapara")
}

fn Board.hold(edit self, village: Name, time: Duration) {
  edit request = @requests.get(village) else panic("it has asked")
  request.holds_until = noon + time
}

// Kalapara holds for a medic and a pilot until one o'clock, and a ferry behind it needs a boat.
fn board_with_hold() -> Board {
  var board = Board {}
  board.ask("ferry", 1, "boat")
  board.ask("kalapara", 9, "medic pilot")
  board.hold("kalapara", 1h)
  board.arrive("ann", "medic boat")
  board
}

test "nobody in particular is held" {
  var board = board_with_hold()
  expect board.next_step(noon) is none

  board.arrive("bob", "medic radio")
  board.settle()
  expect listed(board.calls) == "ferry: ann"
}

test "a hold ends at its very moment" {
  board = board_with_hold()
  expect board.next_step(noon + 1h - 1us) is none
  expect board.next_step(noon + 1h) is some(:call("ferry", _))
}

test "a hold keeps nobody from a village that's more urgent, or as urgent and asked earlier" {
  var board = Board {}
  board.ask("earlier", 5, "medic")
  board.ask("kalapara", 5, "medic medic medic medic pilot")
  board.ask("later", 5, "medic")
  board.ask("urgent", 6, "medic")
  board.hold("kalapara", 1h)
  for name in name_list("ann bob cy") { board.arrive(name, "medic") }
  board.settle()
  expect listed(board.calls) == "urgent: ann, earlier: bob"
}

test "the holding villages' roles are counted together" {
  var board = board_with_hold()
  board.ask("amtali", 5, "medic pilot")
  board.hold("amtali", 1h)
  board.arrive("bob", "medic radio")
  expect board.next_step(noon) is none
}

test "a village holds nobody else while its call is open, and holds again if that fails" {
  var board = board_with_hold()
  board.arrive("bob", "pilot")
  board.settle()
  if each(true, false) {
    board.arrive("cy", "medic boat")
    board.settle()
    expect listed(board.calls) == "kalapara: ann bob, ferry: cy"
  } else {
    _ = board.cards.swap_remove("bob")
    board.settle()
    expect board.calls.is_empty()
  }
}

type Urgency = Size where it <= 2

// Everyone checks in, and then all the villages ask at once. A Board has no order to rely on, so
// the latest are put first.
fn settled_board(free: [Waiting], needs: [Need]) -> Board {
  var board = Board {}
  for person in reverse free {
    skills = name_list(spelled(Set.of(person.skills).keys()))
    board.cards[names.parse("{person.place}")] = Card { place: person.place, skills }
  }

  for number, need in reverse needs {
    roles = name_list(spelled(need.roles))
    board.requests[names.parse(need.village)] = Request {
      number,
      urgency: need.urgency,
      roles,
      answer_within_ms: 1m,
      holds_until: if need.is_holding { noon + 1h } else { none },
    }
  }

  board.settle()
  board
}

fn in_line(people: [Few]) -> List<Waiting> {
  List.filled_by(people.size, at => Waiting { place: at + 1, skills: people[at] })
}

fn in_order(asked: [(Urgency, Few)]) -> List<Need> {
  List.filled_by(asked.size, at => Need {
    village: "{9 - at}",
    urgency: asked[at].0,
    roles: asked[at].1,
  })
}

fn check_against_model(free: [Waiting], needs: [Need]) {
  board = settled_board(free, needs)
  calls = board.calls.map((village, roster) => {
    Choice { village, places: roster.seats.map(seat => Int(seat.place)).sorted() }
  })

  expect calls == choosing.expected_calls(free, needs)

  // Each village that's left waiting is short of something, and the status says what.
  left = free.filter(person => not calls.any(call => call.places.has(person.place)))
  waiting = needs.filter(need => not calls.any(call => call.village == need.village))
  shown = status.report(board, noon).lines().map(line => copy line)
  for need in waiting {
    line = shown.first_where(line => line.starts_with("  {need.village}, ")) else panic("it waits")
    short = choosing.short_of(need, left, waiting).map(skill => skill.name)
    expect line.ends_with("; short of {short.join(", ")}")
  }
}

test "the villages and people that are called are those that the model calls" (
  people: [Few; 7],
  asked: [(Urgency, Few); 3],
) {
  check_against_model(in_line(people[..each(3, 5, 7)]), in_order(asked))
}

test "so are those that are called while villages hold" (
  people: [Few; 6],
  asked: [(Urgency, Few); 3],
  holding: [Bool; 3],
  first_held: Few,
) {
  var needs = in_order(asked)
  for at, edit need in needs { need.is_holding = holding[at] }

  stuck = Need { village: "stuck", urgency: 2, roles: first_held + [:pilot], is_holding: true }
  check_against_model(in_line(people[..each(3..=6)]), [stuck] + needs)
}

test "the most urgent village, if it holds, gets a team whenever those who came could make one" (
  people: [Few; 7],
  roles: Few,
  more_roles: Few,
  behind: [Few; 3],
) {
  var board = Board {}
  for at, wanted in behind { board.ask(names.parse("{at}"), 0, spelled(wanted)) }
  board.ask("urgent", 9, spelled(roles + more_roles))
  board.hold("urgent", 1h)
  for at, skills in people {
    board.arrive(names.parse("{at}"), spelled(Set.of(skills).keys()))
    board.settle()
  }

  could = choosing.most(roles + more_roles, in_line(people)) == roles.size + more_roles.size
  expect board.calls.has("urgent") == could
}

test "nobody is sent in place of someone who has fewer skills to lose, or the same and came first" (
  people: [Few; 7],
  asked: [(Urgency, Few); 2],
) {
  board = settled_board(in_line(people), in_order(asked))
  for seat in board.calls.values().flat_map(roster => copy roster.seats) {
    sent = board.cards.get(seat.name) else panic("a stranger was called")
    for _, left in board.free_cards() {
      if left.skills.has(seat.role) and left.skills.all(skill => sent.skills.has(skill)) {
        expect left.skills.size == sent.skills.size and left.place > sent.place
      }
    }
  }
}
