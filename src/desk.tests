import system { FakeDisk }

with Fs, Disk, FileInfo, FileControl = FakeDisk.new()

// Kalapara needs a medic and a boat.
fn desk_with_request() -> Desk {
  create("drill")
  turn = take_turn("drill")
  request = Request { number: 1, urgency: 0, roles: ["medic", "boat"], answer_within_ms: 1m }
  turn.add_request("kalapara", request)
  turn
}

fn Desk.accept_for_everyone(self) {
  var roster = copy @settle().calls.get("kalapara") else panic("it was called")
  for edit seat in roster.seats { seat.has_accepted = true }
  @save_call("kalapara", roster)
}

test "a card counts only while it's locked" {
  turn = desk_with_request()
  card = turn.add_card("ann", Card { place: 1, skills: ["medic"] })
  expect turn.load().cards.keys() == ["ann"]

  card.release()
  expect turn.load().cards.is_empty() and turn.load().abandoned == ["ann"]
  expect turn.settle().abandoned.is_empty()
}

test "a card that a crash cut short is thrown away unread" {
  turn = desk_with_request()
  io.save("drill/cards/ann.json", "\{")
  _ = turn.settle()
  expect io.list_names("drill/cards").is_empty()
}

test "a corrected card is held in place of the old one, whatever draft was left behind" {
  turn = desk_with_request()
  first = turn.add_card("ann", Card { place: 1, skills: ["medik"] })
  if each(true, false) { io.save("drill/cards/.draft", "x".repeat(500)) }

  corrected = Card { place: 1, skills: ["medic"] }
  second = turn.replace_card("ann", corrected)
  first.release()
  expect turn.load().cards == Map.of_pairs([("ann", corrected)])
  expect first.rings() is none and second.rings() is not none
  expect io.list_names("drill/cards") == ["ann.json"]
}

test "a correction that only partly fits on the disk leaves the old card held" {
  turn = desk_with_request()
  card = Card { place: 1, skills: ["medik"] }
  held = turn.add_card("ann", card)
  Disk.free_bytes = each(0, 10)
  expect turn.replace_card("ann", Card { ..card, skills: ["medic"] }) fails io.Error {
    reason: :full,
    ..,
  }

  board = turn.load()
  expect board.cards == Map.of_pairs([("ann", card)]) and board.abandoned.is_empty()
  expect held.rings() is not none and io.list_names("drill/cards") == ["ann.json"]
}

test "the call's own file becomes the team" {
  turn = desk_with_request()
  _ann = turn.add_card("ann", Card { place: 1, skills: ["medic"] })
  _bob = turn.add_card("bob", Card { place: 2, skills: ["boat"] })
  turn.accept_for_everyone()
  accepted = io.read("drill/calls/kalapara.json")

  expect turn.settle().calls.is_empty()
  expect io.read("drill/teams/kalapara.json") == accepted
}

test "no team is published with a member who has gone, even one who accepted" {
  turn = desk_with_request()
  _ann = turn.add_card("ann", Card { place: 1, skills: ["medic"] })
  bob = turn.add_card("bob", Card { place: 2, skills: ["boat"] })
  turn.accept_for_everyone()
  bob.release()

  board = turn.settle()
  expect board.teams.is_empty() and board.free_cards().keys() == ["ann"]
}

test "each kind of file has its own place in the folder" {
  turn = desk_with_request()
  _ann = turn.add_card("ann", Card { place: 1, skills: ["medic"] })
  _bob = turn.add_card("bob", Card { place: 2, skills: ["boat"] })
  turn.accept_for_everyone()
  expect io.list_names("drill") == ["calls", "cards", "counters.json", "desk", "requests", "teams"]
  expect io.list_names("drill/requests") == ["kalapara.json"]
  expect io.list_names("drill/cards") == ["ann.json", "bob.json"]
  expect io.list_names("drill/calls") == ["kalapara.json"]
  expect io.list_names("drill/teams").is_empty()
}
