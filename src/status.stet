// The board, as people read it.
import ./board { Board }
import ./records { Roster }

pub fn report(found: Board) -> Text {
  board = found.without_failed_calls()
  teams = board.teams.map((village, roster) => "{village}: {lineup(roster)}")
  calls = board.calls.map((village, roster) => "{roster.call} for {village}: {answers(roster)}")
  villages = board.waiting_villages().map(village => {
    request = board.request_of(village)
    "{village}, urgency {request.urgency}: {request.roles.join(", ")}"
  })

  volunteers = board.free_cards()
    .entry_list()
    .sorted_by(entry => entry.value.place)
    .map(entry => "{entry.value.place}. {entry.key}: {entry.value.skills.join(", ")}")

  section("Teams", teams)
    + section("Calls", calls)
    + section("Villages waiting", villages)
    + section("Volunteers waiting", volunteers)
}

pub fn lineup(roster: Roster) -> Text {
  roster.seats.map(seat => "{seat.name} ({seat.role})").join(", ")
}

fn answers(roster: Roster) -> Text {
  roster.seats
    .map(
      seat => "{seat.name} ({seat.role}, {if seat.has_accepted { "accepted" } else { "asked" }})"
    )
    .join(", ")
}

fn section(title: Str, lines: [Text]) -> Text {
  if lines.is_empty() { return "{title}: none\n" }
  "{title}:\n" + lines.map(line => "  {line}\n").join("")
}
