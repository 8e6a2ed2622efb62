// The board, as people read it.
import ./board { Board, held_ahead_of }
import ./matching { Candidates, Lineup }
import ./names { Name }
import ./records { Roster }
import ./sparing

pub fn report(found: Board, now: Moment) -> Text {
  board = found.without_failed_calls()
  teams = board.teams.map((village, roster) => "{village}: {members(roster)}")
  calls = board.calls.map((village, roster) => "{roster.call} for {village}: {answers(roster)}")
  volunteers = board.free_cards()
    .entry_list()
    .sorted_by(entry => entry.value.place)
    .map(entry => "{entry.value.place}. {entry.key}: {entry.value.skills.join(", ")}")

  section("Teams", teams)
    + section("Calls", calls)
    + section("Villages waiting", needs(board, now))
    + section("Volunteers waiting", volunteers)
}

fn needs(board: Board, now: Moment) -> List<Text> {
  free = sparing.rank(board.free_cards(), [])
  holding = board.holding_requests(now)
  var lines = List<Text>(), lineup = Lineup()
  for village in board.waiting_villages() {
    request = board.request_of(village)
    var line = "{village}, urgency {request.urgency}: {request.roles.join(", ")}"
    if request.hold_left(now) is some(left) { line += "; holding {left.round_up(1m) / 1m}m" }

    short = short_of(request.roles, held_ahead_of(request, holding), free, edit lineup)
    if not short.is_empty() { line += "; short of {short.join(", ")}" }
    lines.push(line)
  }

  lines
}

// Adds the roles to the held ones, one by one, and names each that doesn't raise the most that can
// be filled at once. Such a role makes no difference to those after it, so it's taken out again.
fn short_of(
  roles: [Name],
  take held: List<Name>,
  free: Candidates,
  edit lineup: Lineup,
) -> List<Name> {
  var wanted = held, short = List<Name>()
  var most = matching.fill_most(wanted, free, edit lineup)
  for role in roles {
    wanted.push(role)
    if matching.fill_most(wanted, free, edit lineup) > most {
      most += 1
    } else {
      _ = wanted.pop()
      short.push(role)
    }
  }

  short
}

pub fn members(roster: Roster) -> Text {
  roster.seats.map(seat => "{seat.name} ({seat.role})").join(", ")
}

fn answers(roster: Roster) -> Text {
  roster.seats
    .map(
      seat => "{seat.name} ({seat.role}, {if seat.has_accepted { "accepted" } else { "asked" }})"
    )
    .join(", ")
}

fn section(title: Str, lines: [Text]) -> Text {
  if lines.is_empty() { return "{title}: none\n" }
  "{title}:\n" + lines.map(line => "  {line}\n").join("")
}
