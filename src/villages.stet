// A village asks for a team, holds people for it, or takes its request back.
import ./board { Board }
import ./desk { Desk }
import ./names { Name }
import ./records { Request, Skills }

pub type Refusal = has_team(Name) | has_asked(Name) | has_not_asked(Name)

pub Refusal is Shown {
  fn text(self) -> LogLine {
    match self {
      :has_team(village) => "{village} already has its team"
      :has_asked(village) => "{village} has already asked for a team; cancel that to ask again"
      :has_not_asked(village) => "{village} hasn't asked for a team"
    }
  }
}

pub fn ask(
  top: Path,
  village: Name,
  roles: Skills,
  urgency: Size,
  answer_within: Duration,
  hold: Duration? = none,
) {
  claim if fails Refusal.has_team(_) { desk.is_secure(:teams) }
  claim if fails Refusal.has_asked(_) { desk.is_secure(:requests) }

  // A request replaces no other, and doesn't take over the call of one that was canceled.
  claim before Desk.add_request(_, asking, _) {
    last Desk.load returned seen and not seen.requests.has(asking) and not seen.calls.has(asking)
  }

  turn = desk.take_turn(top)
  board = turn.settle()
  refuse_if_staffed(turn, board, village)
  if board.requests.has(village) {
    turn.secure(:requests)
    fail Refusal.has_asked(village)
  }

  number = board.counters.request + 1
  holds_until = from_now(hold)
  request = Request { number, urgency, roles, answer_within_ms: answer_within, holds_until }
  turn.add_request(village, request)
  turn.finish()
}

pub fn cancel(top: Path, village: Name) {
  claim if fails Refusal.has_team(_) { desk.is_secure(:teams) }
  claim if fails Refusal.has_not_asked(_) { desk.is_secure(:requests) }

  turn = desk.take_turn(top)
  _ = open_request(turn, village)
  turn.remove_request(village)
  turn.finish()
}

// Starts or replaces the village's hold, or ends it if there's no time. The request is saved even
// if that changes nothing, since a `release` that was killed may not have reached the disk.
pub fn set_hold(top: Path, village: Name, time: Duration?) {
  claim if fails Refusal.has_team(_) { desk.is_secure(:teams) }
  claim if fails Refusal.has_not_asked(_) { desk.is_secure(:requests) }

  claim if succeeds { Desk.save_request returned _ }
  claim before Desk.save_request(_, named, saved) {
    named == village and match time {
      some(length) => last Clock.now returned now and saved.holds_until == now + length
      none => saved.holds_until is none
    }
  }

  turn = desk.take_turn(top)
  request = open_request(turn, village)
  turn.save_request(village, Request { ..request, holds_until: from_now(time) })
  turn.finish()
}

// Refuses a village that hasn't asked, or has its team.
fn open_request(turn: Desk, village: Name) -> Request {
  board = turn.load()
  refuse_if_staffed(turn, board, village)
  board.requests.get(village) else {
    turn.secure(:requests)
    fail Refusal.has_not_asked(village)
  }
}

fn from_now(time: Duration?) -> Moment? { Clock.now() + try time }

fn refuse_if_staffed(turn: Desk, board: Board, village: Name) {
  if board.teams.has(village) {
    turn.secure(:teams)
    fail Refusal.has_team(village)
  }
}
