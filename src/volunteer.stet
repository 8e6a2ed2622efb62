// One check-in: a process that holds its card and waits, until it's on a team or checked out.
import io
import tasks
import ./board { Board, Posting, posting_in }
import ./desk { Desk, HeldCard }
import ./names { Name }
import ./records { Card, Skills }
import ./status

// How often a waiting process looks at its card, and at whether anyone is minding the drill.
const tick = 500ms

pub type Refusal = is_checked_in(Name) | is_assigned(name: Name, village: Name, role: Name)

pub Refusal is Shown {
  fn text(self) -> LogLine {
    match self {
      :is_checked_in(name) => "{name} is already checked in at another terminal"
      :is_assigned(name, village, role) => "{name} is already on the team for {village}, as {role}"
    }
  }
}

type Standing = waiting | called(Posting) | assigned(Posting) | missed_call

type Volunteer {
  top: Path,
  name: Name,
  place: Size,
  card: HeldCard,
  standing: Standing = :waiting,  // as the volunteer was last told
  has_business: Bool = true,      // a turn is needed, whether or not the card has been rung
  rings: Int? = none,             // at the end of the last turn
  stamp: List<u8> = [],           // at the last tick
}

// Returns the exit code: 0 on a team, and 3 if checked out without one.
pub fn serve(top: Path, name: Name, skills: Skills) -> u8 {
  var volunteer = check_in(top, name, skills)
  Console.print("{name} is checked in at place {volunteer.place}, and waiting for a team.")
  loop {
    volunteer.attend()
    match volunteer.standing {
      :assigned(_) => return 0
      :missed_call => return 3
      :waiting | :called(_) => {}
    }

    _ = tasks.sleep(tick)
  }
}

fn check_in(top: Path, name: Name, skills: Skills) -> Volunteer {
  turn = desk.take_turn(top)
  board = turn.settle()
  if posting_in(board.teams, name) is some(posting) {
    turn.secure_teams()
    fail Refusal.is_assigned(name, posting.village, posting.seat.role)
  }

  if board.cards.has(name) { fail Refusal.is_checked_in(name) }

  place = board.counters.place + 1
  card = turn.add_card(name, Card { place, skills: Set.of(skills).keys() })
  Volunteer { top, name, place, card }
}

// Takes a turn if there's a reason to, and tells the volunteer what has changed.
fn Volunteer.attend(edit self) {
  turn = @turn_if_due() else return
  standing = @use_turn(turn)
  @tell(standing)
}

// Nobody is told when a process is killed or a call's time runs out. So if a whole tick has passed
// in which no process settled the drill, this one does. However many are waiting, about one of
// them looks in each tick.
fn Volunteer.turn_if_due(edit self) -> Desk? {
  if @has_business or @card.rings() != @rings { return desk.take_turn(@top) }

  stamp = desk.read_stamp(@top)
  if replace(edit @stamp, stamp) != stamp { return none }
  desk.take_turn(@top, 0s) catch io.Error { reason: :busy, .. } { return none }
}

fn Volunteer.use_turn(edit self, take turn: Desk) -> Standing {
  var standing = @standing_on(turn.settle())
  if standing is :called(posting) and not posting.seat.has_accepted {
    turn.save_call(posting.village, posting.roster.accepted_by(@name))
    standing = @standing_on(turn.settle())
  }

  if standing is :assigned(_) { turn.secure_teams() }
  @rings = @card.rings()
  @has_business = false
  standing
}

fn Volunteer.standing_on(self, board: Board) -> Standing {
  if posting_in(board.teams, @name) is some(posting) and posting.seat.place == @place {
    return :assigned(posting)
  }

  if @card.rings() is none { return :missed_call }
  if posting_in(board.calls, @name) is some(posting) { :called(posting) } else { :waiting }
}

fn Standing.call(self) -> Size? {
  match self {
    :called(posting) | :assigned(posting) => posting.roster.call
    :waiting | :missed_call => none
  }
}

fn Volunteer.tell(edit self, take standing: Standing) {
  is_news = standing.call() != @standing.call()
  if is_news and @standing.call() is some(call) and standing is not :missed_call {
    Console.print("Call {call} fell through. You still have place {@place}.")
  }

  match standing {
    :waiting => {}
    :called(posting) => if is_news {
      Console.print(
        "Call {posting.roster.call}: {posting.village} needs you as {posting.seat.role}."
      )
    }
    :assigned(posting) => Console.print(
      "Go to {posting.village} as {posting.seat.role}. Your team: {status.lineup(posting.roster)}."
    )
    :missed_call => Console.print("You didn't accept a call in time, so you're checked out.")
  }

  @standing = standing
}
