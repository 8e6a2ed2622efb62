// A volunteer's presence in the drill: their name, their place, and the card that holds both.
import ./bell { Bell }
import ./board { Board, Posting, may_correct, posting_in }
import ./desk { Desk, HeldCard }
import ./names { Name }
import ./news { Standing }
import ./records { Card, Skills }

pub type Refusal = is_checked_in(Name) | is_assigned(name: Name, village: Name, role: Name)

pub Refusal is Shown {
  fn text(self) -> LogLine {
    match self {
      :is_checked_in(name) => "{name} is already checked in at another terminal"
      :is_assigned(name, village, role) => "{name} is already on the team for {village}, as {role}"
    }
  }
}

pub type Presence {
  pub readonly top: Path,
  pub readonly name: Name,
  pub readonly place: Size,
  card: HeldCard,
  pub readonly bell: Bell,
  pub readonly has_left: Bool = false,
}

pub fn check_in(top: Path, name: Name, skills: Skills) -> Presence {
  claim if fails Refusal.is_assigned(_, _, _) { desk.is_secure(:teams) }

  turn = desk.take_turn(top)
  board = turn.settle()
  if posting_in(board.teams, name) is some(posting) {
    turn.secure(:teams)
    fail Refusal.is_assigned(name, posting.village, posting.seat.role)
  }

  if board.cards.has(name) { fail Refusal.is_checked_in(name) }

  place = board.counters.place + 1
  card = turn.add_card(name, Card { place, skills: Set.of(skills).keys() })
  bell = Bell.on(card.path)
  Presence { top, name, place, card, bell }
}

// From here on, every process takes the volunteer for gone. It needs no turn.
pub fn Presence.give_up_card(edit self) {
  @has_left = true
  as_cleanup(() => @card.release())
}

// This changes each time that the card is rung, or taken away.
pub fn Presence.rings(self) -> Int? { @card.rings() }

// The time to answer runs from the card's last touch, and it's touched for two reasons. This is for
// when the volunteer is owed the whole time: as a call appears, and after a correction.
pub fn Presence.restart_time_to_answer(self) { @card.touch() }

// This is for while the process may have a call to show or a yes to save, and is held up. The wait
// isn't the volunteer's doing, so it mustn't make them late.
pub fn Presence.hold_off_deadline(self) { @card.touch() }

// Returns false if it's too late, because the volunteer is on a team or has missed a call.
pub fn Presence.save_skills(edit self, turn: Desk, skills: Skills) -> Bool {
  // So the reply is right about which skills stand.
  claim (succeeds and result) == Desk.replace_card returned _
  claim before Desk.replace_card(_, owner, card) {
    owner == old @name
      and card.skills == skills
      and last Desk.load returned seen
      and may_correct(seen, owner, card)
  }

  if not @replace_card(turn, skills) { return false }

  // The correction stands even if these steps fail. The next turn tries again, and reports that.
  _ = turn.settle() catch _ {}

  // They may have made a call, which can't be shown until the turn is over.
  @hold_off_deadline()
  true
}

// Whether it's saved or fails, the time starts afresh before anyone can look for late members.
fn Presence.replace_card(edit self, turn: Desk, skills: Skills) -> Bool {
  {
    if not @is_in_line(turn.load()) { return false }
    @card = turn.replace_card(@name, Card { place: @place, skills })
  } catch e {
    @restart_time_to_answer()
    fail e
  }

  @bell.follow(@card.path)
  @restart_time_to_answer()
  true
}

// The card that has this volunteer's name is their own, and they aren't on a team yet.
fn Presence.is_in_line(self, board: Board) -> Bool {
  @card.rings() is not none
    and board.cards.get(@name)?.place == @place
    and posting_in(board.teams, @name) is none
}

pub fn Presence.assignment_on(self, board: Board) -> Posting? {
  posting = try posting_in(board.teams, @name)
  if posting.seat.place == @place { posting } else { none }
}

// The board has to be settled, so that each of its calls has a request and only current members.
pub fn Presence.standing_on(self, board: Board) -> Standing {
  claim if succeeds and result is :called(posting, _) {
    board.calls.get(posting.village) == posting.roster
  }

  if @assignment_on(board) is some(posting) { return :assigned(posting) }
  if @card.rings() is none { return :missed_call }
  posting = posting_in(board.calls, @name) else return :waiting
  :called(posting, board.request_of(posting.village).answer_within_ms)
}
