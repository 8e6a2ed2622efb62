// One check-in: a process that holds its card and waits, until it's on a team or checked out.
import tasks
import ./board { Posting, is_acceptance, may_call, may_correct }
import ./desk { Desk, HeldCard }
import ./dialog { Dialog }
import ./keyboard { Keyboard, Line }
import ./leaving
import ./names { Name }
import ./news { Call, Standing }
import ./presence { Presence }
import ./prompt { Prompt }
import ./records { Seat, Skills }
import ./screen { Screen }

// How often a waiting process looks at its card, and at whether anyone is minding the drill.
const tick = 500ms

type Volunteer {
  presence: Presence,
  dialog: Dialog,
  accepts_any: Bool,
  accepted_call: Call? = none,  // the last one that the volunteer said yes to
  has_business: Bool = true,    // a turn is needed, whether or not the card has been rung
  rings: Int? = none,           // at the end of the last turn
  next_look: MonotonicTime,     // at the desk's stamp
  stamp: List<u8> = [],         // at the last look
}

// A yes with this call's number was heard, and the prompt counted that line for this very call.
spec fn has_said_yes(call: Call) -> Bool {
  any Prompt.call_accepted_by(_, line, _) returned accepted {
    accepted == call
      and line.answer == :accept(call.number)
      and any Keyboard.next(_) returned heard { heard == line }
  }
}

spec fn has_typed(skills: Skills) -> Bool {
  any Keyboard.next(_) returned heard { heard?.answer == :correct(skills) }
}

// Returns the exit code: 0 on a team, and 3 if checked out without one. If it's canceled, as by
// Ctrl-C, the volunteer leaves.
pub fn serve(top: Path, name: Name, skills: Skills, accepts_any: Bool) -> u8 {
  // Apart from making a new call, a process changes one only to add its own volunteer's yes.
  claim before Desk.save_call(_, village, roster) {
    last Desk.load returned seen
      and ((last Clock.now returned now and may_call(seen, village, roster, now))
        or (is_acceptance(seen, village, roster, name)
          and (accepts_any or has_said_yes(Call(village, roster)))))
  }

  // A process corrects only its own volunteer's card, to skills that they typed, and keeps its
  // place.
  claim before Desk.replace_card(_, owner, card) {
    owner == name
      and has_typed(card.skills)
      and last Desk.load returned seen
      and may_correct(seen, owner, card)
  }

  // Nobody is told of a team that a power cut could take back.
  claim before Dialog.add_news(_, standing) {
    if standing is :assigned(_) { desk.is_secure(:teams) }
  }

  // A print would stop the whole process for as long as its terminal was paused.
  claim never uses Console except [screen.send, Screen.close]

  // Each touch of the card meets one of these two needs.
  claim never uses HeldCard.touch except [
    Presence.restart_time_to_answer,
    Presence.hold_off_deadline,
  ]

  var volunteer = Volunteer(presence.check_in(top, name, skills), accepts_any)
  volunteer.say(news.checked_in(name, volunteer.presence.place))
  loop {
    invariant volunteer.presence.name == name and volunteer.accepts_any == accepts_any
    invariant if volunteer.accepted_call is some(call) { has_said_yes(call) }

    volunteer.attend_to_desk()
    if not volunteer.is_done() { volunteer.wait() }
    while not volunteer.is_done() {
      invariant volunteer.presence.name == name and volunteer.accepts_any == accepts_any
      invariant if volunteer.accepted_call is some(call) { has_said_yes(call) }

      if leaving.has_begun(volunteer.presence) {
        volunteer.leave()
      } else {
        line = volunteer.dialog.keyboard.next() else break
        volunteer.hear(line)
      }
    }

    if volunteer.dialog.standing.exit_code() is some(code) {
      volunteer.into_dialog().close()
      return code
    }
  }
}

fn Volunteer.new(take checked_in: Presence, accepts_any: Bool) -> Volunteer {
  dialog = Dialog(checked_in.place, Keyboard(is_used: not accepts_any))
  Volunteer { presence: checked_in, dialog, accepts_any, next_look: Clock.monotonic() }
}

fn Volunteer.is_done(self) -> Bool { @dialog.standing.exit_code() is not none }

// This drops the card, which mustn't stay locked while the last lines wait for a paused terminal.
fn Volunteer.into_dialog(take self) -> Dialog { take @dialog }

fn Volunteer.wait(edit self) {
  @dialog.wait(@presence.bell, tick)
  @attend_to_terminal()
}

fn Volunteer.hear(edit self, line: Line) {
  claim before Volunteer.leave(_) { line.answer == :leave }

  match line.answer {
    :accept(_) => @accept(line)
    :unclear => @say(news.reminder(@dialog.standing))
    :leave => @leave()
    :correct(skills) => {
      @dialog.begin_correction()

      // A yes that was typed first may complete the team, so it mustn't be overtaken.
      if @has_business { @attend_to_desk() }
      if not @is_done() { @correct(skills) }
    }
    :bad_skills => @say(news.how_to_correct)
  }
}

// The next turn saves a yes that counts.
fn Volunteer.accept(edit self, yes: Line) {
  if @dialog.call_accepted_by(yes) is some(call) {
    @accepted_call = call
    @has_business = true
  } else {
    @say(news.reminder(@dialog.standing))
  }
}

fn Volunteer.correct(edit self, skills: Skills) {
  is_saved = {
    turn = @queue_for_turn() else return
    @hold_desk(turn, (edit volunteer, held) => volunteer.presence.save_skills(held, skills))
  } catch e {
    if not tasks.is_canceled() { @dialog.report_failed_correction("{e}") }
    return
  }

  if is_saved {
    @dialog.confirm_correction(skills)
    @attend_to_terminal()
  }

  // Any news is shown before the next line is heard, since that may be the answer to it.
  @has_business = true
  @attend_to_desk()
}

fn Volunteer.leave(edit self) { @tell(leaving.leave(edit @presence)) }

// Takes a turn if there's a reason to, and tells the volunteer what has changed. A full disk or a
// damaged file doesn't end the check-in, which tries again later.
fn Volunteer.attend_to_desk(edit self) {
  standing = {
    turn = @turn_if_due() else return
    @hold_desk(turn, (edit volunteer, held) => volunteer.use_turn(held))
  } catch e {
    if e is desk.Trouble(:no_drill(_)) { fail e }
    if not tasks.is_canceled() { @wait_out("{e}") }
    return
  }

  @dialog.clear_trouble()
  @tell(standing)
}

fn Volunteer.wait_out(edit self, trouble: Str) {
  @dialog.report_trouble(trouble)

  // A turn that fails may have rung this card, so without a pause it would be retried at once. An
  // answer ends the pause, since its time may be running out.
  tasks.limit_waits(tick, () => @dialog.keyboard.wait())
  if @has_business { @presence.hold_off_deadline() }

  // The team may have been published before the trouble began. If even reading fails, the next try
  // will report it.
  board = desk.inspect(@presence.top, 0s) catch _ { return }
  if @presence.assignment_on(board) is some(posting) { @tell(:assigned(posting)) }
}

// Nobody is told when a process is killed or a call's time runs out. So if a whole tick has passed
// in which no process settled the drill, this one does. However many are waiting, about one of
// them looks in each tick.
fn Volunteer.turn_if_due(edit self) -> Desk? {
  if @presence.rings() != @rings { @has_business = true }
  if @has_business { return @queue_for_turn() }

  now = Clock.monotonic()
  if now < @next_look { return none }
  @next_look = now + tick

  stamp = desk.read_stamp(@presence.top)
  if replace(edit @stamp, stamp) != stamp { return none }
  desk.try_turn(@presence.top)
}

// There may be a call to show or a yes to save, so the volunteer's time mustn't run out meanwhile.
// Returns none if the check-in ends first.
fn Volunteer.queue_for_turn(edit self) -> Desk? {
  var queue = desk.Queue.join(@presence.top)
  loop {
    leaving.give_up_card_if_leaving(edit @presence, edit @dialog)
    @attend_to_terminal()
    if @presence.has_left or @is_done() { return none }

    @presence.hold_off_deadline()
    if desk.try_turn(@presence.top) is some(turn) { return turn }
    queue.pause()
  }
}

// Holds the desk for just as long as the work takes, whether or not that fails. If the volunteer
// has left meanwhile, their card goes before the desk does.
inline fn Volunteer.hold_desk<R: Owned, E>(
  edit self,
  take turn: Desk,
  work: fn(edit Volunteer, Desk) -> R fails E,
) -> R {
  done = work(edit self, turn) catch e {
    leaving.give_up_card_if_leaving(edit @presence, edit @dialog)
    fail e
  }

  leaving.give_up_card_if_leaving(edit @presence, edit @dialog)
  done
}

fn Volunteer.use_turn(edit self, turn: Desk) -> Standing {
  // A process accepts only for its own volunteer, and only a call that they agreed to.
  claim before records.Roster.accepted_by(roster, name) {
    name == old @presence.name and (old @accepts_any or (old @accepted_call)?.number == roster.call)
  }

  var standing = @presence.standing_on(turn.settle())
  while standing is :called(posting, time)
      and not posting.seat.has_accepted
      and @agrees_to(posting) {
    invariant if standing is :called(held, _) {
      last Desk.load returned seen and seen.calls.get(held.village) == held.roster
    }

    roster = posting.roster.accepted_by(@presence.name)
    turn.save_call(posting.village, roster)

    // Only the last yes makes a step due, and reading a big drill again would double the turn.
    if roster.seats.any(seat => not seat.has_accepted) {
      seat = Seat { ..posting.seat, has_accepted: true }
      standing = :called(Posting { village: posting.village, roster, seat }, time)
      break
    }

    standing = @presence.standing_on(turn.settle())
  }

  if standing is :assigned(_) { turn.secure(:teams) }

  // A call is shown as soon as this turn is over, however long it took.
  rings = @presence.rings()
  if @has_business or rings != @rings { @presence.hold_off_deadline() }
  @rings = rings
  @has_business = false
  standing
}

fn Volunteer.agrees_to(self, posting: Posting) -> Bool {
  @accepts_any or @accepted_call == Call(posting.village, posting.roster)
}

fn Volunteer.say(edit self, line: Str) {
  @dialog.add_line(line)
  @attend_to_terminal()
}

fn Volunteer.tell(edit self, take standing: Standing) {
  if standing is :assigned(_) { @dialog.turn_down_corrections() }
  @dialog.add_news(standing)
  @attend_to_terminal()
}

// Gets the waiting lines out. A new call's time to answer begins only once it has appeared.
fn Volunteer.attend_to_terminal(edit self) {
  if not @dialog.is_prompt_behind() { return @dialog.flush() }

  if @dialog.is_held_back_too_long() { @dialog.add_news(:missed_call) }
  if @dialog.update_prompt() and @dialog.standing is :called(_, _) {
    @presence.restart_time_to_answer()
  }
}
