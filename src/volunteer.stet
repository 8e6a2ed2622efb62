// One check-in: a process that holds its card and waits, until it's on a team or checked out. It
// attends to the desk (turns.stet) and to the terminal, and hears each line that's typed.
part turns

import tasks
import ./board { Posting, is_acceptance, may_call, may_correct }
import ./desk { Desk, HeldCard }
import ./dialog { Dialog }
import ./keyboard { Keyboard, Line }
import ./leaving
import ./lookout { Lookout, tick }
import ./names { Name }
import ./news { Call, Standing }
import ./presence { Presence }
import ./prompt { Prompt }
import ./records { Seat, Skills }
import ./screen { Screen }

type Volunteer {
  presence: Presence,
  dialog: Dialog,
  lookout: Lookout,
  accepts_any: Bool,
  accepted_call: Call? = none,  // the last one that the volunteer said yes to
}

// A yes with this call's number was heard, and the prompt counted that line for this very call.
spec fn has_said_yes(call: Call) -> Bool {
  any Prompt.call_accepted_by(_, line, _) returned accepted {
    accepted == call
      and line.answer == :accept(call.number)
      and any Keyboard.next(_) returned heard { heard == line }
  }
}

spec fn has_typed(skills: Skills) -> Bool {
  any Keyboard.next(_) returned heard { heard?.answer == :correct(skills) }
}

// Returns the exit code: 0 on a team, and 3 if checked out without one. If it's canceled, as by
// Ctrl-C, the volunteer leaves.
pub fn serve(top: Path, name: Name, skills: Skills, accepts_any: Bool) -> u8 {
  // Apart from making a new call, a process changes one only to add its own volunteer's yes.
  claim before Desk.save_call(_, village, roster) {
    last Desk.load returned seen
      and ((last Clock.now returned now and may_call(seen, village, roster, now))
        or (is_acceptance(seen, village, roster, name)
          and (accepts_any or has_said_yes(Call(village, roster)))))
  }

  // A process corrects only its own volunteer's card, to skills that they typed, and keeps its
  // place.
  claim before Desk.replace_card(_, owner, card) {
    owner == name
      and has_typed(card.skills)
      and last Desk.load returned seen
      and may_correct(seen, owner, card)
  }

  // Nobody is told of a team that a power cut could take back.
  claim before Dialog.add_news(_, standing) {
    if standing is :assigned(_) { desk.is_secure(:teams) }
  }

  // A print would stop the whole process for as long as its terminal was paused.
  claim never uses Console except [screen.send, Screen.close]

  // Each touch of the card meets one of these two needs.
  claim never uses HeldCard.touch except [
    Presence.restart_time_to_answer,
    Presence.hold_off_deadline,
  ]

  var volunteer = Volunteer(presence.check_in(top, name, skills), accepts_any)
  volunteer.say(news.checked_in(name, volunteer.presence.place))
  loop {
    invariant volunteer.presence.name == name and volunteer.accepts_any == accepts_any
    invariant if volunteer.accepted_call is some(call) { has_said_yes(call) }

    volunteer.attend_to_desk()
    if not volunteer.is_done() { volunteer.wait() }
    while not volunteer.is_done() {
      invariant volunteer.presence.name == name and volunteer.accepts_any == accepts_any
      invariant if volunteer.accepted_call is some(call) { has_said_yes(call) }

      if leaving.has_begun(volunteer.presence) {
        volunteer.leave()
      } else {
        line = volunteer.dialog.keyboard.next() else break
        volunteer.hear(line)
      }
    }

    if volunteer.dialog.standing.exit_code() is some(code) {
      volunteer.into_dialog().close()
      return code
    }
  }
}

fn Volunteer.new(take checked_in: Presence, accepts_any: Bool) -> Volunteer {
  dialog = Dialog(checked_in.place, Keyboard(is_used: not accepts_any))
  Volunteer { presence: checked_in, dialog, lookout: Lookout(), accepts_any }
}

fn Volunteer.is_done(self) -> Bool { @dialog.standing.exit_code() is not none }

// This drops the card, which mustn't stay locked while the last lines wait for a paused terminal.
fn Volunteer.into_dialog(take self) -> Dialog { take @dialog }

fn Volunteer.wait(edit self) {
  @dialog.wait(@presence.bell, tick)
  @attend_to_terminal()
}

fn Volunteer.hear(edit self, line: Line) {
  claim before Volunteer.leave(_) { line.answer == :leave }

  match line.answer {
    :accept(_) => @accept(line)
    :unclear => @say(news.reminder(@dialog.standing))
    :leave => @leave()
    :correct(skills) => {
      @dialog.begin_correction()

      // A yes that was typed first may complete the team, so it mustn't be overtaken.
      if @lookout.has_business { @attend_to_desk() }
      if not @is_done() { @correct(skills) }
    }
    :bad_skills => @say(news.how_to_correct)
  }
}

// The next turn saves a yes that counts.
fn Volunteer.accept(edit self, yes: Line) {
  if @dialog.call_accepted_by(yes) is some(call) {
    @accepted_call = call
    @lookout.has_business = true
  } else {
    @say(news.reminder(@dialog.standing))
  }
}

fn Volunteer.correct(edit self, skills: Skills) {
  is_saved = {
    turn = @queue_for_turn() else return
    @hold_desk(turn, (edit volunteer, held) => volunteer.presence.save_skills(held, skills))
  } catch e {
    if not tasks.is_canceled() { @dialog.report_failed_correction("{e}") }
    return
  }

  if is_saved {
    @dialog.confirm_correction(skills)
    @attend_to_terminal()
  }

  // Any news is shown before the next line is heard, since that may be the answer to it.
  @lookout.has_business = true
  @attend_to_desk()
}

fn Volunteer.leave(edit self) { @tell(leaving.leave(edit @presence)) }

fn Volunteer.say(edit self, line: Str) {
  @dialog.add_line(line)
  @attend_to_terminal()
}

fn Volunteer.tell(edit self, take standing: Standing) {
  if standing is :assigned(_) { @dialog.turn_down_corrections() }
  @dialog.add_news(standing)
  @attend_to_terminal()
}

// Gets the waiting lines out. A new call's time to answer begins only once it has appeared.
fn Volunteer.attend_to_terminal(edit self) {
  if not @dialog.is_prompt_behind() { return @dialog.flush() }

  if @dialog.is_held_back_too_long() { @dialog.add_news(:missed_call) }
  if @dialog.update_prompt() and @dialog.standing is :called(_, _) {
    @presence.restart_time_to_answer()
  }
}
