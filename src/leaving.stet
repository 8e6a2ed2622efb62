// How a volunteer leaves, by `no`, the end of their input or a signal. It takes two steps.
//
// 1. The process gives up the card. That needs no turn, and from then on no team can include them.
// 2. It takes a last turn, to learn whether a team was published before that.
//
// `leave` does both, once the lines that were typed earlier have been heard. A process that's busy
// may be slow to get there, so meanwhile it calls `give_up_card_if_leaving` to take step 1 early.
import io
import tasks
import ./desk
import ./dialog { Dialog }
import ./news { Standing }
import ./presence { Presence }

// After a signal, this is how much longer the process waits for its last turn.
const wait_after_signal = 5s

// If so, `leave` has to come next, whatever lines are still to be heard.
pub fn has_begun(presence: Presence) -> Bool { presence.has_left or tasks.is_canceled() }

// The card goes first, since a turn may be long in coming, and another's yes could get in ahead.
pub fn leave(edit presence: Presence) -> Standing {
  claim before desk.take_turn(_, _) { io.File.unlock returned _ }

  presence.give_up_card()
  if not tasks.is_canceled() {
    {
      return last_turn(presence)
    } catch e {
      if not tasks.is_canceled() { fail e }
    }
  }

  tasks.uncanceled(wait_after_signal, () => last_turn(presence)) catch io.Error(e) {
    if e.reason is not :busy | :canceled { fail e }
    :left_unsure
  }
}

// It's too late to leave once the team is published, and then the volunteer has to be told so.
fn last_turn(presence: Presence) -> Standing {
  turn = desk.take_turn(presence.top)
  if presence.assignment_on(turn.load()) is some(posting) {
    turn.secure(:teams)
    return :assigned(posting)
  }

  turn.finish()
  :left
}

// Call this all through a wait for the desk, and before the desk is handed on, so that the card is
// gone before a later yes can be saved.
pub fn give_up_card_if_leaving(edit presence: Presence, edit dialog: Dialog) {
  if not tasks.is_canceled() {
    if not dialog.keyboard.is_look_due() { return }
    dialog.keyboard.look_ahead()
    if not dialog.keyboard.has_leaving() { return }

    // If their own yes would be the last, what they typed can be taken in order.
    if not may_await_others(presence, dialog.standing) { return }
  }

  presence.give_up_card() catch _ {}  // `leave` comes next, and tries again.
}

// Whether the call's file lacks another member's yes, or can't be read.
fn may_await_others(presence: Presence, standing: Standing) -> Bool {
  call = standing.call() else return false
  found = desk.read_call(presence.top, call.village) catch _ { return true }
  found is some(roster)
    and roster.seats.any(seat => seat.name != presence.name and not seat.has_accepted)
}
