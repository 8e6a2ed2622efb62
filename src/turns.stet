// How a check-in gets its turns at the desk, and what it does with them.
part of volunteer

// Takes a turn if there's a reason to, and tells the volunteer what has changed. A full disk or a
// damaged file doesn't end the check-in, which tries again later.
fn Volunteer.attend_to_desk(edit self) {
  standing = {
    turn = @turn_if_due() else return
    @hold_desk(turn, (edit volunteer, held) => volunteer.use_turn(held))
  } catch e {
    if e is desk.Trouble(:no_drill(_)) { fail e }
    if not tasks.is_canceled() { @wait_out("{e}") }
    return
  }

  @dialog.clear_trouble()
  @tell(standing)
}

fn Volunteer.wait_out(edit self, trouble: Str) {
  @dialog.report_trouble(trouble)

  // A turn that fails may have rung this card, so without a pause it would be retried at once. An
  // answer ends the pause, since its time may be running out.
  tasks.limit_waits(tick, () => @dialog.keyboard.wait())
  if @lookout.has_business { @presence.hold_off_deadline() }

  // The team may have been published before the trouble began. If even reading fails, the next try
  // will report it.
  board = desk.inspect(@presence.top, 0s) catch _ { return }
  if @presence.assignment_on(board) is some(posting) { @tell(:assigned(posting)) }
}

fn Volunteer.turn_if_due(edit self) -> Desk? {
  @lookout.note_rings(@presence.rings())
  if @lookout.has_business { return @queue_for_turn() }
  if @lookout.check_for_neglect(@presence.top) { desk.try_turn(@presence.top) } else { none }
}

// Returns none if the check-in ends first.
fn Volunteer.queue_for_turn(edit self) -> Desk? {
  var queue = desk.Queue.join(@presence.top)
  loop {
    leaving.give_up_card_if_leaving(edit @presence, edit @dialog)
    @attend_to_terminal()
    if @presence.has_left or @is_done() { return none }

    @presence.hold_off_deadline()
    if desk.try_turn(@presence.top) is some(turn) { return turn }
    queue.pause()
  }
}

// Holds the desk for just as long as the work takes, whether or not that fails. If the volunteer
// has left meanwhile, their card goes before the desk does.
inline fn Volunteer.hold_desk<R: Owned, E>(
  edit self,
  take turn: Desk,
  work: fn(edit Volunteer, Desk) -> R fails E,
) -> R {
  done = work(edit self, turn) catch e {
    leaving.give_up_card_if_leaving(edit @presence, edit @dialog)
    fail e
  }

  leaving.give_up_card_if_leaving(edit @presence, edit @dialog)
  done
}

fn Volunteer.use_turn(edit self, turn: Desk) -> Standing {
  // A process accepts only for its own volunteer, and only the very call that they agreed to.
  claim before records.Roster.accepted_by(roster, name) {
    name == old @presence.name
      and (old @accepts_any
        or (old @accepted_call is some(call)
          and call == Call(call.village, roster)
          and last Desk.load returned seen
          and seen.calls.get(call.village) == roster))
  }

  var standing = @presence.standing_on(turn.settle())
  while standing is :called(posting, time)
      and not posting.seat.has_accepted
      and @agrees_to(posting) {
    invariant if standing is :called(held, _) {
      last Desk.load returned seen and seen.calls.get(held.village) == held.roster
    }

    roster = posting.roster.accepted_by(@presence.name)
    turn.save_call(posting.village, roster)

    // Only the last yes makes a step due, and reading a big drill again would double the turn.
    if roster.seats.any(seat => not seat.has_accepted) {
      seat = Seat { ..posting.seat, has_accepted: true }
      standing = :called(Posting { village: posting.village, roster, seat }, time)
      break
    }

    standing = @presence.standing_on(turn.settle())
  }

  if standing is :assigned(_) { turn.secure(:teams) }

  // A call is shown as soon as this turn is over, however long it took.
  @lookout.note_rings(@presence.rings())
  if @lookout.has_business { @presence.hold_off_deadline() }
  @lookout.has_business = false
  standing
}

fn Volunteer.agrees_to(self, posting: Posting) -> Bool {
  @accepts_any or @accepted_call == Call(posting.village, posting.roster)
}
