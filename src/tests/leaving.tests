// Volunteers check out, however busy the drill is.
import server/scenarios { run_command, start_command, wait }
import ./helpers {
  Holdup, last_line, listed, overtake, say, succeed, with_busy_desk, with_call, with_drill,
  with_holdup,
}

type Exit = says_no | ends_input | interrupts | hangs_up
type Tenths = Int where 0 <= it <= 9

// What the process still has to save when its volunteer leaves.
type Backlog = nothing | yes | correction | correction_and_yes

test "a signal checks the volunteer out, and Ctrl-Z does nothing" with scenarios {
  with_call((ann, _) => {
    ann.signal(:tstp)
    wait(1s)
    expect ann.exit_code() is none

    ann.signal(:term)
    expect ann.wait_for_exit(1s) == 143 and last_line(ann) == "You're checked out."
    expect listed("Calls") == "2 for kalapara: zoe (medic, asked), bob (boat, asked)"
  })
}

test "someone who leaves just after their team is published is told where to go" with scenarios {
  with_call((ann, bob) => {
    ann.signal(:stop)
    say(bob, "yes 1")
    ann.type_text("no\n")
    ann.signal(:cont)
    expect ann.wait_for_exit(2s) == 0 and last_line(ann).starts_with("Go to kalapara as medic.")
  })
}

test "someone who leaves while the desk is busy isn't sent by a later yes" with scenarios {
  with_call((ann, bob) => {
    overtake(ann, bob, () => match each("no", "Ctrl-D", "Ctrl-C") {
      "no" => ann.type_text("no\n")
      "Ctrl-D" => ann.close_input()
      else => ann.signal(:int)
    })

    expect last_line(ann) == "You're checked out."
    expect bob.stdout().contains("Call 1 fell through. You still have place 3.")
    expect listed("Calls") == "2 for kalapara: zoe (medic, asked), bob (boat, asked)"
  })
}

test "Ctrl-C at a desk that stays busy says plainly that the volunteer has left" with scenarios {
  with_call((ann, _) => {
    with_busy_desk(() => {
      if each(true, false) { say(ann, "no") }
      ann.signal(:int)
      expect ann.wait_for_exit(4s) is none and ann.wait_for_exit(2s) == 130
    })

    expect ann.stderr() == ""
    expect last_line(ann)
      == "You have left. The drill is busy, so run status to see whether you were already on a team."
  })
}

test "nobody is sent who left a second before the last yes, whatever their process was waiting for" (
  holdup: Holdup,
  backlog: Backlog,
  exit: Exit,
  leaves_after: Tenths,
  clears_after: Tenths,
) with scenarios {
  set_time_limit(120s)
  with_drill(() => {
    bob = start_command("drill check-in bob boat")
    wait(1s)
    ann = start_command("drill check-in ann medic")
    succeed("need teknaf medic boat")
    wait(1s)
    if backlog is :nothing | :correction { ann.type_text("yes 1\n") }

    wait(1s)
    with_holdup(holdup, () => {
      if backlog is :correction | :correction_and_yes { ann.type_text("skills medic radio\n") }
      wait(100ms)
      if backlog is :yes | :correction_and_yes { ann.type_text("yes 1\n") }
      wait(leaves_after * 100ms)
      match exit {
        :says_no => ann.type_text("no\n")
        :ends_input => ann.close_input()
        :interrupts => ann.signal(:int)
        :hangs_up => ann.signal(:hup)
      }

      wait(1s)
      bob.type_text("yes 1\n")
      wait(clears_after * 100ms)
    })

    wait(5s)
    expect ann.exit_code() is not none and not ann.stdout().contains("Go to")
    expect bob.stdout().contains("Call 1 fell through. You still have place 1.")
    shown = run_command("drill status").stdout
    expect shown.starts_with("Teams: none\nCalls: none") and shown.ends_with(":\n  1. bob: boat\n")
  })
}

test "the last yes still counts if the input ends while it's waiting to be saved" with scenarios {
  with_drill(() => {
    ann = start_command("drill check-in ann medic")
    bob = start_command("drill check-in bob boat")
    succeed("need teknaf medic boat")
    wait(1s)
    ann.type_text("yes 1\n")
    wait(1s)
    with_holdup(each(:long_turn, :long_status, :slow_disk), () => {
      bob.type_text("yes 1\n")
      bob.close_input()
      wait(3s)
    })

    expect bob.wait_for_exit(5s) == 0 and ann.wait_for_exit(5s) == 0
  })
}
