// counters.json is removed, or replaced by an older copy, in the middle of a drill.
import server/scenarios {
  CommandResult, HostProcess, read_file, remove_file, run_command, wait, write_file,
}
import ./helpers { arrive, last_line, listed, say, succeed, with_busy_desk, with_drill }

// Near asks for Ann and Bob. Then it cancels, and the counters are removed or put back as they
// were.
fn with_lost_counters(during_call: fn(HostProcess), scene: fn(HostProcess)) {
  with_drill(() => {
    ann = arrive("ann medic")
    older = read_file("drill/counters.json") else panic("a place was given out")
    _ = arrive("bob boat")
    succeed("need near medic boat")
    succeed("need teknaf pilot")
    wait(2s)
    during_call(ann)

    succeed("cancel near")
    match each("removed", "restored") {
      "removed" => remove_file("drill/counters.json")
      else => write_file("drill/counters.json", older)
    }

    scene(ann)
  })
}

test "a yes to a canceled call doesn't count for one that gets the same number" with scenarios {
  with_lost_counters(
    ann => say(ann, "yes 1"),
    ann => {
      // She may not even get a turn between the two calls.
      if each(true, false) { ann.signal(:stop) } else { wait(2s) }
      succeed("need far medic")
      ann.signal(:cont)
      wait(2s)
      expect ann.stdout().lines().last_items(3) == [
        "Call 1 fell through. You still have place 1.",
        "Call 1: far needs you as medic.",
        `Type "yes 1" within 120s to accept, or "no" to check out.`,
      ]

      say(ann, "yes 1")
      expect listed("Teams") == "far: ann (medic)"
    },
  )
}

test "newcomers and new requests go behind those waiting, though the counters are lost"
    with scenarios {
  with_lost_counters(
    _ => {},
    _ => {
      for name in ["cy", "di"] { _ = arrive("{name} boat") }
      expect listed("Volunteers") == "1. ann: medic; 2. bob: boat; 3. cy: boat; 4. di: boat"

      succeed("need amtali pilot")
      expect listed("Villages").starts_with("teknaf")
    },
  )
}

test "a script's yes that waits behind a correction doesn't count for a new call with its number"
    with scenarios {
  with_lost_counters(
    ann => with_busy_desk(() => {
      say(ann, "skills medic radio\nyes 1")
      ann.signal(:stop)
      wait(1s)
    }),
    ann => {
      succeed("need far medic")
      ann.signal(:cont)
      wait(2s)
      expect last_line(ann) == `Type "yes 1" to accept, or "no" to check out.`
      expect listed("Calls") == "1 for far: ann (medic, asked)"
    },
  )
}

test "with no counters, the numbers carry on from those on the teams" with scenarios {
  with_drill(() => {
    for at, (village, role) in [("clinic", "medic"), ("ferry", "boat"), ("camp", "cook")] {
      write_file(
        "drill/requests/{village}.json",
        "\{\"number\": {at + 1}, \"urgency\": 0, \"roles\": [\"{role}\"], "
          + `"answer_within_ms": 120000}`,
      )
    }

    write_file(
      "drill/teams/clinic.json",
      `{"call": 4, "called_at": "2020-01-01T00:00:00Z", "seats": [`
        + `{"role": "medic", "name": "ann", "place": 7, "has_accepted": true}]}`,
    )

    expect run_command("drill check-in Bob boat", input: "yes 5\n") == CommandResult {
      stdout: """
        bob is checked in at place 8, and waiting for a team.
        Call 5: ferry needs you as boat.
        Type "yes 5" within 120s to accept, or "no" to check out.
        Go to ferry as boat. Your team: bob (boat).

        """,
    }

    succeed("cancel CAMP")
    expect run_command("drill status").stdout == """
      Teams:
        clinic: ann (medic)
        ferry: bob (boat)
      Calls: none
      Villages waiting: none
      Volunteers waiting: none

      """
  })
}
