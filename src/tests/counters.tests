// counters.json is removed, or replaced by an older copy, in the middle of a drill.
import server/scenarios { HostProcess, read_file, remove_file, wait, write_file }
import ./helpers { arrive, listed, say, succeed, with_drill }

// Near asks for Ann and Bob. Then it cancels, and the counters are removed or put back as they
// were.
fn with_lost_counters(during_call: fn(HostProcess), scene: fn(HostProcess)) {
  with_drill(() => {
    ann = arrive("ann medic")
    older = read_file("drill/counters.json") else panic("a place was given out")
    _ = arrive("bob boat")
    succeed("need near medic boat")
    succeed("need teknaf pilot")
    wait(2s)
    during_call(ann)

    succeed("cancel near")
    match each("removed", "restored") {
      "removed" => remove_file("drill/counters.json")
      else => write_file("drill/counters.json", older)
    }

    scene(ann)
  })
}

test "a yes to a canceled call doesn't count for one that gets the same number" with scenarios {
  with_lost_counters(
    ann => say(ann, "yes 1"),
    ann => {
      // She may not even get a turn between the two calls.
      if each(true, false) { ann.signal(:stop) } else { wait(2s) }
      succeed("need far medic")
      ann.signal(:cont)
      wait(2s)
      expect ann.stdout().lines().last_items(3) == [
        "Call 1 fell through. You still have place 1.",
        "Call 1: far needs you as medic.",
        `Type "yes 1" within 120s to accept, or "no" to check out.`,
      ]

      say(ann, "yes 1")
      expect listed("Teams") == "far: ann (medic)"
    },
  )
}

test "newcomers and new requests go behind those waiting, though the counters are lost"
    with scenarios {
  with_lost_counters(
    _ => {},
    _ => {
      for name in ["cy", "di"] { _ = arrive("{name} boat") }
      expect listed("Volunteers") == "1. ann: medic; 2. bob: boat; 3. cy: boat; 4. di: boat"

      succeed("need amtali pilot")
      expect listed("Villages").starts_with("teknaf")
    },
  )
}
