// Volunteers check in and are called, and keep their places if the call falls through.
import server/scenarios { remove_file, run_command, wait }
import ./helpers { arrive, last_line, listed, refuse, say, succeed, with_call, with_drill }

type Mishap = declines | closes_input | is_interrupted | is_killed | says_nothing | is_suspended

test "the arrival that completes a team sends everyone out" with scenarios {
  with_drill(() => {
    succeed("need Kalapara medic boat")
    ann = arrive("Ann medic boat --yes")
    cy = arrive("Cy cook cook")
    expect listed("Volunteers") == "1. ann: medic, boat; 2. cy: cook"

    bob = arrive("Bob medic --yes")
    expect ann.exit_code() == 0 and bob.exit_code() == 0 and cy.exit_code() is none
    expect last_line(ann) == "Go to kalapara as boat. Your team: bob (medic), ann (boat)."
    expect run_command("drill status").stdout == """
      Teams:
        kalapara: bob (medic), ann (boat)
      Calls: none
      Villages waiting: none
      Volunteers waiting:
        2. cy: cook

      """
  })
}

test "nobody checks in twice, or again once they're on a team" with scenarios {
  with_drill(() => {
    _ = arrive("ann medic --yes")
    refuse("check-in ANN boat", `"ann" is already checked in at another terminal`)
    succeed("need kalapara medic")
    wait(2s)
    refuse("check-in Ann boat", `"ann" is already on the team for kalapara, as medic`)
    command = each("need kalapara boat", "cancel kalapara", "hold kalapara 1m", "release kalapara")
    refuse(command, `"kalapara" already has its team`)
  })
}

test "a killed check-in isn't called, and a new one joins the back of the line" with scenarios {
  with_drill(() => {
    arrive("ann medic").signal(:kill)
    _ = arrive("bob boat")
    succeed("need kalapara medic boat radio")
    _ = arrive("cy radio")
    expect listed("Calls") == ""

    succeed("cancel kalapara")
    _ = arrive("ann medic")
    expect listed("Volunteers") == "2. bob: boat; 3. cy: radio; 4. ann: medic"
  })
}

test "a call reaches its members without waiting for their next tick" with scenarios {
  with_drill(() => {
    ann = arrive("ann medic")
    wait(each(0..5) * 100ms)
    succeed("need kalapara medic")
    wait(50ms)
    expect ann.stdout().contains("kalapara needs you")
  })
}

test "however an assembly fails, the others keep their places and are asked again" with scenarios {
  with_call((ann, bob) => {
    match each(Mishap.all) {
      :declines => say(bob, "no")
      :closes_input => bob.close_input()
      :is_interrupted => bob.signal(:int)
      :is_killed => bob.signal(:kill)
      :says_nothing => wait(1m)
      :is_suspended => {
        bob.signal(:stop)
        wait(1m)
      }
    }

    wait(2s)
    expect last_line(ann) == "Call 1 fell through. You still have place 1."
    expect listed("Volunteers") == "1. ann: medic; 2. zoe: medic"

    _ = arrive("cy boat --yes")
    expect listed("Calls") == "2 for kalapara: ann (medic, asked), cy (boat, accepted)"
  })
}

test "canceling a request sends everyone who was called back to their places" with scenarios {
  with_call((_, _) => {
    succeed("cancel kalapara")
    expect listed("Volunteers") == "1. ann: medic; 2. zoe: medic; 3. bob: boat"
  })
}

test "a new request doesn't inherit the call of one that was canceled" with scenarios {
  with_call((ann, _) => {
    // This is what a `cancel` leaves if it's killed before it can withdraw the call.
    remove_file("drill/requests/kalapara.json")
    succeed("need kalapara medic boat --answer-within 3s")
    expect listed("Calls") == "2 for kalapara: ann (medic, asked), bob (boat, asked)"
    wait(1s)
    expect last_line(ann) == `Type "yes 2" within 3s to accept, or "no" to check out.`
  })
}

test "a call isn't shown once its members are gone, though nobody is left to withdraw it"
    with scenarios {
  with_drill(() => {
    succeed("need teknaf medic")
    arrive("ann medic").signal(:kill)
    expect listed("Calls") == ""
    expect listed("Villages") == "teknaf, urgency 0: medic; short of medic"
  })
}

test "a check-in that missed its call can't act for a new one of the same name" with scenarios {
  with_call((_, bob) => {
    bob.signal(:stop)
    wait(1m)
    _ = arrive("bob boat")
    bob.type_text(each("yes 1\n", "yes 2\n", "no\n"))
    bob.signal(:cont)
    expect bob.wait_for_exit(2s) == 3
    expect listed("Calls") == "2 for kalapara: ann (medic, asked), bob (boat, asked)"
  })
}

test "a check-in that missed its call isn't sent out with the team of a new one of the same name"
    with scenarios {
  with_call((ann, bob) => {
    bob.signal(:stop)
    wait(1m)
    _ = arrive("bob boat --yes")
    say(ann, "yes 2")
    expect listed("Teams") == "kalapara: ann (medic), bob (boat)"

    bob.signal(:cont)
    expect bob.wait_for_exit(2s) == 3
    expect last_line(bob) == "You didn't accept a call in time, so you're checked out."
  })
}
