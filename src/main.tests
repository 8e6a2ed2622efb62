// These tests run the real main, as several processes on one simulated machine.
import json
import server/scenarios { CommandResult, read_file, remove_file, run_command, wait }
import ./choosing { Skill }
import ./records { Card }
import ./tests/helpers {
  arrive, last_line, listed, refuse, saved_request, say, succeed, with_call, with_drill,
}

type Mishap = declines | closes_input | is_interrupted | is_killed | says_nothing | is_suspended

// What may come between two skills, in a list that's inside double quotes.
table Gap     | text: Str {
  new_word    | `" "`
  comma       | ","
  spaced      | " , "
  doubled     | ", ,,"
  odd_spaces  | "\u{a0},\u{3000}\u{200b},"
  ends_word   | `," "`
  starts_word | `" ",`
  own_word    | `" , "`
}

test "the arrival that completes a team sends everyone out" with scenarios {
  with_drill(() => {
    succeed("need Kalapara medic boat")
    ann = arrive("Ann medic boat --yes")
    cy = arrive("Cy cook cook")
    expect listed("Volunteers") == "1. ann: medic, boat; 2. cy: cook"

    bob = arrive("Bob medic --yes")
    expect ann.exit_code() == 0 and bob.exit_code() == 0 and cy.exit_code() is none
    expect last_line(ann) == "Go to kalapara as boat. Your team: bob (medic), ann (boat)."
    expect run_command("drill status").stdout == """
      Teams:
        kalapara: bob (medic), ann (boat)
      Calls: none
      Villages waiting: none
      Volunteers waiting:
        2. cy: cook

      """
  })
}

test "nobody checks in twice, or again once they're on a team" with scenarios {
  with_drill(() => {
    _ = arrive("ann medic --yes")
    refuse("check-in ANN boat", `"ann" is already checked in at another terminal`)
    succeed("need kalapara medic")
    wait(2s)
    refuse("check-in Ann boat", `"ann" is already on the team for kalapara, as medic`)
    command = each("need kalapara boat", "cancel kalapara", "hold kalapara 1m", "release kalapara")
    refuse(command, `"kalapara" already has its team`)
  })
}

test "a name that's pasted with an odd space or a hidden character is the same person"
    with scenarios {
  with_drill(() => {
    succeed("need amtali medic")
    succeed("need teknaf medic")
    _ = arrive("'Ann Lee' medic --yes")
    again = each("Ann\u{a0}Lee", "Ann Lee\u{200b}")
    refuse(
      "check-in '{again}' medic --yes",
      `"ann lee" is already on the team for amtali, as medic`,
    )
  })
}

test "a killed check-in isn't called, and a new one joins the back of the line" with scenarios {
  with_drill(() => {
    arrive("ann medic").signal(:kill)
    _ = arrive("bob boat")
    succeed("need kalapara medic boat radio")
    _ = arrive("cy radio")
    expect listed("Calls") == ""

    succeed("cancel kalapara")
    _ = arrive("ann medic")
    expect listed("Volunteers") == "2. bob: boat; 3. cy: radio; 4. ann: medic"
  })
}

test "however an assembly fails, the others keep their places and are asked again" with scenarios {
  with_call((ann, bob) => {
    match each(Mishap.all) {
      :declines => say(bob, "no")
      :closes_input => bob.close_input()
      :is_interrupted => bob.signal(:int)
      :is_killed => bob.signal(:kill)
      :says_nothing => wait(1m)
      :is_suspended => {
        bob.signal(:stop)
        wait(1m)
      }
    }

    wait(2s)
    expect last_line(ann) == "Call 1 fell through. You still have place 1."
    expect listed("Volunteers") == "1. ann: medic; 2. zoe: medic"

    _ = arrive("cy boat --yes")
    expect listed("Calls") == "2 for kalapara: ann (medic, asked), cy (boat, accepted)"
  })
}

test "canceling a request sends everyone who was called back to their places" with scenarios {
  with_call((_, _) => {
    succeed("cancel kalapara")
    expect listed("Volunteers") == "1. ann: medic; 2. zoe: medic; 3. bob: boat"
  })
}

test "a new request doesn't inherit the call of one that was canceled" with scenarios {
  with_call((ann, _) => {
    // This is what a `cancel` leaves if it's killed before it can withdraw the call.
    remove_file("drill/requests/kalapara.json")
    succeed("need kalapara medic boat --answer-within 3s")
    expect listed("Calls") == "2 for kalapara: ann (medic, asked), bob (boat, asked)"
    wait(1s)
    expect last_line(ann) == `Type "yes 2" within 3s to accept, or "no" to check out.`
  })
}

test "a check-in that missed its call can't act for a new one of the same name" with scenarios {
  with_call((_, bob) => {
    bob.signal(:stop)
    wait(1m)
    _ = arrive("bob boat")
    bob.type_text(each("yes 1\n", "yes 2\n", "no\n"))
    bob.signal(:cont)
    expect bob.wait_for_exit(2s) == 3
    expect listed("Calls") == "2 for kalapara: ann (medic, asked), bob (boat, asked)"
  })
}

test "a check-in that missed its call isn't sent out with the team of a new one of the same name"
    with scenarios {
  with_call((ann, bob) => {
    bob.signal(:stop)
    wait(1m)
    _ = arrive("bob boat --yes")
    say(ann, "yes 2")
    expect listed("Teams") == "kalapara: ann (medic), bob (boat)"

    bob.signal(:cont)
    expect bob.wait_for_exit(2s) == 3
    expect last_line(bob) == "You didn't accept a call in time, so you're checked out."
  })
}

test "a call reaches its members without waiting for their next tick" with scenarios {
  with_drill(() => {
    ann = arrive("ann medic")
    wait(each(0..5) * 100ms)
    succeed("need kalapara medic")
    wait(50ms)
    expect ann.stdout().contains("kalapara needs you")
  })
}

test "a call isn't shown once its members are gone, though nobody is left to withdraw it"
    with scenarios {
  with_drill(() => {
    succeed("need teknaf medic")
    arrive("ann medic").signal(:kill)
    expect listed("Calls") == ""
    expect listed("Villages") == "teknaf, urgency 0: medic; short of medic"
  })
}

test "a comma separates skills and roles, but not the parts of a name" with scenarios {
  with_drill(() => {
    succeed("need Kalapara medic, boat,boat --urgency 3")
    succeed("need 'Ferry, East' 'First Aid ,' ,")
    for mistake in ["need Clinic ,", "check-in Cy , ', ,'"] {
      result = run_command("drill {mistake}")
      expect result.exit_code == 2 and result.stdout == ""
    }

    expect run_command("drill check-in Bob 'radio, first aid,' cook", input: "yes 1\n")
      == CommandResult {
        stdout: """
          bob is checked in at place 1, and waiting for a team.
          Call 1: ferry, east needs you as first aid.
          Type "yes 1" within 120s to accept, or "no" to check out.
          Go to ferry, east as first aid. Your team: bob (first aid).

          """,
      }

    typed = "skills \"first aid, Medic\" medic radio\nskills \",\"\nno\n"
    expect run_command("drill check-in Ann cook", input: typed) == CommandResult {
      exit_code: 3,
      stdout: """
        ann is checked in at place 2, and waiting for a team.
        Your skills are now first aid, medic, radio. You still have place 2.
        Type "skills" and all of your skills, as in: skills medic "first aid"
        You're checked out.

        """,
    }

    expect run_command("drill status").stdout == """
      Teams:
        ferry, east: bob (first aid)
      Calls: none
      Villages waiting:
        kalapara, urgency 3: medic, boat, boat; short of medic, boat, boat
      Volunteers waiting: none

      """

    _ = arrive("'Lee, Di' medic, boat")
    expect listed("Volunteers") == "3. lee, di: medic, boat"
    expect listed("Villages").ends_with("short of boat, boat")
  })
}

test "skills and roles come out as they were meant, however and wherever they're separated" (
  first: Skill,
  rest: [(Gap, Skill); 3],
) with scenarios {
  with_drill(() => {
    meant = ([first] + rest.map(((_, skill)) => skill)).map(skill => "head {skill.name}")
    typed =
      `"` + meant[0] + rest.map(((gap, skill)) => "{gap.text}head {skill.name}").join("") + `"`
    succeed("need teknaf {typed} cook")
    _ = arrive("ann {typed}")
    say(arrive("bob radio"), "skills {typed}")
    for name in ["ann", "bob"] {
      saved = read_file("drill/cards/{name}.json") else panic("they're checked in")
      expect json.try_decode<Card>(saved)?.skills.join("/") == Set.of(meant).keys().join("/")
    }

    expect saved_request("teknaf")?.roles.join("/") == "{meant.join("/")}/cook"
  })
}
