// These tests run the real main, as several processes on one simulated machine.
import json
import sim
import server/scenarios {
  CommandResult, HostProcess, power_loss, read_file, remove_file, run_command, set_disk_fault,
  start_command, wait, write_file,
}
import ./choosing { Skill }
import ./records { Card }
import ./tests/helpers {
  arrive, last_line, listed, refuse, saved_request, say, succeed, was_stopped, with_busy_desk,
  with_call, with_drill,
}

type Mishap = declines | closes_input | is_interrupted | is_killed | says_nothing | is_suspended

// Near asks for Ann and Bob. Then it cancels, and the counters are removed or put back as they
// were.
fn with_lost_counters(during_call: fn(HostProcess), scene: fn(HostProcess)) {
  with_drill(() => {
    ann = arrive("ann medic")
    older = read_file("drill/counters.json") else panic("a place was given out")
    _ = arrive("bob boat")
    succeed("need near medic boat")
    succeed("need teknaf pilot")
    wait(2s)
    during_call(ann)

    succeed("cancel near")
    match each("removed", "restored") {
      "removed" => remove_file("drill/counters.json")
      else => write_file("drill/counters.json", older)
    }

    scene(ann)
  })
}

// What may come between two skills, in a list that's inside double quotes.
table Gap     | text: Str {
  new_word    | `" "`
  comma       | ","
  spaced      | " , "
  doubled     | ", ,,"
  odd_spaces  | "\u{a0},\u{3000}\u{200b},"
  ends_word   | `," "`
  starts_word | `" ",`
  own_word    | `" , "`
}

// Whichever two of these form the first team, the other two can form the second.
const crowd: List<Text> = ["ann medic boat", "bob medic", "cy boat", "di medic boat"]

fn start_crowd() -> List<HostProcess> {
  crowd.map(person => start_command("drill check-in {person} --yes"))
}

// Ann has accepted, and Bob answers while things go wrong. It's brief, so that each fault is tried.
// Those who mean to stay use --yes, since a keyboard that fails would rightly check them out, so
// Bob is suspended until it's time for his answer.
fn with_faulty_answer(accepts: Bool, scene: fn(HostProcess, HostProcess, HostProcess)) {
  with_drill(() => {
    ann = arrive("ann medic --yes")
    bob = arrive(if accepts { "bob boat --yes" } else { "bob boat" })
    zoe = arrive("zoe medic --yes")
    bob.signal(:stop)
    succeed("need kalapara medic boat --answer-within 24h")
    wait(1s)
    expect listed("Calls") == "1 for kalapara: ann (medic, accepted), bob (boat, asked)"

    sim.set_max_delay(500ms)
    simulate(() => {
      // A process is only killed as it does something, so Ann gets a tick before Bob answers.
      wait(500ms)
      bob.signal(:cont)
      if not accepts { bob.type_text("no\n") }
      wait(200ms)
    })

    wait(3s)
    scene(ann, bob, zoe)
  })
}

test "a damaged file is reported, and isn't taken for a missing one" with scenarios {
  with_drill(() => {
    write_file("drill/requests/teknaf.json", "\{")
    shown = run_command("drill need teknaf medic")
    expect shown.exit_code == 1 and shown.stderr.contains(`teknaf.json" is damaged`)
  })
}

test "the arrival that completes a team sends everyone out" with scenarios {
  with_drill(() => {
    succeed("need Kalapara medic boat")
    ann = arrive("Ann medic boat --yes")
    cy = arrive("Cy cook cook")
    expect listed("Volunteers") == "1. ann: medic, boat; 2. cy: cook"

    bob = arrive("Bob medic --yes")
    expect ann.exit_code() == 0 and bob.exit_code() == 0 and cy.exit_code() is none
    expect last_line(ann) == "Go to kalapara as boat. Your team: bob (medic), ann (boat)."
    expect run_command("drill status").stdout == """
      Teams:
        kalapara: bob (medic), ann (boat)
      Calls: none
      Villages waiting: none
      Volunteers waiting:
        2. cy: cook

      """
  })
}

test "nobody checks in twice, or again once they're on a team" with scenarios {
  with_drill(() => {
    _ = arrive("ann medic --yes")
    refuse("check-in ANN boat", `"ann" is already checked in at another terminal`)
    succeed("need kalapara medic")
    wait(2s)
    refuse("check-in Ann boat", `"ann" is already on the team for kalapara, as medic`)
    command = each("need kalapara boat", "cancel kalapara", "hold kalapara 1m", "release kalapara")
    refuse(command, `"kalapara" already has its team`)
  })
}

test "a name that's pasted with an odd space or a hidden character is the same person"
    with scenarios {
  with_drill(() => {
    succeed("need amtali medic")
    succeed("need teknaf medic")
    _ = arrive("'Ann Lee' medic --yes")
    again = each("Ann\u{a0}Lee", "Ann Lee\u{200b}")
    refuse(
      "check-in '{again}' medic --yes",
      `"ann lee" is already on the team for amtali, as medic`,
    )
  })
}

test "a killed check-in isn't called, and a new one joins the back of the line" with scenarios {
  with_drill(() => {
    arrive("ann medic").signal(:kill)
    _ = arrive("bob boat")
    succeed("need kalapara medic boat radio")
    _ = arrive("cy radio")
    expect listed("Calls") == ""

    succeed("cancel kalapara")
    _ = arrive("ann medic")
    expect listed("Volunteers") == "2. bob: boat; 3. cy: radio; 4. ann: medic"
  })
}

test "a team waits for its last member to accept" with scenarios {
  with_call((ann, bob) => {
    expect listed("Calls") == "1 for kalapara: ann (medic, accepted), bob (boat, asked)"
    expect listed("Teams") == ""

    say(bob, "yes 1")
    expect ann.exit_code() == 0 and bob.exit_code() == 0
    expect ann.stdout().lines() == [
      "ann is checked in at place 1, and waiting for a team.",
      "Call 1: kalapara needs you as medic.",
      `Type "yes 1" within 60s to accept, or "no" to check out.`,
      "You've accepted. Waiting for the rest of the team.",
      "Go to kalapara as medic. Your team: ann (medic), bob (boat).",
    ]
  })
}

test "however an assembly fails, the others keep their places and are asked again" with scenarios {
  with_call((ann, bob) => {
    match each(Mishap.all) {
      :declines => say(bob, "no")
      :closes_input => bob.close_input()
      :is_interrupted => bob.signal(:int)
      :is_killed => bob.signal(:kill)
      :says_nothing => wait(1m)
      :is_suspended => {
        bob.signal(:stop)
        wait(1m)
      }
    }

    wait(2s)
    expect last_line(ann) == "Call 1 fell through. You still have place 1."
    expect listed("Volunteers") == "1. ann: medic; 2. zoe: medic"

    _ = arrive("cy boat --yes")
    expect listed("Calls") == "2 for kalapara: ann (medic, asked), cy (boat, accepted)"
  })
}

test "canceling a request sends everyone who was called back to their places" with scenarios {
  with_call((_, _) => {
    succeed("cancel kalapara")
    expect listed("Volunteers") == "1. ann: medic; 2. zoe: medic; 3. bob: boat"
  })
}

test "a new request doesn't inherit the call of one that was canceled" with scenarios {
  with_call((ann, _) => {
    // This is what a `cancel` leaves if it's killed before it can withdraw the call.
    remove_file("drill/requests/kalapara.json")
    succeed("need kalapara medic boat --answer-within 3s")
    expect listed("Calls") == "2 for kalapara: ann (medic, asked), bob (boat, asked)"
    wait(1s)
    expect last_line(ann) == `Type "yes 2" within 3s to accept, or "no" to check out.`
  })
}

test "a yes counts only for the call that it names, and only once that's been shown"
    with scenarios {
  with_call((ann, bob) => {
    say(ann, "yes 2")
    _ = arrive("cy boat --yes")
    say(bob, "no")
    say(ann, each("yes 1", "yes"))
    expect last_line(ann) == `Type "yes 2" to accept, or "no" to check out.`
    expect listed("Calls") == "2 for kalapara: ann (medic, asked), cy (boat, accepted)"
  })
}

test "a yes to a canceled call doesn't count for one that gets the same number" with scenarios {
  with_lost_counters(
    ann => say(ann, "yes 1"),
    ann => {
      // She may not even get a turn between the two calls.
      if each(true, false) { ann.signal(:stop) } else { wait(2s) }
      succeed("need far medic")
      ann.signal(:cont)
      wait(2s)
      expect ann.stdout().lines().last_items(3) == [
        "Call 1 fell through. You still have place 1.",
        "Call 1: far needs you as medic.",
        `Type "yes 1" within 120s to accept, or "no" to check out.`,
      ]

      say(ann, "yes 1")
      expect listed("Teams") == "far: ann (medic)"
    },
  )
}

test "newcomers and new requests go behind those waiting, though the counters are lost"
    with scenarios {
  with_lost_counters(
    _ => {},
    _ => {
      for name in ["cy", "di"] { _ = arrive("{name} boat") }
      expect listed("Volunteers") == "1. ann: medic; 2. bob: boat; 3. cy: boat; 4. di: boat"

      succeed("need amtali pilot")
      expect listed("Villages").starts_with("teknaf")
    },
  )
}

test "a check-in that missed its call can't act for a new one of the same name" with scenarios {
  with_call((_, bob) => {
    bob.signal(:stop)
    wait(1m)
    _ = arrive("bob boat")
    bob.type_text(each("yes 1\n", "yes 2\n", "no\n"))
    bob.signal(:cont)
    expect bob.wait_for_exit(2s) == 3
    expect listed("Calls") == "2 for kalapara: ann (medic, asked), bob (boat, asked)"
  })
}

test "a check-in that missed its call isn't sent out with the team of a new one of the same name"
    with scenarios {
  with_call((ann, bob) => {
    bob.signal(:stop)
    wait(1m)
    _ = arrive("bob boat --yes")
    say(ann, "yes 2")
    expect listed("Teams") == "kalapara: ann (medic), bob (boat)"

    bob.signal(:cont)
    expect bob.wait_for_exit(2s) == 3
    expect last_line(bob) == "You didn't accept a call in time, so you're checked out."
  })
}

test "a yes that's typed before any call doesn't accept the first one" with scenarios {
  with_drill(() => {
    ann = arrive("ann medic")
    say(ann, "yes 1")
    expect last_line(ann) == `There's no call to answer yet. Type "no" to check out.`

    succeed("need kalapara medic")
    wait(2s)
    expect listed("Calls") == "1 for kalapara: ann (medic, asked)"
  })
}

test "a call reaches its members without waiting for their next tick" with scenarios {
  with_drill(() => {
    ann = arrive("ann medic")
    wait(each(0..5) * 100ms)
    succeed("need kalapara medic")
    wait(50ms)
    expect ann.stdout().contains("kalapara needs you")
  })
}

test "an answer that's given while the disk is full is recorded once there's room" with scenarios {
  with_call((ann, bob) => {
    set_disk_fault(:full)
    say(bob, "yes 1")
    wait(5s)
    expect bob.stderr().count("you keep your place") == 1

    set_disk_fault(:ok)
    expect ann.wait_for_exit(2s) == 0 and bob.wait_for_exit(2s) == 0
  })
}

test "a damaged file holds the drill up until it's removed, and nobody loses their place"
    with scenarios {
  with_drill(() => {
    ann = arrive("ann medic")
    write_file("drill/teams/teknaf.json", "\{")
    wait(5s)
    expect ann.stderr().count("is damaged") == 1

    remove_file("drill/teams/teknaf.json")
    expect listed("Volunteers") == "1. ann: medic"
  })
}

test "a yes that's typed in time counts, though the desk is busy until the time has run out"
    with scenarios {
  with_call((ann, bob) => {
    with_busy_desk(() => {
      say(bob, "yes 1")
      wait(2m)
    })

    expect ann.wait_for_exit(2s) == 0 and bob.wait_for_exit(2s) == 0
  })
}

test "nobody misses a call that a damaged file kept from being shown" with scenarios {
  with_drill(() => {
    ann = arrive("ann medic")
    ann.signal(:stop)
    succeed("need teknaf medic --answer-within 1m")
    write_file("drill/requests/amtali.json", "\{")
    ann.signal(:cont)
    wait(2m)

    remove_file("drill/requests/amtali.json")
    wait(58s)
    expect last_line(ann) == `Type "yes 1" within 60s to accept, or "no" to check out.`
    expect ann.wait_for_exit(5s) == 3
  })
}

test "a call isn't shown once its members are gone, though nobody is left to withdraw it"
    with scenarios {
  with_drill(() => {
    succeed("need teknaf medic")
    arrive("ann medic").signal(:kill)
    expect listed("Calls") == ""
    expect listed("Villages") == "teknaf, urgency 0: medic; short of medic"
  })
}

test "a comma separates skills and roles, but not the parts of a name" with scenarios {
  with_drill(() => {
    succeed("need Kalapara medic, boat,boat --urgency 3")
    succeed("need 'Ferry, East' 'First Aid ,' ,")
    for mistake in ["need Clinic ,", "check-in Cy , ', ,'"] {
      result = run_command("drill {mistake}")
      expect result.exit_code == 2 and result.stdout == ""
    }

    expect run_command("drill check-in Bob 'radio, first aid,' cook", input: "yes 1\n")
      == CommandResult {
        stdout: """
          bob is checked in at place 1, and waiting for a team.
          Call 1: ferry, east needs you as first aid.
          Type "yes 1" within 120s to accept, or "no" to check out.
          Go to ferry, east as first aid. Your team: bob (first aid).

          """,
      }

    typed = "skills \"first aid, Medic\" medic radio\nskills \",\"\nno\n"
    expect run_command("drill check-in Ann cook", input: typed) == CommandResult {
      exit_code: 3,
      stdout: """
        ann is checked in at place 2, and waiting for a team.
        Your skills are now first aid, medic, radio. You still have place 2.
        Type "skills" and all of your skills, as in: skills medic "first aid"
        You're checked out.

        """,
    }

    expect run_command("drill status").stdout == """
      Teams:
        ferry, east: bob (first aid)
      Calls: none
      Villages waiting:
        kalapara, urgency 3: medic, boat, boat; short of medic, boat, boat
      Volunteers waiting: none

      """

    _ = arrive("'Lee, Di' medic, boat")
    expect listed("Volunteers") == "3. lee, di: medic, boat"
    expect listed("Villages").ends_with("short of boat, boat")
  })
}

test "skills and roles come out as they were meant, however and wherever they're separated" (
  first: Skill,
  rest: [(Gap, Skill); 3],
) with scenarios {
  with_drill(() => {
    meant = ([first] + rest.map(((_, skill)) => skill)).map(skill => "head {skill.name}")
    typed =
      `"` + meant[0] + rest.map(((gap, skill)) => "{gap.text}head {skill.name}").join("") + `"`
    succeed("need teknaf {typed} cook")
    _ = arrive("ann {typed}")
    say(arrive("bob radio"), "skills {typed}")
    for name in ["ann", "bob"] {
      saved = read_file("drill/cards/{name}.json") else panic("they're checked in")
      expect json.try_decode<Card>(saved)?.skills.join("/") == Set.of(meant).keys().join("/")
    }

    expect saved_request("teknaf")?.roles.join("/") == "{meant.join("/")}/cook"
  })
}

test "whatever fails as a crowd arrives, teams are whole, separate and lasting" with scenarios {
  set_time_limit(300s)
  with_drill(() => {
    succeed("need amtali medic boat")
    succeed("need teknaf medic boat")
    processes = simulate(() => {
      started = start_crowd()
      wait(1s)
      started
    })

    // What anyone was told has to outlast a power cut.
    power_loss()
    published = listed("Teams")
    for process in processes {
      if last_line(process).strip_prefix("Go to ") is some(told) {
        (village, _) = told.cut(' ')
        (_, some(team)) = told.cut_text("Your team: ") else panic("it lists the team")
        expect published.contains("{village}: {team.trim_suffix(".")}")
      }
    }

    // Everyone comes back, and those who aren't on a team yet make up what's missing.
    _ = start_crowd()
    wait(3s)
    teams = listed("Teams")
    expect teams.contains(published)
    expect teams.count("(medic), ") == 2 and teams.count("(boat)") == 2
    expect ["ann", "bob (medic)", "cy (boat)", "di"].all(member => teams.count(" {member}") == 1)
  })
}

test "whichever processes are killed, the others finish without them or keep waiting"
    with scenarios {
  set_time_limit(300s)
  with_drill(() => {
    succeed("need teknaf medic boat")
    ann = arrive("ann medic --yes")

    // A pause can outlast `simulate`, so it has to be shorter than the wait that follows.
    sim.set_max_delay(500ms)
    boats = simulate(only: [:process_crash], () => {
      started = ["bob", "cy"].map(name => start_command("drill check-in {name} boat --yes"))
      wait(1s)
      started
    })

    wait(2s)
    everyone = boats + [ann]
    waiting = listed("Volunteers").count(":")
    expect listed("Calls") == "" and everyone.count(one => one.exit_code() is none) == waiting
    if listed("Teams") == "" {
      expect ann.exit_code() == 137 or boats.all(boat => boat.exit_code() == 137)
      expect everyone.all(one => one.exit_code() is none or one.exit_code() == 137)
    } else {
      expect listed("Teams") is "teknaf: ann (medic), bob (boat)" | "teknaf: ann (medic), cy (boat)"
    }
  })
}

test "whatever fails as someone declines, the others keep their places and nobody is sent"
    with scenarios {
  set_time_limit(300s)
  with_faulty_answer(accepts: false, (ann, bob, zoe) => {
    expect bob.exit_code() is not none and listed("Teams") == "" and listed("Calls") == ""

    var waiting = List<Text>()
    if not was_stopped(ann) { waiting.push("1. ann: medic") }
    if not was_stopped(zoe) { waiting.push("3. zoe: medic") }
    expect listed("Volunteers") == waiting.join("; ")
  })
}

test "whatever fails as the last member accepts, the team is whole, and lasts once it's announced"
    with scenarios {
  set_time_limit(300s)
  with_faulty_answer(accepts: true, (ann, bob, zoe) => {
    teams = listed("Teams")
    match teams {
      "kalapara: ann (medic), bob (boat)" => {}
      "kalapara: zoe (medic), bob (boat)" => expect was_stopped(ann)
      else => expect teams == "" and (was_stopped(bob) or (was_stopped(ann) and was_stopped(zoe)))
    }

    for (name, process) in [("ann", ann), ("bob", bob), ("zoe", zoe)] {
      is_told = last_line(process).starts_with("Go to")
      if is_told {
        expect last_line(process).ends_with("Your team: {teams.trim_prefix("kalapara: ")}.")
      }

      if not was_stopped(process) { expect is_told == teams.contains("{name} (") }
    }

    // The status has announced it too.
    power_loss()
    expect listed("Teams") == teams
  })
}
