// Volunteers correct their skills while they wait.
import sim
import server/scenarios { CommandResult, HostProcess, run_command, set_disk_fault, wait }
import ./helpers {
  arrive, last_line, listed, overtake, refuse, say, succeed, was_stopped, with_busy_desk, with_call,
  with_drill,
}

// The process has read the line, but is stopped before it gets its turn.
fn correct_late(process: HostProcess, meanwhile: fn()) {
  with_busy_desk(() => {
    say(process, "skills cook")
    process.signal(:stop)
    wait(1s)
  })

  meanwhile()
  process.signal(:cont)
  wait(2s)
  expect not process.stdout().contains("Your skills") and process.stderr() == ""
}

test "a volunteer corrects their skills, and the calls that follow are shown before their next line"
    with scenarios {
  with_drill(() => {
    succeed("need Clinic medic")
    typed = """
      skills
      skills medic a/b
      skills medic "first aid
       SKILLS Radio,"First  Aid", radio cook

      """
    expect run_command("drill check-in Ann medik", input: typed) == CommandResult {
      exit_code: 3,
      stdout: """
        ann is checked in at place 1, and waiting for a team.
        Type "skills" and all of your skills, as in: skills medic "first aid"
        Type "skills" and all of your skills, as in: skills medic "first aid"
        Type "skills" and all of your skills, as in: skills medic "first aid"
        Your skills are now radio, first aid, cook. You still have place 1.
        You're checked out.

        """,
    }

    expect run_command("drill check-in Ann medik", input: "skills medic\nyes 1\n")
      == CommandResult {
        stdout: """
          ann is checked in at place 2, and waiting for a team.
          Your skills are now medic. You still have place 2.
          Call 1: clinic needs you as medic.
          Type "yes 1" within 120s to accept, or "no" to check out.
          Go to clinic as medic. Your team: ann (medic).

          """,
      }

    succeed("need Kalapara medic pilot --urgency 9 --hold 30m")
    succeed("need Ferry boat")
    retyped = "skills boat pilot\nskills boat\nyes 2\n"
    expect run_command("drill check-in Bob medic boat", input: retyped) == CommandResult {
      stdout: """
        bob is checked in at place 3, and waiting for a team.
        Your skills are now boat, pilot. You still have place 3.
        Your skills are now boat. You still have place 3.
        Call 2: ferry needs you as boat.
        Type "yes 2" within 120s to accept, or "no" to check out.
        Go to ferry as boat. Your team: bob (boat).

        """,
    }

    expect run_command("drill status").stdout == """
      Teams:
        clinic: ann (medic)
        ferry: bob (boat)
      Calls: none
      Villages waiting:
        kalapara, urgency 9: medic, pilot; holding 30m; short of medic, pilot
      Volunteers waiting: none

      """
  })
}

test "a corrected check-in keeps its place and its name, and hears of a call as quickly"
    with scenarios {
  with_drill(() => {
    ann = arrive("ann medik boat")
    _ = arrive("bob medic")
    say(ann, "skills medic")
    say(ann, "skills boat a/b")
    expect listed("Volunteers") == "1. ann: medic; 2. bob: medic"
    refuse("check-in ann boat", `"ann" is already checked in at another terminal`)

    wait(each(0..5) * 100ms)
    succeed("need kalapara medic")
    wait(50ms)
    expect ann.stdout().contains("kalapara needs you")
  })
}

test "a check-in with --yes takes no correction" with scenarios {
  with_drill(() => {
    say(arrive("ann medik --yes"), "skills medic")
    expect listed("Volunteers") == "1. ann: medik"
  })
}

test "a correction neither gives a yes nor takes one back" with scenarios {
  with_call((ann, bob) => {
    say(ann, "skills boat medic")
    say(bob, "skills yes 1 medic boat")
    expect last_line(ann) == "Your skills are now boat, medic. You still have place 1."
    expect last_line(bob) == "Your skills are now yes, 1, medic, boat. You still have place 3."
    expect listed("Calls") == "1 for kalapara: ann (medic, accepted), bob (boat, asked)"

    say(bob, "yes 1")
    expect listed("Teams") == "kalapara: ann (medic), bob (boat)"
  })
}

test "nobody is sent for a skill that they've dropped, even after their yes" with scenarios {
  with_call((ann, bob) => {
    say(ann, "skills cook")
    expect ann.stdout().lines().last_items(2) == [
      "Your skills are now cook. You still have place 1.",
      "Call 1 fell through. You still have place 1.",
    ]

    say(bob, "yes 1")
    expect listed("Calls") == "2 for kalapara: zoe (medic, asked), bob (boat, asked)"
    expect listed("Volunteers") == "1. ann: cook"
  })
}

test "a yes isn't overtaken by a correction that's typed just after it" with scenarios {
  with_call((_, bob) => {
    say(bob, "yes 1\nskills cook")
    expect bob.exit_code() == 0 and not bob.stdout().contains("Your skills")
    expect bob.stdout().contains("It's too late to change your skills.\nGo to")
    expect listed("Teams") == "kalapara: ann (medic), bob (boat)"
  })
}

test "a correction that's held up until the team is published changes nothing" with scenarios {
  with_call((ann, bob) => {
    correct_late(ann, () => say(bob, "yes 1"))
    expect ann.exit_code() == 0 and last_line(ann).starts_with("Go to kalapara as medic.")
  })
}

test "a check-in that missed its call can't correct a new one of the same name" with scenarios {
  with_call((_, bob) => {
    correct_late(bob, () => {
      wait(1m + 2s)
      _ = arrive("bob radio")
    })

    expect bob.exit_code() == 3
    expect listed("Volunteers") == "1. ann: medic; 2. zoe: medic; 4. bob: radio"
  })
}

test "a correction that can't be saved is reported and dropped, and the volunteer stays"
    with scenarios {
  with_drill(() => {
    ann = arrive("ann medik")
    set_disk_fault(:full)
    say(ann, "skills medic")
    expect ann.stderr().count("your new skills couldn't be saved") == 1

    set_disk_fault(:ok)
    wait(2s)
    expect listed("Volunteers") == "1. ann: medik" and not ann.stdout().contains("Your skills")

    say(ann, "skills medic")
    expect listed("Volunteers") == "1. ann: medic"
  })
}

test "whatever fails in a correction, the reply says which skills stand, and nobody is checked out"
    with scenarios {
  set_time_limit(300s)
  with_drill(() => {
    succeed("need kalapara medic boat --answer-within 24h")
    ann = arrive("ann medik")
    bob = arrive("bob boat --yes")
    sim.set_max_delay(500ms)
    simulate(() => {
      ann.type_text("skills medic\n")
      wait(200ms)
    })

    wait(3s)
    expect listed("Teams") == "" and (bob.exit_code() is none or was_stopped(bob))
    is_corrected = ann.stdout().contains("Your skills are now medic. You still have place 1.")
    bob_waits = if was_stopped(bob) { "" } else { "2. bob: boat" }
    if ann.exit_code() is not none {
      // The simulation also breaks her keyboard, which counts as leaving. Losing her card would get
      // her another message.
      expect was_stopped(ann) or (ann.exit_code() == 3 and last_line(ann) == "You're checked out.")
      expect listed("Volunteers") == bob_waits
    } else if is_corrected and not was_stopped(bob) {
      expect listed("Calls").ends_with(" for kalapara: ann (medic, asked), bob (boat, accepted)")
      expect ann.stdout().contains("kalapara needs you as medic.")
    } else {
      ann_waits = if is_corrected { "1. ann: medic" } else { "1. ann: medik" }
      expect listed("Volunteers") == "{ann_waits}; {bob_waits}".trim_suffix("; ")
    }

    if not was_stopped(ann) {
      expect ann.stderr().contains("couldn't be saved") != is_corrected
    }
  })
}

test "a correction that's overtaken by the team gets a reply" with scenarios {
  with_call((ann, bob) => {
    overtake(ann, bob, () => ann.type_text("skills cook\n"))
    expect ann.stdout().lines().last_items(2) == [
      "It's too late to change your skills.",
      "Go to kalapara as medic. Your team: ann (medic), bob (boat).",
    ]
  })
}
