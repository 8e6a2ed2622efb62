// Villages hold people, for as long as they asked to.
import server/scenarios {
  CommandResult, move_clock, power_loss, run_command, start_command, wait, write_file,
}
import /src/records { Request }
import ./helpers {
  arrive, last_line, listed, refuse, saved_request, say, succeed, with_call, with_drill,
}

type Ending = runs_out | released | canceled

test "a hold needs a request, and a time of at least a second" with scenarios {
  with_drill(() => {
    succeed("need teknaf medic")
    refuse(each("hold amtali 1m", "release amtali"), `"amtali" hasn't asked for a team`)
    for mistake in ["hold teknaf", "hold teknaf 999ms", "hold teknaf 5", "need x y --hold 999ms"] {
      expect run_command("drill {mistake}").exit_code == 2
    }

    expect listed("Villages") == "teknaf, urgency 0: medic; short of medic"
    succeed("hold teknaf 1s")
  })
}

test "a request from before there were holds doesn't hold, and can hold for any time"
    with scenarios {
  with_drill(() => {
    saved = `{"number": 1, "urgency": 9, "roles": ["medic"], "answer_within_ms": 120000}`
    write_file("drill/requests/teknaf.json", saved)
    expect listed("Villages") == "teknaf, urgency 9: medic; short of medic"

    succeed("hold teknaf 100000000h")
    expect listed("Villages") == "teknaf, urgency 9: medic; holding 6000000000m; short of medic"
  })
}

test "a hold is replaced or released for good, and its village keeps its rank" with scenarios {
  with_drill(() => {
    succeed("need teknaf medic")
    succeed("need amtali boat")
    for (command, shown) in [
      ("release teknaf", ""),
      ("hold Teknaf 1h", "holding 60m; "),
      ("hold teknaf 90s", "holding 2m; "),
      ("release TEKNAF", ""),
    ] {
      succeed(command)
      power_loss()
      expect listed("Villages")
        == "teknaf, urgency 0: medic; {shown}short of medic; amtali, urgency 0: boat; short of boat"
    }

    succeed("need alipur radio")
    expect listed("Villages").ends_with("alipur, urgency 0: radio; short of radio")
  })
}

test "the status shows a running hold's minutes, rounded up" with scenarios {
  with_drill(() => {
    succeed("need kalapara medic --hold 2h")
    for (passed, shown) in [(0s, "120m"), (59s, "120m"), (2s, "119m"), (118m + 58s, "1m")] {
      move_clock(passed)
      expect listed("Villages") == "kalapara, urgency 0: medic; holding {shown}; short of medic"
    }

    move_clock(1s)
    expect listed("Villages") == "kalapara, urgency 0: medic; short of medic"
  })
}

test "someone who's kept for a holding village is told nothing, and goes there" with scenarios {
  with_drill(() => {
    succeed("need Kalapara medic boat boat --urgency 9 --hold 30m")
    succeed("need Clinic medic")
    ann = arrive("Ann medic --yes")
    expect ann.stdout() == "ann is checked in at place 1, and waiting for a team.\n"
    expect run_command("drill status").stdout == """
      Teams: none
      Calls: none
      Villages waiting:
        kalapara, urgency 9: medic, boat, boat; holding 30m; short of boat, boat
        clinic, urgency 0: medic; short of medic
      Volunteers waiting:
        1. ann: medic

      """

    for name in ["bob", "cy"] { _ = arrive("{name} boat --yes") }
    expect listed("Teams") == "kalapara: ann (medic), bob (boat), cy (boat)"
  })
}

test "a clinic gets its medic once a shortened hold runs out" with scenarios {
  with_drill(() => {
    succeed("need Kalapara medic boat boat --urgency 9 --hold 30m")
    succeed("need Clinic medic")
    expect run_command("drill check-in Ann medic") == CommandResult {
      exit_code: 3,
      stdout: "ann is checked in at place 1, and waiting for a team.\nYou're checked out.\n",
    }

    expect run_command("drill status").stdout == """
      Teams: none
      Calls: none
      Villages waiting:
        kalapara, urgency 9: medic, boat, boat; holding 30m; short of medic, boat, boat
        clinic, urgency 0: medic; short of medic
      Volunteers waiting: none

      """

    succeed("hold Kalapara 2s")
    ann = start_command("drill check-in Ann medic --yes")
    expect ann.wait_for_exit(4s) == 0
      and ann.stdout().lines() == [
        "ann is checked in at place 2, and waiting for a team.",
        "Go to clinic as medic. Your team: ann (medic).",
      ]

    refuse("release Clinic", `"clinic" already has its team`)
  })
}

test "however a hold ends, the teams that it kept back are called in about a second, and no sooner"
    with scenarios {
  with_drill(() => {
    succeed("need kalapara medic boat pilot --urgency 9 --hold 30m")
    succeed("need clinic medic")
    succeed("need ferry boat")
    people = ["ann medic", "bob boat"].map(person => arrive(person))
    time = 3s + each(0..5) * 200ms
    succeed("hold kalapara {time}")
    wait(time - 50ms)
    expect listed("Calls") == ""

    match each(Ending.all) {
      :runs_out => wait(1100ms)
      :released => succeed("release kalapara")
      :canceled => succeed("cancel kalapara")
    }

    wait(50ms)
    expect people.all(person => person.stdout().contains("needs you"))
    expect listed("Calls") == "1 for clinic: ann (medic, asked); 2 for ferry: bob (boat, asked)"
  })
}

test "a hold or a release leaves an open call and its yeses alone" with scenarios {
  with_call((ann, bob) => {
    succeed("need amtali medic medic boat pilot --urgency 9")
    for command in ["hold kalapara 1h", "release kalapara", "hold amtali 1h"] {
      succeed(command)
      expect listed("Calls") == "1 for kalapara: ann (medic, accepted), bob (boat, asked)"
    }

    say(bob, "yes 1")
    expect ann.exit_code() == 0 and bob.exit_code() == 0
  })
}

test "a hold's time runs during its village's call, and what's left applies if that fails"
    with scenarios {
  with_call((ann, bob) => {
    succeed("hold kalapara 30s")
    succeed("need clinic medic")
    succeed("need camp medic")
    expect listed("Calls").starts_with("2 for clinic: zoe (medic, asked); 1 for kalapara")

    wait(20s)
    bob.signal(each(:int, :kill))
    wait(8s)
    expect last_line(ann) == "Call 1 fell through. You still have place 1."

    wait(4s)
    expect ann.stdout().contains("Call 3: camp needs you")
  })
}

// `check_all_or_nothing` can't judge these, since a hold's status changes with the clock.
test "whatever fails, a hold is made, replaced or released whole, and lasts once it's reported"
    with scenarios {
  with_drill(() => {
    succeed("need teknaf medic --hold 30m")
    (command, village, number) = each(
      ("need amtali medic --hold 10h", "amtali", Size(2)),
      ("hold teknaf 10h", "teknaf", Size(1)),
      ("release teknaf", "teknaf", Size(1)),
    )

    before = saved_request(village)
    result = simulate(() => run_command("drill {command}"))
    power_loss()
    if saved_request(village) == before {
      expect result.exit_code != 0
    } else {
      after = saved_request(village) else panic("the request was lost")
      expect (after.holds_until is none) == command.starts_with("release")
      expect Request { ..after, holds_until: none }
        == Request { number, urgency: 0, roles: ["medic"], answer_within_ms: 2m }
    }
  })
}
