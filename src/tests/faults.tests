// Processes are killed, the power is cut, the disk fails and files are damaged.
import sim
import server/scenarios {
  HostProcess, power_loss, remove_file, run_command, start_command, wait, write_file,
}
import ./helpers { arrive, last_line, listed, succeed, was_stopped, with_drill }

// Whichever two of these form the first team, the other two can form the second.
const crowd: List<Text> = ["ann medic boat", "bob medic", "cy boat", "di medic boat"]

fn start_crowd() -> List<HostProcess> {
  crowd.map(person => start_command("drill check-in {person} --yes"))
}

// Ann has accepted, and Bob answers while things go wrong. It's brief, so that each fault is tried.
// Those who mean to stay use --yes, since a keyboard that fails would rightly check them out, so
// Bob is suspended until it's time for his answer.
fn with_faulty_answer(accepts: Bool, scene: fn(HostProcess, HostProcess, HostProcess)) {
  with_drill(() => {
    ann = arrive("ann medic --yes")
    bob = arrive(if accepts { "bob boat --yes" } else { "bob boat" })
    zoe = arrive("zoe medic --yes")
    bob.signal(:stop)
    succeed("need kalapara medic boat --answer-within 24h")
    wait(1s)
    expect listed("Calls") == "1 for kalapara: ann (medic, accepted), bob (boat, asked)"

    sim.set_max_delay(500ms)
    simulate(() => {
      // A process is only killed as it does something, so Ann gets a tick before Bob answers.
      wait(500ms)
      bob.signal(:cont)
      if not accepts { bob.type_text("no\n") }
      wait(200ms)
    })

    wait(3s)
    scene(ann, bob, zoe)
  })
}

test "a damaged file is reported, and isn't taken for a missing one" with scenarios {
  with_drill(() => {
    write_file("drill/requests/teknaf.json", "\{")
    shown = run_command("drill need teknaf medic")
    expect shown.exit_code == 1 and shown.stderr.contains(`teknaf.json" is damaged`)
  })
}

test "a damaged file holds the drill up until it's removed, and nobody loses their place"
    with scenarios {
  with_drill(() => {
    ann = arrive("ann medic")
    write_file("drill/teams/teknaf.json", "\{")
    wait(5s)
    expect ann.stderr().count("is damaged") == 1

    remove_file("drill/teams/teknaf.json")
    expect listed("Volunteers") == "1. ann: medic"
  })
}

test "whatever fails as a crowd arrives, teams are whole, separate and lasting" with scenarios {
  set_time_limit(300s)
  with_drill(() => {
    succeed("need amtali medic boat")
    succeed("need teknaf medic boat")
    processes = simulate(() => {
      started = start_crowd()
      wait(1s)
      started
    })

    // What anyone was told has to outlast a power cut.
    power_loss()
    published = listed("Teams")
    for process in processes {
      if last_line(process).strip_prefix("Go to ") is some(told) {
        (village, _) = told.cut(' ')
        (_, some(team)) = told.cut_text("Your team: ") else panic("it lists the team")
        expect published.contains("{village}: {team.trim_suffix(".")}")
      }
    }

    // Everyone comes back, and those who aren't on a team yet make up what's missing.
    _ = start_crowd()
    wait(3s)
    teams = listed("Teams")
    expect teams.contains(published)
    expect teams.count("(medic), ") == 2 and teams.count("(boat)") == 2
    expect ["ann", "bob (medic)", "cy (boat)", "di"].all(member => teams.count(" {member}") == 1)
  })
}

test "whichever processes are killed, the others finish without them or keep waiting"
    with scenarios {
  set_time_limit(300s)
  with_drill(() => {
    succeed("need teknaf medic boat")
    ann = arrive("ann medic --yes")

    // A pause can outlast `simulate`, so it has to be shorter than the wait that follows.
    sim.set_max_delay(500ms)
    boats = simulate(only: [:process_crash], () => {
      started = ["bob", "cy"].map(name => start_command("drill check-in {name} boat --yes"))
      wait(1s)
      started
    })

    wait(2s)
    everyone = boats + [ann]
    waiting = listed("Volunteers").count(":")
    expect listed("Calls") == "" and everyone.count(one => one.exit_code() is none) == waiting
    if listed("Teams") == "" {
      expect ann.exit_code() == 137 or boats.all(boat => boat.exit_code() == 137)
      expect everyone.all(one => one.exit_code() is none or one.exit_code() == 137)
    } else {
      expect listed("Teams") is "teknaf: ann (medic), bob (boat)" | "teknaf: ann (medic), cy (boat)"
    }
  })
}

test "whatever fails as someone declines, the others keep their places and nobody is sent"
    with scenarios {
  set_time_limit(300s)
  with_faulty_answer(accepts: false, (ann, bob, zoe) => {
    expect bob.exit_code() is not none and listed("Teams") == "" and listed("Calls") == ""

    var waiting = List<Text>()
    if not was_stopped(ann) { waiting.push("1. ann: medic") }
    if not was_stopped(zoe) { waiting.push("3. zoe: medic") }
    expect listed("Volunteers") == waiting.join("; ")
  })
}

test "whatever fails as the last member accepts, the team is whole, and lasts once it's announced"
    with scenarios {
  set_time_limit(300s)
  with_faulty_answer(accepts: true, (ann, bob, zoe) => {
    teams = listed("Teams")
    match teams {
      "kalapara: ann (medic), bob (boat)" => {}
      "kalapara: zoe (medic), bob (boat)" => expect was_stopped(ann)
      else => expect teams == "" and (was_stopped(bob) or (was_stopped(ann) and was_stopped(zoe)))
    }

    for (name, process) in [("ann", ann), ("bob", bob), ("zoe", zoe)] {
      is_told = last_line(process).starts_with("Go to")
      if is_told {
        expect last_line(process).ends_with("Your team: {teams.trim_prefix("kalapara: ")}.")
      }

      if not was_stopped(process) { expect is_told == teams.contains("{name} (") }
    }

    // The status has announced it too.
    power_loss()
    expect listed("Teams") == teams
  })
}
