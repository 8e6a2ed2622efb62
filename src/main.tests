// These tests run the real main, as several processes on one simulated machine.
import server/scenarios {
  CommandResult, HostProcess, check_all_or_nothing, check_concurrent, run_command, start_command,
  wait, write_file,
}

fn with_drill(scene: fn()) {
  scenarios.run(main, autostart: false, () => {
    succeed("open")
    scene()
  })
}

fn succeed(command: Str) { expect run_command("drill {command}") == CommandResult {} }

fn refuse(command: Str, message: Str) {
  expect run_command("drill {command}")
    == CommandResult { exit_code: 1, stderr: "muster: {message}\n" }
}

// The lines under one of the status's headings, joined by semicolons.
fn listed(title: Str) -> Text {
  shown = run_command("drill status")
  expect shown.exit_code == 0
  lines = shown.stdout.lines()
  heading = lines.find_where(line => line.starts_with(title)) else panic("no such heading")
  below = lines[heading + 1..]
  size = below.find_where(line => not line.starts_with(" ")) else below.size
  below[..size].map(line => line.trim()).join("; ")
}

test "villages wait in order of urgency, and then of asking" with scenarios {
  with_drill(() => {
    succeed("need Teknaf medic")
    succeed("need Kalapara Medic boat boat --urgency 3")
    succeed("need Amtali radio")
    succeed("open")
    expect listed("Villages")
      == "kalapara, urgency 3: medic, boat, boat; teknaf, urgency 0: medic; amtali, urgency 0: radio"
  })
}

test "a village asks once, unless it cancels" with scenarios {
  with_drill(() => {
    refuse("cancel teknaf", `"teknaf" hasn't asked for a team`)
    succeed("need teknaf medic")
    refuse("need TEKNAF boat", `"teknaf" has already asked for a team; cancel that to ask again`)
    succeed("cancel teknaf")
    succeed("need teknaf boat")
    expect listed("Villages") == "teknaf, urgency 0: boat"
  })
}

test "a mistake on the command line exits with 2 and changes nothing" with scenarios {
  with_drill(() => {
    mistake = each("teknaf", "../up medic", "teknaf medic --urgency -1", "x y --answer-within 0s")
    expect run_command("drill need {mistake}").exit_code == 2
    expect listed("Villages") == ""
  })
}

test "a mistyped folder doesn't start a second drill" with scenarios {
  with_drill(() => {
    expect run_command("dril {each("need teknaf medic", "status")}")
      == CommandResult { exit_code: 1, stderr: "muster: no drill has been opened in dril\n" }
  })
}

test "a damaged file is reported, and isn't taken for a missing one" with scenarios {
  with_drill(() => {
    write_file("drill/requests/teknaf.json", "\{")
    shown = run_command("drill need teknaf medic")
    expect shown.exit_code == 1 and shown.stderr.contains(`teknaf.json" is damaged`)
  })
}

table Concurrent | arguments: Str {
  ask            | "drill need amtali medic"
  ask_again      | "drill need amtali boat"
  ask_elsewhere  | "drill need kalapara boat"
  cancel         | "drill cancel teknaf"
  status         | "drill status"
}

test "two commands at once act as if one ran after the other" (
  first: Concurrent,
  second: Concurrent,
) with scenarios {
  with_drill(() => {
    succeed("need teknaf medic")
    check_concurrent(first.arguments, second.arguments, reads: ["drill status"])
  })
}

test "whatever fails, a request is made or canceled entirely or not at all" with scenarios {
  with_drill(() => {
    succeed("need teknaf medic")
    command = each("drill need amtali boat", "drill cancel teknaf")

    // A retry may skip a number, and the desk's stamp is just the time.
    ignored_files: [Text] = ["drill/counters.json", "drill/desk"]
    check_all_or_nothing(command, reads: ["drill status"], ignored_files: ignored_files)
  })
}

// Starts a check-in, and gives the drill time to respond.
fn arrive(arguments: Str) -> HostProcess {
  process = start_command("drill check-in {arguments}")
  wait(2s)
  process
}

fn last_line(process: HostProcess) -> Text { copy process.stdout().lines().last() else "" }

test "the arrival that completes a team sends everyone out" with scenarios {
  with_drill(() => {
    succeed("need Kalapara medic boat")
    ann = arrive("Ann medic boat")
    cy = arrive("Cy cook cook")
    expect listed("Volunteers") == "1. ann: medic, boat; 2. cy: cook"

    bob = arrive("Bob medic")
    expect ann.exit_code() == 0 and bob.exit_code() == 0 and cy.exit_code() is none
    expect last_line(ann) == "Go to kalapara as boat. Your team: bob (medic), ann (boat)."
    expect run_command("drill status").stdout == """
      Teams:
        kalapara: bob (medic), ann (boat)
      Calls: none
      Villages waiting: none
      Volunteers waiting:
        2. cy: cook

      """
  })
}

test "nobody checks in twice, or again once they're on a team" with scenarios {
  with_drill(() => {
    _ = arrive("ann medic")
    refuse("check-in ANN boat", `"ann" is already checked in at another terminal`)
    succeed("need kalapara medic")
    wait(2s)
    refuse("check-in Ann boat", `"ann" is already on the team for kalapara, as medic`)
    refuse(each("need kalapara boat", "cancel kalapara"), `"kalapara" already has its team`)
  })
}

test "a killed check-in isn't called, and a new one joins the back of the line" with scenarios {
  with_drill(() => {
    arrive("ann medic").signal(:kill)
    _ = arrive("bob boat")
    succeed("need kalapara medic boat radio")
    _ = arrive("cy radio")
    expect listed("Calls") == ""

    succeed("cancel kalapara")
    _ = arrive("ann medic")
    expect listed("Volunteers") == "2. bob: boat; 3. cy: radio; 4. ann: medic"
  })
}
