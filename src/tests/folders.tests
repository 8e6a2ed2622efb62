// Opening a drill, and folders that have no drill in them.
import server/scenarios {
  CommandResult, check_all_or_nothing, read_file, remove_file, run_command, write_file,
}
import /src/main as program
import ./helpers { arrive, with_drill }

table Belonging | path: Str               | is_in_the_way: Bool {
  notes         | "office/notes.txt"      | false
  photo         | "office/old/ann.json"   | false
  desk          | "office/desk"           | true
  counters      | "office/counters.json"  | true
  card          | "office/cards/ann.json" | true
  call          | "office/calls/x.json"   | true
  request       | "office/requests/list"  | true
  teams         | "office/teams"          | true
}

type Belongings = List<Belonging> where it.size <= 3

test "whatever fails as a drill is opened, opening it again works" with scenarios {
  scenarios.run(program.main, autostart: false, () => {
    check_all_or_nothing("drill open", reads: ["drill status"])
  })
}

test "a mistyped folder doesn't start a second drill" with scenarios {
  with_drill(() => {
    expect run_command("dril {each("need teknaf medic", "status")}")
      == CommandResult { exit_code: 1, stderr: "muster: no drill has been opened in dril\n" }
  })
}

test "a folder's own cards and desk aren't taken for a drill's" with scenarios {
  with_drill(() => {
    theirs = each("office/cards/rahima.json", "office/desk")
    write_file(theirs, "Rahima has the key to the shelter.\n")
    _ = run_command("office open")
    _ = run_command("office need teknaf medic")
    expect read_file(theirs) == "Rahima has the key to the shelter.\n"
  })
}

test "no command changes a file that was there first, and only a clash stops a drill" (
  belongings: Belongings,
  opens: Bool,
) with scenarios {
  with_drill(() => {
    contents = `{"place": 7, "skills": ["boat"]}`
    for belonging in belongings { write_file(belonging.path, contents) }

    is_drill = opens and not belongings.any(belonging => belonging.is_in_the_way)
    if opens {
      expect (run_command("office open").exit_code == 0) == is_drill
    }

    for command in [
      "need x medic",
      "hold x 1m",
      "cancel x",
      "need y boat",
      "check-in ann boat -y",
      "status",
    ] {
      expect run_command("office {command}").exit_code == if is_drill { 0 } else { 1 }
    }

    for belonging in belongings { expect read_file(belonging.path) == contents }
  })
}

test "a check-in ends if its drill is removed" with scenarios {
  with_drill(() => {
    ann = arrive("ann medic")
    remove_file("drill/desk")
    expect ann.wait_for_exit(2s) == 1 and ann.stderr().contains("no drill")
  })
}
