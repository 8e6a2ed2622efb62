// Villages ask for teams, and take their requests back.
import server/scenarios { check_all_or_nothing, check_concurrent, run_command }
import ./helpers { arrive, listed, refuse, succeed, with_drill }

table Concurrent | arguments: Str {
  ask            | "drill need amtali medic"
  ask_again      | "drill need amtali boat"
  ask_elsewhere  | "drill need kalapara boat"
  cancel         | "drill cancel teknaf"
  hold           | "drill hold teknaf 30m"
  release        | "drill release teknaf"
  status         | "drill status"
}

test "villages wait in order of urgency, and then of asking" with scenarios {
  with_drill(() => {
    succeed("need Teknaf medic")
    succeed("need Kalapara Medic boat boat --urgency 3")
    succeed("need Amtali radio")
    succeed("open")
    expect listed("Villages")
      == "kalapara, urgency 3: medic, boat, boat; short of medic, boat, boat; "
        + "teknaf, urgency 0: medic; short of medic; amtali, urgency 0: radio; short of radio"
  })
}

test "a village asks once, unless it cancels" with scenarios {
  with_drill(() => {
    refuse("cancel teknaf", `"teknaf" hasn't asked for a team`)
    succeed("need teknaf medic")
    refuse("need TEKNAF boat", `"teknaf" has already asked for a team; cancel that to ask again`)
    succeed("cancel teknaf")
    succeed("need teknaf boat")
    expect listed("Villages") == "teknaf, urgency 0: boat; short of boat"
  })
}

test "a mistake on the command line exits with 2 and changes nothing" with scenarios {
  with_drill(() => {
    mistake = each("teknaf", "../up medic", "teknaf medic --urgency -1", "x y --answer-within 0s")
    expect run_command("drill need {mistake}").exit_code == 2
    expect listed("Villages") == ""
  })
}

test "a village is short of the later roles that its people can't be shifted to cover"
    with scenarios {
  with_drill(() => {
    succeed("need amtali medic boat radio boat")
    succeed("need teknaf radio boat medic")
    _ = arrive("ann medic boat")
    expect listed("Villages")
      == "amtali, urgency 0: medic, boat, radio, boat; short of boat, radio, boat; "
        + "teknaf, urgency 0: radio, boat, medic; short of radio, medic"

    _ = arrive("bob medic")
    expect listed("Villages")
      == "amtali, urgency 0: medic, boat, radio, boat; short of radio, boat; "
        + "teknaf, urgency 0: radio, boat, medic; short of radio"
  })
}

test "two commands at once act as if one ran after the other" (
  first: Concurrent,
  second: Concurrent,
) with scenarios {
  with_drill(() => {
    succeed("need teknaf medic")
    check_concurrent(first.arguments, second.arguments, reads: ["drill status"])
  })
}

test "whatever fails, a request is made or canceled entirely or not at all" with scenarios {
  with_drill(() => {
    succeed("need teknaf medic")
    command = each("drill need amtali boat", "drill cancel teknaf")

    // A retry may skip a number, and the desk's stamp is just the time.
    ignored_files: [Text] = ["drill/counters.json", "drill/desk"]
    check_all_or_nothing(command, reads: ["drill status"], ignored_files: ignored_files)
  })
}
