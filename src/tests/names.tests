// Names, and the commas between skills, as people type them.
import json
import server/scenarios { CommandResult, read_file, run_command }
import /src/choosing { Skill }
import /src/records { Card }
import ./helpers { arrive, listed, refuse, saved_request, say, succeed, with_drill }

// What may come between two skills, in a list that's inside double quotes.
table Gap     | text: Str {
  new_word    | `" "`
  comma       | ","
  spaced      | " , "
  doubled     | ", ,,"
  odd_spaces  | "\u{a0},\u{3000}\u{200b},"
  ends_word   | `," "`
  starts_word | `" ",`
  own_word    | `" , "`
}

test "a name that's pasted with an odd space or a hidden character is the same person"
    with scenarios {
  with_drill(() => {
    succeed("need amtali medic")
    succeed("need teknaf medic")
    _ = arrive("'Ann Lee' medic --yes")
    again = each("Ann\u{a0}Lee", "Ann Lee\u{200b}")
    refuse(
      "check-in '{again}' medic --yes",
      `"ann lee" is already on the team for amtali, as medic`,
    )
  })
}

test "a comma separates skills and roles, but not the parts of a name" with scenarios {
  with_drill(() => {
    succeed("need Kalapara medic, boat,boat --urgency 3")
    succeed("need 'Ferry, East' 'First Aid ,' ,")
    for mistake in ["need Clinic ,", "check-in Cy , ', ,'"] {
      result = run_command("drill {mistake}")
      expect result.exit_code == 2 and result.stdout == ""
    }

    expect run_command("drill check-in Bob 'radio, first aid,' cook", input: "yes 1\n")
      == CommandResult {
        stdout: """
          bob is checked in at place 1, and waiting for a team.
          Call 1: ferry, east needs you as first aid.
          Type "yes 1" within 120s to accept, or "no" to check out.
          Go to ferry, east as first aid. Your team: bob (first aid).

          """,
      }

    typed = "skills \"first aid, Medic\" medic radio\nskills \",\"\nno\n"
    expect run_command("drill check-in Ann cook", input: typed) == CommandResult {
      exit_code: 3,
      stdout: """
        ann is checked in at place 2, and waiting for a team.
        Your skills are now first aid, medic, radio. You still have place 2.
        Type "skills" and all of your skills, as in: skills medic "first aid"
        You're checked out.

        """,
    }

    expect run_command("drill status").stdout == """
      Teams:
        ferry, east: bob (first aid)
      Calls: none
      Villages waiting:
        kalapara, urgency 3: medic, boat, boat; short of medic, boat, boat
      Volunteers waiting: none

      """

    _ = arrive("'Lee, Di' medic, boat")
    expect listed("Volunteers") == "3. lee, di: medic, boat"
    expect listed("Villages").ends_with("short of boat, boat")
  })
}

test "skills and roles come out as they were meant, however and wherever they're separated" (
  first: Skill,
  rest: [(Gap, Skill); 3],
) with scenarios {
  with_drill(() => {
    meant = ([first] + rest.map(((_, skill)) => skill)).map(skill => "head {skill.name}")
    typed =
      `"` + meant[0] + rest.map(((gap, skill)) => "{gap.text}head {skill.name}").join("") + `"`
    succeed("need teknaf {typed} cook")
    _ = arrive("ann {typed}")
    say(arrive("bob radio"), "skills {typed}")
    for name in ["ann", "bob"] {
      saved = read_file("drill/cards/{name}.json") else panic("they're checked in")
      expect json.try_decode<Card>(saved)?.skills.join("/") == Set.of(meant).keys().join("/")
    }

    expect saved_request("teknaf")?.roles.join("/") == "{meant.join("/")}/cook"
  })
}
