// What a volunteer types counts as of when they typed it, however long their process takes to get
// to it.
import server/scenarios { CommandResult, HostProcess, remove_file, run_command, wait }
import ./helpers {
  arrive, last_line, listed, refuse, say, succeed, with_busy_desk, with_call, with_drill,
}

fn status() -> Text { run_command("drill status").stdout }

type Absence = attentive | stopped | queueing
type CallNumber = Int where 1 <= it <= 2

// A village cancels, and the next one asks. Ann may type a yes just then, and another later.
data Round { loses_counters: Bool, absence: Absence, early: CallNumber?, later: CallNumber? }

// Returns whether the yes is for this village's call, and that's on the screen.
fn type_yes(process: HostProcess, typed: CallNumber?, village: Str) -> Bool {
  number = typed else return false
  is_shown = process.stdout().contains("Call {number}: {village} needs you")
  process.type_text("yes {number}\n")
  is_shown
}

test "a team waits for its last member to accept" with scenarios {
  with_call((ann, bob) => {
    expect listed("Calls") == "1 for kalapara: ann (medic, accepted), bob (boat, asked)"
    expect listed("Teams") == ""

    say(bob, "yes 1")
    expect ann.exit_code() == 0 and bob.exit_code() == 0
    expect ann.stdout().lines() == [
      "ann is checked in at place 1, and waiting for a team.",
      "Call 1: kalapara needs you as medic.",
      `Type "yes 1" within 60s to accept, or "no" to check out.`,
      "You've accepted. Waiting for the rest of the team.",
      "Go to kalapara as medic. Your team: ann (medic), bob (boat).",
    ]
  })
}

test "a yes counts only for the call that it names, and only once that's been shown"
    with scenarios {
  with_call((ann, bob) => {
    say(ann, "yes 2")
    _ = arrive("cy boat --yes")
    say(bob, "no")
    say(ann, each("yes 1", "yes"))
    expect last_line(ann) == `Type "yes 2" to accept, or "no" to check out.`
    expect listed("Calls") == "2 for kalapara: ann (medic, asked), cy (boat, accepted)"
  })
}

test "a yes that's typed before any call doesn't accept the first one" with scenarios {
  with_drill(() => {
    ann = arrive("ann medic")
    say(ann, "yes 1")
    expect last_line(ann) == `There's no call to answer yet. Type "no" to check out.`

    succeed("need kalapara medic")
    wait(2s)
    expect listed("Calls") == "1 for kalapara: ann (medic, asked)"
  })
}

test "a script's lines are heard in order, and only a yes to the call that's shown counts"
    with scenarios {
  with_drill(() => {
    succeed("need Clinic medic --answer-within 90s")
    typed = "yes\nyes 2\nnot just now\nNo thanks\nyes 1\n"
    expect run_command("drill check-in Ann medic", input: typed) == CommandResult {
      exit_code: 3,
      stdout: """
        ann is checked in at place 1, and waiting for a team.
        Call 1: clinic needs you as medic.
        Type "yes 1" within 90s to accept, or "no" to check out.
        Type "yes 1" to accept, or "no" to check out.
        Type "yes 1" to accept, or "no" to check out.
        Type "yes 1" to accept, or "no" to check out.
        You're checked out.

        """,
    }

    expect run_command("drill check-in Ann medic", input: "yes 1\n YES  2 \nskills cook\n")
      == CommandResult {
        stdout: """
          ann is checked in at place 2, and waiting for a team.
          Call 2: clinic needs you as medic.
          Type "yes 2" within 90s to accept, or "no" to check out.
          Type "yes 2" to accept, or "no" to check out.
          It's too late to change your skills.
          Go to clinic as medic. Your team: ann (medic).

          """,
      }

    refuse("check-in ' ANN ' boat", `"ann" is already on the team for clinic, as medic`)
  })
}

test "a script may send a yes in one piece with a correction, and a terminal may not"
    with scenarios {
  with_drill(() => {
    succeed("need clinic medic")
    has_terminal = each(true, false)
    say(arrive("ann medik", has_terminal), "skills medic\nyes 1")
    expect listed("Teams") == if has_terminal { "" } else { "clinic: ann (medic)" }
    expect listed("Calls") == if has_terminal { "1 for clinic: ann (medic, asked)" } else { "" }
  })
}

// This goes only by what the terminal showed, and what the status says.
test "a yes counts for the call that had been shown when it was typed, and for no other" (
  rounds: [Round; 3],
  has_terminal: Bool,
) with scenarios {
  set_time_limit(120s)
  with_drill(() => {
    ann = arrive("ann medic", has_terminal)
    _ = arrive("bob boat")
    for at, round in rounds {
      village = "village{at}"
      if round.absence != :attentive { ann.signal(:stop) }
      if at > 0 { succeed("cancel village{at - 1}") }
      if round.loses_counters { remove_file("drill/counters.json") }
      succeed("need {village} medic boat")

      var has_agreed = false
      with_busy_desk(() => {
        if round.absence == :queueing { ann.signal(:cont) }
        wait(50ms)
        has_agreed = type_yes(ann, round.early, village)
      })

      ann.signal(:cont)
      wait(1s)
      expect ann.stdout().count(": {village} needs you") == 1
      if type_yes(ann, round.later, village) { has_agreed = true }

      wait(1s)
      answer = if has_agreed { "accepted" } else { "asked" }
      expect status().contains("for {village}: ann (medic, {answer}), bob (boat, asked)")
    }
  })
}
