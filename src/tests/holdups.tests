// Whatever keeps a check-in from the desk, and for however long, its volunteer gets the whole time
// to answer, and misses the call only by letting that run out.
import server/scenarios {
  HostProcess, main_host, remove_file, set_disk_fault, start_command, wait, write_file,
}
import ./helpers {
  Holdup, arrive, last_line, say, succeed, with_busy_desk, with_call, with_drill, with_holdup,
}

type Reply = in_advance | at_once | at_last_moment | silence
type Seconds = Int where 1 <= it <= 4

const step = 100ms

fn use_up_watches() {
  main_host().edit_disk(disk => { disk.max_watches = 0 })
}

// A person at a terminal, who knows only what it shows.
data Person {
  process: HostProcess,
  reply: Reply,
  time_to_answer: Duration,
  since_asked: Duration? = none,
  has_replied: Bool = false,
}

fn Person.watch(edit self, time: Duration) {
  for _ in 0..time.ms() / step.ms() {
    if @since_asked is none and @process.stdout().contains(`Type "yes 1"`) { @since_asked = 0s }
    if @since_asked is some(elapsed) {
      is_last_moment = elapsed + step * 2 >= @time_to_answer
      if not is_last_moment { expect @process.exit_code() != 3 }

      if not @has_replied
          and (@reply == :at_once or (@reply == :at_last_moment and is_last_moment)) {
        @process.type_text("yes 1\n")
        @has_replied = true
      }

      @since_asked = elapsed + step
    }

    wait(step)
  }
}

fn check_time_to_answer(
  holdup: Holdup,
  begins_before_shown: Bool,
  reply: Reply,
  to_answer: Seconds,
  lasts: Seconds,
  has_inotify: Bool,
) {
  with_drill(() => {
    if not has_inotify { use_up_watches() }

    flag = if reply == :in_advance { " --yes" } else { "" }
    process = start_command("drill check-in ann medic{flag}")
    var ann = Person { process, reply, time_to_answer: to_answer * 1s }
    bob = start_command("drill check-in bob boat --yes")
    wait(1s)

    if begins_before_shown { process.signal(:stop) }
    succeed("need teknaf medic boat --answer-within {to_answer}s")
    wait(50ms)
    with_holdup(holdup, () => {
      process.signal(:cont)
      ann.watch(lasts * 2s)
    })

    ann.watch(ann.time_to_answer + 3s)
    if reply == :silence {
      expect ann.since_asked is not none and process.exit_code() == 3
      expect bob.stdout().contains("Call 1 fell through.") and bob.exit_code() is none
    } else {
      expect process.exit_code() == 0 and bob.exit_code() == 0
    }
  })
}

test "a volunteer misses a call only by staying silent for the whole time after it's shown" (
  holdup: Holdup,
  begins_before_shown: Bool,
  reply: Reply,
  to_answer: Seconds,
  lasts: Seconds,
  has_inotify: Bool,
) with scenarios {
  set_time_limit(120s)
  check_time_to_answer(holdup, begins_before_shown, reply, to_answer, lasts, has_inotify)
}

test "a yes at the last moment counts, though it comes just as the trouble clears" with scenarios {
  check_time_to_answer(
    holdup: each(:full_disk, :damaged_file),
    begins_before_shown: false,
    reply: :at_last_moment,
    to_answer: 2,
    lasts: 1,
    has_inotify: each(true, false),
  )
}

test "a correction takes nothing from the time to answer, whether or not it's saved" (
  holdup: Holdup,
  to_answer: Seconds,
  lasts: Seconds,
  has_inotify: Bool,
) with scenarios {
  set_time_limit(120s)
  with_drill(() => {
    if not has_inotify { use_up_watches() }

    ann = start_command("drill check-in ann medic")
    bob = start_command("drill check-in bob boat --yes")
    wait(1s)
    succeed("need teknaf medic boat --answer-within {to_answer}s")
    while not ann.stdout().contains(`Type "yes 1"`) { wait(step) }

    // The yes is typed at the last moment, while the process may still be busy with the correction.
    wait(to_answer * 1s - step * 3)
    with_holdup(holdup, () => {
      ann.type_text("skills medic radio\n")
      wait(step)
      ann.type_text("yes 1\n")
      wait(lasts * 5s)
    })

    expect ann.wait_for_exit(5s) == 0 and bob.wait_for_exit(5s) == 0
    expect ann.stdout().contains("Your skills are now")
      != ann.stderr().contains("couldn't be saved")
  })
}

test "an answer that's given while the disk is full is recorded once there's room" with scenarios {
  with_call((ann, bob) => {
    set_disk_fault(:full)
    say(bob, "yes 1")
    wait(5s)
    expect bob.stderr().count("you keep your place") == 1

    set_disk_fault(:ok)
    expect ann.wait_for_exit(2s) == 0 and bob.wait_for_exit(2s) == 0
  })
}

test "a yes that's typed in time counts, though the desk is busy until the time has run out"
    with scenarios {
  with_call((ann, bob) => {
    with_busy_desk(() => {
      say(bob, "yes 1")
      wait(2m)
    })

    expect ann.wait_for_exit(2s) == 0 and bob.wait_for_exit(2s) == 0
  })
}

test "nobody misses a call that a damaged file kept from being shown" with scenarios {
  with_drill(() => {
    ann = arrive("ann medic")
    ann.signal(:stop)
    succeed("need teknaf medic --answer-within 1m")
    write_file("drill/requests/amtali.json", "\{")
    ann.signal(:cont)
    wait(2m)

    remove_file("drill/requests/amtali.json")
    wait(58s)
    expect last_line(ann) == `Type "yes 1" within 60s to accept, or "no" to check out.`
    expect ann.wait_for_exit(5s) == 3
  })
}
