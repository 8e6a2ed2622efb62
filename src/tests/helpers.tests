// The tests in this folder run the real main, as several processes on one simulated machine. This
// is what they share.
import io
import json
import server/scenarios {
  CommandResult, HostProcess, main_host, read_file, remove_file, run_command, set_disk_fault,
  start_command, wait, write_file,
}
import /src/main as program
import /src/records { Request }

// Opens a drill in the folder "drill". The other helpers' commands are for that drill.
pub fn with_drill(scene: fn()) {
  scenarios.run(program.main, autostart: false, () => {
    succeed("open")
    scene()
  })
}

pub fn succeed(command: Str) { expect run_command("drill {command}") == CommandResult {} }

pub fn refuse(command: Str, message: Str) {
  expect run_command("drill {command}")
    == CommandResult { exit_code: 1, stderr: "muster: {message}\n" }
}

// The lines under one of the status's headings, joined by semicolons.
pub fn listed(title: Str) -> Text {
  shown = run_command("drill status")
  expect shown.exit_code == 0
  lines = shown.stdout.lines()
  heading = lines.find_where(line => line.starts_with(title)) else panic("no such heading")
  below = lines[heading + 1..]
  size = below.find_where(line => not line.starts_with(" ")) else below.size
  below[..size].map(line => line.trim()).join("; ")
}

pub fn saved_request(village: Str) -> Request? {
  saved = try read_file("drill/requests/{village}.json")
  json.try_decode<Request>(saved) else panic("the request is damaged")
}

// Starts a check-in, and gives the drill time to respond.
pub fn arrive(arguments: Str, has_terminal: Bool = false) -> HostProcess {
  process = start_command("drill check-in {arguments}", has_terminal: has_terminal)
  wait(2s)
  process
}

pub fn say(process: HostProcess, line: Str) {
  process.type_text("{line}\n")
  wait(2s)
}

pub fn last_line(process: HostProcess) -> Text { copy process.stdout().lines().last() else "" }

// Ann and Bob are called for Kalapara, with a minute to answer, and Ann accepts. Zoe checked in
// between them, and isn't needed.
pub fn with_call(scene: fn(HostProcess, HostProcess)) {
  with_drill(() => {
    succeed("need kalapara medic boat --answer-within 1m")
    ann = arrive("ann medic")
    _ = arrive("zoe medic")
    bob = arrive("bob boat")
    say(ann, "yes 1")
    scene(ann, bob)
  })
}

// Another process has the desk for as long as the scene lasts. One that only reads the drill, as
// `status` does, shares it with other readers.
pub fn with_busy_desk(is_reading: Bool = false, scene: fn()) {
  main_host().run_function(() => {
    lock = io.open_to_write("drill/desk", create: false)
    lock.lock(shared: is_reading)
    scene()
    lock.unlock()
  })
}

// The simulation sends SIGKILL and SIGTERM.
pub fn was_stopped(process: HostProcess) -> Bool { process.exit_code() is some(137 | 143) }

// What may keep a check-in from finishing a turn.
pub type Holdup = long_turn | long_status | slow_disk | full_disk | damaged_file

pub fn with_holdup(holdup: Holdup, scene: fn()) {
  match holdup {
    :long_turn | :long_status => with_busy_desk(is_reading: holdup == :long_status, scene)
    :slow_disk | :full_disk => {
      set_disk_fault(if holdup == :full_disk { :full } else { :slow(400ms) }, optional: true)
      scene()
      set_disk_fault(:ok)
    }
    :damaged_file => {
      write_file("drill/requests/amtali.json", "\{")
      scene()
      remove_file("drill/requests/amtali.json")
    }
  }
}

// Ann has accepted, and acts while the desk is busy. Bob accepts later, but gets the next turn.
pub fn overtake(ann: HostProcess, bob: HostProcess, act: fn()) {
  with_busy_desk(() => {
    act()
    wait(2s)
    say(bob, "yes 1")
    ann.signal(:stop)
    wait(100ms)
  })

  wait(500ms)
  ann.signal(:cont)
  wait(2s)
}
