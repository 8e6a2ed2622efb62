// What a volunteer is told. Lines wait here while the terminal is paused, as by Ctrl-S, so that the
// check-in can carry on.
import tasks

// Beyond this, the process waits for its reader, or endless input would fill the memory with
// replies.
const most_unsent_bytes = 65536

// A write waits until the terminal takes it, so one that isn't done in this time is taken to mean
// that it's paused. A wrong guess loses nothing, since the rest is sent at the next wait.
const pause_time = 5ms

pub type Screen { unsent: List<u8> }

pub fn Screen.new() -> Screen { Screen { unsent: [] } }

pub fn Screen.add(edit self, line: Str) { @unsent.extend("{line}\n") }

// Trouble is reported on standard error. If that's the terminal too, it waits with the other lines.
pub fn Screen.warn(edit self, line: LogLine) {
  if Terminal.is_terminal(:output) and Terminal.is_terminal(:error) {
    @add("{line}")
    _ = @flush()
  } else {
    Log.line(line)
  }
}

// Shows what the terminal will take just now, and returns whether that was everything.
pub fn Screen.flush(edit self) -> Bool {
  if @unsent.is_empty() { return true }

  patience = if @unsent.size > most_unsent_bytes { forever } else { pause_time }
  @advance(tasks.race(() => send(@unsent), () => tasks.sleep(patience)).0)
  @unsent.is_empty()
}

// Waits for a pause to end, and returns how far to advance. It sends only one byte, so that what
// was typed during the pause can be read before there's anything to answer.
pub fn Screen.wait(self) -> Size {
  if not @unsent.is_empty() and send(@unsent[..1]) == 1 { return 1 }

  _ = tasks.sleep(forever)
  0
}

pub fn Screen.advance(edit self, sent: Size) { @unsent.remove_range(0, sent) }

// Shows the rest, however long that takes. If it can't be written, a print reports the loss.
pub fn Screen.close(take self) {
  if @unsent.is_empty() { return }

  sent = tasks.uncanceled(forever, () => send(@unsent))
  for line in @unsent[sent..].utf8_lossy().lines() { Console.print(line) }
}

// Returns how many bytes went. Those that fail, as on a full disk, haven't been shown.
fn send(bytes: [u8]) -> Size {
  match Stdout.write_unbuffered(bytes, 0) {
    :done => bytes.size
    :torn(sent) => sent
    :failed(:closed) => {
      Stdout.write(bytes)  // This brings SIGPIPE, which checks the volunteer out.
      bytes.size
    }
    :timed_out | :canceled | :failed(_) | :malformed => 0
  }
}
