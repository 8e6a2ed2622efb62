// What a volunteer types while they wait.
import streams
import system
import tasks

// A yes names its call. Otherwise one that was typed early, or just as a call fell through, would
// be taken for the answer to the next, which may be for another village.
pub type Answer = accept(call: Size) | leave | unclear

fn parse(line: [u8]) -> Answer {
  match line.utf8_lossy().lower_ascii().words().list() {
    ["yes", number] if number.to_int() is some(typed) and Size.of(typed) is some(call) =>
      :accept(call)
    ["no"] | ["no", _] => :leave
    else => :unclear
  }
}

expect parse(" YES  12 ") == :accept(12)
expect parse("no") == :leave
expect parse(each("yes", "yes -1", "yes 1 2", "y", "not now", "")) == :unclear

// One that isn't used leaves standard input alone, so the check-in can run in the background.
pub type Keyboard { is_used: Bool, lines: streams.LineReader }

pub fn Keyboard.new(is_used: Bool) -> Keyboard {
  Keyboard { is_used, lines: streams.LineReader.new(system.no_limit) }
}

// Waits for input, and returns the answers in it. It loses nothing if it's canceled. Once the input
// has ended the volunteer can't answer any call, so that counts as leaving.
pub fn Keyboard.read(edit self) -> List<Answer> {
  if not @is_used {
    _ = tasks.sleep(forever)
    return []
  }

  var typed = match Stdin.read(4096) {
    :ok(bytes) => bytes
    :timed_out | :canceled => return []
    :closed | :failed(_) | :malformed => return [:leave]
  }

  var answers = List<Answer>()
  while (@lines.next_from_buffer(edit typed, false) catch _ { panic("lines have no limit") }) {
    answers.push(parse(@lines.line()))
  }

  answers
}
