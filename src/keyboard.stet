// What a volunteer types while they wait.
import streams
import system
import tasks
import ./answers { Answer }

// As much as Linux keeps in a pipe, and more than it does for a terminal. Reading further ahead
// would only fill the memory, if the input is endless.
const most_lines_ahead = 65536

pub data Line {
  answer: Answer,
  position: Size,      // how many lines were read before it
  may_be_early: Bool,  // it's from a script, which may answer a call that's still to be shown
}

pub type Keyboard {
  is_used: Bool,
  is_piped: Bool,
  lines: streams.LineReader,
  unheard: Deque<Line> = Deque(),
  pub readonly lines_read: Size = 0,
  last_look: MonotonicTime? = none,  // none until the first wait
  has_ended: Bool = false,
}

// One that isn't used leaves standard input alone, so the check-in can run in the background.
pub fn Keyboard.new(is_used: Bool) -> Keyboard {
  is_piped = not Terminal.is_terminal(:input)
  Keyboard { is_used, is_piped, lines: streams.LineReader.new(system.no_limit) }
}

pub fn Keyboard.next(edit self) -> Line? { @unheard.pop_front() }

// Returns when there may be an answer, and loses nothing if it's canceled. Once the input has ended
// the volunteer can't answer any call, so that counts as leaving.
pub fn Keyboard.wait(edit self) {
  if @unheard.is_empty() {
    if not @is_used { _ = tasks.sleep(forever) } else if not @has_ended { _ = @read() }
    if @has_ended { @add(:leave) }
  }

  @last_look = Clock.monotonic()
}

// Reads what has been typed so far. What's piped in from the start is left for the first wait,
// since it may answer the call that the check-in itself brings.
pub fn Keyboard.catch_up(edit self) {
  if not @is_used or (@is_piped and @last_look is none) { return }
  while not @has_ended and @unheard.size < most_lines_ahead {
    if not tasks.race(() => @read(), () => tasks.sleep(5ms)).0 { return }
  }
}

// For a process that's busy: whether the volunteer has left, behind any lines that are still to be
// heard. It looks only now and then, so that those are heard in order if the delay is short.
pub fn Keyboard.finds_leaving(edit self) -> Bool {
  now = Clock.monotonic()
  if now - (@last_look else return false) < 200ms { return false }

  @last_look = now
  @catch_up()
  @has_ended or @unheard.any(line => line.answer is :leave)
}

pub fn Keyboard.finds_correction(edit self) -> Bool {
  @catch_up()
  @unheard.any(line => line.answer is :correct(_))
}

// Returns false if nothing came.
fn Keyboard.read(edit self) -> Bool {
  var typed = match Stdin.read(4096) {
    :ok(bytes) => bytes
    :timed_out | :canceled => return false
    :closed | :failed(_) | :malformed => {
      @has_ended = true
      return false
    }
  }

  // A script may send a yes along with a correction, for the call that that brings.
  var may_be_early = false
  while (@lines.next_from_buffer(edit typed, false) catch _ { panic("lines have no limit") }) {
    answer = answers.parse(@lines.line())
    if answer is :correct(_) { may_be_early = @is_piped }
    @add(answer, may_be_early)
  }

  true
}

fn Keyboard.add(edit self, take answer: Answer, may_be_early: Bool = false) {
  @unheard.push_back(Line { answer, position: @lines_read, may_be_early })
  @lines_read += 1
}
