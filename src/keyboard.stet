// Reads what a volunteer types, and keeps each line until the check-in is ready to hear it.
import streams
import system
import tasks
import ./answers { Answer }

// As much as Linux keeps in a pipe, and more than it does for a terminal. Reading further ahead
// would only fill the memory, if the input is endless.
const most_lines_ahead = 65536

// A read waits until something is typed, so one that gets nothing for this long is taken to mean
// that there's no more. That's time enough to fetch what's there, and too short for anyone to see.
const quiet_time = 5ms

// Whoever leaves a second before the last yes mustn't be sent. So a busy process looks for that
// this often, which with the longest pause in the desk's queue (300ms) uses half of that second.
// It doesn't look sooner, so that lines are still heard in order after a short delay.
const look_interval = 200ms

// A script's input is a pipe or a file.
type Source = unused | terminal | script

pub data Line {
  answer: Answer,
  position: Size,      // how many lines were read before it
  may_be_early: Bool,  // it may answer a call that hadn't been shown when it was read
}

pub type Keyboard {
  source: Source,
  lines: streams.LineReader,
  unheard: Deque<Line> = Deque(),
  pub readonly lines_read: Size = 0,
  has_waited: Bool = false,  // so the check-in's first turn is over
  has_ended: Bool = false,
  last_look: MonotonicTime,
}

// One that isn't used leaves standard input alone, so the check-in can run in the background.
pub fn Keyboard.new(is_used: Bool) -> Keyboard {
  source: Source = if not is_used {
    :unused
  } else if Terminal.is_terminal(:input) {
    :terminal
  } else {
    :script
  }

  Keyboard { source, lines: streams.LineReader.new(system.no_limit), last_look: Clock.monotonic() }
}

// The exception for scripts. One may answer the call that its check-in is about to bring, or that a
// correction in the same piece of input is.
fn Keyboard.may_answer_early(self, follows_correction: Bool) -> Bool {
  @source == :script and (not @has_waited or follows_correction)
}

pub fn Keyboard.next(edit self) -> Line? { @unheard.pop_front() }

// These two go by the lines that have been read and are still to be heard.
pub fn Keyboard.has_leaving(self) -> Bool {
  @has_ended or @unheard.any(line => line.answer is :leave)
}

pub fn Keyboard.has_correction(self) -> Bool { @unheard.any(line => line.answer is :correct(_)) }

// Returns when there may be an answer, and loses nothing if it's canceled. Once the input has ended
// the volunteer can't answer any call, so that counts as leaving.
pub fn Keyboard.wait(edit self) {
  @has_waited = true
  if @unheard.is_empty() {
    if @source == :unused { _ = tasks.sleep(forever) } else if not @has_ended { _ = @read() }
    if @has_ended { @add(:leave) }
  }

  @last_look = Clock.monotonic()
}

// Reads what has been typed so far, unless that may be for a call that's about to be shown.
pub fn Keyboard.catch_up(edit self) {
  if @source == :unused or @may_answer_early(follows_correction: false) { return }
  while not @has_ended and @unheard.size < most_lines_ahead {
    if not tasks.race(() => @read(), () => tasks.sleep(quiet_time)).0 { return }
  }
}

// Whether the process has been too busy to listen for a while. Nobody has typed a yes that could be
// saved before the first wait, so until then there's no hurry.
pub fn Keyboard.is_look_due(self) -> Bool {
  @has_waited and Clock.monotonic() - @last_look >= look_interval
}

pub fn Keyboard.look_ahead(edit self) {
  @last_look = Clock.monotonic()
  @catch_up()
}

// Reads one piece of input. Returns false if nothing came.
fn Keyboard.read(edit self) -> Bool {
  var typed = match Stdin.read(4096) {
    :ok(bytes) => bytes
    :timed_out | :canceled => return false
    :closed | :failed(_) | :malformed => {
      @has_ended = true
      return false
    }
  }

  var follows_correction = false
  while (@lines.next_from_buffer(edit typed, false) catch _ { panic("lines have no limit") }) {
    answer = answers.parse(@lines.line())
    if answer is :correct(_) { follows_correction = true }
    @add(answer, @may_answer_early(follows_correction))
  }

  true
}

fn Keyboard.add(edit self, take answer: Answer, may_be_early: Bool = false) {
  @unheard.push_back(Line { answer, position: @lines_read, may_be_early })
  @lines_read += 1
}
