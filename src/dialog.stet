// A check-in's exchange with its volunteer: what they have typed, what they have been told, and
// what a paused terminal is still holding back.
import system
import tasks
import ./bell { Bell }
import ./keyboard { Keyboard, Line }
import ./news { Call, Standing }
import ./prompt { Prompt }
import ./records { Skills }
import ./screen { Screen }

pub type Dialog {
  pub keyboard: Keyboard,
  screen: Screen = Screen(),
  prompt: Prompt = Prompt(),
  place: Size,

  // The latest news, whether or not it has appeared yet, and when its call last changed.
  pub readonly standing: Standing = :waiting,
  call_changed_at: MonotonicTime,

  is_correcting: Bool = false,  // a `skills` line was heard, and has had no reply
  trouble: Text? = none,        // what was last reported, while turns are failing
}

pub fn Dialog.new(place: Size, take keyboard: Keyboard) -> Dialog {
  Dialog { keyboard, place, call_changed_at: Clock.monotonic() }
}

// Returns when something is typed, the bell rings or a pause ends.
pub fn Dialog.wait(edit self, bell: Bell, limit: Duration) {
  (_, _, sent) = tasks.limit_waits(
    limit,
    () => tasks.race(() => @keyboard.wait(), () => bell.wait(), () => @screen.wait()),
  )
  @screen.advance(sent)
}

pub fn Dialog.call_accepted_by(self, line: Line) -> Call? {
  @prompt.call_accepted_by(line, open: @standing.call())
}

pub fn Dialog.add_line(edit self, line: Str) { @screen.add(line) }

pub fn Dialog.add_news(edit self, take standing: Standing) {
  if standing.call() != @standing.call() { @call_changed_at = Clock.monotonic() }
  for line in news.of_change(@standing, standing, @place) { @screen.add(line) }
  @standing = standing
}

// Each correction gets one of the three replies below, unless the check-in ends without a team.
pub fn Dialog.begin_correction(edit self) { @is_correcting = true }

pub fn Dialog.confirm_correction(edit self, skills: Skills) {
  @is_correcting = false
  @screen.add(news.corrected(skills, @place))
}

pub fn Dialog.report_failed_correction(edit self, reason: LogLine) {
  @is_correcting = false
  @screen.warn(
    "muster: your new skills couldn't be saved, so you're still checked in with the old ones: {reason}"
  )
}

// For when the team has come first. This reads the keyboard, since a correction may still be there.
pub fn Dialog.turn_down_corrections(edit self) {
  if not @is_correcting { @keyboard.catch_up() }
  if @is_correcting or @keyboard.has_correction() { @screen.add(news.too_late_to_correct) }
}

// The same trouble isn't reported again until it has been cleared.
pub fn Dialog.report_trouble(edit self, trouble: Str) {
  if replace(edit @trouble, copy trouble) != trouble {
    reason = system.unquoted_line(trouble)
    @screen.warn("muster: you keep your place, but teams can't be assembled just now: {reason}")
  }
}

pub fn Dialog.clear_trouble(edit self) { @trouble = none }

// Shows what the terminal will take.
pub fn Dialog.flush(edit self) { _ = @screen.flush() }

// Whether there's news of a new call, or of the end of one, that hasn't appeared yet.
pub fn Dialog.is_prompt_behind(self) -> Bool { @standing.call() != @prompt.call }

// A call that's held back for the whole time to answer is missed.
pub fn Dialog.is_held_back_too_long(self) -> Bool {
  @is_prompt_behind()
    and @standing is :called(posting, time)
    and not posting.seat.has_accepted
    and Clock.monotonic() - @call_changed_at > time
}

// Shows the news, and returns false if the terminal is still holding some back. It reads the
// keyboard first, so that nothing that was typed earlier is taken for an answer to that news.
pub fn Dialog.update_prompt(edit self) -> Bool {
  @keyboard.catch_up()
  if not @screen.flush() { return false }

  @prompt.change(@standing.call(), @keyboard.lines_read)
  true
}

// Shows the last lines, however long that takes.
pub fn Dialog.close(take self) { (take @screen).close() }
