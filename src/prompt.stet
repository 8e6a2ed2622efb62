// Which yeses count. A line may be heard long after it was read, so this remembers how many lines
// had been read each time that the call on the screen changed.
import ./keyboard { Line }
import ./news { Call }

pub type Prompt {
  // The call on the screen, and how many lines had been read when it appeared.
  pub readonly call: Call? = none,
  pub readonly appeared_at: Size = 0,

  // By a call's number, how many had been read when a call with that number last left the screen.
  gone_at: Map<Size, Size> = Map(),
}

pub fn Prompt.new() -> Prompt { Prompt {} }

// The screen now shows another call, or none.
pub fn Prompt.change(edit self, take call: Call?, lines_read: Size) {
  if @call is some(last) { @gone_at[last.number] = lines_read }
  @call = call
  @appeared_at = lines_read
}

// Returns the call that this line is a yes to, if it counts. `open` is the call that the volunteer
// is really on, which the screen may not have caught up with.
pub fn Prompt.call_accepted_by(self, line: Line, open: Call?) -> Call? {
  claim if result is some(call) {
    call == @call
      and call == open
      and line.answer == :accept(call.number)
      and (line.position >= @appeared_at or line.may_be_early)
  }

  call = try @call
  if call != open or line.answer != :accept(call.number) { return none }

  // An early yes is for the first call that's shown with its number, since numbers can repeat.
  earliest = if line.may_be_early { @gone_at.get(call.number) else 0 } else { @appeared_at }
  if line.position >= earliest { call } else { none }
}
