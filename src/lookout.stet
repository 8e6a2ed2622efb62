// Watches for a reason for a waiting process to take a turn.
import ./desk

// How often a waiting process looks at its card, and at whether anyone is minding the drill.
pub const tick = 500ms

pub type Lookout {
  // There may be a call to show or a yes to save, so the process has to queue for a turn.
  pub has_business: Bool = true,
  rings: Int? = none,        // the card's, when they were last noted
  stamp: List<u8> = [],      // the desk's, at the last look
  next_look: MonotonicTime,  // at the stamp
}

pub fn Lookout.new() -> Lookout { Lookout { next_look: Clock.monotonic() } }

pub fn Lookout.note_rings(edit self, rings: Int?) {
  if replace(edit @rings, rings) != rings { @has_business = true }
}

// Nobody is told when a process is killed or a call's time runs out. So if a whole tick has passed
// in which no process settled the drill, this returns true, and this one should. However many are
// waiting, about one of them does so in each tick.
pub fn Lookout.check_for_neglect(edit self, top: Path) -> Bool {
  now = Clock.monotonic()
  if now < @next_look { return false }
  @next_look = now + tick

  stamp = desk.read_stamp(top)
  replace(edit @stamp, stamp) == stamp
}
