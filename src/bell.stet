// Wakes a waiting process as soon as its card is rung, by inotify.
import tasks
import unix { Watch, Watcher }

// Linux gives each user only so many watchers. A process that gets none still finds out, a little
// later, since it also looks at its card at each tick.
pub type Bell { watcher: Watcher? }

pub fn Bell.on(card: Path) -> Bell {
  :ok(watcher) = Watch.open() else return Bell { watcher: none }
  if Watch.add(watcher, card) is :failed(_) { return Bell { watcher: none } }
  Bell { watcher }
}

// A watch is on a file and not its name, so a corrected card needs one of its own.
pub fn Bell.follow(self, card: Path) {
  if @watcher is some(watcher) { _ = Watch.add(watcher, card) }
}

// Returns when the card may have changed, or when the wait is canceled.
pub fn Bell.wait(self) {
  if @watcher is some(watcher) and Watch.read(watcher) is not :failed(_) | :malformed { return }
  _ = tasks.sleep(forever)
}
