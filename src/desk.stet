// A drill's folder, which is all that its processes share.
//
//   desk                   locked for the moment that it takes to read or change the rest,
//                          and stamped with the time whenever someone looks for steps to take
//   counters.json          the last place, request and call that were given out
//   requests/VILLAGE.json  what a village needs, and until when it holds people
//   cards/NAME.json        a check-in, which lasts only while its process holds a lock on the file,
//                          and whose time to answer a call runs from when the file was last touched
//   cards/.draft           a corrected card, until it's renamed over the old one
//   calls/VILLAGE.json     the people who have been asked to go, and which of them have accepted
//   teams/VILLAGE.json     a call that everyone accepted, moved here by one rename
import file_details
import io
import json { Json }
import system
import tasks
import ./board { Board, is_settled, may_call }
import ./names { Name }
import ./records { Card, Counters, Request, Roster }

const suffix = ".json"

pub type Drawer = requests | cards | calls | teams

pub type Trouble =
  | no_drill(folder: Text)
  | in_the_way(file: Text)
  | damaged(file: Text, reason: Text)

pub Trouble is Shown {
  fn text(self) -> LogLine {
    match self {
      :no_drill(folder) => "no drill has been opened in {folder}"
      :in_the_way(file) => "{file} is there already, so open the drill in another folder"
      :damaged(file, reason) => "{file} is damaged: {system.unquoted_line(reason)}"
    }
  }
}

// One process's turn at the drill. The others wait until it's dropped, so never print or wait for
// a person while holding one.
pub type Desk { top: Path, lock: io.File }

// Makes an empty drill, and leaves one that's there already as it is.
pub fn create(top: Path) {
  // A drill removes and overwrites what it takes for its own. In this order, the files of one that
  // has just been opened from another terminal can't be taken for somebody else's.
  if first_in_use(top) is some(path) and not is_drill(top) {
    fail Trouble.in_the_way("{path.display()}")
  }

  io.make_folders(top)
  for drawer in Drawer.all { io.make_folders(drawer_path(top, drawer)) }

  // This comes last, since it's what makes the folder a drill.
  _ = io.open_to_write(lock_path(top))
}

// An empty drawer doesn't count, since that's what an `open` leaves if it's killed.
fn first_in_use(top: Path) -> Path? {
  for drawer in Drawer.all {
    path = drawer_path(top, drawer)
    found = io.stat(path) else continue
    if found.kind != :folder or not io.list_names(path).is_empty() { return path }
  }

  if io.exists(lock_path(top)) { return lock_path(top) }
  if io.exists(counters_path(top)) { counters_path(top) } else { none }
}

fn is_drill(top: Path) -> Bool {
  io.exists(lock_path(top))
    and Drawer.all.all(drawer => io.stat(drawer_path(top, drawer))?.kind == :folder)
}

// Fails with `busy` if someone else's turn outlasts `wait`.
pub fn take_turn(top: Path, wait: Duration = forever) -> Desk {
  lock = io.open_to_write(lock_path(top), create: false) catch io.Error { reason: :missing, .. } {
    fail Trouble.no_drill("{top.display()}")
  }

  lock.lock(wait)
  Desk { top, lock }
}

pub fn try_turn(top: Path) -> Desk? {
  take_turn(top, 0s) catch io.Error { reason: :busy, .. } { return none }
}

// Paces the tries of a process that has other things to do while it waits for a turn.
pub type Queue { top: Path, joined: MonotonicTime, crowd: Size? = none }

pub fn Queue.join(top: Path) -> Queue { Queue { top, joined: Clock.monotonic() } }

// Everyone who's checked in may be queueing at once, and each try takes CPU from whoever has the
// turn. So pauses grow with the wait, as far as the crowd calls for. A small drill's stay short, to
// catch the gaps between readers, and all are well within the shortest time to answer. The longest
// also delays the look for someone who has left (`look_interval` in keyboard.stet).
pub fn Queue.pause(edit self) {
  crowd = @crowd else io.list_names(drawer_path(@top, :cards)).size
  @crowd = crowd

  longest = min(min((Clock.monotonic() - @joined) / 8, crowd * 500us), 300ms)
  _ = tasks.sleep(1ms + longest * Random.below(100) / 100)
}

// Reads the board between turns. It needs no permission to write.
pub fn inspect(top: Path, wait: Duration = forever) -> Board {
  claim before Desk.load(_) {
    Desk.secure(drawer: :teams) returned _ and Desk.secure(drawer: :requests) returned _
  }

  lock = io.open(lock_path(top)) catch io.Error { reason: :missing, .. } {
    fail Trouble.no_drill("{top.display()}")
  }

  lock.lock(wait, shared: true)
  reading = Desk { top, lock }
  reading.secure(:teams)
  reading.secure(:requests)
  reading.load()
}

// This changes each time that anyone settles the drill. It can be read without a turn.
pub fn read_stamp(top: Path) -> List<u8> {
  io.read(lock_path(top)) catch io.Error { reason: :missing, .. } {
    fail Trouble.no_drill("{top.display()}")
  }
}

// A call's file is always replaced whole, so it too can be read without a turn.
pub fn read_call(top: Path, village: Name) -> Roster? {
  path = file_path(top, :calls, village)
  saved = io.read(path) catch io.Error { reason: :missing, .. } { return none }
  decode<Roster>(path, saved)
}

pub fn Desk.load(self) -> Board {
  var board = Board {
    requests: @read_drawer<Request>(:requests),
    calls: @read_drawer<Roster>(:calls),
    teams: @read_drawer<Roster>(:teams),
    counters: @read_counters(),
  }

  // A card that was left behind isn't read, since a crash may have cut it short.
  for name in @names_in(:cards) {
    path = @path(:cards, name)
    file = io.open(path)
    if is_locked(file) {
      // A big drill spends most of its time here, and `read_all` would take twice the system calls.
      found = file.stat()
      saved = file.read_exact(0, found.size) else fail file.error(:changed)
      board.cards[name] = decode<Card>(path, saved)
      board.touched[name] = found.modified.moment()
    } else {
      board.abandoned.push(name)
    }
  }

  board.counters = board.recount()
  board
}

// The kernel drops a process's lock however it ends. The test is a shared lock, so that two readers
// don't take each other for the volunteer.
fn is_locked(card: io.File) -> Bool {
  card.lock(0s, shared: true) catch io.Error { reason: :busy, .. } { return true }
  false
}

// Takes every step that's due, and returns the board as it then stands. It reads the files again
// for each step, so it carries on just the same from wherever another process was killed.
pub fn Desk.settle(self) -> Board {
  claim if succeeds {
    last Desk.load returned seen
      and identical(seen, result)
      and last Clock.now returned now
      and is_settled(result, now)
  }

  claim before Desk.save_call(_, village, roster) {
    last Desk.load returned seen
      and last Clock.now returned now
      and may_call(seen, village, roster, now)
  }

  // The clock is read just once, so that nobody becomes late while these steps are being taken.
  now = Clock.now()
  loop {
    board = @load()

    // A file called desk may be anybody's, until the drawers have been found beside it.
    @stamp(now)
    step = board.next_step(now) else return board
    match step {
      :discard(volunteers) => @discard(volunteers)
      :withdraw(village) => @withdraw(village, board.call_of(village))
      :publish(village) => {
        @ring(board.call_of(village))
        @publish(village)
      }
      :call(village, roster) => {
        @ring(roster)
        @save_counters(Counters { ..board.counters, call: roster.call })
        @save_call(village, roster)
      }
    }
  }
}

fn Desk.stamp(self, now: Moment) {
  claim never uses files except [io.File.write_at]

  @lock.write_at(0, "{now.micros()}\n")
}

// Ends the turn of a process that has made its change and is about to exit. The change stands even
// if the steps that follow from it fail, since whoever is waiting will take them later.
pub fn Desk.finish(take self) {
  _ = @settle() catch e {
    _ = take self
    Log.line("muster: that's done, but teams can't be assembled just now: {e}")
  }
}

// Tells the members to come to the desk, by adding a blank line to each one's card. It's done
// before the step that concerns them, so that a crash can't leave a step taken and its members
// untold. They can't look until this turn is over.
fn Desk.ring(self, roster: Roster) {
  claim before io.File.add(_, added) { added == "\n".bytes }

  for seat in roster.seats {
    path = @path(:cards, seat.name)
    card = io.open_to_write(path, create: false) catch io.Error { reason: :missing, .. } {
      continue
    }

    card.add("\n")
  }
}

// These removals aren't synced. After a power cut no card is locked, so they're simply made again.
fn Desk.discard(self, volunteers: [Name]) {
  for name in volunteers { io.remove(@path(:cards, name), durable: false) }
}

// The members are waiting again as soon as the call is gone, since their cards hold their places.
fn Desk.withdraw(self, village: Name, roster: Roster) {
  claim never uses files except [Desk.ring, io.remove]
  claim before io.remove(path, _) { is_file(path, :calls, village) }
  claim if succeeds { io.remove returned _ }

  @ring(roster)
  io.remove(@path(:calls, village), durable: false)
}

fn Desk.publish(self, village: Name) {
  claim before io.rename_new(from, to, durable) {
    is_file(from, :calls, village) and is_file(to, :teams, village) and durable
  }

  io.rename_new(@path(:calls, village), @path(:teams, village))
}

pub fn Desk.save_call(self, village: Name, roster: Roster) {
  claim before io.save(path, saved, _) {
    is_file(path, :calls, village)
      and last encode<Roster>(record) returned text
      and record == roster
      and saved == text.bytes
  }

  io.save(@path(:calls, village), encode(roster))
}

// Whoever last changed the drawer may have been killed before that reached the disk, so call this
// before telling anyone what's in it.
pub fn Desk.secure(self, drawer: Drawer) {
  claim if succeeds { io.sync returned _ }
  claim before io.sync(path) { last drawer_path(_, drawer) returned made and made == path }

  io.sync(drawer_path(@top, drawer))
}

// The drawer has been synced since the latest turn began.
pub spec fn is_secure(drawer: Drawer) -> Bool {
  after take_turn(_, _) returned _ { Desk.secure(drawer: drawer) returned _ }
}

// A volunteer is checked in for as long as their process keeps this.
pub type HeldCard { pub readonly path: Path, file: io.File }

// The card's size, which grows at each ring. It's none once the card has been taken away, even if
// a later check-in has put another in its place.
pub fn HeldCard.rings(self) -> Int? {
  found = try io.stat(@path)
  if found.is_same_file(@file.stat()) { found.size } else { none }
}

// Starts the volunteer's time to answer afresh. It needs neither a turn nor room on the disk. If it
// fails, the time runs from the ring, which is no reason to keep the volunteer from answering.
pub fn HeldCard.touch(self) {
  claim never uses files except [file_details.set_metadata]

  file_details.set_metadata(@file, modified: system.FileTime.of(Clock.now())) catch _ {}
}

pub fn HeldCard.release(self) { @file.unlock() }

pub fn Desk.add_card(self, name: Name, card: Card) -> HeldCard {
  claim before io.create_new(path, _) { is_file(path, :cards, name) }
  claim never uses io.open_to_write

  @save_counters(Counters { ..@read_counters(), place: card.place })
  path = @path(:cards, name)
  HeldCard { path, file: write_card(path, card) }
}

// Puts a corrected card in place of the one that's held, or fails and leaves that as it was. The
// new one is whole and locked before it gets the name, so the volunteer is checked in throughout.
// Like any card it isn't synced, since it can't outlast its process.
pub fn Desk.replace_card(self, name: Name, card: Card) -> HeldCard {
  claim if succeeds { io.rename returned _ }
  claim if fails { io.rename never returned _ }
  claim before io.rename(from, to, _) {
    is_draft(from) and is_file(to, :cards, name) and write_card(from, card) returned _
  }

  // Whoever last made a draft may have been killed.
  draft = draft_path(@top)
  io.remove(draft, durable: false)

  file = write_card(draft, card) catch e {
    // If it has filled the disk, it's in the way of everyone's turns.
    io.remove(draft, durable: false) catch _ {}
    fail e
  }

  path = @path(:cards, name)
  io.rename(draft, path, durable: false)
  HeldCard { path, file }
}

fn write_card(path: Path, card: Card) -> io.File {
  claim if succeeds { io.File.lock returned _ and io.File.add returned _ }
  claim before io.File.add(_, added) {
    last encode<Card>(record) returned text and record == card and added == text.bytes
  }

  file = io.create_new(path, none)
  file.lock(0s)
  file.add(encode(card))
  file
}

pub fn Desk.add_request(self, village: Name, request: Request) {
  claim before io.save(path, _, _) { is_counters(path) or is_in(path, :requests) }

  @save_counters(Counters { ..@read_counters(), request: request.number })
  @save_request(village, request)
}

pub fn Desk.save_request(self, village: Name, request: Request) {
  claim before io.save(path, saved, durable) {
    is_file(path, :requests, village)
      and last encode<Request>(record) returned text
      and record == request
      and saved == text.bytes
      and durable
  }

  io.save(@path(:requests, village), encode(request))
}

pub fn Desk.remove_request(self, village: Name) { io.remove(@path(:requests, village)) }

// A number is saved here before it's used, so a crash can skip one but can't repeat one.
fn Desk.save_counters(self, counters: Counters) {
  claim before io.save(path, _, _) { is_counters(path) }

  io.save(counters_path(@top), encode(counters))
}

fn Desk.read_counters(self) -> Counters {
  path = counters_path(@top)
  saved = io.read(path) catch io.Error { reason: :missing, .. } { return Counters {} }
  decode<Counters>(path, saved)
}

fn Desk.path(self, drawer: Drawer, name: Name) -> Path { file_path(@top, drawer, name) }

fn file_path(top: Path, drawer: Drawer, name: Name) -> Path {
  "{drawer_path(top, drawer)}/{name}{suffix}"
}

fn drawer_path(top: Path, drawer: Drawer) -> Path { "{top}/{drawer.name}" }

fn counters_path(top: Path) -> Path { "{top}/counters.json" }

// Only the process that has the turn writes a draft, so one name does for all.
fn draft_path(top: Path) -> Path { "{drawer_path(top, :cards)}/.draft" }

fn lock_path(top: Path) -> Path { "{top}/desk" }

// A proof can't read a path, so these go by how it was made.
pub spec fn is_in(path: Path, drawer: Drawer) -> Bool {
  last Desk.path(_, named, _) returned made and made == path and named == drawer
}

pub spec fn is_counters(path: Path) -> Bool { last counters_path returned made and made == path }

pub spec fn is_draft(path: Path) -> Bool { last draft_path returned made and made == path }

pub spec fn is_lock(path: Path) -> Bool { last lock_path returned made and made == path }

spec fn is_file(path: Path, drawer: Drawer, name: Name) -> Bool {
  any Desk.path(_, named, owner) returned made {
    made == path and named == drawer and owner == name
  }
}

// Leaves out the hidden files of saves and corrections that were cut short.
fn Desk.names_in(self, drawer: Drawer) -> List<Name> {
  io.list_names(drawer_path(@top, drawer))
    .filter_map(file => Name.of(try file.strip_suffix(suffix)))
}

fn Desk.read_drawer<T: Json + Owned>(self, drawer: Drawer) -> Map<Name, T> {
  var found = Map<Name, T>()
  for name in @names_in(drawer) {
    path = @path(drawer, name)
    found[name] = decode<T>(path, io.read(path))
  }

  found
}

fn encode<T: Json>(record: T) -> Text { json.pretty(json.encode(record)) + "\n" }

fn decode<T: Json + Owned>(path: Path, saved: [u8]) -> T {
  json.decode_saved<T>(saved) catch e { fail Trouble.damaged("{path.display()}", "{e}") }
}
