// A drill's folder, which is all that its processes share.
//
//   desk                   locked for the moment that it takes to read or change the rest
//   counters.json          the last place, request and call that were given out
//   requests/VILLAGE.json  what a village needs
import io
import json { Json }
import system
import ./board { Board }
import ./names { Name }
import ./records { Counters, Request }

const suffix = ".json"

table Drawer {
  requests
}

pub type Trouble = no_drill(folder: Text) | damaged(file: Text, reason: Text)

pub Trouble is Shown {
  fn text(self) -> LogLine {
    match self {
      :no_drill(folder) => "no drill has been opened in {folder}"
      :damaged(file, reason) => "{file} is damaged: {system.unquoted_line(reason)}"
    }
  }
}

// One process's turn at the drill. The others wait until it's dropped, so never print or wait for
// a person while holding one.
pub type Desk { top: Path, lock: io.File }

// Makes an empty drill, and leaves one that's there already as it is.
pub fn create(top: Path) {
  io.make_folders(top)
  for drawer in Drawer.all { io.make_folders("{top}/{drawer.name}") }

  // This comes last, since it's what makes the folder a drill.
  _ = io.open_to_write("{top}/desk")
}

pub fn take_turn(top: Path) -> Desk {
  lock = io.open_to_write("{top}/desk", create: false) catch io.Error { reason: :missing, .. } {
    fail Trouble.no_drill("{top.display()}")
  }

  lock.lock()
  Desk { top, lock }
}

// Reads the board between turns. It needs no permission to write.
pub fn inspect(top: Path) -> Board {
  lock = io.open("{top}/desk") catch io.Error { reason: :missing, .. } {
    fail Trouble.no_drill("{top.display()}")
  }

  lock.lock(shared: true)
  reading = Desk { top, lock }
  reading.load()
}

pub fn Desk.load(self) -> Board {
  Board { requests: @read_drawer<Request>(:requests), counters: @read_counters() }
}

pub fn Desk.add_request(self, village: Name, request: Request) {
  @save_counters(Counters { ..@read_counters(), request: request.number })
  io.save(@path(:requests, village), encode(request))
}

pub fn Desk.remove_request(self, village: Name) { io.remove(@path(:requests, village)) }

// A number is saved here before it's used, so a crash can skip one but can't repeat one.
fn Desk.save_counters(self, counters: Counters) {
  io.save("{@top}/counters.json", encode(counters))
}

fn Desk.read_counters(self) -> Counters {
  path: Path = "{@top}/counters.json"
  saved = io.read(path) catch io.Error { reason: :missing, .. } { return Counters {} }
  decode<Counters>(path, saved)
}

fn Desk.path(self, drawer: Drawer, name: Name) -> Path { "{@top}/{drawer.name}/{name}{suffix}" }

// Leaves out the hidden files of saves that were cut short.
fn Desk.names_in(self, drawer: Drawer) -> List<Name> {
  io.list_names("{@top}/{drawer.name}").filter_map(file => Name.of(try file.strip_suffix(suffix)))
}

fn Desk.read_drawer<T: Json + Owned>(self, drawer: Drawer) -> Map<Name, T> {
  var found = Map<Name, T>()
  for name in @names_in(drawer) {
    path = @path(drawer, name)
    found[name] = decode<T>(path, io.read(path))
  }

  found
}

fn encode<T: Json>(record: T) -> Text { json.pretty(json.encode(record)) + "\n" }

fn decode<T: Json + Owned>(path: Path, saved: [u8]) -> T {
  json.decode_saved<T>(saved) catch e { fail Trouble.damaged("{path.display()}", "{e}") }
}
