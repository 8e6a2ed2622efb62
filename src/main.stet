// muster DRILL COMMAND
//
// Forms complete volunteer teams from whoever checks in. There's no server: the commands meet in
// the folder DRILL.
import cli
import io
import sockets
import ./board
import ./desk
import ./leaving
import ./names
import ./records { Skills }
import ./status
import ./villages
import ./volunteer

// These are the only ways to change a file, whichever command is running.
claim never uses files except [
  files.read,
  io.make_folders,
  io.save,
  io.remove,
  io.rename,
  io.rename_new,
  io.create_new,
  io.open_to_write,
  io.sync,
  io.File.lock,
  io.File.unlock,
  io.File.add,
  io.File.write_at,
  desk.HeldCard.touch,
]

// A team's file is never saved over, removed, opened for writing or moved away. A card is never
// saved over, and a call is removed only once it has failed.
claim before io.save(path, _, _) {
  desk.is_in(path, :requests) or desk.is_in(path, :calls) or desk.is_counters(path)
}

claim before io.remove(path, _) {
  desk.is_draft(path)
    or (last desk.Desk.load returned seen
      and last desk.Desk.path(_, drawer, name) returned made
      and made == path
      and match drawer {
        :teams => false
        :requests => not seen.teams.has(name)
        :calls => board.may_withdraw(seen, name)
        :cards => last Clock.now returned now and board.may_discard(seen, name, now)
      })
}

claim before io.create_new(path, _) { desk.is_in(path, :cards) or desk.is_draft(path) }
claim before io.open_to_write(path, _, _) { desk.is_in(path, :cards) or desk.is_lock(path) }
claim never uses io.rename_new except [desk.Desk.publish]

// A team is published only if the board that was just read allows it.
claim before desk.Desk.publish(_, village) {
  last desk.Desk.load returned seen and board.may_publish(seen, village)
}

// A call's file is saved only to make the call or to accept it, and those two functions' own claims
// say just what they may save.
claim never uses io.save except [
  desk.Desk.save_call,
  desk.Desk.save_request,
  desk.Desk.save_counters,
]

claim never uses desk.Desk.save_call except [desk.Desk.settle, volunteer.serve]
claim never uses records.Roster.accepted_by except [volunteer.Volunteer.use_turn]

// Once a village has asked, only its hold can change.
claim before desk.Desk.save_request(_, village, request) {
  last desk.Desk.load returned seen and board.may_save(seen, village, request)
}

// A process adds one card, as it checks in. After that a card only gains blank lines, unless it's
// corrected, and `unlock` is only called as its volunteer leaves.
claim before desk.Desk.add_card(_, name, card) {
  desk.Desk.add_card never called
    and last desk.Desk.load returned seen
    and board.may_check_in(seen, name, card)
}

claim never uses io.create_new except [desk.Desk.add_card, desk.Desk.replace_card]
claim never uses io.File.add except [desk.Desk.add_card, desk.Desk.replace_card, desk.Desk.ring]
claim never uses io.File.write_at except [desk.Desk.stamp]

claim never uses io.File.unlock except [leaving.leave, leaving.give_up_card_if_leaving]

// A card is replaced only to correct it, and those two functions' own claims say with what.
claim never uses io.rename except [desk.Desk.replace_card]
claim never uses desk.Desk.replace_card except [volunteer.serve]

// A card is removed only if its process has ended, or its volunteer missed a call.
claim before desk.Desk.discard(_, volunteers) {
  last desk.Desk.load returned seen
    and last Clock.now returned now
    and every name in volunteers { board.may_discard(seen, name, now) }
}

// Forms complete volunteer teams from whoever checks in.
data Muster { drill: cli.File, command: Command }

type Command =
  | open                                          // start a drill in the folder DRILL
  | need(village: Text, roles: Words, Need)       // ask for a team, with a skill for each member
  | cancel(village: Text)                         // take back a village's request
  | hold(village: Text, time: Time)               // keep people for a village for TIME from now
  | release(village: Text)                        // end a village's hold
  | check_in(name: Text, skills: Words, CheckIn)  // wait to be called for a team
  | status                                        // show the teams, and who is still waiting

data Need {
  urgency: Size = 0,         // a higher number is served first
  answer_within: Time = 2m,  // how long the people who are called have to accept
  hold: Time?,               // how long to keep the people that it needs from villages behind it
}

data CheckIn {
  yes: Bool,  // accept any call, without asking
}

type Words = List<Text> where it.size > 0
type Time = Duration where it >= 1s, "has to be at least 1s"

Muster is cli.Cli { drill as "DRILL", command as "COMMAND" }

CheckIn is cli.Cli { yes as "-y --yes" }

Need is cli.Cli {
  urgency as "--urgency N"
  answer_within as "--answer-within TIME"
  hold as "--hold TIME"
}

data NoSkills {}

NoSkills is Shown {
  fn text(self) -> LogLine { "give at least one skill or role, and not just commas" }
}

fn parse_skills(words: Words) -> Skills { Skills.of(names.parse_list(words)) else fail NoSkills {} }

fn run(top: Path, command: Command) -> u8 {
  match command {
    :open => desk.create(top)
    :need(village, roles, Need { urgency, answer_within, hold }) =>
      villages.ask(top, names.parse(village), parse_skills(roles), urgency, answer_within, hold)
    :cancel(village) => villages.cancel(top, names.parse(village))
    :hold(village, time) => villages.set_hold(top, names.parse(village), time)
    :release(village) => villages.set_hold(top, names.parse(village), none)
    :check_in(name, skills, options) =>
      return volunteer.serve(top, names.parse(name), parse_skills(skills), options.yes)
    :status => io.write_stdout(status.report(desk.inspect(top), Clock.now()))
  }

  0
}

fn run_and_report(muster: Muster) -> u8 {
  run(muster.drill.path(), muster.command) catch e {
    io.report(if e is names.BadName(_) | NoSkills(_) { 2 } else { 1 }, "muster: {e}")
  }
}

fn main() -> u8 {
  muster = cli.read<Muster>("muster") catch e { return cli.report(e) }

  // Ctrl-Z is ignored, since a process that was suspended during its turn would hold up the drill.
  (exit_code, received) = sockets.receive_signals([:tstp], _ => {
    sockets.until_signal([:int, :term, :hup], 10s, () => run_and_report(muster))
  })

  if exit_code != 0 and received is some(signal) { Signals.exit_with_signal(signal) }
  exit_code
}
