// Plays random drills on the real program, and checks the rules after each event against a record
// of what each person really did.
import json
import server/scenarios { HostProcess, read_file, run_command, start_command, wait }
import ./main as program
import ./records { Roster }

type Person = ann | bob | cy | di | eve
type Village = amtali | kalapara | teknaf
type Skill = medic | boat | radio
type Few = List<Skill> where 1 <= it.size <= 3

type Event =
  | arrive(Person, Few)
  | accept(Person)
  | all_accept
  | decline(Person)
  | kill(Person)
  | need(Village, Few, is_urgent: Bool)
  | cancel(Village)

type Events = List<Event> where it.size <= 25

data Present { process: HostProcess, place: Int, skills: List<Skill>, said_yes_to: Int? = none }
data Need { roles: List<Skill>, is_urgent: Bool }

data Drill {
  present: Map<Person, Present> = Map(),
  arrivals: Int = 0,
  needs: Map<Village, Need> = Map(),  // in the order that they were made
  calls: Map<Village, Roster> = Map(),
  teams: Map<Village, Roster> = Map(),
}

fn spelled(skills: [Skill]) -> Text { skills.map(skill => skill.name).join(" ") }

fn people_in(roster: Roster) -> List<Person> {
  roster.seats.map(seat => Person.from_name(seat.name) else panic("a stranger was called"))
}

fn people_on(rosters: Map<Village, Roster>) -> List<Person> {
  rosters.values().flat_map(roster => people_in(roster))
}

fn read_rosters(drawer: Str) -> Map<Village, Roster> {
  Map.of_pairs(Village.all.filter_map(village => {
    saved = try read_file("drill/{drawer}/{village.name}.json")
    (village, json.try_decode<Roster>(saved) else panic("a roster can't be read"))
  }))
}

fn Drill.accept(edit self, person: Person) {
  roster = @calls.values().first_where(roster => people_in(roster).has(person)) else return
  edit member = @present.get(person) else panic("someone absent was called")
  member.said_yes_to = roster.call
  member.process.type_text("yes {roster.call}\n")
}

fn Drill.play(edit self, event: Event) {
  match event {
    :arrive(person, skills) => {
      process = start_command("drill check-in {person.name} {spelled(skills)}")
      if @present.has(person) or people_on(@teams).has(person) {
        expect process.wait_for_exit(1s) == 1
      } else {
        @arrivals += 1
        @present[person] = Present { process, place: @arrivals, skills }
      }
    }
    :accept(person) => @accept(person)
    :all_accept => for person in Person.all { @accept(person) }
    :decline(person) => if @present.swap_remove(person) is some(gone) {
      gone.process.type_text("no\n")
    }
    :kill(person) => if @present.swap_remove(person) is some(gone) { gone.process.signal(:kill) }
    :need(village, roles, is_urgent) => {
      urgency = if is_urgent { 5 } else { 1 }
      result = run_command("drill need {village.name} {spelled(roles)} --urgency {urgency}")
      is_new = not @needs.has(village) and not @teams.has(village)
      expect (result.exit_code == 0) == is_new
      if is_new { @needs[village] = Need { roles, is_urgent } }
    }
    :cancel(village) => {
      expect (run_command("drill cancel {village.name}").exit_code == 0) == @needs.has(village)
      @needs.retain((other, _) => other != village)
    }
  }

  wait(2s)
}

// Tries every way to give the roles to different people.
fn Drill.can_staff(self, roles: [Skill], people: [Person]) -> Bool {
  role = roles.first() else return true
  people.any(person => {
    @present.get(person) is some(one)
      and one.skills.has(role)
      and @can_staff(roles[1..], people.filter(other => other != person))
  })
}

// Returns whether everyone on the roster has said yes to it.
fn Drill.check_roster(self, village: Village, roster: Roster) -> Bool {
  need = @needs.get(village) else panic("the village didn't ask")
  expect roster.seats.map(seat => copy seat.role).join(" ") == spelled(need.roles)

  members = people_in(roster).map(person => copy @present.get(person) else panic("a member left"))
  for at, member in members {
    expect member.skills.has(need.roles[at]) and member.place == roster.seats[at].place
  }

  members.all(member => member.said_yes_to == roster.call)
}

fn Drill.check(edit self) {
  // With no process left, nobody can remove a failed call's file, and the status has to hide it.
  calls = if @present.is_empty() { Map<Village, Roster>() } else { read_rosters("calls") }
  shown = run_command("drill status").stdout
  expect shown.contains("Calls: none") == calls.is_empty()

  teams = read_rosters("teams")
  busy = people_on(calls) + people_on(teams)
  expect Set.of(busy).size == busy.size
  expect @teams.all((village, roster) => teams.get(village) == roster)

  for village, roster in teams {
    if @teams.has(village) { continue }
    expect @check_roster(village, roster)
    @needs.retain((other, _) => other != village)
    for person in people_in(roster) {
      expect @present.swap_remove(person)?.process.exit_code() == 0
    }
  }

  for village, roster in calls { expect not @check_roster(village, roster) }

  // Everyone else is still waiting, in the place that they got when they arrived.
  free = @present.keys().filter(person => not busy.has(person))
  for person, one in @present {
    expect one.process.exit_code() is none
    expect shown.contains(" {one.place}. {person.name}:") == free.has(person)
  }

  // No village is left waiting that the free people could staff, even with those who have just been
  // called for a village that comes after it.
  var available = free
  order = @needs.entry_list().sorted_by(entry => not entry.value.is_urgent)
  for entry in order.reversed() {
    if calls.get(entry.key) is some(roster) {
      if @calls.get(entry.key)?.call != roster.call { available += people_in(roster) }
    } else {
      expect not @can_staff(entry.value.roles, available)
    }
  }

  (@calls, @teams) = (calls, teams)
}

test "every rule holds throughout a random drill" (first: [Few; 3], roles: Few, events: Events)
    with scenarios {
  set_time_limit(300s)
  scenarios.run(program.main, autostart: false, () => {
    expect run_command("drill open").exit_code == 0
    var drill = Drill {}

    // A drill that begins with nobody in it seldom gets as far as a call.
    arrivals = List.filled_by(3, at => Event.arrive(Person.all[at], first[at]))
    for event in arrivals + [Event.need(:kalapara, roles, false)] + events {
      drill.play(event)
      drill.check()
    }
  })
}
