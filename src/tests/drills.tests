// Plays random drills on the real program, and checks the rules after each event against a record
// of what each person really did.
import json
import server/scenarios { HostProcess, move_clock, read_file, run_command, start_command, wait }
import /src/choosing { Choice, Few, Skill, Waiting, spelled }
import /src/records { Roster }
import ./helpers { with_drill }

type Person = ann | bob | cy | di | eve
type Village = amtali | kalapara | teknaf

type Event =
  | arrive(Person, Few, accepts_any: Bool)
  | accept(Person)
  | all_accept
  | correct(Person, Few)
  | decline(Person)
  | kill(Person)
  | need(Village, Few, is_urgent: Bool, is_patient: Bool)
  | hold_out(Village, Few)  // holds for these, and a pilot who never comes
  | cancel(Village)
  | hold(Village, is_long: Bool)
  | release(Village)
  | hour_passes

type Events = List<Event> where it.size <= 25

data Present {
  process: HostProcess,
  place: Int,
  skills: List<Skill>,
  accepts_any: Bool,
  said_yes_to: Int? = none,
  minutes_since_asked: Int = 0,
}

data Need { roles: List<Skill>, urgency: Size, minutes_to_answer: Int, minutes_held: Int = 0 }

data Drill {
  present: Map<Person, Present> = Map(),
  arrivals: Int = 0,
  needs: Map<Village, Need> = Map(),  // in the order that they were made
  calls: Map<Village, Roster> = Map(),
  teams: Map<Village, Roster> = Map(),
  last_call: Int = 0,
}

fn Present.has_agreed(self, roster: Roster) -> Bool { @accepts_any or @said_yes_to == roster.call }

fn people_in(roster: Roster) -> List<Person> {
  roster.seats.map(seat => Person.from_name(seat.name) else panic("a stranger was called"))
}

fn people_on(rosters: Map<Village, Roster>) -> List<Person> {
  rosters.values().flat_map(roster => people_in(roster))
}

fn read_rosters(drawer: Str) -> Map<Village, Roster> {
  Map.of_pairs(Village.all.filter_map(village => {
    saved = try read_file("drill/{drawer}/{village.name}.json")
    (village, json.try_decode<Roster>(saved) else panic("a roster can't be read"))
  }))
}

fn Drill.accept(edit self, person: Person) {
  roster = @calls.values().first_where(roster => people_in(roster).has(person)) else return
  edit member = @present.get(person) else panic("someone absent was called")
  member.said_yes_to = roster.call
  member.process.type_text("yes {roster.call}\n")
}

// A check-in with --yes reads nothing.
fn Drill.correct(edit self, person: Person, skills: Few) {
  edit one = @present.get(person) else return
  one.process.type_text("skills {spelled(skills)}\n")
  if not one.accepts_any { (one.skills, one.minutes_since_asked) = (skills, 0) }
}

fn Drill.ask(edit self, village: Village, need: Need) {
  var options = "--urgency {need.urgency} --answer-within {need.minutes_to_answer}m"
  if need.minutes_held > 0 { options += " --hold {need.minutes_held}m" }
  result = run_command("drill need {village.name} {spelled(need.roles)} {options}")
  is_new = not @needs.has(village) and not @teams.has(village)
  expect (result.exit_code == 0) == is_new
  if is_new { @needs[village] = need }
}

fn Drill.set_hold(edit self, village: Village, command: Str, minutes: Int) {
  expect (run_command("drill {command}").exit_code == 0) == @needs.has(village)
  if edit @needs.get(village) is some(need) { need.minutes_held = minutes }
}

// Checks out those who have let a call's time run out, and returns their processes.
fn Drill.pass_hour(edit self) -> List<HostProcess> {
  for _, edit need in @needs { need.minutes_held -= 60 }
  for _, edit one in @present { one.minutes_since_asked += 60 }

  var late = List<HostProcess>()
  for village, roster in copy @calls {
    minutes_to_answer = @needs.get(village)?.minutes_to_answer else panic("the village didn't ask")
    for person in people_in(roster) {
      member = copy @present.get(person) else panic("someone absent was called")
      if not member.has_agreed(roster) and member.minutes_since_asked > minutes_to_answer {
        late.push(member.process)
        _ = @present.swap_remove(person)
      }
    }
  }

  late
}

fn Drill.play(edit self, event: Event) {
  match event {
    :arrive(person, skills, accepts_any) => {
      flag = if accepts_any { " --yes" } else { "" }
      process = start_command("drill check-in {person.name} {spelled(skills)}{flag}")
      if @present.has(person) or people_on(@teams).has(person) {
        expect process.wait_for_exit(1s) == 1
      } else {
        @arrivals += 1
        @present[person] = Present { process, place: @arrivals, skills, accepts_any }
      }
    }
    :accept(person) => @accept(person)
    :all_accept => for person in Person.all { @accept(person) }
    :correct(person, skills) => @correct(person, skills)
    :decline(person) => if @present.swap_remove(person) is some(gone) {
      if gone.accepts_any { gone.process.signal(:int) } else { gone.process.type_text("no\n") }
      expect gone.process.wait_for_exit(1s) == if gone.accepts_any { 130 } else { 3 }
    }
    :kill(person) => if @present.swap_remove(person) is some(gone) { gone.process.signal(:kill) }
    :need(village, roles, is_urgent, is_patient) => {
      urgency: Size = if is_urgent { 5 } else { 1 }
      @ask(village, Need { roles, urgency, minutes_to_answer: if is_patient { 90 } else { 30 } })
    }
    :hold_out(village, roles) => @ask(village, Need {
      roles: roles + [:pilot],
      urgency: 5,
      minutes_to_answer: 30,
      minutes_held: 90,
    })
    :hold(village, is_long) => {
      minutes = if is_long { 90 } else { 30 }
      @set_hold(village, "hold {village.name} {minutes}m", minutes)
    }
    :release(village) => @set_hold(village, "release {village.name}", 0)
    :cancel(village) => {
      expect (run_command("drill cancel {village.name}").exit_code == 0) == @needs.has(village)
      @needs.retain((other, _) => other != village)
    }
    :hour_passes => {
      // The clock jumps, so that calls which were made seconds apart run out together.
      move_clock(1h)
      for process in @pass_hour() { expect process.wait_for_exit(2s) == 3 }
    }
  }

  wait(2s)
}

// Tries every way to give the roles to different people.
fn Drill.can_staff(self, roles: [Skill], people: [Person]) -> Bool {
  role = roles.first() else return true
  people.any(person => {
    @present.get(person) is some(one)
      and one.skills.has(role)
      and @can_staff(roles[1..], people.filter(other => other != person))
  })
}

// Returns whether everyone on the roster has said yes to it.
fn Drill.check_roster(self, village: Village, roster: Roster) -> Bool {
  need = @needs.get(village) else panic("the village didn't ask")
  expect roster.seats.map(seat => copy seat.role).join(" ") == spelled(need.roles)

  members = people_in(roster).map(person => copy @present.get(person) else panic("a member left"))
  for at, member in members {
    expect member.skills.has(need.roles[at]) and member.place == roster.seats[at].place
    expect roster.seats[at].has_accepted == member.has_agreed(roster)
  }

  members.all(member => member.has_agreed(roster))
}

// A call lasts for as long as its request does, and its members with the skills for their roles.
// The people and villages that are left over get just the calls that the model makes. Under --yes,
// a new one may be a team already.
fn Drill.check_choices(edit self, rosters: [(Village, Roster)]) {
  var free = copy @present, needs = copy @needs
  for village, call in @calls {
    lasts = @needs.has(village) and call.seats.all(seat => @present.any((person, one) => {
      person.name == seat.name and one.skills.any(skill => skill.name == seat.role)
    }))

    expect rosters.any(((_, roster)) => roster.call == call.call) == lasts
    if lasts {
      free.retain((person, _) => not people_in(call).has(person))
      needs.retain((other, _) => other != village)
    }
  }

  expected = choosing.expected_calls(
    free.map((_, one) => Waiting { place: one.place, skills: one.skills }),
    needs.map((village, need) => choosing.Need {
      village: village.name,
      urgency: need.urgency,
      roles: need.roles,
      is_holding: need.minutes_held > 0,
    }),
  )

  var made = List<Choice>()
  for (village, roster) in rosters
      .filter(((_, roster)) => roster.call > @last_call)
      .sorted_by(((_, roster)) => roster.call) {
    made.push(Choice {
      village: village.name,
      places: roster.seats.map(seat => Int(seat.place)).sorted(),
    })

    for person in people_in(roster) {
      edit member = @present.get(person) else panic("someone absent was called")
      member.minutes_since_asked = 0
    }

    @last_call = roster.call
  }

  expect made == expected
}

fn Drill.check(edit self) {
  // With no process left, nobody can remove a failed call's file, and the status has to hide it.
  calls = if @present.is_empty() { Map<Village, Roster>() } else { read_rosters("calls") }
  shown = run_command("drill status").stdout
  expect shown.contains("Calls: none") == calls.is_empty()

  teams = read_rosters("teams")
  busy = people_on(calls) + people_on(teams)
  expect Set.of(busy).size == busy.size
  expect @teams.all((village, roster) => teams.get(village) == roster)
  @check_choices(
    calls.map((village, roster) => (village, copy roster))
      + teams.map((village, roster) => (village, copy roster))
  )

  for village, roster in teams {
    if @teams.has(village) { continue }
    expect @check_roster(village, roster)
    @needs.retain((other, _) => other != village)
    for at, person in people_in(roster) {
      member = @present.swap_remove(person) else panic("a member left")
      expect member.process.exit_code() == 0
      expect member.process.stdout().contains("Go to {village.name} as {roster.seats[at].role}.")
    }
  }

  for village, roster in calls { expect not @check_roster(village, roster) }

  // Everyone else is still waiting, in the place that they got when they arrived, and with the
  // skills that they last gave.
  free = @present.keys().filter(person => not busy.has(person))
  for person, one in @present {
    expect one.process.exit_code() is none
    expect shown.contains(" {one.place}. {person.name}:") == free.has(person)
    skills = Set.of(one.skills).keys().map(skill => skill.name).join(", ")
    if free.has(person) { expect shown.contains(" {person.name}: {skills}\n") }
  }

  // No village is left waiting that the free people could staff, even with those who have just been
  // called for a village that comes after it, unless one that's waiting ahead of it holds.
  var available = free
  order = @needs.entry_list().sorted_by(entry => -entry.value.urgency)
  for at, entry in reverse order {
    if calls.get(entry.key) is some(roster) {
      if @calls.get(entry.key)?.call != roster.call { available += people_in(roster) }
    } else if order[..at].all(ahead => calls.has(ahead.key) or ahead.value.minutes_held <= 0) {
      expect not @can_staff(entry.value.roles, available)
    }
  }

  (@calls, @teams) = (calls, teams)
}

fn play_all(events: [Event]) -> Drill {
  var drill = Drill {}
  for event in events {
    drill.play(event)
    drill.check()
  }

  drill
}

test "every rule holds throughout a random drill" (
  first: [(Few, Bool); 3],
  roles: Few,
  events: Events,
) with scenarios {
  set_time_limit(300s)
  with_drill(() => {
    // A drill that begins with nobody in it seldom gets as far as a call.
    arrivals = List.filled_by(3, at => Event.arrive(Person.all[at], first[at].0, first[at].1))
    _ = play_all(arrivals + [Event.need(:kalapara, roles, false, false)] + events)
  })
}

test "every rule holds throughout a random drill that begins with a hold" (
  first: [(Few, Bool); 3],
  held: Few,
  roles: Few,
  events: Events,
) with scenarios {
  set_time_limit(300s)
  with_drill(() => {
    needs: List<Event> = [:hold_out(:amtali, held), :need(:kalapara, roles, false, false)]
    arrivals = List.filled_by(3, at => Event.arrive(Person.all[at], first[at].0, first[at].1))
    _ = play_all(needs + arrivals + events)
  })
}

// A correction seldom meets a call or a hold in the drills above, so these have one at every step.
test "every rule holds throughout a random drill that's full of corrections" (
  first: [Few; 5],
  held: Few,
  roles: [Few; 2],
  steps: [(Person, Few, Event); 6],
) with scenarios {
  set_time_limit(300s)
  with_drill(() => {
    var events = List.filled_by(5, at => Event.arrive(Person.all[at], first[at], false))
    events.push(:need(:kalapara, roles[0], false, true))
    events.push(:hold_out(:amtali, held))
    events.push(:need(:teknaf, roles[1], false, false))
    for (person, skills, event) in steps { events += [Event.correct(person, skills), event] }
    _ = play_all(events)
  })
}

test "a correction starts only its own volunteer's time afresh" with scenarios {
  with_drill(() => {
    drill = play_all([
      :arrive(:ann, [:medic], false),
      :arrive(:bob, [:boat], false),
      :need(:amtali, [:medic, :boat], false, true),
      :hour_passes,
      :correct(:ann, [:medic, :radio]),
      :hour_passes,
    ])

    expect drill.present.keys() == [:ann]
  })
}

test "two calls run out at different times, and those who accepted go on to a team" with scenarios {
  with_drill(() => {
    drill = play_all([
      :arrive(:ann, [:medic], true),
      :arrive(:bob, [:boat], false),
      :arrive(:cy, [:medic, :boat], false),
      :arrive(:di, [:radio], false),
      :need(:amtali, [:medic, :boat], false, false),
      :need(:teknaf, [:boat, :radio], true, true),
      :accept(:cy),
      :hour_passes,
      :hour_passes,
      :accept(:cy),
    ])

    expect drill.present.is_empty() and people_on(drill.teams) == [:ann, :cy]
  })
}
