// What a drill's files hold. Each file is named after the volunteer or village that it's about.
import json { Json }
import time
import ./names { Name }

pub type Skills = List<Name> where it.size > 0, "needs at least one skill"

// One check-in. Its place is on no other card, and on no earlier call or team, so it also tells
// check-ins apart.
pub data Card { place: Size, skills: Skills }

// A village's need for a team. A role is a skill, and is listed once for each person.
pub data Request {
  number: Size,
  urgency: Size,
  roles: Skills,
  answer_within_ms: time.Milliseconds,
  holds_until: Moment? = none,
}

pub data Seat { role: Name, name: Name, place: Size, has_accepted: Bool }

// The people who were called for a village. The same file becomes the team when it's published.
pub data Roster { call: Size, called_at: Moment, seats: List<Seat> }

// The last number of each kind that was given out.
pub data Counters { place: Size = 0, request: Size = 0, call: Size = 0 }

pub Card is Json { is_saved = true }
pub Request is Json { is_saved = true }
pub Roster is Json { is_saved = true }
pub Counters is Json { is_saved = true }

// The time that's left of its hold, if one is running.
pub fn Request.hold_left(self, now: Moment) -> Duration? {
  until = try @holds_until
  if now < until { until - now } else { none }
}

// Villages are served from the lowest of these: the most urgent first, and then the earliest.
pub fn Request.serving_order(self) -> (Int, Size) { (-@urgency, @number) }

pub fn Roster.seat_of(self, name: Name) -> read Seat? {
  @seats.first_where(seat => seat.name == name)
}

// One person's acceptance is theirs alone, and changes nothing else about the call.
pub fn Roster.accepted_by(self, name: Name) -> Roster {
  claim result.seats.size == @seats.size and result.call == @call and result.called_at == @called_at
  claim every at, seat in @seats {
    result.seats[at] == Seat { ..seat, has_accepted: seat.has_accepted or seat.name == name }
  }

  seats = @seats.map(seat => Seat { ..seat, has_accepted: seat.has_accepted or seat.name == name })
  Roster { ..self, seats }
}
