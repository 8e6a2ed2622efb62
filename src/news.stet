// Where a volunteer stands, and the words that they're told it in.
import ./board { Posting }
import ./names { Name }
import ./records { Roster, Skills }
import ./status

// A number alone doesn't tell calls apart, since it may come up again if the counters are lost.
pub data Call { number: Size, village: Name, made_at: Moment }

pub fn Call.new(village: Name, roster: Roster) -> Call {
  Call { number: roster.call, village, made_at: roster.called_at }
}

pub type Standing =
  | waiting
  | called(posting: Posting, answer_within: Duration)
  | assigned(Posting)
  | missed_call
  | left
  | left_unsure  // of whether a team was published first

pub fn Standing.call(self) -> Call? {
  match self {
    :called(posting, _) | :assigned(posting) => Call(posting.village, posting.roster)
    :waiting | :missed_call | :left | :left_unsure => none
  }
}

pub fn Standing.exit_code(self) -> u8? {
  match self {
    :assigned(_) => 0
    :missed_call | :left | :left_unsure => 3
    :waiting | :called(_, _) => none
  }
}

// The lines that tell a volunteer how their standing has changed.
pub fn of_change(before: Standing, now: Standing, place: Size) -> List<Text> {
  var lines = List<Text>()
  is_same_call = before.call() == now.call()
  if not is_same_call
      and before.call() is some(call)
      and now is not :missed_call | :left | :left_unsure {
    lines.push("Call {call.number} fell through. You still have place {place}.")
  }

  match now {
    :waiting => {}
    :called(Posting { village, roster, seat }, time) => {
      if not is_same_call {
        lines.push("Call {roster.call}: {village} needs you as {seat.role}.")
      }

      if seat.has_accepted {
        was_told = is_same_call and before is :called(earlier, _) and earlier.seat.has_accepted
        if not was_told {
          lines.push("You've accepted. Waiting for the rest of the team.")
        }
      } else if not is_same_call {
        lines.push("Type \"yes {roster.call}\" within {time} to accept, or \"no\" to check out.")
      }
    }
    :assigned(Posting { village, roster, seat }) =>
      lines.push("Go to {village} as {seat.role}. Your team: {status.members(roster)}.")
    :missed_call => lines.push("You didn't accept a call in time, so you're checked out.")
    :left => lines.push("You're checked out.")
    :left_unsure => lines.push(
      "You have left. The drill is busy, so run status to see whether you were already on a team."
    )
  }

  lines
}

pub fn checked_in(name: Name, place: Size) -> Text {
  "{name} is checked in at place {place}, and waiting for a team."
}

// The reply to a line that isn't understood, or a yes that doesn't count.
pub fn reminder(standing: Standing) -> Text {
  if standing.call() is some(call) {
    "Type \"yes {call.number}\" to accept, or \"no\" to check out."
  } else {
    "There's no call to answer yet. Type \"no\" to check out."
  }
}

pub fn corrected(skills: Skills, place: Size) -> Text {
  "Your skills are now {skills.join(", ")}. You still have place {place}."
}

pub const how_to_correct = `Type "skills" and all of your skills, as in: skills medic "first aid"`
pub const too_late_to_correct = "It's too late to change your skills."
