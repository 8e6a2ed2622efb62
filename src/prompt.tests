const near = Call { number: 1, village: "near", made_at: Moment.epoch() }
const far = Call { ..near, village: "far" }

fn yes_at(position: Size, may_be_early: Bool = false) -> Line {
  Line { answer: :accept(1), position, may_be_early }
}

// Near's call appears once two lines have been read.
fn showing_near() -> Prompt {
  var prompt = Prompt()
  prompt.change(near, lines_read: 2)
  prompt
}

test "only a script's yes may be read before its call appears" {
  expect showing_near().call_accepted_by(yes_at(2), open: near) == near
  expect showing_near().call_accepted_by(yes_at(1), open: near) is none
  expect showing_near().call_accepted_by(yes_at(1, may_be_early: true), open: near) == near
}

test "a yes doesn't count while the screen is behind" {
  yes = yes_at(2, may_be_early: each(true, false))
  expect showing_near().call_accepted_by(yes, open: each(some(far), none)) is none
  expect Prompt().call_accepted_by(yes, open: near) is none
}

test "a yes that's still to be heard doesn't pass to another call with the same number" {
  var prompt = showing_near()
  if each(true, false) { prompt.change(none, lines_read: 3) }
  prompt.change(far, lines_read: 3)

  may_be_early = each(true, false)
  expect prompt.call_accepted_by(yes_at(each(0..3), may_be_early), open: far) is none
  expect prompt.call_accepted_by(yes_at(3, may_be_early), open: far) == far
}
