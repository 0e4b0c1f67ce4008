// The wrong PINs are keyed in at the end of the silence.
fn standing_after(role: Role, silence: Duration, wrong_pins: Size) -> Standing {
  start = Moment.epoch()
  var link = Link { id: "", role, since: start, user_since: start, last_heard: start }
  for _ in 0..wrong_pins { link.count_wrong_pin(start + silence) }
  link.standing(was_reassigned: false, now: start + silence)
}

test "each role goes quiet, and then lapses, on its own day" {
  (role, quiet, lapse) = each(
    (Role.owner, day * 90, day * 180),
    (Role.household, day * 60, day * 120),
    (Role.borrower, day * 15, day * 30),
  )

  expect standing_after(role, quiet - 1ms, wrong_pins: 4) == :holds
  expect standing_after(role, quiet - 1ms, wrong_pins: 5) == :paused
  expect standing_after(role, quiet, wrong_pins: 2) == :locked
  expect standing_after(role, lapse - 1ms, wrong_pins: 1) == :holds
  expect standing_after(role, lapse, wrong_pins: 0) == :silent
}

test "a clock that's set back neither ends a link nor adds tries" {
  expect standing_after(:borrower, -day * 400, wrong_pins: 4) == :holds
  expect standing_after(:borrower, -day * 400, wrong_pins: 5) == :paused
}

test "of several standings, the first in README.md's table wins" {
  start = Moment.epoch()
  now = start + day * 180
  var link = Link { id: "", role: :owner, since: start, user_since: start, last_heard: now }
  for _ in 0..5 { link.count_wrong_pin(now) }
  expect link.standing(false, now) == :paused
  link.quiet_wrong_pins = 2
  expect link.standing(false, now) == :locked
  link.last_heard = start
  expect link.standing(false, now) == :silent
  link.total_wrong_pins = 30
  expect link.standing(false, now) == :needs_new_pin
  link.ended_at = now
  expect link.standing(false, now) == :ended
  expect link.standing(true, now) == :reassigned
}
