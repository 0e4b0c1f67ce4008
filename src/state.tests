// These tests break each rule in `State.rules` on purpose. The routes never do, so nothing else
// would notice if a rule were weakened or removed.
import ./accounts

const phone: Number = 712_345_678
const wanjiku: Account = 10_000_000
const start = Moment.epoch()
const now = start + 24h

fn one_of_each() -> State {
  var state = State {}
  name = Private<accounts.Name>(accounts.owner(wanjiku), "Wanjiku")
  state.farmers.put(wanjiku, Farmer { name, pin_hash: [], pin_id: "1" })
  link = Link { id: "2", role: :owner, since: start, user_since: start, last_heard: start }
  state.links.put((phone, wanjiku), link)
  state.visits.put((phone, "3"), Visit { at: start, agent: "", account: wanjiku, finding: :linked })
  state.sessions.put((phone, start, "4"), Session { gateway: "", outcome: :anonymous })
  state.notices.put((phone, start), Notice { id: "5", reported_by: "", reported_at: start })
  state
}

// Returns the first rule that the edit breaks. Tests name it, since one rule can cover for another.
fn broken_rule(before: State, make_edit: fn(edit State)) -> Text? {
  var after = copy before, tx = saved_state.fake_tx("", now)
  make_edit(edit after)
  saved_state.run_rules(before, after, edit tx)
  tx.broken_rule.map(rule => "{rule.text()}")
}

fn is_allowed(make_edit: fn(edit State)) -> Bool { broken_rule(one_of_each(), make_edit) is none }

test "nothing is removed" {
  expect is_allowed(_ => {})
  expect not is_allowed(state => state.farmers.remove(wanjiku))
  expect not is_allowed(state => state.links.remove((phone, wanjiku)))
  expect not is_allowed(state => state.visits.remove((phone, "3")))
  expect not is_allowed(state => state.sessions.remove((phone, start, "4")))
  expect not is_allowed(state => state.notices.remove((phone, start)))
}

fn may_edit_link(make_edit: fn(edit Link)) -> Bool {
  is_allowed(state => { _ = state.links.update((phone, wanjiku), make_edit) })
}

test "a link is only replaced if it's kept as a past one" {
  expect not may_edit_link(link => { link.role = :borrower })
  expect may_edit_link(link => {
    link.past.push(link.as_past())
    link.role = :borrower
  })
}

test "an earlier user can't be moved past a notice with their old PIN" {
  expect not may_edit_link(link => { link.user_since = start + 1h })
  expect broken_by_link(one_of_each(), link => link.begin_again(now)) == needs_new_pin
}

const needs_new_pin = "an earlier user only returns with a new PIN"

fn broken_by_link(before: State, make_edit: fn(edit Link)) -> Text? {
  broken_rule(before, state => { _ = state.links.update((phone, wanjiku), make_edit) })
}

fn Link.begin_again(edit self, since: Moment) {
  @past.push(@as_past())
  @id = "8"
  @since = since
  @user_since = since
}

// Her PIN is newer than the notice.
fn with_new_pin() -> State {
  var state = one_of_each()
  _ = state.farmers.update(wanjiku, farmer => { farmer.pin_id = "6" })
  state
}

test "an earlier user with a new PIN returns only by a new link" {
  expect broken_by_link(with_new_pin(), link => link.begin_again(now)) is none
  expect broken_by_link(with_new_pin(), link => { link.user_since = start + 1h }) == needs_new_pin
}

test "a user's date can't move while a notice about them may still come" {
  var state = with_new_pin()
  state.notices.remove((phone, start))
  expect broken_by_link(state, link => link.begin_again(now)) == needs_new_pin

  // This one is about someone who had the number before her.
  state.notices.put((phone, start - 1ms), Notice { id: "0", reported_by: "", reported_at: start })
  expect broken_by_link(state, link => link.begin_again(now)) == needs_new_pin
}

test "a farmer's use isn't dated after their link, or in the future" {
  (since, user_since) = each((start, start + 1ms), (now + 1ms, start))
  link = Link { id: "8", role: :owner, since, user_since, last_heard: now }
  expect broken_rule(one_of_each(), state => state.links.put((phone + 1, wanjiku), link))
    == "a farmer's use is dated no later than their link"
}

fn add_records(edit state: State, count: Int) {
  record = Record { at: start, session_id: "4", text: "Planted maize" }
  for i in 0..count {
    state.records.put((wanjiku, "{i}"), Private(accounts.owner(wanjiku), record))
  }
}

test "a farmer has at most 10,000 records" {
  expect is_allowed(state => add_records(edit state, 10_000))
  expect not is_allowed(state => add_records(edit state, 10_001))
}
