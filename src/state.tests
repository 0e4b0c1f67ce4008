// These tests break each rule in `State.rules` on purpose. The routes never do, so nothing else
// would notice if a rule were weakened or removed.
import ./accounts

const phone: Number = 712_345_678
const wanjiku: Account = 10_000_000
const start = Moment.epoch()

fn one_of_each() -> State {
  var state = State {}
  name = Private<accounts.Name>(accounts.owner(wanjiku), "Wanjiku")
  state.farmers.put(wanjiku, Farmer { name, pin_hash: [], pin_id: "1" })
  link = Link { id: "2", role: :owner, since: start, user_since: start, last_heard: start }
  state.links.put((phone, wanjiku), link)
  state.visits.put((phone, "3"), Visit { at: start, agent: "", account: wanjiku, finding: :linked })
  state.sessions.put((phone, start, "4"), Session { gateway: "", outcome: :anonymous })
  state.notices.put((phone, start), Notice { id: "5", reported_by: "", reported_at: start })
  state
}

fn is_allowed(make_edit: fn(edit State)) -> Bool {
  before = one_of_each()
  var after = copy before, tx = saved_state.fake_tx("", start)
  make_edit(edit after)
  saved_state.run_rules(before, after, edit tx)
  tx.broken_rule is none
}

test "nothing is removed" {
  expect is_allowed(_ => {})
  expect not is_allowed(state => state.farmers.remove(wanjiku))
  expect not is_allowed(state => state.links.remove((phone, wanjiku)))
  expect not is_allowed(state => state.visits.remove((phone, "3")))
  expect not is_allowed(state => state.sessions.remove((phone, start, "4")))
  expect not is_allowed(state => state.notices.remove((phone, start)))
}

fn may_edit_link(make_edit: fn(edit Link)) -> Bool {
  is_allowed(state => { _ = state.links.update((phone, wanjiku), make_edit) })
}

test "a link is only replaced if it's kept as a past one" {
  expect not may_edit_link(link => { link.role = :borrower })
  expect may_edit_link(link => {
    link.past.push(link.as_past())
    link.role = :borrower
  })
}

test "an earlier user can't be moved past a notice with their old PIN" {
  expect not may_edit_link(link => { link.user_since = start + 1h })
}

fn add_records(edit state: State, count: Int) {
  record = Record { at: start, session_id: "4", text: "Planted maize" }
  for i in 0..count {
    state.records.put((wanjiku, "{i}"), Private(accounts.owner(wanjiku), record))
  }
}

test "a farmer has at most 10,000 records" {
  expect is_allowed(state => add_records(edit state, 10_000))
  expect not is_allowed(state => add_records(edit state, 10_001))
}
