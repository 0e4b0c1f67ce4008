// These tests break each rule in state_rules.stet on purpose. The routes never do, so nothing else
// would notice if a rule were weakened or removed.
import ./accounts { Name, PinSource }
import ./sessions { Grant, Outcome }

const phone: Number = 712_345_678
const other_phone: Number = 110_000_001
const wanjiku: Account = 10_000_000
const otieno: Account = 20_000_000
const start = Moment.epoch()
const now = start + 24h

fn farmer_owned_by(account: Account) -> Farmer {
  Farmer { name: Private<Name>(accounts.owner(account), "Wanjiku"), pin_hash: [], pin_id: "1" }
}

fn record_owned_by(account: Account, text: Str = "Planted maize") -> Private<Record> {
  Private(accounts.owner(account), Record { at: start, session_id: "4", text })
}

fn State.add_visit(edit self, id: Str, number: Number = phone) {
  @visits.put((number, id), Visit { at: start, agent: "", account: wanjiku, finding: :linked })
}

fn State.edit_farmer(edit self, make_edit: fn(edit Farmer)) {
  _ = @farmers.update(wanjiku, make_edit)
}

fn State.edit_link(edit self, make_edit: fn(edit Link)) {
  _ = @links.update((phone, wanjiku), make_edit)
}

fn State.edit_session(edit self, make_edit: fn(edit Session)) {
  _ = @sessions.update((phone, start, "4"), make_edit)
}

// The notice has cut Wanjiku off.
fn one_of_each() -> State {
  var state = State {}
  state.farmers.put(wanjiku, farmer_owned_by(wanjiku))
  link = Link { id: "2", role: :owner, since: start, user_since: start, last_heard: start }
  state.links.put((phone, wanjiku), link)
  state.add_visit("3")
  state.sessions.put((phone, start, "4"), Session { gateway: "", outcome: :anonymous })
  state.records.put((wanjiku, "first"), record_owned_by(wanjiku))
  state.notices.put((phone, start), Notice { id: "5", reported_by: "", reported_at: start })
  state
}

fn with_no_notice() -> State {
  var state = one_of_each()
  state.notices.remove((phone, start))
  state
}

// Her PIN is newer than the notice.
fn with_new_pin() -> State {
  var state = one_of_each()
  state.edit_farmer(farmer => { farmer.pin_id = "6" })
  state
}

fn with_own_pin() -> State {
  var state = with_no_notice()
  state.edit_farmer(farmer => { farmer.pin_source = :call })
  state
}

// Returns the first rule that the edit breaks. Tests name it, since one rule can cover for another.
fn broken_rule(before: State, make_edit: fn(edit State)) -> Text? {
  var after = copy before, tx = saved_state.fake_tx("", now)
  make_edit(edit after)
  saved_state.run_rules(before, after, edit tx)
  tx.broken_rule.map(rule => "{rule.text()}")
}

fn broken_by(make_edit: fn(edit State)) -> Text? { broken_rule(one_of_each(), make_edit) }

// Edits Wanjiku's link during a visit.
fn broken_by_link(before: State, make_edit: fn(edit Link)) -> Text? {
  broken_rule(before, state => {
    state.edit_link(make_edit)
    state.add_visit("9")
  })
}

fn Link.begin_again(edit self, since: Moment) {
  @past.push(@as_past())
  @id = "8"
  @since = since
  @user_since = since
  @ended_at = none
}

const only_closed = "a session only changes by being closed"
const needs_new_pin = "an earlier user only returns with a new PIN"

test "nothing is removed" {
  expect broken_by(_ => {}) is none
  expect broken_by(state => state.farmers.remove(wanjiku)) == "an account is never removed"
  expect broken_by(state => state.links.remove((phone, wanjiku))) == "a link is never forgotten"
  expect broken_by(state => state.visits.remove((phone, "3"))) == "a visit is never forgotten"
  expect broken_by(state => state.sessions.remove((phone, start, "4"))) == only_closed
  expect broken_by(state => state.notices.remove((phone, start))) == "a notice is never forgotten"
  expect broken_by(state => state.records.remove((wanjiku, "first")))
    == "a record is never forgotten"
}

test "a link is only replaced if it's kept as a past one, and with a later id" {
  needs_later_id = "a new link has a later id"
  expect broken_by_link(one_of_each(), link => { link.role = :borrower })
    == "a link is never forgotten"
  for (id, broken) in [("8", none), ("2", some(needs_later_id)), ("1", some(needs_later_id))] {
    expect broken == broken_by_link(one_of_each(), link => {
      link.past.push(link.as_past())
      link.role = :borrower
      link.id = id
    })
  }
}

test "a link's end is neither cleared nor moved" {
  var ended = with_no_notice()
  ended.edit_link(link => { link.ended_at = start })
  for end in [none, some(now)] {
    expect broken_by_link(ended, link => { link.ended_at = end })
      == "a link that has ended stays ended"
  }

  expect broken_by_link(ended, link => link.begin_again(start)) is none
}

test "a lock, a pause or a silence is only lifted by a visit" {
  (wrong_pins, paused_at, last_heard) = each<(Size, Moment?, Moment)>(
    (5, none, start),
    (5, some(now), start),
    (0, none, now - 24h * 180),
  )

  var stopped = with_no_notice()
  stopped.edit_link(link => { link = Link { ..link, wrong_pins, paused_at, last_heard } })
  expect broken_rule(stopped, state => state.edit_link(link => link.confirm(now)))
    == "only a visit lifts a lock, a pause or a silence"
  expect broken_by_link(stopped, link => link.confirm(now)) is none
}

test "a pause keeps its end, and a lock doesn't become a pause" {
  paused_at = each<Moment?>(some(now - 1h), some(now - 3h), none)
  var stopped = with_no_notice()
  stopped.edit_link(link => { link = Link { ..link, wrong_pins: 5, paused_at } })
  expect broken_rule(stopped, state => state.edit_link(link => { link.paused_at = now - 2h }))
    == "only a visit changes a pause"
}

fn State.pause_link(edit self) {
  @edit_link(link => { link = Link { ..link, wrong_pins: 5, paused_at: now } })
}

test "a pause has to list a farmer whose PIN was chosen in a call" {
  unheard = "a pause lists a farmer whose PIN was chosen in a call"
  expect broken_rule(with_no_notice(), state => state.pause_link()) is none
  expect broken_rule(with_own_pin(), state => state.pause_link()) == unheard

  var listed = with_own_pin()
  listed.pin_changed.put(wanjiku, ())
  expect broken_rule(listed, state => state.pause_link()) is none
  listed.closed_followups.put(wanjiku, ())
  expect broken_rule(listed, state => state.pause_link()) == unheard
}

fn State.replace_pin(edit self, account: Account, source: PinSource) {
  _ = @farmers.update(account, farmer => {
    farmer.set_pin([7], "6")
    farmer.pin_source = source
  })
}

test "pin_changed only ends with that farmer's new PIN from an agent" {
  var listed = with_own_pin()
  listed.pin_changed.put(wanjiku, ())
  listed.farmers.put(otieno, farmer_owned_by(otieno))
  ends = some("only an agent's new PIN ends pin_changed")
  (account, source, broken) = each<(Account, PinSource, Text?)>(
    (wanjiku, :agent, none),
    (wanjiku, :call, ends),
    (otieno, :agent, ends),
  )

  expect broken == broken_rule(listed, state => {
    state.replace_pin(account, source)
    state.pin_changed.remove(wanjiku)
  })
}

test "wrong PINs and silence are only forgotten at a visit, or at that farmer's own sign-in" {
  restarts = "only the right PIN or a visit starts a link's counts again"
  var guessed = with_no_notice()
  guessed.edit_link(link => { link = Link { ..link, wrong_pins: 4, quiet_wrong_pins: 1 } })
  expect broken_rule(guessed, state => state.edit_link(it => { it.quiet_wrong_pins = 0 }))
    == restarts
  expect broken_rule(guessed, state => state.edit_link(it => { it.wrong_pins = 3 })) == restarts
  expect broken_rule(guessed, state => state.edit_link(it => { it.last_heard = now })) == restarts
  expect broken_by_link(guessed, link => link.confirm(now)) is none

  grant = Grant { account: wanjiku, link_id: "2", user_since: start }
  (number, outcome, broken) = each<(Number, Outcome, Text?)>(
    (phone, Outcome.unlocked(grant), none),
    (phone, Outcome.wrong_pin(wanjiku), some(restarts)),
    (phone, Outcome.unlocked(Grant { ..grant, account: otieno }), some(restarts)),
    (other_phone, Outcome.unlocked(grant), some(restarts)),
  )

  expect broken == broken_rule(guessed, state => {
    state.edit_link(link => link.confirm(now))
    state.edit_link(link => link.note_unlock(now))
    state.sessions.put((number, now, "9"), Session { gateway: "", outcome })
  })
}

test "an earlier user can't be moved past a notice with their old PIN" {
  expect broken_by_link(one_of_each(), link => { link.user_since = start + 1h }) == needs_new_pin
  expect broken_by_link(one_of_each(), link => link.begin_again(now)) == needs_new_pin
}

test "an earlier user with a new PIN returns only by a new link" {
  expect broken_by_link(with_new_pin(), link => link.begin_again(now)) is none
  expect broken_by_link(with_new_pin(), link => { link.user_since = start + 1h }) == needs_new_pin
}

test "a user's date can't move while a notice about them may still come" {
  var state = with_new_pin()
  state.notices.remove((phone, start))
  expect broken_by_link(state, link => link.begin_again(now)) == needs_new_pin

  // This one is about someone who had the number before her.
  state.notices.put((phone, start - 1ms), Notice { id: "0", reported_by: "", reported_at: start })
  expect broken_by_link(state, link => link.begin_again(now)) == needs_new_pin
}

test "a farmer's use isn't dated after their link, or in the future" {
  (since, user_since) = each((start, start + 1ms), (now + 1ms, start))
  link = Link { id: "8", role: :owner, since, user_since, last_heard: now }
  expect "a farmer's use is dated no later than their link" == broken_by(state => {
    state.links.put((phone + 1, wanjiku), link)
    state.add_visit("9", phone + 1)
  })
}

fn Farmer.set_pin(edit self, pin_hash: List<u8>, pin_id: Str) {
  if pin_hash != @pin_hash { @past_pins.push(@pin_hash) }
  @pin_hash = pin_hash
  @pin_id = pin_id
}

fn broken_by_pin(pin_hash: List<u8>, pin_id: Str) -> Text? {
  broken_by(state => state.edit_farmer(farmer => farmer.set_pin(pin_hash, pin_id)))
}

test "a PIN and its id change together" {
  needs_later_id = "a new PIN has a later id"
  expect broken_by_pin([7], "6") is none
  expect broken_by_pin([], "6") == "only a new PIN gets a new id"
  expect broken_by_pin([7], "1") == needs_later_id
  expect broken_by_pin([7], "0") == needs_later_id
}

test "a PIN that was chosen in a call doesn't become an agent's" {
  expect broken_rule(with_own_pin(), state => state.edit_farmer(it => { it.pin_source = :agent }))
    == "a PIN's source never changes"
}

test "a total of wrong PINs only falls with that farmer's new PIN" {
  lowered = "only a new PIN lowers a total of wrong PINs"
  var guessed = with_no_notice()
  guessed.edit_link(link => { link.total_wrong_pins = 30 })
  guessed.farmers.put(otieno, farmer_owned_by(otieno))
  expect broken_by_link(guessed, link => { link.total_wrong_pins = 29 }) == lowered

  (account, broken) = each<(Account, Text?)>((wanjiku, none), (otieno, some(lowered)))
  expect broken == broken_rule(guessed, state => {
    _ = state.farmers.update(account, farmer => farmer.set_pin([7], "6"))
    state.edit_link(link => { link.total_wrong_pins = 0 })
  })
}

test "a PIN that was replaced is neither set again nor forgotten" {
  comes_back = "a PIN that was replaced never comes back"
  var changed = one_of_each()
  changed.edit_farmer(farmer => farmer.set_pin([7], "6"))
  expect broken_rule(changed, state => state.edit_farmer(it => it.set_pin([8], "7"))) is none
  expect broken_rule(changed, state => state.edit_farmer(it => it.set_pin([], "7"))) == comes_back
  expect broken_rule(changed, state => state.edit_farmer(it => it.past_pins.clear())) == comes_back
  expect comes_back == broken_rule(changed, state => state.edit_farmer(farmer => {
    farmer = Farmer { ..farmer, pin_hash: [8], pin_id: "7" }
  }))
}

test "a session can be closed, but not reopened or given to another gateway or outcome" {
  expect broken_by(state => state.edit_session(it => { it.is_closed = true })) is none
  expect broken_by(state => state.edit_session(it => { it.gateway = "voice" })) == only_closed
  expect broken_by(state => state.edit_session(it => { it.outcome = :not_linked })) == only_closed

  var closed = one_of_each()
  closed.edit_session(it => { it.is_closed = true })
  expect broken_rule(closed, state => state.edit_session(it => { it.is_closed = false }))
    == only_closed
}

fn broken_by_session(before: State, at: Moment, grant: Grant, number: Number = phone) -> Text? {
  session = Session { gateway: "", outcome: :unlocked(grant) }
  broken_rule(before, state => {
    state.sessions.put((number, at, "9"), session)
    state.edit_link(link => link.note_unlock(at))
  })
}

test "a session is dated when it's opened, and only unlocks by its own number's link" {
  untrue = "a new session has the time, and a link that holds"
  grant = Grant { account: wanjiku, link_id: "2", user_since: start }
  expect broken_by_session(with_no_notice(), now, grant) is none
  expect broken_by_session(with_no_notice(), now - 1ms, grant) == untrue
  expect broken_by_session(with_no_notice(), now, grant, phone + 1) == untrue
  expect broken_by_session(with_no_notice(), now, Grant { ..grant, link_id: "8" }) == untrue
  expect broken_by_session(with_no_notice(), now, Grant { ..grant, user_since: now }) == untrue
  expect broken_by_session(one_of_each(), now, grant) == untrue

  var exposed = with_no_notice()
  exposed.exposed.put(wanjiku, ())
  expect broken_by_session(exposed, now, grant) == untrue
}

test "an exposure only ends with that farmer's new PIN from an agent" {
  var exposed = one_of_each()
  exposed.exposed.put(wanjiku, ())
  exposed.farmers.put(otieno, farmer_owned_by(otieno))
  ends = some("only an agent's new PIN ends an exposure")
  (account, source, broken) = each<(Account, PinSource, Text?)>(
    (wanjiku, :agent, none),
    (wanjiku, :call, ends),
    (otieno, :agent, ends),
  )

  expect broken == broken_rule(exposed, state => {
    state.replace_pin(account, source)
    state.exposed.remove(wanjiku)
  })
}

test "an unlock is noted at each sign-in, and kept until an agent sets a new PIN" {
  forgotten = "a link keeps its last unlock until an agent sets a PIN"
  var unlocked = with_no_notice()
  unlocked.edit_link(link => link.note_unlock(now - 1ms))
  outcome = Outcome.unlocked(Grant { account: wanjiku, link_id: "2", user_since: start })
  expect forgotten == broken_rule(unlocked, state => {
    state.sessions.put((phone, now, "9"), Session { gateway: "", outcome })
  })

  for at in [none, some(now - 2ms)] {
    expect broken_by_link(unlocked, link => { link.last_unlocked_at = at }) == forgotten
  }

  (source, broken) = each<(PinSource, Text?)>((:agent, none), (:call, some(forgotten)))
  expect broken == broken_rule(unlocked, state => {
    state.replace_pin(wanjiku, source)
    state.edit_link(link => { link.last_unlocked_at = none })
  })
}

test "a record isn't rewritten, and neither it nor a name is filed under another account" {
  expect broken_by(state => state.records.put((wanjiku, "first"), record_owned_by(wanjiku, "Sold")))
    == "a record is never forgotten"

  misfiled = "a name or a record belongs to its account"
  expect broken_by(state => state.records.put((otieno, "1"), record_owned_by(wanjiku))) == misfiled
  expect broken_by(state => state.farmers.put(otieno, farmer_owned_by(wanjiku))) == misfiled
  expect broken_by(state => state.farmers.put(wanjiku, farmer_owned_by(otieno))) == misfiled
  expect broken_by(state => state.farmers.put(otieno, farmer_owned_by(otieno))) is none
}

// She has one already.
fn add_records_up_to(edit state: State, count: Int) {
  for i in 1..count {
    state.records.put((wanjiku, "{i}"), record_owned_by(wanjiku))
  }
}

test "a farmer has at most 10,000 records" {
  expect broken_by(state => add_records_up_to(edit state, 10_000)) is none
  expect broken_by(state => add_records_up_to(edit state, 10_001))
    == "This account has too many records."
}
