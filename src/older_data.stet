// Releases before follow-ups kept nothing about a call but its session. So the first start on their
// data reads every session, and notes what a sign-in or a notice would note today.
import server/rules
import ./exposure
import ./followups
import ./sessions { Session, SessionKey }
import ./state { State, database }

// Noting a session twice does no harm, so a start that's cut short just begins again.
pub fn catch_up() {
  var last: SessionKey? = none
  while not database.state().has_noted_sessions {
    last = database.change(rules.no_caller(), (state, tx) => {
      tx.allow_when_full()
      note_sessions(edit state, last, limit: 10_000)
    })
  }
}

// Notes the sessions that follow `last`, and returns the key to go on from.
fn note_sessions(edit state: State, last: SessionKey?, limit: Int) -> SessionKey? {
  var batch = state.sessions.all().limit(limit)
  if last is some(key) { batch = batch.after(key) }
  rows = batch.to_list()
  for (key, session) in rows { note_session(edit state, key, session) }
  if rows.is_empty() { state.has_noted_sessions = true }
  rows.last().map(row => copy row.0)
}

fn note_session(edit state: State, key: SessionKey, session: Session) {
  (number, opened_at, id) = key
  followups.note_call(edit state, number, session.outcome, opened_at)

  :unlocked(grant) = session.outcome else return
  if id < state.farmer(grant.account).pin_id { return }  // That PIN has been replaced.
  _ = state.links.update((number, grant.account), link => link.note_pin_used(opened_at))
  if exposure.exposed_by_any_notice(state, key, session) is some(account) {
    state.exposed.put(account, ())
  }
}
