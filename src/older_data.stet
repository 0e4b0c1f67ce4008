// Releases before follow-ups kept nothing about a call but its session. So the first start on their
// data reads every session, and notes what a sign-in or a notice would note today.
import server/rules
import ./accounts { Account }
import ./exposure
import ./followups
import ./links { Link }
import ./phones { Number }
import ./sessions { Session, SessionKey }
import ./state { State, database }

// Noting a session twice does no harm, so a start that's cut short just begins again.
pub fn catch_up() {
  var last: SessionKey? = none
  while not database.state().has_noted_sessions {
    last = database.change(rules.no_caller(), (state, tx) => {
      tx.allow_when_full()
      note_sessions(edit state, last, limit: 10_000)
    })
  }
}

// Notes the sessions that follow `last`, and returns the key to go on from.
fn note_sessions(edit state: State, last: SessionKey?, limit: Int) -> SessionKey? {
  claim only_adds_notes(old state, state)

  var batch = state.sessions.all().limit(limit)
  if last is some(key) { batch = batch.after(key) }
  rows = batch.to_list()
  for (key, session) in rows { note_session(edit state, key, session) }
  if rows.is_empty() { state.has_noted_sessions = true }
  rows.last().map(row => copy row.0)
}

fn note_session(edit state: State, key: SessionKey, session: Session) {
  claim only_adds_notes(old state, state)

  (number, opened_at, id) = key
  followups.note_call(edit state, number, session.outcome, opened_at)

  :unlocked(grant) = session.outcome else return
  if id < state.farmer(grant.account).pin_id { return }  // That PIN has been replaced.

  var link = state.links.get((number, grant.account)) else panic("a link is never forgotten")
  link.note_unlock(opened_at)
  state.links.put((number, grant.account), link)
  if state.reassignment(number, link.user_since) is some(at) {
    exposure.mark_if_exposed(edit state, grant.account, link, at)
  }
}

// What the rules on the stored data need to know of a batch.
spec fn only_adds_notes(before: State, after: State) -> Bool {
  identical(after, State {
    ..before,
    links: after.links,
    exposed: after.exposed,
    closed_followups: after.closed_followups,
    has_noted_sessions: after.has_noted_sessions,
  })
    and after.keeps_exposures_of(before)
    and (after.knows_exposures() or not before.knows_exposures())
    and every key: (Number, Account) {
      is_same_but_for_notes(before.links.row(key), after.links.row(key))
    }
}

spec fn is_same_but_for_notes(old_link: Link?, new_link: Link?) -> Bool {
  (some(was), some(link)) = (old_link, new_link) else return old_link == new_link
  link == Link {
    ..was,
    last_unlocked_at: link.last_unlocked_at,
    was_called_when_silent: link.was_called_when_silent,
  }
    and if was.last_unlocked_at is some(earlier) {
      link.last_unlocked_at is some(at) and at >= earlier
    }
}
