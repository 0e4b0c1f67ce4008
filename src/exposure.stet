// Which sessions a notice identifies, and whose records they may have shown to a stranger.
import error
import json { Json }
import server/http { Request }
import server/saved_state { Tx }
import server/store
import server/verbs { Verbs }
import ./accounts { Account }
import ./callers { Staff }
import ./notices
import ./pages { Page, Wanted }
import ./phones { Number }
import ./sessions { Access, Session, SessionKey }
import ./sign_in { Attempt }
import ./state { Notice, State, database }

pub fn add_routes(edit router: http.Router<Text>) { router.read("GET /notices/:id/sessions", list) }

pub fn sessions_since(
  state: State,
  number: Number,
  reassigned_at: Moment,
) -> store.Iter<SessionKey, Session, store.OnDisk> {
  // The walk gives each of its rows once. They're only the sessions asked for, and all of those.
  claim result.plan.is_exact and not result.plan.is_limited and not result.has_started
  claim every key: SessionKey {
    if result.plan.rows.get(key) is some(session) {
      key.0 == number
        and key.1 >= reassigned_at
        and identical(state.sessions.row(key), some(session))
    }
  }

  claim every opened_at: Moment, id: Text {
    if opened_at >= reassigned_at and state.sessions.row((number, opened_at, id)) is not none {
      result.plan.rows.get((number, opened_at, id)) is not none
    }
  }

  start: store.Prefix<SessionKey> = (number, reassigned_at)
  prove every key: SessionKey {
    if key.0 == number { start.follows(key) == (key.1 < reassigned_at) }
  } by {
    keys_go_by_time(number, reassigned_at, key)
  }

  state.sessions.all().under(number).from(start)
}

proof fn keys_go_by_time(number: Number, at: Moment, key: SessionKey) {
  claim if key.0 == number {
    start: store.Prefix<SessionKey> = (number, at)
    start.follows(key) == (key.1 < at)
  }
}

// Returns the earlier user's account that a session unlocked, if it did.
pub fn exposed_account(session: Session, reassigned_at: Moment) -> Account? {
  claim match session.outcome {
    :unlocked(opened) if opened.user_since <= reassigned_at => result == opened.account
    else => result is none
  }

  :unlocked(grant) = session.outcome else return none
  if grant.user_since <= reassigned_at { grant.account } else { none }
}

// Returns the account that any notice lists this session as having exposed.
pub fn exposed_by_any_notice(state: State, key: SessionKey, session: Session) -> Account? {
  claim every at: Moment {
    if state.notices.row((key.0, at)) is not none and key.1 >= at {
      exposed_account(session, at) is none or result == exposed_account(session, at)
    }
  }

  claim result is none or any at: Moment {
    state.notices.row((key.0, at)) is not none
      and key.1 >= at
      and result == exposed_account(session, at)
  }

  (number, opened_at, _) = key
  :unlocked(grant) = session.outcome else return none
  reassigned_at = try state.reassignment(number, grant.user_since)
  if opened_at >= reassigned_at { grant.account } else { none }
}

// A late notice flags just the sign-ins that it would have refused, had it come in time. Nothing
// calls this proof.
pub fn late_notice_flags_what_it_would_have_refused(
  edit state: State,
  number: Number,
  attempt: Attempt,
  now: Moment,
  reassigned_at: Moment,
  notice: Notice,
) -> Bool fails nothing {
  claim result

  var warned = copy state

  // allow(lost-edit): `warned` is only there to be compared with
  warned.notices.put((number, reassigned_at), notice)

  // allow(lost-edit): as above
  had_it_come = sign_in.try_pin(edit warned, number, attempt, now)
  outcome = sign_in.try_pin(edit state, number, attempt, now)
  was_wrongly_let_in = outcome is :unlocked(_) and had_it_come is not :unlocked(_)
  flagged = exposed_account(Session { gateway: "", outcome }, reassigned_at)
  if was_wrongly_let_in { flagged == attempt.account } else { flagged is none }
}

// A PIN that a notice lists as having exposed an account then opens nothing, from any number.
// Nothing calls this proof.
pub fn exposed_pin_works_nowhere(
  edit state: State,
  edit tx: Tx,
  number: Number,
  attempt: Attempt,
  opened_at: Moment,
  reassigned_at: Moment,
  other_number: Number,
  later: Moment,
) -> Bool {
  claim if succeeds { result }

  outcome = sign_in.try_pin(edit state, number, attempt, opened_at)
  _ = notices.save(edit state, edit tx, number, reassigned_at)
  is_listed = opened_at >= reassigned_at
    and exposed_account(Session { gateway: "", outcome }, reassigned_at) is not none
  not is_listed or sign_in.try_pin(edit state, other_number, attempt, later) is not :unlocked(_)
}

data SessionView {
  id: Text,
  opened_at: Moment,
  access: Access,
  before_notice: Bool,
  exposed_account: Account?,
}

SessionView is Json { writes_null = true }

fn list(_: Staff, request: Request, id: Str, wanted: Wanted) -> Page<SessionView> {
  database.read(request, state => page_of_sessions(state, id, wanted))
}

fn page_of_sessions(state: State, id: Str, wanted: Wanted) -> Page<SessionView> {
  // The search is for the number and the time of the notice with this id.
  claim before sessions_since(searched, of, since) {
    identical(searched, state) and state.notices.row((of, since))?.id == id
  }

  // Each item is one of the sessions that it found.
  claim if succeeds {
    any sessions_since(_, of, since) returned _ {
      every item in result.items {
        item.opened_at >= since
          and state.sessions.row((of, item.opened_at, item.id)) is some(saved)
          and item.access == saved.outcome.access()
          and item.exposed_account == exposed_account(saved, since)
      }
    }
  }

  ((number, reassigned_at), notice) = error.found(state.notices.find(it => it.id, id))
  found = sessions_since(state, number, reassigned_at)
  pages.reply(found.page(wanted.from, wanted.limit, (key, session) => {
    (_, opened_at, session_id) = key
    SessionView {
      id: session_id,
      opened_at,
      access: session.outcome.access(),
      before_notice: session_id < notice.id,  // Ids sort in the order that they were made.
      exposed_account: exposed_account(session, reassigned_at),
    }
  }))
}
