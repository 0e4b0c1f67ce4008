// Which sessions a notice identifies, and whose records they may have shown to a stranger.
import error
import json { Json }
import server/http { Request }
import server/store
import server/verbs { Verbs }
import ./accounts { Account }
import ./callers { Staff }
import ./pages { Page, Wanted }
import ./phones { Number }
import ./sessions { Access, Session, SessionKey }
import ./state { State, database }

pub fn add_routes(edit router: http.Router<Text>) { router.read("GET /notices/:id/sessions", list) }

pub fn sessions_since(
  state: State,
  number: Number,
  reassigned_at: Moment,
) -> store.Iter<SessionKey, Session, store.OnDisk> {
  // The walk gives each of its rows once. They're only the sessions asked for, and all of those.
  claim result.plan.is_exact and not result.plan.is_limited and not result.has_started
  claim every key: SessionKey {
    if result.plan.rows.get(key) is some(session) {
      key.0 == number
        and key.1 >= reassigned_at
        and identical(state.sessions.row(key), some(session))
    }
  }

  claim every opened_at: Moment, id: Text {
    if opened_at >= reassigned_at and state.sessions.row((number, opened_at, id)) is not none {
      result.plan.rows.get((number, opened_at, id)) is not none
    }
  }

  start: store.Prefix<SessionKey> = (number, reassigned_at)
  prove every key: SessionKey {
    if key.0 == number { start.follows(key) == (key.1 < reassigned_at) }
  } by {
    keys_go_by_time(number, reassigned_at, key)
  }

  state.sessions.all().under(number).from(start)
}

proof fn keys_go_by_time(number: Number, at: Moment, key: SessionKey) {
  claim if key.0 == number {
    start: store.Prefix<SessionKey> = (number, at)
    start.follows(key) == (key.1 < at)
  }
}

// Returns the earlier user's account that a session unlocked, if it did.
pub fn exposed_account(session: Session, reassigned_at: Moment) -> Account? {
  :unlocked(grant) = session.outcome else return none
  if grant.user_since <= reassigned_at { grant.account } else { none }
}

data SessionView {
  id: Text,
  opened_at: Moment,
  access: Access,
  before_notice: Bool,
  exposed_account: Account?,
}

SessionView is Json { writes_null = true }

fn list(_: Staff, request: Request, id: Str, wanted: Wanted) -> Page<SessionView> {
  pages.reply(database.read(request, state => {
    ((number, reassigned_at), notice) = error.found(state.notices.find(it => it.id, id))
    sessions_since(state, number, reassigned_at).page(wanted.from, wanted.limit, (key, session) => {
      (_, opened_at, session_id) = key
      SessionView {
        id: session_id,
        opened_at,
        access: session.outcome.access(),
        before_notice: session_id < notice.id,  // Ids sort in the order that they were made.
        exposed_account: exposed_account(session, reassigned_at),
      }
    })
  }))
}
