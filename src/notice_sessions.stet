// The route by which staff list the sessions that a notice identifies.
import error
import json { Json }
import server/http { Request }
import server/store
import server/verbs { Verbs }
import ./accounts { Account }
import ./callers { Staff }
import ./exposure { exposed_account }
import ./pages { Page, Wanted }
import ./phones { Number }
import ./sessions { Access, Session, SessionKey }
import ./state { State, database }

pub fn add_routes(edit router: http.Router<Text>) { router.read("GET /notices/:id/sessions", list) }

pub fn sessions_since(
  state: State,
  number: Number,
  reassigned_at: Moment,
) -> store.Iter<SessionKey, Session, store.OnDisk> {
  // The walk gives each of its rows once. They're only the sessions asked for, and all of those.
  claim result.plan.is_exact and not result.plan.is_limited and not result.has_started
  claim every key: SessionKey {
    if result.plan.rows.get(key) is some(session) {
      key.0 == number
        and key.1 >= reassigned_at
        and identical(state.sessions.row(key), some(session))
    }
  }

  claim every opened_at: Moment, id: Text {
    if opened_at >= reassigned_at and state.sessions.row((number, opened_at, id)) is not none {
      result.plan.rows.get((number, opened_at, id)) is not none
    }
  }

  start: store.Prefix<SessionKey> = (number, reassigned_at)
  prove every key: SessionKey {
    if key.0 == number { start.follows(key) == (key.1 < reassigned_at) }
  } by {
    keys_go_by_time(number, reassigned_at, key)
  }

  state.sessions.all().under(number).from(start)
}

proof fn keys_go_by_time(number: Number, at: Moment, key: SessionKey) {
  claim if key.0 == number {
    start: store.Prefix<SessionKey> = (number, at)
    start.follows(key) == (key.1 < at)
  }
}

data SessionView {
  id: Text,
  opened_at: Moment,
  access: Access,
  before_notice: Bool,
  exposed_account: Account?,
}

SessionView is Json { writes_null = true }

fn list(_: Staff, request: Request, id: Str, wanted: Wanted) -> Page<SessionView> {
  database.read(request, state => page_of_sessions(state, id, wanted))
}

fn page_of_sessions(state: State, id: Str, wanted: Wanted) -> Page<SessionView> {
  // The search is for the number and the time of the notice with this id.
  claim before sessions_since(searched, of, since) {
    identical(searched, state) and state.notices.row((of, since))?.id == id
  }

  // Each item is one of the sessions that it found.
  claim if succeeds {
    any sessions_since(_, of, since) returned _ {
      every item in result.items {
        item.opened_at >= since
          and state.sessions.row((of, item.opened_at, item.id)) is some(saved)
          and item.access == saved.outcome.access()
          and item.exposed_account == exposed_account(saved, since)
      }
    }
  }

  ((number, reassigned_at), notice) = error.found(state.notices.find(it => it.id, id))
  found = sessions_since(state, number, reassigned_at)
  pages.reply(found.page(wanted.from, wanted.limit, (key, session) => {
    (_, opened_at, session_id) = key
    SessionView {
      id: session_id,
      opened_at,
      access: session.outcome.access(),
      before_notice: session_id < notice.id,  // Ids sort in the order that they were made.
      exposed_account: exposed_account(session, reassigned_at),
    }
  }))
}
