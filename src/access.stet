// The only way from a session to a farmer's name and records.
import error
import server/private_rows { Private, Reader }
import ./accounts { Account, Farmer, Name }
import ./callers { Gateway, Staff }
import ./sessions { Session, SessionKey }
import ./state { State }

// Another gateway's session gets 404, as if it didn't exist.
pub fn find_session(state: State, gateway: Gateway, id: Str) -> (SessionKey, Session) {
  claim if succeeds {
    (found_key, found) = result
    found_key.2 == id
      and found.gateway == gateway.caller.id
      and state.sessions.row(found_key) == found
  }

  (key, session) = error.found(state.sessions.find(it => it.id, id))

  // A proof doesn't know what's in an index on disk.
  if key.2 != id { panic("sessions are indexed by their own ids") }
  if session.gateway != gateway.caller.id { fail error.not_found() }
  (key, session)
}

// Returns the account that a session may use now, if any. The link is looked at again on each use,
// so whatever stops it from holding also shuts out the calls that are under way.
pub fn open_account(state: State, key: SessionKey, session: Session, now: Moment) -> Account? {
  claim if result is some(account) {
    session.outcome is :unlocked(grant)
      and grant.account == account
      and session.is_live(key.1, now)
      and state.links.row((key.0, account)) is some(link)
      and link.id == grant.link_id
      and state.standing(key.0, account, link, now) is :holds
  }

  // A new PIN shuts the sessions that were opened before it.
  claim if result is some(account) {
    state.farmers.row(account) is some(farmer) and key.2 >= farmer.pin_id
  }

  // So does a notice that exposes the PIN, whichever number it's about.
  claim if result is some(account) { state.exposed.row(account) is none }

  // Nothing else shuts a session.
  claim if session.outcome is :unlocked(grant)
      and session.is_live(key.1, now)
      and state.links.row((key.0, grant.account)) is some(link)
      and link.id == grant.link_id
      and state.standing(key.0, grant.account, link, now) is :holds
      and state.farmers.row(grant.account) is some(farmer)
      and key.2 >= farmer.pin_id {
    result == grant.account
  }

  // Whatever the rules on standing become, a number's earlier user is never opened from it.
  claim if result is some(account) and state.links.row((key.0, account)) is some(link) {
    every at: Moment {
      if state.notices.row((key.0, at)) is not none { at < link.user_since }
    }
  }

  (number, opened_at, session_id) = key
  :unlocked(grant) = session.outcome else return none
  link = try state.links.get((number, grant.account))
  if not session.is_live(opened_at, now) or link.id != grant.link_id { return none }
  if session_id < state.farmer(grant.account).pin_id { return none }  // The PIN has changed.
  if state.standing(number, grant.account, link, now) is :holds { grant.account } else { none }
}

fn no_full_access() -> error.Error { error.forbidden(code: "no_full_access") }

pub check Viewer { pub account: Account, pub session: SessionKey, reader: Reader }

pub fn viewer_for(state: State, gateway: Gateway, id: Str, now: Moment) -> Viewer {
  claim if succeeds { open_account returned some(result.account) }

  // The viewer's session is this gateway's, has this id, and opens that account now.
  claim if succeeds {
    result.session.2 == id
      and state.sessions.row(result.session) is some(saved)
      and saved.gateway == gateway.caller.id
      and open_account(state, result.session, saved, now) == result.account
  }

  // It's asked about this gateway's session with this id, as that's saved now.
  claim before open_account(asked, key, session, at) {
    identical(asked, state)
      and key.2 == id
      and state.sessions.row(key) == session
      and session.gateway == gateway.caller.id
      and at == now
  }

  // So the viewer never used that session's number at or before a reported reassignment.
  claim if succeeds {
    any find_session returned ((number, _, _), _) {
      state.links.row((number, result.account)) is some(link) and every at: Moment {
        if state.notices.row((number, at)) is not none { at < link.user_since }
      }
    }
  }

  // A refusal is always one of these two, so it tells nothing more.
  claim if fails error.Error(refusal) {
    identical(refusal, error.not_found()) or identical(refusal, no_full_access())
  }

  // A session that's found, and that opens an account, is let in.
  claim if fails { find_session failed _ or open_account returned none }
  claim if succeeds { result.reader.owner == accounts.owner(result.account) }

  (key, session) = find_session(state, gateway, id)
  account = open_account(state, key, session, now) else fail no_full_access()
  Viewer { account, session: key, reader: private_rows.read_as(accounts.owner(account)) }
}

pub fn Viewer.read<T>(self, row: Private<T>) -> read T {
  row.read(@reader) else panic("a session is only shown its own account's rows")
}

// Staff see names, so that they can find a farmer, but never records.
pub fn name_for_staff(_: Staff, farmer: Farmer) -> Name {
  farmer.name.read(private_rows.read_as(farmer.name.owner)) else panic("that's the name's owner")
}
