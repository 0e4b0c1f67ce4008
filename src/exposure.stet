// Whose account a late notice shows to have been open to a stranger.
//
// A session *exposed* a farmer if it unlocked her account after the number had left her. That's
// worked out at each read, for a notice's list and for `suspect`, and stays true for good.
//
// She's also *marked*, in `State.exposed`, if such a session came since an agent last set her PIN.
// Notices find that from her link's unlocks (links.stet), and `State.standing` then stops all of
// her links. Only this module sets the mark or clears it.
import ./accounts { Account }
import ./followups
import ./links { Link }
import ./sessions { Session, SessionKey }
import ./state { State }

// Returns the earlier user's account that a session unlocked, if it did.
pub fn exposed_account(session: Session, reassigned_at: Moment) -> Account? {
  claim match session.outcome {
    :unlocked(opened) if opened.user_since <= reassigned_at => result == opened.account
    else => result is none
  }

  :unlocked(grant) = session.outcome else return none
  if grant.user_since <= reassigned_at { grant.account } else { none }
}

// Returns the account that any notice lists this session as having exposed.
pub fn exposed_by_any_notice(state: State, key: SessionKey, session: Session) -> Account? {
  claim every at: Moment {
    if state.notices.row((key.0, at)) is not none and key.1 >= at {
      exposed_account(session, at) is none or result == exposed_account(session, at)
    }
  }

  claim result is none or any at: Moment {
    state.notices.row((key.0, at)) is not none
      and key.1 >= at
      and result == exposed_account(session, at)
  }

  (number, opened_at, _) = key
  :unlocked(grant) = session.outcome else return none
  reassigned_at = try state.reassignment(number, grant.user_since)
  if opened_at >= reassigned_at { grant.account } else { none }
}

// `link` is the farmer's link to the number that was reassigned.
pub fn mark_if_exposed(edit state: State, account: Account, link: Link, reassigned_at: Moment) {
  if link.is_exposed_by(reassigned_at) {
    state.exposed.put(account, ())
    followups.reopen(edit state, account)
  }
}

// Only an agent's new PIN does this.
pub fn clear_mark(edit state: State, account: Account) { state.exposed.remove(account) }
