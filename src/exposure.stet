// Which sessions may have shown an earlier user's account to a stranger.
import ./accounts { Account }
import ./sessions { Session, SessionKey }
import ./state { State }

// Returns the earlier user's account that a session unlocked, if it did.
pub fn exposed_account(session: Session, reassigned_at: Moment) -> Account? {
  claim match session.outcome {
    :unlocked(opened) if opened.user_since <= reassigned_at => result == opened.account
    else => result is none
  }

  :unlocked(grant) = session.outcome else return none
  if grant.user_since <= reassigned_at { grant.account } else { none }
}

// Returns the account that any notice lists this session as having exposed.
pub fn exposed_by_any_notice(state: State, key: SessionKey, session: Session) -> Account? {
  claim every at: Moment {
    if state.notices.row((key.0, at)) is not none and key.1 >= at {
      exposed_account(session, at) is none or result == exposed_account(session, at)
    }
  }

  claim result is none or any at: Moment {
    state.notices.row((key.0, at)) is not none
      and key.1 >= at
      and result == exposed_account(session, at)
  }

  (number, opened_at, _) = key
  :unlocked(grant) = session.outcome else return none
  reassigned_at = try state.reassignment(number, grant.user_since)
  if opened_at >= reassigned_at { grant.account } else { none }
}
