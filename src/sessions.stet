// What a call was allowed when it signed in.
import ./accounts { Account }
import ./links { Standing }
import ./phones { Number }

pub type Access = full | general_advice | see_agent

// What a right PIN opened, and through which link.
pub data Grant { account: Account, link_id: Text, user_since: Moment }

pub type Outcome =
  | anonymous
  | not_linked
  | refused(Account, Standing)
  | wrong_pin(Account)
  | unlocked(Grant)

// A caller is told only this, and not why, so that nobody can find out who once used a number.
pub fn Outcome.access(self) -> Access {
  claim (result is :full) == (self is :unlocked(_))

  match self {
    :unlocked(_) => :full
    :anonymous | :wrong_pin(_) | :refused(_, :paused) => :general_advice
    :not_linked | :refused(_, _) => :see_agent
  }
}

// The number that called, when it did, and the session's id.
pub type SessionKey = (Number, Moment, Text)

pub data Session { gateway: Text, outcome: Outcome, is_closed: Bool = false }

// For a call whose end the gateway never reports.
const lifetime = 30m

pub fn Session.is_live(self, opened_at: Moment, now: Moment) -> Bool {
  claim result == (not @is_closed and now < opened_at + 30m)

  not @is_closed and now < opened_at + lifetime
}
