// Proves that a number's new holder learns nothing of an earlier user's name or records. Each proof
// takes one step of a request, swaps those for any others, and takes the step again. Nothing calls
// this code.
//
// They swap what's kept for the agents' list as well, which shows that neither closing a follow-up
// nor `pin_changed` changes any access.
//
// The steps are proved apart, since two lookups of a session by its id aren't known to agree.
// privacy.tests compares whole replies.
import server/private_rows { Private }
import server/store
import ./access
import ./accounts { Account, Name, Record }
import ./callers { Gateway }
import ./phones { Number }
import ./records
import ./sessions { Session, SessionKey }
import ./sign_in { Attempt }
import ./state { State }

// Another name for one farmer, and other records and follow-ups for everyone.
pub data Swap {
  account: Account,
  name: Private<Name>,
  records: store.Table<(Account, Text), Private<Record>, store.OnDisk>,
  pin_changed: store.Table<Account, ()>,
  closed_followups: store.Table<Account, ()>,
}

fn swapped(state: State, swap: Swap) -> State {
  var other = copy state
  _ = other.farmers.update(swap.account, farmer => { farmer.name = swap.name })
  other.records = copy swap.records
  other.pin_changed = copy swap.pin_changed
  other.closed_followups = copy swap.closed_followups
  other
}

pub fn swap_changes_no_sign_in(
  state: State,
  swap: Swap,
  number: Number,
  attempt: Attempt,
  now: Moment,
) -> ProofOnly<Bool> fails nothing {
  claim result

  var first = copy state, second = swapped(state, swap)

  // allow(lost-edit): neither try is meant to be saved
  outcome = sign_in.try_pin(edit first, number, attempt, now)

  // allow(lost-edit): as above
  other_outcome = sign_in.try_pin(edit second, number, attempt, now)
  proof_only(
    identical(outcome, other_outcome)
      and first.links.row((number, attempt.account)) == second.links.row((number, attempt.account))
  )
}

pub fn swap_changes_no_refusal(
  state: State,
  swap: Swap,
  key: SessionKey,
  session: Session,
  now: Moment,
) -> Bool fails nothing {
  claim result

  access.open_account(state, key, session, now)
    == access.open_account(swapped(state, swap), key, session, now)
}

// `viewer_for` claims that the viewer is never an earlier user.
pub fn swap_changes_no_name_shown(
  state: State,
  swap: Swap,
  gateway: Gateway,
  id: Str,
  now: Moment,
) -> ProofOnly<Bool> fails nothing {
  claim result

  viewer = access.viewer_for(state, gateway, id, now) catch _ { return proof_only(true) }
  if viewer.account == swap.account { return proof_only(true) }
  shown = records.farmer_view(state, viewer)
  other_shown = records.farmer_view(swapped(state, swap), viewer)
  proof_only(identical(shown, other_shown))
}
