// Deciding how much a call may unlock.
import sha256
import ./accounts { Account }
import ./phones { Number }
import ./pins { PinHash }
import ./sessions { Grant, Outcome }
import ./state { State }

// What a caller keyed in.
pub data Attempt { account: Account, pin_hash: PinHash }

pub fn try_pin(state: State, number: Number, attempt: Attempt) -> Outcome {
  account = attempt.account
  link = state.links.get((number, account)) else return :not_linked
  farmer = state.farmers.get(account) else panic("a linked account is never removed")
  if sha256.constant_time_eq(attempt.pin_hash, farmer.pin_hash) {
    :unlocked(Grant { account, link_id: link.id })
  } else {
    :wrong_pin(account)
  }
}
