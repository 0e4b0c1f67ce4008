// The routes by which agents look after farmers' accounts.
import error
import json { Json }
import server/http { Request, Response }
import server/private_rows { Private }
import server/saved_state { Tx }
import server/verbs { Verbs }
import ./accounts { Account, Farmer, Name, PinSource }
import ./callers { Agent }
import ./exposure
import ./links { Link }
import ./phones { Number }
import ./pins { Pin, PinHash }
import ./state { State, database }

pub fn add_routes(edit router: http.Router<Text>) {
  router.with(http.Options { sensitive: true }, group => {
    group.write("POST /farmers", enroll)
    group.write("POST /farmers/:account/pin", give_pin)
  })
}

data NewFarmer is Json { name: Name, pin: Pin }
data Enrolled is Json { account: Account }

fn enroll(agent: Agent, request: Request, new: NewFarmer) -> Response {
  // The hash needs the account's code, and can't be made inside a change.
  account = unused_account()
  pin_hash = pins.hash(account, new.pin)
  database.write(request, agent.caller, (state, tx) => {
    if state.farmers.has(account) { fail error.unavailable("two enrollments drew the same code") }
    name = Private(accounts.owner(account), new.name)
    state.farmers.insert(account, Farmer { name, pin_hash, pin_id: tx.new_id() })
    http.json_of(201, Enrolled { account })
  })
}

fn unused_account() -> Account {
  loop {
    account = accounts.random_account()
    if not database.state().farmers.has(account) { return account }
  }
}

data NewPin is Json { pin: Pin }

fn give_pin(agent: Agent, request: Request, account: Account, new: NewPin) -> Response {
  pin_hash = pins.hash(account, new.pin)
  database.write(request, agent.caller, (state, tx) => {
    if not replace_pin(edit state, edit tx, account, pin_hash, :agent) { fail same_pin() }
    http.empty(204)
  })
}

pub fn same_pin() -> error.Error {
  error.conflict("Choose a PIN that this farmer hasn't had.", code: "same_pin")
}

// All that a new PIN does, whether an agent gives it or the farmer chooses it. Returns false
// if she has had that PIN.
pub fn replace_pin(
  edit state: State,
  edit tx: Tx,
  account: Account,
  pin_hash: PinHash,
  source: PinSource,
) -> Bool {
  var farmer = error.found(state.farmers.get(account))
  if pin_hash == farmer.pin_hash or farmer.past_pins.has(pin_hash) { return false }

  farmer.past_pins.push(farmer.pin_hash)
  farmer.pin_hash = pin_hash
  farmer.pin_id = tx.new_id()
  farmer.pin_source = source
  state.farmers.put(account, farmer)
  reset_links_for_new_pin(edit state, account, source)

  // Whoever changes a PIN in a call may be the one who stole it.
  if source is :agent {
    exposure.clear_mark(edit state, account)
    state.pin_changed.remove(account)
  }

  true
}

fn reset_links_for_new_pin(edit state: State, account: Account, source: PinSource) {
  // The totals of wrong PINs are cleared on all of this farmer's numbers, and so are the unlocks if
  // the new PIN is an agent's. Nothing else changes.
  claim identical(state, State { ..old state, links: state.links })
  claim every key: (Number, Account) {
    was = (old state).links.row(key)
    state.links.row(key) == if key.1 == account { cleared(was, source) } else { was }
  }

  keys = state.links.all_with_key(it => it.account, account).keys()
  for done, key in keys {
    invariant every other: (Number, Account) {
      was = (old state).links.row(other)
      state.links.row(other) == if keys[..done].has(other) { cleared(was, source) } else { was }
    }

    _ = state.links.update(key, link => {
      link.total_wrong_pins = 0
      if source is :agent { link.forget_unlocks() }
    })
  }
}

spec fn cleared(row: Link?, source: PinSource) -> Link? {
  link = row else return none
  match source {
    :agent => Link { ..link, total_wrong_pins: 0, last_unlocked_at: none, earlier_unlocks: [] }
    :call => Link { ..link, total_wrong_pins: 0 }
  }
}
