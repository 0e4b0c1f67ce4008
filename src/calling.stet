// The routes by which a gateway begins and ends a farmer's call.
import error
import json { Json }
import server/http { Request, Response }
import server/saved_state { Tx }
import server/verbs { Verbs }
import ./access
import ./accounts { Account }
import ./callers { Gateway }
import ./followups
import ./phones { Number }
import ./pins { Pin }
import ./sessions { Access, Outcome, Session }
import ./sign_in { Attempt }
import ./state { State, database }

pub fn add_routes(edit router: http.Router<Text>) {
  router.with(http.Options { sensitive: true }, group => group.write("POST /sessions", open))
  router.write("DELETE /sessions/:id", close)
}

data Call is Json { number: Text, account: Account?, pin: Pin? }
data Opened is Json { id: Text, access: Access }

// Returns none for a caller who doesn't say who they are.
fn Call.attempt(self) -> Attempt? {
  match (@account, @pin) {
    (some(account), some(pin)) => Attempt { account, pin_hash: pins.hash(account, pin) }
    (none, none) => none
    else => fail error.bad_request("Send both an account and a PIN, or neither.")
  }
}

// Every outcome is a 201, since a change that ends in a 4xx isn't saved.
fn open(gateway: Gateway, request: Request, call: Call) -> Response {
  // The only answer is the one that the change returns, about the number that called.
  claim if succeeds {
    any saved_state.Database<State>.write returned sent { identical(sent, result) }
  }

  claim before http.json_of<Opened>(status, opened) {
    status == 201 and open_session returned opened
  }

  claim before open_session(_, _, calling, keyed_in) {
    phones.parse(call.number) == calling and keyed_in?.account == call.account
  }

  number = phones.from_request(call.number)
  attempt = call.attempt()
  database.write(request, gateway.caller, (state, tx) => {
    claim if succeeds {
      any http.json_of<Opened>(_, _) returned reply { identical(reply, result) }
    }

    http.json_of(201, open_session(edit state, edit tx, number, attempt))
  })
}

fn open_session(edit state: State, edit tx: Tx, number: Number, attempt: Attempt?) -> Opened {
  // Whatever its outcome, the sign-in is saved where a notice about this number will look for it.
  claim state.sessions.differs_only_at(old state.sessions, (number, tx.now, result.id))
  claim state.sessions.row((number, tx.now, result.id)) is some(saved)
    and saved.outcome.access() == result.access
    and saved.gateway == tx.user_id
    and not saved.is_closed
    and if attempt is some(keyed_in) {
      sign_in.try_pin(_, number, keyed_in, tx.now) returned saved.outcome
    } else {
      saved.outcome is :anonymous
    }

  // A wrong guess at a link that holds is still counted when the change is saved, and the fifth
  // has still begun its pause.
  claim if attempt is some(keyed_in)
      and (old state).links.row((number, keyed_in.account)) is some(named)
      and (old state).standing(number, keyed_in.account, named, tx.now) is :holds
      and result.access is not :full {
    state.links.row((number, keyed_in.account)) is some(counted)
      and counted.wrong_pins == named.wrong_pins_in_a_row(tx.now) + 1
      and counted.total_wrong_pins == named.total_wrong_pins + 1
      and counted.quiet_wrong_pins
        == named.quiet_wrong_pins
          + if tx.now - named.last_heard >= named.role.quiet_after { 1 } else { 0 }
      and counted.paused_at == if counted.wrong_pins == 5 { some(tx.now) } else { none }
  }

  // Noting a call for the agents' list leaves a paused link just as it was.
  claim if attempt is some(keyed_in)
      and (old state).links.row((number, keyed_in.account)) is some(named)
      and (old state).standing(number, keyed_in.account, named, tx.now) is :paused {
    state.links.row((number, keyed_in.account)) == named
  }

  // A farmer who is sent to an agent, on a link that isn't over, is on the agents' list.
  claim if result.access is :see_agent
      and attempt is some(keyed_in)
      and state.links.row((number, keyed_in.account)) is some(link)
      and not state.standing(number, keyed_in.account, link, tx.now).is_over() {
    followups.reason_for(state, keyed_in.account, tx.now) is not none
  }

  // A call tries one PIN at most, and leaves alone every link but the one that it names.
  claim sign_in.try_pin.calls.size <= 1
  claim identical(state, State {
    ..old state,
    links: state.links,
    sessions: state.sessions,
    pin_changed: state.pin_changed,
    closed_followups: state.closed_followups,
  })

  claim every key: (Number, Account) {
    (key.0 == number and attempt?.account == key.1)
      or state.links.row(key) == (old state).links.row(key)
  }

  outcome: Outcome = match attempt {
    some(keyed_in) => sign_in.try_pin(edit state, number, keyed_in, tx.now)
    none => :anonymous
  }

  followups.note_call(edit state, number, outcome, tx.now)
  id = tx.new_id()
  state.sessions.insert((number, tx.now, id), Session { gateway: tx.user_id, outcome })
  Opened { id, access: outcome.access() }
}

fn close(gateway: Gateway, request: Request, id: Str) -> Response {
  database.write(request, gateway.caller, (state, tx) => {
    tx.allow_when_full()
    (key, _) = access.find_session(state, gateway, id)
    _ = state.sessions.update(key, session => { session.is_closed = true })
    http.empty(204)
  })
}
