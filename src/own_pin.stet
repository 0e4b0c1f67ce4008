// The route by which a farmer changes her own PIN during a call.
import error
import json { Json }
import sha256
import server/http { Request, Response }
import server/saved_state { Tx }
import server/verbs { Verbs }
import ./access
import ./accounts { Account }
import ./callers { Gateway }
import ./farmers
import ./links { Link }
import ./phones { Number }
import ./pins { Pin, PinHash }
import ./sign_in { Attempt }
import ./state { State, database }

pub fn add_routes(edit router: http.Router<Text>) {
  router.with(http.Options { sensitive: true }, group => {
    group.write("POST /sessions/:id/pin", change)
  })
}

data PinChange is Json { old_pin: Pin, pin: Pin }

fn change(gateway: Gateway, request: Request, id: Str, wanted: PinChange) -> Response {
  // The change is about this session, and gets the hashes of the two PINs that were sent.
  claim before try_change(_, _, _, session_id, present, chosen) {
    session_id == id
      and pins.hash(pin: wanted.old_pin) returned present
      and pins.hash(pin: wanted.pin) returned chosen
  }

  // The hashes need the account's code, and can't be made inside a change.
  now = Clock.now()
  account = database.read(request, state => access.viewer_for(state, gateway, id, now).account)
  (old_hash, new_hash) = (pins.hash(account, wanted.old_pin), pins.hash(account, wanted.pin))

  // A change that ends in a 4xx isn't saved, so this one returns each of its answers as a 200.
  saved = database.write(request, gateway.caller, (state, tx) => {
    http.json_of(200, try_change(edit state, edit tx, gateway, id, old_hash, new_hash))
  })

  match json.decode<Answer>(saved.bytes() else panic("the change returns JSON")) {
    :changed => http.empty(204)
    :wrong_pin => fail error.forbidden("That isn't this farmer's PIN.", code: "wrong_pin")
    :same_pin => fail farmers.same_pin()
  }
}

type Answer = changed | wrong_pin | same_pin
Answer is Json

fn try_change(
  edit state: State,
  edit tx: Tx,
  gateway: Gateway,
  id: Str,
  old_hash: PinHash,
  new_hash: PinHash,
) -> Answer {
  // Nothing happens unless this session has full access now.
  claim before access.viewer_for(asked, by, session_id, at) {
    identical(asked, old state)
      and by.caller.id == gateway.caller.id
      and session_id == id
      and at == (old tx).now
  }

  claim succeeds == (access.viewer_for returned _)
  claim identical(state, State { ..old state, farmers: state.farmers, links: state.links })

  // Only that session's farmer gets a new PIN, and just if her present one was given.
  claim if succeeds {
    any access.viewer_for returned viewer {
      state.farmers.differs_only_at(old state.farmers, viewer.account)
        and (old state).farmers.row(viewer.account) is some(was)
        and state.farmers.row(viewer.account) is some(farmer)
        and match result {
          :wrong_pin => old_hash != was.pin_hash and identical(farmer, was)
          :same_pin => old_hash == was.pin_hash
            and (new_hash == old_hash or was.past_pins.has(new_hash))
            and identical(farmer, was)
          :changed => old_hash == was.pin_hash
            and new_hash != old_hash
            and not was.past_pins.has(new_hash)
            and farmer.pin_hash == new_hash
            and farmer.pin_source is :call
            and farmer.past_pins == was.past_pins + [old_hash]
        }
    }
  }

  // No guess is judged after a phone's 30th. A wrong one adds to that total and to nothing else,
  // and a new PIN only clears it.
  claim if succeeds {
    any access.viewer_for returned viewer {
      (calling, _, _) = viewer.session
      (old state).links.row((calling, viewer.account)) is some(was)
        and was.total_wrong_pins < 30
        and state.links.row((calling, viewer.account)) == match result {
          :wrong_pin => Link { ..was, total_wrong_pins: was.total_wrong_pins + 1 }
          :same_pin => was
          :changed => Link { ..was, total_wrong_pins: 0 }
        }
    }
  }

  // Her other numbers only change with her PIN, and nobody else's link ever does.
  claim if succeeds {
    any access.viewer_for returned viewer {
      every other: (Number, Account) {
        other == (viewer.session.0, viewer.account)
          or (result is :changed and other.1 == viewer.account)
          or state.links.row(other) == (old state).links.row(other)
      }
    }
  }

  viewer = access.viewer_for(state, gateway, id, tx.now)
  (number, _, _) = viewer.session
  key = (number, viewer.account)

  // Whoever picks up an open call gets no more guesses than the phone has left.
  if not sha256.constant_time_eq(old_hash, state.farmer(viewer.account).pin_hash) {
    _ = state.links.update(key, link => { link.total_wrong_pins += 1 })
    return :wrong_pin
  }

  if not farmers.replace_pin(edit state, edit tx, viewer.account, new_hash, :call) {
    // This answer confirms a guess. Saving the link again means that it isn't given while a wrong
    // guess couldn't be counted, as when the disk is full.
    _ = state.links.update(key, _ => {})
    return :same_pin
  }

  :changed
}

// Once a PIN has been changed, it opens that account from no number. Nothing calls this proof.
pub fn old_pin_works_nowhere(
  edit state: State,
  edit tx: Tx,
  gateway: Gateway,
  id: Str,
  old_pin: Attempt,
  new_hash: PinHash,
  number: Number,
  later: Moment,
) -> Bool {
  claim if succeeds { result }

  earlier = state.farmer(old_pin.account).pin_hash
  _ = try_change(edit state, edit tx, gateway, id, old_pin.pin_hash, new_hash)
  is_changed = state.farmer(old_pin.account).pin_hash != earlier
  not is_changed or sign_in.try_pin(edit state, number, old_pin, later) is not :unlocked(_)
}
