// The route by which a farmer changes her own PIN during a call.
import error
import json { Json }
import sha256
import server/http { Request, Response }
import server/saved_state { Tx }
import server/verbs { Verbs }
import ./access
import ./callers { Gateway }
import ./farmers
import ./pins { Pin, PinHash }
import ./state { State, database }

pub fn add_routes(edit router: http.Router<Text>) {
  router.with(http.Options { sensitive: true }, group => {
    group.write("POST /sessions/:id/pin", change)
  })
}

data PinChange is Json { old_pin: Pin, pin: Pin }

fn change(gateway: Gateway, request: Request, id: Str, wanted: PinChange) -> Response {
  // The hashes need the account's code, and can't be made inside a change.
  now = Clock.now()
  account = database.read(request, state => access.viewer_for(state, gateway, id, now).account)
  (old_hash, new_hash) = (pins.hash(account, wanted.old_pin), pins.hash(account, wanted.pin))

  // A change that ends in a 4xx isn't saved, so this one returns each of its answers as a 200.
  saved = database.write(request, gateway.caller, (state, tx) => {
    http.json_of(200, try_change(edit state, edit tx, gateway, id, old_hash, new_hash))
  })

  match json.decode<Answer>(saved.bytes() else panic("the change returns JSON")) {
    :changed => http.empty(204)
    :wrong_pin => fail error.forbidden("That isn't this farmer's PIN.", code: "wrong_pin")
    :same_pin => fail farmers.same_pin()
  }
}

type Answer = changed | wrong_pin | same_pin
Answer is Json

fn try_change(
  edit state: State,
  edit tx: Tx,
  gateway: Gateway,
  id: Str,
  old_hash: PinHash,
  new_hash: PinHash,
) -> Answer {
  viewer = access.viewer_for(state, gateway, id, tx.now)
  (number, opened_at, _) = viewer.session
  key = (number, viewer.account)

  // Whoever picks up an open call gets no more guesses than the phone has left.
  if not sha256.constant_time_eq(old_hash, state.farmer(viewer.account).pin_hash) {
    _ = state.links.update(key, link => { link.total_wrong_pins += 1 })
    return :wrong_pin
  }

  if not farmers.replace_pin(edit state, edit tx, viewer.account, new_hash) {
    // This answer confirms a guess. Saving the link again means that it isn't given while a wrong
    // guess couldn't be counted, as when the disk is full.
    _ = state.links.update(key, _ => {})
    return :same_pin
  }

  // So a notice that lists this session exposes the new PIN.
  _ = state.links.update(key, link => link.note_pin_used(opened_at))
  :changed
}
