// Deciding how much a call may unlock.
import sha256
import ./accounts { Account }
import ./followups
import ./phones { Number }
import ./pins { PinHash }
import ./sessions { Grant, Outcome }
import ./state { State }

// What a caller keyed in.
pub data Attempt { account: Account, pin_hash: PinHash }

pub fn try_pin(edit state: State, number: Number, attempt: Attempt, now: Moment) -> Outcome {
  // Nobody else's link changes, and nor do this farmer's links to other phones.
  claim state.links.differs_only_at(old state.links, (number, attempt.account))
  claim identical(state, State {
    ..old state,
    links: state.links,
    pin_changed: state.pin_changed,
    closed_followups: state.closed_followups,
  })

  // A farmer becomes `pin_changed` just if her own pause begins, under a PIN from a call.
  claim every other: Account {
    (state.pin_changed.row(other) is not none)
      == ((old state).pin_changed.row(other) is not none
        or (other == attempt.account
          and (old state).farmers.row(other)?.pin_source == :call
          and wrong_pins(old state, number, other, now) == 4
          and wrong_pins(state, number, other, now) == 5))
  }

  // The right PIN on a link that holds always unlocks, and nothing else does.
  spec did_hold = (old state).links.row((number, attempt.account)) is some(named)
    and (old state).standing(number, attempt.account, named, now) is :holds
  claim (result is :unlocked(_))
    == (did_hold and (old state).farmers.row(attempt.account)?.pin_hash == attempt.pin_hash)
  claim if result is :unlocked(grant) { grant.account == attempt.account }

  // An exposed PIN unlocks nothing, on any number, and isn't counted.
  claim if (old state).exposed.row(attempt.account) is not none {
    result.access() is :see_agent and identical(state.links, (old state).links)
  }

  // The grant has that link's own date, by which a late notice tells whether it was exposed.
  claim if result is :unlocked(grant) {
    (old state).links.row((number, attempt.account)) is some(used)
      and grant.link_id == used.id
      and grant.user_since == used.user_since
  }

  // A link that doesn't hold is left as it was, and the answer is the same whatever the PIN.
  claim if not did_hold and (old state).links.row((number, attempt.account)) is some(stopped) {
    state.links.row((number, attempt.account)) == stopped
      and result
        == :refused(attempt.account, (old state).standing(number, attempt.account, stopped, now))
  }

  // Each wrong guess is counted. No guess works after five in a row, which begin a pause of a day.
  spec guesses = wrong_pins(old state, number, attempt.account, now)
  claim if result is :unlocked(_) { guesses < 5 }
  claim if result is not :unlocked(_) {
    wrong_pins(state, number, attempt.account, now) == guesses + if did_hold { 1 } else { 0 }
  }

  claim if did_hold {
    state.links.row((number, attempt.account))?.paused_at
      == if result is not :unlocked(_) and guesses == 4 { some(now) } else { none }
  }

  // The right PIN leaves the total as it was, and after 30 no guess works.
  spec total = total_wrong_pins(old state, number, attempt.account)
  claim if did_hold { total < 30 }
  claim total_wrong_pins(state, number, attempt.account)
    == total + if did_hold and result is not :unlocked(_) { 1 } else { 0 }

  // Whoever keys in her code, a farmer needs no agent: a day later her link holds. Only the 30th
  // wrong PIN, or one in a long silence, can do more.
  claim every later: Moment {
    if later - now == 24h
        and did_hold
        and total < 29
        and (old state).links.row((number, attempt.account)) is some(tried)
        and now - tried.last_heard < tried.role.quiet_after {
      state.links.row((number, attempt.account)) is some(left)
        and state.standing(number, attempt.account, left, later) is :holds
    }
  }

  account = attempt.account
  var link = state.links.get((number, account)) else return :not_linked

  // The PIN isn't looked at unless the link holds, so that a refusal can't confirm a guess.
  standing = state.standing(number, account, link, now)
  if standing is not :holds { return :refused(account, standing) }

  farmer = state.farmer(account)
  is_right = sha256.constant_time_eq(attempt.pin_hash, farmer.pin_hash)
  if is_right {
    link.confirm(now)
    link.note_unlock(now)
  } else {
    link.count_wrong_pin(now)
    if link.paused_at is not none { followups.note_pause(edit state, account) }
  }

  state.links.put((number, account), link)

  if is_right {
    return :unlocked(Grant { account, link_id: link.id, user_since: link.user_since })
  }

  match state.standing(number, account, link, now) {
    :holds => :wrong_pin(account)
    stopped => :refused(account, stopped)
  }
}

spec fn total_wrong_pins(state: State, number: Number, account: Account) -> Int {
  state.links.row((number, account))?.total_wrong_pins else 0
}

// The count in a row, which is 0 once a pause is over.
spec fn wrong_pins(state: State, number: Number, account: Account, now: Moment) -> Int {
  link = state.links.row((number, account)) else return 0
  if link.paused_at is some(began) and now - began >= 24h { 0 } else { link.wrong_pins }
}
