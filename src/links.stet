// The link between one farmer and one number, and whether it still holds.
import json { Json }
import server/store
import ./accounts { Account }

const day = 24h

// The looser someone's tie to a phone, the sooner their silence suggests that they've lost it.
pub table Role | quiet_after: Duration | lapses_after: Duration {
  owner        | day * 90              | day * 180
  household    | day * 60              | day * 120
  borrower     | day * 15              | day * 30
}

// README.md's limits, for claims.
spec fn lapse_days(role: Role) -> Int {
  match role {
    :owner => 180
    :household => 120
    :borrower => 30
  }
}

// This many wrong PINs in a row pause a link. They may be a housemate's, so that needs no agent.
const pin_tries = 5
const pause = 24h

// Wrong PINs during a long silence are what a number's new holder would enter.
const pin_tries_when_quiet = 2

// For one PIN on one number, however long they take.
const pin_tries_in_all = 30

// A link that the same farmer once had to the same number.
pub data PastLink { role: Role, since: Moment, user_since: Moment, ended_at: Moment? }

// From when a farmer began to use a number, to the last time that it unlocked her account.
pub data UnlockSpan { user_since: Moment, last_unlocked_at: Moment }
pub UnlockSpan is store.Row { last_unlocked_at as "used_at" }

pub data Link {
  id: Text,
  role: Role,
  since: Moment,
  // When this farmer's use of the number began, counting their past links. A notice is compared
  // with this, so that a change of role before it arrives doesn't hide an earlier user from it.
  user_since: Moment,
  // When this farmer last gave the right PIN here, or an agent vouched for them. No other call
  // ends a silence, since a stranger could have made it.
  last_heard: Moment,
  wrong_pins: Size = 0,        // in a row, when the last was counted
  paused_at: Moment? = none,   // set if the last PIN that was counted began a pause
  quiet_wrong_pins: Size = 0,  // since `last_heard`, and keyed in once the link had gone quiet
  total_wrong_pins: Size = 0,  // since the farmer's PIN was set, counting their past links
  ended_at: Moment? = none,    // when an agent found that the farmer had stopped using the number
  past: List<PastLink> = [],
  // Only the four methods on unlocks, below, should change these two.
  last_unlocked_at: Moment? = none,        // the end of the span that began at `user_since`
  earlier_unlocks: List<UnlockSpan> = [],  // the spans from before a notice cut the farmer off
  // Whether a call under the farmer's code has come since the allowed silence ran out.
  was_called_when_silent: Bool = false,
}

pub Link is store.Row {
  last_unlocked_at as "pin_used_at"
  earlier_unlocks as "earlier_uses"
}

pub type Standing = holds | reassigned | ended | needs_new_pin | silent | locked | paused

// Only a new link can take the place of these.
pub fn Standing.is_over(self) -> Bool { self is :reassigned | :ended }

// `State.standing` adds what the link can't know: any reassignment, and whether its PIN is exposed.
pub fn Link.standing(self, was_reassigned: Bool, now: Moment) -> Standing {
  claim if result is :holds {
    @ended_at is none and @wrong_pins_in_a_row(now) < 5 and now - @last_heard < 24h * 180
  }

  // These are README.md's limits. Within them, a link always holds.
  claim (result is :holds)
    == (not was_reassigned
      and @ended_at is none
      and @total_wrong_pins < 30
      and now - @last_heard < 24h * lapse_days(@role)
      and @quiet_wrong_pins < 2
      and if @paused_at is some(began) { now - began >= 24h } else { @wrong_pins < 5 })
  claim result.is_over() == (was_reassigned or @ended_at is not none)

  if was_reassigned { return :reassigned }
  if @ended_at is not none { return :ended }
  if @needs_new_pin() { return :needs_new_pin }
  if @has_lapsed(now) { return :silent }
  if @is_locked() { return :locked }
  if @paused_at is some(began) and now - began < pause { :paused } else { :holds }
}

// With no call in between, a link that holds can only fall silent.
pub proof fn time_alone_never_locks(link: Link, now: Moment, later: Moment) {
  require now <= later, link.standing(false, now) is :holds

  claim link.standing(false, later) is :holds | :silent
}

pub fn Link.has_lapsed(self, now: Moment) -> Bool { now - @last_heard >= @role.lapses_after }

pub fn Link.needs_new_pin(self) -> Bool { @total_wrong_pins >= pin_tries_in_all }

// This stays true while another standing hides the lock.
pub fn Link.is_locked(self) -> Bool {
  @quiet_wrong_pins >= pin_tries_when_quiet
    or (@paused_at is none and @wrong_pins >= pin_tries)  // by a release that had no pauses
}

// The end of a pause starts the count again, though nothing is saved then.
pub fn Link.wrong_pins_in_a_row(self, now: Moment) -> Size {
  if @paused_at is some(began) and now - began >= pause { 0 } else { @wrong_pins }
}

pub fn Link.count_wrong_pin(edit self, now: Moment) {
  // Toward the limit of two, it counts once half of the allowed silence has passed.
  claim @quiet_wrong_pins
    == old @quiet_wrong_pins + if now - @last_heard >= 12h * lapse_days(@role) { 1 } else { 0 }

  @wrong_pins = @wrong_pins_in_a_row(now) + 1
  @paused_at = if @wrong_pins >= pin_tries { now } else { none }
  @total_wrong_pins += 1
  if now - @last_heard >= @role.quiet_after { @quiet_wrong_pins += 1 }
}

pub fn Link.confirm(edit self, now: Moment) {
  @last_heard = now
  @wrong_pins = 0
  @paused_at = none
  @quiet_wrong_pins = 0
  @was_called_when_silent = false
}

// All that a new link takes over from its farmer's last one to the same number. Its silence, and
// any pause or lock, start afresh.
pub fn Link.inherit(edit self, previous: Link, was_cut_off: Bool) {
  @past = previous.past + [previous.as_past()]
  @total_wrong_pins = previous.total_wrong_pins
  if not was_cut_off { @user_since = previous.user_since }
  @inherit_unlocks(previous)
}

// 0 is this link, and 1 is the one that it replaced.
pub fn Link.role_of(self, links_back: Size) -> Role {
  if links_back == 0 { @role } else { @past[@past.size - links_back].role }
}

pub fn Link.as_past(self) -> PastLink {
  PastLink { role: @role, since: @since, user_since: @user_since, ended_at: @ended_at }
}

// Unlocks. A link remembers when any PIN has opened its farmer's account from this number, since an
// agent last set her PIN, so that a notice can find whom it exposes without reading the sessions.
// That takes one span for each date that `user_since` has had. The present span is kept outside the
// list, which leaves nearly every link with no list to allocate.

pub fn Link.note_unlock(edit self, at: Moment) {
  @last_unlocked_at = max(@last_unlocked_at else at, at)  // The clock may have been set back.
}

// Call this on a new link, once its `user_since` is settled.
fn Link.inherit_unlocks(edit self, previous: Link) {
  @last_unlocked_at = previous.last_unlocked_at
  @earlier_unlocks = previous.earlier_unlocks
  if @user_since != previous.user_since and previous.last_unlocked_at is some(last_unlocked_at) {
    @earlier_unlocks.push(UnlockSpan { user_since: previous.user_since, last_unlocked_at })
  }
}

// Only an agent's new PIN does this. Unlocks outlast a PIN that's changed in a call.
pub fn Link.forget_unlocks(edit self) {
  @last_unlocked_at = none
  @earlier_unlocks = []
}

// Whether a caller was let in after the number had left this farmer.
pub fn Link.is_exposed_by(self, reassigned_at: Moment) -> Bool {
  (@last_unlocked_at is some(unlocked_at) and @user_since <= reassigned_at <= unlocked_at)
    or @earlier_unlocks.any(span => span.user_since <= reassigned_at <= span.last_unlocked_at)
}

// What an agent's visit did to a link.
pub type Finding = linked | confirmed | ended

pub data Visit is Json { at: Moment, agent: Text, account: Account, finding: Finding }
