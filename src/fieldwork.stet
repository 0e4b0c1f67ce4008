// The routes by which agents say who uses which phone.
import error
import json { Json }
import server/http { Request, Response }
import server/saved_state { Tx }
import server/verbs { Verbs }
import ./accounts { Account }
import ./callers { Agent }
import ./links { Finding, Link, Role, Visit }
import ./phones { Number }
import ./state { State, database }

pub fn add_routes(edit router: http.Router<Text>) {
  router.write("POST /links", add_link)
  router.write("POST /visits", add_visit)
}

data NewLink is Json { number: Text, account: Account, role: Role, since: Moment }

fn add_link(agent: Agent, request: Request, new: NewLink) -> Response {
  // A notice goes by the link's date, so that's always the agent's word, and never our own guess.
  claim before start_link(_, _, linked_to, farmer, _, date) {
    phones.parse(new.number) == linked_to and farmer == new.account and date == new.since
  }

  number = phones.from_request(new.number)
  database.write(request, agent.caller, (state, tx) => {
    start_link(edit state, edit tx, number, new.account, new.role, new.since)
    http.empty(201)
  })
}

pub fn start_link(
  edit state: State,
  edit tx: Tx,
  number: Number,
  account: Account,
  role: Role,
  since: Moment,
) {
  spec key = (number, account)
  spec earlier = (old state).links.row(key)
  claim state.links.differs_only_at(old state.links, key)
  claim identical(state, State { ..old state, links: state.links, visits: state.visits })

  // The link is the one that was asked for, and it holds.
  claim if succeeds {
    state.links.row(key) is some(made)
      and made.role == role
      and made.since == since
      and state.standing(number, account, made, tx.now) is :holds
  }

  // A farmer's use of the number keeps its first date, until a notice has cut them off.
  spec was_cut_off =
    earlier is some(was) and (old state).reassignment(number, was.user_since) is not none
  claim if succeeds {
    state.links.row(key)?.user_since
      == if was_cut_off { since } else { earlier?.user_since else since }
  }

  // The number's new holder can't get in with a PIN that was set before any of its notices.
  claim if succeeds and was_cut_off {
    state.farmers.row(account) is some(farmer) and every at: Moment {
      if state.notices.row((number, at)) is some(notice) {
        notice.id < farmer.pin_id and at < since
      }
    }
  }

  // An owner is only linked once every earlier owner's link is over.
  claim if succeeds and role is :owner { has_owner(_, number, tx.now) returned false }

  // Nor does an owner inherit links that nobody has asked about.
  claim if succeeds and role is :owner {
    has_unchecked_links(_, number, account, tx.now) returned false
  }

  // A farmer who is new to the number, or cut off with a new PIN since, can always share it. That
  // PIN has cleared their total. An exposed farmer has to wait for one.
  claim if state.farmers.row(account) is not none
      and state.exposed.row(account) is none
      and role is not :owner
      and since <= tx.now
      and state.reassignment(number, since) is none
      and (earlier is none
        or (was_cut_off
          and earlier is some(last)
          and last.ended_at is none
          and last.total_wrong_pins < 30
          and state.has_fresh_pin(number, account))) {
    succeeds
  }

  previous = state.links.get((number, account))
  check_new_link(state, number, account, role, since, previous, tx.now)

  var link = Link { id: tx.new_id(), role, since, user_since: since, last_heard: tx.now }
  if previous is some(last) {
    link.inherit(last, was_cut_off: state.reassignment(number, last.user_since) is not none)
  }

  state.links.put((number, account), link)
  log_visit(edit state, edit tx, number, account, :linked)
}

// Every reason to refuse a link, in the order that an agent is told of them. `previous` is the
// farmer's last link to this number.
fn check_new_link(
  state: State,
  number: Number,
  account: Account,
  role: Role,
  since: Moment,
  previous: read Link?,
  now: Moment,
) {
  if since > now { fail error.bad_request("A link can't begin in the future.") }
  if not state.farmers.has(account) { fail error.not_found() }
  if state.reassignment(number, since) is not none {
    fail error.conflict("The number has been reassigned since that date.", code: "reassigned")
  }

  if previous is some(last) {
    check_can_be_replaced(state, number, account, last, since, now)
  }

  // Someone who says that they own another's number may be its new holder, so the agent has to
  // find out what became of the first owner.
  if role is :owner and has_owner(state, number, now) {
    fail error.conflict("This number already has an owner.", code: "has_owner")
  }

  check_pin_is_usable(state, account, previous)
  if role is :owner and has_unchecked_links(state, number, account, now) {
    fail error.conflict(
      "Confirm or end this number's other links first, since its last owner has left.",
      code: "unchecked_links",
    )
  }
}

// Fails unless a link that begins at `since` may take the place of `last`.
fn check_can_be_replaced(
  state: State,
  number: Number,
  account: Account,
  last: Link,
  since: Moment,
  now: Moment,
) {
  standing = state.standing(number, account, last, now)
  if not standing.is_over() {
    fail error.conflict("End this farmer's link first.", code: "already_linked")
  }

  if last.ended_at is some(end) and since < end {
    fail error.conflict("This farmer's last link ended after that date.", code: "overlaps")
  }

  // If the clock was set back, the last link may have ended before it began.
  if since < last.user_since {
    fail error.conflict("This farmer's last link began after that date.", code: "overlaps")
  }

  // The number's new holder may have learned her PIN.
  if standing is :reassigned and not state.has_fresh_pin(number, account) {
    fail error.conflict("An earlier user needs a new PIN first.", code: "needs_new_pin")
  }
}

// `link` is the farmer's latest to the number, if she has had one.
fn check_pin_is_usable(state: State, account: Account, link: read Link?) {
  if state.exposed.has(account) {
    fail error.conflict("A stranger may know this farmer's PIN.", code: "needs_new_pin")
  }

  if link is some(latest) and latest.needs_new_pin() {
    fail error.conflict(
      "After so many wrong PINs, this farmer needs a new one.",
      code: "needs_new_pin",
    )
  }
}

fn has_owner(state: State, number: Number, now: Moment) -> Bool {
  claim if not result {
    every key: (Number, Account) {
      if key.0 == number and state.links.row(key) is some(link) and link.role is :owner {
        link.ended_at is not none or any at: Moment {
          at >= link.user_since and state.notices.row((number, at)) is not none
        }
      }
    }
  }

  state.links.all().under(number).any(row => {
    link = row.value()
    link.role is :owner and not state.standing(number, row.key().1, link, now).is_over()
  })
}

// Returns whether an agent ended the link of the number's last owner, who isn't `new_owner`, and a
// link that isn't over has had no visit since. This goes by the order of the visits and not their
// times, which may be equal or out of order.
fn has_unchecked_links(state: State, number: Number, new_owner: Account, now: Moment) -> Bool {
  var unchecked = Set.of(state.linked_accounts(number, now))
  var roles = RoleHistory {}
  for row in state.visits.all().under(number).reversed() {
    if unchecked.is_empty() { return false }

    // A link that's over gets no more visits, so the latest to any owner was to the last one.
    visit = row.value()
    link = state.links.get((number, visit.account)) else panic("a link is never forgotten")
    if roles.step_back_to(visit, link) is :owner {
      return visit.finding is :ended and visit.account != new_owner
    }

    _ = unchecked.swap_remove(visit.account)
  }

  false
}

// Recovers a farmer's role at the time of each visit, which the visit doesn't record. Each of her
// links began with a `linked` visit, so the number of those since tells which link a visit was to.
type RoleHistory { links_made_since: Map<Account, Size> = Map() }

// Returns the role that the visited farmer had then. Call it with each of a number's visits, newest
// first, and her latest link to that number.
fn RoleHistory.step_back_to(edit self, visit: Visit, latest: Link) -> Role {
  role = latest.role_of(links_back: @links_made_since.get(visit.account) else 0)
  if visit.finding is :linked { @links_made_since.get_or_insert(visit.account, 0) += 1 }
  role
}

data NewVisit is Json { number: Text, account: Account, still_uses: Bool }

fn add_visit(agent: Agent, request: Request, new: NewVisit) -> Response {
  number = phones.from_request(new.number)
  database.write(request, agent.caller, (state, tx) => {
    visit_farmer(edit state, edit tx, number, new.account, new.still_uses)
    http.empty(201)
  })
}

// Confirms a link, which ends a silence, a lock or a pause, or else ends it.
pub fn visit_farmer(
  edit state: State,
  edit tx: Tx,
  number: Number,
  account: Account,
  still_uses: Bool,
) {
  var link = error.found(state.links.get((number, account)))
  if state.standing(number, account, link, tx.now).is_over() {
    fail error.conflict("This link is over. Make a new one if it's needed.", code: "link_over")
  }

  finding: Finding = if still_uses {
    check_pin_is_usable(state, account, link)
    link.confirm(tx.now)
    :confirmed
  } else {
    link.ended_at = tx.now
    :ended
  }

  state.links.put((number, account), link)
  log_visit(edit state, edit tx, number, account, finding)
}

fn log_visit(edit state: State, edit tx: Tx, number: Number, account: Account, finding: Finding) {
  visit = Visit { at: tx.now, agent: tx.user_id, account, finding }
  state.visits.insert((number, tx.new_id()), visit)
}
