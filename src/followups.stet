// Which farmers need an agent, and why.
import error
import json { Json }
import server/http { Request, Response }
import server/verbs { Verbs }
import ./access
import ./accounts { Account }
import ./callers { Agent, Staff }
import ./links { Link, Role, Standing }
import ./pages { Page, Wanted }
import ./phones { Number }
import ./sessions { Outcome }
import ./state { State, database }

pub fn add_routes(edit router: http.Router<Text>) {
  router.read("GET /followups", list)
  router.write("POST /followups/:account/close", close)
}

// The first that applies is a farmer's reason, and the list goes in this order too.
pub type Reason = exposed | needs_new_pin | pin_changed | locked | silent | cut_off

// Time alone can change a reason, so it's worked out at each use.
pub fn reason_for(state: State, account: Account, now: Moment) -> Reason? {
  // This is README.md's table.
  claim result
    == if state.exposed.row(account) is not none {
      some(Reason.exposed)
    } else if state.closed_followups.row(account) is not none {
      none
    } else if has_link(state, account, now, :needs_new_pin) {
      some(Reason.needs_new_pin)
    } else if state.pin_changed.row(account) is not none {
      some(Reason.pin_changed)
    } else if has_link(state, account, now, :locked) {
      some(Reason.locked)
    } else if has_call_or_lock_in_silence(state, account, now) {
      some(Reason.silent)
    } else if has_link(state, account, now, :holds) or has_link(state, account, now, :paused) {
      none
    } else if has_lost_link(state, account, now) {
      some(Reason.cut_off)
    } else {
      none
    }

  if state.exposed.has(account) { return :exposed }
  if state.closed_followups.has(account) { return none }

  links = judged_links(state, account, now)
  if links.any(it => it.standing is :needs_new_pin) { return :needs_new_pin }
  if state.pin_changed.has(account) { return :pin_changed }
  if links.any(it => it.standing is :locked) { return :locked }
  if links.any(it => it.is_silence_to_visit()) { return :silent }
  if links.any(it => it.standing is :holds | :paused) { return none }
  if links.any(it => it.standing is :reassigned and it.link.ended_at is none) { return :cut_off }
  none
}

data JudgedLink { number: Number, link: Link, standing: Standing }

// Only a link that holds can be locked, so a silent link's lock came before its silence ran out.
fn JudgedLink.is_silence_to_visit(self) -> Bool {
  @standing is :silent and (@link.was_called_when_silent or @link.is_locked())
}

// Returns the farmer's latest link to each number, in order of number.
fn judged_links(state: State, account: Account, now: Moment) -> List<JudgedLink> {
  claim every it in result {
    state.links.row((it.number, account)) == it.link
      and standing_on(state, it.number, account, now) == it.standing
  }

  claim every number: Number {
    state.links.row((number, account)) is none or any it in result { it.number == number }
  }

  state.links.all_with_key(it => it.account, account).to_list().map((((number, _), link)) => {
    JudgedLink { number, link, standing: state.standing(number, account, link, now) }
  })
}

spec fn standing_on(state: State, number: Number, account: Account, now: Moment) -> Standing? {
  link = state.links.row((number, account)) else return none
  state.standing(number, account, link, now)
}

spec fn has_link(state: State, account: Account, now: Moment, standing: Standing) -> Bool {
  any number: Number { standing_on(state, number, account, now) == standing }
}

spec fn has_call_or_lock_in_silence(state: State, account: Account, now: Moment) -> Bool {
  any number: Number {
    standing_on(state, number, account, now) == :silent
      and state.links.row((number, account)) is some(link)
      and (link.was_called_when_silent
        or link.quiet_wrong_pins >= 2
        or (link.wrong_pins >= 5 and link.paused_at is none))
  }
}

spec fn has_lost_link(state: State, account: Account, now: Moment) -> Bool {
  any number: Number {
    standing_on(state, number, account, now) == :reassigned
      and state.links.row((number, account))?.ended_at is none
  }
}

// Keeps what the list has to know of a sign-in.
pub fn note_call(edit state: State, number: Number, outcome: Outcome, at: Moment) {
  :refused(account, _) = outcome else return
  if outcome.access() is :see_agent { reopen(edit state, account) }
  var link = state.links.get((number, account)) else panic("a link is never forgotten")
  if link.has_lapsed(at) and not link.was_called_when_silent {
    link.was_called_when_silent = true
    state.links.put((number, account), link)
  }
}

// Call this as a pause begins. A sign-in's outcome doesn't tell that from a call during one.
pub fn note_pause(edit state: State, account: Account) {
  if state.farmer(account).pin_source is :agent { return }
  state.pin_changed.put(account, ())
  reopen(edit state, account)
}

// Call this before the notice is saved, while it's still plain whether it cuts the link off.
pub fn note_notice(
  edit state: State,
  number: Number,
  account: Account,
  link: Link,
  reassigned_at: Moment,
  now: Moment,
) {
  if link.user_since <= reassigned_at
      and state.closed_followups.has(account)
      and not state.standing(number, account, link, now).is_over() {
    reopen(edit state, account)
  }
}

// Undoes any close of her follow-up, so that she's listed again if a reason applies.
pub fn reopen(edit state: State, account: Account) { state.closed_followups.remove(account) }

fn close(agent: Agent, request: Request, account: Account) -> Response {
  database.write(request, agent.caller, (state, tx) => {
    mark_closed(edit state, account, tx.now)
    http.empty(204)
  })
}

fn mark_closed(edit state: State, account: Account, now: Moment) {
  // Nothing else changes, and privacy.stet proves that no access depends on this table.
  claim identical(state, State { ..old state, closed_followups: state.closed_followups })
  claim state.closed_followups.differs_only_at(old state.closed_followups, account)
  claim if succeeds { reason_for(state, account, now) is none }

  if error.found(reason_for(state, account, now)) is :exposed {
    fail error.conflict(
      "A stranger may know this farmer's PIN. Give them a new one.",
      code: "exposed",
    )
  }

  state.closed_followups.put(account, ())
}

data FollowupView is Json { account: Account, name: Text, reason: Reason, links: List<LinkView> }
data LinkView { number: Text, role: Role, standing: Standing }

fn list(staff: Staff, request: Request, wanted: Wanted) -> Page<FollowupView> {
  now = Clock.now()
  database.read(request, state => page(state, staff, wanted, now))
}

fn page(state: State, staff: Staff, wanted: Wanted, now: Moment) -> Page<FollowupView> {
  after = Place.from_cursor(wanted.from)
  var places = List<Place>()
  for account in state.farmers.all().keys() {
    place = Place { reason: reason_for(state, account, now) else continue, account }
    if after is none or (after is some(last) and place.order() > last.order()) {
      places.push(place)
    }
  }

  places.sort_by(place => place.order())
  shown = places.first_items(wanted.limit)
  Page {
    items: shown.map(place => view(state, staff, place, now)),
    next: if places.size > shown.size { shown.last().map(last => last.cursor()) } else { none },
  }
}

fn view(state: State, staff: Staff, place: Place, now: Moment) -> FollowupView {
  Place { reason, account } = place
  links = judged_links(state, account, now).map(it => {
    LinkView { number: phones.international(it.number), role: it.link.role, standing: it.standing }
  })

  FollowupView { account, name: access.name_for_staff(staff, state.farmer(account)), reason, links }
}

// Where a farmer is in the list.
data Place { reason: Reason, account: Account }

fn Place.order(self) -> (Int, Int) { (Int(@reason), @account) }
fn Place.cursor(self) -> Text { "{@reason.name}-{@account}" }

// As in the other lists, anything but a cursor gets the first page.
fn Place.from_cursor(cursor: Str) -> Place? {
  (reason, account) = cursor.cut('-')
  Place {
    reason: try Reason.from_name(reason),
    account: try Account.of(try (try account).to_int()),
  }
}
