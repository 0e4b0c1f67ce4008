// Which farmers need an agent, and why.
import error
import json { Json }
import server/http { Request, Response }
import server/verbs { Verbs }
import ./access
import ./accounts { Account }
import ./callers { Agent, Staff }
import ./links { Link, Role, Standing }
import ./pages { Page, Wanted }
import ./phones { Number }
import ./sessions { Outcome }
import ./state { State, database }

pub fn add_routes(edit router: http.Router<Text>) {
  router.read("GET /followups", list)
  router.write("POST /followups/:account/close", close)
}

// The first that applies is a farmer's reason, and the list goes in this order too.
type Reason = exposed | needs_new_pin | locked | silent | cut_off

// Time alone can change a reason, so it's worked out at each use.
fn reason_for(state: State, account: Account, now: Moment) -> Reason? {
  if state.exposed.has(account) { return :exposed }
  if state.closed_followups.has(account) { return none }

  var needs_new_pin = false, is_locked = false, was_called = false
  var has_phone = false, has_lost_phone = false
  for row in state.links.all_with_key(it => it.account, account) {
    link = row.value()
    match state.standing(row.key().0, account, link, now) {
      :needs_new_pin => needs_new_pin = true
      :locked => is_locked = true
      :silent => if link.was_called_when_silent { was_called = true }
      :holds | :paused => has_phone = true
      :reassigned => if link.ended_at is none { has_lost_phone = true }
      :ended => {}
    }
  }

  if needs_new_pin { return :needs_new_pin }
  if is_locked { return :locked }
  if was_called { return :silent }
  if has_lost_phone and not has_phone { :cut_off } else { none }
}

// Keeps what the list has to know of a sign-in.
pub fn note_call(edit state: State, number: Number, outcome: Outcome, at: Moment) {
  :refused(account, _) = outcome else return
  if outcome.access() is :see_agent { state.closed_followups.remove(account) }
  var link = state.links.get((number, account)) else panic("a link is never forgotten")
  if link.has_lapsed(at) and not link.was_called_when_silent {
    link.was_called_when_silent = true
    state.links.put((number, account), link)
  }
}

// Call this before the notice is saved, while it's still plain which links it cuts off.
pub fn note_notice(edit state: State, number: Number, reassigned_at: Moment, now: Moment) {
  for ((_, account), link) in state.links.all().under(number).to_list() {
    if link.is_exposed_by(reassigned_at) {
      state.exposed.put(account, ())
      state.closed_followups.remove(account)
    } else if link.user_since <= reassigned_at
        and state.closed_followups.has(account)
        and not state.standing(number, account, link, now).is_over() {
      state.closed_followups.remove(account)
    }
  }
}

fn close(agent: Agent, request: Request, account: Account) -> Response {
  database.write(request, agent.caller, (state, tx) => {
    mark_closed(edit state, account, tx.now)
    http.empty(204)
  })
}

fn mark_closed(edit state: State, account: Account, now: Moment) {
  if error.found(reason_for(state, account, now)) is :exposed {
    fail error.conflict(
      "A stranger may know this farmer's PIN. Give them a new one.",
      code: "exposed",
    )
  }

  state.closed_followups.put(account, ())
}

data FollowupView is Json { account: Account, name: Text, reason: Reason, links: List<LinkView> }
data LinkView { number: Text, role: Role, standing: Standing }

fn list(staff: Staff, request: Request, wanted: Wanted) -> Page<FollowupView> {
  now = Clock.now()
  database.read(request, state => page(state, staff, wanted, now))
}

fn page(state: State, staff: Staff, wanted: Wanted, now: Moment) -> Page<FollowupView> {
  after = Place.from_cursor(wanted.from)
  var places = List<Place>()
  for account in state.farmers.all().keys() {
    place = Place { reason: reason_for(state, account, now) else continue, account }
    if after is none or (after is some(last) and place.order() > last.order()) {
      places.push(place)
    }
  }

  places.sort_by(place => place.order())
  shown = places.first_items(wanted.limit)
  Page {
    items: shown.map(place => view(state, staff, place, now)),
    next: if places.size > shown.size { shown.last().map(last => last.cursor()) } else { none },
  }
}

fn view(state: State, staff: Staff, place: Place, now: Moment) -> FollowupView {
  Place { reason, account } = place
  links = state.links.all_with_key(it => it.account, account).map(row => {
    (number, link) = (row.key().0, row.value())
    standing = state.standing(number, account, link, now)
    LinkView { number: phones.international(number), role: link.role, standing }
  })

  FollowupView { account, name: access.name_for_staff(staff, state.farmer(account)), reason, links }
}

// Where a farmer is in the list.
data Place { reason: Reason, account: Account }

fn Place.order(self) -> (Int, Int) { (Int(@reason), @account) }
fn Place.cursor(self) -> Text { "{@reason.name}-{@account}" }

// As in the other lists, anything but a cursor gets the first page.
fn Place.from_cursor(cursor: Str) -> Place? {
  (reason, account) = cursor.cut('-')
  Place {
    reason: try Reason.from_name(reason),
    account: try Account.of(try (try account).to_int()),
  }
}
