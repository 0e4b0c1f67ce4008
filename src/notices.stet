// Reports that a number has gone to someone else.
import error
import format
import json { Json }
import server/http { Request, Response }
import server/saved_state { Tx }
import server/verbs { Verbs }
import ./accounts { Account }
import ./callers { Staff }
import ./exposure
import ./followups
import ./pages { Page, Wanted }
import ./phones { Number }
import ./state { Notice, State, database }

pub fn add_routes(edit router: http.Router<Text>) {
  router.write("POST /notices", report)
  router.read("GET /numbers/:number/notices", list)
}

// Returns the saved notice, which is the earlier one if this reassignment was already known. No
// link or session has to change, since their standing is worked out from the notices at each use.
pub fn save(edit state: State, edit tx: Tx, number: Number, reassigned_at: Moment) -> Notice {
  claim succeeds == (reassigned_at <= tx.now)
  claim if succeeds { state.notices.row((number, reassigned_at)) is not none }
  claim state.notices.differs_only_at(old state.notices, (number, reassigned_at))
  claim if (old state).notices.row((number, reassigned_at)) is some(earlier) {
    state.notices.row((number, reassigned_at)) == earlier
  }

  // A new notice exposes just those whose links show an unlock since.
  spec is_new = (old state).notices.row((number, reassigned_at)) is none
  claim every account: Account {
    (state.exposed.row(account) is not none)
      == ((old state).exposed.row(account) is not none
        or (succeeds
          and is_new
          and state.links.row((number, account)) is some(link)
          and link.is_exposed_by(reassigned_at)))
  }

  claim if (old state).knows_exposures() { state.knows_exposures() }

  // A mistyped year would otherwise keep everyone off the number until then.
  if reassigned_at > tx.now {
    fail error.bad_request("A reassignment can't be in the future.")
  }

  if state.notices.get((number, reassigned_at)) is some(known) { return known }

  notice = Notice { id: tx.new_id(), reported_by: tx.user_id, reported_at: tx.now }
  apply_to_users(edit state, number, reassigned_at, tx.now)
  state.notices.insert((number, reassigned_at), notice)
  notice
}

// What a notice that's about to be saved does to each farmer who has a link to its number.
fn apply_to_users(edit state: State, number: Number, reassigned_at: Moment, now: Moment) {
  claim identical(state, State {
    ..old state,
    exposed: state.exposed,
    closed_followups: state.closed_followups,
  })

  // It exposes just those whose links show an unlock since they lost the number.
  claim every account: Account {
    (state.exposed.row(account) is not none)
      == ((old state).exposed.row(account) is not none
        or state.links.row((number, account)) is some(link) and link.is_exposed_by(reassigned_at))
  }

  users = state.links.all().under(number).to_list()
  for done, ((_, account), link) in users {
    invariant every other: Account {
      (state.exposed.row(other) is not none)
        == ((old state).exposed.row(other) is not none or any (key, seen) in users[..done] {
          key.1 == other and seen.is_exposed_by(reassigned_at)
        })
    }

    exposure.mark_if_exposed(edit state, account, link, reassigned_at)
    followups.note_notice(edit state, number, account, link, reassigned_at, now)
  }
}

pub data StillLinked { number: Text, account: Account }

// Dates are taken as given, so it's for staff to judge whether a notice should have cut these off.
pub fn still_linked(state: State, numbers: [Number], now: Moment) -> List<StillLinked> {
  Set.of(numbers).keys().sorted().flat_map(number => {
    state.linked_accounts(number, now)
      .map(account => StillLinked { number: phones.international(number), account })
  })
}

data NoticeView is Json {
  id: Text,
  number: Text,
  reassigned_at: Moment,
  reported_by: Text,
  reported_at: Moment,
}

fn view(number: Number, reassigned_at: Moment, notice: Notice) -> NoticeView {
  NoticeView {
    id: notice.id,
    number: phones.international(number),
    reassigned_at,
    reported_by: notice.reported_by,
    reported_at: notice.reported_at,
  }
}

data Report is Json { number: Text, reassigned_at: Moment }
data Reported is Json { notice: format.Flat<NoticeView>, still_linked: List<StillLinked> }

fn report(staff: Staff, request: Request, new: Report) -> Response {
  // The only answer is the one that the change returns, about the number and time that were sent.
  claim if succeeds {
    any saved_state.Database<State>.write returned sent { identical(sent, result) }
  }

  claim before save(_, _, reported, at) {
    phones.parse(new.number) == reported and at == new.reassigned_at
  }

  number = phones.from_request(new.number)
  database.write(request, staff.caller, (state, tx) => {
    claim if succeeds { save returned _ }

    tx.allow_when_full()
    notice = save(edit state, edit tx, number, new.reassigned_at)
    http.json_of(201, Reported {
      notice: format.Flat(view(number, new.reassigned_at, notice)),
      still_linked: still_linked(state, [number], tx.now),
    })
  })
}

fn list(_: Staff, request: Request, number: Str, wanted: Wanted) -> Page<NoticeView> {
  phone = phones.from_request(number)
  pages.reply(database.read(request, state => {
    state.notices.all()
      .under(phone)
      .page(wanted.from, wanted.limit, ((_, reassigned_at), notice) => {
        view(phone, reassigned_at, notice)
      })
  }))
}
