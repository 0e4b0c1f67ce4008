// The routes by which staff look up what's known about a number.
import json { Json }
import server/http { Request }
import server/verbs { Verbs }
import ./access
import ./accounts { Account }
import ./callers { Staff }
import ./links { Role, Standing, Visit }
import ./pages { Page, Wanted }
import ./phones
import ./state { database }

pub fn add_routes(edit router: http.Router<Text>) {
  router.read("GET /numbers/:number/links", list_links)
  router.read("GET /numbers/:number/visits", list_visits)
}

data LinkView is Json {
  account: Account,
  name: Text,
  role: Role,
  since: Moment,
  standing: Standing,
  last_heard: Moment,
  wrong_pins: Int,
  total_wrong_pins: Int,
  ended_at: Moment?,
  reassigned_at: Moment?,
  past: List<PastLinkView>,
}

data PastLinkView { role: Role, since: Moment, ended_at: Moment?, reassigned_at: Moment? }

fn list_links(staff: Staff, request: Request, number: Str, wanted: Wanted) -> Page<LinkView> {
  phone = phones.from_request(number)
  now = Clock.now()
  pages.reply(database.read(request, state => {
    state.links.all().under(phone).page(wanted.from, wanted.limit, ((_, account), link) => {
      farmer = state.farmer(account)
      LinkView {
        account,
        name: access.name_for_staff(staff, farmer),
        role: link.role,
        since: link.since,
        standing: state.standing(phone, account, link, now),
        last_heard: link.last_heard,
        wrong_pins: link.wrong_pins_in_a_row(now),
        total_wrong_pins: link.total_wrong_pins,
        ended_at: link.ended_at,
        reassigned_at: state.reassignment(phone, link.user_since),
        past: link.past.map(past => PastLinkView {
          role: past.role,
          since: past.since,
          ended_at: past.ended_at,
          reassigned_at: state.reassignment(phone, past.user_since),
        }),
      }
    })
  }))
}

fn list_visits(_: Staff, request: Request, number: Str, wanted: Wanted) -> Page<Visit> {
  phone = phones.from_request(number)
  pages.reply(database.read(request, state => {
    state.visits.all().under(phone).page(wanted.from, wanted.limit, (_, visit) => some(copy visit))
  }))
}
