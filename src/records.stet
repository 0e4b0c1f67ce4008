// The routes that take full access: a farmer's name, and their farm records.
import json { Json }
import server/http { Request, Response }
import server/private_rows { Private }
import server/verbs { Verbs }
import ./access
import ./accounts { Account, Record, RecordText }
import ./callers { Gateway }
import ./pages { Page, Wanted }
import ./state { database }

pub fn add_routes(edit router: http.Router<Text>) {
  router.read("GET /sessions/:id/farmer", show_farmer)
  router.read("GET /sessions/:id/records", list)
  router.write("POST /sessions/:id/records", add)
}

data FarmerView is Json { account: Account, name: Text }

fn show_farmer(gateway: Gateway, request: Request, id: Str) -> FarmerView {
  now = Clock.now()
  database.read(request, state => {
    viewer = access.viewer_for(state, gateway, id, now)
    farmer = state.farmer(viewer.account)
    FarmerView { account: viewer.account, name: viewer.read(farmer.name) }
  })
}

data RecordView is Json { id: Text, at: Moment, session: Text, text: Text }

fn list(gateway: Gateway, request: Request, id: Str, wanted: Wanted) -> Page<RecordView> {
  now = Clock.now()
  pages.reply(database.read(request, state => {
    viewer = access.viewer_for(state, gateway, id, now)
    newest_first = state.records.all().under(viewer.account).reversed()
    newest_first.page(wanted.from, wanted.limit, ((_, record_id), row) => {
      record = viewer.read(row)
      RecordView { id: record_id, at: record.at, session: record.session_id, text: record.text }
    })
  }))
}

data NewRecord is Json { text: RecordText }
data Added is Json { id: Text }

fn add(gateway: Gateway, request: Request, id: Str, new: NewRecord) -> Response {
  // A request that repeats an idempotency key skips the change, and its status tells whether its
  // text is the same as the first one's. So a session that's shut mustn't get that far.
  now = Clock.now()
  database.read(request, state => { _ = access.viewer_for(state, gateway, id, now) })

  database.write(request, gateway.caller, (state, tx) => {
    account = access.viewer_for(state, gateway, id, tx.now).account
    record_id = tx.new_id()
    record = Record { at: tx.now, session_id: id, text: new.text }
    state.records.insert((account, record_id), Private(accounts.owner(account), record))
    http.json_of(201, Added { id: record_id })
  })
}
