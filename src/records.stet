// The routes that take full access: a farmer's name, and their farm records.
import json { Json }
import server/http { Request, Response }
import server/private_rows { Private }
import server/saved_state { Tx }
import server/verbs { Verbs }
import ./access { Viewer }
import ./accounts { Account, Record, RecordText }
import ./callers { Gateway }
import ./exposure
import ./pages { Page, Wanted }
import ./state { State, database }

pub fn add_routes(edit router: http.Router<Text>) {
  router.read("GET /sessions/:id/farmer", show_farmer)
  router.read("GET /sessions/:id/records", list)
  router.write("POST /sessions/:id/records", add)
}

pub data FarmerView is Json { account: Account, name: Text }

fn show_farmer(gateway: Gateway, request: Request, id: Str) -> FarmerView {
  now = Clock.now()
  database.read(request, state => farmer_view(state, access.viewer_for(state, gateway, id, now)))
}

// privacy.stet proves that this depends on nobody else's name or records.
pub fn farmer_view(state: State, viewer: Viewer) -> FarmerView {
  farmer = state.farmer(viewer.account)
  FarmerView { account: viewer.account, name: viewer.read(farmer.name) }
}

data RecordView is Json { id: Text, at: Moment, session: Text, text: Text, suspect: Bool = false }

fn list(gateway: Gateway, request: Request, id: Str, wanted: Wanted) -> Page<RecordView> {
  now = Clock.now()
  database.read(request, state => page(state, access.viewer_for(state, gateway, id, now), wanted))
}

fn page(state: State, viewer: Viewer, wanted: Wanted) -> Page<RecordView> {
  // Whatever the cursor, a page has only the viewer's own records.
  claim every item in result.items { state.records.row((viewer.account, item.id)) is not none }

  newest_first = state.records.all().under(viewer.account).reversed()
  var found = newest_first.page(wanted.from, wanted.limit, ((_, record_id), row) => {
    record = viewer.read(row)
    RecordView { id: record_id, at: record.at, session: record.session_id, text: record.text }
  })

  for edit item in found.items {
    item.suspect = did_expose(state, item.session, viewer.account)
  }

  pages.reply(found)
}

// This is worked out at each read, since a notice may come at any time.
fn did_expose(state: State, session_id: Str, account: Account) -> Bool {
  (key, session) =
    state.sessions.find(it => it.id, session_id) else panic("a session is never removed")
  exposure.exposed_by_any_notice(state, key, session) == account
}

data NewRecord is Json { text: RecordText }
data Added is Json { id: Text }

fn add(gateway: Gateway, request: Request, id: Str, new: NewRecord) -> Response {
  // A request that repeats an idempotency key skips the change, and its status tells whether its
  // text is the same as the first one's. So a session that's shut mustn't get that far.
  claim before saved_state.Database<State>.write(_, _, _, _) { access.viewer_for returned _ }

  now = Clock.now()
  database.read(request, state => { _ = access.viewer_for(state, gateway, id, now) })
  database.write(request, gateway.caller, (state, tx) => {
    http.json_of(201, Added { id: save(edit state, edit tx, gateway, id, new.text) })
  })
}

// Returns the new record's id.
fn save(edit state: State, edit tx: Tx, gateway: Gateway, id: Str, text: RecordText) -> Text {
  // It's filed under the account that the session opens, and no other.
  claim if succeeds {
    any access.viewer_for returned viewer {
      state.records.differs_only_at(old state.records, (viewer.account, result))
        and state.records.row((viewer.account, result))
          == Private(accounts.owner(viewer.account), Record { at: tx.now, session_id: id, text })
    }
  }

  account = access.viewer_for(state, gateway, id, tx.now).account
  record_id = tx.new_id()
  record = Record { at: tx.now, session_id: id, text }
  state.records.insert((account, record_id), Private(accounts.owner(account), record))
  record_id
}
