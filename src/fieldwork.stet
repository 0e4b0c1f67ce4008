// The routes by which agents say who uses which phone.
import error
import json { Json }
import server/http { Request, Response }
import server/saved_state { Tx }
import server/verbs { Verbs }
import ./accounts { Account }
import ./callers { Agent }
import ./links { Link, Role }
import ./phones { Number }
import ./state { State, database }

pub fn add_routes(edit router: http.Router<Text>) { router.write("POST /links", add_link) }

data NewLink is Json { number: Text, account: Account, role: Role, since: Moment? }

fn add_link(agent: Agent, request: Request, new: NewLink) -> Response {
  number = phones.from_request(new.number)
  database.write(request, agent.caller, (state, tx) => {
    start_link(edit state, edit tx, number, new.account, new.role, new.since else tx.now)
    http.empty(201)
  })
}

pub fn start_link(
  edit state: State,
  edit tx: Tx,
  number: Number,
  account: Account,
  role: Role,
  since: Moment,
) {
  if since > tx.now { fail error.bad_request("A link can't begin in the future.") }
  if not state.farmers.has(account) { fail error.not_found() }
  if state.links.has((number, account)) {
    fail error.conflict("End this farmer's link first.", code: "already_linked")
  }

  // Someone who says that they own another's number may be its new holder, so the agent has to
  // find out what became of the first owner.
  if role is :owner and has_owner(state, number) {
    fail error.conflict("This number already has an owner.", code: "has_owner")
  }

  state.links.put((number, account), Link { id: tx.new_id(), role, since, last_heard: tx.now })
}

fn has_owner(state: State, number: Number) -> Bool {
  state.links.all().under(number).any(row => row.value().role is :owner)
}
