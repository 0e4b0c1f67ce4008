import server/access_test { Customer }
import server/request_search
import server/scenarios { anonymous, set_disk_fault }
import ./scenes { agent, gateway, office, phone, with_server }

with scenarios

test "each route takes only its own kinds of caller" {
  routes = [
    ("POST", "/farmers", "agent"),
    ("POST", "/farmers/12345678/pin", "agent"),
    ("POST", "/links", "agent"),
    ("POST", "/visits", "agent"),
    ("POST", "/notices", "agent office"),
    ("POST", "/notices/upload", "office"),
    ("GET", "/notices/1/sessions", "agent office"),
    ("GET", "/numbers/0712345678/links", "agent office"),
    ("GET", "/numbers/0712345678/visits", "agent office"),
    ("GET", "/numbers/0712345678/notices", "agent office"),
    ("GET", "/followups", "agent office"),
    ("POST", "/followups/12345678/close", "agent"),
    ("POST", "/sessions", "gateway"),
    ("DELETE", "/sessions/1", "gateway"),
    ("GET", "/sessions/1/farmer", "gateway"),
    ("GET", "/sessions/1/records", "gateway"),
    ("POST", "/sessions/1/records", "gateway"),
    ("POST", "/sessions/1/pin", "gateway"),
  ]

  with_server(() => {
    for (method, path, allowed) in routes {
      expect anonymous().call(method, path, "").status() == 401
      for (kind, client) in [("gateway", gateway()), ("agent", agent()), ("office", office())] {
        expect (client.call(method, path, "").status() != 403) == allowed.contains(kind)
      }
    }
  })
}

test "a guess that can't be counted isn't answered" {
  with_server(() => {
    wanjiku = scenes.linked("Wanjiku")
    set_disk_fault(:full)
    expect scenes.call(wanjiku.with_pin("0000")).status() == 507
    expect scenes.call(wanjiku).status() == 507
  })
}

// Uses each route that writes, so that the search has working requests to vary.
fn use_every_route(name: Str) -> Customer {
  person = scenes.linked(name, "household")
  _ = scenes.visit(person, still_uses: true)
  opened = scenes.session(person)
  _ = scenes.add_record(opened, "{name} planted maize")
  _ = gateway().delete(scenes.session(person))
  _ = scenes.change_pin(scenes.session(scenes.linked(name, "household")), "1234", "7305")
  _ = scenes.give_pin(scenes.linked(name, "borrower"), "5678")
  _ = scenes.report_reassigned("2027-01-01T00:00:00Z")
  _ = office().post("/notices/upload", "number,reassigned_at\n{phone},2027-01-02T00:00:00Z", :text)
  lost = scenes.enroll(name)
  _ = scenes.link(lost, "borrower", scenes.other_phone)
  _ = scenes.report_reassigned(scenes.now(), scenes.other_phone)
  _ = scenes.close_followup(lost)
  Customer { people: [agent(), office(), gateway()] }
}

test "no sequence of requests breaks a rule or gets a 500" (seed: request_search.Seed) {
  request_search.run(with_server, seed, use_every_route)
}
