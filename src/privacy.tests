// Each scene runs twice, and only Wanjiku's name or records differ. Every call from her old number
// comes through one gateway, which has to be sent the same bytes both times. She uses the other.
import json
import server/scenarios { Reply, TestClient, move_clock }
import server/two_worlds
import ./scenes {
  Person, add_record, agent, client, gateway, link, linked, now, other_phone, report_reassigned,
  session, with_server,
}

with scenarios

fn her_gateway() -> TestClient { client("voice") }

// Returns the path of a session that she opens from a phone that's still hers.
fn session_elsewhere(wanjiku: Person) -> Text {
  expect link(wanjiku, "borrower", other_phone).status() == 201
  body = json.object().put("number", other_phone).put("account", wanjiku.account)
  "/sessions/{her_gateway().post("/sessions", body.put("pin", wanjiku.pin).finish()).text_at("id")}"
}

fn write(by: TestClient, session_path: Str, text: Str) -> Reply {
  by.post("{session_path}/records", json.object().put("text", text).finish())
}

// The new holder has her card, her PIN and a session of hers, and also an account of his own.
// Returns the path of his own session.
fn reassign_and_pry(wanjiku: Person, under_way: Str, cursor: Str = "") -> Text {
  expect report_reassigned(now()).status() == 201
  move_clock(1m)
  kiprop = linked("Kiprop")
  own = session(kiprop)
  for text in ["Planted beans", "Bought a goat"] { expect add_record(own, text).status() == 201 }

  paths = [under_way, session(wanjiku), session(wanjiku.with_pin("0000")), session(none), own]
  for path in paths {
    _ = add_record(path, "Planted maize")
    _ = gateway().get("{path}/farmer")
    _ = gateway().get("{path}/records?from={cursor}")
    _ = gateway().get("{path}/records?limit=1")
  }

  next = gateway().get("{own}/records?limit=1").text_at("next")
  expect gateway().get("{own}/records?from={next}").int_at("items.size") == 2
  own
}

test "a new holder can't tell an earlier user's name" {
  two_worlds.run(with_server, worlds => {
    enrolled = worlds.secretly_either(
      owner: her_gateway(),
      outsiders: [gateway()],
      () => agent().post("/farmers", `{"name":"Wanjiku","pin":"1234"}`),
      () => agent().post("/farmers", `{"name":"Kiprop","pin":"1234"}`),
    )

    wanjiku = Person { account: enrolled.int_at("account"), pin: "1234" }
    _ = link(wanjiku, "owner")
    _ = session_elsewhere(wanjiku)
    _ = reassign_and_pry(wanjiku, session(wanjiku))
  })
}

test "a new holder can't tell whether an earlier user has a record, even with her page's cursor" {
  two_worlds.run(with_server, worlds => {
    wanjiku = linked("Wanjiku")
    hers = session_elsewhere(wanjiku)
    for text in ["Saw armyworm", "Sprayed"] { _ = write(her_gateway(), hers, text) }
    cursor = her_gateway().get("{hers}/records?limit=1").text_at("next")
    _ = worlds.secretly(
      owner: her_gateway(),
      outsiders: [gateway()],
      () => write(her_gateway(), hers, "Planted maize"),
    )

    _ = reassign_and_pry(wanjiku, session(wanjiku), cursor)
  })
}

test "a new holder can't test a guess at a record by repeating its request" {
  two_worlds.run(with_server, worlds => {
    wanjiku = linked("Wanjiku")
    _ = session_elsewhere(wanjiku)
    under_way = session(wanjiku)
    repeating = gateway().with_header("idempotency-key", "her-record")
    _ = worlds.secretly_either(
      owner: her_gateway(),
      outsiders: [gateway()],
      () => write(repeating, under_way, "Planted maize"),
      () => write(repeating, under_way, "Sold the cow"),
    )

    own = reassign_and_pry(wanjiku, under_way)
    _ = write(repeating, under_way, "Planted maize")
    _ = write(repeating, session(none), "Planted maize")
    _ = write(repeating, own, "Planted maize")
  })
}
