// Steps that the scenario tests share. They run the real server on a simulated network, disk and
// clock, which starts on 2027-03-01.
import json
import time
import server/scenarios { Reply, TestClient, as_user, checkpoint, day, move_clock }
import ./main

pub const pin_key = "a-key-that-is-only-used-in-these-tests"

pub fn with_server(scene: fn()) { with_files([], scene) }

pub fn with_files(files: [(Str, [u8])], scene: fn()) {
  scenarios.run(
    main.main,
    settings: [
      "GATEWAY_TOKENS=ussd:{token("ussd")},voice:{token("voice")}",
      "AGENT_TOKENS=amina:{token("amina")}",
      "OFFICE_TOKENS=baraka:{token("baraka")}",
      "PIN_KEY={pin_key}",
    ],
    files: files,
    scene,
  )
}

fn token(name: Str) -> Text { "the-test-token-of-{name}" }

pub fn client(name: Str) -> TestClient {
  as_user(name).with_header("authorization", "Bearer {token(name)}")
}

pub fn gateway() -> TestClient { client("ussd") }
pub fn agent() -> TestClient { client("amina") }
pub fn office() -> TestClient { client("baraka") }

// A reply's status, and its error if it has one, as in "201" or "409 has_owner".
pub fn answer(reply: Reply) -> Text {
  if reply.status() < 400 {
    "{reply.status()}"
  } else {
    "{reply.status()} {reply.text_at("error")}"
  }
}

pub data Person { account: Int, pin: Text }

pub fn enroll(name: Str, pin: Str = "1234") -> Person {
  reply = agent().post("/farmers", json.object().put("name", name).put("pin", pin).finish())
  Person { account: reply.int_at("account"), pin }
}

// The number that most scenes are about, and another.
pub const phone = "0712345678"
pub const other_phone = "0110000001"

// By default, the farmer has only just begun to use the number.
pub fn link(person: Person, role: Str, number: Str = phone, since: Str? = none) -> Reply {
  body = json.object().put("number", number).put("account", person.account).put("role", role)
  agent().post("/links", body.put("since", since else now()).finish())
}

pub fn visit(person: Person, still_uses: Bool, number: Str = phone) -> Reply {
  body = json.object().put("number", number).put("account", person.account)
  agent().post("/visits", body.put("still_uses", still_uses).finish())
}

// Enrolls a farmer, and links them to `phone`.
pub fn linked(name: Str, role: Str = "owner", pin: Str = "1234") -> Person {
  person = enroll(name, pin)
  expect link(person, role).status() == 201
  person
}

pub fn Person.with_pin(self, pin: Str) -> Person { Person { account: @account, pin } }

// Opens a session as this person, or as someone who doesn't say who they are.
pub fn call(person: Person?, number: Str = phone) -> Reply {
  body = json.object().put("number", number).put("account", person?.account).put("pin", person?.pin)
  gateway().post("/sessions", body.finish())
}

pub fn access(person: Person, number: Str = phone) -> Text {
  call(person, number).text_at("access")
}

// Keys in a wrong PIN under this farmer's code.
pub fn guess(person: Person, number: Str = phone) -> Text {
  access(person.with_pin("0000"), number)
}

// Makes up to 29 guesses, with the farmer's own call after each four, so that no pause begins.
pub fn guess_between_calls(person: Person, times: Int, number: Str = phone) {
  for count in 1..=times {
    expect guess(person, number) == "general_advice"
    if count % 4 == 0 { expect access(person, number) == "full" }
  }
}

// Opens a session, and returns its path.
pub fn session(person: Person?, number: Str = phone) -> Text {
  "/sessions/{call(person, number).text_at("id")}"
}

pub fn add_record(session_path: Str, text: Str) -> Reply {
  gateway().post("{session_path}/records", json.object().put("text", text).finish())
}

// Returns whether every route that takes full access refuses this session.
pub fn is_shut(session_path: Str) -> Bool {
  gateway().get("{session_path}/farmer").status() == 403
    and gateway().get("{session_path}/records").status() == 403
    and add_record(session_path, "Sold the cow").status() == 403
}

// The server's time, as it's written in requests and replies.
pub fn now() -> Text { time.format(Moment.from_ms(checkpoint().at)) }

pub fn moment(text: Str) -> Moment { time.parse(text) else panic("a test has a bad time") }

// A request takes a few milliseconds to arrive, so only a stopped clock can test an exact moment.
pub fn stop_clock_at(at: Moment) {
  scenarios.main_host().set_clock_speed(0)
  move_clock(at - Moment.from_ms(checkpoint().at))
}

pub const in_2024 = "2024-03-01T00:00:00+03:00"
pub const otienos_phone = "0722000000"
pub const new_phone = "0733000000"

pub fn on_day(number: Int) -> Moment { moment("2027-03-02T09:00:00Z") + day * number }

// Wanjiku owns `phone`, and Akinyi borrows it. Otieno owns his, and Wanjiku is in its household.
pub fn with_two_phones(scene: fn(Person, Person, Person)) {
  with_server(() => {
    wanjiku = enroll("Wanjiku", "4821")
    otieno = enroll("Otieno", "2222")
    akinyi = enroll("Akinyi", "3333")
    stop_clock_at(on_day(0))
    expect link(wanjiku, "owner", phone, in_2024).status() == 201
    expect link(akinyi, "borrower", phone, in_2024).status() == 201
    expect link(otieno, "owner", otienos_phone, in_2024).status() == 201
    expect link(wanjiku, "household", otienos_phone, in_2024).status() == 201
    scene(wanjiku, otieno, akinyi)
  })
}

// By default this spells `phone` another way, as a carrier would.
pub fn report_reassigned(at: Str, number: Str = "254712345678") -> Reply {
  body = json.object().put("number", number).put("reassigned_at", at)
  office().post("/notices", body.finish())
}

pub data Pair is json.Json { number: Text, account: Int }

pub fn still_linked(reply: Reply) -> List<Pair> {
  expect reply.status() == 201
  json.decode_strict<List<Pair>>(reply.json_at("still_linked"))
}

pub fn upload_late_notice() {
  file = "number,reassigned_at\n{phone},{time.format(on_day(3))}\n"
  expect office().post("/notices/upload", file, :text).status() == 201
}

// An agent gives the farmer a new PIN.
pub fn give_pin(person: Person, pin: Str) -> Reply {
  agent().post("/farmers/{person.account}/pin", json.object().put("pin", pin).finish())
}

// The farmer's own change, during a call.
pub fn change_pin(session_path: Str, old_pin: Str, pin: Str) -> Reply {
  body = json.object().put("old_pin", old_pin).put("pin", pin)
  gateway().post("{session_path}/pin", body.finish())
}

// A farmer's item in a number's list of links, without its names and dates.
pub data Listed is json.Json { standing: Text, wrong_pins: Int, total_wrong_pins: Int }

pub fn listed(person: Person, number: Str = phone) -> Listed {
  reply = agent().get("/numbers/{number}/links")
  for i in 0..reply.int_at("items.size") {
    if reply.int_at("items.{i}.account") == person.account {
      return json.decode<Listed>(reply.json_at("items.{i}"))
    }
  }

  panic("that farmer has no link to the number")
}

// Whether each of a session's records is marked, newest first.
pub fn suspects(session_path: Str) -> List<Bool> {
  reply = gateway().get("{session_path}/records?limit=1000")
  List.filled_by(
    reply.int_at("items.size"),
    i => json.decode<Bool>(reply.json_at("items.{i}.suspect")),
  )
}

pub data ListedLink { number: Text, role: Text, standing: Text }
pub data Followup is json.Json { account: Int, name: Text, reason: Text, links: List<ListedLink> }

// Reads every page of the agents' list.
pub fn followup_items(limit: Int = 100) -> List<Followup> {
  var items = List<Followup>(), from = ""
  loop {
    reply = agent().get("/followups?limit={limit}&from={from}")
    expect reply.int_at("items.size") <= limit
    items.append(json.decode<List<Followup>>(reply.json_at("items")))
    if reply.json_at("next") == "null" { return items }
    from = reply.text_at("next")
  }
}

pub fn followups(limit: Int = 100) -> List<Text> {
  followup_items(limit).map(item => "{item.name} {item.reason}")
}

pub fn close_followup(person: Person) -> Reply {
  agent().post("/followups/{person.account}/close", "")
}
