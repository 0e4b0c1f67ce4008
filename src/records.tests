import server/scenarios { move_clock }
import ./scenes {
  add_record, agent, call, client, enroll, gateway, is_shut, link, linked, office, other_phone,
  session, visit, with_server,
}

with scenarios

test "records follow their farmer, and not the phone" {
  with_server(() => {
    (wanjiku, otieno) = (linked("Wanjiku"), linked("Otieno", "household"))
    for text in ["Planted maize", "Saw armyworm"] {
      expect add_record(session(wanjiku), text).status() == 201
    }

    expect gateway().get("{session(otieno)}/farmer").text_at("name") == "Otieno"
    expect gateway().get("{session(otieno)}/records").int_at("items.size") == 0

    _ = link(wanjiku, "borrower", other_phone)
    borrowed = session(wanjiku, other_phone)
    first = gateway().get("{borrowed}/records?limit=1")
    expect first.text_at("items.0.text") == "Saw armyworm"
    second = gateway().get("{borrowed}/records?from={first.text_at("next")}")
    expect second.text_at("items.0.text") == "Planted maize"
  })
}

test "a record has 1 to 4,000 bytes" {
  with_server(() => {
    opened = session(linked("Wanjiku"))
    longest = "é".repeat(2_000)
    expect add_record(opened, longest).status() == 201
    for text in [longest + "a", ""] { expect add_record(opened, text).status() == 400 }
    expect gateway().post("{opened}/records", `{}`).status() == 400
  })
}

test "a session without full access shows and saves nothing" {
  with_server(() => {
    wanjiku = linked("Wanjiku")
    expect is_shut(session(none))
    expect is_shut(session(wanjiku.with_pin("0000")))
    expect is_shut(session(enroll("Chebet")))
  })
}

test "only the gateway that opened a session can use it" {
  with_server(() => {
    opened = session(linked("Wanjiku"))
    expect client("voice").get("{opened}/farmer").status() == 404
    expect client("voice").delete(opened).status() == 404
    for staff in [agent(), office()] { expect staff.get("{opened}/records").status() == 403 }
  })
}

test "a session ends with its call, or after half an hour" {
  with_server(() => {
    wanjiku = linked("Wanjiku")
    (hung_up, left_open) = (session(wanjiku), session(wanjiku))
    for _ in 0..2 { expect gateway().delete(hung_up).status() == 204 }
    move_clock(29m)
    expect is_shut(hung_up)
    expect gateway().get("{left_open}/farmer").status() == 200
    move_clock(1m)
    expect is_shut(left_open)
  })
}

test "a session ends with its link, and a new link doesn't revive it" {
  with_server(() => {
    wanjiku = linked("Wanjiku")
    opened = session(wanjiku)
    _ = visit(wanjiku, still_uses: false)
    expect is_shut(opened)
    expect link(wanjiku, "borrower").status() == 201
    expect is_shut(opened)
  })
}

test "a repeated request saves one record, and is refused once its session is shut" {
  with_server(() => {
    wanjiku = linked("Wanjiku")
    opened = session(wanjiku)
    repeating = gateway().with_header("idempotency-key", "one")
    (path, body) = ("{opened}/records", `{"text":"Planted maize"}`)
    first = repeating.post(path, body)
    expect first.status() == 201 and repeating.post(path, body).body == first.body
    expect gateway().get(path).int_at("items.size") == 1

    _ = scenes.report_reassigned(scenes.now())
    expect repeating.post(path, body).status() == 403
    expect repeating.post(path, `{"text":"Sold the cow"}`).status() == 403
  })
}

test "a record is suspect if its session was opened at or after a reassignment, and stays so" {
  with_server(() => {
    wanjiku = linked("Wanjiku")
    _ = link(wanjiku, "borrower", other_phone)
    move_clock(1m)
    early = session(wanjiku)
    move_clock(1m)
    late = session(wanjiku)
    for opened in [late, early, session(wanjiku, other_phone)] {
      expect add_record(opened, "Planted maize").status() == 201
    }

    before_all = scenes.report_reassigned("2020-01-01T00:00:00Z").text_at("id")
    opened_at = office().get("/notices/{before_all}/sessions").text_at("items.1.opened_at")
    expect scenes.suspects(late) == [false, false, false]

    _ = scenes.report_reassigned(opened_at)
    _ = scenes.give_pin(wanjiku, "5678")
    expect link(wanjiku, "owner").status() == 201
    back = session(wanjiku.with_pin("5678"))
    _ = add_record(back, "Sprayed")
    expect scenes.suspects(back) == [false, false, false, true]
  })
}
