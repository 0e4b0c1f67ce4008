import server/scenarios { day, kill, move_clock, start }
import ./scenes {
  Pair, access, add_record, agent, call, enroll, gateway, is_shut, link, linked, now, on_day,
  other_phone, phone, report_reassigned, session, stop_clock_at, visit, with_server,
}

with scenarios

test "after a report, the new holder gets nothing, even with the old user's card and PIN" {
  with_server(() => {
    (wanjiku, otieno) = (linked("Wanjiku"), linked("Otieno", "borrower"))
    _ = link(wanjiku, "borrower", other_phone)
    _ = add_record(session(wanjiku), "Planted maize")
    move_clock(day)
    under_way = session(wanjiku)
    expect report_reassigned(now()).status() == 201

    expect is_shut(under_way)
    for person in [wanjiku, wanjiku.with_pin("0000"), otieno, enroll("Never linked")] {
      reply = call(person)
      id = reply.text_at("id")
      expect reply.body == json.object().put("id", id).put("access", "see_agent").finish()
      expect is_shut("/sessions/{id}")
    }

    expect call(none).text_at("access") == "general_advice"
    expect gateway().get("{session(wanjiku, other_phone)}/records").contains("Planted maize")
  })
}

test "the new holder can own the number, and a late notice leaves their link alone" {
  with_server(() => {
    _ = linked("Wanjiku")
    move_clock(day)
    true_date = now()
    move_clock(day)
    _ = report_reassigned(now())
    move_clock(day)
    kiprop = linked("Kiprop")
    _ = report_reassigned(true_date)

    expect gateway().get("{session(kiprop)}/farmer").text_at("name") == "Kiprop"
    expect agent().get("/numbers/{phone}/notices").int_at("items.size") == 2
  })
}

test "nothing that an agent did before a late notice keeps an earlier user on the number" {
  with_server(() => {
    (wanjiku, otieno) = (linked("Wanjiku"), linked("Otieno", "borrower"))
    move_clock(day)
    reassigned_at = now()
    move_clock(day)
    _ = visit(wanjiku, still_uses: true)
    _ = visit(otieno, still_uses: false)
    expect link(otieno, "household").status() == 201

    _ = report_reassigned(reassigned_at)
    expect access(wanjiku) == "see_agent" and access(otieno) == "see_agent"
    expect visit(wanjiku, still_uses: true).text_at("error") == "link_over"
    expect link(wanjiku, "owner").status() == 409
    listed = agent().get("/numbers/{phone}/links")
    expect listed.text_at("items.0.standing") == "reassigned"
    expect listed.text_at("items.0.reassigned_at") == reassigned_at
  })
}

test "a clock that's set back doesn't let a second link begin before the first" {
  with_server(() => {
    wanjiku = linked("Wanjiku")
    move_clock(-day)
    _ = visit(wanjiku, still_uses: false)
    expect link(wanjiku, "borrower").text_at("error") == "overlaps"

    move_clock(day)
    expect link(wanjiku, "borrower").status() == 201
  })
}

test "a link that began at the very moment of the reassignment is an earlier user's" {
  with_server(() => {
    (wanjiku, kiprop) = (enroll("Wanjiku"), enroll("Kiprop"))
    moment = "2027-02-01T00:00:00+03:00"
    _ = link(wanjiku, "borrower", since: moment)
    _ = link(kiprop, "owner", since: "2027-02-01T00:00:00.001+03:00")
    _ = report_reassigned(moment)
    expect access(wanjiku) == "see_agent" and access(kiprop) == "full"
    expect link(enroll("Otieno"), "borrower", since: moment).text_at("error") == "reassigned"
  })
}

test "a report from the future is refused, and a repeated one is saved once" {
  with_server(() => {
    expect report_reassigned("2072-02-01T00:00:00Z").status() == 400
    first = report_reassigned("2027-02-01T00:00:00Z")
    expect report_reassigned("2027-02-01T03:00:00+03:00").body == first.body
    expect agent().get("/numbers/{phone}/notices").int_at("items.size") == 1
  })
}

test "a repeated key gets the first still_linked, and a new key gets the present one" {
  scenes.with_two_phones((wanjiku, _, akinyi) => {
    stop_clock_at(on_day(9))
    body = `{"number":"0712345678","reassigned_at":"2017-03-05T09:00:00Z"}`
    repeating = scenes.office().with_header("idempotency-key", "one")
    first = repeating.post("/notices", body)
    expect scenes.still_linked(first).map(pair => pair.account)
      == [wanjiku.account, akinyi.account].sorted()

    expect visit(akinyi, still_uses: false).status() == 201
    kill()
    start([])
    repeat = repeating.post("/notices", body)
    expect repeat.status() == 201 and repeat.body == first.body

    again = scenes.office().with_header("idempotency-key", "two").post("/notices", body)
    expect again.text_at("id") == first.text_at("id")
    expect scenes.still_linked(again)
      == [Pair { number: "+254712345678", account: wanjiku.account }]
  })
}
