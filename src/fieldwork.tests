import tasks
import server/scenarios { day, kill, move_clock, start }
import ./scenes {
  Person, access, agent, answer, call, enroll, gateway, in_2024, link, linked, new_phone, office,
  on_day, other_phone, phone, stop_clock_at, visit, with_server,
}

with scenarios

test "a link keeps its role and date through a crash, and only staff see it" {
  with_server(() => {
    expect link(enroll("Wanjiku"), "household", since: "2025-06-01T12:00:00+03:00").status() == 201
    kill()
    start([])
    listed = office().get("/numbers/+254712345678/links")
    expect listed.text_at("items.0.name") == "Wanjiku"
    expect listed.text_at("items.0.role") == "household"
    expect listed.text_at("items.0.since") == "2025-06-01T09:00:00.000Z"
    expect agent().get("/numbers/{other_phone}/links").int_at("items.size") == 0
    expect gateway().get("/numbers/{phone}/links").status() == 403
  })
}

test "a link needs a farmer, a number and a date that has come, and is made only once" {
  with_server(() => {
    wanjiku = linked("Wanjiku")
    expect link(Person { account: 10_000_000, pin: "1234" }, "borrower").status() == 404
    expect link(wanjiku, "borrower", "12345").status() == 400
    expect link(wanjiku, "borrower", other_phone, since: "2072-01-01T00:00:00Z").status() == 400
    expect link(wanjiku, "borrower").text_at("error") == "already_linked"
    expect link(wanjiku, "borrower", other_phone).status() == 201
  })
}

test "a link that has several faults is refused for the first" {
  scenes.with_two_phones((wanjiku, otieno, akinyi) => {
    stop_clock_at(on_day(5))
    expect access(wanjiku) == "full"
    expect answer(link(otieno, "owner", new_phone)) == "201"
    stop_clock_at(on_day(9))
    scenes.upload_late_notice()

    unknown = Person { account: 10_000_000, pin: "1234" }
    expect link(unknown, "owner", since: "{on_day(10)}").status() == 400
    expect link(unknown, "owner", since: in_2024).status() == 404
    expect answer(link(wanjiku, "owner", since: in_2024)) == "409 reassigned"
    expect answer(link(wanjiku, "owner", new_phone)) == "409 has_owner"
    expect answer(link(wanjiku, "borrower", new_phone)) == "409 needs_new_pin"
    expect answer(link(enroll("Kamau"), "owner")) == "201"
    expect answer(link(akinyi, "owner")) == "409 needs_new_pin"
    expect answer(scenes.give_pin(akinyi, "5678")) == "204"
    expect answer(link(akinyi, "owner")) == "409 has_owner"
  })
}

test "a link needs the date of its first use, so that a late notice finds a stale number" {
  with_server(() => {
    (wanjiku, stale) = (linked("Wanjiku"), "0733000000")
    fields = `"number":"0733000000","role":"owner","account":` + "{wanjiku.account}"
    for since in ["", `,"since":null`] {
      expect agent().post("/links", "\{{fields}{since}}").status() == 400
    }

    for list in ["links", "visits"] {
      expect agent().get("/numbers/{stale}/{list}").int_at("items.size") == 0
    }

    expect link(wanjiku, "owner", stale, since: in_2024).status() == 201
    opened = call(wanjiku, stale)
    expect opened.text_at("access") == "full"

    notice = scenes.report_reassigned("2027-02-01T00:00:00+03:00", stale)
    found = office().get("/notices/{notice.text_at("id")}/sessions")
    expect found.text_at("items.0.id") == opened.text_at("id")
    expect found.int_at("items.0.exposed_account") == wanjiku.account
    expect access(wanjiku, stale) == "see_agent"
  })
}

test "when two farmers claim a number at once, only one becomes its owner" {
  with_server(() => {
    people = [enroll("Wanjiku"), enroll("Otieno")]
    statuses = simulate(only: [], () => tasks.map_index(2, i => link(people[i], "owner").status()))
    expect statuses.sorted() == [201, 409]
  })
}

test "a visit ends a pause or a silence, for that farmer alone" {
  with_server(() => {
    (wanjiku, otieno) = (linked("Wanjiku"), linked("Otieno", "household"))
    for _ in 0..5 { _ = call(wanjiku.with_pin("0000")) }
    expect visit(wanjiku, still_uses: true).status() == 201
    expect access(wanjiku) == "full"

    move_clock(day * 200)
    expect access(wanjiku) == "see_agent"
    _ = visit(wanjiku, still_uses: true)
    expect access(wanjiku) == "full" and access(otieno) == "see_agent"
  })
}

test "a link that an agent ends stays on record, and frees the number for another owner" {
  with_server(() => {
    wanjiku = linked("Wanjiku")
    expect visit(wanjiku, still_uses: false).status() == 201
    expect access(wanjiku) == "see_agent"
    expect visit(wanjiku, still_uses: true).text_at("error") == "link_over"
    expect link(wanjiku, "borrower", since: "2026-01-01T00:00:00Z").text_at("error") == "overlaps"

    expect link(wanjiku, "borrower").status() == 201
    expect access(wanjiku) == "full"
    listed = agent().get("/numbers/{phone}/links")
    expect listed.text_at("items.0.role") == "borrower"
    expect listed.text_at("items.0.past.0.role") == "owner"

    visits = office().get("/numbers/{phone}/visits")
    expect visits.int_at("items.size") == 3
    expect visits.text_at("items.1.finding") == "ended"
    expect visits.text_at("items.1.agent") == "agent:amina"
    expect visits.text_at("items.1.at") == listed.text_at("items.0.past.0.ended_at")

    expect link(enroll("Otieno"), "owner").status() == 201
  })
}
