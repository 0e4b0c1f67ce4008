// The agents' list, with two phones that three farmers share.
import tasks
import time
import server/scenarios { kill, move_clock, start }
import ./scenes {
  Person, access, add_record, agent, answer, close_followup, followups, give_pin, guess,
  guess_between_calls, link, listed, new_phone, now, office, on_day, otienos_phone, phone, session,
  stop_clock_at, suspects, upload_late_notice, visit, with_server, with_two_phones,
}

with scenarios

fn add_record_on(day_number: Int, person: Person, number: Str = phone) -> Text {
  stop_clock_at(on_day(day_number))
  opened = session(person, number)
  expect add_record(opened, "Planted maize").status() == 201
  opened
}

test "an exposed farmer is listed first, until she has a new PIN" {
  with_two_phones((wanjiku, otieno, akinyi) => {
    for day_number in [1, 5] { _ = add_record_on(day_number, wanjiku) }
    under_way = add_record_on(9, wanjiku, otienos_phone)
    move_clock(1m)
    upload_late_notice()

    expect scenes.is_shut(under_way)
    expect access(wanjiku, otienos_phone) == "see_agent" and access(otieno, otienos_phone) == "full"
    expect followups() == ["Wanjiku exposed", "Akinyi cut_off"]
    list = agent().get("/followups")
    expect list.int_at("items.0.account") == wanjiku.account
    expect list.int_at("items.1.account") == akinyi.account
    expect list.json_at("items.0.links")
      == `[{"number":"+254712345678","role":"owner","standing":"reassigned"},`
        + `{"number":"+254722000000","role":"household","standing":"needs_new_pin"}]`

    kill()
    start([])
    expect agent().get("/followups").body == list.body
    expect followups(limit: 1) == followups()

    for refused in [visit(wanjiku, true, otienos_phone), link(wanjiku, "owner", new_phone)] {
      expect refused.status() == 409 and refused.text_at("error") == "needs_new_pin"
    }

    not_closed = close_followup(wanjiku)
    expect not_closed.status() == 409 and not_closed.text_at("error") == "exposed"
    expect give_pin(wanjiku, "5678").status() == 204
    renewed = wanjiku.with_pin("5678")
    expect followups() == ["Akinyi cut_off"]
    expect suspects(session(renewed, otienos_phone)) == [false, true, false]

    expect scenes.report_reassigned(time.format(on_day(0))).status() == 201
    expect suspects(session(renewed, otienos_phone)) == [false, true, true]
  })
}

test "a farmer whom an agent gave a new PIN before the notice came isn't exposed" {
  with_two_phones((wanjiku, _, _) => {
    _ = add_record_on(5, wanjiku)
    stop_clock_at(on_day(7))
    expect give_pin(wanjiku, "5678").status() == 204
    stop_clock_at(on_day(9))
    upload_late_notice()
    expect followups() == ["Akinyi cut_off"]
    expect suspects(session(wanjiku.with_pin("5678"), otienos_phone)) == [true]
  })
}

test "a silence alone lists nobody, until she calls from that number after it has run out" {
  with_two_phones((_, _, akinyi) => {
    stop_clock_at(on_day(30))
    expect listed(akinyi).standing == "silent" and followups().is_empty()
    expect access(akinyi, otienos_phone) == "see_agent" and followups().is_empty()
    expect access(akinyi.with_pin(each("3333", "0000"))) == "see_agent"
    expect followups() == ["Akinyi silent"]
    expect visit(akinyi, still_uses: true).status() == 201 and followups().is_empty()

    stop_clock_at(on_day(60))
    expect listed(akinyi).standing == "silent" and followups().is_empty()
  })
}

test "a link that falls silent while it's locked keeps its farmer on the list" {
  with_two_phones((_, _, akinyi) => {
    stop_clock_at(on_day(16))
    for _ in 0..2 { _ = guess(akinyi) }
    expect followups() == ["Akinyi locked"]
    stop_clock_at(on_day(30) - 1ms)
    expect followups() == ["Akinyi locked"]
    stop_clock_at(on_day(30))
    expect followups() == ["Akinyi silent"]
    expect visit(akinyi, still_uses: true).status() == 201 and followups().is_empty()
  })
}

test "a silence doesn't list a farmer who was only paused, or whose lock's follow-up was closed" {
  with_two_phones((wanjiku, _, akinyi) => {
    stop_clock_at(on_day(16))
    for _ in 0..5 { _ = guess(wanjiku) }
    for _ in 0..2 { _ = guess(akinyi) }
    expect close_followup(akinyi).status() == 204
    stop_clock_at(on_day(180))
    expect listed(wanjiku).standing == "silent" and listed(akinyi).standing == "silent"
    expect followups().is_empty()
  })
}

test "a call counts toward a silence even if it was refused for another reason" {
  with_two_phones((wanjiku, _, _) => {
    _ = add_record_on(5, wanjiku)
    upload_late_notice()
    (called_at, reason) = each((on_day(120) - 1ms, "cut_off"), (on_day(120), "silent"))
    stop_clock_at(called_at)
    expect access(wanjiku, otienos_phone) == "see_agent"
    stop_clock_at(on_day(121))
    expect give_pin(wanjiku, "5678").status() == 204
    expect followups().has("Wanjiku {reason}")
  })
}

test "wrong PINs list a farmer once they need an agent, and a pause doesn't" {
  with_two_phones((wanjiku, otieno, akinyi) => {
    stop_clock_at(on_day(1))
    guess_between_calls(otieno, 29, otienos_phone)
    expect guess(otieno, otienos_phone) == "see_agent"

    stop_clock_at(on_day(16))
    for _ in 0..2 { _ = guess(akinyi) }
    for _ in 0..5 { _ = guess(wanjiku) }
    expect listed(wanjiku).standing == "paused"
    expect followups() == ["Otieno needs_new_pin", "Akinyi locked"]
    expect give_pin(otieno, "5678").status() == 204
    expect followups() == ["Akinyi locked"]

    before = listed(akinyi)
    expect close_followup(akinyi).status() == 204 and followups().is_empty()
    expect listed(akinyi) == before
    expect access(akinyi) == "see_agent" and followups() == ["Akinyi locked"]
    expect visit(akinyi, still_uses: true).status() == 201 and followups().is_empty()
  })
}

test "a farmer is cut off once she has no other phone" {
  with_two_phones((_, _, akinyi) => {
    stop_clock_at(on_day(9))
    upload_late_notice()
    expect followups() == ["Akinyi cut_off"]
    visits = agent().get("/numbers/{phone}/visits").body
    expect close_followup(akinyi).status() == 204 and close_followup(akinyi).status() == 404
    expect agent().get("/numbers/{phone}/visits").body == visits
    kill()
    start([])
    expect followups().is_empty()
    upload_late_notice()
    expect followups().is_empty()

    expect access(akinyi) == "see_agent" and followups() == ["Akinyi cut_off"]
    expect link(akinyi, "owner", new_phone).status() == 201 and followups().is_empty()

    stop_clock_at(on_day(120) - 1ms)
    expect followups().is_empty()
    stop_clock_at(on_day(120))
    expect followups() == ["Wanjiku cut_off"]
  })
}

test "a farmer isn't cut off from a phone that she had left, or while another is only paused" {
  with_two_phones((wanjiku, _, akinyi) => {
    stop_clock_at(on_day(9))
    expect visit(akinyi, still_uses: false).status() == 201
    for _ in 0..5 { _ = guess(wanjiku, otienos_phone) }
    upload_late_notice()
    expect followups().is_empty()
  })
}

test "pages go by account code, and go on from a farmer who has since left the list" {
  with_server(() => {
    people = List.filled_by(5, i => scenes.linked("{i}", "borrower")).sorted_by(it => it.account)
    _ = scenes.report_reassigned(now())
    first = agent().get("/followups?limit=2")
    expect agent().get("/followups?limit=2&from=nonsense").body == first.body
    expect link(people[1], "owner", new_phone).status() == 201

    rest = agent().get("/followups?limit=3&from={first.text_at("next")}")
    for i in 0..2 {
      expect first.int_at("items.{i}.account") == people[i].account
    }

    for i in 0..3 {
      expect rest.int_at("items.{i}.account") == people[2 + i].account
    }

    expect rest.json_at("next") == "null"
  })
}

test "staff read one list, and only an agent closes what's on it" {
  with_two_phones((_, otieno, akinyi) => {
    stop_clock_at(on_day(9))
    upload_late_notice()
    expect office().get("/followups").body == agent().get("/followups").body
    expect scenes.gateway().get("/followups").status() == 403
    for client in [scenes.gateway(), office()] {
      expect client.post("/followups/{akinyi.account}/close", "").status() == 403
    }

    for person in [otieno, Person { account: 10_000_000, pin: "1234" }] {
      expect close_followup(person).status() == 404
    }

    expect followups() == ["Akinyi cut_off"]
  })
}

test "a closed follow-up is reopened by a notice that cuts off a link, but not by one that's over" {
  with_two_phones((_, _, akinyi) => {
    stop_clock_at(on_day(9))
    upload_late_notice()
    expect close_followup(akinyi).status() == 204
    for number in [otienos_phone, new_phone] { _ = link(akinyi, "borrower", number) }
    for _ in 0..6 { expect guess(akinyi, new_phone) == "general_advice" }
    _ = visit(akinyi, still_uses: false, number: otienos_phone)
    stop_clock_at(on_day(39))
    expect access(akinyi, scenes.other_phone) == "see_agent"

    // One link is reassigned already, one has ended, and one began after that day.
    for (number, day_number) in [(phone, 2), (otienos_phone, 10), (new_phone, 8)] {
      _ = scenes.report_reassigned(time.format(on_day(day_number)), number)
      expect not followups().has("Akinyi cut_off")
    }

    _ = scenes.report_reassigned(time.format(on_day(9)), new_phone)
    expect followups().has("Akinyi cut_off")
  })
}

test "a closed follow-up is reopened by an exposure, and stays open after the new PIN" {
  with_two_phones((_, _, akinyi) => {
    _ = add_record_on(2, akinyi)
    stop_clock_at(on_day(9))
    upload_late_notice()
    expect close_followup(akinyi).status() == 204
    _ = scenes.report_reassigned(time.format(on_day(2)))
    expect followups() == ["Akinyi exposed"]
    expect give_pin(akinyi, "5678").status() == 204
    expect followups() == ["Akinyi cut_off"]
  })
}

test "a closed follow-up outlasts a visit and 30 wrong old PINs, until her next call" {
  with_two_phones((_, _, akinyi) => {
    stop_clock_at(on_day(31))
    expect access(akinyi) == "see_agent"
    expect close_followup(akinyi).status() == 204
    expect visit(akinyi, still_uses: true).status() == 201
    opened = session(akinyi)
    for _ in 0..30 {
      expect answer(scenes.change_pin(opened, "1111", "7305")) == "403 wrong_pin"
    }

    expect listed(akinyi).standing == "needs_new_pin" and followups().is_empty()
    expect access(akinyi) == "see_agent" and followups() == ["Akinyi needs_new_pin"]
  })
}

test "a page has 1 to 1,000 farmers" {
  with_server(() => {
    for (limit, status) in [(0, 400), (1, 200), (1000, 200), (1001, 400)] {
      expect agent().get("/followups?limit={limit}").status() == status
    }
  })
}

test "of two agents who close at once one succeeds, and no close hides an exposure" {
  with_server(() => {
    wanjiku = scenes.linked("Wanjiku")
    before_her_call = now()
    _ = access(wanjiku)
    move_clock(1m)
    _ = scenes.report_reassigned(now())
    is_racing_notice = each(false, true)
    statuses = simulate(only: [], () => tasks.map_index(2, i => {
      if i == 0 and is_racing_notice { return scenes.report_reassigned(before_her_call).status() }
      close_followup(wanjiku).status()
    }))

    if is_racing_notice {
      expect statuses[0] == 201 and statuses[1] is 204 | 409
      expect followups() == ["Wanjiku exposed"]
    } else {
      expect statuses.sorted() == [204, 404] and followups().is_empty()
    }
  })
}
