import tasks
import server/scenarios { day, move_clock, power_loss, start }
import ./scenes {
  Listed, access, call, give_pin, is_shut, link, linked, listed, now, other_phone,
  report_reassigned, session, visit, with_server,
}

with scenarios

test "an exposed PIN stops on every number, isn't counted, and only a new PIN ends that" {
  with_server(() => {
    (wanjiku, otieno) = (linked("Wanjiku"), scenes.enroll("Otieno"))
    for person in [wanjiku, otieno] { _ = link(person, "household", other_phone) }
    reassigned_at = now()
    _ = call(wanjiku)
    under_way = session(wanjiku, other_phone)
    _ = report_reassigned(reassigned_at)
    power_loss()
    start([])

    expect is_shut(under_way) and access(otieno, other_phone) == "full"
    for pin in ["1234", "0000"] {
      expect access(wanjiku.with_pin(pin), other_phone) == "see_agent"
    }

    expect listed(wanjiku, other_phone)
      == Listed { standing: "needs_new_pin", wrong_pins: 0, total_wrong_pins: 0 }
    expect visit(wanjiku, still_uses: true).text_at("error") == "link_over"
    expect link(wanjiku, "owner", other_phone).text_at("error") == "already_linked"
    expect visit(wanjiku, still_uses: false, number: other_phone).status() == 201
    expect link(wanjiku, "owner", other_phone).text_at("error") == "needs_new_pin"

    expect give_pin(wanjiku, "1234").text_at("error") == "same_pin"
    expect give_pin(wanjiku, "5678").status() == 204
    expect link(wanjiku, "owner", other_phone).status() == 201
    expect access(wanjiku.with_pin("5678"), other_phone) == "full"
  })
}

test "neither a new link nor a clock that's set back hides an unlock from a notice" {
  with_server(() => {
    wanjiku = linked("Wanjiku")
    _ = link(wanjiku, "borrower", other_phone)
    move_clock(day * 2)
    reassigned_at = now()
    expect access(wanjiku) == "full"
    move_clock(-day)
    expect access(wanjiku) == "full"
    move_clock(day * 2)
    _ = visit(wanjiku, still_uses: false)
    expect link(wanjiku, "household").status() == 201

    // Nobody has signed in since this one.
    _ = report_reassigned(now())
    expect access(wanjiku, other_phone) == "full"
    _ = report_reassigned(reassigned_at)
    expect access(wanjiku, other_phone) == "see_agent"
  })
}

test "a sign-in that races a notice exposes the PIN just if it got in" {
  with_server(() => {
    wanjiku = linked("Wanjiku")
    _ = link(wanjiku, "borrower", other_phone)
    reassigned_at = now()
    replies = simulate(only: [], () => {
      tasks.map_index(2, i => if i == 0 { call(wanjiku) } else { report_reassigned(reassigned_at) })
    })

    got_in = replies[0].text_at("access") == "full"
    expect access(wanjiku, other_phone) == if got_in { "see_agent" } else { "full" }
  })
}
