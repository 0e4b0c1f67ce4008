import tasks
import server/scenarios { day, move_clock, power_loss, start }
import ./scenes {
  Listed, access, agent, call, enroll, gateway, guess, link, linked, listed, office, other_phone,
  phone, with_server,
}

with scenarios

test "a sign-in gets full access, general advice or a request to see an agent" {
  with_server(() => {
    (wanjiku, otieno) = (linked("Wanjiku", pin: "1111"), linked("Otieno", "borrower", "2222"))
    expect access(wanjiku) == "full" and access(otieno) == "full"
    expect call(none).text_at("access") == "general_advice"
    expect access(wanjiku.with_pin(otieno.pin)) == "general_advice"
    expect access(wanjiku, other_phone) == "see_agent"
    expect access(enroll("Chebet")) == "see_agent"
  })
}

test "only a gateway opens a session, and it sends an account and a PIN together" {
  with_server(() => {
    for staff in [agent(), office()] {
      expect staff.post("/sessions", `{"number":"0712345678"}`).status() == 403
    }

    expect gateway().post("/sessions", `{"number":"0712345678","pin":"1234"}`).status() == 400
    expect gateway().post("/sessions", `{"number":"0712345678","account":12345678}`).status() == 400
  })
}

test "five wrong PINs pause one farmer's link to one phone, even through a power loss" {
  with_server(() => {
    (wanjiku, otieno) = (linked("Wanjiku"), linked("Otieno", "household"))
    _ = link(wanjiku, "borrower", other_phone)
    for _ in 0..4 { expect guess(wanjiku) == "general_advice" }
    expect access(otieno) == "full"  // This doesn't win the guesser more tries.
    expect guess(wanjiku) == "general_advice"

    power_loss()
    start([])
    expect access(wanjiku) == "general_advice"
    expect access(otieno) == "full"
    expect access(wanjiku, other_phone) == "full"
    expect call(none).text_at("access") == "general_advice"
  })
}

// The service can't tell these from my own. Not counting them would let anyone keep guessing.
test "wrong PINs under my code pause my link and shut my calls, whoever keys them in" {
  with_server(() => {
    (wanjiku, otieno) = (linked("Wanjiku", pin: "1111"), linked("Otieno", "household", "2222"))
    under_way = scenes.session(wanjiku)
    for _ in 0..20 { _ = call(otieno.with_pin("0000")) }
    expect gateway().get("{under_way}/farmer").status() == 200
    expect access(wanjiku) == "full"

    for _ in 0..5 { _ = call(wanjiku.with_pin(otieno.pin)) }
    expect scenes.is_shut(under_way)
    expect access(wanjiku) == "general_advice"

    move_clock(day)
    expect access(wanjiku) == "full"
  })
}

test "the right PIN starts the count again" {
  with_server(() => {
    wanjiku = linked("Wanjiku")
    for _ in 0..2 {
      for _ in 0..4 { _ = call(wanjiku.with_pin("0000")) }
      expect access(wanjiku) == "full"
    }
  })
}

test "guesses made at once get no more tries, and don't disturb a housemate" {
  with_server(() => {
    (guesser, otieno) = (linked("Wanjiku").with_pin("0000"), linked("Otieno", "household"))
    answers = simulate(only: [], () => {
      tasks.map_index(8, i => access(if i == 4 { otieno } else { guesser }))
    })

    expect answers[4] == "full"
    expect answers.count(answer => answer == "general_advice") == 7
    expect listed(guesser) == Listed { standing: "paused", wrong_pins: 5, total_wrong_pins: 5 }
  })
}

test "only a farmer's own sign-ins end their silence" {
  with_server(() => {
    (wanjiku, otieno) = (linked("Wanjiku"), linked("Otieno", "household"))
    move_clock(day * 100)
    _ = call(none)
    expect guess(wanjiku) == "general_advice"
    expect access(otieno) == "full"

    move_clock(day * 100)
    expect access(wanjiku) == "see_agent"
    expect access(otieno) == "full"
    expect agent().get("/numbers/{phone}/links").contains(`"standing":"silent"`)
  })
}
