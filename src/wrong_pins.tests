// How wrong PINs count, on a phone that three farmers share.
import tasks
import server/scenarios { day, kill, move_clock, start }
import ./scenes {
  Listed, Person, access, give_pin, guess, guess_between_calls, in_2024, link, listed, moment, now,
  otienos_phone, phone, stop_clock_at, visit, with_server,
}

with scenarios

fn joins(name: Str, role: Str, pin: Str) -> Person {
  person = scenes.enroll(name, pin)
  expect link(person, role, since: in_2024).status() == 201
  person
}

// Wanjiku owns the phone, Otieno is in her household, and Akinyi borrows it.
fn with_household(scene: fn(Person, Person, Person)) {
  with_server(() => {
    scene(
      joins("Wanjiku", "owner", "1111"),
      joins("Otieno", "household", "2222"),
      joins("Akinyi", "borrower", "3333"),
    )
  })
}

test "the fifth wrong PIN in a row pauses one link for exactly 24 hours" {
  with_household((wanjiku, otieno, _) => {
    began = moment("2027-03-02T09:00:00Z")
    stop_clock_at(began)
    for _ in 0..5 { expect guess(wanjiku) == "general_advice" }
    paused = Listed { standing: "paused", wrong_pins: 5, total_wrong_pins: 5 }
    expect listed(wanjiku) == paused and access(otieno) == "full"
    kill()
    start([])

    stop_clock_at(began + 24h - 1ms)
    expect guess(wanjiku) == "general_advice" and access(wanjiku) == "general_advice"
    expect listed(wanjiku) == paused

    stop_clock_at(began + 24h)
    expect listed(wanjiku) == Listed { standing: "holds", wrong_pins: 0, total_wrong_pins: 5 }
    expect access(wanjiku) == "full"
  })
}

test "a visit ends a pause early, but a new PIN doesn't" {
  with_household((wanjiku, _, _) => {
    for _ in 0..5 { expect guess(wanjiku) == "general_advice" }
    expect give_pin(wanjiku, "5678").status() == 204
    expect access(wanjiku.with_pin("5678")) == "general_advice"

    expect visit(wanjiku, still_uses: true).status() == 201
    expect access(wanjiku.with_pin("5678")) == "full"
    expect listed(wanjiku).total_wrong_pins == 0
  })
}

test "the 30th wrong PIN stops a link until its farmer has a new PIN" {
  with_household((wanjiku, _, _) => {
    expect link(wanjiku, "borrower", otienos_phone, in_2024).status() == 201
    guess_between_calls(wanjiku, 29)
    expect guess(wanjiku) == "see_agent"

    move_clock(day * 2)
    expect access(wanjiku) == "see_agent" and access(wanjiku, otienos_phone) == "full"
    refused = visit(wanjiku, still_uses: true)
    expect refused.status() == 409 and refused.text_at("error") == "needs_new_pin"
    expect listed(wanjiku)
      == Listed { standing: "needs_new_pin", wrong_pins: 2, total_wrong_pins: 30 }

    expect give_pin(wanjiku, "5678").status() == 204
    expect listed(wanjiku).total_wrong_pins == 0
    for number in [phone, otienos_phone] {
      expect access(wanjiku.with_pin("5678"), number) == "full"
    }
  })
}

test "guesses made at once stop at the 30th, and the pause that it began outlasts a new PIN" {
  with_household((wanjiku, _, _) => {
    guess_between_calls(wanjiku, 25)
    expect access(wanjiku) == "full"
    answers = simulate(only: [], () => tasks.map_index(8, _ => guess(wanjiku)))
    expect answers.count(answer => answer == "general_advice") == 4
    expect answers.count(answer => answer == "see_agent") == 4
    expect listed(wanjiku)
      == Listed { standing: "needs_new_pin", wrong_pins: 5, total_wrong_pins: 30 }

    expect give_pin(wanjiku, "5678").status() == 204
    expect access(wanjiku.with_pin("5678")) == "general_advice"
    move_clock(day)
    expect access(wanjiku.with_pin("5678")) == "full"
  })
}

test "a silence runs on through a pause" {
  with_household((_, _, akinyi) => {
    for _ in 0..4 { _ = guess(akinyi) }
    move_clock(day * 30 - 1h)
    expect guess(akinyi) == "general_advice" and access(akinyi) == "general_advice"
    move_clock(1h)
    expect access(akinyi) == "see_agent" and listed(akinyi).standing == "silent"
  })
}

test "a new link wins a guesser no more tries" {
  with_household((wanjiku, _, _) => {
    guess_between_calls(wanjiku, 29)
    expect visit(wanjiku, still_uses: false).status() == 201
    expect link(wanjiku, "owner", since: now()).status() == 201
    expect guess(wanjiku) == "see_agent"

    expect visit(wanjiku, still_uses: false).status() == 201
    expect visit(wanjiku, still_uses: true).text_at("error") == "link_over"
    expect link(wanjiku, "owner", since: in_2024).text_at("error") == "overlaps"
    refused = link(wanjiku, "owner", since: now())
    expect refused.status() == 409 and refused.text_at("error") == "needs_new_pin"
    expect give_pin(wanjiku, "5678").status() == 204
    expect link(wanjiku, "owner", since: now()).status() == 201
  })
}

test "wrong PINs from before a silence don't lock a link later" {
  with_household((_, _, akinyi) => {
    for _ in 0..2 { expect guess(akinyi) == "general_advice" }
    move_clock(day * 16)
    expect access(akinyi) == "full"
    expect listed(akinyi).total_wrong_pins == 2
  })
}

test "two wrong PINs in one long silence lock a link until a visit" {
  with_household((_, _, akinyi) => {
    for _ in 0..2 {
      move_clock(day * 15)
      expect guess(akinyi) == "general_advice" and access(akinyi) == "full"
    }

    for _ in 0..2 {
      move_clock(day * 15)
      expect guess(akinyi) == "general_advice" and guess(akinyi) == "see_agent"
      expect access(akinyi) == "see_agent" and listed(akinyi).standing == "locked"
      expect visit(akinyi, still_uses: true).status() == 201
    }

    expect access(akinyi) == "full"
    expect listed(akinyi) == Listed { standing: "holds", wrong_pins: 0, total_wrong_pins: 6 }
  })
}

test "a pause's end doesn't clear the count toward a lock" {
  with_household((_, _, akinyi) => {
    linked_at = moment(scenes.agent().get("/numbers/{phone}/visits").text_at("items.2.at"))
    for _ in 0..4 { expect guess(akinyi) == "general_advice" }
    stop_clock_at(linked_at + day * 15)
    expect guess(akinyi) == "general_advice" and listed(akinyi).standing == "paused"

    move_clock(day * 2)
    expect guess(akinyi) == "see_agent" and listed(akinyi).standing == "locked"
    move_clock(day * 2)
    expect access(akinyi) == "see_agent"
    expect visit(akinyi, still_uses: true).status() == 201
    expect access(akinyi) == "full" and listed(akinyi).total_wrong_pins == 6
  })
}
