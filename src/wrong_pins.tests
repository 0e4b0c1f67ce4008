// How wrong PINs count, on a phone that three farmers share.
import server/scenarios { day, move_clock }
import ./scenes { Listed, Person, access, choose_pin, link, listed, now, phone, visit, with_server }

with scenarios

const in_2024 = "2024-03-01T00:00:00+03:00"
const borrowed_phone = "0722000000"

fn joins(name: Str, role: Str, pin: Str) -> Person {
  person = scenes.enroll(name, pin)
  expect link(person, role, since: in_2024).status() == 201
  person
}

// Wanjiku owns the phone, Otieno is in her household, and Akinyi borrows it.
fn with_household(scene: fn(Person, Person, Person)) {
  with_server(() => {
    scene(
      joins("Wanjiku", "owner", "1111"),
      joins("Otieno", "household", "2222"),
      joins("Akinyi", "borrower", "3333"),
    )
  })
}

// Keys in a wrong PIN under this farmer's code.
fn guess(person: Person) -> Text { access(person.with_pin("0000")) }

// Makes these guesses in fours, with the farmer's own call after each four.
fn guess_between_calls(person: Person, times: Int) {
  for count in 1..=times {
    expect guess(person) == "general_advice"
    if count % 4 == 0 { expect access(person) == "full" }
  }
}

test "the 30th wrong PIN stops a link until its farmer has a new PIN" {
  with_household((wanjiku, _, _) => {
    expect link(wanjiku, "borrower", borrowed_phone, in_2024).status() == 201
    guess_between_calls(wanjiku, 29)
    expect guess(wanjiku) == "see_agent"

    move_clock(day * 2)
    expect access(wanjiku) == "see_agent" and access(wanjiku, borrowed_phone) == "full"
    refused = visit(wanjiku, still_uses: true)
    expect refused.status() == 409 and refused.text_at("error") == "needs_new_pin"
    expect listed(wanjiku)
      == Listed { standing: "needs_new_pin", wrong_pins: 2, total_wrong_pins: 30 }

    expect choose_pin(wanjiku, "5678").status() == 204
    expect listed(wanjiku).total_wrong_pins == 0
    for number in [phone, borrowed_phone] {
      expect access(wanjiku.with_pin("5678"), number) == "full"
    }
  })
}

test "a new link wins a guesser no more tries" {
  with_household((wanjiku, _, _) => {
    guess_between_calls(wanjiku, 29)
    expect visit(wanjiku, still_uses: false).status() == 201
    expect link(wanjiku, "owner", since: now()).status() == 201
    expect guess(wanjiku) == "see_agent"

    expect visit(wanjiku, still_uses: false).status() == 201
    expect visit(wanjiku, still_uses: true).text_at("error") == "link_over"
    expect link(wanjiku, "owner", since: in_2024).text_at("error") == "overlaps"
    refused = link(wanjiku, "owner", since: now())
    expect refused.status() == 409 and refused.text_at("error") == "needs_new_pin"
    expect choose_pin(wanjiku, "5678").status() == 204
    expect link(wanjiku, "owner", since: now()).status() == 201
  })
}

test "wrong PINs from before a silence don't lock a link later" {
  with_household((_, _, akinyi) => {
    for _ in 0..2 { expect guess(akinyi) == "general_advice" }
    move_clock(day * 16)
    expect access(akinyi) == "full"
    expect listed(akinyi).total_wrong_pins == 2
  })
}

test "two wrong PINs in one long silence lock a link until a visit" {
  with_household((_, _, akinyi) => {
    for _ in 0..2 {
      move_clock(day * 15)
      expect guess(akinyi) == "general_advice" and access(akinyi) == "full"
    }

    for _ in 0..2 {
      move_clock(day * 15)
      expect guess(akinyi) == "general_advice" and guess(akinyi) == "see_agent"
      expect access(akinyi) == "see_agent" and listed(akinyi).standing == "locked"
      expect visit(akinyi, still_uses: true).status() == 201
    }

    expect access(akinyi) == "full"
    expect listed(akinyi) == Listed { standing: "holds", wrong_pins: 0, total_wrong_pins: 6 }
  })
}
