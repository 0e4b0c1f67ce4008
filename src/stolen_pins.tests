// Someone else has learned a farmer's PIN, and changes it in a call.
import tasks
import time
import server/scenarios { kill, start }
import ./scenes {
  Person, access, change_pin, close_followup, followups, give_pin, guess, listed, on_day,
  otienos_phone, phone, session, stop_clock_at, upload_late_notice, visit, with_two_phones,
}

with scenarios

// Returns the farmer as she has to sign in afterwards.
fn change_from_otienos_phone(person: Person, pin: Str) -> Person {
  expect change_pin(session(person, otienos_phone), person.pin, pin).status() == 204
  person.with_pin(pin)
}

fn key_in_wrongly(person: Person, times: Int) {
  for _ in 0..times { expect access(person) == "general_advice" }
}

// A housemate changes her PIN, and she goes on keying in the old one. Returns his way in.
fn take_over(wanjiku: Person) -> Person {
  stop_clock_at(on_day(1))
  stolen = change_from_otienos_phone(wanjiku, "7305")
  stop_clock_at(on_day(2))
  key_in_wrongly(wanjiku, times: 4)
  expect followups().is_empty()
  key_in_wrongly(wanjiku, times: 1)
  expect followups() == ["Wanjiku pin_changed"]
  stolen
}

test "a pause after a change of PIN in a call lists her, until an agent gives her a new one" {
  with_two_phones((wanjiku, _, _) => {
    stolen = take_over(wanjiku)
    stop_clock_at(on_day(4))
    kill()
    start([])
    for number in [phone, otienos_phone] { expect access(stolen, number) == "full" }
    _ = change_from_otienos_phone(stolen, "1357")
    for number in [phone, otienos_phone] { expect visit(wanjiku, true, number).status() == 201 }
    expect give_pin(wanjiku, "4821").text_at("error") == "same_pin"
    expect followups() == ["Wanjiku pin_changed"]

    expect give_pin(wanjiku, "6060").status() == 204 and followups().is_empty()
    key_in_wrongly(wanjiku, times: 5)
    expect listed(wanjiku).standing == "paused" and followups().is_empty()
  })
}

test "only another such pause of her own reopens that follow-up, which comes before a lock's" {
  with_two_phones((wanjiku, _, akinyi) => {
    _ = take_over(wanjiku)
    key_in_wrongly(akinyi.with_pin("0000"), times: 5)
    expect followups() == ["Wanjiku pin_changed"]
    expect close_followup(wanjiku).status() == 204
    key_in_wrongly(wanjiku, times: 1)
    expect followups().is_empty()

    stop_clock_at(on_day(4))
    key_in_wrongly(wanjiku, times: 5)
    expect followups() == ["Wanjiku pin_changed"]

    stop_clock_at(on_day(16))
    for _ in 0..2 { _ = guess(akinyi) }
    for limit in [1, 100] {
      expect followups(limit) == ["Wanjiku pin_changed", "Akinyi locked"]
    }
  })
}

test "a pause counts even if the same wrong PIN locks her link" {
  with_two_phones((wanjiku, _, _) => {
    _ = change_from_otienos_phone(wanjiku, "7305")
    key_in_wrongly(wanjiku, times: 3)
    stop_clock_at(on_day(90))
    key_in_wrongly(wanjiku, times: 1)
    expect access(wanjiku) == "see_agent" and listed(wanjiku).standing == "locked"
    expect followups() == ["Wanjiku pin_changed"]
  })
}

test "a pause counts even at the 30th wrong PIN, and a call that clears the 30 leaves her listed" {
  with_two_phones((wanjiku, _, _) => {
    stolen = change_from_otienos_phone(wanjiku, "7305")
    for _ in 0..25 {
      key_in_wrongly(wanjiku, times: 1)
      expect access(stolen) == "full"
    }

    key_in_wrongly(wanjiku, times: 4)
    expect access(wanjiku) == "see_agent" and followups() == ["Wanjiku needs_new_pin"]
    _ = change_from_otienos_phone(stolen, "1357")
    expect followups() == ["Wanjiku pin_changed"]
  })
}

test "a pause that races a close leaves her listed unless the close came after it" {
  with_two_phones((wanjiku, _, _) => {
    _ = change_from_otienos_phone(wanjiku, "7305")
    key_in_wrongly(wanjiku, times: 4)
    statuses = simulate(only: [], () => tasks.map_index(3, i => {
      if i == 0 { close_followup(wanjiku).status() } else { scenes.call(wanjiku).status() }
    }))

    expect statuses[0] is 204 | 404
    expect followups().has("Wanjiku pin_changed") == (statuses[0] == 404)
  })
}

test "changes in calls don't hide a session from a late notice, but an agent's PIN does" {
  with_two_phones((wanjiku, _, _) => {
    stop_clock_at(on_day(5))
    expect access(wanjiku) == "full"
    stop_clock_at(on_day(6))
    agent_came = each(false, true)
    if agent_came { expect give_pin(wanjiku, "5555").status() == 204 }
    stop_clock_at(on_day(7))
    before_calls = wanjiku.with_pin(if agent_came { "5555" } else { "4821" })
    changed = change_from_otienos_phone(change_from_otienos_phone(before_calls, "7305"), "1357")
    stop_clock_at(on_day(9))
    upload_late_notice()
    if agent_came {
      expect followups() == ["Akinyi cut_off"] and access(changed, otienos_phone) == "full"
    } else {
      expect followups() == ["Wanjiku exposed", "Akinyi cut_off"]
      expect access(changed, otienos_phone) == "see_agent"
    }

    expect give_pin(wanjiku, "6060").status() == 204
    expect access(wanjiku.with_pin("6060"), otienos_phone) == "full"
  })
}

// She signs in on day 1, is cut off, chooses a PIN in a call, and is linked again on day 10.
fn come_back(wanjiku: Person) -> Person {
  stop_clock_at(on_day(1))
  expect access(wanjiku) == "full"
  stop_clock_at(on_day(9))
  upload_late_notice()
  expect followups() == ["Akinyi cut_off"]
  stop_clock_at(on_day(10))
  changed = change_from_otienos_phone(wanjiku, "7305")
  expect scenes.link(wanjiku, "owner").status() == 201
  for number in [phone, otienos_phone] { expect access(changed, number) == "full" }
  changed
}

fn report_day(day_number: Int) {
  expect scenes.report_reassigned(time.format(on_day(day_number))).status() == 201
}

test "a notice exposes her by a session from before she was cut off and linked again" {
  with_two_phones((wanjiku, _, _) => {
    changed = come_back(wanjiku)
    kill()
    start([])
    report_day(2)  // No session of hers lies between this and her new link.
    expect followups() == ["Akinyi cut_off"] and access(changed) == "full"

    report_day(each(0, 1))
    expect followups() == ["Wanjiku exposed", "Akinyi cut_off"]
    for number in [phone, otienos_phone] { expect access(changed, number) == "see_agent" }
  })
}

test "a notice exposes her by a session from before she was cut off twice" {
  with_two_phones((wanjiku, _, _) => {
    stop_clock_at(on_day(5))
    expect access(wanjiku) == "full"
    var changed = wanjiku
    for (today, reassigned_on, pin) in [(10, 7, "7305"), (12, 11, "1357")] {
      stop_clock_at(on_day(today))
      report_day(reassigned_on)
      changed = change_from_otienos_phone(changed, pin)
      expect scenes.link(wanjiku, "owner").status() == 201
      expect access(changed) == "full"
    }

    stop_clock_at(on_day(14))
    kill()
    start([])
    report_day(6)
    expect followups() == ["Akinyi cut_off"] and access(changed) == "full"
    report_day(4)
    expect followups() == ["Wanjiku exposed", "Akinyi cut_off"]
    expect access(changed, otienos_phone) == "see_agent"
  })
}

test "an agent's PIN leaves those earlier sessions behind too" {
  with_two_phones((wanjiku, _, _) => {
    _ = come_back(wanjiku)
    expect give_pin(wanjiku, "6060").status() == 204
    expect access(wanjiku.with_pin("6060")) == "full"
    report_day(0)
    expect followups() == ["Akinyi cut_off"] and access(wanjiku.with_pin("6060")) == "full"
  })
}

test "a change from another phone that races a notice leaves no PIN that works" {
  with_two_phones((wanjiku, _, _) => {
    stop_clock_at(on_day(5))
    expect access(wanjiku) == "full"
    opened = session(wanjiku, otienos_phone)
    simulate(only: [], () => {
      _ = tasks.all(() => change_pin(opened, "4821", "7305"), () => report_day(3))
    })

    expect followups() == ["Wanjiku exposed", "Akinyi cut_off"]
    for pin in ["4821", "7305"] {
      expect access(wanjiku.with_pin(pin), otienos_phone) == "see_agent"
    }
  })
}
