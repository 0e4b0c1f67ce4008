// Data that earlier releases wrote, oldest first.
import time
import server/scenarios { day, kill, move_clock, start }
import ./links
import ./scenes {
  Listed, Person, access, followups, give_pin, guess, listed, on_day, otienos_phone, session,
  stop_clock_at,
}

with scenarios

fn with_saved_state(state_0: [u8], state_1: [u8], now: Moment, scene: fn()) {
  scenes.with_files([("data/state.0", state_0), ("data/state.1", state_1)], () => {
    stop_clock_at(now)
    scene()
  })
}

// The last release without pauses wrote these on 2027-01-08, under `scenes.pin_key`. Wanjiku's link
// had five wrong PINs, Otieno's three and Akinyi's two.
const before_pauses_0: [u8] = embed "../test/before_pauses/state.0"
const before_pauses_1: [u8] = embed "../test/before_pauses/state.1"

fn with_data_before_pauses(scene: fn()) {
  with_saved_state(before_pauses_0, before_pauses_1, scenes.moment("2027-01-10T19:00:00Z"), scene)
}

test "an older release's lock stays, and its wrong PINs only count in a row" {
  wanjiku = Person { account: 59791763, pin: "1234" }
  otieno = Person { account: 53089019, pin: "1234" }
  akinyi = Person { account: 40819330, pin: "1234" }
  with_data_before_pauses(() => {
    expect listed(wanjiku) == Listed { standing: "locked", wrong_pins: 5, total_wrong_pins: 0 }
    expect access(wanjiku) == "see_agent"
    expect listed(otieno) == Listed { standing: "holds", wrong_pins: 3, total_wrong_pins: 0 }
    for _ in 0..2 { expect guess(otieno) == "general_advice" }
    expect listed(otieno) == Listed { standing: "paused", wrong_pins: 5, total_wrong_pins: 2 }

    move_clock(day * 14)
    expect guess(akinyi) == "general_advice" and access(akinyi) == "full"
    expect give_pin(wanjiku, "5678").status() == 204
    expect access(wanjiku.with_pin("5678")) == "see_agent"
    expect scenes.visit(wanjiku, still_uses: true).status() == 201
    expect access(wanjiku.with_pin("5678")) == "full"
  })
}

test "an older release's lock also keeps its farmer on the list once it falls silent" {
  with_data_before_pauses(() => {
    expect followups() == ["Wanjiku locked"]
    move_clock(day * 180)
    expect followups() == ["Wanjiku silent"]
  })
}

// The last release without follow-ups wrote these in a scene. They have the links of
// `with_two_phones`, and Chebet and Kiprop, who each have a number to themselves.
// - Day 5: Wanjiku signed in on her own phone, and Chebet added a record.
// - Day 9: both of those numbers were reported as reassigned on day 3. Chebet got a new PIN, and
//   was linked again.
// - Day 40: Kiprop, a borrower, got see_agent. He was visited, and signed in.
// - Day 181: Otieno got see_agent.
const before_followups_0: [u8] = embed "../test/before_followups/state.0"
const before_followups_1: [u8] = embed "../test/before_followups/state.1"

fn with_data_before_followups(scene: fn()) {
  with_saved_state(before_followups_0, before_followups_1, on_day(182), scene)
}

test "an older release's notices and sessions list their farmers" {
  wanjiku = Person { account: 73240616, pin: "1111" }
  chebet = Person { account: 66176138, pin: "5678" }
  with_data_before_followups(() => {
    expect followups() == ["Wanjiku exposed", "Otieno silent", "Akinyi cut_off"]
    expect give_pin(wanjiku, "5678").status() == 204
    expect listed(wanjiku, "0722000000").standing == "silent"
    expect followups() == ["Otieno silent", "Akinyi cut_off", "Wanjiku cut_off"]
    expect scenes.suspects(session(chebet, "0744000000")) == [true]
  })
}

test "a new notice exposes a PIN that was used under an older release" {
  with_data_before_followups(() => {
    _ = scenes.report_reassigned(time.format(on_day(40) + 1ms), "0755000000")
    expect followups().has("Kiprop cut_off")
    _ = scenes.report_reassigned(time.format(on_day(40)), "0755000000")
    expect followups().has("Kiprop exposed")
  })
}

test "a later start doesn't read the sessions again, which would reopen a follow-up" {
  kiprop = Person { account: 34937417, pin: "5555" }
  with_data_before_followups(() => {
    expect access(kiprop, "0755000000") == "see_agent"
    expect scenes.close_followup(kiprop).status() == 204
    kill()
    start([])
    expect followups() == ["Wanjiku exposed", "Otieno silent", "Akinyi cut_off"]
  })
}

test "batches leave no session out" {
  var state = State {}, last: SessionKey? = none
  (account, start_time) = (10_000_000, Moment.epoch())
  link = links.Link {
    id: "",
    role: :owner,
    since: start_time,
    user_since: start_time,
    last_heard: start_time,
  }

  refused = Session { gateway: "", outcome: :refused(account, :silent) }
  for number in 700_000_000..700_000_005 {
    state.links.put((number, account), link)
    state.sessions.put((number, start_time + day * 180, "{number}"), refused)
  }

  limit = each(1..=6)
  while not state.has_noted_sessions { last = note_sessions(edit state, last, limit) }
  expect state.links.all().values().all(noted => noted.was_called_when_silent)
}

// The last release that didn't keep who set a PIN wrote these in a scene. They have the links of
// `with_two_phones`. Chebet owns 0744000000, and is in the household of 0755000000.
// - Day 2: an agent ended Kiprop's link as the owner of 0755000000.
// - Day 5: Wanjiku signed in on her own phone. Chebet did too, and changed her PIN in that call.
// - Day 7: a call from Otieno's phone changed Wanjiku's PIN.
// - Day 9: Wanjiku's number was reported as reassigned on day 3.
const before_pin_sources_0: [u8] = embed "../test/before_pin_sources/state.0"
const before_pin_sources_1: [u8] = embed "../test/before_pin_sources/state.1"

fn with_data_before_pin_sources(scene: fn(Person, Person)) {
  with_saved_state(before_pin_sources_0, before_pin_sources_1, on_day(10), () => {
    expect followups() == ["Akinyi cut_off"]
    scene(Person { account: 53973286, pin: "7305" }, Person { account: 85290569, pin: "7305" })
  })
}

test "a PIN that an older release saved counts as an agent's" {
  with_data_before_pin_sources((her, _) => {
    expect access(her, otienos_phone) == "full"
    for _ in 0..5 { _ = guess(her, otienos_phone) }
    expect listed(her, otienos_phone).standing == "paused" and followups() == ["Akinyi cut_off"]
    expect scenes.report_reassigned(time.format(on_day(2))).status() == 201
    expect followups() == ["Akinyi cut_off"]
  })
}

test "a notice still exposes a PIN that was chosen in its session under an older release" {
  with_data_before_pin_sources((_, her) => {
    if each(false, true) {
      expect scenes.change_pin(session(her, "0755000000"), "7305", "1357").status() == 204
    }

    _ = scenes.report_reassigned(time.format(on_day(3)), "0744000000")
    expect followups() == ["Chebet exposed", "Akinyi cut_off"]
  })
}

test "an owner's link that was ended under an older release holds up a new owner" {
  with_data_before_pin_sources((_, her) => {
    kamau = scenes.enroll("Kamau")
    refused = scenes.link(kamau, "owner", "0755000000")
    expect refused.status() == 409 and refused.text_at("error") == "unchecked_links"
    expect scenes.visit(her, true, "0755000000").status() == 201
    expect scenes.link(kamau, "owner", "0755000000").status() == 201
  })
}

// The last release before `pin_changed` and a link's unlocks got their present names wrote these on
// 2027-01-09, just before 06:57. Wanjiku owns `phone`, and she and Akinyi also use `otienos_phone`.
// - At 06:56:50.381 Wanjiku signed in on her own phone, and a second later it was reassigned.
// - She chose a PIN in a call, was linked again from 06:56:53.404, and signed in at 06:56:54.412.
// - Akinyi's PIN was changed in a call, and five wrong ones then paused her link.
const before_renames_0: [u8] = embed "../test/before_renames/state.0"
const before_renames_1: [u8] = embed "../test/before_renames/state.1"

test "pin_changed and a link's unlocks are read under the names that they were saved with" {
  wanjiku = Person { account: 97055267, pin: "7305" }
  next_day = scenes.moment("2027-01-10T19:00:00Z")
  with_saved_state(before_renames_0, before_renames_1, next_day, () => {
    expect followups() == ["Akinyi pin_changed"]
    expect scenes.report_reassigned("2027-01-09T06:56:50.382Z").status() == 201
    expect scenes.report_reassigned("2027-01-09T06:56:54.413Z").status() == 201
    expect access(wanjiku, otienos_phone) == "full"

    at_a_sign_in = each("2027-01-09T06:56:50.381Z", "2027-01-09T06:56:54.412Z")
    expect scenes.report_reassigned(at_a_sign_in).status() == 201
    expect followups() == ["Wanjiku exposed", "Akinyi pin_changed"]
  })
}
