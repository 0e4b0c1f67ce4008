import time
import server/scenarios { day, kill, start }
import ./links
import ./scenes {
  Person, access, choose_pin, followups, guess, listed, on_day, otienos_phone, session,
  stop_clock_at,
}

with scenarios

// The last release without follow-ups wrote these in a scene. They have the links of
// `with_two_phones`, and Chebet and Kiprop, who each have a number to themselves.
// - Day 5: Wanjiku signed in on her own phone, and Chebet added a record.
// - Day 9: both of those numbers were reported as reassigned on day 3. Chebet got a new PIN, and
//   was linked again.
// - Day 40: Kiprop, a borrower, got see_agent. He was visited, and signed in.
// - Day 181: Otieno got see_agent.
const state_0: [u8] = embed "../test/before_followups/state.0"
const state_1: [u8] = embed "../test/before_followups/state.1"

const wanjiku = Person { account: 73240616, pin: "1111" }
const chebet = Person { account: 66176138, pin: "5678" }
const kiprop = Person { account: 34937417, pin: "5555" }

fn with_older_data(scene: fn()) {
  scenes.with_files([("data/state.0", state_0), ("data/state.1", state_1)], () => {
    stop_clock_at(on_day(182))
    scene()
  })
}

test "an older release's notices and sessions list their farmers" {
  with_older_data(() => {
    expect followups() == ["Wanjiku exposed", "Otieno silent", "Akinyi cut_off"]
    expect choose_pin(wanjiku, "5678").status() == 204
    expect listed(wanjiku, "0722000000").standing == "silent"
    expect followups() == ["Otieno silent", "Akinyi cut_off", "Wanjiku cut_off"]
    expect scenes.suspects(session(chebet, "0744000000")) == [true]
  })
}

test "a new notice exposes a PIN that was used under an older release" {
  with_older_data(() => {
    _ = scenes.report_reassigned(time.format(on_day(40) + 1ms), "0755000000")
    expect followups().has("Kiprop cut_off")
    _ = scenes.report_reassigned(time.format(on_day(40)), "0755000000")
    expect followups().has("Kiprop exposed")
  })
}

test "a later start doesn't read the sessions again, which would reopen a follow-up" {
  with_older_data(() => {
    expect access(kiprop, "0755000000") == "see_agent"
    expect scenes.close_followup(kiprop).status() == 204
    kill()
    start([])
    expect followups() == ["Wanjiku exposed", "Otieno silent", "Akinyi cut_off"]
  })
}

test "batches leave no session out" {
  var state = State {}, last: SessionKey? = none
  (account, start_time) = (10_000_000, Moment.epoch())
  link = links.Link {
    id: "",
    role: :owner,
    since: start_time,
    user_since: start_time,
    last_heard: start_time,
  }

  refused = Session { gateway: "", outcome: :refused(account, :silent) }
  for number in 700_000_000..700_000_005 {
    state.links.put((number, account), link)
    state.sessions.put((number, start_time + day * 180, "{number}"), refused)
  }

  limit = each(1..=6)
  while not state.has_noted_sessions { last = note_sessions(edit state, last, limit) }
  expect state.links.all().values().all(noted => noted.was_called_when_silent)
}

// The last release that didn't keep who set a PIN wrote these in a scene. They have the links of
// `with_two_phones`. Chebet owns 0744000000, and is in the household of 0755000000.
// - Day 2: an agent ended Kiprop's link as the owner of 0755000000.
// - Day 5: Wanjiku signed in on her own phone. Chebet did too, and changed her PIN in that call.
// - Day 7: a call from Otieno's phone changed Wanjiku's PIN.
// - Day 9: Wanjiku's number was reported as reassigned on day 3.
const unsourced_0: [u8] = embed "../test/before_pin_sources/state.0"
const unsourced_1: [u8] = embed "../test/before_pin_sources/state.1"

fn with_unsourced_pins(scene: fn(Person, Person)) {
  scenes.with_files([("data/state.0", unsourced_0), ("data/state.1", unsourced_1)], () => {
    stop_clock_at(on_day(10))
    expect followups() == ["Akinyi cut_off"]
    scene(Person { account: 53973286, pin: "7305" }, Person { account: 85290569, pin: "7305" })
  })
}

test "a PIN that an older release saved counts as an agent's" {
  with_unsourced_pins((her, _) => {
    expect access(her, otienos_phone) == "full"
    for _ in 0..5 { _ = guess(her, otienos_phone) }
    expect listed(her, otienos_phone).standing == "paused" and followups() == ["Akinyi cut_off"]
    expect scenes.report_reassigned(time.format(on_day(2))).status() == 201
    expect followups() == ["Akinyi cut_off"]
  })
}

test "a notice still exposes a PIN that was chosen in its session under an older release" {
  with_unsourced_pins((_, her) => {
    if each(false, true) {
      expect scenes.change_pin(session(her, "0755000000"), "7305", "1357").status() == 204
    }

    _ = scenes.report_reassigned(time.format(on_day(3)), "0744000000")
    expect followups() == ["Chebet exposed", "Akinyi cut_off"]
  })
}

test "an owner's link that was ended under an older release holds up a new owner" {
  with_unsourced_pins((_, her) => {
    kamau = scenes.enroll("Kamau")
    refused = scenes.link(kamau, "owner", "0755000000")
    expect refused.status() == 409 and refused.text_at("error") == "unchecked_links"
    expect scenes.visit(her, true, "0755000000").status() == 201
    expect scenes.link(kamau, "owner", "0755000000").status() == 201
  })
}
