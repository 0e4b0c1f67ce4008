// A farmer changes her PIN in a call, on two phones that three farmers share.
import tasks
import time
import server/scenarios { checkpoint, count_writes_containing, kill, move_clock, start }
import ./scenes {
  Listed, access, agent, answer, change_pin, followups, gateway, give_pin, guess,
  guess_between_calls, is_shut, listed, office, on_day, otienos_phone, phone, session,
  stop_clock_at, upload_late_notice, with_server, with_two_phones,
}

with scenarios

fn name_shown(session_path: Str) -> Text { gateway().get("{session_path}/farmer").text_at("name") }

fn visits() -> List<Text> {
  [phone, otienos_phone].map(number => agent().get("/numbers/{number}/visits").body)
}

test "a farmer's new PIN replaces the old one on every phone, and shuts only her calls" {
  with_two_phones((wanjiku, _, akinyi) => {
    (here, elsewhere) = (session(wanjiku), session(wanjiku, otienos_phone))
    (akinyis, earlier_visits) = (session(akinyi), visits())
    expect answer(change_pin(here, "4821", "7305")) == "204"
    for hers in [here, elsewhere] {
      expect is_shut(hers) and answer(gateway().get("{hers}/farmer")) == "403 no_full_access"
    }

    expect name_shown(akinyis) == "Akinyi"
    kill()
    start([])
    for number in [phone, otienos_phone] {
      expect access(wanjiku, number) == "general_advice"
      expect access(wanjiku.with_pin("7305"), number) == "full"
    }

    expect visits() == earlier_visits
  })
}

test "a wrong old PIN doesn't count in a row, and the call goes on" {
  with_two_phones((wanjiku, _, _) => {
    opened = session(wanjiku)
    for _ in 0..5 {
      expect answer(change_pin(opened, "1111", "7305")) == "403 wrong_pin"
    }

    expect answer(change_pin(opened, "1111", "4821")) == "403 wrong_pin"
    expect name_shown(opened) == "Wanjiku"
    expect listed(wanjiku) == Listed { standing: "holds", wrong_pins: 0, total_wrong_pins: 6 }
    expect answer(change_pin(opened, "4821", "7305")) == "204"
    expect listed(wanjiku).total_wrong_pins == 0
  })
}

test "wrong old PINs share a phone's 30 guesses with its sign-ins, even through a power loss" {
  with_two_phones((wanjiku, _, akinyi) => {
    for _ in 0..4 { expect guess(wanjiku) == "general_advice" }
    opened = session(wanjiku)
    for _ in 0..25 {
      expect answer(change_pin(opened, "1111", "7305")) == "403 wrong_pin"
    }

    scenarios.power_loss()
    start([])
    expect name_shown(opened) == "Wanjiku"

    expect answer(change_pin(opened, "1111", "7305")) == "403 wrong_pin"
    for old_pin in ["1111", "4821"] {
      expect answer(change_pin(opened, old_pin, "7305")) == "403 no_full_access"
    }

    expect listed(wanjiku)
      == Listed { standing: "needs_new_pin", wrong_pins: 0, total_wrong_pins: 30 }
    expect followups() == ["Wanjiku needs_new_pin"] and access(wanjiku) == "see_agent"
    expect access(wanjiku, otienos_phone) == "full" and access(akinyi) == "full"
  })
}

test "a farmer's new PIN is one that she hasn't had, of 4 to 8 digits" {
  with_two_phones((wanjiku, _, _) => {
    expect give_pin(wanjiku, "5555").status() == 204
    opened = session(wanjiku.with_pin("5555"))
    for had in ["5555", "4821"] {
      expect answer(change_pin(opened, "5555", had)) == "409 same_pin"
    }

    for bad in ["123", "123456789", "12a4"] {
      expect change_pin(opened, "5555", bad).status() == 400
      expect change_pin(opened, bad, "7305").status() == 400
    }

    expect gateway().post("{opened}/pin", `{"pin":"7305"}`).status() == 400
    expect listed(wanjiku).total_wrong_pins == 0
    expect answer(change_pin(opened, "5555", "7305")) == "204"
    for had in ["5555", "7305"] { expect answer(give_pin(wanjiku, had)) == "409 same_pin" }
  })
}

test "only a call with full access changes a PIN, and only through its own gateway" {
  with_two_phones((wanjiku, _, _) => {
    too_old = session(wanjiku)
    move_clock(30m)
    hung_up = session(wanjiku)
    expect gateway().delete(hung_up).status() == 204
    for shut in [session(none), session(wanjiku.with_pin("0000")), hung_up, too_old] {
      expect answer(change_pin(shut, "4821", "7305")) == "403 no_full_access"
    }

    (path, body) = ("{session(wanjiku)}/pin", `{"old_pin":"4821","pin":"7305"}`)
    expect scenes.client("voice").post(path, body).status() == 404
    for staff in [agent(), office()] { expect staff.post(path, body).status() == 403 }
    expect access(wanjiku) == "full"
  })
}

test "a change from one phone clears the total on another" {
  with_two_phones((wanjiku, _, _) => {
    stop_clock_at(on_day(1))
    guess_between_calls(wanjiku, 29, otienos_phone)
    expect guess(wanjiku, otienos_phone) == "see_agent"
    expect followups() == ["Wanjiku needs_new_pin"]
    stop_clock_at(on_day(3))
    expect answer(change_pin(session(wanjiku), "4821", "7305")) == "204"
    expect followups().is_empty()
    expect access(wanjiku.with_pin("7305"), otienos_phone) == "full"
  })
}

test "a late notice exposes a PIN that was chosen in a session that it lists" {
  with_two_phones((wanjiku, _, _) => {
    stop_clock_at(on_day(5))
    expect answer(change_pin(session(wanjiku), "4821", "7305")) == "204"
    stop_clock_at(on_day(9))
    upload_late_notice()
    expect followups() == ["Wanjiku exposed", "Akinyi cut_off"]
    expect access(wanjiku.with_pin("7305"), otienos_phone) == "see_agent"
    expect give_pin(wanjiku, "6060").status() == 204
    expect access(wanjiku.with_pin("6060"), otienos_phone) == "full"
  })
}

test "a notice goes by when each call began, and not by when a PIN was chosen" {
  with_two_phones((wanjiku, _, _) => {
    (opened_at, calls_again, then) = each(
      (on_day(3) - 1ms, false, "full"),
      (on_day(3) - 1ms, true, "see_agent"),
      (on_day(3), false, "see_agent"),
    )

    stop_clock_at(opened_at)
    opened = session(wanjiku)
    move_clock(10m)
    if calls_again { expect access(wanjiku) == "full" }
    expect answer(change_pin(opened, "4821", "7305")) == "204"
    stop_clock_at(on_day(9))
    upload_late_notice()
    expect access(wanjiku.with_pin("7305"), otienos_phone) == then
  })
}

test "a repeated request is neither counted nor done again, and tests no guess" {
  with_two_phones((wanjiku, _, _) => {
    path = "{session(wanjiku)}/pin"
    (wrong, right) = (`{"old_pin":"1111","pin":"7305"}`, `{"old_pin":"4821","pin":"7305"}`)
    first = gateway().with_header("idempotency-key", "one")
    expect answer(first.post(path, wrong)) == "403 wrong_pin"
    for body in [wrong, right] { expect answer(first.post(path, body)) == "409 already_done" }
    expect listed(wanjiku).total_wrong_pins == 1

    second = gateway().with_header("idempotency-key", "two")
    expect answer(second.post(path, right)) == "204"
    for body in [wrong, right] {
      expect answer(second.post(path, body)) == "403 no_full_access"
    }
  })
}

test "while a guess can't be counted, a right old PIN gets the same answer as a wrong one" {
  with_two_phones((wanjiku, _, _) => {
    opened = session(wanjiku)
    scenarios.set_disk_fault(:full)
    (old_pin, pin) = (each("1111", "4821"), each("4821", "7305"))
    expect answer(change_pin(opened, old_pin, pin)) == "507 full"
  })
}

test "neither PIN is saved or logged" {
  with_two_phones((wanjiku, _, _) => {
    since = checkpoint()
    opened = session(wanjiku)
    expect answer(change_pin(opened, "08642975", "07315926")) == "403 wrong_pin"
    expect answer(change_pin(opened, "4821", "07315926")) == "204"
    for pin in ["08642975", "07315926"] {
      expect count_writes_containing(pin) == 0 and since.places_reached(pin).is_empty()
    }
  })
}

test "guesses made at once, in several calls, stop at the 30th" {
  with_two_phones((wanjiku, _, _) => {
    calls = [session(wanjiku), session(wanjiku)]
    for _ in 0..27 { _ = change_pin(calls[0], "1111", "7305") }
    answers = simulate(only: [], () => {
      tasks.map_index(6, i => answer(change_pin(calls[i % 2], "1111", "7305")))
    })

    expect answers.count(it => it == "403 wrong_pin") == 3
    expect answers.count(it => it == "403 no_full_access") == 3
    expect listed(wanjiku).total_wrong_pins == 30
  })
}

test "of two calls that change a PIN at once, one does and the other is shut" {
  with_two_phones((wanjiku, _, _) => {
    (calls, pins) = ([session(wanjiku), session(wanjiku, otienos_phone)], ["7305", "6060"])
    answers = simulate(only: [], () => {
      tasks.map_index(2, i => answer(change_pin(calls[i], "4821", pins[i])))
    })

    expect answers.sorted() == ["204", "403 no_full_access"]
    for i, pin in pins {
      expect (access(wanjiku.with_pin(pin)) == "full") == (answers[i] == "204")
    }
  })
}

test "a change that races a notice leaves its caller no PIN that works" {
  with_two_phones((wanjiku, _, _) => {
    stop_clock_at(on_day(5))
    opened = session(wanjiku)
    replies = simulate(only: [], () => tasks.map_index(2, i => {
      if i == 0 { return change_pin(opened, "4821", "7305") }
      scenes.report_reassigned(time.format(on_day(3)))
    }))

    expect answer(replies[0]) is "204" | "403 no_full_access"
    expect followups() == ["Wanjiku exposed", "Akinyi cut_off"]
    for pin in ["4821", "7305"] {
      expect access(wanjiku.with_pin(pin), otienos_phone) == "see_agent"
    }
  })
}

test "whatever fails, just one PIN works, and after a 204 it's the new one" {
  with_server(() => {
    wanjiku = scenes.linked("Wanjiku", pin: "4821")
    opened = session(wanjiku)
    reply = simulate(() => change_pin(opened, "4821", "7305"))
    answers = ["4821", "7305"].map(pin => access(wanjiku.with_pin(pin)))
    expect answers.sorted() == ["full", "general_advice"]
    if reply.end is :status(204) { expect answers[1] == "full" }
  })
}
