import tasks
import server/scenarios { Reply, day, move_clock, power_loss, start }
import ./scenes {
  call, gateway, is_shut, linked, now, office, other_phone, report_reassigned, with_server,
}

with scenarios

fn identified_by(notice: Reply, query: Str = "") -> Reply {
  office().get("/notices/{notice.text_at("id")}/sessions{query}")
}

test "a late notice identifies the sessions since the reassignment, and whom they exposed" {
  with_server(() => {
    wanjiku = linked("Wanjiku")
    _ = call(wanjiku)
    move_clock(day)
    reassigned_at = now()
    move_clock(day)
    kiprop = linked("Kiprop", "household")
    calls = [call(none), call(wanjiku.with_pin("0000")), call(wanjiku), call(kiprop)]
    _ = call(none, other_phone)
    power_loss()
    start([])

    notice = report_reassigned(reassigned_at)
    found = identified_by(notice)
    expect found.int_at("items.size") == 4
    for i, opened in calls {
      expect found.text_at("items.{i}.id") == opened.text_at("id")
      expect found.text_at("items.{i}.access") == opened.text_at("access")
      expect found.json_at("items.{i}.before_notice") == "true"
      exposed = if i == 2 { "{wanjiku.account}" } else { "null" }
      expect found.json_at("items.{i}.exposed_account") == exposed
    }

    _ = call(none)
    expect identified_by(notice).json_at("items.4.before_notice") == "false"
    expect gateway().get("/notices/{notice.text_at("id")}/sessions").status() == 403
  })
}

test "a session at the very moment counts, and pages leave none out" {
  with_server(() => {
    var ids = List<Text>()
    for _ in 0..4 {
      ids.push(call(none).text_at("id"))
      move_clock(1s)
    }

    every_one = identified_by(report_reassigned("2020-01-01T00:00:00Z"))
    notice = report_reassigned(every_one.text_at("items.1.opened_at"))
    first = identified_by(notice, "?limit=2")
    last = identified_by(notice, "?limit=2&from={first.text_at("next")}")
    expect first.text_at("items.0.id") == ids[1] and first.text_at("items.1.id") == ids[2]
    expect last.int_at("items.size") == 1 and last.text_at("items.0.id") == ids[3]
    expect last.json_at("next") == "null"
  })
}

test "whatever fails, a sign-in that races a notice is identified and shut" {
  with_server(() => {
    wanjiku = linked("Wanjiku")
    move_clock(day)
    reassigned_at = now()

    // A date that jumps back looks just like a notice from the future. The next test covers that.
    replies = simulate(except: [:clock_jump], () => {
      tasks.map_index(2, i => if i == 0 { call(wanjiku) } else { report_reassigned(reassigned_at) })
    })

    // The office sends its notice again, in case that was lost.
    notice = report_reassigned(reassigned_at)
    if replies[1].end is :status(201) { expect notice.body == replies[1].body }
    if replies[0].end is :status(201) {
      found = identified_by(notice)
      expect found.text_at("items.0.id") == replies[0].text_at("id")
      was_full = replies[0].text_at("access") == "full"
      expect was_full == (found.json_at("items.0.exposed_account") == "{wanjiku.account}")
      expect was_full == (found.json_at("items.0.before_notice") == "true")
      expect is_shut("/sessions/{replies[0].text_at("id")}")
    }
  })
}

test "a clock that's set back delays a notice, but doesn't undo one" {
  with_server(() => {
    wanjiku = linked("Wanjiku")
    move_clock(day)
    reassigned_at = now()
    opened = call(wanjiku).text_at("id")
    move_clock(-1h)
    expect report_reassigned(reassigned_at).status() == 400

    move_clock(1h)
    notice = report_reassigned(reassigned_at)
    move_clock(-1h)
    expect identified_by(notice).text_at("items.0.id") == opened
    expect is_shut("/sessions/{opened}")
    expect call(wanjiku).text_at("access") == "see_agent"
  })
}
