import server/scenarios { anonymous, checkpoint, count_writes_containing, move_clock }
import ./scenes {
  access, agent, gateway, is_shut, link, linked, now, office, report_reassigned, session,
  with_server,
}

with scenarios

test "only an agent enrolls a farmer" {
  with_server(() => {
    body = `{"name":"Wanjiku","pin":"1234"}`
    expect anonymous().post("/farmers", body).status() == 401
    expect gateway().post("/farmers", body).status() == 403
    expect office().post("/farmers", body).status() == 403
    expect agent().post("/farmers", body).status() == 201
  })
}

test "a farmer needs a name, and a PIN of 4 to 8 digits" {
  with_server(() => {
    for (name, pin) in [(" ", "1234"), ("A", "123"), ("A", "123456789"), ("A", "12a4")] {
      body = json.object().put("name", name).put("pin", pin).finish()
      expect agent().post("/farmers", body).status() == 400
    }
  })
}

test "a name has up to 400 bytes" {
  with_server(() => {
    longest = "é".repeat(200)
    for (name, status) in [(longest, 201), (longest + "a", 400)] {
      body = json.object().put("name", name).put("pin", "1234").finish()
      expect agent().post("/farmers", body).status() == status
    }
  })
}

test "a PIN is neither saved nor logged" {
  with_server(() => {
    since = checkpoint()
    _ = scenes.enroll("Wanjiku", "07315926")
    expect count_writes_containing("Wanjiku") > 0
    expect count_writes_containing("07315926") == 0
    expect since.places_reached("07315926").is_empty()
  })
}

test "a new PIN replaces the old one, and shuts the sessions that it opened" {
  with_server(() => {
    wanjiku = linked("Wanjiku")
    opened = session(wanjiku)
    expect scenes.give_pin(wanjiku, "5678").status() == 204
    expect is_shut(opened)
    expect access(wanjiku) == "general_advice"
    expect gateway().get("{session(wanjiku.with_pin("5678"))}/farmer").status() == 200
  })
}

test "an earlier user is linked again only with a PIN set after the report" {
  with_server(() => {
    wanjiku = linked("Wanjiku")
    move_clock(1m)
    _ = scenes.give_pin(wanjiku, "5678")
    notice = report_reassigned(now())
    move_clock(1m)
    expect scenes.give_pin(wanjiku, "5678").text_at("error") == "same_pin"
    expect link(wanjiku, "owner").text_at("error") == "needs_new_pin"

    _ = scenes.give_pin(wanjiku, "9012")
    expect access(wanjiku.with_pin("9012")) == "see_agent"
    expect link(wanjiku, "owner").status() == 201
    expect access(wanjiku.with_pin("9012")) == "full"

    listed = agent().get("/numbers/{scenes.phone}/links")
    expect listed.text_at("items.0.past.0.reassigned_at") == notice.text_at("reassigned_at")
  })
}

test "a PIN that a number's new holder may know doesn't come back" {
  with_server(() => {
    wanjiku = linked("Wanjiku", pin: "1234")
    move_clock(1m)
    _ = report_reassigned(now())
    move_clock(1m)
    expect scenes.give_pin(wanjiku, "5678").status() == 204
    expect link(wanjiku, "borrower").status() == 201

    going_back = scenes.give_pin(wanjiku, "1234")
    expect is_shut(session(wanjiku.with_pin("1234")))
    expect going_back.text_at("error") == "same_pin"
    expect access(wanjiku.with_pin("5678")) == "full"
  })
}
