import server/scenarios
import ./scenes { access, agent, call, enroll, gateway, linked, office, other_phone, with_server }

with scenarios

test "a sign-in gets full access, general advice or a request to see an agent" {
  with_server(() => {
    (wanjiku, otieno) = (linked("Wanjiku", pin: "1111"), linked("Otieno", "borrower", "2222"))
    expect access(wanjiku) == "full" and access(otieno) == "full"
    expect call(none).text_at("access") == "general_advice"
    expect access(wanjiku.with_pin(otieno.pin)) == "general_advice"
    expect access(wanjiku, other_phone) == "see_agent"
    expect access(enroll("Chebet")) == "see_agent"
  })
}

test "only a gateway opens a session, and it sends an account and a PIN together" {
  with_server(() => {
    for staff in [agent(), office()] {
      expect staff.post("/sessions", `{"number":"0712345678"}`).status() == 403
    }

    expect gateway().post("/sessions", `{"number":"0712345678","pin":"1234"}`).status() == 400
    expect gateway().post("/sessions", `{"number":"0712345678","account":12345678}`).status() == 400
  })
}
