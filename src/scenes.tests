// Steps that the scenario tests share. They run the real server on a simulated network, disk and
// clock, which starts on 2027-03-01.
import json
import server/scenarios { Reply, TestClient, as_user }
import ./main

pub fn with_server(scene: fn()) {
  scenarios.run(
    main.main,
    settings: [
      "GATEWAY_TOKENS=ussd:{token("ussd")},voice:{token("voice")}",
      "AGENT_TOKENS=amina:{token("amina")}",
      "OFFICE_TOKENS=baraka:{token("baraka")}",
      "PIN_KEY=a-key-that-is-only-used-in-these-tests",
    ],
    scene,
  )
}

fn token(name: Str) -> Text { "the-test-token-of-{name}" }

pub fn client(name: Str) -> TestClient {
  as_user(name).with_header("authorization", "Bearer {token(name)}")
}

pub fn gateway() -> TestClient { client("ussd") }
pub fn agent() -> TestClient { client("amina") }
pub fn office() -> TestClient { client("baraka") }

pub data Person { account: Int, pin: Text }

pub fn enroll(name: Str, pin: Str = "1234") -> Person {
  reply = agent().post("/farmers", json.object().put("name", name).put("pin", pin).finish())
  Person { account: reply.int_at("account"), pin }
}
