import server/scenarios { anonymous, checkpoint, count_writes_containing }
import ./scenes { agent, gateway, office, with_server }

with scenarios

test "only an agent enrolls a farmer" {
  with_server(() => {
    body = `{"name":"Wanjiku","pin":"1234"}`
    expect anonymous().post("/farmers", body).status() == 401
    expect gateway().post("/farmers", body).status() == 403
    expect office().post("/farmers", body).status() == 403
    expect agent().post("/farmers", body).status() == 201
  })
}

test "a farmer needs a name, and a PIN of 4 to 8 digits" {
  with_server(() => {
    for (name, pin) in [(" ", "1234"), ("A", "123"), ("A", "123456789"), ("A", "12a4")] {
      body = json.object().put("name", name).put("pin", pin).finish()
      expect agent().post("/farmers", body).status() == 400
    }
  })
}

test "a PIN is neither saved nor logged" {
  with_server(() => {
    since = checkpoint()
    _ = scenes.enroll("Wanjiku", "07315926")
    expect count_writes_containing("Wanjiku") > 0
    expect count_writes_containing("07315926") == 0
    expect since.places_reached("07315926").is_empty()
  })
}
