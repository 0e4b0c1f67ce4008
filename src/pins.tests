import server/scenarios { checkpoint, kill, start }
import ./scenes { access, call, give_pin, linked, pin_key, with_server }

with scenarios

const other_key = "another-key-of-at-least-32-bytes"

fn refuses_to_start(settings: [Text]) -> Bool {
  kill()
  since = checkpoint()
  start(settings)
  since.exit_codes() == [2] and since.was_logged("PIN_KEY: it isn't the key")
}

test "a start with the wrong key doesn't lock out a farmer who knows her PIN" {
  with_server(() => {
    wanjiku = linked("Wanjiku")
    expect refuses_to_start(["PIN_KEY={other_key}"])
    for _ in 0..5 { _ = call(wanjiku) }

    start(["PIN_KEY={pin_key}"])
    expect access(wanjiku) == "full"
  })
}

test "a lost key can be replaced, and each farmer then needs a new PIN" {
  with_server(() => {
    wanjiku = linked("Wanjiku")
    start(["PIN_KEY={other_key}", "REPLACE_PIN_KEY=yes"])
    expect refuses_to_start(["PIN_KEY={pin_key}", "REPLACE_PIN_KEY=no"])

    start(["PIN_KEY={other_key}"])
    expect access(wanjiku) == "general_advice"
    expect give_pin(wanjiku, "5678").status() == 204
    expect access(wanjiku.with_pin("5678")) == "full"
  })
}
