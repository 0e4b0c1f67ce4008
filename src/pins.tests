import server/scenarios { start }
import ./scenes { access, call, linked, pin_key, with_server }

with scenarios

test "a start with the wrong key doesn't lock out a farmer who knows her PIN" {
  with_server(() => {
    wanjiku = linked("Wanjiku")
    start(["PIN_KEY=another-key-that-was-made-by-mistake"])
    for _ in 0..5 { _ = call(wanjiku) }

    start(["PIN_KEY={pin_key}"])
    expect access(wanjiku) == "full"
  })
}
