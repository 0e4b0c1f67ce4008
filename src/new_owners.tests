// A number gets a new owner, with no notice from the carrier.
import tasks
import server/scenarios { Reply, kill, start }
import ./scenes { Person, access, agent, link, on_day, otienos_phone, stop_clock_at, visit }

with scenarios

fn answer(reply: Reply) -> Text {
  if reply.status() == 201 { "201" } else { "{reply.status()} {reply.text_at("error")}" }
}

fn take_phone(person: Person, role: Str = "owner") -> Text {
  answer(link(person, role, otienos_phone))
}

fn history() -> List<Text> {
  ["links", "visits"].map(list => agent().get("/numbers/{otienos_phone}/{list}").body)
}

// Otieno has left his phone, and nobody has asked Wanjiku about it since. Kamau has it now.
fn with_owner_gone(scene: fn(Person, Person, Person)) {
  scenes.with_two_phones((wanjiku, otieno, _) => {
    kamau = scenes.enroll("Kamau")
    stop_clock_at(on_day(1))
    expect visit(wanjiku, true, otienos_phone).status() == 201
    stop_clock_at(on_day(2))
    expect visit(otieno, false, otienos_phone).status() == 201
    stop_clock_at(on_day(3))
    expect access(wanjiku, otienos_phone) == "full"
    scene(wanjiku, otieno, kamau)
  })
}

test "a new owner waits until an agent has confirmed or ended the old household's links" {
  with_owner_gone((wanjiku, _, kamau) => {
    earlier = history()
    expect take_phone(kamau) == "409 unchecked_links"
    kill()
    start([])
    expect history() == earlier
    expect visit(wanjiku, each(true, false), otienos_phone).status() == 201
    expect take_phone(kamau) == "201"
  })
}

test "the same owner, a borrower, and an owner after a notice don't have to wait" {
  with_owner_gone((_, otieno, kamau) => {
    match each(0..3) {
      0 => expect take_phone(otieno) == "201"
      1 => expect take_phone(kamau, "borrower") == "201"
      else => {
        _ = scenes.report_reassigned("{on_day(2)}", otienos_phone)
        expect take_phone(kamau) == "201"
      }
    }
  })
}

test "an owner who stays on as a borrower is still the last owner" {
  with_owner_gone((wanjiku, otieno, kamau) => {
    expect take_phone(otieno, "borrower") == "201"
    expect take_phone(kamau) == "409 unchecked_links"
    _ = visit(wanjiku, true, otienos_phone)
    expect visit(otieno, false, otienos_phone).status() == 201
    expect take_phone(kamau) == "201"
  })
}

test "a visit counts by its order, even if the clock was set back" {
  with_owner_gone((wanjiku, _, kamau) => {
    stop_clock_at(on_day(0))
    expect take_phone(kamau) == "409 unchecked_links"
    _ = visit(wanjiku, true, otienos_phone)
    expect take_phone(kamau) == "201"
  })
}

test "a link's other refusals come first" {
  with_owner_gone((wanjiku, _, kamau) => {
    expect take_phone(wanjiku) == "409 already_linked"
    expect link(kamau, "owner", otienos_phone, "{on_day(4)}").status() == 400
    expect link(kamau, "owner", scenes.other_phone).status() == 201
    expect access(kamau, scenes.other_phone) == "full"
    _ = scenes.report_reassigned(scenes.now(), scenes.other_phone)
    expect take_phone(kamau) == "409 needs_new_pin"
  })
}

test "a new owner who races the visit is linked only after it" {
  with_owner_gone((wanjiku, _, kamau) => {
    (linking, _) = simulate(only: [], () => {
      tasks.all(() => take_phone(kamau), () => visit(wanjiku, true, otienos_phone))
    })

    expect linking is "201" | "409 unchecked_links"
    visits = agent().get("/numbers/{otienos_phone}/visits")
    expect visits.int_at("items.4.account") == wanjiku.account
    expect visits.int_at("items.size") == if linking == "201" { 6 } else { 5 }
  })
}
