import tasks
import server/scenarios { kill, start }
import ./scenes {
  Person, agent, enroll, gateway, link, linked, office, other_phone, phone, with_server,
}

with scenarios

test "a link keeps its role and date through a crash, and only staff see it" {
  with_server(() => {
    expect link(enroll("Wanjiku"), "household", since: "2025-06-01T12:00:00+03:00").status() == 201
    kill()
    start([])
    listed = office().get("/numbers/+254712345678/links")
    expect listed.text_at("items.0.name") == "Wanjiku"
    expect listed.text_at("items.0.role") == "household"
    expect listed.text_at("items.0.since") == "2025-06-01T09:00:00.000Z"
    expect agent().get("/numbers/{other_phone}/links").int_at("items.size") == 0
    expect gateway().get("/numbers/{phone}/links").status() == 403
  })
}

test "a link needs a farmer, a number and a date that has come, and is made only once" {
  with_server(() => {
    wanjiku = linked("Wanjiku")
    expect link(Person { account: 10_000_000, pin: "1234" }, "borrower").status() == 404
    expect link(wanjiku, "borrower", "12345").status() == 400
    expect link(wanjiku, "borrower", other_phone, since: "2072-01-01T00:00:00Z").status() == 400
    expect link(wanjiku, "borrower").text_at("error") == "already_linked"
    expect link(wanjiku, "borrower", other_phone).status() == 201
  })
}

test "when two farmers claim a number at once, only one becomes its owner" {
  with_server(() => {
    people = [enroll("Wanjiku"), enroll("Otieno")]
    statuses = simulate(only: [], () => tasks.map_index(2, i => link(people[i], "owner").status()))
    expect statuses.sorted() == [201, 409]
  })
}
