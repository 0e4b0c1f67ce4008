import server/scenarios { Reply, day, move_clock }
import ./scenes { access, agent, call, linked, now, office, phone, with_server }

with scenarios

fn send(file: Str) -> Reply { office().post("/notices/upload", file, :text) }

test "an upload cuts off each number, names the late notices, and can be sent again" {
  with_server(() => {
    wanjiku = linked("Wanjiku")
    _ = call(wanjiku)
    move_clock(day)
    file =
      "carrier,number,reassigned_at\r\nA,254712345678,{now()}\r\n,,\r\nA, 0733000000 ,{now()}\r\n"
    move_clock(day)
    _ = call(wanjiku)

    expect agent().post("/notices/upload", file, :text).status() == 403
    reply = send(file)
    expect reply.int_at("rows") == 2 and reply.int_at("late.size") == 1
    expect reply.text_at("late.0.number") == "+254712345678"
    expect reply.int_at("late.0.sessions") == 1
    expect send(file).body == reply.body
    expect access(wanjiku) == "see_agent"
    expect office().get("/numbers/0733000000/notices").int_at("items.size") == 1
  })
}

test "a file with a bad row saves nothing, and the reply names its line" {
  with_server(() => {
    bad_rows = [
      "12345,2027-01-01T00:00:00Z",
      "0733000000,2027-01-01",
      "0733000000,2027-01-01T00:00:00",
      "0733000000,2072-01-01T00:00:00Z",
      "0733000000",
    ]

    for row in bad_rows {
      reply = send("number,reassigned_at\n{phone},2027-01-01T00:00:00Z\n{row}\n")
      expect reply.status() == 400 and reply.body.lower_ascii().contains("line 3")
    }

    expect office().get("/numbers/{phone}/notices").int_at("items.size") == 0
  })
}

test "a file without its header is refused, even if that leaves no rows" {
  with_server(() => {
    for file in [
      "",
      "{phone},2027-01-01T00:00:00Z\n",
      "msisdn,date\n{phone},2027-01-01T00:00:00Z",
    ] {
      expect send(file).status() == 400
    }
  })
}
