import server/scenarios { Reply, day, move_clock }
import ./scenes {
  Pair, access, agent, call, linked, now, office, on_day, phone, still_linked, stop_clock_at,
  with_server,
}

with scenarios

fn send(file: Str) -> Reply { office().post("/notices/upload", file, :text) }

test "an upload cuts off each number, names the late notices, and can be sent again" {
  with_server(() => {
    wanjiku = linked("Wanjiku")
    _ = call(wanjiku)
    move_clock(day)
    file =
      "carrier,number,reassigned_at\r\nA,254712345678,{now()}\r\n,,\r\nA, 0733000000 ,{now()}\r\n"
    move_clock(day)
    _ = call(wanjiku)

    expect agent().post("/notices/upload", file, :text).status() == 403
    reply = send(file)
    expect reply.int_at("rows") == 2 and reply.int_at("late.size") == 1
    expect reply.text_at("late.0.number") == "+254712345678"
    expect reply.int_at("late.0.sessions") == 1
    expect send(file).body == reply.body
    expect access(wanjiku) == "see_agent"
    expect office().get("/numbers/0733000000/notices").int_at("items.size") == 1
  })
}

test "a notice's reply names those whom it leaves linked, so that a wrong date shows" {
  scenes.with_two_phones((wanjiku, otieno, akinyi) => {
    stop_clock_at(on_day(5))
    expect scenes.link(otieno, "owner", "0733000000").status() == 201
    stop_clock_at(on_day(9))
    in_2017 = "2017-03-05T09:00:00Z"
    (header, mistyped) = ("number,reassigned_at\n", "{phone},{in_2017}\n")
    missed = [wanjiku.account, akinyi.account].sorted()
      .map(account => Pair { number: "+254712345678", account })
    expect still_linked(send("{header}0733000000,{on_day(3)}\n{mistyped}{mistyped}"))
      == missed + [Pair { number: "+254733000000", account: otieno.account }]
    expect still_linked(scenes.report_reassigned(in_2017)) == missed
    expect access(wanjiku) == "full"
    expect not office().get("/numbers/{phone}/notices").contains("still_linked")

    expect still_linked(send("{header}{mistyped}{phone},{on_day(3)}\n")).is_empty()
    expect still_linked(send(header)).is_empty()
  })
}

test "a row that comes twice, in two spellings, is one notice and two items of late" {
  scenes.with_two_phones((wanjiku, _, _) => {
    stop_clock_at(on_day(5))
    expect access(wanjiku) == "full" and call(none).status() == 201
    stop_clock_at(on_day(9))
    reply = send("number,reassigned_at\n{phone},{on_day(3)}\n+254712345678,{on_day(3)}\n")
    expect reply.int_at("rows") == 2 and still_linked(reply).is_empty()

    saved = office().get("/numbers/{phone}/notices")
    expect saved.int_at("items.size") == 1 and reply.int_at("late.size") == 2
    for i in 0..2 {
      expect reply.text_at("late.{i}.id") == saved.text_at("items.0.id")
      expect reply.int_at("late.{i}.sessions") == 2
    }
  })
}

test "a file with a bad row saves nothing, and the reply names its line" {
  with_server(() => {
    bad_rows = [
      "12345,2027-01-01T00:00:00Z",
      "0733000000,2027-01-01",
      "0733000000,2027-01-01T00:00:00",
      "0733000000,2072-01-01T00:00:00Z",
      "0733000000",
    ]

    for row in bad_rows {
      reply = send("number,reassigned_at\n{phone},2027-01-01T00:00:00Z\n{row}\n")
      expect reply.status() == 400 and reply.body.lower_ascii().contains("line 3")
    }

    expect office().get("/numbers/{phone}/notices").int_at("items.size") == 0
  })
}

test "a file without its header is refused, even if that leaves no rows" {
  with_server(() => {
    for file in [
      "",
      "{phone},2027-01-01T00:00:00Z\n",
      "msisdn,date\n{phone},2027-01-01T00:00:00Z",
    ] {
      expect send(file).status() == 400
    }
  })
}

test "a file that could hide a row is refused" {
  row = "{phone},2027-01-01T00:00:00Z"
  file = each(
    "number,reassigned_at,remark\r{row},a\r{row},b\r",
    "number,reassigned_at,remark\n{row},\"a\n{row},b\n",
    "number,reassigned_at,number\n{row},{phone}\n",
    "number,reassigned_at\n{row},{row}\n",
  )

  expect parse(file, Clock.now()) fails error.Error { status: 400, .. }
}

type Spelling = local | national | international
data Line { number: Number, seconds: u16, spelling: Spelling, is_in_kenya: Bool, has_gap: Bool }

test "every row is read, in order, however the file is written" (
  lines: List<Line>,
  has_bom: Bool,
  has_cr: Bool,
) {
  end = if has_cr { "\r\n" } else { "\n" }
  var file = "{if has_bom { "\u{feff}" } else { "" }}remark,reassigned_at,number"
  for line in lines {
    prefix = match line.spelling {
      :local => "0"
      :national => "254"
      :international => "+254"
    }

    on_the_wall = Moment.from_seconds(line.seconds) + if line.is_in_kenya { 3h } else { 0h }
    written = "{on_the_wall}".replace("Z", if line.is_in_kenya { "+03:00" } else { "Z" })
    if line.has_gap { file.add("{end},,{end}") }
    file.add("{end}\"idle,{end}resold\",{written},{prefix}{line.number}")
  }

  expect parse(file, Clock.now()) == lines.map(line => Reassignment {
    number: line.number,
    at: Moment.from_seconds(line.seconds),
  })
}
