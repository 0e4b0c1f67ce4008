// Carriers' lists of reassigned numbers, which the office uploads as CSV.
import csv
import error
import json { Json }
import time
import server/http { Request, Response }
import server/saved_state { Tx }
import server/verbs { Verbs }
import ./callers { Office }
import ./notice_sessions
import ./notices { StillLinked }
import ./phones { Number }
import ./state { State, database }

// A file is saved in one change, which every sign-in waits for.
const max_rows = 10_000

pub fn add_routes(edit router: http.Router<Text>) {
  router.with(http.Options { max_body: 2_000_000, cpu: 2s }, group => {
    group.write("POST /notices/upload", upload)
  })
}

data Reassignment { number: Number, at: Moment }

// The time is read as text, to insist on its offset. Taking Kenya's time for UTC would miss three
// hours of sessions.
data Row is csv.Csv { number: Text, reassigned_at: Text }

fn read_rows(text: Str, now: Moment) -> List<Reassignment> {
  var reader = csv.named_reader(text, ',', max_cells: 100), found = List<Reassignment>()
  if not (reader.names.has("number") and reader.names.has("reassigned_at")) {
    fail error.bad_request("The first line has to name the columns number and reassigned_at.")
  }

  while reader.next() {
    if reader.row.all(cell => cell.is_blank()) { continue }
    if found.size == max_rows {
      fail error.new(413, "Send at most {max_rows} rows at a time.")
    }

    (row, line) = (reader.decode<Row>(), reader.line)
    number = phones.parse(row.number.trim())
      else fail error.bad_request("Line {line} needs a Kenyan mobile number.")
    at = time.parse(row.reassigned_at.trim())
      else fail error.bad_request("Line {line} needs a time such as 2027-01-05T00:00:00+03:00.")
    if at > now {
      fail error.bad_request("Line {line} has a time in the future.")
    }

    found.push(Reassignment { number, at })
  }

  found
}

fn parse(file: [u8], now: Moment) -> List<Reassignment> {
  text = file.utf8() else fail error.bad_request("The file isn't UTF-8.")
  read_rows(text, now) catch failure {
    fail match failure {
      csv.ParseError(e) => e.error()
      csv.RecordError(e) => e.error()
      error.Error(e) => e
    }
  }
}

// A notice whose number has been used since its reassignment.
data LateNotice { id: Text, number: Text, sessions: Int }
data Uploaded is Json { rows: Int, late: List<LateNotice>, still_linked: List<StillLinked> }

fn upload(office: Office, request: Request, file: http.Body) -> Response {
  // The only answer is the one that the change returns, about all that was read from the file.
  claim if succeeds {
    any saved_state.Database<State>.write returned sent { identical(sent, result) }
  }

  claim before save_all(_, _, rows) { parse(file.bytes, _) returned rows }

  reassignments = parse(file.bytes, Clock.now())
  database.write(request, office.caller, (state, tx) => {
    claim if succeeds { save_all returned _ }

    late = save_all(edit state, edit tx, reassignments)
    still_linked = notices.still_linked(state, reassignments.map(row => row.number), tx.now)
    http.json_of(201, Uploaded { rows: reassignments.size, late, still_linked })
  })
}

fn save_all(edit state: State, edit tx: Tx, rows: [Reassignment]) -> List<LateNotice> {
  // Every row is saved, unless one is in the future.
  claim succeeds == every row in rows { row.at <= tx.now }
  claim if succeeds {
    every row in rows { state.notices.row((row.number, row.at)) is not none }
  }

  // Nothing else is saved but who needs an agent, and no notice is changed.
  claim identical(state, State {
    ..old state,
    notices: state.notices,
    exposed: state.exposed,
    closed_followups: state.closed_followups,
  })

  claim every key: (Number, Moment) {
    state.notices.row(key) == (old state).notices.row(key)
      or ((old state).notices.row(key) is none and any row in rows { key == (row.number, row.at) })
  }

  claim state.keeps_exposures_of(old state)
  claim if (old state).knows_exposures() { state.knows_exposures() }

  var late = List<LateNotice>()
  for Reassignment { number, at } in rows {
    notice = notices.save(edit state, edit tx, number, at)
    sessions = notice_sessions.sessions_since(state, number, at).count()
    if sessions > 0 {
      late.push(LateNotice { id: notice.id, number: phones.international(number), sessions })
    }
  }

  late
}
