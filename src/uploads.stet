// Carriers' lists of reassigned numbers, which the office uploads as CSV.
import csv
import error
import json { Json }
import time
import server/http { Request, Response }
import server/verbs { Verbs }
import ./callers { Office }
import ./exposure
import ./notices
import ./phones { Number }
import ./state { database }

// A file is saved in one change, which every sign-in waits for.
const max_rows = 10_000

pub fn add_routes(edit router: http.Router<Text>) {
  router.with(http.Options { max_body: 2_000_000, cpu: 2s }, group => {
    group.write("POST /notices/upload", upload)
  })
}

data Reassignment { number: Number, at: Moment }

// The time is read as text, to insist on its offset. Taking Kenya's time for UTC would miss three
// hours of sessions.
data Row is csv.Csv { number: Text, reassigned_at: Text }

fn read_rows(text: Str, now: Moment) -> List<Reassignment> {
  var reader = csv.named_reader(text, ',', max_cells: 100), found = List<Reassignment>()
  if not (reader.names.has("number") and reader.names.has("reassigned_at")) {
    fail error.bad_request("The first line has to name the columns number and reassigned_at.")
  }

  while reader.next() {
    if reader.row.all(cell => cell.is_blank()) { continue }
    if found.size == max_rows {
      fail error.new(413, "Send at most {max_rows} rows at a time.")
    }

    (row, line) = (reader.decode<Row>(), reader.line)
    number = phones.parse(row.number.trim())
      else fail error.bad_request("Line {line} needs a Kenyan mobile number.")
    at = time.parse(row.reassigned_at.trim())
      else fail error.bad_request("Line {line} needs a time such as 2027-01-05T00:00:00+03:00.")
    if at > now {
      fail error.bad_request("Line {line} has a time in the future.")
    }

    found.push(Reassignment { number, at })
  }

  found
}

fn parse(file: [u8], now: Moment) -> List<Reassignment> {
  text = file.utf8() else fail error.bad_request("The file isn't UTF-8.")
  read_rows(text, now) catch failure {
    fail match failure {
      csv.ParseError(e) => e.error()
      csv.RecordError(e) => e.error()
      error.Error(e) => e
    }
  }
}

// A notice whose number has been used since its reassignment.
data LateNotice { id: Text, number: Text, sessions: Int }
data Uploaded is Json { rows: Int, late: List<LateNotice> }

fn upload(office: Office, request: Request, file: http.Body) -> Response {
  reassignments = parse(file.bytes, Clock.now())
  database.write(request, office.caller, (state, tx) => {
    var late = List<LateNotice>()
    spec earlier = state.notices
    for Reassignment { number, at } in reassignments {
      invariant every key: (Number, Moment) {
        if earlier.row(key) is not none { state.notices.row(key) == earlier.row(key) }
      }

      notice = notices.save(edit state, edit tx, number, at)
      sessions = exposure.sessions_since(state, number, at).count()
      if sessions > 0 {
        late.push(LateNotice { id: notice.id, number: phones.international(number), sessions })
      }
    }

    http.json_of(201, Uploaded { rows: reassignments.size, late })
  })
}
