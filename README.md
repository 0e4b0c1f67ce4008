# Shared and Recycled Phones

An HTTP service that ties farmers' accounts to phone numbers that are shared, borrowed and
reassigned, and decides how much each call may unlock.

## Running it

    stet build
    gateway=$(openssl rand -hex 16) agent=$(openssl rand -hex 16) office=$(openssl rand -hex 16)
    export GATEWAY_TOKENS=ussd:$gateway AGENT_TOKENS=amina:$agent OFFICE_TOKENS=baraka:$office
    export PIN_KEY=$(openssl rand -hex 32)
    tmp/main &

Each list of tokens is `name:token,name:token`, and is read at the start. **Keep `PIN_KEY`,** apart
from the data, since no saved PIN works without it. `HOST`, `PORT` and `DATA` default to 127.0.0.1,
8080 and data/.

An agent enrolls a farmer, someone calls as her, and then a late notice arrives:

    as() { curl -s -H "authorization: Bearer $1" "127.0.0.1:8080$2" "${@:3}"; echo; }
    account=$(as $agent /farmers --json '{"name":"Wanjiku","pin":"4821"}' | tr -dc 0-9)
    who='"number":"0712345678","account":'$account
    as $agent /links --json '{'$who',"role":"owner","since":"2024-03-01T00:00:00+03:00"}'
    as $gateway /sessions --json '{'$who',"pin":"4821"}'    # "access":"full"
    printf 'number,reassigned_at\n254712345678,2026-12-01T00:00:00+03:00\n' |
      as $office /notices/upload -H 'content-type: text/csv' --data-binary @-    # "sessions":1
    as $gateway /sessions --json '{'$who',"pin":"4821"}'    # "access":"see_agent"

## Routes

A *gateway* is the USSD or voice service that takes farmers' calls. *Staff* are agents and the office.

| Caller | Route | What it does |
|-|-|-|
| Gateway | `POST /sessions` `{number, account?, pin?}` | Signs a call in, and returns its `id` and `access` |
| Gateway | `DELETE /sessions/:id` | Ends it. Otherwise it lasts 30 minutes |
| Gateway | `GET /sessions/:id/farmer` | With full access, returns the farmer's name |
| Gateway | `GET /sessions/:id/records` | With full access, lists their records, newest first |
| Gateway | `POST /sessions/:id/records` `{text}` | With full access, adds one |
| Agent | `POST /farmers` `{name, pin}` | Enrolls a farmer, and returns their `account` code |
| Agent | `POST /farmers/:account/pin` `{pin}` | Changes a PIN, which is 4 to 8 digits |
| Agent | `POST /links` `{number, account, role, since?}` | Links a farmer as `owner`, `household` or `borrower` |
| Agent | `POST /visits` `{number, account, still_uses}` | Confirms a link, or ends it |
| Office | `POST /notices/upload` | Saves a carrier's CSV of up to 10,000 rows, or none of it. `late` lists the notices whose numbers have been used since |
| Staff | `POST /notices` `{number, reassigned_at}` | Reports one reassignment |
| Staff | `GET /notices/:id/sessions` | Lists the sessions since it. `exposed_account` marks those that unlocked an earlier user |
| Staff | `GET /numbers/:number/links`, `/visits`, `/notices` | Lists a number's history |
| Anyone | `GET /healthz` | Says whether the server is ready |

A number may begin with 0, 254 or +254. Times are RFC 3339, with an offset. A list is
`{items, next}`, and takes `?limit=` and `?from=NEXT`. An error is `{error, message}`.

## What a call unlocks

| The caller gives | `access` |
|-|-|
| No account | `general_advice` |
| An account whose link holds, and its PIN | `full` |
| An account whose link holds, and a wrong PIN | `general_advice`, or `see_agent` if that locks the link |
| Any other account | `see_agent` |

| A link stops holding when | Standing | To get back in |
|-|-|-|
| The number is reassigned at or after the time that the farmer began using it | `reassigned` | A new PIN, and then a new link |
| An agent finds that they no longer use it | `ended` | A new link |
| They haven't signed in on it for 180 days (owner), 120 (household) or 30 (borrower) | `silent` | An agent's visit |
| It has had 5 wrong PINs in a row, or 2 once half of that time has passed | `locked` | An agent's visit |

## What's proved, and what isn't

These are proved, assuming that the store works as its library says:
- Once a reassignment is saved, the check on a session refuses every farmer who is on record as
  using the session's number by then. That check is the only way into stored names and records,
  apart from the function that shows staff a name.
- Trying a PIN changes nothing but the named farmer's link to that number, and the right PIN on a
  link that holds always unlocks. So wrong PINs for one account can't lock out another.
- Nothing else unlocks, where a PIN is judged by its hash. Each wrong try on a link that holds is
  counted, and none works after five in a row.
- The search for a number's sessions since a time finds all of them, and no others.
- No route removes an account, a link, a visit, a notice or a session. No route changes the date
  that marks a farmer as an earlier user, unless their PIN passes the test for being newer than
  the number's notices. These are also checked on every change.

The rest is only tested: that the routes give those functions the right values and send their
answers, that test of a PIN's age, the limits on silence, `exposed_account`, paging, hashing, reading
numbers and CSV, and who may call each route. The tests include generated stories that are compared
with a plain model, calls at the same time, crashes and a full disk. The quota on records is checked
on every change.
