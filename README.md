# Shared and Recycled Phones

Many farmers who use a Kenyan crop advice service share one phone, and a number that's left idle may
be reassigned to a stranger. So the number that a call comes from doesn't say who is calling. This
HTTP service keeps track of who uses which number, and decides how much each call may unlock.

- A field *agent* enrolls a farmer, who gets a random eight-digit account code and a PIN.
- The agent also makes a *link* for each number that she uses. It says since when she has used it,
  and whether she's its `owner`, in its `household` or a `borrower`. Later *visits* confirm or end it.
- A *gateway* is the USSD or voice service that takes farmers' calls. It signs each call in, which
  opens a *session*. With her code, her PIN and a link that still holds, the session gets full access
  to her name and her farm *records*. Any other gets general advice, or a request to see an agent.
- A *notice* reports that a number was reassigned at a given time. The *office* uploads these from
  the carriers. A notice cuts off the number's earlier users. If it comes late, it also identifies the
  sessions that were opened in the meantime.
- A farmer who needs help is put on the agents' list of *follow-ups*.

Agents and the office together are *staff*. After the example and the rules for a call, this page has
a section each for [agents](#for-agents), [the office](#for-the-office),
[gateways](#for-whoever-builds-a-gateway) and [whoever runs the server](#for-whoever-runs-the-server).
It ends with the [routes](#routes), the [known limits](#known-limits), and
[what's proved and what's only tested](#whats-proved-and-whats-only-tested).

## Trying it

Run this in bash, from the project's folder. It builds the server and starts it on empty data, with a
token for one gateway, one agent and one person in the office.

    stet build
    gateway=$(openssl rand -hex 16) agent=$(openssl rand -hex 16) office=$(openssl rand -hex 16)
    export GATEWAY_TOKENS=ussd:$gateway AGENT_TOKENS=amina:$agent OFFICE_TOKENS=baraka:$office
    export PIN_KEY=$(openssl rand -hex 32) DATA=$(mktemp -d)
    tmp/main &
    curl -s --retry 10 --retry-connrefused 127.0.0.1:8080/healthz

Next, an agent enrolls Wanjiku and links her number, and a call signs in with her code and PIN. The
office then learns that the number had already gone to someone else. Her PIN stops working, and she's
put on the agents' list. Each comment shows part of the reply.

    as() { curl -s -H "authorization: Bearer $1" "127.0.0.1:8080$2" "${@:3}"; echo; }
    account=$(as $agent /farmers --json '{"name":"Wanjiku","pin":"4821"}' | tr -dc 0-9)
    who='"number":"0712345678","account":'$account
    as $agent /links --json '{'$who',"role":"owner","since":"2024-03-01T00:00:00+03:00"}'
    as $gateway /sessions --json '{'$who',"pin":"4821"}'    # "access":"full"
    printf 'number,reassigned_at\n254712345678,2026-12-01T00:00:00+03:00\n' |
      as $office /notices/upload -H 'content-type: text/csv' --data-binary @-    # "sessions":1
    as $gateway /sessions --json '{'$who',"pin":"4821"}'    # "access":"see_agent"
    as $agent /followups    # "reason":"exposed"
    kill $!

## What a call unlocks

Each link has a *standing*, which is `holds` until one of these things happens. If several apply, the
first in the table wins. A link that's `reassigned` or `ended` is *over*.

| A link stops holding when | Its standing | She gets back in with |
|-|-|-|
| The number is reassigned at or after the time that the farmer began using it | `reassigned` | A new PIN, and then a new link |
| An agent finds that she no longer uses it | `ended` | A new link |
| She's exposed, as below, or her PIN has had 30 wrong guesses on it in all | `needs_new_pin` | A new PIN |
| She hasn't signed in on it for 180 days (owner), 120 (household) or 30 (borrower) | `silent` | An agent's visit |
| It has had 2 wrong PINs in a long silence, which is once half of that time has passed | `locked` | An agent's visit |
| It has had 5 wrong PINs in a row | `paused` | 24 hours, or an agent's visit |

A call's answer goes by the link between the account that's keyed in and the number that called.

| The caller gives | `access` |
|-|-|
| No account | `general_advice` |
| An account whose link holds, and its PIN | `full` |
| An account whose link holds, and a wrong PIN | `general_advice`, or `see_agent` if that leaves it `needs_new_pin` or `locked` |
| An account whose link is `paused`, and any PIN | `general_advice` |
| Any other account | `see_agent` |

### Wrong PINs

Wrong PINs are counted for each farmer on each number, in three ways.

| Count | In a number's list of links | It's cleared by |
|-|-|-|
| In a row | `wrong_pins` | The right PIN, a visit, or the end of a pause |
| In a long silence | | The right PIN, or a visit |
| In all | `total_wrong_pins` | Only a new PIN, which clears it on all of the farmer's numbers |

A PIN that's keyed in during a pause isn't checked or counted, and doesn't lengthen it. A new PIN
doesn't end a pause, and the link's silence keeps running. At a total of 30, a confirming visit or a
new link to that number gets 409 `needs_new_pin`, though an agent can still end the link.

### After a late notice

A notice lists every session that was opened on its number since the reassignment. If one of them
unlocked an earlier user's account, the list gives that account as its `exposed_account`.

A farmer is *exposed* if such a session was opened since an agent last set her PIN. Enrolling counts as
setting it, and a PIN that's chosen in a call makes no difference, since a stranger may have chosen it.
Each of her links that isn't over then stands as `needs_new_pin`, on every number, and her calls under
way lose full access. A confirming visit or a new link gets 409 `needs_new_pin`, though an agent can
still end a link. Only a new PIN from an agent ends her exposure.

A record is `suspect` if a notice lists its session with her as `exposed_account`, so a stranger may
have written it. It's still shown to her, and nothing clears the mark.

## For agents

### Linking a farmer

**For `since`, give the date when the farmer really began using the number,** and not the day of your
visit. A notice only cuts off those who were using the number by its date, so a `since` that's too
late leaves her account open to its new holder. If you've ended her link and are making another, date
it no earlier than that end. The service remembers her first date. No route backdates a link, so end
any whose date is too late.

**Before linking a new owner, ask about the number's other users.** If its last owner was someone
else, and an agent ended that link, linking an owner gets 409 `unchecked_links` while any other link
that isn't over has had no visit since that end. Making a link counts as a visit, but a sign-in
doesn't. Every other refusal comes first. Look at the number's lists of links and visits, and confirm
or end each such link, or report the reassignment if there was one.

Ending an owner's link stops no other, so the old household keeps its access until that's done. Nothing
asks about them if the new holder is never linked as the owner, or if the number had no owner on record.

### Following up

`GET /followups` has an item `{account, name, reason, links}` for each farmer who needs an agent now.
`links` has her latest link to each number, as `{number, role, standing}`. Her `reason` is the first
of these that applies. The list goes in this order, and then by account code.

| `reason` | When | What the agent does |
|-|-|-|
| `exposed` | She's exposed | Meet her in person, since a stranger may have both her old number and her PIN. Give her a new PIN, and ask her to check her `suspect` records when she next calls. If she has no other phone, link the one that she uses now |
| `needs_new_pin` | One of her links has that standing | Give her a new PIN, and tell her that someone may have been guessing at the old one |
| `pin_changed` | A pause began on one of her links while her PIN was one that was chosen in a call, and no agent has given her a PIN since | Meet her in person, since someone else may have changed her PIN and may answer her phone. Give her a new one, even if she made the change herself, and ask her to check her records. Record a visit too, if her link is still paused |
| `locked` | One of her links has that standing | Find out whether she still uses the number, and record a visit that confirms or ends the link. If she has forgotten her PIN, give her a new one too |
| `silent` | One is `silent`, and either it was locked when its allowed silence ran out, or a call under her code has come from that number since | Record a visit in the same way. The caller may not have been her, so if the number has gone to someone else, report that |
| `cut_off` | None holds or is `paused`, and one that no agent ended is `reassigned` | Link the phone that she uses now, or confirm a `silent` link that she still uses. If the notice was mistaken, give her a new PIN and link that number again |

She leaves the list as soon as no reason applies, so look again after each step: a new PIN may leave a
link `silent`. A pause under an agent's PIN lists nobody, and nor does a silence with no lock or call.
A new PIN has 4 to 8 digits, and one that she has had before gets 409 `same_pin`.

**`pin_changed` is only a sign of a takeover.** It also lists a farmer who forgot a PIN that she chose.
It changes no call's answer, so whoever changed her PIN keeps full access until an agent gives her
another. And it needs a pause: she isn't listed if she gives up before her fifth try, or if the other
person signs in on that phone between her tries.

**If she has moved away or given up her phone, close her follow-up.** That gets 404 if she isn't
listed, and 409 `exposed` if she's exposed. It isn't a visit, and changes no standing or count. A new
link or a visit doesn't undo it. She stays off the list until one of these happens, and then the
table decides again:
- She becomes exposed.
- A pause begins on one of her links while her PIN is one that was chosen in a call.
- A notice cuts off a link of hers that wasn't already over.
- A call under her code gets `see_agent` on a number that she has a link to.

## For the office

Upload each carrier's file as CSV of up to 10,000 rows, whose first line names the columns `number` and
`reassigned_at`. Either all of it is saved or none is. You can also report a single reassignment, and
so can an agent, who should then follow this advice too.

**A notice needs a time.** If a carrier gives only a date, you have to choose one. The start of the day
misses no session, but takes anyone who began to use the number later that day for a new holder.

**A notice can't be withdrawn, and it beats an agent's word,** even if the agent confirmed the link
after its date. So after a mistaken one, each farmer needs a new PIN and a new link, and the records
that she added from that number since its date stay `suspect`.

**Read `still_linked` in the reply to every notice and upload.** It has `{number, account}` for each
farmer whose latest link to a reported number isn't over once the whole request is saved, in order of
number and then of account code. Each should be the new holder, or someone who shares their phone. If
one isn't, check the notice's date and send it again with the right one. If that was right, her `since`
was too late, so have an agent end her link and give her a new PIN.

Dates are taken as given, so she keeps full access there until someone acts, and nothing puts her on
the agents' list. Sessions that a late `since` hides from the notice aren't marked as exposing her. And
a notice that's dated too late misses earlier sessions, which `still_linked` doesn't show.

**Read the sessions of each notice in an upload's `late`,** which lists those whose numbers have been
used since. If an agent happened to give a farmer a new PIN before the notice came, she isn't exposed,
so that's the only way to learn that she should be warned.

## For whoever builds a gateway

Sign each call in with the number that it came from, and end its session when the caller hangs up.
Otherwise a session lasts 30 minutes. Only the gateway that opened it can use it. Without full access,
a request for her name, her records or a change of PIN gets 403 `no_full_access`.

With full access, a farmer can change her own PIN. The first of these that applies is the answer.

| When | Answer |
|-|-|
| `old_pin` isn't her present PIN | 403 `wrong_pin`. The call goes on, and she can try again |
| She has `pin` now, or has had it | 409 `same_pin` |
| Otherwise | 204. As with a new PIN from an agent, her totals are cleared and all of her calls lose full access, this one too, so she signs in again. It isn't a visit, and doesn't end `pin_changed` or keep a notice from exposing her |

A wrong `old_pin` never pauses or locks her link. **It does count in that number's total of 30,** or
anyone who picked up her open call could try every PIN. The 30th stops the link, and so the call.

Give each try its own `idempotency-key`, since a repeat's 409 `already_done` doesn't mean that the PIN
was changed. NOTES.md says what each repeated request gets. A caller may use any number of keys, and
each is kept on disk for a day.

## For whoever runs the server

The server reads these settings from its environment when it starts.

| Setting | What it is |
|-|-|
| `GATEWAY_TOKENS`, `AGENT_TOKENS`, `OFFICE_TOKENS` | Each is a list of callers, as `name:token,name:token`. No token may be in two lists |
| `PIN_KEY` | This is the secret that PINs are hashed with, of at least 32 bytes |
| `HOST`, `PORT`, `DATA` | These default to 127.0.0.1, 8080 and the folder data/ |
| `STET_MEMORY` | This is the most memory that it may use |

**Use long, random tokens.** A short one is accepted, with only a warning in the log.

**Keep `PIN_KEY`,** apart from the data, since no saved PIN works without it. The server refuses to
start with any other. If it's lost, start once with a new one and `REPLACE_PIN_KEY=yes`, and have
agents give every farmer a new PIN.

**Keep the clock right.** While it's set back, new sessions are dated too early for a notice to find, a
pause lasts longer, and a session or a link that had run out of time can work again. A session that's
opened while the clock is ahead lasts until 30 minutes after that false time.

**Give it enough memory.** Notices are kept there, and a `STET_MEMORY` of 128M holds about 900,000. Once
it's full, an upload gets 507, or sometimes 503. New PINs get 507 too, and so may a single notice or a
sign-in. Raise it, and send what was refused again. Each page of follow-ups looks at every farmer,
which takes about 0.3 seconds for 100,000 who each have two links.

**After restoring data, send the latest notices again.** A journal that has lost its end, as a bad copy
might, opens without its last change, and only a line in the log says so.

**Back up before any upgrade,** since an earlier release may not open the data afterwards. Older data
opens as follows:
- Data from before pauses has totals of 0. A link that had five wrong PINs stays `locked` until a
  visit. Fewer count in a row, but not toward the limit of two.
- The first start on data from before follow-ups reads every session, which takes about 3 seconds for
  each million. If memory is nearly full it may stop, so raise `STET_MEMORY` and start it again.
- A PIN that was saved before the service kept who set it counts as an agent's. A notice still exposes
  its farmer if it opened a session that the notice lists, or was chosen in one.

## Routes

Every route but the last needs its caller's token, as `authorization: Bearer TOKEN`.

| Caller | Route | What it does |
|-|-|-|
| Gateway | `POST /sessions` `{number, account?, pin?}` | Signs a call in, and returns its `id` and `access` |
| Gateway | `DELETE /sessions/:id` | Ends the session |
| Gateway | `GET /sessions/:id/farmer` | With full access, returns the farmer's name |
| Gateway | `GET /sessions/:id/records` | With full access, lists her records, newest first, each with `suspect` |
| Gateway | `POST /sessions/:id/records` `{text}` | With full access, adds one |
| Gateway | `POST /sessions/:id/pin` `{old_pin, pin}` | With full access, changes the farmer's PIN |
| Agent | `POST /farmers` `{name, pin}` | Enrolls a farmer, and returns her `account` code |
| Agent | `POST /farmers/:account/pin` `{pin}` | Gives a farmer a new PIN |
| Agent | `POST /links` `{number, account, role, since}` | Links a farmer as `owner`, `household` or `borrower` |
| Agent | `POST /visits` `{number, account, still_uses}` | Confirms a link, or ends it |
| Agent | `POST /followups/:account/close` | Takes a farmer off the list of follow-ups |
| Office | `POST /notices/upload` | Saves a carrier's CSV, and returns `rows`, `late` and `still_linked` |
| Staff | `POST /notices` `{number, reassigned_at}` | Reports one reassignment. Its reply has `still_linked` too |
| Staff | `GET /notices/:id/sessions` | Lists the sessions since it. `exposed_account` marks those that unlocked an earlier user |
| Staff | `GET /numbers/:number/links`, `/visits`, `/notices` | Lists a number's history |
| Staff | `GET /followups` | Lists the farmers who need an agent |
| Anyone | `GET /healthz` | Says whether the server is ready |

A number may begin with 0, 254 or +254. Times are RFC 3339, with an offset. A list is
`{items, next}`, and takes `?limit=`, from 1 to 1000, and `?from=NEXT`. An error is
`{error, message}`.

## Known limits

- Until a notice comes, a stranger who has a farmer's old number, her code and her PIN gets full access.
- Someone who knows only her code can pause her link, use up her 30 guesses, or lock it in a long
  silence. The service can't tell them from her.
- A farmer has at most 10,000 records, and a stranger's `suspect` ones count toward that for good.
- Nothing limits changes of PIN in calls, and no PIN can be used twice, so a stranger can use up her
  four-digit PINs.
- Agents are trusted. Any agent can set any farmer's PIN and link her to any number, and so could reach
  her records by phone.

## What's proved, and what's only tested

NOTES.md lists thirteen rules that must always hold, and this section takes them in the same order.
`stet prove` checks the proofs, which cover every input. `stet test --scripts` runs the tests, which
cover only the cases that they try.

The proofs assume that the store works as its library says: for instance, that a change is saved before
its reply is sent, and that later ids sort after earlier ones. They also trust the server's clock.
Several rules share these gaps:
- **PINs are judged by their hashes.** Hashing is only tested, and so is hashing each PIN for the
  right account.
- **Some past PINs aren't recognized:** those that were replaced before past ones were kept, and those
  from under a lost `PIN_KEY`. Such a PIN can be set again, and then gets 30 more guesses.
- **It's only tested that a new PIN or link shuts the calls that are under way.** That rests on the order
  of ids, and a check at run time covers only part of it: each has a later id than the one it replaces.
- **For a change of PIN in a call, what's proved is the step that decides and makes the change.** It's
  only tested that the route takes just that step, saves it before replying, and sends the right status.
- **It's only tested that a PIN is recorded as an agent's just when an agent set it.** The proofs go by
  that record.
- **Who may call each route is only tested.**

**1. A new holder never sees an earlier user's name or records.**
- *Proved:* Once a reassignment is saved, no session from that number is let into the account of
  anyone who is on record as using it by then, unless they were cut off and linked again as below.
  That check is the only way to read a stored name or record, apart from the function that shows
  staff a name.
- *Proved:* No route moves the date of a farmer's first use of a number until a notice has cut them
  off, and then only by a new link, with a PIN that was set after every notice that had come about
  the number. No route brings back a PIN that the farmer has replaced.
- *Proved:* Whether a PIN unlocks, and whether a given session is let in, don't depend on anyone's
  name or records. A refusal is always the same 403 or the same 404.
- *Proved:* The name that a session is shown doesn't depend on anyone else's. Its pages list only the
  ids of its own account's records, and its new records are filed under that account. A repeated
  request to add one needs full access too.
- *Where that stops:* It goes by the dates on record, so it takes an agent's word for `since`. A link
  that was made without one, before it was required, keeps the day that it was made. Whole
  replies, with their statuses, cursors and repeats, are only tested, by comparing two servers that
  differ in an earlier user's name or records. Nothing checks how long a reply takes.

**2. Wrong PINs under another code, or on another phone, never count against a farmer.**
- *Proved:* A sign-in changes no link but that of the account code that was keyed in, on the number
  that called, and all of the counts are kept in the link. The right PIN on a link that holds always
  unlocks. A wrong `old_pin` changes no link but the one that its session came through.
- *Where that stops:* Wrong PINs under her code on her phone count, whoever keys them in. If they
  stop her link, they also shut the calls that she has under way on it.

**3. A late notice identifies exactly the sessions since the reassignment.**
- *Proved:* Each sign-in that gets an `access` is saved under the number that called, at the time of
  its change. A report that's accepted is saved, and so is every row that was read from an accepted
  upload.
- *Proved:* The search for a notice's number and time finds all of the sessions since, and no others,
  and each item on a page is one of those. `exposed_account` marks just the sign-ins that unlocked an
  account, and wouldn't have if the notice had already come.
- *Where that stops:* Reading numbers and CSV, that the pages leave no session out, `before_notice`
  and an upload's `late` are only tested.
- *`still_linked`:* Finding just the links to a number that aren't over is proved. Putting them in the
  reply, once each and in order, is only tested.

**4. A farmer's account opens only with her PIN, from a link that holds.**
- *Proved:* Nothing else unlocks, and a link holds exactly as the table of standings says. An owner is
  only linked once every earlier owner's link is over, and a search for unchecked links has found none. That
  search is only tested.
- *Proved:* Only the gateway that opened a session can use it. The session is let in exactly if it
  unlocked the account, is still open and under 30 minutes old, and its link is the same and still
  holds, unless it's on record as older than the PIN.
- *Where that stops:* The proofs go by what's saved. It's only tested that a visit ends or confirms
  its link, that the right PIN ends a silence, that the right PIN, a visit and a new PIN clear their
  counts, that a hang-up and an agent's new PIN are saved, and that a read is judged at the time that
  it's made. So are the check on `PIN_KEY`, and finding a good session by its id.

**5. No phone gets more than 30 wrong guesses at any one of a farmer's PINs.**
- *Proved:* A sign-in tries one PIN at most. Each wrong try on a link that holds is counted, in a row
  and in the total, and no link holds at a total of 30. No route lowers a total unless it gives that
  farmer a new PIN, and no PIN comes back.
- *Proved:* A wrong `old_pin` adds one to the same total, and to no other count. None is judged once
  that total is 30.
- *Proved:* No route lifts a lock, a pause or a silence without recording a visit to the number. Nor
  does any lower a link's other two counts or shorten its silence, unless it records such a visit,
  or a sign-in that unlocked that link.
- *Where that stops:* Each number that she's linked to has its own 30. Guesses from before totals were
  kept aren't in them. Agents are trusted, and aren't limited. Nor is a caller who has her present PIN
  and uses `same_pin` to find her past ones. It's only tested that a full disk or a repeated request
  tells nothing about a guess.

**6. Nothing is forgotten.**
- *Proved* for every route, and also checked on every change: No account, link, visit, notice,
  session or record is removed. No visit, notice or record is rewritten. A session only changes by
  being closed, and a link's end stays on record. A name or a record is saved as its own account's.

**7. Once a pause is over, a farmer's right PIN works again without an agent.**
- *Proved:* The fifth wrong PIN in a row begins a pause, which lasts exactly 24 hours. A sign-in
  during it changes nothing in the link, and no route moves it without recording a visit to the
  number. Afterwards the count in a row is 0.
- *Proved:* Whatever is keyed in on a link that holds, it holds 24 hours later, unless it already had
  29 wrong PINs or was in a long silence. Time alone never locks a link.
- *Where that stops:* A notice, an agent or the length of a silence may stop the link meanwhile. It's
  only tested that a paused call gets `general_advice`, which of several standings is shown, and
  that older data opens as described above.

**8. An exposed PIN never works again, and nor does a later one until an agent sets another.**
- *Proved* for every route: A session that unlocks a farmer's account is noted in her link, for any
  notice that could list it. The note stays, through new links and changes in calls, until she has a
  new PIN that's on record as an agent's. A notice that fits a note marks her as exposed, only such a
  PIN removes the mark, and no PIN comes back.
- *Proved:* While she's marked, every sign-in under her code gets `see_agent` and isn't counted, and
  none of her sessions is let in.
- *Proved:* If a sign-in is followed at once by a notice that lists it as exposing her, its PIN then
  unlocks nothing.
- *Where that stops:* For sessions that an earlier release saved, this is only tested. **It's only tested
  that a notice marks nobody who wasn't exposed,** that an agent's new PIN does remove the mark, and
  that a marked farmer's visits and links get 409. A PIN that an agent replaced before the notice came
  is covered only by never coming back.
- *Suspect records:* The check of whether a notice lists a given session as exposing her is proved correct.
  Finding a record's session, and so `suspect` itself, is only tested.

**9. A farmer who is sent to an agent, on a link that isn't over, is on the agents' list.**
- *Proved:* When such a sign-in is saved, a reason applies to its farmer, even if her follow-up had
  been closed. A farmer's reason follows the table of reasons, from her links' standings and what's saved.
- *Where that stops:* It's only tested that the pages show every farmer who has a reason, and in
  order, that a call counts toward `silent` only when it should, and just what reopens a follow-up.

**10. Closing a follow-up never changes what a call unlocks.**
- *Proved:* A close changes nothing but that farmer's place among the closed follow-ups. Those make
  no difference to a sign-in's outcome or counts, to whether a session is let in, or to whom a notice
  exposes.

**11. A caller changes a farmer's PIN only with full access, and by giving her present PIN.**
- *Proved:* A change of PIN in a call does nothing unless its session has full access at that moment,
  as in rule 4. It changes no farmer but that session's. It gives her the new PIN exactly if `old_pin`
  is her present one, and she hasn't had the new one.
- *Where that stops:* An agent can set her PIN without a call or the old PIN. No proof stops a route
  that's added later from changing one.

**12. Once a farmer has changed her PIN, the old one works on no phone.**
- *Proved:* Straight after the change, the old PIN unlocks her account from no number. It's then among
  her past PINs, which no route brings back, and only the present PIN unlocks.
- *Where that stops:* This is about new sign-ins. For calls that are under way, see the shared gaps.

**13. A pause under a PIN that was chosen in a call puts its farmer on the agents' list.**
- *Proved* for every route: When such a pause is saved, a reason applies to its farmer, even if her
  follow-up had been closed. Only a new PIN that's on record as an agent's ends `pin_changed`, and a
  change in a call is never recorded as that.
- *Proved:* The step that judges a sign-in's PIN makes nobody else `pin_changed`. Being so makes no
  difference to a sign-in's outcome or counts, or to whether a session is let in.
- *Where that stops:* As in rule 9, the pages are only tested. So is that an agent's new PIN does end
  the reason. A PIN that was saved before its source was kept counts as an agent's.

The limit of 10,000 records isn't proved, but is checked on every change. Each read of a name or a record
also checks whose it is.

The tests include generated stories on two numbers, and others of changes of owner, which are compared
with plain models, as well as calls at the same time, crashes, a full disk, and a bad change for each
rule that's checked on the stored data.

## For programmers

AGENTS.md says how to work on the code. These are the places to start reading, in src/:

| File | What it has |
|-|-|
| state.stet and state_rules.stet | They have the stored data, and the rules that every change to it follows |
| links.stet and fieldwork.stet | They have a link and its standing, and the routes that make, confirm and end one |
| sign_in.stet and access.stet | They decide what a call unlocks, and whether a session is still let in |
| notices.stet and exposure.stet | They save a notice, and work out whom it exposes |
| followups.stet | It works out who needs an agent |
| scenes.tests | It has the steps that the tests share, as test/harness.py does for the scripts |
