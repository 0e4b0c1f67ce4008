# Shared and Recycled Phones

An HTTP service that ties farmers' accounts to phone numbers that are shared, borrowed and
reassigned, and decides how much each call may unlock.

## Running it

    stet build
    gateway=$(openssl rand -hex 16) agent=$(openssl rand -hex 16) office=$(openssl rand -hex 16)
    export GATEWAY_TOKENS=ussd:$gateway AGENT_TOKENS=amina:$agent OFFICE_TOKENS=baraka:$office
    export PIN_KEY=$(openssl rand -hex 32)
    tmp/main &

Each list of tokens is `name:token,name:token`, and is read at the start. **Keep `PIN_KEY`,** apart
from the data, since no saved PIN works without it. The server refuses to start with any other. If
it's lost, start once with a new one and `REPLACE_PIN_KEY=yes`, and have agents give every farmer a
new PIN. `HOST`, `PORT` and `DATA` default to 127.0.0.1, 8080 and data/.

Notices are kept in memory, and a `STET_MEMORY` of 128M holds about 900,000. Once it's full, uploads
get 507 while sign-ins go on, so raise it and send the file again.

A caller may use any number of `idempotency-key`s. Each is kept on disk for a day.

The first start on data from before follow-ups reads every session, which takes about 3 seconds for
each million. If memory is nearly full it may stop, so raise `STET_MEMORY` and start it again.

A PIN that was saved before the service kept who set it counts as an agent's. A notice still exposes
it if it opened a session that the notice lists, or was chosen in one. Back up before any upgrade,
since an earlier release may not open the data afterwards.

An agent enrolls a farmer, someone calls as her, and then a late notice arrives:

    as() { curl -s -H "authorization: Bearer $1" "127.0.0.1:8080$2" "${@:3}"; echo; }
    account=$(as $agent /farmers --json '{"name":"Wanjiku","pin":"4821"}' | tr -dc 0-9)
    who='"number":"0712345678","account":'$account
    as $agent /links --json '{'$who',"role":"owner","since":"2024-03-01T00:00:00+03:00"}'
    as $gateway /sessions --json '{'$who',"pin":"4821"}'    # "access":"full"
    printf 'number,reassigned_at\n254712345678,2026-12-01T00:00:00+03:00\n' |
      as $office /notices/upload -H 'content-type: text/csv' --data-binary @-    # "sessions":1
    as $gateway /sessions --json '{'$who',"pin":"4821"}'    # "access":"see_agent"
    as $agent /followups    # "reason":"exposed"

## Routes

A *gateway* is the USSD or voice service that takes farmers' calls. *Staff* are agents and the office.

| Caller | Route | What it does |
|-|-|-|
| Gateway | `POST /sessions` `{number, account?, pin?}` | Signs a call in, and returns its `id` and `access` |
| Gateway | `DELETE /sessions/:id` | Ends it. Otherwise it lasts 30 minutes |
| Gateway | `GET /sessions/:id/farmer` | With full access, returns the farmer's name |
| Gateway | `GET /sessions/:id/records` | With full access, lists their records, newest first, each with `suspect` |
| Gateway | `POST /sessions/:id/records` `{text}` | With full access, adds one |
| Gateway | `POST /sessions/:id/pin` `{old_pin, pin}` | With full access, changes the farmer's PIN |
| Agent | `POST /farmers` `{name, pin}` | Enrolls a farmer, and returns their `account` code |
| Agent | `POST /farmers/:account/pin` `{pin}` | Changes a PIN, which is 4 to 8 digits |
| Agent | `POST /links` `{number, account, role, since}` | Links a farmer as `owner`, `household` or `borrower` |
| Agent | `POST /visits` `{number, account, still_uses}` | Confirms a link, or ends it |
| Agent | `POST /followups/:account/close` | Takes a farmer off the list of follow-ups |
| Office | `POST /notices/upload` | Saves a carrier's CSV of up to 10,000 rows, or none of it. `late` lists the notices whose numbers have been used since, and `still_linked` whom they didn't cut off |
| Staff | `POST /notices` `{number, reassigned_at}` | Reports one reassignment. Its reply has `still_linked` too |
| Staff | `GET /notices/:id/sessions` | Lists the sessions since it. `exposed_account` marks those that unlocked an earlier user |
| Staff | `GET /numbers/:number/links`, `/visits`, `/notices` | Lists a number's history |
| Staff | `GET /followups` | Lists the farmers who need an agent |
| Anyone | `GET /healthz` | Says whether the server is ready |

A number may begin with 0, 254 or +254. Times are RFC 3339, with an offset. A list is
`{items, next}`, and takes `?limit=` and `?from=NEXT`. An error is `{error, message}`.

**Agents: for `since`, give the date when the farmer really began using the number,** and not the
day of your visit. A notice only cuts off those who were using the number by its date, so a `since`
that's too late leaves her account open to its new holder. If you've ended her link and are making
another, date it no earlier than that end. The service remembers her first date. No route backdates
a link, so end any whose date is too late.

**Agents: before linking a new owner, ask about the number's other users.** If its last owner was
someone else, and an agent ended that link, linking an owner gets 409 `unchecked_links` while any
other link that isn't `reassigned` or `ended` has had no visit since that end. Making a link counts as
a visit, but a sign-in doesn't. Every other refusal comes first. Look at the number's lists of links
and visits, and confirm or end each such link, or report the reassignment if there was one.

Ending an owner's link stops no other, so the old household keeps its access until that's done. Nothing
asks about them if the new holder is never linked as the owner, or if the number had no owner on record.

**Staff: read `still_linked` in the reply to every notice and upload.** It has `{number, account}` for
each farmer whose latest link to a reported number isn't `reassigned` or `ended` once the whole request
is saved, in order of number and then of account code. Each should be the new holder, or someone who
shares their phone. If one isn't, check the notice's date and send it again with the right one. If
that was right, her `since` was too late, so have an agent end her link and give her a new PIN.

Dates are still taken as given, so she keeps full access there until someone acts, and nothing puts
her on the agents' list. Sessions that a late `since` hides from the notice aren't marked as exposing
her. And a notice that's dated too late misses earlier sessions, which `still_linked` doesn't show.

## What a call unlocks

| The caller gives | `access` |
|-|-|
| No account | `general_advice` |
| An account whose link holds, and its PIN | `full` |
| An account whose link holds, and a wrong PIN | `general_advice`, or `see_agent` if that leaves it `needs_new_pin` or `locked` |
| An account whose link is `paused`, and any PIN | `general_advice` |
| Any other account | `see_agent` |

| A link stops holding when | Standing | To get back in |
|-|-|-|
| The number is reassigned at or after the time that the farmer began using it | `reassigned` | A new PIN, and then a new link |
| An agent finds that they no longer use it | `ended` | A new link |
| Their PIN is exposed, or has had 30 wrong guesses on it in all | `needs_new_pin` | A new PIN |
| They haven't signed in on it for 180 days (owner), 120 (household) or 30 (borrower) | `silent` | An agent's visit |
| It has had 2 wrong PINs in a long silence, which is once half of that time has passed | `locked` | An agent's visit |
| It has had 5 wrong PINs in a row | `paused` | 24 hours, or an agent's visit |

If several standings apply, the first in that table wins, and decides the call's answer.

Wrong PINs are counted for each farmer on each number, in three ways:

| Count | In a number's list of links | Cleared by |
|-|-|-|
| In a row | `wrong_pins` | The right PIN, a visit, or the end of a pause |
| In a long silence | | The right PIN, or a visit |
| In all | `total_wrong_pins` | Only a new PIN, which clears it on all of the farmer's numbers |

A PIN that's keyed in during a pause isn't checked or counted, and doesn't lengthen it. A new PIN
doesn't end a pause, and the link's silence keeps running. At a total of 30, a confirming visit or a
new link to that number gets 409 `needs_new_pin`, though an agent can still end the link.

**Someone who knows my code can pause my link, use up my 30, or lock it in a long silence.** The
service can't tell them from me.

Data from before pauses opens with totals of 0. A link that had five wrong PINs then stays `locked`
until a visit. Fewer count in a row, but not toward the limit of two.

## Changing a PIN in a call

`POST /sessions/:id/pin` is refused as adding a record is. After that, the first of these applies:

| When | Answer |
|-|-|
| `old_pin` isn't her present PIN | 403 `wrong_pin`. The call goes on, and she can try again |
| She has `pin` now, or has had it | 409 `same_pin` |
| Otherwise | 204. As with a new PIN from an agent, her totals are cleared and all of her calls lose full access, this one too, so she signs in again. It isn't a visit, and doesn't end `pin_changed` or keep a notice from exposing her |

A wrong `old_pin` never pauses or locks her link. **It does count in that number's total of 30,** or
anyone who picked up her open call could try every PIN. The 30th stops the link, and so the call.

Give each try its own `idempotency-key`. A request under a used key gets 409 `already_done`, which
doesn't mean that the PIN was changed. If it was, the session is shut and gets 403 `no_full_access`.

## After a late notice

A farmer is *exposed* while any notice lists, with her as `exposed_account`, a session that was opened
since an agent last set her PIN. Enrolling counts as setting it, and changes in calls make no
difference. Each of her links that isn't `reassigned` or `ended` then stands as `needs_new_pin`, on
every number, and her calls under way lose full access. A confirming visit or a new link gets 409
`needs_new_pin`, though an agent can still end a link. Only a new PIN from an agent ends it.

The service can't tell who changed a PIN, so a farmer who changed her own needs an agent too. Until
the notice comes, a stranger's PIN works. If an agent happens to give her a PIN before it does, she
isn't exposed, so staff should read the notice's sessions to see who else to warn.

A record is `suspect` if a notice lists its session with her as `exposed_account`, so a stranger may
have written it. It's still shown to her, and nothing clears the mark.

## Who needs an agent

`GET /followups` has an item `{account, name, reason, links}` for each farmer who needs an agent now.
`links` has her latest link to each number, as `{number, role, standing}`. Her `reason` is the first
of these that applies. The list goes in this order, and then by account code.

| `reason` | When | What the agent does |
|-|-|-|
| `exposed` | She's exposed | Meet her in person, since a stranger may have both her old number and her PIN. Give her a new PIN, and ask her to check her `suspect` records when she next calls. If she has no other phone, link the one that she uses now |
| `needs_new_pin` | One of her links has that standing | Give her a new PIN, and tell her that someone may have been guessing at the old one |
| `pin_changed` | A pause began on one of her links while her PIN was one that was chosen in a call, and no agent has given her a PIN since | Meet her in person, since someone else may have changed her PIN and may answer her phone. Give her a new one, even if she made the change herself, and ask her to check her records. Record a visit too, if her link is still paused |
| `locked` | One of her links has that standing | Find out whether she still uses the number, and record a visit that confirms or ends the link. If she has forgotten her PIN, give her a new one too |
| `silent` | One is `silent`, and either it was locked when its allowed silence ran out, or a call under her code has come from that number since | Record a visit in the same way. The caller may not have been her, so if the number has gone to someone else, report that |
| `cut_off` | None holds or is `paused`, and one that no agent ended is `reassigned` | Link the phone that she uses now, or confirm a `silent` link that she still uses. If the notice was mistaken, give her a new PIN and link that number again |

She leaves the list as soon as no reason applies, so look again after each step: a new PIN may leave a
link `silent`. A pause under an agent's PIN lists nobody, and nor does a silence with no lock or call.
Each page looks at every farmer, which takes about 0.3 seconds for 100,000 who each have two links.

**`pin_changed` is only a sign of a takeover.** It also lists a farmer who forgot a PIN that she chose.
It changes no call's answer, so whoever changed her PIN keeps full access until an agent gives her
another. And it needs a pause: she isn't listed if she gives up before her fifth try, or if he signs
in on that phone between her tries.

**If she has moved away or given up her phone, close her follow-up.** That gets 404 if she isn't
listed, and 409 `exposed` if she's exposed. It isn't a visit, and changes no standing or count. A new
link or a visit doesn't undo it. She stays off the list until one of these happens, and then the
table decides again:
- She becomes exposed.
- A pause begins on one of her links while her PIN is one that was chosen in a call.
- A notice cuts off a link of hers that wasn't already `reassigned` or `ended`.
- A call under her code gets `see_agent` on a number that she has a link to.

## Whose word is taken

- **A carrier's word beats an agent's,** even if the agent confirmed the link after the date in the
  notice. A notice can't be withdrawn, so after a mistaken one, each farmer needs a new PIN and a
  new link, and the records that they added from that number since its date stay `suspect`.
- **A notice needs a time.** If a carrier gives only a date, the office has to choose one. The start
  of the day misses no session, but takes anyone who began to use the number later that day for a
  new holder.
- **Agents are trusted.** Any agent can set any farmer's PIN and link them to any number, and so
  could reach their records by phone.
- **The server's clock is trusted.** While it's set back, new sessions are dated too early for a
  notice to find, a pause lasts longer, and a session or a link that had run out of time can work
  again.

## What's proved, and what isn't

NOTES.md lists the thirteen rules. The proofs assume that the store works as its library says: for
instance, that a change is saved before its reply is sent, and that later ids sort after earlier ones.
They also trust the server's clock. Several rules share these gaps:
- **PINs are judged by their hashes.** Hashing is only tested, and so is hashing each PIN for the
  right account.
- **Some past PINs aren't recognized:** those that were replaced before past ones were kept, and those
  from under a lost `PIN_KEY`. Such a PIN can be chosen again, and then gets 30 more guesses.
- **It's only tested that a new PIN or link shuts the calls that are under way.** That rests on the order
  of ids, and a check at run time covers only part of it: each has a later id than the one it replaces.
- **For a change of PIN in a call, what's proved is the step that decides and makes the change.** It's
  only tested that the route takes just that step, saves it before replying, and sends the right status.
- **It's only tested that a PIN is recorded as an agent's just when an agent set it.** The proofs go by
  that record.
- **Who may call each route is only tested.**

**1. A new holder never sees an earlier user's name or records.**
- *Proved:* Once a reassignment is saved, no session from that number is let into the account of
  anyone who is on record as using it by then, unless they were cut off and linked again as below.
  That check is the only way to read a stored name or record, apart from the function that shows
  staff a name.
- *Proved:* No route moves the date of a farmer's first use of a number until a notice has cut them
  off, and then only by a new link, with a PIN that was set after every notice that had come about
  the number. No route brings back a PIN that the farmer has replaced.
- *Proved:* Whether a PIN unlocks, and whether a given session is let in, don't depend on anyone's
  name or records. A refusal is always the same 403 or the same 404.
- *Proved:* The name that a session is shown doesn't depend on anyone else's. Its pages list only the
  ids of its own account's records, and its new records are filed under that account. A repeated
  request to add one needs full access too.
- *Where that stops:* It goes by the dates on record, so it takes an agent's word for `since`. A link
  that was made without one, before it was required, keeps the day that it was made. Whole
  replies, with their statuses, cursors and repeats, are only tested, by comparing two servers that
  differ in an earlier user's name or records. Nothing checks how long a reply takes.

**2. Wrong PINs under another code, or on another phone, never count against me.**
- *Proved:* A sign-in changes no link but that of the account code that was keyed in, on the number
  that called, and all of the counts are kept in the link. The right PIN on a link that holds always
  unlocks. A wrong `old_pin` changes no link but the one that its session came through.
- *Where that stops:* Wrong PINs under my code on my phone count, whoever keys them in. If they stop
  my link, they also shut the calls that I have under way on it.

**3. A late notice identifies exactly the sessions since the reassignment.**
- *Proved:* Each sign-in that gets an `access` is saved under the number that called, at the time of
  its change. A report that's accepted is saved, and so is every row that was read from an accepted
  upload.
- *Proved:* The search for a notice's number and time finds all of the sessions since, and no others,
  and each item on a page is one of those. `exposed_account` marks just the sign-ins that unlocked an
  account, and wouldn't have if the notice had already come.
- *Where that stops:* Reading numbers and CSV, that the pages leave no session out, `before_notice`
  and an upload's `late` are only tested.
- *`still_linked`:* Finding just the links to a number that aren't over is proved. Putting them in the
  reply, once each and in order, is only tested.

**4. My account opens only with my PIN, from a link that holds.**
- *Proved:* Nothing else unlocks, and a link holds exactly as the table above says. An owner is only
  linked once every earlier owner's link is over, and a search for unchecked links has found none. That
  search is only tested.
- *Proved:* Only the gateway that opened a session can use it. The session is let in exactly if it
  unlocked the account, is still open and under 30 minutes old, and its link is the same and still
  holds, unless it's on record as older than the PIN.
- *Where that stops:* The proofs go by what's saved. It's only tested that a visit ends or confirms
  its link, that the right PIN ends a silence, that the right PIN, a visit and a new PIN clear their
  counts, that a hang-up and an agent's new PIN are saved, and that a read is judged at the time that
  it's made. So are the check on `PIN_KEY`, and finding a good session by its id.

**5. No phone gets more than 30 wrong guesses at any one PIN of mine.**
- *Proved:* A sign-in tries one PIN at most. Each wrong try on a link that holds is counted, in a row
  and in the total, and no link holds at a total of 30. No route lowers a total unless it gives that
  farmer a new PIN, and no PIN comes back.
- *Proved:* A wrong `old_pin` adds one to the same total, and to no other count. None is judged once
  that total is 30.
- *Proved:* No route lifts a lock, a pause or a silence without recording a visit to the number. Nor
  does any lower a link's other two counts or shorten its silence, unless it records such a visit,
  or a sign-in that unlocked that link.
- *Where that stops:* Each number that I'm linked to has its own 30. Guesses from before totals were
  kept aren't in them. Agents are trusted, and aren't limited. Nor is a caller who has my present PIN
  and uses `same_pin` to find my past ones. It's only tested that a full disk or a repeated request
  tells nothing about a guess.

**6. Nothing is forgotten.**
- *Proved* for every route, and also checked on every change: No account, link, visit, notice,
  session or record is removed. No visit, notice or record is rewritten. A session only changes by
  being closed, and a link's end stays on record. A name or a record is saved as its own account's.

**7. Once a pause is over, my right PIN works again without an agent.**
- *Proved:* The fifth wrong PIN in a row begins a pause, which lasts exactly 24 hours. A sign-in
  during it changes nothing in the link, and no route moves it without recording a visit to the
  number. Afterwards the count in a row is 0.
- *Proved:* Whatever is keyed in on a link that holds, it holds 24 hours later, unless it already had
  29 wrong PINs or was in a long silence. Time alone never locks a link.
- *Where that stops:* A notice, an agent or the length of a silence may stop the link meanwhile. It's
  only tested that a paused call gets `general_advice`, which of several standings is shown, and
  that older data opens as described above.

**8. An exposed PIN never works again, and nor does a later one until an agent gives me another.**
- *Proved* for every route: A session that unlocks my account is noted in its link, for any notice
  that could list it. The note stays, through new links and changes in calls, until I have a new PIN
  that's on record as an agent's. A notice that fits a note marks me, only such a PIN removes the
  mark, and no PIN comes back.
- *Proved:* While I'm marked, every sign-in under my code gets `see_agent` and isn't counted, and none
  of my sessions is let in.
- *Proved:* If a sign-in is followed at once by a notice that lists it as exposing me, its PIN then
  unlocks nothing.
- *Where that stops:* For sessions that an earlier release saved, this is only tested. **It's only tested
  that a notice marks nobody who wasn't exposed,** that an agent's new PIN does remove the mark, and
  that a marked farmer's visits and links get 409. A PIN that an agent replaced before the notice came
  is covered only by never coming back.
- *Records:* The check of whether a notice lists a given session as exposing me is proved correct.
  Finding a record's session, and so `suspect` itself, is only tested.

**9. If I'm sent to an agent on a link that isn't over, I'm on the list.**
- *Proved:* When such a sign-in is saved, a reason applies to its farmer, even if her follow-up had
  been closed. A farmer's reason follows the table above, from her links' standings and what's saved.
- *Where that stops:* It's only tested that the pages show every farmer who has a reason, and in
  order, that a call counts toward `silent` only when it should, and just what reopens a follow-up.

**10. Closing a follow-up never changes what a call unlocks.**
- *Proved:* A close changes nothing but that farmer's place among the closed follow-ups. Those make
  no difference to a sign-in's outcome or counts, to whether a session is let in, or to whom a notice
  exposes.

**11. A caller changes my PIN only with full access, and by giving my present PIN.**
- *Proved:* A change of PIN in a call does nothing unless its session has full access at that moment,
  as in rule 4. It changes no farmer but that session's. It gives her the new PIN exactly if `old_pin`
  is her present one, and she hasn't had the new one.
- *Where that stops:* An agent can set my PIN without a call or the old PIN. No proof stops a route
  that's added later from changing one.

**12. Once I've changed my PIN, the old one works on no phone.**
- *Proved:* Straight after the change, the old PIN unlocks my account from no number. It's then among
  my past PINs, which no route brings back, and only the present PIN unlocks.
- *Where that stops:* This is about new sign-ins. For calls that are under way, see the shared gaps.

**13. A pause under a PIN that was chosen in a call puts me on the list.**
- *Proved* for every route: When such a pause is saved, a reason applies to its farmer, even if her
  follow-up had been closed. Only a new PIN that's on record as an agent's ends `pin_changed`, and a
  change in a call is never recorded as that.
- *Proved:* The step that judges a sign-in's PIN makes nobody else `pin_changed`. Being so makes no
  difference to a sign-in's outcome or counts, or to whether a session is let in.
- *Where that stops:* As in rule 9, the pages are only tested. So is that an agent's new PIN does end
  the reason. A PIN that was saved before its source was kept counts as an agent's.

**Checked at run time, and not proved:** the limit of 10,000 records. Each read of a name or a record
also checks whose it is.

The tests include generated stories on two numbers, and others of changes of owner, which are compared
with plain models, as well as calls at the same time, crashes, a full disk, and a bad change for each
rule that's checked on the stored data.
