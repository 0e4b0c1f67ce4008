# Reviews

## 2027-01-09, second review, of e7746be

**No bug was found.** The code is the same as in the review below, so this one looked elsewhere.

### What was tried
On the built server, or in scratch tests that move the clock:
- **Size:** with 100,000 farmers and 2 million sessions, 10,000 notices about different numbers took
  0.2 s, and paging found all 90,000 farmers who were then listed. While 200 requests read that list at
  once, no sign-in took over about 10 ms. At 600, some of those reads got 503, and no sign-in did.
- **An upgrade from the first release** (fe436c0), with 500,000 sessions and six kills before it was
  ready. All 20,000 farmers had the right reason or none, and again after 9,998 more notices.
- **Damaged data:** each data file was removed, emptied, cut short and given a flipped bit, and the
  folder was reached through a link. The server refused to start or still found every session, but
  see the journal's end, below.
- **A clock that's set back across a power loss.** A new PIN still shut the earlier calls,
  `before_notice` was right, and a cut-off farmer still needed a new PIN.
- **Restarts with memory full.** Each of 200 links was still paused by its fifth wrong PIN.
- **Input:** times before 1970, a leap second, nanoseconds, odd names and ids, a key reused on another
  session or route, and CSV that's in UTF-16, cut short, ragged or has a column or its header twice.
  Each was read rightly or refused. No PIN was found in the data or the log, and README.md's example works.

### For the owner to decide
Each of these was seen, and follows the rules as they're written. The worst come first, and the nine
in the review below still stand.

1. **A change of owner leaves the old household on the number.** An agent ends the owner's link and
   links a new owner, with no notice. A member of the old owner's household still gets `full` there,
   and isn't listed, so the new holder needs only her code and PIN. Should the agent be asked about
   the number's other links?
2. **A notice that's dated too early protects nobody, and looks as if it worked.** With 2016 typed
   for 2026, the upload gets 201 and the number is in `late`. But a farmer who was linked since 2024 is
   taken for the new holder, so her PIN still gets `full` and she isn't listed. Should the reply say
   whom a notice cut off?
3. **Nobody may be sent to tell her that a stranger was in her account.** A call on her recycled
   number adds a record, she happens to get a new PIN, and then the notice comes. If she has another
   phone, she isn't listed. The record is `suspect`, but no agent asks her to check it.
4. **A stranger can use up her PINs for good.** Calls on a recycled number went through all 10,000
   four-digit PINs in 35 s. After the notice, an agent's 6060 got 409 `same_pin`, and 60606 worked. Nothing
   limits how often a PIN is changed, though that many real calls would take days.
5. **A clock that was ahead does harm after it's put right.** A session that was opened while it was 100
   days ahead still had full access 30 days later. A notice dated then listed it, and exposed its
   farmer, though the call came before the reassignment.

### For whoever runs it
- **A journal that has lost its end opens without its last change,** as a bad copy might. With the last
  100 bytes of its entries cut off, a notice that had got 201 was gone, and the earlier user's PIN got `full`
  again. Only a line in the log says so. After restoring data, send the latest notices again.
- **With memory full, a single `POST /notices` can get 507,** as it did after each of three restarts.
  So can a farmer's own change of PIN, and so did 8 of 300,000 sign-ins. README.md names only uploads.
- **A token of one letter is accepted,** with a warning in the log, and an agent's can set any PIN.

## 2027-01-09, of e4f0556

**No bug was found.**

### What was tried
On the built server, or in scratch tests with a stopped clock:
- **Input:** odd times, numbers, JSON and cursors, and CSV with a BOM, bare CRs, stray quotes,
  repeated rows and extra columns. Each was read rightly or refused.
- **Edges:** the 29th and 30th wrong PIN, and the millisecond on each side of a long silence, a lock
  that falls silent and a session's end.
- **Strangers, repeats and races:** the wrong callers on five routes, reused `idempotency-key`s, 200
  guesses at `old_pin` from 32 connections (30 were judged), and 300 races among two changes of PIN,
  a notice and an agent's new PIN.
- **Failures:** 15 kills while 16 farmers signed in and changed PINs lost none of the 10,921 sessions
  that had been answered, and no PIN. With memory or the disk full, no guess was answered without
  being counted. A second server on the same data and a wrong `PIN_KEY` were refused. Data written by
  the release before pauses (59984bb) opened with the right follow-ups and `suspect` marks.
- **Size:** 10,000 notices about a number with 200,000 sessions took 0.1 s, and paging found every
  session. 10,000 of the largest records were read in 1 s. A page of follow-ups took 3 s with a
  million farmers.

### For the owner to decide
Each of these was seen, and follows the rules as they're written, but could hurt a farmer. The worst
come first.

1. **Someone who has seen her PIN can take over her account, and no agent is told.** A housemate signs
   in with 4821 and changes it to 7305. Her 4821 now gets `general_advice` on all of her numbers. She
   isn't on the list, and nothing that staff can see says that the PIN was changed. Should it?
2. **A change from another phone escapes a late notice** (the ticket's case 7). 4821 opens her account
   on a recycled number, and is then changed to 7305 from her other number. The notice lists the
   session, but she isn't on the list, and 7305 gets `full`, whoever chose it. Should a PIN that was
   chosen with an exposed one be exposed too?
3. **A `since` that's too late leaves her account open to the new holder.** If it's after the notice's
   date, her PIN still gets `full` there, she isn't listed, and the true date gets 409 `overlaps` even
   once the link is ended. After a mistaken notice, the agent has to give such a date, since the true
   one gets 409 `reassigned`. A second notice that's dated between the two then stops nothing.
4. **Someone who knows only her code can shut her out.** Five wrong PINs pause her for a day, 30 over
   six days stop her link, and two in a long silence lock it. SPEC.md says that one person's wrong PINs
   never lock out others on the same phone, and here that holds only if each keys in their own code.
5. **One slip at `old_pin` can stop her link** (NOTES.md's open question). With 29 wrong PINs on the
   number, she signs in and mistypes `old_pin` once. Her next try, with the right one, gets 403
   `no_full_access`, though the ticket lets her try "as often as she needs". If her follow-up was once
   closed, she isn't listed until she calls again.
6. **A stranger can use up her records for good.** One call on a recycled number added 10,000. After
   the notice and a new PIN, they're all `suspect`, none can be removed, and her own next one gets 409.
7. **`same_pin` tells a caller who has her present PIN what her past ones were.** Those guesses aren't
   counted, and the 41st found her old 0040. It no longer works here, but she may use it elsewhere.
8. **After `PIN_KEY` is replaced,** her right PIN gets `general_advice`, and an agent can give her a
   PIN that she has had, which then works.
9. **A clock that's set back reopens a session** that had passed its 30 minutes.

### For whoever runs it
These are the server library's limits, which README.md doesn't give:
- A gateway may use 100,000 `idempotency-key`s a day. After that, its sign-ins with a new key get 429.
- When memory is full, an agent's new PIN gets 507, so an exposed farmer has to wait. The first upload
  that doesn't fit may get 503 in place of 507, and a few of 128 sign-ins at once lost their connections.
