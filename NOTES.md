# Notes

## Open questions
None.

## Rules that must always hold
1. Once my old number is reported as reassigned, its new holder never sees my name or records.
2. Wrong PINs under another account code, or on another phone, never pause or lock my link, or add
   to my counts.
3. A late notice identifies every session opened on its number since the reassignment, and no other.
4. My account opens only with my PIN, and only from a number whose link to me still holds.
5. No phone gets more than 30 wrong guesses at any one PIN of mine.
6. No link, visit, notice, session or record is forgotten.
7. Once a pause is over, my right PIN works again without an agent, unless another rule has stopped
   my link.
8. Once a notice shows that a session exposed my account, the PIN that opened that session never
   works again, on any phone.
9. If my call gets `see_agent` on a link that isn't `reassigned` or `ended`, I'm on the agents' list
   straight afterwards.
10. Closing a follow-up never changes what any call unlocks.
11. A caller can change my PIN only with full access to my account, and only by giving my present PIN.
12. Once I've changed my PIN, the old one works on no phone.
13. If a pause begins while my PIN is one that was chosen in a call, I'm on the agents' list straight
    afterwards.
14. If a notice shows that my account was exposed since an agent last set my PIN, no PIN opens it
    until an agent gives me another.

## Other rules
- A farmer keys in a random eight-digit account code, and then a PIN. A wrong PIN counts against the
  account that was named, and only if its link holds.
- A number has one owner at a time. Before linking another, an agent ends the first owner's link or
  reports a reassignment.
- A number's last owner is whoever was linked as its owner most recently, whatever their `since`, and
  even if they've since been linked in another role or a notice has cut them off. Whether a visit came
  after their end goes by the order in which the two were saved.
- To change a role, an agent ends the link and makes another, which can't begin before that end,
  or before the farmer began to use the number.
- Neither a link nor a reassignment can be dated in the future, and a link can't be dated at or
  before a known reassignment of its number.
- Silence is counted for each link, from its farmer's last right PIN or an agent's last visit.
  Making a link counts as a visit, whatever its `since`, so a new link isn't paused or locked.
- A fifth wrong PIN in a row begins a pause even if it's also the 30th, so a new PIN within 24 hours
  still has to wait for it, or for a visit.
- Such a pause counts toward `pin_changed`, and so does one whose fifth wrong PIN also locks the link.
- A farmer stays `pin_changed` even once all of her links are over.
- During a pause, `wrong_pins` shows 5.
- A confirming visit to a link that's over gets 409 `link_over`, whatever its total, and even if its
  farmer is exposed.
- A farmer is exposed even if an agent has since ended the link that the session used, or all of her
  links. An agent's new PIN ends that, but not a pause, a lock or a silence that lay under it.
- A call from a number whose silence has run out counts toward `silent` whatever the link's standing
  was then, so it can list her once a new PIN has ended `needs_new_pin`.
- A link that falls silent while it's locked lists its farmer as `silent` without a call, even if
  `needs_new_pin` hid the lock at the time.
- A farmer whose reason changes while staff page through the list may be on two pages, or on none.
- A notice also lists the sessions opened after it arrived, with `before_notice` false.
- A notice with the same number and time as an earlier one is that notice, so a file can be sent twice.
- A notice or an upload that repeats an `idempotency-key` gets its first reply, with `still_linked` as it
  was then. If that reply was over 16 MiB, it gets 409 `already_done`.
- A session has no full access while its link doesn't hold, and loses it for good if the link is
  replaced or the PIN changes. Only the gateway that opened it can use it.
- A new PIN has to differ from every one that the farmer has had, and doesn't unlock a locked link.
  PINs that were replaced before past ones were kept, or under a lost `PIN_KEY`, aren't recognized.
- A notice goes by when a call began. So a reassignment that's dated during one doesn't expose its
  farmer, even if the PIN was changed later in that call.
- A PIN that's chosen in a call after a notice is the new PIN that a cut-off farmer needs, to be
  linked to that number again.
- While the disk is full, a change of PIN in a call gets 507 whether `old_pin` is right or wrong.
- A right `old_pin` isn't a sign-in, so it neither clears the count in a row nor shortens a silence.
- Data that has no record of its `PIN_KEY` takes the key that it's next started with.
- A sign-in, an enrollment or a PIN change that repeats an `idempotency-key` gets 409 instead of its
  first reply, and isn't done or counted again. In a call, that goes for a try that got `wrong_pin` or
  `same_pin` too, but a session that has lost full access gets 403 first.
- A request to add a record that repeats an `idempotency-key` gets its first reply only while the
  session has full access. After that it gets 403, though the record was saved.
- A name has up to 400 bytes and a record up to 4,000. A farmer has at most 10,000 records.
