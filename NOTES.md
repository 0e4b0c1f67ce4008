# Notes

## Open questions
None.

## Rules that must always hold
These are in a farmer's words. README.md says how each is checked, under the same numbers.

1. Once my old number is reported as reassigned, its new holder never sees my name or records.
2. Wrong PINs under another account code, or on another phone, never pause or lock my link, or add
   to my counts.
3. A late notice identifies every session opened on its number since the reassignment, and no other.
4. My account opens only with my PIN, and only from a number whose link to me still holds.
5. No phone gets more than 30 wrong guesses at any one PIN of mine.
6. No link, visit, notice, session or record is forgotten.
7. Once a pause is over, my right PIN works again without an agent, unless another rule has stopped
   my link.
8. Once a notice shows that a session exposed my account, the PIN that opened that session never
   works again, on any phone. If that session came since an agent last set my PIN, no PIN opens my
   account until an agent gives me another.
9. If my call gets `see_agent` on a link that isn't `reassigned` or `ended`, I'm on the agents' list
   straight afterwards.
10. Closing a follow-up never changes what any call unlocks.
11. A caller can change my PIN only with full access to my account, and only by giving my present PIN.
12. Once I've changed my PIN, the old one works on no phone.
13. If a pause begins while my PIN is one that was chosen in a call, I'm on the agents' list straight
    afterwards.

## Other rules

### Links and visits
- A number has one owner at a time. Before linking another, an agent ends the first owner's link or
  reports a reassignment.
- A number's last owner is whoever was linked as its owner most recently, whatever their `since`, and
  even if they've since been linked in another role or a notice has cut them off. Whether a visit came
  after their end goes by the order in which the two were saved.
- To change a role, an agent ends the link and makes another, which can't begin before that end,
  or before the farmer began to use the number.
- Neither a link nor a reassignment can be dated in the future, and a link can't be dated at or
  before a known reassignment of its number.
- Silence is counted for each link, from its farmer's last right PIN or an agent's last visit. Making
  a link counts as one, whatever its `since`, so a new link isn't silent, paused or locked.
- A confirming visit to a link that's over gets 409 `link_over`, whatever its total, and even if its
  farmer is exposed.

### PINs
- A wrong PIN counts only if the link of the account that was named holds.
- A fifth wrong PIN in a row begins a pause even if it's also the 30th, or also locks the link. That
  pause counts toward `pin_changed` like any other, and a new PIN still has to wait for it.
- During a pause, `wrong_pins` shows 5.
- A right `old_pin` isn't a sign-in, so it neither clears the count in a row nor shortens a silence.
- While the disk is full, a change of PIN in a call gets 507 whether `old_pin` is right or wrong.
- A new PIN ends no lock or silence, even one that lay under `needs_new_pin`.
- A PIN that's chosen in a call after a notice is the new PIN that a cut-off farmer needs, to be
  linked to that number again.
- Data that has no record of its `PIN_KEY` takes the key that it's next started with.

### Sessions and notices
- A session has no full access while its link doesn't hold, and loses it for good if the link is
  replaced.
- A notice with the same number and time as an earlier one is that notice, so a file can be sent twice.
- A notice also lists the sessions opened after it arrived, with `before_notice` false.
- A notice goes by when a call began. So a reassignment that's dated during one doesn't expose its
  farmer, even if the PIN was changed later in that call.

### The agents' list
- A farmer stays exposed or `pin_changed` even once all of her links are over, and a notice exposes
  her even if an agent has since ended the link that the session used.
- A link's silence lists its farmer even if the call or the lock came while it stood as
  `needs_new_pin`, so she may be `silent` once a new PIN has ended that.
- A farmer whose reason changes while staff page through the list may be on two pages, or on none.

### Requests
- A request that repeats an `idempotency-key` isn't done or counted again. It gets its first reply,
  with any `still_linked` as it was then, except in these cases:
  - Adding a record or changing a PIN in a call gets 403 once the session has lost full access, even
    though the first request was saved.
  - Otherwise a sign-in, an enrollment or a change of PIN gets 409 `already_done`, even if it was a
    try that got `wrong_pin` or `same_pin` in a call. So does a request whose first reply was over 16 MiB.
- If two enrollments at once draw the same account code, one gets 503, and can be sent again.
- A name has up to 400 bytes and a record up to 4,000.
