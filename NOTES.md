# Notes

## Open questions
- **How does a caller say who they are?** A menu of names would show them to a stranger, and a
  menu of digits would let one slip of the thumb count against someone else. So a farmer keys in a
  random eight-digit account code, and then a PIN. A wrong PIN counts against the account that was
  named. Someone who knows another's code can still lock that link on purpose, since the service
  can't tell them from its farmer.
- **How long is a long silence, and how many wrong PINs are too many?** The spec gives no numbers,
  so ours are guesses.
- **Who is right when an agent and a carrier disagree?** We take the carrier's word.

## Rules that must always hold
1. Once my old number is reported as reassigned, its new holder never sees my name or records.
2. Someone else's wrong PINs never lock me out of the phone that we share.
3. A late notice identifies every session opened on its number since the reassignment, and no other.
4. My account opens only with my PIN, and only from a number whose link to me still holds.
5. Nobody can keep guessing at my PIN.
6. No link, visit, notice or session is forgotten.
