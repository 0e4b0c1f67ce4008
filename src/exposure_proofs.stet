// Two proofs about a sign-in and the notice that exposes it. Each takes those steps in turn, and
// claims what comes of them. Nothing calls this code.
import server/saved_state { Tx }
import ./exposure { exposed_account }
import ./notices
import ./phones { Number }
import ./sessions { Session }
import ./sign_in { Attempt }
import ./state { Notice, State }

// A late notice flags just the sign-ins that it would have refused, had it come in time.
pub fn late_notice_flags_what_it_would_have_refused(
  edit state: State,
  number: Number,
  attempt: Attempt,
  now: Moment,
  reassigned_at: Moment,
  notice: Notice,
) -> Bool fails nothing {
  claim result

  var warned = copy state

  // allow(lost-edit): `warned` is only there to be compared with
  warned.notices.put((number, reassigned_at), notice)

  // allow(lost-edit): as above
  had_it_come = sign_in.try_pin(edit warned, number, attempt, now)
  outcome = sign_in.try_pin(edit state, number, attempt, now)
  was_wrongly_let_in = outcome is :unlocked(_) and had_it_come is not :unlocked(_)
  flagged = exposed_account(Session { gateway: "", outcome }, reassigned_at)
  if was_wrongly_let_in { flagged == attempt.account } else { flagged is none }
}

// A PIN that a notice lists as having exposed an account then opens nothing, from any number.
pub fn exposed_pin_works_nowhere(
  edit state: State,
  edit tx: Tx,
  number: Number,
  attempt: Attempt,
  opened_at: Moment,
  reassigned_at: Moment,
  other_number: Number,
  later: Moment,
) -> Bool {
  claim if succeeds { result }

  outcome = sign_in.try_pin(edit state, number, attempt, opened_at)
  _ = notices.save(edit state, edit tx, number, reassigned_at)
  is_listed = opened_at >= reassigned_at
    and exposed_account(Session { gateway: "", outcome }, reassigned_at) is not none
  not is_listed or sign_in.try_pin(edit state, other_number, attempt, later) is not :unlocked(_)
}
