// The rules that every change to the stored data follows, by subject. A `keeps_rule` is checked on
// each change and proved for every route, and a `guard_rule` is only checked.
part of state

pub State is saved_state.Stored {
  fn rules(before: State, after: State, edit tx: Tx) {
    // A new field has to be named here, as a reminder to give it rules.
    State {
      farmers: _,
      records: _,
      links: _,
      visits: _,
      notices: _,
      sessions: _,
      exposed: _,
      pin_changed: _,
      closed_followups: _,
      has_noted_sessions: _,
      key_fingerprint: _,
    } = after

    // The rows that stay for good. These rules aren't in a helper because this function passes its
    // helpers' `proved require`s on to the routes only if it has one of its own.
    visits_stay = after.visits.all_old_rows(before.visits, _ => false)
    kept_visits = tx.keeps_rule("a visit is never forgotten", visits_stay)
    proved require kept_visits

    notices_stay = after.notices.all_old_rows(before.notices, _ => false)
    kept_notices = tx.keeps_rule("a notice is never forgotten", notices_stay)
    proved require kept_notices

    // Otherwise a code could be issued again, and bring the old account's rows with it.
    accounts_stay = after.farmers.all_changes(before.farmers, (_, _, farmer) => farmer is not none)
    kept_accounts = tx.keeps_rule("an account is never removed", accounts_stay)
    proved require kept_accounts

    records_stay = after.records.all_old_rows(before.records, _ => false)
    kept_records = tx.keeps_rule("a record is never forgotten", records_stay)
    proved require kept_records

    pin_rules(before, after, edit tx)
    link_rules(before, after, edit tx)
    wrong_pin_rules(before, after, edit tx)
    followup_rules(before, after, edit tx)
    session_rules(before, after, edit tx)
    exposure_rules(before, after, edit tx)
    name_and_record_rules(before, after, edit tx)
  }
}

// A farmer's PIN, and those that it replaced.
fn pin_rules(before: State, after: State, edit tx: Tx) {
  // Otherwise an old PIN could pass for one that was set after a notice.
  pins_are_new = after.farmers.all_changes(before.farmers, (_, was, farmer) => {
    was is none or farmer?.pin_id == was?.pin_id or farmer?.pin_hash != was?.pin_hash
  })

  kept_pins = tx.keeps_rule("only a new PIN gets a new id", pins_are_new)
  proved require kept_pins

  // Whoever learned a PIN, such as a number's new holder, may still know it.
  pins_stay_past = after.farmers.all_changes(before.farmers, (_, old_farmer, new_farmer) => {
    (some(was), some(farmer)) = (old_farmer, new_farmer) else return true
    if farmer.pin_hash == was.pin_hash { return farmer.past_pins == was.past_pins }
    farmer.past_pins == was.past_pins + [was.pin_hash] and not was.past_pins.has(farmer.pin_hash)
  })

  kept_past_pins = tx.keeps_rule("a PIN that was replaced never comes back", pins_stay_past)
  proved require kept_past_pins

  // Otherwise a caller's PIN could pass for an agent's.
  sources_stay = after.farmers.all_changes(before.farmers, (_, was, farmer) => {
    farmer?.pin_source == was?.pin_source or farmer?.pin_hash != was?.pin_hash
  })

  kept_sources = tx.keeps_rule("a PIN's source never changes", sources_stay)
  proved require kept_sources

  // This id is what shuts the sessions that an old PIN opened. A proof doesn't know that
  // `tx.new_id()` sorts after the saved ones, so this is only checked.
  ids_grow = after.farmers.all_changes(before.farmers, (_, old_farmer, new_farmer) => {
    (some(was), some(farmer)) = (old_farmer, new_farmer) else return true
    (farmer.pin_id == was.pin_id and farmer.pin_hash == was.pin_hash) or farmer.pin_id > was.pin_id
  })

  tx.guard_rule("a new PIN has a later id", ids_grow)
}

// The history of who has used each number, and from when.
fn link_rules(before: State, after: State, edit tx: Tx) {
  links_stay = after.links.all_changes(before.links, (_, old_link, new_link) => {
    was = old_link else return true
    link = new_link else return false
    if link.role == was.role and link.since == was.since and link.past == was.past { return true }
    link.past == was.past + [was.as_past()]
  })

  kept_links = tx.keeps_rule("a link is never forgotten", links_stay)
  proved require kept_links

  ends_stay = after.links.all_changes(before.links, (_, old_link, link) => {
    was = old_link else return true
    was.ended_at is none or link?.ended_at == was.ended_at or link?.past != was.past
  })

  kept_ends = tx.keeps_rule("a link that has ended stays ended", ends_stay)
  proved require kept_ends

  users_stay = after.links.all_changes(before.links, ((number, account), old_link, new_link) => {
    was = old_link else return true
    link = new_link else return false
    if link.user_since == was.user_since { return true }

    // Until a notice has cut the link off, one may still be on its way, and needs the old date.
    before.reassignment(number, was.user_since) is not none
      and before.has_fresh_pin(number, account)
      and link.past == was.past + [was.as_past()]
  })

  kept_users = tx.keeps_rule("an earlier user only returns with a new PIN", users_stay)
  proved require kept_users

  // A date that's too late would hide an earlier user from a notice.
  dated_in_time = after.links.all_new_values(
    before.links,
    link => (link.user_since, link.since),
    ((user_since, since)) => user_since <= since <= tx.now,
  )

  kept_dates = tx.keeps_rule("a farmer's use is dated no later than their link", dated_in_time)
  proved require kept_dates

  // This id is what shuts the sessions that an old link opened. Like a PIN's, it's only checked.
  ids_grow = after.links.all_changes(before.links, (_, old_link, new_link) => {
    (some(was), some(link)) = (old_link, new_link) else return true
    (link.id == was.id and link.past == was.past) or link.id > was.id
  })

  tx.guard_rule("a new link has a later id", ids_grow)
}

// A link's counts of wrong PINs, and the pauses, locks and silences that stop it.
fn wrong_pin_rules(before: State, after: State, edit tx: Tx) {
  // So nothing that a caller does can restore a link. The total and exposure have their own rules.
  agents_restore = after.links.all_changes(before.links, ((number, _), old_link, new_link) => {
    link = new_link else return true
    (old_link is some(was)
        and before.standing_if_unexposed(number, Link { ..was, total_wrong_pins: 0 }, tx.now)
          is :holds)
      or after.standing_if_unexposed(number, link, tx.now) is not :holds
      or after.visits.count_under(number) > before.visits.count_under(number)
  })

  kept_restores = tx.keeps_rule("only a visit lifts a lock, a pause or a silence", agents_restore)
  proved require kept_restores

  // So a pause is neither lengthened nor shortened, and a lock isn't turned into one.
  pauses_stay = after.links.all_changes(before.links, ((number, account), old_link, new_link) => {
    (some(was), some(link)) = (old_link, new_link) else return true
    link.paused_at == was.paused_at
      or before.standing(number, account, was, tx.now) is :holds
      or after.visits.count_under(number) > before.visits.count_under(number)
  })

  kept_pauses = tx.keeps_rule("only a visit changes a pause", pauses_stay)
  proved require kept_pauses

  // Otherwise a guesser could keep a link from ever locking, and a stranger from falling silent.
  counts_run_on = after.links.all_changes(before.links, ((number, account), old_link, new_link) => {
    (some(was), some(link)) = (old_link, new_link) else return true
    (link.wrong_pins_in_a_row(tx.now) >= was.wrong_pins_in_a_row(tx.now)
        and link.quiet_wrong_pins >= was.quiet_wrong_pins
        and link.last_heard == was.last_heard)
      or after.visits.count_under(number) > before.visits.count_under(number)
      or not after.sessions.all_changes(before.sessions, ((from, _, _), earlier, session) => {
        some(:unlocked(grant)) = session?.outcome else return true
        earlier is not none or from != number or grant.account != account
      })
  })

  kept_counts =
    tx.keeps_rule("only the right PIN or a visit starts a link's counts again", counts_run_on)
  proved require kept_counts

  // No PIN comes back, so this limits the guesses at each one for good.
  totals_run_on = after.links.all_changes(before.links, ((_, account), old_link, new_link) => {
    (some(was), some(link)) = (old_link, new_link) else return true
    link.total_wrong_pins >= was.total_wrong_pins
      or after.farmers.get(account)?.pin_hash != before.farmers.get(account)?.pin_hash
  })

  kept_totals = tx.keeps_rule("only a new PIN lowers a total of wrong PINs", totals_run_on)
  proved require kept_totals
}

// When `pin_changed` puts a farmer on the agents' list, and when it ends.
fn followup_rules(before: State, after: State, edit tx: Tx) {
  // She may be keying in her own PIN, which someone else has replaced.
  pauses_are_heard = after.links.all_changes(before.links, ((_, account), was, link) => {
    link?.paused_at is none
      or link?.paused_at == was?.paused_at
      or after.farmers.get(account)?.pin_source != :call
      or followups.reason_for(after, account, tx.now) is not none
  })

  kept_listing =
    tx.keeps_rule("a pause lists a farmer whose PIN was chosen in a call", pauses_are_heard)
  proved require kept_listing

  // Otherwise whoever took her account could take her off the list.
  pin_changed_stays = after.pin_changed.all_changes(before.pin_changed, (account, _, row) => {
    row is not none or after.has_new_pin_from_agent(before, account)
  })

  kept_pin_changed = tx.keeps_rule("only an agent's new PIN ends pin_changed", pin_changed_stays)
  proved require kept_pin_changed
}

// What a notice will find when it looks for a number's sessions.
fn session_rules(before: State, after: State, edit tx: Tx) {
  // A notice may come at any time, and has to find them all.
  sessions_stay = after.sessions.all_changes(before.sessions, (_, old_session, session) => {
    was = old_session else return true
    session == was or session == Session { ..was, is_closed: true }
  })

  kept_sessions = tx.keeps_rule("a session only changes by being closed", sessions_stay)
  proved require kept_sessions

  // A notice goes by a session's time, and by its grant to tell whom it exposed.
  sessions_are_true = after.sessions.all_changes(before.sessions, (key, was, session) => {
    (number, at, _) = key
    if was is not none { return true }
    if at != tx.now { return false }
    some(:unlocked(grant)) = session?.outcome else return true
    link = before.links.get((number, grant.account)) else return false
    before.standing(number, grant.account, link, at) is :holds
      and grant.link_id == link.id
      and grant.user_since == link.user_since
  })

  kept_grants =
    tx.keeps_rule("a new session has the time, and a link that holds", sessions_are_true)
  proved require kept_grants
}

// A notice marks everyone whom it lists for a session since an agent set their PIN, whichever
// routes come in between: the unlock is noted, the note stays, a notice that fits it marks her, and
// the mark stays.
fn exposure_rules(before: State, after: State, edit tx: Tx) {
  // The first three steps, in full. They speak of every time that a notice could give, so they can
  // be proved but never run, and no test can see them refuse a change.
  if not tx.skips_proof {
    proved require after.notes_new_sessions(before)
    proved require after.keeps_unlocks_of(before)
    proved require if before.knows_exposures() { after.knows_exposures() }
  }

  // That's why these two stand beside `notes_new_sessions` and `keeps_unlocks_of`. They cover only
  // a link's last unlock, but they run on each change, even in a build that wasn't proved.
  unlocks_are_noted = after.sessions.all_changes(before.sessions, (key, was, session) => {
    (number, at, _) = key
    if was is not none { return true }
    some(:unlocked(grant)) = session?.outcome else return true
    after.links.get((number, grant.account))?.last_unlocked_at is some(noted) and noted >= at
  })

  unlocks_stay = after.links.all_changes(before.links, ((_, account), old_link, link) => {
    was_noted = old_link?.last_unlocked_at else return true
    (link?.last_unlocked_at is some(noted) and noted >= was_noted)
      or after.has_new_pin_from_agent(before, account)
  })

  kept_unlocks = tx.keeps_rule(
    "a link keeps its last unlock until an agent sets a PIN",
    unlocks_are_noted and unlocks_stay,
  )

  proved require kept_unlocks

  // No PIN comes back, so none that a stranger knew or chose ever works again.
  exposures_stay = after.exposed.all_changes(before.exposed, (account, _, row) => {
    row is not none or after.has_new_pin_from_agent(before, account)
  })

  kept_exposures = tx.keeps_rule("only an agent's new PIN ends an exposure", exposures_stay)
  proved require kept_exposures
}

// Whether each new session's link would lead a notice to the farmer whom it lists as exposed.
spec fn State.notes_new_sessions(self, earlier: State) -> Bool {
  every key: SessionKey, at: Moment {
    if earlier.sessions.row(key) is none
        and @sessions.row(key) is some(session)
        and key.1 >= at
        and exposure.exposed_account(session, at) is some(account) {
      @links.row((key.0, account)) is some(link) and link.is_exposed_by(at)
    }
  }
}

// Whether a notice that would have exposed a farmer still would, unless an agent has set her PIN.
spec fn State.keeps_unlocks_of(self, earlier: State) -> Bool {
  every key: (Number, Account), at: Moment {
    if earlier.links.row(key) is some(was) and was.is_exposed_by(at) {
      (@links.row(key) is some(link) and link.is_exposed_by(at))
        or @has_new_pin_from_agent(earlier, key.1)
    }
  }
}

// Whether every farmer whose link shows an unlock since a reassignment is marked as exposed.
pub spec fn State.knows_exposures(self) -> Bool {
  every key: (Number, Account), at: Moment {
    if @links.row(key) is some(link) and link.is_exposed_by(at) {
      @notices.row((key.0, at)) is none or @exposed.row(key.1) is not none
    }
  }
}

pub proof fn a_new_state_knows_exposures() { claim State {}.knows_exposures() }

// A loop that saves many rows claims this, to show that it clears no mark.
pub spec fn State.keeps_exposures_of(self, earlier: State) -> Bool {
  every account: Account {
    earlier.exposed.row(account) is none or @exposed.row(account) is not none
  }
}

// Whose a name or a record is, and how many records a farmer may have.
fn name_and_record_rules(before: State, after: State, edit tx: Tx) {
  // A private row's owner decides who can read it.
  names_are_own = after.farmers.all_changes(before.farmers, (account, was, farmer) => {
    farmer?.name.owner == (was?.name.owner else accounts.owner(account))
  })

  records_are_own = after.records.all_changes(before.records, ((account, _), _, record) => {
    record?.owner == accounts.owner(account)
  })

  kept_owners =
    tx.keeps_rule("a name or a record belongs to its account", names_are_own and records_are_own)
  proved require kept_owners

  // This is the last rule of all, so that its 409 can't hide the 500 of a route with a bug.
  within_quota = after.records.all_changes(before.records, ((account, _), _, _) => {
    after.records.count_under(account) <= 10_000
  })

  tx.guard_rule(
    "a farmer has at most 10,000 records",
    within_quota,
    message: "This account has too many records.",
  )
}

fn State.has_new_pin_from_agent(self, earlier: State, account: Account) -> Bool {
  farmer = @farmers.get(account) else return false
  farmer.pin_source is :agent and farmer.pin_hash != earlier.farmers.get(account)?.pin_hash
}
