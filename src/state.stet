// The stored data, and the rules that every change to it follows.
import server/private_rows { Private }
import server/saved_state { Tx }
import server/store
import ./accounts { Account, Farmer, Record }
import ./exposure
import ./followups
import ./links { Link, Standing, Visit }
import ./phones { Number }
import ./sessions { Session, SessionKey }

// A notice's key is its number, and when that was reassigned.
pub data Notice { id: Text, reported_by: Text, reported_at: Moment }

pub type State {
  pub farmers: store.Table<Account, Farmer> = store.Table(),
  pub records: store.Table<(Account, Text), Private<Record>, store.OnDisk> = store.Table(),
  pub links: store.Table<(Number, Account), Link, store.InMemory, LinkIndexes> = store.Table(),
  pub visits: store.Table<(Number, Text), Visit, store.OnDisk> = store.Table(),
  pub notices: store.Table<(Number, Moment), Notice, store.InMemory, NoticeIndexes> = store.Table(),
  pub sessions: store.Table<SessionKey, Session, store.OnDisk, SessionIndexes> = store.Table(),
  // The farmers whom a notice lists as exposed by a session since an agent last set their PIN.
  pub exposed: store.Table<Account, ()> = store.Table(),
  // The farmers who have had a link paused under a PIN that was chosen in a call, and no PIN from
  // an agent since.
  pub pin_changed: store.Table<Account, ()> = store.Table(),
  // The farmers whom an agent has taken off the list of follow-ups.
  pub closed_followups: store.Table<Account, ()> = store.Table(),
  // False until older_data.stet has read the sessions that an older release saved.
  pub has_noted_sessions: Bool = false,
  // Of the key that the PINs were hashed with. It's saved at the first start.
  pub key_fingerprint: List<u8>? = none,
}

pub State is store.Tables { pin_changed as "paused_after_change" }

pub data LinkIndexes { account: store.Index<Account> }

LinkIndexes is store.Indexes<(Number, Account), Link> {
  fn add_keys(edit self, key: (Number, Account), _link: Link) { @account.add(key.1) }
}

pub data NoticeIndexes { id: store.Index<Text> }

NoticeIndexes is store.Indexes<(Number, Moment), Notice> {
  fn add_keys(edit self, _key: (Number, Moment), notice: Notice) { @id.add_unique(notice.id) }
}

pub data SessionIndexes { id: store.Index<Text> }

SessionIndexes is store.Indexes<SessionKey, Session> {
  fn add_keys(edit self, key: SessionKey, _session: Session) { @id.add_unique(key.2) }
}

pub const database = saved_state.Database<State>.new()

// For an account that a link or a session names.
pub fn State.farmer(self, account: Account) -> Farmer {
  @farmers.get(account) else panic("an account is never removed")
}

// Returns the first reassignment of `number` at or after `since` that has been reported.
pub fn State.reassignment(self, number: Number, since: Moment) -> Moment? {
  claim if result is some(at) { at >= since and @notices.row((number, at)) is not none }
  claim every at: Moment {
    if at >= since and @notices.row((number, at)) is not none {
      result is some(first) and first <= at
    }
  }

  @notices.all().under(number).from((number, since)).keys().first().map(key => key.1)
}

fn State.latest_reassignment(self, number: Number) -> Moment? {
  claim if result is some(at) { @notices.row((number, at)) is not none }
  claim every at: Moment {
    if @notices.row((number, at)) is not none { result is some(last) and last >= at }
  }

  @notices.all().under(number).reversed().limit(1).keys().first().map(key => key.1)
}

pub fn State.standing(self, number: Number, account: Account, link: Link, now: Moment) -> Standing {
  claim (result is :holds)
    == (@standing_if_unexposed(number, link, now) is :holds and @exposed.row(account) is none)
  claim if @exposed.row(account) is not none { result is :reassigned | :ended | :needs_new_pin }

  standing = @standing_if_unexposed(number, link, now)
  if @exposed.has(account) and not standing.is_over() { :needs_new_pin } else { standing }
}

fn State.standing_if_unexposed(self, number: Number, link: Link, now: Moment) -> Standing {
  claim if result is :holds { link.standing(false, now) is :holds }
  claim if result is not :holds and link.standing(false, now) is :holds {
    any at: Moment {
      at >= link.user_since and @notices.row((number, at)) is not none
    }
  }

  link.standing(@reassignment(number, link.user_since) is not none, now)
}

// Returns the farmers whose latest link to `number` isn't over, in order of account code.
pub fn State.linked_accounts(self, number: Number, now: Moment) -> List<Account> {
  claim every account in result {
    @links.row((number, account)) is some(link)
      and not @standing(number, account, link, now).is_over()
  }

  claim every account: Account {
    if @links.row((number, account)) is some(link) and not result.has(account) {
      @standing(number, account, link, now).is_over()
    }
  }

  // An upload asks about 10,000 numbers, so the notices aren't searched again for each link.
  latest = @latest_reassignment(number)
  var linked = List<Account>()
  users = @links.all().under(number).to_list()
  for done, ((_, account), link) in users {
    invariant every (key, seen) in users[..done] {
      linked.has(key.1) or @standing(number, key.1, seen, now).is_over()
    }

    was_reassigned = latest is some(at) and at >= link.user_since
    if not link.standing(was_reassigned, now).is_over() { linked.push(account) }
  }

  linked
}

// Returns whether the farmer's PIN was set after every notice about `number`.
// That's also true of a number with no notice yet, so it doesn't show that there has been one.
pub fn State.has_fresh_pin(self, number: Number, account: Account) -> Bool {
  claim if result { @farmers.row(account) is not none }
  claim if @farmers.row(account) is some(named) {
    result == every key: (Number, Moment) {
      if key.0 == number and @notices.row(key) is some(notice) { notice.id < named.pin_id }
    }
  }

  farmer = @farmers.get(account) else return false
  @notices.all().under(number).values().all(notice => notice.id < farmer.pin_id)
}

fn State.has_new_pin_from_agent(self, earlier: State, account: Account) -> Bool {
  farmer = @farmers.get(account) else return false
  farmer.pin_source is :agent and farmer.pin_hash != earlier.farmers.get(account)?.pin_hash
}

// Whether every farmer whose link shows an unlock since a reassignment is marked as exposed.
pub spec fn State.knows_exposures(self) -> Bool {
  every key: (Number, Account), at: Moment {
    if @links.row(key) is some(link) and link.is_exposed_by(at) {
      @notices.row((key.0, at)) is none or @exposed.row(key.1) is not none
    }
  }
}

// Whether each new session's link would lead a notice to the farmer whom it lists as exposed.
spec fn State.notes_new_sessions(self, earlier: State) -> Bool {
  every key: SessionKey, at: Moment {
    if earlier.sessions.row(key) is none
        and @sessions.row(key) is some(session)
        and key.1 >= at
        and exposure.exposed_account(session, at) is some(account) {
      @links.row((key.0, account)) is some(link) and link.is_exposed_by(at)
    }
  }
}

// Whether a notice that would have exposed a farmer still would, unless an agent has set her PIN.
spec fn State.keeps_unlocks_of(self, earlier: State) -> Bool {
  every key: (Number, Account), at: Moment {
    if earlier.links.row(key) is some(was) and was.is_exposed_by(at) {
      (@links.row(key) is some(link) and link.is_exposed_by(at))
        or @has_new_pin_from_agent(earlier, key.1)
    }
  }
}

pub proof fn a_new_state_knows_exposures() { claim State {}.knows_exposures() }

pub spec fn State.keeps_exposures_of(self, earlier: State) -> Bool {
  every account: Account {
    earlier.exposed.row(account) is none or @exposed.row(account) is not none
  }
}

pub State is saved_state.Stored {
  fn rules(before: State, after: State, edit tx: Tx) {
    State {
      farmers,
      records,
      links,
      visits,
      notices,
      sessions,
      exposed,
      pin_changed,
      closed_followups: _,
      has_noted_sessions: _,
      key_fingerprint: _,
    } = after

    // Otherwise a code could be issued again, and bring the old account's rows with it.
    accounts_stay = farmers.all_changes(before.farmers, (_, _, farmer) => farmer is not none)
    kept_accounts = tx.keeps_rule("an account is never removed", accounts_stay)
    proved require kept_accounts

    // Otherwise an old PIN could pass for one that was set after a notice.
    pins_are_new = farmers.all_changes(before.farmers, (_, was, farmer) => {
      was is none or farmer?.pin_id == was?.pin_id or farmer?.pin_hash != was?.pin_hash
    })

    kept_pins = tx.keeps_rule("only a new PIN gets a new id", pins_are_new)
    proved require kept_pins

    // Whoever learned a PIN, such as a number's new holder, may still know it.
    pins_stay_past = farmers.all_changes(before.farmers, (_, old_farmer, new_farmer) => {
      (some(was), some(farmer)) = (old_farmer, new_farmer) else return true
      if farmer.pin_hash == was.pin_hash { return farmer.past_pins == was.past_pins }
      farmer.past_pins == was.past_pins + [was.pin_hash] and not was.past_pins.has(farmer.pin_hash)
    })

    kept_past_pins = tx.keeps_rule("a PIN that was replaced never comes back", pins_stay_past)
    proved require kept_past_pins

    // Otherwise a caller's PIN could pass for an agent's.
    sources_stay = farmers.all_changes(before.farmers, (_, was, farmer) => {
      farmer?.pin_source == was?.pin_source or farmer?.pin_hash != was?.pin_hash
    })

    kept_sources = tx.keeps_rule("a PIN's source never changes", sources_stay)
    proved require kept_sources

    links_stay = links.all_changes(before.links, (_, old_link, new_link) => {
      was = old_link else return true
      link = new_link else return false
      if link.role == was.role and link.since == was.since and link.past == was.past { return true }
      link.past == was.past + [was.as_past()]
    })

    kept_links = tx.keeps_rule("a link is never forgotten", links_stay)
    proved require kept_links

    ends_stay = links.all_changes(before.links, (_, old_link, link) => {
      was = old_link else return true
      was.ended_at is none or link?.ended_at == was.ended_at or link?.past != was.past
    })

    kept_ends = tx.keeps_rule("a link that has ended stays ended", ends_stay)
    proved require kept_ends

    // So nothing that a caller does can restore a link. The total and exposure have their own
    // rules, below.
    agents_restore = links.all_changes(before.links, ((number, _), old_link, new_link) => {
      link = new_link else return true
      (old_link is some(was)
          and before.standing_if_unexposed(number, Link { ..was, total_wrong_pins: 0 }, tx.now)
            is :holds)
        or after.standing_if_unexposed(number, link, tx.now) is not :holds
        or visits.count_under(number) > before.visits.count_under(number)
    })

    kept_restores = tx.keeps_rule("only a visit lifts a lock, a pause or a silence", agents_restore)
    proved require kept_restores

    // So a pause is neither lengthened nor shortened, and a lock isn't turned into one.
    pauses_stay = links.all_changes(before.links, ((number, account), old_link, new_link) => {
      (some(was), some(link)) = (old_link, new_link) else return true
      link.paused_at == was.paused_at
        or before.standing(number, account, was, tx.now) is :holds
        or visits.count_under(number) > before.visits.count_under(number)
    })

    kept_pauses = tx.keeps_rule("only a visit changes a pause", pauses_stay)
    proved require kept_pauses

    // She may be keying in her own PIN, which someone else has replaced.
    pauses_are_heard = links.all_changes(before.links, ((_, account), was, link) => {
      link?.paused_at is none
        or link?.paused_at == was?.paused_at
        or farmers.get(account)?.pin_source != :call
        or followups.reason_for(after, account, tx.now) is not none
    })

    kept_listing =
      tx.keeps_rule("a pause lists a farmer whose PIN was chosen in a call", pauses_are_heard)
    proved require kept_listing

    // Otherwise whoever took her account could take her off the list.
    pin_changed_stays = pin_changed.all_changes(before.pin_changed, (account, _, row) => {
      row is not none or after.has_new_pin_from_agent(before, account)
    })

    kept_pin_changed = tx.keeps_rule("only an agent's new PIN ends pin_changed", pin_changed_stays)
    proved require kept_pin_changed

    // Otherwise a guesser could keep a link from ever locking, and a stranger from falling silent.
    counts_run_on = links.all_changes(before.links, ((number, account), old_link, new_link) => {
      (some(was), some(link)) = (old_link, new_link) else return true
      (link.wrong_pins_in_a_row(tx.now) >= was.wrong_pins_in_a_row(tx.now)
          and link.quiet_wrong_pins >= was.quiet_wrong_pins
          and link.last_heard == was.last_heard)
        or visits.count_under(number) > before.visits.count_under(number)
        or not sessions.all_changes(before.sessions, ((from, _, _), earlier, session) => {
          some(:unlocked(grant)) = session?.outcome else return true
          earlier is not none or from != number or grant.account != account
        })
    })

    kept_counts =
      tx.keeps_rule("only the right PIN or a visit starts a link's counts again", counts_run_on)
    proved require kept_counts

    // No PIN comes back, so this limits the guesses at each one for good.
    totals_run_on = links.all_changes(before.links, ((_, account), old_link, new_link) => {
      (some(was), some(link)) = (old_link, new_link) else return true
      link.total_wrong_pins >= was.total_wrong_pins
        or farmers.get(account)?.pin_hash != before.farmers.get(account)?.pin_hash
    })

    kept_totals = tx.keeps_rule("only a new PIN lowers a total of wrong PINs", totals_run_on)
    proved require kept_totals

    // No PIN comes back, so none that a stranger knew or chose ever works again.
    exposures_stay = exposed.all_changes(before.exposed, (account, _, row) => {
      row is not none or after.has_new_pin_from_agent(before, account)
    })

    kept_exposures = tx.keeps_rule("only an agent's new PIN ends an exposure", exposures_stay)
    proved require kept_exposures

    visits_stay = visits.all_old_rows(before.visits, _ => false)
    kept_visits = tx.keeps_rule("a visit is never forgotten", visits_stay)
    proved require kept_visits

    notices_stay = notices.all_old_rows(before.notices, _ => false)
    kept_notices = tx.keeps_rule("a notice is never forgotten", notices_stay)
    proved require kept_notices

    users_stay = links.all_changes(before.links, ((number, account), old_link, new_link) => {
      was = old_link else return true
      link = new_link else return false
      if link.user_since == was.user_since { return true }

      // Until a notice has cut the link off, one may still be on its way, and needs the old date.
      before.reassignment(number, was.user_since) is not none
        and before.has_fresh_pin(number, account)
        and link.past == was.past + [was.as_past()]
    })

    kept_users = tx.keeps_rule("an earlier user only returns with a new PIN", users_stay)
    proved require kept_users

    // A date that's too late would hide an earlier user from a notice.
    dated_in_time = links.all_new_values(
      before.links,
      link => (link.user_since, link.since),
      ((user_since, since)) => user_since <= since <= tx.now,
    )

    kept_dates = tx.keeps_rule("a farmer's use is dated no later than their link", dated_in_time)
    proved require kept_dates

    // A notice may come at any time, and has to find them all.
    sessions_stay = sessions.all_changes(before.sessions, (_, old_session, session) => {
      was = old_session else return true
      session == was or session == Session { ..was, is_closed: true }
    })

    kept_sessions = tx.keeps_rule("a session only changes by being closed", sessions_stay)
    proved require kept_sessions

    // A notice goes by a session's time, and by its grant to tell whom it exposed.
    sessions_are_true = sessions.all_changes(before.sessions, ((number, at, _), was, session) => {
      if was is not none { return true }
      if at != tx.now { return false }
      some(:unlocked(grant)) = session?.outcome else return true
      link = before.links.get((number, grant.account)) else return false
      before.standing(number, grant.account, link, at) is :holds
        and grant.link_id == link.id
        and grant.user_since == link.user_since
    })

    kept_grants =
      tx.keeps_rule("a new session has the time, and a link that holds", sessions_are_true)
    proved require kept_grants

    // A notice goes by these times to tell whose PIN it exposes.
    unlocks_are_noted = sessions.all_changes(before.sessions, ((number, at, _), was, session) => {
      if was is not none { return true }
      some(:unlocked(grant)) = session?.outcome else return true
      links.get((number, grant.account))?.last_unlocked_at is some(unlocked_at)
        and unlocked_at >= at
    })

    unlocks_stay = links.all_changes(before.links, ((_, account), old_link, link) => {
      was_unlocked_at = old_link?.last_unlocked_at else return true
      (link?.last_unlocked_at is some(unlocked_at) and unlocked_at >= was_unlocked_at)
        or after.has_new_pin_from_agent(before, account)
    })

    kept_unlocks = tx.keeps_rule(
      "a link keeps its last unlock until an agent sets a PIN",
      unlocks_are_noted and unlocks_stay,
    )
    proved require kept_unlocks

    // So a notice exposes everyone whom it lists for a session since an agent set their PIN,
    // whichever routes come in between.
    if not tx.skips_proof {
      proved require after.notes_new_sessions(before)
      proved require after.keeps_unlocks_of(before)
      proved require if before.knows_exposures() { after.knows_exposures() }
    }

    records_stay = records.all_old_rows(before.records, _ => false)
    kept_records = tx.keeps_rule("a record is never forgotten", records_stay)
    proved require kept_records

    // A private row's owner decides who can read it.
    names_are_own = farmers.all_changes(before.farmers, (account, was, farmer) => {
      farmer?.name.owner == (was?.name.owner else accounts.owner(account))
    })

    records_are_own = records.all_changes(before.records, ((account, _), _, record) => {
      record?.owner == accounts.owner(account)
    })

    kept_owners =
      tx.keeps_rule("a name or a record belongs to its account", names_are_own and records_are_own)
    proved require kept_owners

    // These ids are what shuts the sessions that an old PIN or an old link opened. A proof doesn't
    // know that `tx.new_id()` sorts after the saved ones, so this is only checked.
    pin_ids_grow = farmers.all_changes(before.farmers, (_, old_farmer, new_farmer) => {
      (some(was), some(farmer)) = (old_farmer, new_farmer) else return true
      (farmer.pin_id == was.pin_id and farmer.pin_hash == was.pin_hash)
        or farmer.pin_id > was.pin_id
    })

    link_ids_grow = links.all_changes(before.links, (_, old_link, new_link) => {
      (some(was), some(link)) = (old_link, new_link) else return true
      (link.id == was.id and link.past == was.past) or link.id > was.id
    })

    tx.guard_rule("a new PIN or link has a later id", pin_ids_grow and link_ids_grow)

    within_quota = records.all_changes(before.records, ((account, _), _, _) => {
      records.count_under(account) <= 10_000
    })

    tx.guard_rule(
      "a farmer has at most 10,000 records",
      within_quota,
      message: "This account has too many records.",
    )
  }
}
