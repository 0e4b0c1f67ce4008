// The stored data. state_rules.stet has the rules that every change to it follows.
part state_rules

import server/private_rows { Private }
import server/saved_state { Tx }
import server/store
import ./accounts { Account, Farmer, Record }
import ./exposure
import ./followups
import ./links { Link, Standing, Visit }
import ./phones { Number }
import ./sessions { Session, SessionKey }

// A notice's key is its number, and when that was reassigned.
pub data Notice { id: Text, reported_by: Text, reported_at: Moment }

pub type State {
  pub farmers: store.Table<Account, Farmer> = store.Table(),
  pub records: store.Table<(Account, Text), Private<Record>, store.OnDisk> = store.Table(),
  pub links: store.Table<(Number, Account), Link, store.InMemory, LinkIndexes> = store.Table(),
  pub visits: store.Table<(Number, Text), Visit, store.OnDisk> = store.Table(),
  pub notices: store.Table<(Number, Moment), Notice, store.InMemory, NoticeIndexes> = store.Table(),
  pub sessions: store.Table<SessionKey, Session, store.OnDisk, SessionIndexes> = store.Table(),
  // The farmers whom a notice lists as exposed by a session since an agent last set their PIN.
  pub exposed: store.Table<Account, ()> = store.Table(),
  // The farmers who have had a link paused under a PIN that was chosen in a call, and no PIN from
  // an agent since.
  pub pin_changed: store.Table<Account, ()> = store.Table(),
  // The farmers whom an agent has taken off the list of follow-ups.
  pub closed_followups: store.Table<Account, ()> = store.Table(),
  // False until older_data.stet has read the sessions that an older release saved.
  pub has_noted_sessions: Bool = false,
  // Of the key that the PINs were hashed with. It's saved at the first start.
  pub key_fingerprint: List<u8>? = none,
}

pub State is store.Tables { pin_changed as "paused_after_change" }

pub data LinkIndexes { account: store.Index<Account> }

LinkIndexes is store.Indexes<(Number, Account), Link> {
  fn add_keys(edit self, key: (Number, Account), _link: Link) { @account.add(key.1) }
}

pub data NoticeIndexes { id: store.Index<Text> }

NoticeIndexes is store.Indexes<(Number, Moment), Notice> {
  fn add_keys(edit self, _key: (Number, Moment), notice: Notice) { @id.add_unique(notice.id) }
}

pub data SessionIndexes { id: store.Index<Text> }

SessionIndexes is store.Indexes<SessionKey, Session> {
  fn add_keys(edit self, key: SessionKey, _session: Session) { @id.add_unique(key.2) }
}

pub const database = saved_state.Database<State>.new()

// For an account that a link or a session names.
pub fn State.farmer(self, account: Account) -> Farmer {
  @farmers.get(account) else panic("an account is never removed")
}

// Returns the first reassignment of `number` at or after `since` that has been reported.
pub fn State.reassignment(self, number: Number, since: Moment) -> Moment? {
  claim if result is some(at) { at >= since and @notices.row((number, at)) is not none }
  claim every at: Moment {
    if at >= since and @notices.row((number, at)) is not none {
      result is some(first) and first <= at
    }
  }

  @notices.all().under(number).from((number, since)).keys().first().map(key => key.1)
}

fn State.latest_reassignment(self, number: Number) -> Moment? {
  claim if result is some(at) { @notices.row((number, at)) is not none }
  claim every at: Moment {
    if @notices.row((number, at)) is not none { result is some(last) and last >= at }
  }

  @notices.all().under(number).reversed().limit(1).keys().first().map(key => key.1)
}

pub fn State.standing(self, number: Number, account: Account, link: Link, now: Moment) -> Standing {
  claim (result is :holds)
    == (@standing_if_unexposed(number, link, now) is :holds and @exposed.row(account) is none)
  claim if @exposed.row(account) is not none { result is :reassigned | :ended | :needs_new_pin }

  standing = @standing_if_unexposed(number, link, now)
  if @exposed.has(account) and not standing.is_over() { :needs_new_pin } else { standing }
}

fn State.standing_if_unexposed(self, number: Number, link: Link, now: Moment) -> Standing {
  claim if result is :holds { link.standing(false, now) is :holds }
  claim if result is not :holds and link.standing(false, now) is :holds {
    any at: Moment {
      at >= link.user_since and @notices.row((number, at)) is not none
    }
  }

  link.standing(@reassignment(number, link.user_since) is not none, now)
}

// Returns the farmers whose latest link to `number` isn't over, in order of account code.
pub fn State.linked_accounts(self, number: Number, now: Moment) -> List<Account> {
  claim every account in result {
    @links.row((number, account)) is some(link)
      and not @standing(number, account, link, now).is_over()
  }

  claim every account: Account {
    if @links.row((number, account)) is some(link) and not result.has(account) {
      @standing(number, account, link, now).is_over()
    }
  }

  // An upload asks about 10,000 numbers, so the notices aren't searched again for each link.
  latest = @latest_reassignment(number)
  var linked = List<Account>()
  users = @links.all().under(number).to_list()
  for done, ((_, account), link) in users {
    invariant every (key, seen) in users[..done] {
      linked.has(key.1) or @standing(number, key.1, seen, now).is_over()
    }

    was_reassigned = latest is some(at) and at >= link.user_since
    if not link.standing(was_reassigned, now).is_over() { linked.push(account) }
  }

  linked
}

// Returns whether the farmer's PIN was set after every notice about `number`.
// That's also true of a number with no notice yet, so it doesn't show that there has been one.
pub fn State.has_fresh_pin(self, number: Number, account: Account) -> Bool {
  claim if result { @farmers.row(account) is not none }
  claim if @farmers.row(account) is some(named) {
    result == every key: (Number, Moment) {
      if key.0 == number and @notices.row(key) is some(notice) { notice.id < named.pin_id }
    }
  }

  farmer = @farmers.get(account) else return false
  @notices.all().under(number).values().all(notice => notice.id < farmer.pin_id)
}
