// The stored data, and the rules that every change to it follows.
import server/saved_state { Tx }
import server/store
import ./accounts { Account, Farmer }
import ./links { Link }
import ./phones { Number }
import ./sessions { Session, SessionKey }

pub type State {
  pub farmers: store.Table<Account, Farmer> = store.Table(),
  pub links: store.Table<(Number, Account), Link> = store.Table(),
  pub sessions: store.Table<SessionKey, Session, store.OnDisk, SessionIndexes> = store.Table(),
}

pub State is store.Tables

pub data SessionIndexes { id: store.Index<Text> }

SessionIndexes is store.Indexes<SessionKey, Session> {
  fn add_keys(edit self, key: SessionKey, _session: Session) { @id.add_unique(key.2) }
}

pub const database = saved_state.Database<State>.new()

pub State is saved_state.Stored {
  fn rules(before: State, after: State, edit tx: Tx) {
    State { farmers, links, sessions } = after

    // Otherwise a code could be issued again, and bring the old account's rows with it.
    accounts_stay = farmers.all_changes(before.farmers, (_, _, farmer) => farmer is not none)
    kept_accounts = tx.keeps_rule("an account is never removed", accounts_stay)
    proved require kept_accounts

    links_stay = links.all_changes(before.links, (_, _, link) => link is not none)
    kept_links = tx.keeps_rule("a link is never forgotten", links_stay)
    proved require kept_links

    // A notice may come at any time, and has to find them all.
    sessions_stay = sessions.all_old_rows(before.sessions, _ => false)
    kept_sessions = tx.keeps_rule("a session is never forgotten", sessions_stay)
    proved require kept_sessions
  }
}
