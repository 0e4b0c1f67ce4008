// The stored data, and the rules that every change to it follows.
import server/saved_state { Tx }
import server/store
import ./accounts { Account, Farmer }
import ./links { Link }
import ./phones { Number }

pub type State {
  pub farmers: store.Table<Account, Farmer> = store.Table(),
  pub links: store.Table<(Number, Account), Link> = store.Table(),
}

pub State is store.Tables

pub const database = saved_state.Database<State>.new()

pub State is saved_state.Stored {
  fn rules(before: State, after: State, edit tx: Tx) {
    State { farmers, links } = after

    // Otherwise a code could be issued again, and bring the old account's rows with it.
    accounts_stay = farmers.all_changes(before.farmers, (_, _, farmer) => farmer is not none)
    kept_accounts = tx.keeps_rule("an account is never removed", accounts_stay)
    proved require kept_accounts

    links_stay = links.all_changes(before.links, (_, _, link) => link is not none)
    kept_links = tx.keeps_rule("a link is never forgotten", links_stay)
    proved require kept_links
  }
}
