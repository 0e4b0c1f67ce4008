// Farmers' accounts.
import server/private_rows { Private }
import ./pins { PinHash }

// What a farmer keys in to say who they are. Codes are random, so that a slip of the thumb or a
// guess is very unlikely to name someone else on the same phone.
pub type Account = Int where 10_000_000 <= it <= 99_999_999

pub fn random_account() -> Account { 10_000_000 + Random.below(90_000_000) }

// The owner of an account's private rows.
pub fn owner(account: Account) -> Text { "{account}" }

pub proof fn no_two_accounts_share_an_owner(a: Account, b: Account) {
  claim if owner(a) == owner(b) { a == b }
}

pub type Name = Text where not it.is_blank() and it.size <= 400, "must have 1 to 400 bytes"

// An agent gives a farmer her PIN in person. Anyone who knows it can then change it in a call, and
// only a PIN from a call is said to be chosen.
pub type PinSource = agent | call

// Each PIN gets an id when it's set. Ids sort in the order that they were made, whatever the
// clock does, so this tells whether a session or a notice is older than the PIN.
pub data Farmer {
  name: Private<Name>,
  pin_hash: PinHash,
  pin_id: Text,
  past_pins: List<PinHash> = [],
  pin_source: PinSource = :agent,  // A PIN from before this was kept counts as an agent's.
}

pub type RecordText = Text where 1 <= it.size <= 4_000

// `session_id` tells which records a stranger may have written, once a notice identifies sessions.
pub data Record { at: Moment, session_id: Text, text: RecordText }
