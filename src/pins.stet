// PINs and their hashes. There are so few PINs that no slow hash would protect a stolen copy of the
// data, so they're hashed with a key that's kept apart from it.
import error
import keys { Keys }
import settings
import server/config
import ./accounts { Account }

pub type Pin = Text
  where 4 <= it.size <= 8 and it.bytes.all(byte => byte.is_digit()), "must be 4 to 8 digits"

pub type PinHash = List<u8>

pub type Hasher { key: keys.Key }

pub fn Hasher.from_settings() -> Hasher {
  key = Keys.get_signing_key("PIN_KEY") else fail config.invalid("PIN_KEY", "it isn't set")
  if not keys.has_min_size(key, 32) { fail config.invalid("PIN_KEY", "it's under 32 bytes") }
  Hasher { key }
}

// The account is hashed too, so that the data doesn't show which farmers have the same PIN.
pub fn hash(account: Account, pin: Pin) -> PinHash { sign("pin {account} {pin}") }

// Tells one key from another, without giving it away.
pub fn key_fingerprint() -> List<u8> { sign("fingerprint") }

fn sign(message: keys.Message) -> List<u8> {
  :ok(digest) = Keys.sign(settings.Given<Hasher>.get().key, message)
    else fail error.unavailable("couldn't hash a PIN")
  digest
}
