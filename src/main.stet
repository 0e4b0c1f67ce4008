// A service that ties farmers' accounts to shared and recycled phone numbers, and decides how much
// each call may unlock. NOTES.md lists the rules that must always hold.

import cores
import settings
import sha256
import system
import server/config
import server/http
import server/private_rows
import server/rules
import server/saved_state
import server/saved_state_disk
import ./access
import ./callers
import ./calling
import ./exposure_proofs  // only so that it's proved
import ./farmers
import ./fieldwork
import ./followups
import ./history
import ./notice_sessions
import ./notices
import ./older_data
import ./own_pin
import ./pins
import ./privacy  // only so that it's proved
import ./records
import ./state { database }
import ./uploads

// Names and records are stored as private rows, and only these two can look inside them.
claim never uses private_rows.read_as except [access.viewer_for, access.name_for_staff]

fn add_routes(edit router: http.Router<Text>) {
  farmers.add_routes(edit router)
  fieldwork.add_routes(edit router)
  followups.add_routes(edit router)
  history.add_routes(edit router)
  calling.add_routes(edit router)
  records.add_routes(edit router)
  own_pin.add_routes(edit router)
  notices.add_routes(edit router)
  notice_sessions.add_routes(edit router)
  uploads.add_routes(edit router)
  router.health("/healthz", () => true)
}

// Under any other key, farmers' right PINs would be counted as wrong ones, and lock them out.
fn check_pin_key(may_replace: Bool) {
  fingerprint = pins.key_fingerprint()
  if database.state().key_fingerprint is some(saved) {
    if sha256.constant_time_eq(saved, fingerprint) { return }
    if not may_replace {
      fail config.invalid("PIN_KEY", "it isn't the key that the saved PINs were hashed with")
    }
  }

  database.change(rules.no_caller(), (state, tx) => {
    tx.allow_when_full()
    state.key_fingerprint = fingerprint
  })
}

fn main() {
  system.private_file_modes()  // so that this machine's other users can't read what it saves
  host = settings.host("HOST") else "127.0.0.1"
  port = settings.port("PORT") else 8080
  tokens = callers.Tokens.from_settings()
  hasher = pins.Hasher.from_settings()
  may_replace_key = settings.bool("REPLACE_PIN_KEY") else false

  // A repeated upload gets its first reply, which may list several farmers for each of its rows.
  http_config = http.Config { max_body: 65_536, max_kept_response: 16 << 20 }

  // One gateway makes every farmer's sign-ins. The keys are kept on disk, and expire in a day.
  options = saved_state.Options { max_idempotency_keys_per_caller: system.no_limit }

  // Check the settings first, since opening the data may upgrade it, and that can't be undone.
  http_config.validate(host)
  with saved_state.Store = saved_state_disk.open(database, options),
      settings.Given = settings.give(hasher) {
    check_pin_key(may_replace_key)
    older_data.catch_up()
    cores.each(config.core_count(port), _ => {
      http.serve(
        host,
        port,
        http_config,
        request => tokens.identify(request),
        http.coded_errors,
        add_routes,
        store: database.upkeep(),
      )
    })
  }
}
