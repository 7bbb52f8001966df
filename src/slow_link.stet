// The database ends a transaction that's idle for 3 s, so that a server that hangs can't keep its
// locks. But it also counts as idle the time that a statement or its answer spends crossing the
// link. So a transaction that sends or reads much has to ask for longer.
import server/db { Tx }

// This lasts until the transaction ends.
pub fn allow_pauses(edit tx: Tx, longest: Duration) {
  ms = "{longest.ms()}"
  _ = tx.one<Text>("select set_config('idle_in_transaction_session_timeout', {ms}, true)")
}

// The slowest link that README.md promises to work with is 20 Mbit/s.
const bytes_per_ms = 2500

// The usual 3 s, and time to send this much with only a quarter of that link.
pub fn pause_to_send(bytes: Int) -> Duration { 3s + Duration.from_ms(4 * bytes / bytes_per_ms) }
