// A rename has to take along all that its level has when it commits. Being serializable isn't
// enough, since it could count as earlier than a write that was saved, and shown, while it ran.
//
// So a rename changes one row, which every other write to a budget or an exception reads and locks.
// One that comes during a rename waits. If one is saved after a rename has begun, but before that
// has the row, then each has missed the other's write, and the database has the rename run again.
import server/db { Tx }
import ./access

pub fn hold_alone(edit tx: Tx) {
  tx.must_change("update {access.rename_count()} set renames = renames + 1")
}

pub fn hold_shared(edit tx: Tx) {
  _ = tx.one<Int>("select renames from {access.rename_count()} for share")
}
