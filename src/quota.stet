// How much evidence a project may have.
import error
import sql { Row }
import server/db { Tx }
import server/row
import ./access { Member }

const max_counted = 10_000  // entries that aren't withdrawn
const max_entries = 20_000

data Recorded is Row { count: Int, counted: Int, last_id: Int? }

// Returns the id for the project's next entry, or fails if there's no room for one. A change locks
// its project, so no other entry can take that id or that room.
pub fn next_id(edit tx: Tx, member: Member) -> Int {
  recorded = row.required(tx.one<Recorded>("""
    select count(*) as count, count(*) - count(withdrawn_at) as counted, max(id) as last_id
    from {member.evidence()}
    """))
  if recorded.count >= max_entries or recorded.counted >= max_counted {
    fail error.conflict(
      "A project can have {max_counted} entries that aren't withdrawn, and {max_entries} in all.",
      code: "over_quota",
    )
  }

  (recorded.last_id else 0) + 1
}
