// Who may do what. Each role can do all that the ones before it can.
import error
import json { Json }
import server/saved_state { Tx }
import server/verbs

// `RecordsStaff` needs this too, and a type can't read it from the table.
const records_level = 1

pub table Role | level: Int {
  crew         | 0
  records      | records_level
  admin        | 2
}

pub Role is Json

// The caller of a route that changes the network or its files.
pub type RecordsStaff = verbs.HasRole<Text, records_level>

// A proof can't see who a route lets in, so a change that's for records staff begins with this.
pub fn check_records_staff(tx: Tx) {
  if tx.role < Role.records.level { fail error.forbidden() }
}
