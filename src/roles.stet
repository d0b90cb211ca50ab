// Who may do what. Each role can do all that the ones before it can.
import json { Json }
import server/verbs

pub table Role | level: Int {
  crew         | 0
  records      | 1
  admin        | 2
}

pub Role is Json

// The caller of a route that changes the network or its files.
pub type RecordsStaff = verbs.HasRole<Text, 1>
