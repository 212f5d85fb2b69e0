// The kinds of staff.
import json { Json }
import server/http

// A rank is the role as server/members stores it, and includes all that the lower ones may do.
pub table Role | rank: Int {
  clerk        | 0
  manager      | 1
  admin        | 2
}

pub Role is Json

pub fn Role.of_rank(rank: Int) -> Role {
  Role.all.first_where(role => role.rank == rank) else panic("a stored rank is some role's")
}

// A caller who is a manager or an admin, since main sets `staff_role` to a manager's rank.
pub type Manager = http.Staff<Text>
