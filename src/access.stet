// Who may see and do what. Queries and mutations get their rows from these functions, and don't
// test the caller themselves.
import ./roles { Role }

pub fn works_at_gate(rank: Int) -> Bool { rank >= Role.teacher.rank() }
pub fn works_in_office(rank: Int) -> Bool { rank >= Role.office.rank() }
