// Who may do what. A handler names one of these callers as its first parameter.
import server/http

// `rank` is the role's number in the accounts library, which saves it, so don't renumber them.
pub table Role | rank: Int {
  attendant    | 0
  inspector    | 1
  desk         | 2
  manager      | 3
}

pub type Manager = http.Staff<Text>

pub fn role_of(rank: Int) -> Role {
  Role.all.first_where(role => role.rank == rank) else panic("every account has one of the roles")
}
