// Who may do what. A handler names one of these callers as its first parameter.
import error
import server/http { SignedIn }
import server/verbs

// `rank` is the role's number in the accounts library, which saves it, so don't renumber them.
pub table Role | rank: Int {
  attendant    | 0
  inspector    | 1
  desk         | 2
  manager      | 3
}

pub fn role_of(rank: Int) -> Role {
  Role.all.first_where(role => role.rank == rank) else panic("every account has one of the roles")
}

// A manager can stand in for the desk or an inspector. Only attendants clean, so nobody inspects
// their own work.
pub table may_work_as(role: Role, job: Role) -> Bool {
  :attendant | :attendant                      => true
  :inspector | :inspector                      => true
  :desk      | :desk                           => true
  :manager   | :inspector or :desk or :manager => true
  _          | _                               => false
}

claim every role: Role {
  not (may_work_as(role, :attendant) and may_work_as(role, :inspector))
}

fn permit(caller: SignedIn<Text>, job: Role) {
  if not may_work_as(role_of(caller.role), job) { fail error.forbidden(code: "not_your_job") }
}

pub type AnyStaff = SignedIn<Text>
pub type Manager = http.Staff<Text>

pub check Desk { pub readonly by: SignedIn<Text> }

pub Desk is verbs.Caller<Text> {
  checks = ["desk"]
  fn admit(take by: SignedIn<Text>, _given: (), edit _tx: verbs.NoDatabase) -> Desk {
    permit(by, :desk)
    Desk { by }
  }
}

pub check Attendant { pub readonly by: SignedIn<Text> }

pub Attendant is verbs.Caller<Text> {
  checks = ["attendant"]
  fn admit(take by: SignedIn<Text>, _given: (), edit _tx: verbs.NoDatabase) -> Attendant {
    permit(by, :attendant)
    Attendant { by }
  }
}

pub check Inspector { pub readonly by: SignedIn<Text> }

pub Inspector is verbs.Caller<Text> {
  checks = ["inspector"]
  fn admit(take by: SignedIn<Text>, _given: (), edit _tx: verbs.NoDatabase) -> Inspector {
    permit(by, :inspector)
    Inspector { by }
  }
}
