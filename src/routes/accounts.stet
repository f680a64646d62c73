// The staff's accounts. Nobody signs up by themselves: a manager adds them.
import json { Json }
import server/account
import server/http { Anyone, NoLimit, Request, Response, SignedIn }
import server/members { Member }
import server/verbs { Verbs }
import /src/housekeeping
import /src/access { Manager, Role }
import /src/refusal { Refusal }
import /src/state { database }

pub fn add_routes(edit router: http.Router<Text>) {
  router.write("POST /logout", log_out)
  router.read("GET /staff", list_staff)
  router.write("DELETE /staff/:id", remove_staff)

  // These hash a password, so they get a longer time limit.
  router.with(members.slow, group => {
    group.write("POST /login", log_in)
    group.write("POST /password", change_password)
    group.write("POST /staff", add_staff)
  })
}

data StaffView is Json { id: Text, name: Text, role: Role }

fn view_of(member: Member) -> StaffView {
  StaffView { id: member.id, name: member.name, role: access.role_of(member.role) }
}

// server/members limits the rate of logins itself, and adds the token to the reply.
fn log_in(_: Anyone<NoLimit>, request: Request) -> Response {
  login = members.login_in(request, "name")
  members.log_in(request, login, database, (_, member) => http.json_of(200, view_of(member)))
}

fn log_out(caller: SignedIn<Text>, request: Request) -> Response {
  members.log_out(request, caller, database)
}

data PasswordChange is Json { old_password: account.Password, password: account.Password }

fn change_password(caller: SignedIn<Text>, request: Request, form: PasswordChange) -> Response {
  members.new_password(request, caller, form.old_password, form.password, database, (_, member) => {
    http.json_of(200, view_of(member))
  })
}

data StaffList is Json { staff: List<StaffView> }

fn list_staff(_: Manager) -> StaffList {
  StaffList { staff: database.members().list().items.map(view_of) }
}

data NewStaff is Json { name: Text, password: Text, role: Role }

fn add_staff(caller: Manager, request: Request, form: NewStaff) -> Response {
  hash = members.hash_password(form.password, database)
  database.write(request, caller, (_, tx) => {
    added = members.add_account(edit tx, form.name, hash, database)
    members.set_role(edit tx, added.id, form.role.rank, members.as_staff(caller), database)
    http.json_of(201, StaffView { id: added.id, name: added.name, role: form.role })
  })
}

fn remove_staff(caller: Manager, request: Request, id: Str) -> Response {
  database.write(request, caller, (state, tx) => {
    // The library refuses a change whose caller has been removed meanwhile. So the caller is still
    // a manager after this one, and the hotel is never left without any.
    if id == tx.user_id { fail Refusal.own_account.error() }
    members.remove_account(edit tx, id, members.allowed_by_app(), database)
    housekeeping.remove_attendant(edit state, id, tx.now)
    http.empty(204)
  })
}
