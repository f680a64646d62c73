import server/scenarios { anonymous }
import /src/main { hire, with_hotel }

with scenarios

test "only a manager adds and lists staff" {
  with_hotel(boss => {
    role = each(Role.attendant, Role.inspector, Role.desk)
    ann = hire(boss, "ann", role).client
    expect boss.get("/staff").text_at("staff.1.role") == role.name
    expect ann.get("/staff").status() == 403

    form = `{"name":"eve","password":"eve password","role":"manager"}`
    expect ann.post("/staff", form).status() == 403
    expect boss.post("/staff", form).status() == 201
    expect boss.post("/staff", form).text_at("error") == "taken"
  })
}

test "someone who is removed can't get back in" {
  with_hotel(boss => {
    ann = hire(boss, "ann", :desk)
    expect boss.delete("/staff/{ann.id}").status() == 204
    expect ann.client.post("/logout", "").status() == 401
    expect anonymous().post("/login", `{"name":"ann","password":"ann password"}`).status() == 401
  })
}

test "staff can replace the password that the manager gave them" {
  with_hotel(boss => {
    ann = hire(boss, "ann", :attendant).client
    change = `{"old_password":"ann password","password":"only mine now"}`
    expect ann.post("/password", change).status() == 200
    expect anonymous().post("/login", `{"name":"ann","password":"ann password"}`).status() == 401
    expect anonymous().post("/login", `{"name":"ann","password":"only mine now"}`).status() == 200
  })
}
