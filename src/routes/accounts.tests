import tasks
import server/scenarios { TestClient, anonymous, kill, start }
import /src/main { Hired, hire, with_hotel }

with scenarios

test "only a manager adds and lists staff" {
  with_hotel(boss => {
    role = each(Role.attendant, Role.inspector, Role.desk)
    ann = hire(boss, "ann", role).client
    expect boss.get("/staff").text_at("staff.1.role") == role.name
    expect ann.get("/staff").status() == 403

    form = `{"name":"eve","password":"eve password","role":"manager"}`
    expect ann.post("/staff", form).status() == 403
    expect boss.post("/staff", form).status() == 201
    expect boss.post("/staff", form).text_at("error") == "taken"
  })
}

test "someone who is removed can't get back in" {
  with_hotel(boss => {
    ann = hire(boss, "ann", :desk)
    expect boss.delete("/staff/{ann.id}").status() == 204
    expect ann.client.post("/logout", "").status() == 401
    expect anonymous().post("/login", `{"name":"ann","password":"ann password"}`).status() == 401
  })
}

test "staff can replace the password that the manager gave them" {
  with_hotel(boss => {
    ann = hire(boss, "ann", :attendant).client
    change = `{"old_password":"ann password","password":"only mine now"}`
    expect ann.post("/password", change).status() == 200
    expect anonymous().post("/login", `{"name":"ann","password":"ann password"}`).status() == 401
    expect anonymous().post("/login", `{"name":"ann","password":"only mine now"}`).status() == 200
  })
}

fn first_manager(boss: TestClient) -> Hired {
  Hired { id: boss.get("/staff").text_at("staff.0.id"), client: boss }
}

fn login_status(name: Str) -> Int {
  anonymous().post("/login", "name={name}&password={name}+password", :form).status()
}

test "a manager removes the first one for good, and can't remove themselves" {
  with_hotel(boss => {
    first = first_manager(boss)
    (mo, dee) = (hire(boss, "mo", :manager), hire(boss, "dee", :desk))
    expect mo.client.delete("/staff/{first.id}").status() == 204
    for _ in 0..2 {
      expect boss.get("/arrivals").status() == 401 and login_status("boss") == 401
      kill()
      start([])
    }

    own = mo.client.delete("/staff/{mo.id}")
    expect own.status() == 409 and own.text_at("error") == "own_account"
    expect dee.client.delete("/staff/{mo.id}").status() == 403
    expect mo.client.delete("/staff/{first.id}").status() == 404
    expect mo.client.get("/staff").int_at("staff.size") == 2
  })
}

test "when the only two managers remove each other at once, one of them stays" {
  with_hotel(boss => {
    both = [first_manager(boss), hire(boss, "mo", :manager)]
    statuses = simulate(only: [], () => tasks.map_index(2, i => {
      both[i].client.delete("/staff/{both[1 - i].id}").status()
    }))

    expect statuses.count(status => status == 204) == 1
    for i, manager in both {
      expect manager.client.get("/staff").status() == if statuses[i] == 204 { 200 } else { 401 }
    }
  })
}
