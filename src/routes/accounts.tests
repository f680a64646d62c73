import random
import tasks
import server/scenarios { TestClient, anonymous, kill, start }
import /src/main { Hired, hire, with_hotel }

with scenarios

test "only a manager adds and lists staff" {
  with_hotel(boss => {
    role = each(Role.attendant, Role.inspector, Role.desk)
    ann = hire(boss, "ann", role).client
    expect boss.get("/staff").text_at("staff.1.role") == role.name
    expect ann.get("/staff").status() == 403

    form = `{"name":"eve","password":"eve password","role":"manager"}`
    expect ann.post("/staff", form).status() == 403
    expect boss.post("/staff", form).status() == 201
    expect boss.post("/staff", form).text_at("error") == "taken"
  })
}

test "someone who is removed can't get back in" {
  with_hotel(boss => {
    ann = hire(boss, "ann", :desk)
    expect boss.delete("/staff/{ann.id}").status() == 204
    expect ann.client.post("/logout", "").status() == 401
    expect anonymous().post("/login", `{"name":"ann","password":"ann password"}`).status() == 401
  })
}

test "staff can replace the password that the manager gave them" {
  with_hotel(boss => {
    ann = hire(boss, "ann", :attendant).client
    change = `{"old_password":"ann password","password":"only mine now"}`
    expect ann.post("/password", change).status() == 200
    expect anonymous().post("/login", `{"name":"ann","password":"ann password"}`).status() == 401
    expect anonymous().post("/login", `{"name":"ann","password":"only mine now"}`).status() == 200
  })
}

fn first_manager(boss: TestClient) -> Hired {
  Hired { id: boss.get("/staff").text_at("staff.0.id"), client: boss }
}

fn login_status(name: Str) -> Int {
  anonymous().post("/login", "name={name}&password={name}+password", :form).status()
}

test "a manager removes the first one for good, and can't remove themselves" {
  with_hotel(boss => {
    first = first_manager(boss)
    (mo, dee) = (hire(boss, "mo", :manager), hire(boss, "dee", :desk))
    expect mo.client.delete("/staff/{first.id}").status() == 204
    for _ in 0..2 {
      expect boss.get("/arrivals").status() == 401 and login_status("boss") == 401
      kill()
      start([])
    }

    own = mo.client.delete("/staff/{mo.id}")
    expect own.status() == 409 and own.text_at("error") == "own_account"
    expect dee.client.delete("/staff/{mo.id}").status() == 403
    expect mo.client.delete("/staff/{first.id}").status() == 404
    expect mo.client.get("/staff").int_at("staff.size") == 2
  })
}

test "when the only two managers remove each other at once, one of them stays" {
  with_hotel(boss => {
    both = [first_manager(boss), hire(boss, "mo", :manager)]
    statuses = simulate(only: [], () => tasks.map_index(2, i => {
      both[i].client.delete("/staff/{both[1 - i].id}").status()
    }))

    expect statuses.count(status => status == 204) == 1
    for i, manager in both {
      expect manager.client.get("/staff").status() == if statuses[i] == 204 { 200 } else { 401 }
    }
  })
}

test "a manager can't add an account once their removal has been answered" {
  with_hotel(boss => {
    mo = hire(boss, "mo", :manager)
    (is_added, was_listed) = simulate(only: [], () => {
      answers = tasks.map_index(2, i => {
        form = `{"name":"spare","password":"spare password","role":"manager"}`
        if i == 0 { return mo.client.post("/staff", form).status() == 201 }
        expect boss.delete("/staff/{mo.id}").status() == 204
        boss.get("/staff").contains("spare")
      })

      (answers[0], answers[1])
    })

    expect is_added == was_listed and boss.get("/staff").contains("spare") == was_listed
  })
}

test "a removed manager doesn't come back when the settings named an account that they had" {
  with_hotel(boss => {
    mo = hire(boss, "mo", :manager)
    start(["MANAGER_NAME=mo", "MANAGER_PASSWORD=mo password"])
    expect boss.delete("/staff/{mo.id}").status() == 204
    start([])
    expect login_status("mo") == 401
  })
}

data Person { name: Text, role: Role, hired: Hired, is_removed: Bool = false }

// What a removal should get, if nothing else happens meanwhile.
fn status_for(caller: Person, target: Person) -> Int {
  if caller.is_removed { return 401 }
  if caller.role is not :manager { return 403 }
  if caller.name == target.name { return 409 }
  if target.is_removed { 404 } else { 204 }
}

test "whoever removes whom, a manager is left and those who are removed are shut out" (seed: u64) {
  set_time_limit(5m)
  with_hotel(boss => {
    var rng = random.new(seed)
    var staff: List<Person> = [Person { name: "boss", role: :manager, hired: first_manager(boss) }]
    for i in 0..4 {
      role = if rng.below(2) == 0 { Role.manager } else { Role.all[rng.below(Role.all.size)] }
      staff.push(Person { name: "person{i}", role, hired: hire(boss, "person{i}", role) })
    }

    for _ in 0..6 {
      // These are all sent at once.
      asked = List.filled_by(1 + rng.below(4), _ => (rng.below(staff.size), rng.below(staff.size)))
      statuses = tasks.map_index(asked.size, i => {
        (caller, target) = asked[i]
        staff[caller].hired.client.delete("/staff/{staff[target].hired.id}").status()
      })

      before = copy staff
      for i, (_, target) in asked {
        if statuses[i] == 204 { staff[target].is_removed = true }
      }

      for i, (caller, target) in asked {
        if statuses[i] == status_for(before[caller], before[target]) { continue }

        // Another removal came first.
        expect (staff[caller].is_removed and statuses[i] is 401 | 403)
          or (staff[target].is_removed and statuses[i] == 404)
      }

      if rng.below(3) == 0 {
        kill()
        start([])
      }

      expect staff.any(person => person.role is :manager and not person.is_removed)
      for person in staff {
        expect person.hired.client.get("/rooms").status()
          == if person.is_removed { 401 } else { 200 }
      }
    }

    for person in staff {
      expect login_status(person.name) == if person.is_removed { 401 } else { 200 }
    }
  })
}
