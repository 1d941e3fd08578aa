// Accounts, passwords, and who the admin is.
import json
import server/members
import server/saved_state
import server/scenarios { Reply, TestClient, anonymous, power_loss, start }
import ../main
import ../state { database, officer_role }
import ./bodies { half_year, station }
import ./steps { add_account, log_in, set_contract, set_station, with_server }

with scenarios

test "only an officer adds an account, and only the admin removes an officer" {
  with_server(() => {
    olga = log_in("olga")
    ann = add_account(olga, "ann")
    otto_account = `{"name":"otto","password":"otto password","is_officer":true}`
    expect ann.post("/accounts", otto_account).status() == 403
    expect ann.put("/stations/camp", station()).status() == 403
    expect olga.post("/accounts", otto_account).status() == 201
    expect olga.post("/accounts", otto_account).status() == 409

    otto = log_in("otto")
    set_station(otto, "camp", station())
    expect otto.delete("/accounts/olga").status() == 403
    expect otto.delete("/accounts/ann").status() == 204
    expect ann.post("/logout", "").status() == 401
    expect olga.delete("/accounts/otto").status() == 204
  })
}

test "a password is changed by its owner, or reset by an officer" {
  with_server(() => {
    olga = log_in("olga")
    ann = add_account(olga, "ann")
    change = `{"old_password":"ann password","new_password":"a better secret"}`
    expect ann.post("/password", change).status() == 200
    expect anonymous().post("/login", "name=ann&password=ann+password", :form).status() == 401
    expect olga.put("/accounts/ann/password", `{"password":"ann password"}`).status() == 204
    expect log_in("ann").post("/logout", "").status() == 204
  })
}

fn add_officer(officer: TestClient, name: Str) {
  body = json.object().put("name", name).put("password", "{name} password").put("is_officer", true)
  expect officer.post("/accounts", body.finish()).status() == 201
}

fn restart_with_admin(name: Str) {
  start(["ADMIN_NAME={name}", "ADMIN_PASSWORD={name} password"])
}

// Resets it to what it was, so that `log_in` still works.
fn reset_password(officer: TestClient, name: Str) -> Reply {
  officer.put(
    "/accounts/{name}/password",
    json.object().put("password", "{name} password").finish(),
  )
}

test "a new admin makes the former one an ordinary officer, even if she's signed in" {
  with_server(() => {
    signed_in = log_in("olga")
    add_officer(signed_in, "otto")
    restart_with_admin("nina")
    for olga in [signed_in, log_in("olga")] {
      for refused in [reset_password(olga, "otto"), olga.delete("/accounts/otto")] {
        expect refused.status() == 403 and refused.text_at("error") == "outranked"
      }

      expect olga.get("/people").status() == 200
    }

    nina = log_in("nina")
    expect reset_password(nina, "olga").status() == 204
    expect nina.delete("/accounts/olga").status() == 204
  })
}

test "no rank changes if ADMIN_NAME is unset, or names someone who isn't an admin" {
  with_server(() => {
    add_officer(log_in("olga"), "otto")
    restart_with_admin("nina")
    for name in ["", "otto", "olga"] {
      restart_with_admin(name)
      expect reset_password(log_in("nina"), "otto").status() == 204
      expect reset_password(log_in("olga"), "otto").status() == 403
      expect reset_password(log_in("otto"), "olga").status() == 403
    }
  })
}

test "a former admin can be locked out even if no request could have given her that name" {
  (name, in_path) = each(("Olga", "Olga"), ("olga@aid.org", "olga@aid.org"), ("olga k", "olga%20k"))
  scenarios.run(main.main, settings: ["ADMIN_NAME={name}", "ADMIN_PASSWORD=a long secret"], () => {
    restart_with_admin("nina")
    nina = log_in("nina")
    set_station(nina, "camp", station())
    if name == "Olga" { set_contract(nina, "olga", half_year) }

    expect nina.delete("/accounts/NINA").status() == 404

    reset = nina.put("/accounts/{in_path}/password", `{"password":"another secret"}`)
    expect reset.status() == 204
    expect nina.delete("/accounts/{in_path}").status() == 204
    expect nina.get("/people").int_at("people.size") == 0
  })
}

// An older version added each new admin beside the others.
fn main_after_older_version() -> u8 {
  with saved_state.Store = database.open() {
    members.add_admin_from_env("FIRST_ADMIN", "ADMIN_PASSWORD", database, role: officer_role + 1)
    members.add_admin_from_env("ADMIN_NAME", "ADMIN_PASSWORD", database, role: officer_role + 1)
    database.close()
  } catch _ {
    return 1
  }

  main.main()
}

test "of two admins that an older version left, only the one who's named stays an admin" {
  settings = ["FIRST_ADMIN=olga", "ADMIN_NAME=nina", "ADMIN_PASSWORD=nina password"]
  scenarios.run(main_after_older_version, settings: settings, () => {
    expect log_in("nina").delete("/accounts/olga").status() == 204
  })
}

// Olga is the first admin, Otto is an officer and Ann is staff. Nina and Pia have no account yet.
type AdminName = olga | nina | pia | otto | ann
data Restart { name: AdminName?, is_in_capitals: Bool, loses_power: Bool }
type Restarts = List<Restart> where it.size <= 4

test "whatever names the service is started with, just one person can remove an officer" (
  restarts: Restarts,
) {
  set_time_limit(120s)
  with_server(() => {
    add_officer(log_in("olga"), "otto")
    _ = add_account(log_in("olga"), "ann")
    var admin: Text = "olga", accounts: List<Text> = ["olga", "otto", "ann"]
    for restart in restarts {
      name = restart.name?.name else ""
      if restart.loses_power { power_loss() }
      start([
        "ADMIN_NAME=" + if restart.is_in_capitals { name.upper_ascii() } else { name },
        "ADMIN_PASSWORD={name} password",
      ])

      if name != "" and not accounts.has(name) {
        admin = name
        accounts.push(name)
      }

      add_officer(log_in(admin), "zeb")
      for other in accounts.filter(each => each != admin) {
        client = log_in(other)
        expect client.get("/people").status() == if other == "ann" { 403 } else { 200 }
        expect reset_password(client, "zeb").status() == 403
        expect client.delete("/accounts/zeb").status() == 403
      }

      expect log_in(admin).delete("/accounts/zeb").status() == 204
    }
  })
}
