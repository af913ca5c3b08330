// Taking the service back from an admin, by starting it with a later one.
import settings
import tasks
import unicode
import server/members
import server/saved_state
import server/saved_state_disk
import server/scenarios { TestClient, as_user, checkpoint, kill, set_disk_fault, start, wait }
import ./main
import ./state { database }
import ./scenes {
  Stop, enroll, fit_logger, id_of, send_batch, series_seen_by, signed_in, start_with_admin,
  try_log_in, with_server,
}

with scenarios

fn admins_seen_by(admin: TestClient) -> List<Text> {
  reply = admin.get("/admins")
  expect reply.status() == 200
  List.filled_by(reply.int_at("admins.size"), i => reply.text_at("admins.{i}.name"))
}

test "a later admin shuts out a thief who has changed an admin's password" {
  with_server(() => {
    north = fit_logger(signed_in("admin"), "pier-1", "north")
    eve_id = enroll(signed_in("admin"), "eve").text_at("id")
    (eve, admin_id) = (signed_in("eve"), id_of("admin"))
    change = `{"password":"admin password","new_password":"only I know it"}`
    thief = as_user("thief").with_login(signed_in("admin").put("/password", change))

    start_with_admin("second")
    (second, second_id) = (signed_in("second"), id_of("second"))
    for admin in [thief, second] {
      expect admin.get("/admins").body
        == "\{\"admins\":[\{\"id\":\"{admin_id}\",\"name\":\"admin\"},"
          + "\{\"id\":\"{second_id}\",\"name\":\"second\"}]}"
      expect admin.delete("/admins/{second_id}").status() == 403
    }

    expect eve.get("/admins").status() == 403
    expect second.delete("/admins/{eve_id}").status() == 404
    expect second.delete("/engineers/{admin_id}").status() == 403

    expect second.delete("/admins/{admin_id}").status() == 204
    expect second.delete("/admins/{admin_id}").status() == 404
    expect thief.delete("/loggers/north/key").status() == 401
    expect try_log_in("admin", "only I know it").status() == 401

    // What the removed admin made stays as it is.
    expect send_batch(north, "pier-1", [(11, "0.4")]).json_at("stored") == "[11]"
    expect series_seen_by(eve, "pier-1") == [(11, "0.4")]

    kill()
    start_with_admin("admin")
    expect try_log_in("admin", "admin password").status() == 401
    expect admins_seen_by(second) == ["second"]

    start_with_admin("third")
    expect second.delete("/admins/{id_of("third")}").status() == 403
    expect signed_in("third").delete("/admins/{second_id}").status() == 204
  })
}

test "a later admin logs in with the same role as the first, and can do the same work" {
  with_server(() => {
    start_with_admin("second")
    for name in ["admin", "second"] {
      expect try_log_in(name, "{name} password").int_at("role") == 1
    }

    second = signed_in("second")
    north = fit_logger(second, "pier-1", "north")
    expect send_batch(north, "pier-1", [(1, "0.41")]).status() == 200
    expect second.get("/engineers").json_at("engineers") == "[]"
    expect second.delete("/engineers/{enroll(second, "eve").text_at("id")}").status() == 204

    change = `{"password":"second password","new_password":"only I know it"}`
    expect second.put("/password", change).int_at("role") == 1
  })
}

test "admins are listed by the bytes of their names, so capitals come first" {
  with_server(() => {
    for name in ["second", "Zoe"] { start_with_admin(name) }
    expect admins_seen_by(signed_in("second")) == ["Zoe", "admin", "second"]
  })
}

test "what an admin sends while their removal is being saved has no effect" {
  with_server(() => {
    (thief, thief_id) = (signed_in("admin"), id_of("admin"))
    north = fit_logger(thief, "pier-1", "north")
    start_with_admin("second")
    second = signed_in("second")
    set_disk_fault(:slow(2s))
    (removal, attempts) = tasks.all(
      () => second.delete("/admins/{thief_id}"),
      () => {
        wait(1s)
        tasks.map_index(4, i => match i {
          0 => thief.delete("/loggers/north/key")
          1 => thief.post("/loggers/north/key", `{"password":"admin password"}`)
          2 => thief.put("/gauges/pier-1", `{"bridge":"Mill Lane","logger":"south"}`)
          else => enroll(thief, "mallory")
        })
      },
    )

    expect removal.status() == 204 and attempts.map(it => it.status()) == [401, 401, 401, 401]
    expect send_batch(north, "pier-1", [(1, "0.41")]).status() == 200
    expect second.get("/engineers").json_at("engineers") == "[]"
  })
}

test "when three admins all try to remove each other at once, the newest is left" {
  with_server(() => {
    names = ["admin", "second", "third"]
    for name in names { start_with_admin(name) }
    (admins, ids) = (names.map(name => signed_in(name)), names.map(name => id_of(name)))
    statuses = simulate(only: [], () => {
      tasks.map_index(9, i => admins[i / 3].delete("/admins/{ids[i % 3]}").status())
    })

    expect statuses.count(status => status == 204) == 2
    expect admins_seen_by(admins[2]) == ["third"]
  })
}

// Restarts the server, and returns whether it warned about ADMIN_NAME.
fn warns_of(name: Str, password: Str = "another password") -> Bool {
  since = checkpoint()
  start(["ADMIN_NAME={name}", "ADMIN_PASSWORD={password}"])
  since.was_logged("no working admin has the admin's name")
}

test "a restart warns about the admin's name only if it isn't a working admin's" {
  with_server(() => {
    _ = enroll(signed_in("admin"), "eve")
    expect not warns_of("admin")
    expect try_log_in("admin", "admin password").status() == 200
    expect try_log_in("admin", "another password").status() == 401

    for _ in 0..2 { expect warns_of("eve") }
    for _ in 0..2 { expect not warns_of("second", "second password") }
    expect signed_in("second").delete("/admins/{id_of("admin")}").status() == 204
    expect warns_of("admin")
  })
}

test "a restart warns just when its name wouldn't log in as an admin, however that's spelled" {
  name = each("ann", "Ann Lee", "Åsa", "ann@example.com")
  is_admin = each(true, false)
  with_server(() => {
    if is_admin {
      expect not warns_of(name, "{name} password")
    } else {
      expect enroll(signed_in("admin"), name).status() == 201
    }

    for spelling in [Text(name), unicode.upper(name), unicode.lower(name), " {name} "] {
      warned = warns_of(spelling)
      login = try_log_in(spelling, "{name} password")
      expect login.int_at("role") == Int(is_admin) and warned == not is_admin
    }
  })
}

// Starts the server. If UNRANKED is yes, it first adds its admin as older releases did.
fn main_with_old_data() -> u8 {
  add_unranked_admin() catch e { panic("the old data couldn't be written: {e}") }
  main.main()
}

fn add_unranked_admin() {
  if settings.text("UNRANKED") != "yes" { return }
  with saved_state.Store = saved_state_disk.open(database) {
    members.add_admin_from_env("ADMIN_NAME", "ADMIN_PASSWORD", database, role: 1)
  }
}

// Histories add these in any order, so a name doesn't tell who came later.
type Person = admin | ann | bo | cy
type Route = admins | engineers

type Step =
  | start_as(Person, Stop)
  | add_engineer(Person)
  | remove(Route, caller: Person, target: Person)

type Steps = List<Step> where it.size <= 12

// `added` is the step that added an admin, or -1 in old data. It's none for an engineer.
data Account { person: Person, added: Int?, id: Text, client: TestClient, is_removed: Bool = false }

fn account_of(person: Person, added: Int?) -> Account {
  login = try_log_in(person.name, "{person.name} password")
  Account { person, added, id: login.text_at("id"), client: as_user(person.name).with_login(login) }
}

fn is_taken(accounts: [Account], person: Person) -> Bool {
  accounts.any(it => it.person == person and not it.is_removed)
}

fn expected_status(route: Route, caller: Account, target: Account) -> Int {
  if caller.is_removed { return 401 }
  caller_added = caller.added else return 403
  if target.is_removed { return 404 }
  match (route, target.added) {
    (:admins, some(added)) => if added < caller_added { 204 } else { 403 }
    (:admins, none) => 404
    (:engineers, some(_)) => 403
    (:engineers, none) => 204
  }
}

fn check_history(has_two_old_admins: Bool, steps: [Step]) {
  scenarios.run(main_with_old_data, settings: scenes.admin_settings + ["UNRANKED=yes"], () => {
    // This has every account that there has ever been, oldest first.
    var accounts: List<Account> = [account_of(:admin, -1)]
    if has_two_old_admins {
      start_with_admin("bo")
      accounts.push(account_of(:bo, -1))
    }

    var tried = accounts.map(it => it.person)
    start(["UNRANKED=no"])
    for now, step in steps {
      newest = accounts.last_where(it => it.added is not none) else panic("there was a first admin")
      match step {
        :start_as(person, stop) => {
          stop.run()
          warned = warns_of(person.name, "{person.name} password")

          // Each ADMIN_NAME is tried only once, and an engineer is never made an admin.
          if not tried.has(person) and not is_taken(accounts, person) {
            accounts.push(account_of(person, now))
          }

          tried.push(person)
          admins = accounts.filter(it => it.added is not none)
          expect warned == not is_taken(admins, person)
        }
        :add_engineer(person) => {
          is_free = not is_taken(accounts, person)
          expect enroll(newest.client, person.name).status() == if is_free { 201 } else { 409 }
          if is_free { accounts.push(account_of(person, none)) }
        }
        :remove(route, by, whom) => {
          caller = accounts.last_where(it => it.person == by) else newest
          at = accounts.find_last_where(it => it.person == whom) else 0
          status = caller.client.delete("/{route.name}/{accounts[at].id}").status()
          expect status == expected_status(route, caller, accounts[at])
          if status == 204 { accounts[at].is_removed = true }
        }
      }

      // Whatever happens, the newest admin stays in, and whoever was removed stays out.
      admins = accounts.filter(it => it.added is not none and not it.is_removed)
      expect admins_seen_by(newest.client) == admins.map(it => "{it.person.name}").sorted()
      for account in accounts {
        expect account.client.get("/gauges").status() == if account.is_removed { 401 } else { 200 }
      }
    }
  })
}

test "in any history, an admin can be removed by a later admin and by nobody else" (
  has_two_old_admins: Bool,
  steps: Steps,
) {
  set_time_limit(120s)
  check_history(has_two_old_admins, steps)
}

test "admins in old data can't remove each other, and each later one can remove those before" {
  check_history(has_two_old_admins: true, [
    :remove(:admins, :bo, :admin),
    :remove(:admins, :admin, :bo),
    :add_engineer(:ann),
    :remove(:engineers, :bo, :ann),
    :start_as(:cy, :kill),
    :remove(:engineers, :cy, :bo),
    :remove(:admins, :cy, :bo),
    :start_as(:bo, :power_loss),
    :start_as(:ann, :kill),
    :start_as(:cy, :kill),
    :remove(:admins, :cy, :ann),
    :remove(:admins, :ann, :cy),
    :remove(:admins, :ann, :admin),
    :add_engineer(:admin),
    :start_as(:admin, :kill),
    :remove(:admins, :admin, :ann),
    :remove(:admins, :ann, :ann),
  ])
}

test "an ADMIN_NAME that an engineer has gives no admin, even once they're removed" {
  check_history(has_two_old_admins: false, [
    :add_engineer(:ann),
    :start_as(:ann, :sigterm),
    :remove(:admins, :ann, :admin),
    :remove(:engineers, :admin, :ann),
    :start_as(:ann, :sigterm),
  ])
}
