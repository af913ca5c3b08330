import tasks
import server/scenarios { checkpoint, count_writes_containing, kill, start, wait }
import ./scenes {
  enroll, fit_logger, key_last_used_at, last_stored_at, new_key, send_batch, signed_in, with_key,
  with_server,
}

with scenarios

test "a key is shown once, and is neither saved nor logged" {
  with_server(() => {
    admin = signed_in("admin")
    since = checkpoint()
    key = new_key(admin, "north")
    listed = admin.get("/loggers")
    expect listed.text_at("loggers.0.name") == "north" and not listed.contains(key)
    expect count_writes_containing("north") > 0 and count_writes_containing(key) == 0
    expect since.places_reached(key) == []
  })
}

test "a logger has one key, even if two are issued at once, and none once it's revoked" {
  with_server(() => {
    admin = signed_in("admin")
    _ = simulate(only: [], () => tasks.map_index(2, _ => new_key(admin, "north")))
    expect admin.get("/loggers").int_at("loggers.size") == 1

    expect admin.delete("/loggers/north/key").status() == 204
    expect admin.get("/loggers").int_at("loggers.size") == 0
    expect admin.delete("/loggers/north/key").status() == 404
  })
}

test "only an admin issues keys, and an old session needs the password" {
  with_server(() => {
    admin = signed_in("admin")
    _ = enroll(admin, "eve")
    expect signed_in("eve").post("/loggers/north/key", "").status() == 403
    expect admin.post("/loggers/north/key", "").status() == 201

    wait(11m)
    expect admin.post("/loggers/north/key", "").status() == 403
    expect admin.post("/loggers/north/key", `{"password":"admin password"}`).status() == 201
  })
}

test "a logger's key doesn't open the routes that are for people" {
  with_server(() => {
    north = with_key("north", new_key(signed_in("admin"), "north"))
    expect north.get("/gauges").status() == 401
    expect north.post("/loggers/south/key", "").status() == 401
  })
}

test "a key that has stored a reading is listed as used, at once and after a kill" {
  with_server(() => {
    admin = signed_in("admin")
    west = fit_logger(admin, "pier-8", "west")
    expect key_last_used_at(admin, "west") is none

    expect send_batch(west, "pier-8", [(1, "0.3")]).status() == 200
    stored_at = last_stored_at(admin, "pier-8")
    expect key_last_used_at(admin, "west") is some(used_at) and used_at >= stored_at
    kill()
    start([])
    expect key_last_used_at(admin, "west") is some(kept) and kept >= stored_at

    _ = new_key(admin, "west")
    expect key_last_used_at(admin, "west") is none
  })
}

test "a later upload that stores nothing shows as a use within two minutes" {
  with_server(() => {
    admin = signed_in("admin")
    west = fit_logger(admin, "pier-8", "west")
    _ = send_batch(west, "pier-8", [(1, "0.3")])
    wait(1h)
    resent_at = Clock.now()
    expect send_batch(west, "pier-8", [(1, "0.3")]).json_at("stored") == "[]"
    wait(2m)
    expect key_last_used_at(admin, "west") is some(used_at) and used_at > resent_at - 1s
  })
}

test "an upload that races with a new key isn't listed as a use of that one" {
  with_server(() => {
    admin = signed_in("admin")
    west = fit_logger(admin, "pier-8", "west")
    _ = send_batch(west, "pier-8", [(1, "0.3")])
    _ = simulate(only: [], () => {
      tasks.all(() => send_batch(west, "pier-8", [(2, "0.3")]), () => new_key(admin, "west"))
    })

    expect key_last_used_at(admin, "west") is none
  })
}
