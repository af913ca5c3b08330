import server/scenarios { as_user }
import ./scenes { enroll, signed_in, register_gauge, try_log_in, with_server }

with scenarios

test "an engineer can read the register, but can't change it or add people" {
  with_server(() => {
    expect enroll(signed_in("admin"), "eve").status() == 201
    eve = signed_in("eve")
    expect eve.get("/gauges").status() == 200
    expect register_gauge(eve, "pier-1", "north").status() == 403
    expect enroll(eve, "fay").status() == 403
  })
}

test "an engineer who is removed loses access" {
  with_server(() => {
    admin = signed_in("admin")
    id = enroll(admin, "eve").text_at("id")
    eve = signed_in("eve")
    expect admin.get("/engineers").json_at("engineers") == "[\{\"id\":\"{id}\",\"name\":\"eve\"}]"

    expect admin.delete("/engineers/{id}").status() == 204
    expect eve.get("/gauges").status() == 401
    expect try_log_in("eve", "eve password").status() == 401
    expect admin.delete("/engineers/{id}").status() == 404
  })
}

test "an admin can't be removed as an engineer" {
  with_server(() => {
    id = try_log_in("admin", "admin password").text_at("id")
    expect signed_in("admin").delete("/engineers/{id}").status() == 403
  })
}

test "a new password ends the old sessions, and logging out ends the new one" {
  with_server(() => {
    _ = enroll(signed_in("admin"), "eve")
    eve = signed_in("eve")
    changed = eve.put("/password", `{"password":"eve password","new_password":"only I know it"}`)
    expect eve.get("/gauges").status() == 401
    expect try_log_in("eve", "eve password").status() == 401
    expect try_log_in("eve", "only I know it").status() == 200

    renewed = as_user("eve").with_login(changed)
    expect renewed.post("/logout", "").status() == 204
    expect renewed.get("/gauges").status() == 401
  })
}
