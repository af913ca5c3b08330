// Taking the service back from an admin, by starting it with a later one.
import server/scenarios { TestClient, as_user, kill, start }
import ./scenes {
  enroll, fit_gauge, send_batch, series_seen_by, signed_in, try_log_in, with_key, with_server,
}

with scenarios

fn start_with_admin(name: Str) {
  start(["ADMIN_NAME={name}", "ADMIN_PASSWORD={name} password"])
}

fn id_of(name: Str) -> Text { try_log_in(name, "{name} password").text_at("id") }

fn admins_seen_by(admin: TestClient) -> List<Text> {
  reply = admin.get("/admins")
  expect reply.status() == 200
  List.filled_by(reply.int_at("admins.size"), i => reply.text_at("admins.{i}.name"))
}

test "a later admin shuts out a thief who has changed an admin's password" {
  with_server(() => {
    north = with_key("north", fit_gauge(signed_in("admin"), "pier-1", "north"))
    eve_id = enroll(signed_in("admin"), "eve").text_at("id")
    (eve, admin_id) = (signed_in("eve"), id_of("admin"))
    change = `{"password":"admin password","new_password":"only I know it"}`
    thief = as_user("thief").with_login(signed_in("admin").put("/password", change))

    start_with_admin("second")
    (second, second_id) = (signed_in("second"), id_of("second"))
    for admin in [thief, second] {
      expect admin.get("/admins").body
        == "\{\"admins\":[\{\"id\":\"{admin_id}\",\"name\":\"admin\"},"
          + "\{\"id\":\"{second_id}\",\"name\":\"second\"}]}"
      expect admin.delete("/admins/{second_id}").status() == 403
    }

    expect eve.get("/admins").status() == 403
    expect second.delete("/admins/{eve_id}").status() == 404
    expect second.delete("/engineers/{admin_id}").status() == 403

    expect second.delete("/admins/{admin_id}").status() == 204
    expect second.delete("/admins/{admin_id}").status() == 404
    expect thief.delete("/loggers/north/key").status() == 401
    expect try_log_in("admin", "only I know it").status() == 401

    // What the removed admin made stays as it is.
    expect send_batch(north, "pier-1", [(11, "0.4")]).json_at("stored") == "[11]"
    expect series_seen_by(eve, "pier-1") == [(11, "0.4")]

    kill()
    start_with_admin("admin")
    expect try_log_in("admin", "admin password").status() == 401
    expect admins_seen_by(second) == ["second"]

    start_with_admin("third")
    expect second.delete("/admins/{id_of("third")}").status() == 403
    expect signed_in("third").delete("/admins/{second_id}").status() == 204
  })
}
