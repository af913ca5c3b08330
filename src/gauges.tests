import tasks
import server/scenarios { anonymous, kill, start }
import ./scenes { signed_in, register_gauge, with_server }

with scenarios

test "a gauge's name is taken once, even across a restart" {
  with_server(() => {
    admin = signed_in("admin")
    expect register_gauge(admin, "pier-1", "north").status() == 201
    kill()
    start([])
    expect register_gauge(admin, "pier-1", "south").text_at("error") == "taken"
  })
}

test "when two requests register the same name, only one succeeds" {
  with_server(() => {
    admin = signed_in("admin")
    statuses = simulate(only: [], () => {
      tasks.map_index(2, i => register_gauge(admin, "pier-1", "logger-{i}").status())
    })

    expect statuses.sorted() == [201, 409]
  })
}

test "a stranger can't register a gauge" {
  with_server(() => {
    expect register_gauge(anonymous(), "pier-1", "north").status() == 401
  })
}

test "a name that isn't safe in a URL or as a file's name is refused" {
  with_server(() => {
    admin = signed_in("admin")
    for name in ["", "a/b", "..", "a b", "é", "x".repeat(65)] {
      expect register_gauge(admin, name, "north").text_at("field") == "name"
      expect register_gauge(admin, "pier-1", name).text_at("field") == "logger"
    }
  })
}

test "an admin can hand a gauge to another logger, but only one that's registered" {
  with_server(() => {
    admin = signed_in("admin")
    _ = register_gauge(admin, "pier-1", "north")
    amendment = `{"bridge":"Old Quay","logger":"south"}`
    expect admin.put("/gauges/pier-1", amendment).status() == 204
    expect admin.put("/gauges/pier-2", amendment).status() == 404
    expect admin.get("/gauges").body
      == `{"gauges":[{"name":"pier-1","bridge":"Old Quay","logger":"south"}],"next":null}`
  })
}

test "the list goes on in a second page" {
  with_server(() => {
    admin = signed_in("admin")
    for i in 0..201 { _ = register_gauge(admin, "g{i.zero_pad(3)}", "north") }
    first = admin.get("/gauges")
    expect first.int_at("gauges.size") == 200
    second = admin.get("/gauges?from={first.text_at("next")}")
    expect second.int_at("gauges.size") == 1 and second.text_at("gauges.0.name") == "g200"
  })
}
