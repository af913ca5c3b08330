import tasks
import server/scenarios { anonymous, kill, start }
import ./scenes { log_in, register_gauge, with_server }

with scenarios

test "a gauge's name is taken once, even across a restart" {
  with_server(() => {
    admin = log_in("admin")
    expect register_gauge(admin, "pier-1", "north").status() == 201
    kill()
    start([])
    expect register_gauge(admin, "pier-1", "south").text_at("error") == "taken"
  })
}

test "when two requests register the same name, only one succeeds" {
  with_server(() => {
    admin = log_in("admin")
    statuses = simulate(only: [], () => {
      tasks.map_index(2, i => register_gauge(admin, "pier-1", "logger-{i}").status())
    })

    expect statuses.sorted() == [201, 409]
  })
}

test "a stranger can't register a gauge" {
  with_server(() => {
    expect register_gauge(anonymous(), "pier-1", "north").status() == 401
  })
}

test "a name that isn't safe in a URL or as a file's name is refused" {
  with_server(() => {
    admin = log_in("admin")
    for name in ["", "a/b", "..", "a b", "é", "x".repeat(65)] {
      expect register_gauge(admin, name, "north").text_at("field") == "name"
      expect register_gauge(admin, "pier-1", name).text_at("field") == "logger"
    }
  })
}
