// Watches, marks and unmarks that run out of time. Reading a series takes no simulated time, so
// here its steps wait for uploads to reach a slow disk, and the server then stalls for five
// minutes.
import tasks
import server/scenarios { Reply, TestClient, main_host, set_disk_fault, wait }
import ./scenes {
  fit_gauge, send_batch, send_mark, send_unmark, set_watch, signed_in, status_seen_by, with_key,
  with_quota,
}

with scenarios

// Gives the scene a patient engineer and pier-2's logger. Pier-1 has readings 1 to 20, each as
// wide as its number, and a watch that none of them breaches.
fn with_long_gauge(scene: fn(TestClient, TestClient)) {
  with_quota(100, () => {
    admin = signed_in("admin")
    north = with_key("north", fit_gauge(admin, "pier-1", "north"))
    widths = List.filled_by(20, i => "{i + 1}")
    _ = send_batch(north, "pier-1", List.filled_by(20, i => (i + 1, widths[i][..])))
    expect set_watch(admin, "pier-1", 1, "100").status() == 200
    scene(admin.with_timeout(10m), with_key("south", fit_gauge(admin, "pier-2", "south")))
  })
}

// Sends `count` requests 20 ms apart, and returns their statuses. Their time runs out at
// `stall_at`.
fn send_until_stall(
  south: TestClient,
  stall_at: Duration,
  count: Int,
  send: concurrent fn(Int) -> Reply,
) -> List<Int> {
  set_disk_fault(:slow(5s))
  uploads_end = Clock.now() + stall_at
  (statuses, _) = tasks.all(
    () => tasks.map_index(count, i => {
      wait(1s + 20ms * i)
      send(i).status()
    }),
    () => tasks.all(
      () => {
        var seq = 0
        while Clock.now() < uploads_end {
          _ = send_batch(south.with_timeout(10m), "pier-2", [(seq, "0.4")])
          seq += 1
        }
      },
      () => {
        wait(stall_at)
        main_host().pause(5m)
      },
    ),
  )

  set_disk_fault(:ok)
  statuses
}

test "of more watches than five minutes can serve, each takes effect or gets 503" {
  with_long_gauge((eve, south) => {
    stall_at = each(2s, 30s)
    statuses = send_until_stall(south, stall_at, 20, i => set_watch(eve, "pier-1", 1, "{101 + i}"))
    expect Set.of(statuses) == if stall_at == 2s { Set.of([503]) } else { Set.of([200, 503]) }
    expect status_seen_by(eve, "pier-1").int_at("watch.number")
      == 1 + statuses.count(it => it == 200)
  })
}

test "a mark on the peak that's running when its five minutes end gets 503, and marks nothing" {
  with_long_gauge((eve, south) => {
    before = status_seen_by(eve, "pier-1")
    expect send_until_stall(south, 2s, 1, _ => send_mark(eve, "pier-1", 20)) == [503]
    expect status_seen_by(eve, "pier-1").body == before.body
    expect send_mark(eve, "pier-1", 20).int_at("watch.peak.seq") == 19
  })
}
