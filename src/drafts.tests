// Watches, marks and unmarks that run out of time. Reading a series takes no simulated time, so
// here its steps wait for uploads to reach a slow disk, and the server then stalls for five
// minutes.
import json
import tasks
import server/scenarios { Reply, TestClient, main_host, set_disk_fault, wait }
import ./scenes {
  fit_logger, send_batch, send_mark, send_unmark, set_watch, signed_in, status_seen_by, with_quota,
}

with scenarios

// Gives the scene a patient engineer and pier-2's logger. Pier-1 has readings 1 to 20, each as
// wide as its number, and a watch that none of them breaches.
fn with_long_gauge(scene: fn(TestClient, TestClient)) {
  with_quota(100, () => {
    admin = signed_in("admin")
    north = fit_logger(admin, "pier-1", "north")
    widths = List.filled_by(20, i => "{i + 1}")
    _ = send_batch(north, "pier-1", List.filled_by(20, i => (i + 1, widths[i][..])))
    expect set_watch(admin, "pier-1", 1, "100").status() == 200
    scene(admin.with_timeout(10m), fit_logger(admin, "pier-2", "south"))
  })
}

// Sends `count` requests 20 ms apart, and returns their statuses. Their time runs out at
// `stall_at`.
fn send_until_stall(
  south: TestClient,
  stall_at: Duration,
  count: Int,
  send: concurrent fn(Int) -> Reply,
) -> List<Int> {
  set_disk_fault(:slow(5s))
  uploads_end = Clock.now() + stall_at
  (statuses, _) = tasks.all(
    () => tasks.map_index(count, i => {
      wait(1s + 20ms * i)
      send(i).status()
    }),
    () => tasks.all(
      () => {
        var seq = 0
        while Clock.now() < uploads_end {
          _ = send_batch(south.with_timeout(10m), "pier-2", [(seq, "0.4")])
          seq += 1
        }
      },
      () => {
        wait(stall_at)
        main_host().pause(5m)
      },
    ),
  )

  set_disk_fault(:ok)
  statuses
}

test "of more watches than five minutes can serve, each takes effect or gets 503" {
  with_long_gauge((eve, south) => {
    stall_at = each(2s, 30s)
    statuses = send_until_stall(south, stall_at, 20, i => set_watch(eve, "pier-1", 1, "{101 + i}"))
    expect Set.of(statuses) == if stall_at == 2s { Set.of([503]) } else { Set.of([200, 503]) }
    expect status_seen_by(eve, "pier-1").int_at("watch.number")
      == 1 + statuses.count(it => it == 200)
  })
}

test "a mark on the peak that's running when its five minutes end gets 503, and marks nothing" {
  with_long_gauge((eve, south) => {
    before = status_seen_by(eve, "pier-1")
    expect send_until_stall(south, 2s, 1, _ => send_mark(eve, "pier-1", 20)) == [503]
    expect status_seen_by(eve, "pier-1").body == before.body
    expect send_mark(eve, "pier-1", 20).int_at("watch.peak.seq") == 19
  })
}

type Call = watch | mark_peak | mark_other | unmark
type Calls = List<Call> where 1 <= it.size <= 6
type Second = Int where 2 <= it <= 40

// Readings 2 to 7 begin marked. Each call has a reading of its own, and peaks go from the top down.
fn seq_for(calls: [Call], i: Int) -> Int {
  match calls[i] {
    :mark_peak => 20 - calls[..i].count(call => call is :mark_peak)
    :mark_other => 8 + i
    :watch | :unmark => 2 + i
  }
}

fn Call.send(self, eve: TestClient, seq: Int) -> Reply {
  match self {
    :watch => set_watch(eve, "pier-1", 1, "{100 + seq}")
    :mark_peak | :mark_other => send_mark(eve, "pier-1", seq)
    :unmark => send_unmark(eve, "pier-1", seq)
  }
}

fn expect_done_or_untouched(calls: [Call], stall_at: Duration) {
  with_long_gauge((eve, south) => {
    var marks = Set.of([2, 3, 4, 5, 6, 7]), watches_set = 1
    for seq in marks { _ = send_mark(eve, "pier-1", seq) }
    statuses =
      send_until_stall(south, stall_at, calls.size, i => calls[i].send(eve, seq_for(calls, i)))
    for i, call in calls {
      expect statuses[i] is 200 | 503
      if statuses[i] == 503 { continue }
      match call {
        :watch => watches_set += 1
        :mark_peak | :mark_other => marks.add(seq_for(calls, i))
        :unmark => marks.retain(seq => seq != seq_for(calls, i))
      }
    }

    // Nothing that was refused takes effect later, either.
    wait(10m)
    status = status_seen_by(eve, "pier-1")
    expect status.int_at("watch.number") == watches_set
    expect status.json_at("spurious") == json.encode(marks.keys().sorted())
    expect status.int_at("watch.peak.seq")
      == List.filled_by(20, i => i + 1).last_where(seq => not marks.has(seq))
  })
}

test "whenever their time runs out, watches, marks and unmarks are done, or get 503 and aren't" (
  calls: Calls,
  stall_at: Second,
) {
  set_time_limit(120s)
  expect_done_or_untouched(calls, 1s * stall_at)
}

test "so is each kind by itself, at every stage of its work" {
  set_time_limit(120s)
  expect_done_or_untouched([each(Call.all)], each(2s, 4s, 7s, 9s, 12s, 14s, 17s))
}

// This runs many times, with a crash, a power cut, a full disk or a failed sync at each write.
test "whatever fails, a watch, mark or unmark that gets 503 has changed no status" {
  set_time_limit(120s)
  with_long_gauge((eve, _) => {
    before = send_mark(eve, "pier-1", 2)
    call = each(Call.watch, Call.mark_peak, Call.unmark)
    reply = simulate(() => call.send(eve, seq_for([call], 0)))
    if reply.end is :status(503) { expect status_seen_by(eve, "pier-1").body == before.body }
  })
}
