// An admin takes away a logger's right to a gauge, while it's uploading or the machine is failing.
import tasks
import server/scenarios { Reply, TestClient, power_loss, set_disk_fault, start, wait }
import ./scenes {
  batch_of, fit_logger, new_key, send_batch, series_seen_by, signed_in, with_key, with_server,
}

with scenarios

// `refusal` is the status that north's uploads to pier-1 get afterward.
table Withdrawal | admin_status: Int | refusal: Int {
  revoke_key     | 204               | 401
  replace_key    | 201               | 401
  hand_over      | 204               | 403
}

fn Withdrawal.make(self, admin: TestClient) -> Reply {
  match self {
    :revoke_key => admin.delete("/loggers/north/key")
    :replace_key => admin.post("/loggers/north/key", "")
    :hand_over => admin.put("/gauges/pier-1", `{"bridge":"Mill Lane","logger":"south"}`)
  }
}

test "an upload that's still arriving when its logger loses the gauge stores nothing" {
  with_server(() => {
    admin = signed_in("admin")
    north = fit_logger(admin, "pier-1", "north")
    withdrawal = each(Withdrawal.all)

    // The larger body is read after sign-in, so its key was still good when that was checked.
    body = batch_of([(1, "0.41")]) + " ".repeat(each(0, 200_000))
    (upload, _) = tasks.all(
      () => north.with_slow_body(20s).post("/gauges/pier-1/readings", body),
      () => {
        wait(10s)
        expect withdrawal.make(admin).status() == withdrawal.admin_status
      },
    )

    expect upload.status() == withdrawal.refusal
    expect series_seen_by(admin, "pier-1") == []
  })
}

test "an upload that waits behind the change that takes its gauge away stores nothing" {
  with_server(() => {
    admin = signed_in("admin")
    north = fit_logger(admin, "pier-1", "north")
    withdrawal = each(Withdrawal.all)
    set_disk_fault(:slow(2s))
    (withdrawn, upload) = tasks.all(
      () => withdrawal.make(admin),
      () => {
        wait(1s)
        send_batch(north, "pier-1", [(1, "0.41")])
      },
    )

    expect withdrawn.status() == withdrawal.admin_status and upload.status() == withdrawal.refusal
    expect series_seen_by(admin, "pier-1") == []
  })
}

test "after a power cut the old logger is still refused, and its successor carries on" {
  with_server(() => {
    admin = signed_in("admin")
    north = fit_logger(admin, "pier-1", "north")
    south_key = new_key(admin, "south")
    expect send_batch(north, "pier-1", [(1, "0.41")]).status() == 200
    withdrawal = each(Withdrawal.all)
    withdrawn = withdrawal.make(admin)
    power_loss()
    start([])
    expect send_batch(north, "pier-1", [(2, "9")]).status() == withdrawal.refusal

    successor_key = match withdrawal {
      :revoke_key => new_key(admin, "north")
      :replace_key => withdrawn.text_at("key")
      :hand_over => south_key
    }

    expect send_batch(with_key("successor", successor_key), "pier-1", [(2, "0.42")]).status() == 200
    expect send_batch(north, "pier-1", [(3, "9")]).status() == withdrawal.refusal
    expect series_seen_by(admin, "pier-1") == [(1, "0.41"), (2, "0.42")]
  })
}

// This runs many times, in different orders, and with a fault at each write.
test "whatever fails as an upload races with the admin, what each was told stays true" {
  set_time_limit(240s)
  with_server(() => {
    admin = signed_in("admin")
    north = fit_logger(admin, "pier-1", "north")
    withdrawal = each(Withdrawal.all)
    (withdrawn, upload) = simulate(() => {
      tasks.all(() => withdrawal.make(admin), () => send_batch(north, "pier-1", [(1, "0.41")]))
    })

    power_loss()
    start([])
    rows = series_seen_by(admin, "pier-1")
    if upload.end is :status(200) { expect rows == [(1, "0.41")] }
    if upload.end is :status(401 | 403) { expect rows == [] }

    // An admin who got no answer can't know whether it was done, and has to do it again.
    later = send_batch(north, "pier-1", [(2, "0.42")]).status()
    if withdrawn.end == :status(withdrawal.admin_status) {
      expect later == withdrawal.refusal
    } else {
      expect later == withdrawal.refusal or later == 200
    }
  })
}
