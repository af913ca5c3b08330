// Uploads from loggers that half-close, stall and resend, to a server that's stopped meanwhile.
import tasks
import server/fakes
import server/scenarios { kill, power_loss, send_sigterm, set_disk_fault, start, wait }
import ./scenes {
  batch_of, fit_gauge, send_batch, series_seen_by, signed_in, with_key, with_server,
}

with scenarios

const two_readings: [(Int, Str)] = [(1, "0.41"), (2, "0.42")]
const both_stored = `{"stored":[1,2],"duplicates":[],"conflicts":[]}`
const both_duplicates = `{"stored":[],"duplicates":[1,2],"conflicts":[]}`

fn request_text(key: Str, body: Str) -> Text {
  head = [
    "POST /gauges/pier-1/readings HTTP/1.1",
    "host: 127.0.0.1",
    "authorization: Bearer {key}",
    "content-type: application/json",
    "content-length: {body.size}",
  ]

  "{head.join("\r\n")}\r\n\r\n{body}"
}

// Sends `text` as a logger does, and returns the acknowledgment if one comes.
fn send_and_half_close(text: Str, read_delay: Duration = 0s) -> Text? {
  (received, _) = fakes.send_request(scenarios.port, text, true, read_delay.ms())
  if not received.starts_with("HTTP/1.1 200") { return none }
  copy try received.cut_text("\r\n\r\n").1
}

test "a logger that half-closes gets its acknowledgment, however slow it or the disk is" {
  with_server(() => {
    key = fit_gauge(signed_in("admin"), "pier-1", "north")
    if each(false, true) { set_disk_fault(:slow(3s)) }
    read_delay = each(0s, 45s)

    // The larger body is over the server's general limit, and so is read after sign-in.
    text = request_text(key, batch_of(two_readings) + " ".repeat(each(0, 200_000)))
    expect send_and_half_close(text, read_delay) == both_stored
    expect send_and_half_close(text, read_delay) == both_duplicates
  })
}

test "an upload that's cut off at any byte stores nothing" {
  with_server(() => {
    admin = signed_in("admin")

    // Without its last byte, this body is still a whole batch.
    text = request_text(fit_gauge(admin, "pier-1", "north"), batch_of(two_readings) + "\n")
    for size in 1..text.size { expect send_and_half_close(text[..size]) is none }
    expect series_seen_by(admin, "pier-1") == []
    expect send_and_half_close(text) == both_stored
  })
}

test "a batch that trickles in over minutes is stored" {
  with_server(() => {
    north = with_key("north", fit_gauge(signed_in("admin"), "pier-1", "north"))
    slow = north.with_slow_body(3m).with_timeout(4m)
    expect send_batch(slow, "pier-1", two_readings).body == both_stored
  })
}

test "a batch that's still arriving when the server stops can be resent" {
  with_server(() => {
    admin = signed_in("admin")
    north = with_key("north", fit_gauge(admin, "pier-1", "north"))
    stop = each(Stop.all)
    (reply, _) = tasks.all(
      () => send_batch(north.with_slow_body(40s), "pier-1", two_readings),
      () => {
        wait(5s)
        stop.run()
      },
    )

    expect reply.end is not :status(200)
    start([])
    expect series_seen_by(admin, "pier-1") == []
    expect send_batch(north, "pier-1", two_readings).body == both_stored
  })
}

test "a shutdown waits to acknowledge a batch that's being saved" {
  with_server(() => {
    text = request_text(fit_gauge(signed_in("admin"), "pier-1", "north"), batch_of(two_readings))
    set_disk_fault(:slow(2s))
    (acknowledgment, _) = tasks.all(
      () => send_and_half_close(text),
      () => {
        wait(1s)
        send_sigterm()
      },
    )

    expect acknowledgment == both_stored
    set_disk_fault(:ok)
    start([])
    expect send_and_half_close(text) == both_duplicates
  })
}

type Stop = sigterm | kill | power_loss

fn Stop.run(self) {
  match self {
    :sigterm => send_sigterm()
    :kill => kill()
    :power_loss => power_loss()
  }
}
