// Uploads from loggers that half-close, stall and resend, to a server that's stopped meanwhile.
import json
import tasks
import server/fakes
import server/scenarios {
  close, kill, power_loss, send_sigterm, set_disk_fault, start, wait, write,
}
import ./series { Merged }
import ./scenes {
  Stop, batch_of, fit_gauge, fit_logger, send_batch, series_seen_by, signed_in, with_server,
}

with scenarios

const two_readings: [(Int, Str)] = [(1, "0.41"), (2, "0.42")]
const both_stored = `{"stored":[1,2],"duplicates":[],"conflicts":[],"rejected":[]}`
const both_duplicates = `{"stored":[],"duplicates":[1,2],"conflicts":[],"rejected":[]}`

// How a request says where its body ends.
type Framing = content_length | chunked | chunked_with_trailer

fn request_text(key: Str, body: Str, framing: Framing = :content_length) -> Text {
  (framing_header, framed_body) = match framing {
    :content_length => ("content-length: {body.size}", "{body}")
    :chunked => ("transfer-encoding: chunked", "{in_chunks(body)}0\r\n\r\n")
    :chunked_with_trailer =>
      ("transfer-encoding: chunked", "{in_chunks(body)}0\r\nx-rssi: 9\r\n\r\n")
  }

  head = [
    "POST /gauges/pier-1/readings HTTP/1.1",
    "host: 127.0.0.1",
    "authorization: Bearer {key}",
    "content-type: application/json",
    framing_header,
  ]

  "{head.join("\r\n")}\r\n\r\n{framed_body}"
}

fn in_chunks(body: Str) -> Text {
  var chunks = ""
  for at in 0..body.size by 50 {
    chunk = body[at..].first_bytes(50)
    chunks.add("{chunk.size.to_radix(16, 1)}\r\n{chunk}\r\n")
  }

  chunks
}

// Sends `text` as a logger does, and returns the acknowledgment if one comes.
fn send_and_half_close(text: Str, read_delay: Duration = 0s) -> Text? {
  (received, _) = fakes.send_request(scenarios.port, text, true, read_delay.ms())
  if not received.starts_with("HTTP/1.1 200") { return none }
  copy try received.cut_text("\r\n\r\n").1
}

test "a logger that half-closes gets its acknowledgment, however slow it or the disk is" {
  with_server(() => {
    key = fit_gauge(signed_in("admin"), "pier-1", "north")
    if each(false, true) { set_disk_fault(:slow(3s)) }
    read_delay = each(0s, 45s)

    // The larger body is over the server's general limit, and so is read after sign-in.
    body = batch_of(two_readings) + " ".repeat(each(0, 200_000))
    text = request_text(key, body, each(Framing.all))
    expect send_and_half_close(text, read_delay) == both_stored
    expect send_and_half_close(text, read_delay) == both_duplicates
  })
}

test "an upload that's cut off at any byte stores nothing" {
  with_server(() => {
    admin = signed_in("admin")

    // Without its last byte, this body is still a whole batch. So are its chunks, without the empty
    // one that ends them.
    body = batch_of(two_readings) + "\n"
    text = request_text(fit_gauge(admin, "pier-1", "north"), body, each(Framing.all))
    for size in 1..text.size { expect send_and_half_close(text[..size]) is none }
    expect series_seen_by(admin, "pier-1") == []
    expect send_and_half_close(text) == both_stored
  })
}

test "an upload whose link drops or goes silent before its last byte stores nothing" {
  with_server(() => {
    admin = signed_in("admin")
    body = batch_of(two_readings) + "\n"
    text = request_text(fit_gauge(admin, "pier-1", "north"), body, each(Framing.all))
    expect write("link", text[..text.size - 1], 1s).map(reply => reply.end) == [:gave_up]
    if each(false, true) {
      close("link")
      wait(1s)
    } else {
      expect write("link", "", 2m).map(reply => reply.end) == [:status(408)]
    }

    expect series_seen_by(admin, "pier-1") == []
    expect send_and_half_close(text) == both_stored
  })
}

test "a batch that trickles in over minutes is stored" {
  with_server(() => {
    north = fit_logger(signed_in("admin"), "pier-1", "north")
    slow = north.with_slow_body(3m).with_timeout(4m)

    // The larger body is read after sign-in, which mustn't count toward the request's time limit.
    body = batch_of(two_readings) + " ".repeat(each(0, 200_000))
    expect slow.post("/gauges/pier-1/readings", body).body == both_stored
  })
}

test "a batch that's still arriving when the server stops can be resent" {
  with_server(() => {
    admin = signed_in("admin")
    north = fit_logger(admin, "pier-1", "north")
    stop = each(Stop.all)
    (reply, _) = tasks.all(
      () => send_batch(north.with_slow_body(40s), "pier-1", two_readings),
      () => {
        wait(5s)
        stop.run()
      },
    )

    expect reply.end is not :status(200)
    start([])
    expect series_seen_by(admin, "pier-1") == []
    expect send_batch(north, "pier-1", two_readings).body == both_stored
  })
}

test "a shutdown waits to acknowledge a batch that's being saved" {
  with_server(() => {
    text = request_text(fit_gauge(signed_in("admin"), "pier-1", "north"), batch_of(two_readings))
    set_disk_fault(:slow(2s))
    (acknowledgment, _) = tasks.all(
      () => send_and_half_close(text),
      () => {
        wait(1s)
        send_sigterm()
      },
    )

    expect acknowledgment == both_stored
    set_disk_fault(:ok)
    start([])
    expect send_and_half_close(text) == both_duplicates
  })
}

// These overlap. The last is a resend of the first, and the second disputes number 2.
const racing_batches: [[(Int, Str)]] = [
  [(1, "0.41"), (2, "0.42")],
  [(3, "0.43"), (2, "0.99")],
  [(1, "0.41"), (2, "0.42")],
]

fn race(key: Str) -> List<Merged?> {
  tasks.map_index(racing_batches.size, i => {
    reply = try send_and_half_close(request_text(key, batch_of(racing_batches[i])))
    json.decode<Merged>(reply) catch e { panic("a 200 has an acknowledgment: {e}") }
  })
}

// Checks each acknowledgment against the series that an engineer sees.
fn expect_truthful(acknowledgments: [Merged?], rows: [(Int, Text)]) {
  for i, batch in racing_batches {
    acknowledgment = acknowledgments[i] else continue
    expect (acknowledgment.stored + acknowledgment.duplicates + acknowledgment.conflicts).sorted()
      == batch.map(((seq, _)) => seq).sorted()
    for (seq, width) in batch {
      kept = rows.first_where(row => row.0 == seq) else panic("acknowledged reading {seq} is lost")
      expect acknowledgment.conflicts.has(seq) == (kept.1 != width)
    }
  }
}

fn all_stored(acknowledgments: [Merged?]) -> List<Int> {
  acknowledgments.flat_map(it => it?.stored else []).sorted()
}

test "when overlapping batches race, each number is reported as stored exactly once" {
  with_server(() => {
    admin = signed_in("admin")
    key = fit_gauge(admin, "pier-1", "north")
    acknowledgments = simulate(only: [], () => race(key))
    expect acknowledgments.all(it => it is not none) and all_stored(acknowledgments) == [1, 2, 3]
    expect_truthful(acknowledgments, series_seen_by(admin, "pier-1"))
  })
}

// This runs many times, with a crash, a power cut, a full disk or a failed sync at each write.
test "whatever fails, acknowledged readings are kept, and resending completes the series" {
  set_time_limit(120s)
  with_server(() => {
    admin = signed_in("admin")
    key = fit_gauge(admin, "pier-1", "north")
    first_tries = simulate(() => race(key))
    survivors = series_seen_by(admin, "pier-1")
    expect_truthful(first_tries, survivors)

    // Each batch was saved whole or not at all.
    numbers = survivors.map(row => row.0)
    expect numbers == [] or numbers == [1, 2] or numbers == [2, 3] or numbers == [1, 2, 3]

    // A resend may be acknowledged without any write, so what it found has to be durable too.
    resends = race(key)
    power_loss()
    start([])
    rows = series_seen_by(admin, "pier-1")
    expect resends.all(it => it is not none) and rows.map(row => row.0) == [1, 2, 3]
    expect all_stored(resends) == [1, 2, 3].filter(seq => not numbers.has(seq))
    expect survivors.all(row => rows.has(row))
    expect_truthful(resends, rows)
  })
}

test "acknowledged readings survive a stop that races with their uploads" {
  with_server(() => {
    admin = signed_in("admin")
    key = fit_gauge(admin, "pier-1", "north")
    stop = each(Stop.all)
    set_disk_fault(:slow(10ms))

    // The loggers connect after 10 ms, so the stop comes before, during or after each sync.
    delay = 3ms * each(0..16)
    (acknowledgments, _) = tasks.all(
      () => race(key),
      () => {
        wait(delay)
        stop.run()
      },
    )

    power_loss()
    start([])
    expect_truthful(acknowledgments, series_seen_by(admin, "pier-1"))
  })
}

test "a batch that a full disk refuses isn't acknowledged, and can be resent" {
  with_server(() => {
    north = fit_logger(signed_in("admin"), "pier-1", "north")
    set_disk_fault(:full)
    expect send_batch(north, "pier-1", two_readings).status() == 507
    set_disk_fault(:ok)
    expect send_batch(north, "pier-1", two_readings).body == both_stored
  })
}

// A busy server skips queued writes whose clients have left, and a half-close looks like leaving.
test "loggers that half-close are all acknowledged when they have to queue" {
  with_server(() => {
    key = fit_gauge(signed_in("admin"), "pier-1", "north")
    set_disk_fault(:slow(2s))
    acknowledgments = tasks.map_index(800, seq => {
      framing = Framing.all[seq % Framing.all.size]
      send_and_half_close(request_text(key, batch_of([(seq, "0.41")]), framing))
    })

    expect acknowledgments.count(it => it is none) == 0
  })
}
