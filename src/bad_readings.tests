// Batches from a logger whose clock, sensor or number formatting is at fault.
import server/scenarios { Reply, TestClient }
import ./scenes { fit_gauge, series_seen_by, signed_in, with_key, with_server }

with scenarios

fn reading(seq: Int, width: Str, taken_at: Str = "2027-01-07T08:00:00Z") -> Text {
  "\{\"seq\":{seq},\"taken_at\":\"{taken_at}\",\"width_mm\":{width}}"
}

fn send_entries(logger: TestClient, entries: [Text], gauge: Str = "pier-1") -> Reply {
  logger.post("/gauges/{gauge}/readings", "\{\"readings\":[{entries.join(",")}]}")
}

// Returns the body of the 200 that the batch has to get.
fn acknowledgment_of(logger: TestClient, entries: [Text]) -> Text {
  reply = send_entries(logger, entries)
  expect reply.status() == 200
  reply.body
}

test "a bad reading is rejected alone, and a long width is rounded" {
  with_server(() => {
    admin = signed_in("admin")
    north = with_key("north", fit_gauge(admin, "pier-1", "north"))

    bad_date = [reading(1, "0.41"), reading(2, "0.42", "2000-00-00T00:00:00Z"), reading(3, "0.43")]
    expect acknowledgment_of(north, bad_date)
      == `{"stored":[1,3],"duplicates":[],"conflicts":[],"rejected":[{"index":1,"field":"taken_at"}]}`
    expect acknowledgment_of(north, bad_date)
      == `{"stored":[],"duplicates":[1,3],"conflicts":[],"rejected":[{"index":1,"field":"taken_at"}]}`

    // A rejected reading doesn't use up its number.
    expect acknowledgment_of(north, [reading(2, "null"), reading(2, "0.42"), reading(3, "0.5")])
      == `{"stored":[2],"duplicates":[],"conflicts":[3],"rejected":[{"index":0,"field":"width_mm"}]}`

    long_widths = [
      reading(4, "0.30000000000000004"),
      reading(5, "0.4099995"),
      reading(6, "-0.0000005"),
      reading(7, "0.00000049999999999999999"),
      reading(1, "0.41000000238"),
    ]

    expect acknowledgment_of(north, long_widths)
      == `{"stored":[4,5,6,7],"duplicates":[1],"conflicts":[],"rejected":[]}`
    sheet = series_seen_by(admin, "pier-1")
    expect sheet == [
      (1, "0.41"),
      (2, "0.42"),
      (3, "0.43"),
      (4, "0.3"),
      (5, "0.41"),
      (6, "-0.000001"),
      (7, "0"),
    ]

    all_bad: List<Text> = [
      "7",
      `{"seq":-1,"width_mm":null}`,
      `{"temp_c":4,"seq":8,"width_mm":0.4}`,
      reading(9, `0.4,"temp_c":4`),
      reading(10, "1e13"),
    ]

    expect acknowledgment_of(north, all_bad)
      == `{"stored":[],"duplicates":[],"conflicts":[],"rejected":[{"index":0,"field":null},`
        + `{"index":1,"field":"seq"},{"index":2,"field":"taken_at"},{"index":3,"field":"temp_c"},`
        + `{"index":4,"field":"width_mm"}]}`
    expect series_seen_by(admin, "pier-1") == sheet

    // The other refusals take the whole batch.
    good = reading(11, "0.4")
    expect send_entries(north, [good, reading(12, "NaN")]).status() == 400
    expect send_entries(north, List.filled(1, good) + List.filled(5000, "null")).status() == 400
    unregistered = send_entries(north, [good, reading(12, "null")], "pier-9")
    expect unregistered.status() == 403 and unregistered.text_at("error") == "not_your_gauge"
    expect series_seen_by(admin, "pier-1") == sheet
  })
}
