# Crack gauge reading ingest

This HTTP service takes batches of readings from the loggers on bridges' crack gauges, and gives
engineers each gauge's series as a spreadsheet. It tells them which cracks are widening, and which
gauges are silent. Loggers may half-close their connections, and may send batches again and in any
order.

## Trying it

This example takes a gauge from its first reading to an alarm and a sign-off. Run its commands in order,
in one shell, from the project's folder. They need `curl` and `jq`.

Build the server, start it on an empty data folder, and wait until it answers:

    stet build
    DATA=$(mktemp -d) ADMIN_NAME=admin ADMIN_PASSWORD='a long password' tmp/main >example.log 2>&1 &
    SERVER=$!
    curl -s --retry 5 --retry-connrefused 127.0.0.1:8080/healthz

Log in, register a gauge, and issue its logger a key:

    TOKEN=$(curl -s 127.0.0.1:8080/login \
      --json '{"name": "admin", "password": "a long password"}' | jq -r .token)
    curl 127.0.0.1:8080/gauges -H "Authorization: Bearer $TOKEN" \
      --json '{"name": "pier-1", "bridge": "Mill Lane", "logger": "north"}'
    KEY=$(curl -s 127.0.0.1:8080/loggers/north/key -H "Authorization: Bearer $TOKEN" \
      --json '{"password": "a long password"}' | jq -r .key)

Upload a batch as that logger, and download the series:

    curl 127.0.0.1:8080/gauges/pier-1/readings -H "Authorization: Bearer $KEY" \
      --json '{"readings": [{"seq": 1, "taken_at": "2027-01-07T08:00:00Z", "width_mm": 0.41}]}'
    curl 127.0.0.1:8080/gauges/pier-1/readings.csv -H "Authorization: Bearer $TOKEN"

The upload's acknowledgment is `{"stored":[1],"duplicates":[],"conflicts":[],"rejected":[]}`.

Watch the gauge for 0.2 mm of growth over its reading 1, and for a day without a new reading. Then upload
a wider reading, and ask which gauges are in alarm or silent:

    curl -X PUT 127.0.0.1:8080/gauges/pier-1/watch -H "Authorization: Bearer $TOKEN" \
      --json '{"baseline_seq": 1, "limit_mm": 0.2, "silent_after_s": 86400}'
    curl 127.0.0.1:8080/gauges/pier-1/readings -H "Authorization: Bearer $KEY" \
      --json '{"readings": [{"seq": 3, "taken_at": "2027-01-07T10:00:00Z", "width_mm": 0.65}]}'
    curl '127.0.0.1:8080/statuses?attention=true' -H "Authorization: Bearer $TOKEN"

The last reply shows the alarm. Your `last_stored_at` will be the time of your own upload.

```json
{"statuses": [{
  "name": "pier-1", "bridge": "Mill Lane", "readings": 2, "missing": 1, "spurious": [],
  "latest": {"seq": 3, "taken_at": "2027-01-07T10:00:00Z", "width_mm": 0.65},
  "last_stored_at": "2027-01-07T10:00:04.120Z",
  "watch": {
    "number": 1, "baseline_seq": 1, "limit_mm": 0.2, "silent_after_s": 86400, "growth_mm": 0.24,
    "peak": {"seq": 3, "taken_at": "2027-01-07T10:00:00Z", "width_mm": 0.65},
    "breaches": 1, "signed_off": 0
  },
  "alarm": true, "silent": false, "last_sign_off": null
}], "next": null}
```

After looking at the crack, sign off the watch's number and the count of breaches that you saw:

    curl 127.0.0.1:8080/gauges/pier-1/sign-off -H "Authorization: Bearer $TOKEN" \
      --json '{"watch": 1, "breaches": 1, "note": "Checked on site"}'

If reading 3 came from a knock, mark it as spurious. To have it count again, unmark it:

    curl -X PUT 127.0.0.1:8080/gauges/pier-1/spurious/3 -H "Authorization: Bearer $TOKEN"
    curl -X DELETE 127.0.0.1:8080/gauges/pier-1/spurious/3 -H "Authorization: Bearer $TOKEN"

Finally, stop the server:

    kill $SERVER

## Deploying it, and backing up

The server listens on `HOST` and `PORT` (127.0.0.1:8080), and keeps its data in the folder `DATA` (data).
Its first admin comes from `ADMIN_NAME` and `ADMIN_PASSWORD`. Put a TLS proxy in front, and set
`STET_BEHIND_PROXY=https` and `HOSTS` to its names. The proxy has to tolerate half-closed clients too,
and has to pass on the error that ends a download that's cut off.

To back up, stop the server and copy its data folder. To restore, start it with `DATA` naming the copy.
**Back up before an upgrade,** since an older release may refuse newer data.

## Routes

| Route | Who | What it does |
|-|-|-|
| `POST /gauges/:gauge/readings` | its logger | Merges a batch of up to 5,000 readings and 1 MiB |
| `GET /gauges/:gauge/readings.csv` | engineer, admin | The series. `?from=` and `?through=` narrow it by number |
| `GET /gauges/:gauge/status` | engineer, admin | The gauge's status |
| `GET /statuses` | engineer, admin | 200 statuses, paged like `GET /gauges`. `?bridge=` and `?attention=true` filter them |
| `PUT /gauges/:gauge/watch` | engineer, admin | Sets `{baseline_seq, limit_mm, silent_after_s}`, unless the gauge is in alarm |
| `DELETE /gauges/:gauge/watch` | engineer, admin | Removes the watch, unless the gauge is in alarm |
| `POST /gauges/:gauge/sign-off` | engineer, admin | Signs off `{watch, breaches, note}` |
| `PUT /gauges/:gauge/spurious/:seq` | engineer, admin | Marks a stored reading as spurious, so that the status ignores it |
| `DELETE /gauges/:gauge/spurious/:seq` | engineer, admin | Removes that mark |
| `GET /gauges` | engineer, admin | 200 gauges. Pass its `next` as `?from=` for more |
| `POST /gauges` | admin | Registers `{name, bridge, logger}` |
| `PUT /gauges/:gauge` | admin | Changes `{bridge, logger}` |
| `POST /loggers/:logger/key` | admin | Issues a key, which ends the old one and is shown only once |
| `DELETE /loggers/:logger/key` | admin | Revokes the key |
| `GET /loggers` | admin | The loggers that have keys. `key_last_used_at` may lag, except for an upload that stores a reading |
| `POST /engineers` | admin | Adds `{name, password}` |
| `GET /engineers`, `DELETE /engineers/:id` | admin | Lists engineers, or removes one |
| `GET /admins` | admin | Lists the admins, by name |
| `DELETE /admins/:id` | admin | Removes an admin who was added before the caller |
| `POST /login`, `POST /logout` | engineer, admin | Begins a session with `{name, password}`, or ends it |
| `PUT /password` | engineer, admin | Takes `{password, new_password}`, and returns a new token |
| `GET /healthz` | anyone | Whether it's serving |

NOTES.md has the other limits.

## What a logger is told

An acknowledgment has four lists:

- `stored` has the numbers that were new.
- `duplicates` has those that were already there with the same value.
- `conflicts` has those that were there with another value, which stays. The new one isn't kept.
- `rejected` has the bad readings, which aren't kept, as in `{"index":1,"field":"taken_at"}`. `index`
  counts from 0 in the batch. `field` is the first of `seq`, `taken_at` and `width_mm` that's missing
  or bad, or else the first unknown field. It's null for an entry that isn't an object.

Wherever a value may stand in an upload, a bare `nan`, `inf` or `infinity` is read as `null`, in any mix
of capitals and with or without one `+` or `-`. So a failed sensor costs only its own reading. **Anything
else that isn't JSON in UTF-8 gets 400 for the whole batch,** such as `ovf`, `.5` or one stray byte.

After a 200, the logger should set aside its conflicts and rejected readings for an inspector, without
resending them, and forget the rest. After anything else, it has to keep the batch, which is always
safe to send again. But a 400 or a 413 will only come again, until the logger mends the body or splits
the batch. A replacement logger has to count on from its gauge's last number.

## Statuses, watches and sign-offs

A watch measures a gauge's growth from its baseline. That has to be a stored reading that isn't marked,
or the reply is 409 `no_baseline`. A status, like the one in the example, reads as follows:

- `spurious` has the marked numbers, in rising order. `latest`, `growth_mm`, `peak` and `breaches`
  leave those readings out, but `readings` counts them.
- `missing` counts the numbers that were never stored, between the lowest and highest unmarked readings.
  `latest` is the highest, or null if there's none.
- `last_stored_at` is the server's time when an upload last stored a reading. It's null if none has
  since this service began to record it.
- A reading's growth is its width minus the baseline's, and `growth_mm` is the latest's.
- `breaches` counts the readings numbered after the baseline whose growth is at least the limit,
  whenever they arrived. `peak` is the widest after the baseline, and the lowest-numbered on a tie.
- `alarm` is true while `breaches` exceeds `signed_off`, even if the crack closes again. Meanwhile the
  watch can't be replaced or removed, which is 409 `in_alarm`.
- `silent` is true once a watch's silence has lasted `silent_after_s`. A new watch counts from
  `last_stored_at`, or if that's null, from when it was set. After that, only an upload that stores a
  reading numbered above its baseline restarts the count. A gauge with no watch is never silent or in
  alarm.

**A silent gauge with a recent `last_stored_at`** is only getting readings numbered below its baseline.
They're stored, but are never breaches, so **the crack isn't being watched.** Its logger may be sending
a backlog, or may be a replacement that counts from 0. Look at the sheet, and have the logger count on
from the gauge's last number. Setting the same watch again only puts the silence off.

A sign-off gives the watch's number and the count of breaches that its author saw. The reply is the
status, whose `last_sign_off` has `{by, at, note}`. If another breach came meanwhile, it's still in
alarm. A count that's already signed off changes nothing. It's 409 `stale` if that isn't the current
watch, or the count exceeds `breaches`.

## Marking a spurious reading

Marking and unmarking each return the status, and are safe to repeat. The reading stays in the sheet, and
its logger is told nothing different. Anything but a stored reading's number is 404, and a mark may get
409:

- `is_baseline`, for the current watch's baseline.
- `too_many_marks`, if the gauge already has 100.
- `in_alarm`, for a breach while the gauge is in alarm. Only a sign-off ends an alarm, so **sign off
  first, and then mark.**

Marking a breach takes one from both `breaches` and `signed_off`, and gives the watch its next `number`.
So a sign-off of the old count is `stale`, and can't clear a breach that comes later. Unmarking a breach
raises the alarm again. Marking the peak has the series read again, which takes seconds on a full gauge.

## Taking back a stolen admin's account

1. Restart the server with a new `ADMIN_PASSWORD`, and an `ADMIN_NAME` that no admin or engineer has
   had. Log in with them. If the log warns that no working admin has the name, or the login fails, the
   name was taken and you need another. A working admin's name, even the stolen one, gets no warning,
   but it adds nobody and their password stays as it was.
2. Find the stolen account in `GET /admins`, and send `DELETE /admins/:id`. That ends its sessions and
   downloads, and restarting with its name doesn't bring it back.
3. Gauges, engineers and loggers' keys stay as they are, whoever made them. So check each:
   - `GET /engineers`: remove any that you can't vouch for. A thief can replace an engineer under the
     same name, so have each one confirm that their own password still works.
   - `GET /loggers`: a key whose `key_issued_at` is after the theft may be the thief's. Replace it, or
     revoke it if the logger isn't yours. A logger that isn't listed needs a new key.
   - `GET /gauges`: put right each `logger` and `bridge` with `PUT /gauges/:gauge`.
   - `GET /statuses`: the thief may have marked or unmarked readings, signed off breaches, or changed or
     removed a watch. Put `spurious` right first. Unmarking a breach raises the alarm, and that has to be
     signed off before the watch can be set again. Then setting the watch on its proper terms counts its
     breaches afresh, with none signed off.
4. Have an inspector look at the sheets of the gauges that the thief could upload to. Readings and
   gauges can't be removed, so register a gauge again under a new name if its series is spoiled.

## What's proved, and what's tested

**Proved,** taking the store library's word for how its tables behave and who a change is made for. The
rules that begin "No route" are also **checked on every change,** as the server runs.

Uploads:

- An accepted upload gives the gauge in its path the union of its numbers and those of all the batch's
  good readings. A new number gets the first good value that was sent for it, and other gauges are
  left alone.
- A batch with no new numbers changes no readings.
- No batch of over 5,000 entries, good or bad, is accepted. Reading one of 5,000 is only tested.
- The acknowledgment has as `stored` exactly the numbers that the series gained, once each, and as
  `conflicts` exactly those sent with a value that the series doesn't have. A number in `duplicates`
  was sent with the value that the series has. Every good reading's number is listed. An idempotency
  key never gets an earlier acknowledgment replayed.
- `rejected` has exactly the entries that were found to be bad, once each and in order, and the four
  lists together are as long as the batch. Those entries store nothing, use no quota, and make no
  number a duplicate or a conflict. Telling a bad entry from a good one is only tested.
- Once a batch has been read and its key recognized, the service's own code refuses it for just two
  reasons: the caller isn't that gauge's logger, or its new numbers would take the gauge past its
  quota. So a full gauge still acknowledges a resend. The store may refuse too, as on a full disk.
- An upload that stores a reading records its key as used no earlier than that, and leaves other keys'
  records alone. Showing that in `GET /loggers`, and that a new key has none, are only tested.
- A caller who isn't the gauge's logger gets the same refusal whether or not the gauge exists, and
  whatever it holds.

Access and sheets:

- No route changes or removes a stored reading, or removes a gauge.
- No route adds a reading unless its caller has the key that's on record for that gauge's logger.
- No route changes a gauge, or which key is on record for a logger, unless its caller has the admin's
  role. package.stet keeps routes from giving anyone a role.
- A new admin's rank is worked out to be above that of every account that was found. Finding them all,
  telling a new admin from one who's there, and letting only a higher rank remove an admin, are only
  tested.
- Each page that's read for a sheet has only that gauge's stored readings in the range asked for, in
  rising order. It leaves one out only if the page is full and that reading comes later.
- A page is sent only if, after it was read, the server found that its caller was still signed in.

Watches, marks and statuses:

- Every change keeps each watch's `breaches` and `peak` exactly what its baseline and limit give for
  its gauge's unmarked readings. That holds in whatever order uploads and marks come, even while the
  watch is being set.
- Only a stored reading is ever marked, and never the current watch's baseline.
- An upload that stores a breach leaves its gauge in alarm, whatever had been signed off.
- An upload that stores a reading above the baseline restarts the watch's silence. After any other
  upload, the gauge turns silent just when it would have. Where a new watch's silence begins, and that
  marks leave it alone, are only tested.
- No route removes or replaces a watch that's in alarm, or lowers its count of breaches.
- No route lowers a watch's count of breaches without giving it a higher number.
- No route raises `signed_off` without a sign-off on record for that gauge and moment, and none raises
  it past the breaches that were already there.
- A sign-off has to name its gauge's current watch, and clears no more of its breaches than the count
  that was sent.
- A watch that's set gets the number after the last that's on record for its gauge, and begins with
  nothing signed off. That the record outlasts a watch's removal is only tested.
- Marking or unmarking adds or removes just that number. It changes no reading, gauge, key or
  `last_stored_at`, and no other gauge's marks or watch. Repeating either changes nothing.
- Once its turn comes, a new mark is refused for just four reasons: the reading isn't stored, it's the
  baseline, the gauge has 100 marks, or it's a breach during an alarm. An unmark is refused for just
  the first. Which code each refusal gets is only tested. Either can still fail if the store refuses
  it, or after five minutes in the queue that all gauges' marks and watches share.
- A mark leaves as many breaches waiting for a sign-off as there were, so it never ends an alarm.
- An upload that stores nothing changes nothing that a status is made from. One that stores a reading
  sets its own gauge's `last_stored_at`, and leaves other gauges' times and watches alone.
- A status has the stored count of readings, and its watch's stored number, `breaches`, `signed_off`
  and peak's number. `alarm` is true exactly when those breaches exceed `signed_off`. Its `spurious`
  is the stored marks, and its `latest` has the highest unmarked number, or is null if there's none.

**Only tested,** where those proofs stop:

- Acknowledged readings survive kills, shutdowns, power cuts and disk faults, in simulation, and
  SIGKILL and SIGTERM on the built program. A batch is saved whole or not at all, and one that's
  refused with `gauge_full` leaves nothing behind.
- A logger that half-closes gets its acknowledgment, even from a busy server, and an upload that's cut
  off stores nothing. Both hold with a content-length and with chunks.
- Reading a batch's JSON, where one instant may be written in any UTC offset. That includes rounding
  widths, reading a bare `NaN` as `null`, naming a bad entry's field, and refusing only a body that's
  wrong as a whole.
- Writing the acknowledgment as JSON, with its lists of numbers in the batch's order.
- Recognizing a key or an admin, and recording the right key and logger. A key that's revoked or
  replaced, or a gauge that's handed over, stays so after a power cut, and stops an upload that's
  still arriving.
- Asking for the right pages, joining them into a sheet and writing its cells, even while batches
  arrive. A download that a stop cuts off ends in an error that its client can see. A proxy in front
  has to pass that on.
- Only a later admin can remove an admin, also in older data and when removals race. Whoever is removed
  stays out after a restart or a power cut. src/admins.tests compares generated histories with a plain
  list.
- A start warns about `ADMIN_NAME` just when that doesn't end up as a working admin's name.
- Noticing that a session has ended, which stops its downloads and nobody else's.
- The rest of a status: `missing`, `growth_mm`, `silent`, the order of `spurious`, the widths and times
  of `latest` and `peak`, a sign-off's author and note, and writing it as JSON. So are the filters and
  paging, and reading a watch, a sign-off or a mark from a request, and accepting each watch and
  sign-off that's allowed.
- Marking and unmarking leave the watch's terms as they were, and unmarking a breach raises the alarm.
  Marks stay when a gauge's watch, logger or bridge changes.
- Watches, sign-offs and marks survive restarts and faults as readings do.
- A watch, mark or unmark that runs out of time gets 503, and one that gets 503 has changed no status.
  slow/out_of_time.py tries that on the built program.
- Uploads go on while watches are set and readings are marked on a full gauge, and its status is still
  quick. That's in slow/full_gauge.py.
- Who may use each route, and that no other reply tells a logger or a stranger about another gauge.
- The other limits. The tests reach a small quota, and slow/full_gauge.py fills a gauge to the real one and
  downloads it.

src/model.tests also compares the whole server with a plain list, over generated uploads, changes of
keys and loggers, and restarts. src/bad_readings.tests compares generated batches with the same ones
sent without their bad readings. src/watch_model.tests works out each status afresh from its sheet,
over generated uploads, watches, sign-offs, marks and restarts.
