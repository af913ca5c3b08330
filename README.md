# Crack gauge reading ingest

This HTTP service takes batches of readings from the loggers on bridges' crack gauges, and gives
engineers each gauge's series as a spreadsheet. It tells them which cracks are widening, and which
gauges are silent. Loggers may half-close their connections, and may send batches again and in any
order.

## Trying it

This example takes a gauge from its first reading to an alarm and a sign-off. Run its commands in order,
in one shell, from the project's folder. They need `curl` and `jq`.

Build the server, start it on an empty data folder, and wait until it answers:

    stet build
    DATA=$(mktemp -d) ADMIN_NAME=admin ADMIN_PASSWORD='a long password' tmp/main >example.log 2>&1 &
    SERVER=$!
    curl -s --retry 5 --retry-connrefused 127.0.0.1:8080/healthz

Log in, register a gauge, and issue its logger a key:

    TOKEN=$(curl -s 127.0.0.1:8080/login \
      --json '{"name": "admin", "password": "a long password"}' | jq -r .token)
    curl 127.0.0.1:8080/gauges -H "Authorization: Bearer $TOKEN" \
      --json '{"name": "pier-1", "bridge": "Mill Lane", "logger": "north"}'
    KEY=$(curl -s 127.0.0.1:8080/loggers/north/key -H "Authorization: Bearer $TOKEN" \
      --json '{"password": "a long password"}' | jq -r .key)

Upload a batch as that logger, and download the series:

    curl 127.0.0.1:8080/gauges/pier-1/readings -H "Authorization: Bearer $KEY" \
      --json '{"readings": [{"seq": 1, "taken_at": "2027-01-07T08:00:00Z", "width_mm": 0.41}]}'
    curl 127.0.0.1:8080/gauges/pier-1/readings.csv -H "Authorization: Bearer $TOKEN"

The upload's acknowledgment is `{"stored":[1],"duplicates":[],"conflicts":[],"rejected":[]}`.

Watch the gauge for 0.2 mm of growth over its reading 1, and for a day without a new reading. Then upload
a wider reading, and ask which gauges are in alarm or silent:

    curl -X PUT 127.0.0.1:8080/gauges/pier-1/watch -H "Authorization: Bearer $TOKEN" \
      --json '{"baseline_seq": 1, "limit_mm": 0.2, "silent_after_s": 86400}'
    curl 127.0.0.1:8080/gauges/pier-1/readings -H "Authorization: Bearer $KEY" \
      --json '{"readings": [{"seq": 3, "taken_at": "2027-01-07T10:00:00Z", "width_mm": 0.65}]}'
    curl '127.0.0.1:8080/statuses?attention=true' -H "Authorization: Bearer $TOKEN"

The last reply shows the alarm. Your `last_stored_at` will be the time of your own upload.

```json
{"statuses": [{
  "name": "pier-1", "bridge": "Mill Lane", "readings": 2, "missing": 1, "spurious": [],
  "latest": {"seq": 3, "taken_at": "2027-01-07T10:00:00Z", "width_mm": 0.65},
  "last_stored_at": "2027-01-07T10:00:04.120Z",
  "watch": {
    "number": 1, "baseline_seq": 1, "limit_mm": 0.2, "silent_after_s": 86400, "growth_mm": 0.24,
    "peak": {"seq": 3, "taken_at": "2027-01-07T10:00:00Z", "width_mm": 0.65},
    "breaches": 1, "signed_off": 0
  },
  "alarm": true, "silent": false, "last_sign_off": null
}], "next": null}
```

After looking at the crack, sign off the watch's number and the count of breaches that you saw:

    curl 127.0.0.1:8080/gauges/pier-1/sign-off -H "Authorization: Bearer $TOKEN" \
      --json '{"watch": 1, "breaches": 1, "note": "Checked on site"}'

If reading 3 came from a knock, mark it as spurious. To have it count again, unmark it:

    curl -X PUT 127.0.0.1:8080/gauges/pier-1/spurious/3 -H "Authorization: Bearer $TOKEN"
    curl -X DELETE 127.0.0.1:8080/gauges/pier-1/spurious/3 -H "Authorization: Bearer $TOKEN"

Finally, stop the server:

    kill $SERVER

## Deploying it, and backing up

The server listens on `HOST` and `PORT` (127.0.0.1:8080), and keeps its data in the folder `DATA` (data).
Its first admin comes from `ADMIN_NAME` and `ADMIN_PASSWORD`. Put a TLS proxy in front, and set
`STET_BEHIND_PROXY=https` and `HOSTS` to its names. The proxy has to tolerate half-closed clients too,
and has to pass on the error that ends a download that's cut off.

To back up, stop the server and copy its data folder. To restore, start it with `DATA` naming the copy.
**Back up before an upgrade,** since an older release may refuse newer data.

## Routes

| Route | Who | What it does |
|-|-|-|
| `POST /gauges/:gauge/readings` | its logger | Merges a batch of up to 5,000 readings and 1 MiB |
| `GET /gauges/:gauge/readings.csv` | engineer, admin | The series. `?from=` and `?through=` narrow it by number |
| `GET /gauges/:gauge/status` | engineer, admin | The gauge's status |
| `GET /statuses` | engineer, admin | 200 statuses, paged like `GET /gauges`. `?bridge=` and `?attention=true` filter them |
| `PUT /gauges/:gauge/watch` | engineer, admin | Sets `{baseline_seq, limit_mm, silent_after_s}`, unless the gauge is in alarm |
| `DELETE /gauges/:gauge/watch` | engineer, admin | Removes the watch, unless the gauge is in alarm |
| `POST /gauges/:gauge/sign-off` | engineer, admin | Signs off `{watch, breaches, note}` |
| `PUT /gauges/:gauge/spurious/:seq` | engineer, admin | Marks a stored reading as spurious, so that the status ignores it |
| `DELETE /gauges/:gauge/spurious/:seq` | engineer, admin | Removes that mark |
| `GET /gauges` | engineer, admin | 200 gauges. Pass its `next` as `?from=` for more |
| `POST /gauges` | admin | Registers `{name, bridge, logger}` |
| `PUT /gauges/:gauge` | admin | Changes `{bridge, logger}` |
| `POST /loggers/:logger/key` | admin | Issues a key, which ends the old one and is shown only once |
| `DELETE /loggers/:logger/key` | admin | Revokes the key |
| `GET /loggers` | admin | The loggers that have keys. `key_last_used_at` may lag, except for an upload that stores a reading |
| `POST /engineers` | admin | Adds `{name, password}` |
| `GET /engineers`, `DELETE /engineers/:id` | admin | Lists engineers, or removes one |
| `GET /admins` | admin | Lists the admins, by name |
| `DELETE /admins/:id` | admin | Removes an admin who was added before the caller |
| `POST /login`, `POST /logout` | engineer, admin | Begins a session with `{name, password}`, or ends it |
| `PUT /password` | engineer, admin | Takes `{password, new_password}`, and returns a new token |
| `GET /healthz` | anyone | Whether it's serving |

NOTES.md has the other limits.

## What a logger is told

An acknowledgment has four lists:

- `stored` has the numbers that were new.
- `duplicates` has those that were already there with the same value.
- `conflicts` has those that were there with another value, which stays. The new one isn't kept.
- `rejected` has the bad readings, which aren't kept, as in `{"index":1,"field":"taken_at"}`. `index`
  counts from 0 in the batch. `field` is the first of `seq`, `taken_at` and `width_mm` that's missing
  or bad, or else the first unknown field. It's null for an entry that isn't an object.

Wherever a value may stand in an upload, a bare `nan`, `inf` or `infinity` is read as `null`, in any mix
of capitals and with or without one `+` or `-`. So a failed sensor costs only its own reading. **Anything
else that isn't JSON in UTF-8 gets 400 for the whole batch,** such as `ovf`, `.5` or one stray byte.

After a 200, the logger should set aside its conflicts and rejected readings for an inspector, without
resending them, and forget the rest. After anything else, it has to keep the batch, which is always
safe to send again. But a 400 or a 413 will only come again, until the logger mends the body or splits
the batch. A replacement logger has to count on from its gauge's last number.

## Statuses, watches and sign-offs

A watch measures a gauge's growth from its baseline. That has to be a stored reading that isn't marked,
or the reply is 409 `no_baseline`. A status, like the one in the example, reads as follows:

- `spurious` has the marked numbers, in rising order. `latest`, `growth_mm`, `peak` and `breaches`
  leave those readings out, but `readings` counts them.
- `missing` counts the numbers that were never stored, between the lowest and highest unmarked readings.
  `latest` is the highest, or null if there's none.
- `last_stored_at` is the server's time when an upload last stored a reading. It's null if none has
  since this service began to record it.
- A reading's growth is its width minus the baseline's, and `growth_mm` is the latest's.
- `breaches` counts the readings numbered after the baseline whose growth is at least the limit,
  whenever they arrived. `peak` is the widest after the baseline, and the lowest-numbered on a tie.
- `alarm` is true while `breaches` exceeds `signed_off`, even if the crack closes again. Meanwhile the
  watch can't be replaced or removed, which is 409 `in_alarm`.
- `silent` is true once a watch's silence has lasted `silent_after_s`. A new watch counts from
  `last_stored_at`, or if that's null, from when it was set. After that, only an upload that stores a
  reading numbered above its baseline restarts the count. A gauge with no watch is never silent or in
  alarm.

**A silent gauge with a recent `last_stored_at`** is only getting readings numbered below its baseline.
They're stored, but are never breaches, so **the crack isn't being watched.** Its logger may be sending
a backlog, or may be a replacement that counts from 0. Look at the sheet, and have the logger count on
from the gauge's last number. Setting the same watch again only puts the silence off.

A sign-off gives the watch's number and the count of breaches that its author saw. The reply is the
status, whose `last_sign_off` has `{by, at, note}`. If another breach came meanwhile, it's still in
alarm. A count that's already signed off changes nothing. It's 409 `stale` if that isn't the current
watch, or the count exceeds `breaches`.

## Marking a spurious reading

Marking and unmarking each return the status, and are safe to repeat. The reading stays in the sheet, and
its logger is told nothing different. Anything but a stored reading's number is 404, and a mark may get
409:

- `is_baseline`, for the current watch's baseline.
- `too_many_marks`, if the gauge already has 100.
- `in_alarm`, for a breach while the gauge is in alarm. Only a sign-off ends an alarm, so **sign off
  first, and then mark.**

Marking a breach takes one from both `breaches` and `signed_off`, and gives the watch its next `number`.
So a sign-off of the old count is `stale`, and can't clear a breach that comes later. Unmarking a breach
raises the alarm again. Marking the peak has the series read again, which takes seconds on a full gauge.

## Taking back a stolen admin's account

1. Restart the server with a new `ADMIN_PASSWORD`, and an `ADMIN_NAME` that no admin or engineer has
   had. Log in with them. If the log warns that no working admin has the name, or the login fails, the
   name was taken and you need another. A working admin's name, even the stolen one, gets no warning,
   but it adds nobody and their password stays as it was.
2. Find the stolen account in `GET /admins`, and send `DELETE /admins/:id`. That ends its sessions and
   downloads, and restarting with its name doesn't bring it back.
3. Gauges, engineers and loggers' keys stay as they are, whoever made them. So check each:
   - `GET /engineers`: remove any that you can't vouch for. A thief can replace an engineer under the
     same name, so have each one confirm that their own password still works.
   - `GET /loggers`: a key whose `key_issued_at` is after the theft may be the thief's. Replace it, or
     revoke it if the logger isn't yours. A logger that isn't listed needs a new key.
   - `GET /gauges`: put right each `logger` and `bridge` with `PUT /gauges/:gauge`.
   - `GET /statuses`: the thief may have marked or unmarked readings, signed off breaches, or changed or
     removed a watch. Put `spurious` right first. Unmarking a breach raises the alarm, and that has to be
     signed off before the watch can be set again. Then setting the watch on its proper terms counts its
     breaches afresh, with none signed off.
4. Have an inspector look at the sheets of the gauges that the thief could upload to. Readings and
   gauges can't be removed, so register a gauge again under a new name if its series is spoiled.

## What's proved, and what's tested

The proofs take the store library's word for how its tables behave and who a change is made for. The
rules that begin "No route" are also checked on every change, as the server runs. Limits that aren't named
here are only tested.

### What's acknowledged is kept

- **Proved:** No route changes or removes a stored reading, or removes a gauge. An accepted upload gives
  its gauge the union of its numbers and those of the batch's good readings, and leaves other gauges
  alone. A new number gets the first good value sent for it. Resent numbers change no readings.
- **Only tested:** Readings, watches, sign-offs and marks survive kills, shutdowns, power cuts and disk
  faults. A batch is saved whole or not at all, and one that's cut off or gets `gauge_full` stores nothing.

### A logger is told the truth

- **Proved:** Each entry is reported once. `stored` has exactly the numbers that the series gained, and
  `conflicts` exactly those sent with a value that it doesn't have. A duplicate was sent with the value
  that it has. `rejected` has exactly the entries that were found to be bad, in order, and those store
  nothing, use no quota and affect no other list. An idempotency key never replays an acknowledgment.
- **Proved:** No batch of over 5,000 entries is accepted. Once a batch is read and its key recognized, it's
  refused only if the caller isn't the gauge's logger, its new numbers would exceed the gauge's quota, or
  the store refuses it, as on a full disk. So a full gauge still acknowledges a resend.
- **Only tested:** A logger that half-closes gets its acknowledgment, even from a busy server. Batches of
  up to 5,000 are read correctly, with their times, rounded widths and bare `NaN`s, and bad entries are
  told from good ones. The acknowledgment is written as JSON, with its numbers in the batch's order.

### A sheet is whole

- **Proved:** Each page that's read has only that gauge's stored readings in the range asked for, in rising
  order. It leaves one out only if the page is full and that reading comes later.
- **Only tested:** The right pages are joined and written as a sheet, even while batches arrive. A download
  that a stop cuts off ends in an error that its client can see.

### A status agrees with its sheet

- **Proved:** A watch's `breaches` and peak are exactly what its baseline and limit give for the unmarked
  readings, in whatever order uploads and marks come, even while it's being set. A status has the stored
  marks and count of readings, and its watch's number, `breaches`, `signed_off` and peak's number. Its
  `latest` has the highest unmarked number, or is null if there's none.
- **Proved:** An upload that stores nothing changes no status. Any other sets its own gauge's
  `last_stored_at`, and leaves other gauges' times and watches alone.
- **Only tested:** The rest of a status is right: `missing`, `growth_mm`, the order of `spurious`, the widths
  and times of `latest` and `peak`, a sign-off's author and note, and its JSON. So are filters and paging.

### No breach goes unseen

- **Proved:** An upload that stores a breach leaves its gauge in alarm, and `alarm` is true exactly when
  `breaches` exceeds `signed_off`. No route removes or replaces a watch that's in alarm, or lowers its
  count. No route lowers any other watch's count without giving it a higher number.
- **Proved:** No route raises `signed_off` without a sign-off on record for that gauge and moment, or past
  the breaches that were already there. A sign-off has to name the current watch, and clears no more than
  its count. A new watch gets the number after the last on record, and has nothing signed off.
- **Only tested:** That record outlasts a watch's removal. Watches, sign-offs and marks are read correctly
  from requests, and each watch and sign-off that's allowed is accepted.

### A silent gauge is noticed

- **Proved:** A new watch's silence starts at `last_stored_at`, or failing that when it's set. An upload
  that stores a reading above the baseline restarts it. After any other upload, the gauge turns silent
  just when it would have.
- **Only tested:** `silent` is worked out correctly from that start, also in older data, and marks leave
  it alone.

### A mark hides only its own reading

- **Proved:** Only a stored reading is ever marked, and never the current baseline. Marking or unmarking
  adds or removes just that number, and repeating it changes nothing. It changes no reading, gauge, key
  or `last_stored_at`, and no other gauge's marks or watch. A mark leaves as many breaches waiting for a
  sign-off as there were, so it never ends an alarm.
- **Proved:** Unless the store refuses it or it runs out of time, a new mark is refused for just the four
  reasons under "Marking a spurious reading", and an unmark only if the reading isn't stored.
- **Only tested:** Each refusal gets the right code. Marks leave the watch's terms alone, and stay when the
  watch, logger or bridge changes. Unmarking a breach raises the alarm. A watch, mark or unmark that runs
  out of time gets 503, and one that gets 503 has changed no status.

### Only the right caller gets in

- **Proved:** No route adds a reading unless its caller has the key on record for that gauge's logger.
  Anyone else gets the same refusal, whether or not the gauge exists and whatever it holds. No route
  changes a gauge, or a logger's key on record, unless its caller has an admin's role, and package.stet
  keeps routes from giving anyone a role.
- **Only tested:** Keys and admins are recognized, the right key and logger are recorded, each route lets in
  the right callers, and no other reply tells a logger or a stranger about another gauge. Revoking or
  replacing a key, or handing a gauge over, outlasts a power cut and stops an upload that's arriving.

### A thief can be found and shut out

- **Proved:** An upload that stores a reading records its key as used no earlier than that, and leaves
  other keys' records alone. A new admin's rank is above that of every account that was found. A page of a
  sheet is sent only if, after it was read, the server found that its caller was still signed in.
- **Only tested:** `GET /loggers` shows that use, and none for a new key. Only a later admin can remove an
  admin, also in older data and in races, and whoever is removed stays out after a power cut. A start
  warns just when `ADMIN_NAME` doesn't end up as a working admin's name. A session's end is noticed, and
  stops its downloads and nobody else's.

## Running the checks

`stet prove --thorough` runs the proofs, and `stet test --thorough --scripts` runs the tests. Most tests
run the whole server in a simulation, and several compare it with a plain model over generated histories.
test/real_sockets.py tries the built program with real half-closes, signals and a backup.

Two scripts take minutes, so they're run by hand. slow/full_gauge.py fills a gauge to its quota and
downloads it. It also checks that uploads go on while that gauge is watched and marked, and that its
status stays quick. slow/out_of_time.py has watches and marks run out of time.
