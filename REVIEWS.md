# Reviews

## 2027-01-07, after spurious marks (63a413b)

One small bug, in a status code. No lost reading, wrong status or missed alarm was found.

### Tried, on the built program

- About 55,000 random uploads, marks, unmarks, watches and sign-offs, eight at a time, with kills in
  the middle. After each round, the status was what its sheet gives without the marked rows.
- The edges of widths, times, limits, sequence numbers and names, odd numbers in a mark's path, odd
  bridges in a filter, and paging through 453 gauges.
- A stranger, a logger's key, repeats under an idempotency key, a half-closed mark, and an engineer who
  was removed while their mark was waiting, which got 401.
- Data from the release before marks, with a watch in alarm. A second server on the same data is
  refused. With its journal cut short by hand, the server starts with what's left, and logs that.
- A gauge of 9.9 million readings, with watches, marks on its peak and up to 800 uploading clients.

### Bugs

1. **A mark or a watch that runs out of time partway gets 500, and not 503.**
   - Input: on a watched gauge of 9.9 million readings, upload 90 breaches of falling widths and sign
     them off. Then send their 90 marks 20 ms apart, widest first, without waiting for replies. Sending
     75 `PUT /gauges/:gauge/watch` that way shows it too.
   - Right answer: 503. NOTES.md says that "one that isn't done within five minutes gets 503", and
     neither request had taken effect.
   - What it did: the request that was running at five minutes got 500 `unsure`, "it may have been
     done, so check before you try again". That was one request in each run. The 11 watches that were
     still waiting got 503.

### For the owner to decide

NOTES.md or README.md allows each of these, but they could hurt a user.

- **Should work on one gauge hold up marks and watches on all the others?** Behind those 90 marks, a
  mark, an unmark and a watch on a gauge of five readings each took 297 s. Alone, such a mark takes
  under 10 ms. Each mark on the large gauge's peak took 5 s. Uploads and statuses stayed quick.
- **May a mark stop all uploads for over 5 s?** On the large gauge, send a mark of a breach that's the
  peak at the same time as its sign-off. In 5 of 7 such marks that succeeded under load, every logger
  waited 5.4 to 5.7 s, against about 0.2 s otherwise. No upload failed, but a logger with a short
  timeout would resend, and slow/full_gauge.py allows only 2 s.
- **Should a knock have to be signed off before it's marked?** This is NOTES.md's first question. With
  a real breach (0.7) and a knock (9) both waiting, marking the knock is 409 `in_alarm`, though the
  alarm would go on without it. To drop the knock from the status, the engineer has to sign off the
  real breach too, which ends the alarm.
- **Should the steps for a stolen account include a sign-off?** If the thief signed off a real breach
  and marked it, then unmarking it raises the alarm. README.md's next step, setting the watch again,
  is then 409 `in_alarm` until someone signs off.

## 2027-01-07, a second look at the same code (066013a)

Two small bugs, both in what an admin is told. No lost reading, wrong sheet or wrong status was found.
The code hasn't changed, so the bug and the questions above are still open.

### Tried, on the built program

- Half-closed uploads that were pipelined, in HTTP/1.0, sent with `Expect: 100-continue`, trickled in
  over minutes, or slow to read their reply. Entries with huge exponents, deep nesting or 100,000 fields.
- Odd names and passwords, 150 racing keys for one logger, racing password changes, logins that race
  with a removal, the ten-minute password rule, and uploads during a flood of wrong keys and passwords.
- 5,000 gauges with 12 million readings in 256 MB. Twelve downloads of 9.9 million readings at once, 48
  shorter ones at once, and downloads as slow as 8 KB/s. Every sheet was whole.
- Forty kills and shutdowns during interleaved, resent batches, and ten more kills during startup. Every
  acknowledged reading was kept, and none was acknowledged as stored twice.
- Data files that were damaged, cut short, missing or linked, and writes that fail for lack of room.
  Each gave an error or the right answer. The first release's data opens with the same sheet, and that
  release refuses today's data.

### Bugs

1. **Every ordinary restart warns that the admin's name gives no working admin.**
   - Input: start with `ADMIN_NAME=admin` and a password, as README.md shows. Stop the server, and start
     it with the same command.
   - Right answer: no warning, as in the first release (4a27421), since `admin` is a working admin.
     README.md's steps for a stolen account say that a warning means "you need another" name.
   - What it did: it logged "WARNING: no working admin has the admin's name. A member has it or once had
     it, so it isn't added again. To add an admin, give a new name". Yet `admin` could log in and
     register gauges. The same happens to a later admin from their second start on, and the line is
     word for word the one for a name that an engineer really has taken.

2. **A key that has just stored a reading is listed as never used, and stays so after a kill.**
   - Input: issue a key, upload one reading with it, and call `GET /loggers` 30 s later. Then kill the
     server, start it again, and call that again.
   - Right answer: `key_last_used_at` is the time of the upload. NOTES.md says that "an upload updates
     its key's `key_last_used_at`", and gives no delay or exception.
   - What it did: both replies had no `key_last_used_at`, even 130 s after the restart, though the
     reading was there. Without a kill, it appeared after 60 s. A clean shutdown kept it.

### For the owner to decide

- **Should a gauge need attention when its new readings are numbered below its baseline?** NOTES.md
  says that a replacement logger has to count on, and that otherwise "its readings are conflicts", which
  would turn the gauge silent. That's so only for numbers that the series has. With readings 1000 to
  1009 at 0.4 mm, and a watch on 1000 with a limit of 0.2, a new logger sent 0 to 5 at 1 to 6 mm. All
  were stored, so the gauge wasn't silent. It had `growth_mm` 0 and no alarm, and `?attention=true` left
  it out. So neither the logger nor an engineer is told that the crack is no longer being watched.
- **Should a width of `NaN` block its whole batch?** A bare `NaN`, `nan` or `inf`, as a logger might print
  for a failed sensor, gets 400 for the batch, and so does one byte that isn't UTF-8. NOTES.md allows
  that, since the body isn't JSON. But the good readings beside it aren't stored, however often they're
  resent, which is the harm that rule 10 is meant to prevent.
- **Should README.md say how to back up the data?** It doesn't mention backups, and loggers forget what's
  acknowledged. With one byte changed in a data file, a gauge's sheet broke off at row 321,000 or so of
  500,000, and an upload of numbers across that series got 500, while its status looked normal. With a
  byte changed near the file's start, the server wouldn't start.
