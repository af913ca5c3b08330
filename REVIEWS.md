# Reviews

## 2027-01-07, after spurious marks (63a413b)

One small bug, in a status code. No lost reading, wrong status or missed alarm was found.

### Tried, on the built program

- About 55,000 random uploads, marks, unmarks, watches and sign-offs, eight at a time, with kills in
  the middle. After each round, the status was what its sheet gives without the marked rows.
- The edges of widths, times, limits, sequence numbers and names, odd numbers in a mark's path, odd
  bridges in a filter, and paging through 453 gauges.
- A stranger, a logger's key, repeats under an idempotency key, a half-closed mark, and an engineer who
  was removed while their mark was waiting, which got 401.
- Data from the release before marks, with a watch in alarm. A second server on the same data is
  refused. With its journal cut short by hand, the server starts with what's left, and logs that.
- A gauge of 9.9 million readings, with watches, marks on its peak and up to 800 uploading clients.

### Bugs

1. **A mark or a watch that runs out of time partway gets 500, and not 503.**
   - Input: on a watched gauge of 9.9 million readings, upload 90 breaches of falling widths and sign
     them off. Then send their 90 marks 20 ms apart, widest first, without waiting for replies. Sending
     75 `PUT /gauges/:gauge/watch` that way shows it too.
   - Right answer: 503. NOTES.md says that "one that isn't done within five minutes gets 503", and
     neither request had taken effect.
   - What it did: the request that was running at five minutes got 500 `unsure`, "it may have been
     done, so check before you try again". That was one request in each run. The 11 watches that were
     still waiting got 503.

### For the owner to decide

NOTES.md or README.md allows each of these, but they could hurt a user.

- **Should work on one gauge hold up marks and watches on all the others?** Behind those 90 marks, a
  mark, an unmark and a watch on a gauge of five readings each took 297 s. Alone, such a mark takes
  under 10 ms. Each mark on the large gauge's peak took 5 s. Uploads and statuses stayed quick.
- **May a mark stop all uploads for over 5 s?** On the large gauge, send a mark of a breach that's the
  peak at the same time as its sign-off. In 5 of 7 such marks that succeeded under load, every logger
  waited 5.4 to 5.7 s, against about 0.2 s otherwise. No upload failed, but a logger with a short
  timeout would resend, and slow/full_gauge.py allows only 2 s.
- **Should a knock have to be signed off before it's marked?** This is NOTES.md's first question. With
  a real breach (0.7) and a knock (9) both waiting, marking the knock is 409 `in_alarm`, though the
  alarm would go on without it. To drop the knock from the status, the engineer has to sign off the
  real breach too, which ends the alarm.
- **Should the steps for a stolen account include a sign-off?** If the thief signed off a real breach
  and marked it, then unmarking it raises the alarm. README.md's next step, setting the watch again,
  is then 409 `in_alarm` until someone signs off.
