# Notes

## Open questions about the spec

- **Does "the sequence numbers that were stored" mean by this upload, or by now?** We took it as by
  this upload. So a resent batch is acknowledged with an empty `stored`, and its numbers are listed
  under `duplicates` or `conflicts`. A logger may forget every reading of a batch that got a 200.
- **What is a reading's "value"?** We took it as the width and the time it was taken. A resent
  number that differs in either is a conflict.
- **What if a replacement logger counts from 0 again?** Sequence numbers belong to the gauge, so its
  readings would be conflicts, and wouldn't be kept. It has to count on from the last number, or the
  gauge has to be registered again under a new name.
- **Who may see which bridge?** The spec doesn't say, so every engineer may download every gauge.

## Rules that must always hold

1. Once my batch is acknowledged, its readings survive any restart, crash or power cut.
2. An acknowledgment lists exactly the numbers that were stored.
3. A series has every number that was ever accepted for its gauge, once each and in order, however
   the batches were ordered or repeated.
4. A batch with no new numbers changes nothing.
5. A stored reading is never changed or removed, and nor is its gauge removed. If I resend it with
   another value, I'm told.
6. Only a gauge's own logger can add readings to it. Only an admin can say which logger that is, or
   issue or revoke a key, and that holds from their reply on, even for an upload that has begun.
7. A logger that half-closes its connection still gets its acknowledgment, and an upload that is cut
   off stores nothing.
8. A sheet has every reading that was stored before its download began, or else the download breaks
   off with an error. A cut sheet never passes for a whole one.
9. Once my session has ended, by removal, a logout or a new password, a download that it began gets
   nothing that's read afterward, and breaks off with an error.

## Other rules that a user would notice

- A gauge's or logger's name is 1 to 64 ASCII letters, digits, `-` or `_`, and case matters. A bridge's
  is up to 200 bytes. A gauge can't be renamed.
- A sequence number is 0 to 2^53 - 1, and a series may have gaps.
- A width is in millimeters, may be negative, and has at most six decimal places. Nothing is rounded.
- `taken_at` is an RFC 3339 time, kept to the nanosecond, and sheets show it in UTC. The same instant
  in another offset is the same value. It isn't compared with the server's clock, so a logger whose
  clock is wrong loses no readings, as long as it sends a date that exists.
- A time's digits past the nanosecond are dropped, and a leap second is kept as the second after it.
- One bad reading or unknown field gets the whole batch a 400. An empty batch is acknowledged.
- An acknowledgment's lists are in the batch's order. A number that comes twice in a batch counts as
  resent, and so can be in more than one list.
- A conflict is reported only to the logger. The value that lost isn't kept.
- An upload ignores an `idempotency-key` header.
- A gauge that isn't registered gets the same 403 `not_your_gauge` as another logger's.
- A gauge holds up to 10 million readings. A batch that would take it past that is refused whole, with
  409 `gauge_full`.
- A logger's key can only upload. Issuing one needs the admin's password, unless they logged in during
  the last ten minutes.
- A gauge that's handed to another logger keeps its series, and the old logger is refused from then on.
- Nobody can sign up or reset a password. An admin removes the engineer and adds them again. To get
  another admin, start the server with a new `ADMIN_NAME`. An admin can't be removed.
- Of a batch that arrives during a download, the sheet may have all, some or none.
