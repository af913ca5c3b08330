# Notes

## Open questions about the spec

None.

## Rules that must always hold

1. Once my batch, watch, sign-off or mark is acknowledged, it survives any restart, crash or power cut.
2. Every reading of an acknowledged batch is reported exactly once, as stored, duplicate, conflict or
   rejected, and `stored` lists exactly the numbers that were stored by that upload.
3. A series has every number that was ever accepted for its gauge, once each and in order, however
   the batches were ordered or repeated.
4. A batch with no new numbers changes nothing.
5. A stored reading is never changed or removed, and nor is its gauge removed. If I resend it with
   another value, I'm told. That goes for a thief's readings too: they stay after the thief is shut
   out, and the real ones with those numbers become conflicts.
6. Only a gauge's own logger can add readings to it. Only an admin can say which logger that is, or
   issue or revoke a key, and that holds from their reply on, even for an upload that has begun.
7. A logger that half-closes its connection still gets its acknowledgment, and an upload that is cut
   off stores nothing.
8. A sheet has every reading that was stored before its download began, or else the download breaks
   off with an error. A cut sheet never passes for a whole one.
9. Once my session has ended, by removal, a logout or a new password, a download that it began gets
   nothing that's read afterward, and breaks off with an error.
10. A bad reading stores nothing, and never affects the others in my batch. They're stored and
    acknowledged exactly as if I had sent the batch without it. That goes for one with a bare `NaN` too.
11. Only an admin who was added later can remove an admin, so the newest can't be shut out by removal.
12. Once a breach is acknowledged to its logger, its gauge is in alarm until someone signs off a count
    that includes it, however late it arrived. A mark never ends an alarm or covers a later breach, and
    a breach that's unmarked counts as a new one, even if it was once signed off.
13. A status agrees with its gauge's sheet. Its latest, growth, peak and breaches are what the sheet
    gives without the marked rows. For a given watch, they and the other counts depend only on the
    stored readings and the marks, never on how uploads and marks were ordered or repeated.
14. Marking and unmarking change no sheet and no acknowledgment.
15. Readings numbered below a watch's baseline never keep its gauge from turning silent. That covers a
    replacement logger that counts from 0 again, whose readings are conflicts where the series has
    those numbers, and are stored as late ones where it doesn't.
16. A watch, mark or unmark that gets 503 has changed no status.

## Other rules that a user would notice

### Gauges and readings

- A gauge's or logger's name is 1 to 64 ASCII letters, digits, `-` or `_`, and case matters. A bridge's
  is up to 200 bytes. A gauge can't be renamed.
- A gauge that's given another logger or bridge keeps its series, its watch and its marks.
- A gauge holds up to 10 million readings. A batch that would take it past that gets 409 `gauge_full`,
  so a full gauge that's watched goes silent.
- A sequence number is 0 to 2^53 - 1, and a series may have gaps. It has no quotes or exponent, and
  may end in `.0` if it has at most 15 digits before that.
- A reading's value is its width and its time. A resent number that differs in either is a conflict.
- A width is in millimeters, and may be negative, or in quotes if it has no exponent. It's rounded to
  six decimal places from its digits as sent, halves away from zero, and the rounded width counts for
  duplicates and conflicts too. It's bad if it's then beyond about 9.2e12, either way.
- `taken_at` is an RFC 3339 time, and sheets show it in UTC. The same instant in another offset is the
  same value. Digits past the nanosecond are dropped, and a leap second is kept as the second after it.
  It isn't compared with the server's clock, so a logger whose clock is wrong loses no readings, as long
  as it sends a date that exists.

### Uploads and sheets

- A rejected reading doesn't use up its number, but counts toward a batch's 5,000. A batch is
  acknowledged even if it's empty, or all of it is rejected.
- A body that repeats a field's name, or isn't an object with just a `readings` list, gets 400. That
  and every other refusal takes the whole batch. Names that are nested over 100 levels deep aren't
  compared, so only their reading is rejected. Half a surrogate pair is read as U+FFFD.
- Where an upload's 400 gives a byte's position, each bare `nan` or infinity before it counts as `null`.
- A number that comes twice in a batch counts as resent, and so can be in more than one list.
- A conflict or a rejected reading is reported only to the logger.
- An upload ignores an `idempotency-key` header.
- An upload to a gauge that isn't registered gets 403 `not_your_gauge`, as one to another logger's does.
- Of a batch that arrives during a download, the sheet may have all, some or none.

### People and keys

- Every engineer sees every bridge.
- Nobody can sign up or reset a password. An admin removes the engineer and adds them again.
- Admins come only from `ADMIN_NAME`, and each name is tried only once. So if an engineer had the name
  then, it gives no admin even after they've gone.
- Admins from before `DELETE /admins/:id` existed can't remove each other, but any later one can
  remove them. That route is 403 for the caller or a later admin, and 404 for anyone who isn't an
  admin. `DELETE /engineers/:id` is 403 for any admin.
- `GET /admins` sorts names by their bytes, so capitals come first.
- A logger's key can only upload. Issuing one needs the admin's password, unless they logged in during
  the last ten minutes.
- Once an upload that stores a reading is acknowledged, its key's `key_last_used_at` is no earlier than
  the `last_stored_at` that it set, whatever restarts. Any other use may show up to two minutes late, or
  be lost in a kill.

### Statuses, watches, sign-offs and marks

- In `GET /statuses`, an empty `?bridge=` and `?attention=false` filter nothing.
- A watch's `baseline_seq` is a sequence number, and its `limit_mm` is read like a width and must then
  be above 0. `silent_after_s` is whole, from 1 to 31,536,000.
- A gauge's watches are numbered from 1, and no number is used twice. A new one may be in alarm or
  silent at once.
- A watch from a release in which any stored reading restarted its silence goes on from the time that
  it counted from then.
- A sign-off's note is 1 to 500 bytes that aren't blank, and its count can't be negative.
- A malformed watch or sign-off is 400 even if its gauge isn't registered, and `in_alarm` comes before
  `no_baseline`.
- `last_sign_off` outlasts its watch and its author's account. Earlier sign-offs aren't kept, and nor is
  who marked a reading, or when.
- A mark is refused for the first of these that applies: 404, `is_baseline`, `too_many_marks` and
  `in_alarm`.
- A number in a mark's path may have a sign or leading zeros, so `04` is reading 4.
- Requests to set a watch, mark or unmark run one at a time, for all gauges together. Uploads may wait
  meanwhile, but don't fail. One that isn't done within five minutes gets 503, whether it was waiting or
  had begun, though then it may have no `Retry-After`. If its result is already being written to the
  disk by then, that's waited for, and it gets its usual reply.
