# Notes

## Open questions about the spec

- **Does "the sequence numbers that were stored" mean by this upload, or by now?** We took it as by
  this upload. So a resent batch is acknowledged with an empty `stored`, and its numbers are listed
  under `duplicates` or `conflicts`. A logger may forget every reading of a batch that got a 200.
- **What is a reading's "value"?** We took it as the width and the time it was taken. A resent
  number that differs in either is a conflict.
- **What if a replacement logger counts from 0 again?** Sequence numbers belong to the gauge, so its
  readings would be conflicts, and wouldn't be kept. It has to count on from the last number, or the
  gauge has to be registered again under a new name.
- **Who may see which bridge?** The spec doesn't say, so every engineer may download every gauge.

## Rules that must always hold

1. Once my batch is acknowledged, its readings survive any restart, crash or power cut.
2. An acknowledgment lists exactly the numbers that were stored.
3. A series has every number that was ever accepted for its gauge, once each and in order, however
   the batches were ordered or repeated.
4. A batch with no new numbers changes nothing.
5. A stored reading is never changed or removed. If I resend it with another value, I'm told.
6. Only a gauge's own logger can add readings to it.
7. A logger that half-closes its connection still gets its acknowledgment, and an upload that is cut
   off stores nothing.
