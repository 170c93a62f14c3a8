# Notes

## Open questions about the spec
- **Which mail is a repair request?** No header says so, and a missed request costs more than a
  spare line. So all mail from outside the office counts, apart from automatic replies and the
  senders that the config calls `not_tenants`.
- **What if only part of a conversation is filed as finished?** Filing a tenant's message finishes
  it and their earlier ones. A later one that's still in the inbox counts as new, and its own
  arrival starts the clock.
- **What about deleted mail?** It no longer counts, and nor does mail that's moved to a folder that
  isn't watched. So deleting a request takes it off the list, deleting it but keeping its reminder
  starts the clock at the reminder, and deleting an answer brings its request back.

## Rules that must always hold
1. Reading, flagging or duplicating a message never resets its clock or creates another request.
2. A tenant's reminder doesn't restart the wait.
3. A tenant stays on the list until a person in the office answers them or files their mail as
   finished. An automatic reply doesn't end the wait.
4. A new tenant message reopens a finished conversation.
5. Only office hours count, towards the wait and towards the deadline.
6. The request that's due first is listed first, and an urgent word never makes one due later.
7. The mail is never changed.
