# Notes

## Open questions about the spec
- **Which mail is a repair request?** No header says so, and a missed request costs more than a
  spare line. So all mail from outside the office counts, apart from automatic replies and the
  senders that the config calls `not_tenants`. A colleague's forward isn't listed, and nor is a web
  form's mail from an office address with no Reply-To. Listing those would list all internal mail.
- **Is a reply that a program sent a tenant's, or automatic?** Portals and some autoresponders use
  the same marks: `Auto-Submitted: auto-generated`, `Precedence: bulk` or an empty Return-Path. Such
  a reply is a tenant's if its Reply-To is an outside address other than its From, and is otherwise
  automatic. So a portal that puts the tenant in From has its follow-ups ignored, with no warning.
  A setting could count such replies as tenants', at the cost of rows for some out-of-office replies.
- **What about an office autoresponder that leaves no known mark?** It looks like a person, so it ends
  the wait. Replies that are sent within a minute could be ignored instead.
- **Does any later mail to the tenant answer them?** In the same conversation it does, even a second
  notice to the whole building, or an answer that bounced. If some message names two conversations,
  an answer in either covers both. Counting only replies that name the tenant's message would be
  safer, but would leave more rows to be filed by hand.
- **What if only part of a conversation is filed as finished?** Filing a tenant's message finishes
  it and their earlier ones. A later one that's still in the inbox counts as new, and its own
  arrival starts the clock.
- **What if a Message-ID misleads?** It's believed. So a sender who reuses one has their second
  message taken for a copy, and it isn't listed if the first was answered or filed. Different Dates
  could make them two messages, but then a copy whose Date was rewritten would be another request.
- **How far should a wrong clock be worked around?** Reply headers only order a message against
  those that it names. So if the office's clock is fast, its answer also covers what the tenant writes
  before the answer's date, unless that names the answer. A reminder with no date stops the clock
  being shown, and one to a request that's dated over a day ahead starts the clock itself.
- **Should other programs' subfolders be watched?** `Inbox.sbd/Flat 4`, `Inbox.Flat 4`,
  `Inbox/.Flat 4` and `.Inbox.directory/Flat 4` aren't, unless the config lists them. A request
  that's moved to one leaves the list with no warning. Guessing would also take in `Inbox.old`.
- **Should urgent words match inside other words?** They don't, so they're missed in languages that
  are written without spaces. A phrase does match across punctuation, as in "No. Heating is fine".
- **What about deleted mail?** It no longer counts, and nor does mail that's moved to a folder that
  isn't watched. So deleting a request takes it off the list, deleting it but keeping its reminder
  starts the clock at the reminder, and deleting an answer brings its request back.

## Rules that must always hold
1. Reading, flagging or duplicating a message never resets its clock or creates another request.
2. A tenant's reminder doesn't restart the wait.
3. A tenant stays on the list until a person in the office answers them or files their mail as
   finished. An automatic reply doesn't end the wait.
4. A new tenant message reopens a finished conversation.
5. Only office hours count, towards the wait and towards the deadline.
6. The request that's due first is listed first, and an urgent word never makes one due later.
7. The mail is never changed.

## Other rules
- A request is one tenant's unanswered mail in one conversation. Only Message-ID, In-Reply-To and
  References join a conversation, and never the subject. So a reminder that's written as a new
  message has its own row, and a request with no Message-ID can only be filed.
- A tenant is known by their Reply-To address, or else by From, whatever its case. Mail isn't
  listed if either is in `not_tenants`.
- A mailing list isn't a tenant, so an answer that goes only to the list ends no wait. Its Reply-To
  is ignored if that address is in List-Post, and To, Cc or List-Id names it too. Its
  `Precedence: bulk` doesn't make a tenant's reply automatic if there's a List-Id, List-Post or
  Mailing-List field.
- A message is the office's if its From is an office address, whichever watched folder it's in. But
  one with an outside Reply-To is a tenant's request from a web form, if it has the office in To or
  Cc, or that Reply-To address in To. So list the staff's own outside Reply-To addresses in `office`.
- An answer has the tenant in To, Cc or Bcc, and doesn't have Maildir's draft flag. It covers the
  tenant's earlier messages in that conversation. The replied flag doesn't count as an answer.
- Every message that a tenant writes needs an answer or filing, even "thank you".
- Automatic replies include bounces and read receipts. A tenant's own doesn't reopen anything.
- A subject such as "Automatic reply:" marks a message as automatic. One that a tenant might write,
  such as "Out of office:", only marks a reply or the office's mail.
- Copies have the same Message-ID and sender, or with no ID the same From, Date, Subject and body.
  The earliest known arrival counts, and the message is filed if any copy is in a finished folder. It
  has the reply headers, recipients and urgent words of all its copies, and the subject and name
  that sort last.
- If any copy looks like a tenant's, the message is. The office's is automatic if any copy is marked
  so, but `Precedence: bulk` or `junk`, which mailing lists add, only counts if it's on every copy.
- Moving a message back from a finished folder brings back its original clock. A copy that's left
  there with the trashed flag doesn't file it, if an inbox has one without. Otherwise trashed mail
  counts until it's removed.
- A message arrives at the time in its latest Received line before any download by POP or IMAP, or
  else at its Date. File times are never used.
- Reply headers outrank dates in deciding which message came first. One that's dated in the future
  answers or finishes only the messages that it names, until that date comes.
- A request has no clock, and is listed first, if an unanswered message in it has no date or one
  before 1981, or if they're all dated over a day ahead.
- Urgent words match whole words, ignoring case and accents, in a tenant's subject and in either
  version of their text, but not in attachments or in what a reply quotes. They apply until that
  message is finished.
- A reply quotes its lines that begin with >, its HTML blockquotes, and everything below a header
  such as Outlook's.
- An urgent reminder's shorter deadline counts from the start of the wait, so it may be late at once.
- Days that are named twice in `office_hours` get both sets of times, so `"wed": []` doesn't close a
  day that `mon-fri` opens.
- Any tenant's mail in a sent folder gets a warning, even if the office only redirected it.
- Links aren't followed, and hidden files, Dovecot's indexes and tmp/ aren't read.
- A file that isn't a whole message gets a warning if it begins like one, is in new/ or cur/, or ends
  in .eml. Any other is taken for the mail program's own.
- A file that has gone still counts until the folders have been quiet for 100 ms.
- If the list doesn't fit on the terminal, its warnings get at most a quarter of the rows.
- `--out` can't be a link to a file that doesn't exist yet, since that may be in the mail folder.
- `watch` rereads the folders each minute. If it can't save the list after the first time, it says
  so, leaves the old one and tries again.
