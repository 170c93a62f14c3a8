# Notes

## Open questions about the spec
There are none. Where there's a choice, a missed request costs the office more than a spare row.

## Rules that must always hold
README.md lists the known limits, where the program misreads the mail that these rules speak of.

**Waiting**
1. A request that's been delivered stays listed until a person in the office answers it or files it as
   finished, even with a mistyped address, and in whichever watched inbox subfolder it's kept.
2. Within a conversation, an unanswered reminder or an automatic reply never ends or restarts a wait,
   removes a follow-up or makes one due later.
3. Within a conversation, a notice never ends or restarts the wait of a tenant none of whose messages
   it names.
4. A tenant's new message reopens their conversation, unless it has a mark that makes it automatic.
5. With follow-ups on, an answered repair has exactly one follow-up until it's filed.

**Deadlines**

6. Only office hours count, towards the wait and towards the deadline. The one exception is a waiting
   emergency that has a clock. It's late once its hours have passed, even if the office hasn't opened.
7. The request that's due first is listed first, and no urgent or emergency word makes one due later.
8. The order of a quoted header's lines never changes a row, if each has one of the seven labels that
   are named under "Text and quotes".

**Files**

9. Reading, flagging or duplicating a message, or moving it between watched folders that have the same
   role, never resets its clock, creates another request, removes a follow-up or makes one due later.
   Such a move changes no row at all.
   - A duplicate is a copy that says nothing new. Any other copy corrects the message, such as one with
     an earlier arrival, the only date, the only promise, another recipient or an automatic reply's
     mark. The wait and the follow-up are worked out from that.
   - The draft and trashed flags keep their own meanings. The draft flag takes an answer back, so the
     tenant is waiting again. Trashing the inbox's copy files a message that has a trashed copy in a
     finished folder.
10. The mail and the config are never changed, whatever happens to the list's path while `watch` runs.

## Other rules

### Who wrote a message
- All mail from outside the office is a request, apart from automatic replies and `not_tenants`. So
  even "thank you" needs an answer or filing.
- A tenant is known by their Reply-To address, or else by From, whatever its case. Mail isn't
  listed if either is in `not_tenants`.
- A mailing list isn't a tenant, so an answer that goes only to the list ends no wait. Its Reply-To
  is ignored if that address is in List-Post, and To, Cc or List-Id names it too.
- A message is the office's if its From is an office address, whichever watched folder it's in. But
  one with an outside Reply-To is a tenant's request from a web form, if it has the office in To or
  Cc, or that Reply-To address in To. So list the staff's own outside Reply-To addresses in `office`.
- With the office in To or Cc, it's also a form's request if its Reply-To has text but no @. That text,
  trimmed and in lower case, is the tenant's address. The same goes for text that has an @ but no
  address that can be read, such as `<ann@home.example`, unless it names the office.

### Automatic replies
- These include bounces and read receipts.
- A reply from an outside address is a tenant's if its only marks are `Auto-Submitted: auto-generated`
  or `Precedence: bulk` or `junk`, so some autoresponders get a row. Those marks make the office's
  own mail automatic.
- An empty Return-Path, or an Auto-Submitted such as `auto-notified`, makes a reply automatic, unless
  a portal passed it on with the tenant in Reply-To. `auto-replied` always does.
- A subject such as "Automatic reply:" marks a message as automatic. One that a tenant might write,
  such as "Out of office:", only marks a reply or the office's mail.

### Requests, answers and filing
- A request is one tenant's unanswered mail in one conversation. Only Message-ID, In-Reply-To and
  References join a conversation, and never the subject. So a reminder that's written as a new
  message has its own row, and a request with no Message-ID can only be filed.
- An answer has the tenant in To, Cc or Bcc. The replied flag doesn't count as an answer, and deleting
  an answer brings its request back.
- A notice's recipients are the different addresses in To, Cc and Bcc, over all its copies. It answers
  only their mail. If it names a request and not its reminder, the tenant is waiting from the reminder.
- Moving a message back from a finished folder brings back its original clock. A copy that's left
  there with the trashed flag doesn't file it, if an inbox has one without. Otherwise trashed mail
  counts until it's removed.

### Copies
- Messages with no Message-ID are copies if they have the same From, Date, Subject and body.
- A message has the follow-up words of all its copies, their earliest promise, and the subject and name
  that sort last.
- If any copy looks like a tenant's, the message is. The office's is automatic if any copy is marked
  so, but `Precedence: bulk` or `junk`, which mailing lists add, only counts if it's on every copy.

### Dates and clocks
- A message arrives at the time in its latest Received line, or else at its Date. File times are never
  used. If a Received line names a download's protocol, as `with POP3` or `with IMAP` does, only the
  lines from before it count. A download that names none counts as the arrival.
- Reply headers outrank dates in deciding which message came first.
- A request has no clock, and is listed first, if an unanswered message in it has no date or one
  before 1981, or if they're all dated over a day ahead. So a reminder to a request that's dated over
  a day ahead starts the clock itself.
- An urgent reminder's shorter deadline counts from the start of the wait, so it may be late at once.
- A row is late after its due time, and not at that very moment.
- Days that are named twice in `office_hours` get both sets of times, so `"wed": []` doesn't close a
  day that `mon-fri` opens.

### Text and quotes
- Urgent, emergency and follow-up words are looked for in a tenant's subject and in either version of
  their text, but not in attachments or in what a reply quotes.
- A word is a run of letters and digits, ignoring case, accents and the vowel signs of scripts such as
  Hindi and Tamil. That isn't always the whole word that a reader sees, as README.md's limits show. A
  phrase matches across punctuation, as in "No. Heating is fine".
- A multipart whose boundary never appears is searched as plain text.
- A reply quotes its lines that begin with >, its HTML blockquotes, and everything from a quoted
  header down.
- A quoted header is a run of lines, ignoring blank ones, that each begin with `From:`, `To:`, `Cc:`,
  `Reply-To:`, `Sent:`, `Date:` or `Subject:`, with those capitals, or starred as in `*From:*`. It needs
  From and Sent, or From, Date and To. `From:`, `Date:`, any one line and then `To:` make one too.

### Follow-ups
- A follow-up's answers are those that answer any of the tenant's unfinished mail in the conversation.
  So filing a request also ends the promises of the answers that came before the tenant wrote again.
- They're put in order by their arrival alone, whatever their reply headers say. One with no date, or
  dated over a day ahead, starts no clock, and neither makes nor ends a promise.
- A word with all of `follow_up_hours` isn't shown in WHY, and a shorter one is, even with no clock.
  Even an empty `follow_up_words` needs `follow_up_hours`.
- A follow-up's earliest message is chosen by date, as a wait's is: one with no date is the oldest,
  and one that's dated ahead is the newest. Rows that are due together go in that order.

### Promises
- A promise is read in either version of an answer's text, and not in its subject, its attachments or
  what it quotes, even if it has no reply headers.
- Each gap in the line has to be one space, which may be a no-break one. In HTML, several ordinary
  spaces count as one, but a no-break space beside another space makes two.
- A promised date that doesn't exist, or is over 90 days after the answer's earliest arrival, is
  ignored. Of the rest, in one answer or in several that arrived together, the earliest counts.
- A promise is due at its day's last closing time, or when it was made if that's later. The day on
  which an answer arrives goes by the office's time zone.

### Folders and files
- For any watched folder `X`, the folders in `X.sbd` and `.X.directory` beside it are its subfolders,
  at any depth, and neither has to exist. An ignored subfolder's own subfolders are left out too. A
  folder that the config lists keeps the role that it gives.
- A file that's directly in `X.sbd` or `.X.directory` counts as one in `X`, so a subfolder that's kept
  as an mbox gets its warning. A folder there that's called tmp is a subfolder like any other, and so
  is Maildir++'s `.Repairs.tmp`.
- A file that's named like Dovecot's indexes is still read if it's in new/ or cur/, or ends in .eml.
- A header is read whole, however long it is.

### Warnings
- Any tenant's mail in a sent folder gets a warning, unless that file has a Resent-From that's an
  office address. Such a file is still a copy, and answers nothing.
- A file that isn't a whole message gets a warning if it begins like one, is in new/ or cur/, or ends
  in .eml. Any other is taken for the mail program's own.
- An mbox is read as one message. It gets a warning if its first line begins with `From `, and another
  such line comes after a blank line and directly above a header field.
- If the list doesn't fit on the terminal, its warnings get at most a quarter of the rows.

### Watching and `--out`
- `watch` rereads the folders each minute. A file that has gone still counts until the folders have
  been quiet for 100 ms.
- `--out` can't be a link to a file that doesn't exist yet, since that may be in the mail folder.
- If `watch` can't save the list after the first time, it says so, leaves the old one and tries again.
  That includes a place that it would refuse at the start.
