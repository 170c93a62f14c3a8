# Notes

## Open questions about the spec
There are none. Where there's a choice, a missed request costs the office more than a spare row.

## Rules that must always hold
1. Reading, flagging or duplicating a message never resets its clock or creates another request.
2. A tenant's reminder doesn't restart the wait.
3. A tenant stays on the list until a person in the office answers them or files their mail as
   finished. An automatic reply doesn't end the wait.
4. A tenant's new message reopens their conversation, unless it has a mark that makes it automatic.
5. Only office hours count, towards the wait and towards the deadline. An emergency word's deadline
   is the one exception.
6. The request that's due first is listed first, and an urgent word never makes one due later. Nor
   does an emergency word.
7. The mail is never changed, whatever happens to the list's path while `watch` runs. Nor is the
   config.
8. Within a conversation, a notice never ends or restarts the wait of a tenant none of whose messages
   it names.
9. Moving a message between watched folders that have the same role never changes a row.
10. With follow-ups on, an answered repair has exactly one follow-up until it's filed, and the waiting
    table is as it would be without them.
11. Within a conversation, reading, flagging or duplicating mail, an unanswered reminder or an
    automatic reply never removes a follow-up or makes it due later.
12. In rules 1 and 11, a duplicate is a copy that says nothing new. Any other copy corrects the
    message, such as one with an earlier arrival, the only date, the only promise, another recipient
    or an automatic reply's mark. The wait and the follow-up are worked out from that.
13. The draft and trashed flags keep their own meanings, whatever rules 1 and 11 say of flagging. The
    draft flag takes an answer back, so the tenant is waiting again. Trashing the inbox's copy files a
    message that has a trashed copy in a finished folder.
14. A waiting emergency that has a clock is late once its hours have passed, whether or not the office
    has opened.
15. A request with no emergency word has the same row as it would without `emergency_words`.
16. The order of a quoted header's lines never changes a row.
17. A request that's been delivered stays listed until it's answered or filed, even with a mistyped
    address, and in whichever watched inbox subfolder it's kept.

## Other rules
- All mail from outside the office is a request, apart from automatic replies and `not_tenants`.
- A request is one tenant's unanswered mail in one conversation. Only Message-ID, In-Reply-To and
  References join a conversation, and never the subject. So a reminder that's written as a new
  message has its own row, and a request with no Message-ID can only be filed.
- A tenant is known by their Reply-To address, or else by From, whatever its case. Mail isn't
  listed if either is in `not_tenants`.
- A mailing list isn't a tenant, so an answer that goes only to the list ends no wait. Its Reply-To
  is ignored if that address is in List-Post, and To, Cc or List-Id names it too.
- A message is the office's if its From is an office address, whichever watched folder it's in. But
  one with an outside Reply-To is a tenant's request from a web form, if it has the office in To or
  Cc, or that Reply-To address in To. So list the staff's own outside Reply-To addresses in `office`.
- With the office in To or Cc, it's also a form's request if its Reply-To has text but no @. That text,
  trimmed and in lower case, is the tenant's address. The same goes for text that has an @ but no
  address that can be read, such as `<ann@home.example`, unless it names the office.
- An answer has the tenant in To, Cc or Bcc, and doesn't have Maildir's draft flag. It covers the
  tenant's earlier messages in that conversation, unless it's a notice. The replied flag doesn't count
  as an answer, and deleting an answer brings its request back.
- The office's message is a notice if its To, Cc and Bcc, over all its copies, have two or more
  different addresses that are in neither `office` nor `not_tenants`. A notice answers only those of
  its recipients' messages that its reply headers name. So if it names a request and not its
  reminder, the tenant is waiting from the reminder.
- Every message that a tenant writes needs an answer or filing, even "thank you".
- Automatic replies include bounces and read receipts. A tenant's own doesn't reopen anything.
- A reply from an outside address is a tenant's if its only marks are `Auto-Submitted: auto-generated`
  or `Precedence: bulk` or `junk`, so some autoresponders get a row. Those marks make the office's
  own mail automatic.
- An empty Return-Path, or an Auto-Submitted such as `auto-notified`, makes a reply automatic, unless
  a portal passed it on with the tenant in Reply-To. `auto-replied` always does.
- A subject such as "Automatic reply:" marks a message as automatic. One that a tenant might write,
  such as "Out of office:", only marks a reply or the office's mail.
- Copies have the same Message-ID and sender, or with no ID the same From, Date, Subject and body.
  The earliest known arrival counts, and the message is filed if any copy is in a finished folder. It
  has the reply headers, recipients, and urgent, emergency and follow-up words of all its copies,
  their earliest promise, and the subject and name that sort last.
- If any copy looks like a tenant's, the message is. The office's is automatic if any copy is marked
  so, but `Precedence: bulk` or `junk`, which mailing lists add, only counts if it's on every copy.
- Moving a message back from a finished folder brings back its original clock. A copy that's left
  there with the trashed flag doesn't file it, if an inbox has one without. Otherwise trashed mail
  counts until it's removed.
- A message arrives at the time in its latest Received line before any download by POP or IMAP, or
  else at its Date. File times are never used.
- Reply headers outrank dates in deciding which message came first. One that's dated in the future
  answers or finishes only the messages that it names, until that date comes.
- A request has no clock, and is listed first, if an unanswered message in it has no date or one
  before 1981, or if they're all dated over a day ahead.
- A reminder to a request that's dated over a day ahead starts the clock itself.
- Urgent words match whole words, ignoring case and accents, in a tenant's subject and in either
  version of their text, but not in attachments or in what a reply quotes. They apply until that
  message is finished. A phrase matches across punctuation, as in "No. Heating is fine".
- A multipart whose boundary never appears is searched as plain text.
- A reply quotes its lines that begin with >, its HTML blockquotes, and everything from a quoted
  header down.
- A quoted header is a run of lines, ignoring blank ones, that each begin with `From:`, `To:`, `Cc:`,
  `Reply-To:`, `Sent:`, `Date:` or `Subject:`, with those capitals, or starred as in `*From:*`. It needs
  From and Sent, or From, Date and To. `From:`, `Date:`, any one line and then `To:` make one too.
- An urgent reminder's shorter deadline counts from the start of the wait, so it may be late at once.
- Emergency words are found as urgent words are, apply for as long, and count from the start of the
  wait too. Of several, the shortest counts, and then the first in the config.
- An emergency is due when its real hours have passed, or at its deadline in office hours if that's
  earlier. URGENT shows the emergency word either way, and even with no clock.
- A row is late after its due time, and not at that very moment.
- A follow-up's answers are those that answer any of the tenant's unfinished mail in the conversation.
  So filing a request also ends the promises of the answers that came before the tenant wrote again.
- A follow-up's answers are put in order by their arrival alone, whatever their reply headers say. One
  with no date, or dated over a day ahead, starts no clock, and neither makes nor ends a promise.
- Follow-up words are found as urgent words are. A word with all of `follow_up_hours` isn't shown in
  WHY, and a shorter one is, even with no clock. Even an empty `follow_up_words` needs
  `follow_up_hours`.
- A promise is a whole line in either version of an answer's text, and not in its subject, its
  attachments or what it quotes, even if it has no reply headers. A no-break space counts as a
  space. Several spaces inside the line only count as one in HTML.
- A promised date that doesn't exist, or is over 90 days after the answer's earliest arrival, is
  ignored. Of the rest, in one answer or in several that arrived together, the earliest counts.
- The promised day is the last open day on or before that date. The follow-up is due at its last
  closing time, or when the promise was made if that's later. The promise stands until a later answer
  makes another, or arrives on or after that day in the office's time zone.
- A follow-up's earliest message is chosen by date, as a wait's is: one with no date is the oldest,
  and one that's dated ahead is the newest. Rows that are due together go in that order.
- Days that are named twice in `office_hours` get both sets of times, so `"wed": []` doesn't close a
  day that `mon-fri` opens.
- Any tenant's mail in a sent folder gets a warning, unless that file has a Resent-From that's an
  office address. Such a file is still a copy, and answers nothing.
- For any watched folder `X`, the folders in `X.sbd` and `.X.directory` beside it are its subfolders,
  at any depth, and neither has to exist. An ignored subfolder's own subfolders are left out too. A
  folder that the config lists keeps the role that it gives.
- A file that's directly in `X.sbd` or `.X.directory` counts as one in `X`, so a subfolder that's kept
  as an mbox gets its warning. A folder there that's called tmp is a subfolder like any other.
- Links aren't followed, and hidden files aren't read. Nor are those whose names begin `dovecot.index`
  or `dovecot.list.index`, unless they're in new/ or cur/, or end in .eml.
- A folder called tmp is left out only while a folder called new or cur is beside it. Maildir++'s
  `.Repairs.tmp` is an ordinary subfolder.
- A file that isn't a whole message gets a warning if it begins like one, is in new/ or cur/, or ends
  in .eml. Any other is taken for the mail program's own.
- A header is read whole, however long it is, in time roughly in proportion to its size.
- An mbox is read as one message. It gets a warning if its first line begins with `From `, and another
  such line comes after a blank line and directly above a header field.
- A file that has gone still counts until the folders have been quiet for 100 ms.
- If the list doesn't fit on the terminal, its warnings get at most a quarter of the rows.
- `--out` can't be a link to a file that doesn't exist yet, since that may be in the mail folder.
- `watch` rereads the folders each minute. If it can't save the list after the first time, it says
  so, leaves the old one and tries again. That includes a place that it would refuse at the start.
