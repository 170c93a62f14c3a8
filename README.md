# Tenants Still Waiting

This program shows a property manager which tenants are still waiting for an answer to a repair
request. It reads the office's mail folders on Linux, counts the office hours that each tenant has
waited, and lists the requests by their deadlines.

The folders can be Maildirs, or plain folders with a file for each message. The program never changes
the mail and keeps no database, so you can stop and start it at any time.

## Listing who's waiting
From this folder, build the program and run it on the example's mail:

    stet build -o tmp/waiting
    tmp/waiting list example/mail --config example/office.json

On the evening of 7 January 2027, that printed:

    Thu 07 Jan 2027 20:49 GMT: 3 waiting (1 late), 0 answered, 0 finished

    DUE                     WAITED  URGENT    TENANT                      SUBJECT
    Tue 05 Jan 17:00  LATE   28h00            Ann Lee <ann@home.example>  Dripping tap
    Fri 08 Jan 10:20          0h40  no heat*  Bob Ito <bob@home.example>  Re: Boiler
    Sat 09 Jan 12:00          5h00            Cy Novak <cy@home.example>  Stair light

`DUE` is when the answer is due, and `WAITED` is the office hours so far. `URGENT` shows the word that
brought a deadline forward, as Bob's "no heating" did. Ann has had an automatic reply and has sent a
reminder, but her clock still runs from her first message.

If you run it later, you'll see the same requests with the same deadlines. What changes is the time in
the first line, `WAITED`, and which rows are marked and counted as late. After 2027, `DUE` also shows
the year.

A request leaves the table when you reply to the tenant, or file their latest message by moving it to
the Finished folder. Mail to two or more people, not counting colleagues and contractors, is a notice,
and only answers the messages that its reply headers name.

If a tenant mistypes their address in your web form, `TENANT` shows what they typed, such as
`ann.home.example` or a phone number. A reply to their real address leaves that row, so file the request.

`watch` keeps the list current, on the screen or in a file, until you stop it:

    tmp/waiting watch example/mail --config example/office.json
    tmp/waiting watch example/mail --config example/office.json --out tmp/list.txt

`--all` adds the conversations where it's the tenant's turn. Mail that can't be read gets a warning
at the top of the list, as does an mbox that holds several messages, and `list` then exits with 1.
Both commands exit with 2 if they can't go on.

## The config
To use your own mail, copy [example/office.json](example/office.json), and put in your office's
addresses and hours. The config is read once, at the start, so restart `watch` after you change it.

| Setting | Meaning | Default |
|-|-|-|
| `office` | The office's addresses. `@example.com` is a whole domain. | required |
| `office_hours` | Opening times, for days such as `sat` or `mon-fri` | required |
| `deadline_hours` | The office hours allowed for an answer, from 0.01 to 1000 | required |
| `urgent_words` | Words or phrases, each with fewer hours, which apply until their message is finished. `leak*` matches any ending. | none |
| `emergency_words` | Like `urgent_words`, each with from 0.01 to 1000 hours that run round the clock | none |
| `follow_up_hours` | The office hours allowed between answers, from 0.01 to 1000 | no follow-ups |
| `follow_up_words` | Like `urgent_words`, each with at most `follow_up_hours` | none |
| `holidays` | Dates when the office is closed | none |
| `time_zone` | A name such as `Europe/London` | the machine's |
| `not_tenants` | Addresses or domains that are never listed, such as contractors' | none |
| `inbox`, `sent`, `finished` | Lists of folders inside the mail folder. Their subfolders count too. | `["Inbox"]`, `["Sent"]`, `["Finished"]` |
| `ignored_subfolders` | The names of subfolders to leave out, in place of the usual ones | Drafts, Junk, Outbox, Spam, Trash |

For Maildir++, write `"inbox": ["."], "sent": [".Sent"], "finished": [".Finished"]`. The folder `.`
doesn't include the other folders in it. A subfolder is one such as `Inbox/Flat 4`,
`.Finished.2026`, Thunderbird's `Inbox.sbd/Flat 4` or KMail's `.Inbox.directory/Flat 4`.
[NOTES.md](NOTES.md) has the finer rules.

## Optional: emergencies
Deadlines count office hours, so a smell of gas that's reported after closing on Saturday isn't due
until Monday. To have a word's hours run round the clock, add to the config:

    "emergency_words": {"gas": 0.5, "flood*": 2, "no water": 24}

These are real hours from the start of the wait, through nights, holidays and clock changes. The
example's mail has no emergency. But if Ann reported gas at 12:05 on Saturday, Sunday's list might be:

    Sun 10 Jan 2027 12:00 GMT: 2 waiting (1 late), 0 answered, 0 finished

    DUE                     WAITED  URGENT  TENANT            SUBJECT
    Sat 09 Jan 12:35  LATE    0h00  gas     ann@home.example  Smell of gas
    Mon 11 Jan 09:15         13h45          bob@home.example  Dripping tap

- `WAITED` still shows office hours. `URGENT` shows the shortest emergency word, or the first in the
  config if there's a tie. A word may be in `urgent_words` too.
- An emergency word never gives you more time. If the deadline in office hours comes first, it stays:
  "A leak, and no water" on Monday at 09:00 is due at 14:00, as any leak is, and shows `no water`.
- The word applies until its message is finished, so a tenant who writes again after your answer has
  an emergency again. Follow-ups ignore these words, and count only office hours.

## Optional: following up on repairs
"We'll look into it" ends a tenant's wait, but doesn't mend the tap. To keep a clock on each answered
repair until it's filed, add to the config:

    "follow_up_hours": 21,
    "follow_up_words": {"leak*": 7, "mould": 14}

A tenant may then go 21 office hours without another answer, or 7 if they've mentioned a leak. Both
`list` and `watch` gain a second line, and a table below the waiting one. Nobody in the example's mail
has been answered yet, but with three answered repairs the list might be:

    Thu 07 Jan 2027 23:56 GMT: 0 waiting (0 late), 3 answered, 0 finished
    3 to follow up (2 late)

    FOLLOW UP               SILENT   OPEN  WHY       TENANT                      SUBJECT
    Thu 07 Jan 09:30  LATE   20h30  21h00  mould     Bob Ito <bob@home.example>  Mould in the bathroom
    Thu 07 Jan 11:00  LATE   26h00  27h00            Ann Lee <ann@home.example>  Dripping tap
    Wed 20 Jan 17:00         13h00  14h00  promised  Cy Novak <cy@home.example>  Stair light

`SILENT` is the office hours since your latest answer. `OPEN` counts from the tenant's earliest
unfinished message, so holding replies can't hide a repair's age. For each row that's late:

- **Write to the tenant,** which restarts `SILENT`. Writing only to the plumber doesn't.
- **If there's a date, promise it,** on a line of its own in your reply:

      The electrician is booked for the 20th.
      Next update: 2027-01-20

  The row then says `promised`, and is due at closing time on that day, whatever the words. If you're
  closed then, it's due on the last open day before it. The promise stands until you make another, or
  answer on or after that day. A date that's over 90 days ahead is ignored, and so is a line with
  anything else on it, so look for `promised`.
- **When the repair is done,** file the tenant's latest message as finished, and the row goes.

A tenant who writes again is in both tables. `no valid date` means that none of your answers has a
believable date, so answer again. When you first turn this on, every old answered request that was
never filed gets a row. If `watch` runs out of screen, it cuts the follow-ups before the waiting rows,
and the second line still counts them.

## Known limits
Each of these can make the list wrong, usually with no warning. They're grouped by what you'd see.

### A request is missing
| Limit | What the office can do |
|-|-|
| A colleague's forward isn't a request. | Redirect the tenant's message, or move it to the inbox. |
| Nor is a form's mail from an office address, if its Reply-To is missing, blank or the office's own, or if the office is only in Bcc. | Have the form put the tenant in Reply-To, and the office in To. |
| Mail from `not_tenants`, or marked as an automatic reply, isn't listed. Nor is a tenant's whose Reply-To names a contractor first. | Keep `not_tenants` narrow. Try a request and a follow-up through any portal. |
| `X-Autoreply: no` marks mail as automatic. On a reply, so do a subject that begins "Auto:", an empty `Auto-Submitted` and an empty Return-Path. | Glance at the inbox for mail that has no row. |
| A message that reuses its sender's Message-ID is taken for a copy. | Have forms and portals give each message a new one. |
| Mail isn't read in a folder that isn't watched, such as Junk, `Inbox.old`, `Inbox.Flat 4` or `Inbox/.Flat 4`. | Look through Junk, and list the others in the config. |
| Links aren't followed, and files that are hidden, or named `dovecot.index*` or `dovecot.list.index*`, aren't read. | Keep mail in real folders, under the names that the mail program gave it. |
| A folder called tmp isn't read if one called new or cur is beside it, as in a Maildir. | Don't give your own subfolders that pair of names. |
| In a plain folder, a message is skipped if its first line is blank or begins with `>From `. | End its name with .eml, so that it gets a warning. |
| A deleted MH copy, such as `Finished/,1`, still files a message that's back in the inbox. | Purge deleted mail. |
| Filing a message finishes that tenant's earlier ones in the conversation, even if it's an autoresponder's that was taken for theirs. | File it only when they're all dealt with. |

The reverse can happen too. The office's own mail becomes a request, and answers nobody, if it has a
colleague in Cc and a Reply-To that isn't an address, such as `Pat`. Correct or remove that Reply-To.

### It looks answered
| Limit | What the office can do |
|-|-|
| An office autoresponder with no known mark counts as a person. | Have it add `Auto-Submitted: auto-replied`. |
| An emoji reaction counts as an answer. | Don't react to a tenant's mail. |
| So does a draft that isn't recognized, such as an unflagged one in `Inbox/Entwürfe`, or one whose name ends in `!2,D`. | Keep drafts in a folder that isn't watched, or is in `ignored_subfolders`. |
| An answer counts even if it bounced. So does a reply that's sent to the address that a tenant mistyped. | Read the bounces, and reach the tenant another way. |
| An answer covers all of a tenant's earlier mail in the conversation, and in any that got joined to it. That includes an emergency that nobody read. | Read it all before you reply. Start a new message for a new matter. |
| An address in angle brackets in In-Reply-To joins unrelated repairs, so answering or filing one covers the earlier ones. | Check the tenant's other repairs first. |
| A notice that's sent to each tenant separately counts as an answer. | Send it to them all at once, or as a new message and not a reply. |
| If the office's clock is fast, an answer can cover what a tenant writes just after it. | Keep the computers' clocks set. |

### A word is missed or wrongly found
This goes for urgent, emergency and follow-up words. If one is missed, the usual time applies.

| Limit | What the office can do |
|-|-|
| A tenant's reply isn't searched below a quoted header, or on lines that begin with `>`, even if the words are their own. A forward or a portal's message can begin with such a header. | Read each reply to its end. |
| A quote needs `>`, a blockquote, or English header lines that include From and Sent, or From, Date and To. A header on one line, or a bare "On Tuesday, Pat wrote:", starts no quote, so a `Next update:` below it counts as yours, and an urgent word as the tenant's. | Trim such quotes from your reply. |
| Only the listed form of a word matches, and words are missed in languages written without spaces. | List each form, or use `leak*`. Read mail in those languages yourself. |
| In Hindi and Tamil, vowel signs are ignored, so `आग` (fire) also matches `आगे` (front). | Read the mail behind such a row. |
| A picture between two words, with no space, hides both. | Read mail that has pictures yourself. |
| A word is read as two if flowed text wraps inside it, or it has a zero-width space. So "flooded" can be missed, and "gasket" can count as `gas`. | Don't rely on the words alone. |
| A body isn't searched if it's `text/enriched`, opaque S/MIME or a wrapped `message/rfc822`. | Read such mail yourself. |
| A star only works at the end of a phrase, so `smell* of gas` misses "smells of gas". | List each form. |
| Filing only the first message takes its words off an unanswered reminder, whose clock then starts at its own date. | File a repair only when it's done. |

### A clock or a promise misleads
| Limit | What the office can do |
|-|-|
| A download starts the clock if its Received line doesn't name POP or IMAP. A redirect can start it too. | Download often, and redirect at once. |
| Deleted mail doesn't count. If only a reminder is left, the clock starts there. | File requests, and don't delete them. |
| With no Received line, a date that's hours ahead starts the clock that much late. An emergency that follows an undated, unanswered request is never `LATE`. | Treat `no valid date` as late, and answer emergencies at once. |
| Any answer restarts a follow-up's clock, even one that says nothing new. | Watch `OPEN`, and promise a date. |
| A promise in HTML is missed if it has a no-break space beside a space, or its date is in a tag such as `<time>` or `<nobr>`. | Check that the row says `promised`. |
| A promise that's struck out still counts. | Delete the line. |
| A promise outlasts worse news. If the tenant then reports a leak, and you answer with no date, the old date stands. | Promise a new date. |

### The list is slow, stale or too wide
| Limit | What the office can do |
|-|-|
| One huge conversation is slow, as when a portal puts one References ID on all its mail. With nothing filed, 40,000 messages took 6 s, and 200,000 took over 200 s. | Have the portal keep requests apart. |
| A file that isn't mail is read whole. One of 5 GB took 14 s, and as much memory. | Keep other files out of the mail folders. |
| `watch` misses a file that's rewritten with the same size and time. | Restart it after using a tool that does that. |
| An address is never cut short, so one long one can push every subject off the screen. | Widen the window, or use `--out`. |

## What's proved, and what's tested
### In short
A rule that's proved has been checked by the compiler for all possible mail. One that's only tested has
been tried on many examples. If the mail has been read correctly, and sorted into the right
conversations, these are proved:

- A tenant who's waiting has exactly one row for that conversation. The rows go by their deadlines,
  after any with no valid date.
- A reminder, a duplicate or a reply that's known to be automatic never ends a wait, or makes it start
  later.
- If the newest message is a tenant's, has no reply and isn't filed, they're waiting, even if their
  repair was finished before.
- An urgent or emergency word never gives you more time. A waiting emergency is late once its hours
  have passed, even if the office is closed, unless its row says `no valid date`.
- With follow-ups on, an unfinished repair is always in at least one of the two tables.

Most of the limits above come from reading the mail and sorting it into conversations, which are only
tested. So are following files as they're read, flagged and moved, working out when the office is open,
keeping an answered repair unfinished until it's filed, and printing the list.

### In full
The proofs start from mail that has been read, and stop at the rows, before they're printed. They
show that a list is right, and not that the program never stops with an error. Most of the rules are
stated in [src/guarantees](src/guarantees), and `stet prove` checks them. The tests of the whole program
are in [src/scenes](src/scenes) and [test](test), and `stet test --scripts` runs them with the rest.

Filing is proved to finish a tenant's mail. That answered mail stays unfinished until it's filed is
only tested, and the rules below that speak of unfinished mail rely on it.

**Who wrote a message.** Given the sender and the marks that were found in its header, mail that's
marked as a program's is never taken for a person's in the office. What a portal passes on is the
tenant's, with or without reply headers, unless it's marked as an automatic reply. So is mail from an
outside address that's only marked as auto-generated or bulk. A copy that's from `not_tenants`, or
is marked as an automatic reply, is never taken for a tenant's.

**Copies.** Those with one Message-ID and sender make exactly one message, in exactly one
conversation. It has their earliest known arrival, and all their reply headers, recipients, urgent
words and emergency words, and it's filed if any of them is. None of that, nor its author, depends on
the order of the files. Nor does a duplicate change it. That's a copy that says nothing new: it doesn't
file the message, give it an earlier or first date, or add a reply header, recipient, word or promise,
and it has the same kind of author.

**A tenant's wait, within one conversation:**
- Its start is the same whatever order the messages are in, and however many duplicates there are.
- A reminder never ends it, or makes it start later. Unless it's undated or dated before the start,
  it leaves the start as it was.
- The wait isn't changed by a message that's been recognized as automatic, by the office's mail to
  someone else, or by another tenant's mail.
- A notice neither ends nor restarts it, if it names none of the tenant's messages. Whatever its
  date, a notice answers no message that it doesn't name.
- An answer ends it, and so does filing the tenant's latest message, if reply headers or dates put
  that after all their other mail. A notice has to name it all. Filing all their mail always ends it.
- If the newest message is the tenant's, isn't filed and has no reply, they're waiting, whatever was
  finished before. If they weren't waiting already, the wait starts at that message.
- A tenant's reply is never hidden by the mail that it replies to, however wrong that mail's date is.
  Mail that's dated in the future hides only what its reply headers name, until that date comes.

**The list:**
- Each wait has exactly one row, and there are no other rows. They're ranked by deadline.
- A row's clock starts at that wait's first unanswered message. It has no clock only if that's
  undated, or dated over a day ahead.
- Given the times when the office is open, a row counts exactly those. Unless it's an emergency, its
  deadline is when that count reaches the time allowed.
- The time allowed is the shortest of the usual one and those of the urgent words that were found in
  the tenant's unfinished mail, so an urgent word never makes a request due later. A shorter time
  comes with the word that set it, unless the row shows an emergency word.
- If the newest dated message in all the folders is a tenant's, isn't filed and has no reply, they're
  listed, however the mail is joined into conversations.
- No row is for a message that has a filed copy, or that no tenant wrote.

**Emergencies,** given the words that were found in the tenant's unfinished mail:
- A waiting emergency that has a clock has a row that's late once its hours have passed, whatever the
  office's hours are.
- It's due that long after its wait began, or at its deadline in office hours if that's earlier. So
  with the same start, one more word of either kind never makes a request due later.
- Its row has the shortest emergency word, and the first of those that tie, even with no clock. That
  the words keep the config's order is only tested.
- A request with no emergency word has the same row with the setting as without it.

**Follow-ups,** given the words and promised dates that were read:
- A tenant has exactly one in each conversation where their unfinished mail has an answer, and there
  are no others. While they have unfinished mail, they're waiting, or have a follow-up, or both.
- Those with no clock go first, and the rest by due time.
- Turning them on changes neither the waiting rows, nor the answered ones, nor the finished count.
- The clock starts at the latest answer with a believable date, and there's none only if no answer
  has one. The repair's age counts from the earliest unfinished message.
- Unless a promise stands, it's due after the shortest of the usual time and those of the follow-up
  words in the tenant's unfinished mail.
- The only promise that can stand is the latest that an answer made for at most 90 days ahead, with
  the earliest date of those made together. It's never due before it was made. Which day it falls on,
  and whether a later answer has ended it, are only tested.
- Within one conversation, it's never removed or made due later by an unanswered reminder, a message
  that's been recognized as automatic, or the office's mail to someone else. Nor is it by the order of
  the files, or by a duplicate. These compare two lists at one moment, with the same opening times.

The compiler checks that no file is written but the list. That it's outside the mail folder, and isn't
the config, is checked on every save, which needs /proc. Tests put a link in the list's path before
each of the watcher's file operations in turn.

The rest is only tested:
- Reading mail and the config, leaving out quotes, and finding senders, marks, words and promises. So
  is leaving the office and `not_tenants` out of the recipients that make a notice.
- The warnings.
- Which messages belong in one conversation, and working out the opening times from the calendar, back
  to the oldest request. Both are compared with simple models, and so is the whole list, with its
  answered and finished counts and its follow-ups.
- Which rows are marked `LATE`, apart from an emergency whose hours have passed.
- Which subject and name a row shows, the order of rows that are due together, and printing.
- Following files, and telling from their folders and flags which are watched, filed or drafts.
  Generated renames, flags, copies and moves to subfolders have to leave the watcher's list as it
  was. test/watch.py moves real files from several threads, and overflows inotify's queue.

With 200,000 messages and 20,000 open requests, it took 10 s to start, 3 s to show a change, and
320 MB. With 20,000 follow-ups, half of them in one conversation, it took 12 s to start and 6 s to show
a change. A message takes time roughly in proportion to its size. test/headers.py tries headers of up to
5 MB, which took 0.3 s.
