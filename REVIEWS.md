# Reviews

## 8 January 2027, at 1da4bb4
I ran the built program on odd senders, dates, IDs, charsets and multiparts, on eight styles of quoting,
and on links, pipes, time zones and extreme configs. `watch` agreed with a fresh `list` after each of
220 rounds of random moves, flags, copies and folder renames. 200,000 messages took 4 s, and a thread
of 1,000, a 30 MB text and notices to 3,000 tenants each took under a second. Nothing panicked.

The cases use example/office.json with `"emergency_words": {"gas": 0.5}`, `"follow_up_hours": 21` and
`"follow_up_words": {"leak*": 7}`. Dates are in January 2027, and replies name the earlier mail.

### Bugs
**1. A quote counts as the writer's own words if its English header has the fields in another order.**
A quoted date can then hide a late repair for months. Each reply here is plain text, and has this
below its own words, with no `>`:

    ----- Original Message -----
    From: desk@oakhouse.example
    To: ann@home.example
    Sent: Monday, January 4, 2027 11:00 AM
    Subject: Re: Tap

    (the quoted text)

In the first two cases, Ann wrote "It leaks" on Mon 4 at 10:00.

| The reply | Its quoted text | Right answer | What it did |
|-|-|-|-|
| The office, Mon 4 at 11:00: "We'll look into it." | `Next update: 2027-03-30` | Follow-up on Tue 5 at 11:00, `LATE`, `leak*` | Tue 30 Mar 17:00, `promised`, not late |
| The office, Thu 7 at 11:00: `Next update: 2027-01-20` | Its earlier answer's `Next update: 2027-01-05` | Follow-up on Wed 20 at 17:00 | Thu 7 at 11:00, `LATE` |
| Ann, Thu 7 at 11:00: "Any news?" | "If you smell gas, phone us." | Due on Sat 9 at 12:00, with no word | Thu 7 at 11:30, `LATE`, `gas` |

NOTES.md says that words and promises aren't read in what's quoted, which includes "everything below a
header such as Outlook's". README.md says that a quoted promise counts only if the quote has no `>`,
blockquote or English header. With the `To:` and `Sent:` lines swapped, all three cases are right.

The last two cases also went wrong with the orders From, Subject, Date, To; Subject, Date, From, To;
and Sent, From, To, Subject. So they did with `*From:*` and `*Sent:*`, with the whole header on one
line, and with just "On Tuesday, …, desk@oakhouse.example wrote:".

**2. A picture between two words hides both.** Ann's request on Thu 7 at 10:00 is only `text/html`, and
is `<p>I smell gas<img src=cid:a>Please come</p>`. Any reader sees the whole word "gas", so it should
be due at 10:30, `LATE`, with `gas`, as it is with a space before the picture. It was due on Sat 9 at
11:00, with no word.

### For the owner to decide
These follow README.md or NOTES.md, but could hurt a tenant. I saw each, and none gave a warning.

- **An emergency below a quoted header is missed.** It gets the usual 14 office hours. That happened to
  a tenant's forward of her own misaddressed "smell of gas", which had a References field, to an answer
  written below Outlook's quote, and to a portal's follow-up that began with From, Date and To lines.
  So it did to a reply's own line that began with `>`. README.md's table of limits doesn't mention
  this, and knowing more headers for bug 1 would widen it.
- **An answer covers an emergency that nobody read.** Ann reports a tap, and adds "gas" at 10:02. The
  office's reply to the tap at 10:05 takes her off the waiting table. So does "We are closed" from an
  unmarked autoresponder, an answer that bounces, a notice sent to her alone, or an earlier answer from
  a fast clock. The follow-up then has 21 office hours, and doesn't show `gas`.
- **A promise outlasts worse news.** After a promise for 30 March, the tenant reports a leak, and gets
  an answer with no date promised. The follow-up stays on 30 March.
- **An emergency's clock can start late, or never.** With no Received line, "gas" dated 20 hours ahead
  isn't late until 20½ hours have passed. A dated "gas" that follows an undated, unanswered request is
  listed first, but is never late. A redirected request's clock starts at the redirect.
- **A tenant's mail is dropped as automatic** if it has `X-Autoreply: no`, or is a reply whose subject
  begins "Auto:".
- **In a plain folder, a message is skipped** if its first line is blank or begins with `>From `.
- **`watch` misses a file that's rewritten with the same size and time,** even after its minute's reread.
- **One huge conversation is slow.** With one References ID on all the mail, as a portal might add, and
  nothing filed, 40,000 messages from 2,000 tenants took 6 s. I stopped 200,000 after 200 s.
- **The limits that you've already settled also hide emergencies:** a colleague's forward, a form with
  no Reply-To, a reused Message-ID, an empty Return-Path on a reply, Junk, filing a later message, and
  text without spaces.

### What's called proved
In a scratch copy, these slips left `stet prove` passing, though the tests caught them. So these parts
are only tested.

- Treating answered mail as finished. There are then no follow-ups at all, and an answer cancels a
  message's urgent and emergency words.
- Working out the opening times only from the newest message on, together with marking rows `LATE` a
  day early.

## 8 January 2027, second review, at f0c5594
The code is as it was, so I looked elsewhere: reply and delivery headers, words in other scripts, MIME
layouts, promises in HTML, folder names, a stranger's mail, and replacing things under a running
`watch`. It coped with nohup, a suspension, slow and hard-linked deliveries, a replaced inbox, busy
unwatched files and tiny terminals. A mail loop of 20,000 messages took 6 s, and 10,000 subfolders
took 2 s. Nothing panicked. The config and dates are as above, and all the mail was written by hand.

### Bugs
**3. An address in angle brackets in In-Reply-To joins unrelated repairs, and hides an emergency.** Ann
writes "Tap" on Mon 4 and, as a new message, "Boiler" on Tue 5. The office answers each an hour later,
with no References, and this old style of header, which ends with that request's own ID:

    In-Reply-To: Message from Ann Lee <ann@home.example>
     of "Mon, 04 Jan 2027 10:00:00 GMT." <t@x>

On Wed 6 at 10:00 she replies "gas" about the boiler. On Thu 7 the office writes again about the tap
alone. She should be waiting, due on Wed 6 at 10:30, `LATE`, with two follow-ups, as she is when the
header has only the ID. Nobody was waiting, and only the tap had a follow-up.

Likewise, if her "Smell of gas" and her later "Tap" both have `In-Reply-To: <ann@home.example>`, filing
the tap finishes the gas. Without the brackets it doesn't, and a test says that such an address joins
nothing.

**4. A subfolder called tmp is skipped in silence, even where it isn't Maildir's tmp/.** Ann's "gas" on
Thu 7 at 10:00 is in `Inbox/tmp/1.eml`, in plain folders. It should be listed, as it is in `Inbox/temp`:
README.md says that subfolders count, and NOTES.md leaves out only Maildir's tmp/. The list had
`0 waiting` and no warning. So it did for the Maildir++ subfolders `.Repairs.tmp` and
`.Repairs.tmp.Flat 4`, with `.Repairs` in `inbox`.

**5. `watch` overwrites a message if `--out` becomes a link after it starts.** Run
`watch mail --config c.json --out list.txt`, and then `ln -sf mail/Inbox/cur/0 list.txt`. Rule 7 says
that the mail is never changed. Within about a minute, Ann's message had been replaced by the list, and
was lost. README.md says that the check is made at the start, but not that whoever can write in the
list's folder could destroy mail.

**6. One message from a stranger freezes `watch` for two minutes.** It's 328 KB, has
`List-Post: <mailto:l@l>`, and has `l@l` 40,000 times in both Reply-To and Cc, folded into short lines.
Without the List-Post line, it's listed in 0.1 s. With it, a "Smell of gas" that was delivered a second
later took 113 s to appear. At 12,000 times, which is about 100 KB, `list` took 12 s.

**7. A download starts the clock if its Received line doesn't name the protocol.** The office's server
stamps Ann's request on Mon 4 at 10:00. Above that is this line, modelled on fdm's, which I couldn't
run here:

    Received: by pc (fdm 2.2, account "office"); Thu, 07 Jan 2027 16:00:00 +0000

NOTES.md counts from before "any download by POP or IMAP", so she should be due on Wed 6 at 10:00,
`LATE`, with `27h00`, as she is if the line says `with POP3`. She was due on Mon 11 at 14:00, with `1h00`.

**8. A word that's wrapped in flowed text is read as two.** Ann's request on Thu 7 at 10:00 is
`text/plain; format=flowed; delsp=yes`, and `flood*` is an emergency word with 2 hours. The text
`The hall is flo \noded` is shown as "flooded" (RFC 3676), so it should be due at 12:00, `LATE`. It was
due on Sat 9 at 11:00, with no word. And `worn gas \nket` made a false emergency.

**9. In Hindi and Tamil, a word matches other words.** With the emergency word `आग` (fire), Ann writes
"आगे का नल टपक रहा है" (the front tap is dripping). Words match whole, and these languages have spaces,
so it should have no word. It was an emergency, and `LATE`. `पानी` (water) also matched `पान` (betel),
and `தீ` (fire) matched `தேதி` (date).

**10. A promise in HTML is missed if it has a no-break space beside a space.** Ann writes on Mon 4 at
10:00, and the answer at 11:00 is only HTML: `<p>Next update:&nbsp; 2027-01-20</p>`. NOTES.md counts a
no-break space as a space, and several as one in HTML, so the follow-up should be on Wed 20 at 17:00,
`promised`. It was on Thu 7 at 11:00, `LATE`. So it was with one space, and the date in `<time>` or
`<nobr>`.

### For the owner to decide
I saw each of these, and none gave a warning.

- **A form's request vanishes if the tenant mistypes their address,** so that mail from the office's
  form has `Reply-To: ann.home.example`, or a phone number. README.md only mentions having no Reply-To.
  It also vanishes if the office is only in Bcc.
- **A tenant's mail is dropped** if her Reply-To names the plumber before herself, or if it's a reply
  with an empty `Auto-Submitted:`.
- **Filing the first message alone takes the emergency off its reminder.** File "gas", and the
  unanswered "Nobody came" gets 14 office hours from its own date.
- **These count as answers:** an emoji reaction, an unflagged draft in `Inbox/Entwürfe`, and a draft
  whose flags are written `!2,D`.
- **A deleted MH message such as `Finished/,1` still files** the copy that's back in the inbox.
- **An emergency word is missed** in a body that's `text/enriched`, opaque S/MIME or a wrapped
  `message/rfc822`, and with a zero-width space inside it.
- **The config accepts `"smell* of gas"`,** but it doesn't match "smells of gas".
- **A struck-out promise counts:** `<s>Next update: 2027-03-30</s>` put off a late follow-up until then.
- **One long sender's address pushes every subject off the screen.** An 80-character one did so at 100
  columns.
- **A file that isn't mail is read whole.** A 5 GB one in Finished took 14 s and 5 GB of memory.
