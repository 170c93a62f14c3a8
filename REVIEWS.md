# Reviews

## 8 January 2027, at 1da4bb4
I ran the built program on odd senders, dates, IDs, charsets and multiparts, on eight styles of quoting,
and on links, pipes, time zones and extreme configs. `watch` agreed with a fresh `list` after each of
220 rounds of random moves, flags, copies and folder renames. 200,000 messages took 4 s, and a thread
of 1,000, a 30 MB text and notices to 3,000 tenants each took under a second. Nothing panicked.

The cases use example/office.json with `"emergency_words": {"gas": 0.5}`, `"follow_up_hours": 21` and
`"follow_up_words": {"leak*": 7}`. Dates are in January 2027, and replies name the earlier mail.

### Bugs
**1. A quote counts as the writer's own words if its English header has the fields in another order.**
A quoted date can then hide a late repair for months. Each reply here is plain text, and has this
below its own words, with no `>`:

    ----- Original Message -----
    From: desk@oakhouse.example
    To: ann@home.example
    Sent: Monday, January 4, 2027 11:00 AM
    Subject: Re: Tap

    (the quoted text)

In the first two cases, Ann wrote "It leaks" on Mon 4 at 10:00.

| The reply | Its quoted text | Right answer | What it did |
|-|-|-|-|
| The office, Mon 4 at 11:00: "We'll look into it." | `Next update: 2027-03-30` | Follow-up on Tue 5 at 11:00, `LATE`, `leak*` | Tue 30 Mar 17:00, `promised`, not late |
| The office, Thu 7 at 11:00: `Next update: 2027-01-20` | Its earlier answer's `Next update: 2027-01-05` | Follow-up on Wed 20 at 17:00 | Thu 7 at 11:00, `LATE` |
| Ann, Thu 7 at 11:00: "Any news?" | "If you smell gas, phone us." | Due on Sat 9 at 12:00, with no word | Thu 7 at 11:30, `LATE`, `gas` |

NOTES.md says that words and promises aren't read in what's quoted, which includes "everything below a
header such as Outlook's". README.md says that a quoted promise counts only if the quote has no `>`,
blockquote or English header. With the `To:` and `Sent:` lines swapped, all three cases are right.

The last two cases also went wrong with the orders From, Subject, Date, To; Subject, Date, From, To;
and Sent, From, To, Subject. So they did with `*From:*` and `*Sent:*`, with the whole header on one
line, and with just "On Tuesday, …, desk@oakhouse.example wrote:".

**2. A picture between two words hides both.** Ann's request on Thu 7 at 10:00 is only `text/html`, and
is `<p>I smell gas<img src=cid:a>Please come</p>`. Any reader sees the whole word "gas", so it should
be due at 10:30, `LATE`, with `gas`, as it is with a space before the picture. It was due on Sat 9 at
11:00, with no word.

### For the owner to decide
These follow README.md or NOTES.md, but could hurt a tenant. I saw each, and none gave a warning.

- **An emergency below a quoted header is missed.** It gets the usual 14 office hours. That happened to
  a tenant's forward of her own misaddressed "smell of gas", which had a References field, to an answer
  written below Outlook's quote, and to a portal's follow-up that began with From, Date and To lines.
  So it did to a reply's own line that began with `>`. README.md's table of limits doesn't mention
  this, and knowing more headers for bug 1 would widen it.
- **An answer covers an emergency that nobody read.** Ann reports a tap, and adds "gas" at 10:02. The
  office's reply to the tap at 10:05 takes her off the waiting table. So does "We are closed" from an
  unmarked autoresponder, an answer that bounces, a notice sent to her alone, or an earlier answer from
  a fast clock. The follow-up then has 21 office hours, and doesn't show `gas`.
- **A promise outlasts worse news.** After a promise for 30 March, the tenant reports a leak, and gets
  an answer with no date promised. The follow-up stays on 30 March.
- **An emergency's clock can start late, or never.** With no Received line, "gas" dated 20 hours ahead
  isn't late until 20½ hours have passed. A dated "gas" that follows an undated, unanswered request is
  listed first, but is never late. A redirected request's clock starts at the redirect.
- **A tenant's mail is dropped as automatic** if it has `X-Autoreply: no`, or is a reply whose subject
  begins "Auto:".
- **In a plain folder, a message is skipped** if its first line is blank or begins with `>From `.
- **`watch` misses a file that's rewritten with the same size and time,** even after its minute's reread.
- **One huge conversation is slow.** With one References ID on all the mail, as a portal might add, and
  nothing filed, 40,000 messages from 2,000 tenants took 6 s. I stopped 200,000 after 200 s.
- **The limits that you've already settled also hide emergencies:** a colleague's forward, a form with
  no Reply-To, a reused Message-ID, an empty Return-Path on a reply, Junk, filing a later message, and
  text without spaces.

### What's called proved
In a scratch copy, these slips left `stet prove` passing, though the tests caught them. So these parts
are only tested.

- Treating answered mail as finished. There are then no follow-ups at all, and an answer cancels a
  message's urgent and emergency words.
- Working out the opening times only from the newest message on, together with marking rows `LATE` a
  day early.
