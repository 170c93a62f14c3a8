# Tenants Still Waiting

Watches a property manager's mail folders on Linux, and lists the tenants who haven't had an answer,
with the office hours that each has waited. It reads Maildirs, or plain folders with a file for each
message. It keeps no database, so it can be stopped and started at any time.

Build it with `stet build -o tmp/waiting`, and try it on the example:

    tmp/waiting list example/mail --config example/office.json

On the evening of 7 January 2027, that printed:

    Thu 07 Jan 2027 20:49 GMT: 3 waiting (1 late), 0 answered, 0 finished

    DUE                     WAITED  URGENT    TENANT                      SUBJECT
    Tue 05 Jan 17:00  LATE   28h00            Ann Lee <ann@home.example>  Dripping tap
    Fri 08 Jan 10:20          0h40  no heat*  Bob Ito <bob@home.example>  Re: Boiler
    Sat 09 Jan 12:00          5h00            Cy Novak <cy@home.example>  Stair light

A request leaves the list when you reply to the tenant, or file their latest message as finished.
`watch` keeps the list current, on the screen or in a file, until you stop it:

    tmp/waiting watch example/mail --config example/office.json
    tmp/waiting watch example/mail --config example/office.json --out tmp/list.txt

`--all` adds the conversations where it's the tenant's turn. Mail that can't be read gets a warning
at the top of the list, and `list` then exits with 1. Both commands exit with 2 if they can't go on.

## The config
It's a JSON file like [example/office.json](example/office.json), and is read once, at the start.

| Setting | Meaning | Default |
|-|-|-|
| `office` | The office's addresses. `@example.com` is a whole domain. | required |
| `office_hours` | Opening times, for days such as `sat` or `mon-fri` | required |
| `deadline_hours` | The office hours allowed for an answer, from 0.01 to 1000 | required |
| `urgent_words` | Words or phrases, each with fewer hours. `leak*` matches any ending. | none |
| `holidays` | Dates when the office is closed | none |
| `time_zone` | A name such as `Europe/London` | the machine's |
| `not_tenants` | Addresses or domains that are never listed, such as contractors' | none |
| `inbox`, `sent`, `finished` | Lists of folders inside the mail folder. Their subfolders count too. | `["Inbox"]`, `["Sent"]`, `["Finished"]` |
| `ignored_subfolders` | The names of subfolders to leave out | Drafts, Junk, Outbox, Spam, Trash |

For Maildir++, write `"inbox": ["."], "sent": [".Sent"], "finished": [".Finished"]`. The folder `.`
doesn't include the other folders in it. [NOTES.md](NOTES.md) has the finer rules.

## What's proved, and what's tested
Once a conversation's messages have been read and joined, these are proved of a tenant's wait:
- It's the same whatever order the messages are in, and however many exact copies there are.
- A reminder never ends it, or makes it start later.
- A message that's been recognized as automatic, or that the office sent to someone else, doesn't
  change it.
- If the newest message is the tenant's, isn't filed and has no reply, they're waiting, whatever was
  finished before.

These are proved too:
- Given the times when the office is open, a wait counts exactly those, and a deadline is when that
  count reaches the time allowed.
- The time allowed is the shortest of the usual one and those of the urgent words that were found.
- The requests that are listed are ranked by deadline.

The compiler checks that no file is written but the list, and `watch` refuses an `--out` inside the
mail folder.

The rest is only tested: reading mail and the config, recognizing automatic replies and urgent words,
merging copies and joining conversations, giving each wait exactly one row, working out opening times
from the calendar, printing, and following files. The rows and the calendar are compared with simple
models. test/watch.py moves real files from several threads, and overflows inotify's queue.

With 200,000 messages and 20,000 open requests, it took 6 s to start, 2 s to show a change, and 270 MB.
