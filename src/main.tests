// These tests run the real main on a simulated machine.
import io
import server/scenarios {
  CommandResult, HostProcess, checkpoint, main_host, move_clock, read_file, run_command,
  start_command, wait, write_file,
}
import ./samples { hour, moment }

// Lets the tests in scenes/ run main, which is private.
pub fn run_main() -> u8 { main() }

const office_json = `{"office": ["@oak.example"], "time_zone": "UTC", "deadline_hours": 16, "office_hours": {"mon-fri": ["09:00-17:00"]}, "urgent_words": {"gas": 1}}`

// Runs a scene at noon on Monday, 4 January 2027.
fn with_office(scene: fn()) {
  scenarios.run(main, autostart: false, files: [("office.json", office_json)], () => {
    move_clock(hour(12) - Moment.from_ms(checkpoint().at))
    for folder in ["Inbox", "Sent", "Finished"] {
      for part in ["tmp", "new", "cur"] { write_file("mail/{folder}/{part}/.keep", "") }
    }

    scene()
  })
}

fn letter(from: Str, to: Str, id: Str, time: Str, fields: [Str]) -> Text {
  var text = "From: {from}\nTo: {to}\nMessage-ID: <{id}>\nSubject: {id}\n"
  for field in fields { text.add("{field}\n") }
  "{text}Date: 4 Jan 2027 {time} +0000\n\nHello\n"
}

fn from_ann(id: Str, time: Str, fields: [Str] = []) -> Text {
  letter("ann@home.example", "pat@oak.example", id, time, fields)
}

fn to_ann(id: Str, time: Str, fields: [Str] = []) -> Text {
  letter("pat@oak.example", "ann@home.example", id, time, fields)
}

fn run_list(options: Str = "") -> CommandResult {
  run_command("list mail --config office.json {options}")
}

// Returns the lines below the summary, without the heading or any padding.
fn rows(list_text: Str) -> List<Text> {
  lines = list_text.lines().map(line => line.words().list().join(" "))
  lines[1..].filter(line => line != "" and not line.starts_with("DUE"))
}

const about_tap = "References: <tap>"

test "lists the open requests by deadline" with scenarios {
  with_office(() => {
    write_file("mail/Inbox/cur/1:2,S", from_ann("tap", "08:00"))
    write_file("mail/Inbox/new/2", from_ann("reminder", "11:00", [about_tap]))
    write_file("mail/Sent/cur/3", to_ann("away", "08:01", [
      about_tap,
      "Auto-Submitted: auto-replied",
    ]))
    write_file("mail/Sent/cur/4:2,D", to_ann("draft", "11:30", [about_tap]))
    write_file("mail/Inbox/Flat 4/5.eml", from_ann("gas", "10:30"))
    write_file("mail/Inbox/cur/6:2,RS", from_ann("door", "09:00"))
    write_file("mail/Sent/cur/7", to_ann("answer", "09:30", ["In-Reply-To: <door>"]))
    write_file("mail/Finished/cur/8", from_ann("bell", "09:00"))
    write_file("mail/Inbox/tmp/9", from_ann("undelivered", "09:00"))
    expect run_list("--all") == CommandResult {
      stdout: """
        Mon 04 Jan 2027 12:00 UTC: 2 waiting (1 late), 1 answered, 1 finished

        DUE                     WAITED  URGENT  TENANT            SUBJECT
        Mon 04 Jan 11:30  LATE    1h30  gas     ann@home.example  gas
        Tue 05 Jan 17:00          3h00          ann@home.example  tap

        TENANT'S TURN     SUBJECT
        ann@home.example  door

        """,
    }
  })
}

test "a missing mail folder or a bad config is an error" with scenarios {
  with_office(() => {
    expect run_command("list post --config office.json")
      == CommandResult { exit_code: 2, stderr: "waiting: \"post\": no such file or folder\n" }
    write_file("office.json", office_json.replace("UTC", "Mars"))
    expect run_list()
      == CommandResult { exit_code: 2, stderr: "waiting: in the config: unknown time zone Mars\n" }
  })
}

const example_json: [u8] = embed "../example/office.json"

// Runs a scene in the example's office, at noon on Tuesday, 5 January 2027.
fn with_oak_house(scene: fn()) {
  with_office(() => {
    write_file("office.json", example_json)
    move_clock(24h)
    scene()
  })
}

const ann = "ann@home.example"
const bob = "bob@home.example"
const desk = "desk@oakhouse.example"

fn dripping_tap(fields: [Str] = []) -> Text {
  letter(ann, desk, "tap", "10:00", fields).replace("Subject: tap", "Subject: Dripping tap")
}

// Returns the exit code of `list`, and its warnings and rows.
fn listed() -> (Int, List<Text>) {
  result = run_list()
  (result.exit_code, rows(result.stdout))
}

test "an urgent word counts in a multipart whose boundary never appears" with scenarios {
  with_oak_house(() => {
    request = dripping_tap([`Content-Type: multipart/alternative; boundary="b"`])
    write_file("mail/Inbox/cur/1", request.replace("Hello", "I smell gas"))
    expect listed() == (0, ["Mon 04 Jan 10:30 LATE 9h00 gas ann@home.example Dripping tap"])
  })
}

// Returns the summary's counts, from a list that has no warning.
fn counts() -> Text {
  result = run_list()
  expect result.exit_code == 0
  result.stdout.lines()[0].cut_text(": ").1 else panic("there's no summary")
}

fn move_mail(from: Str, to: Str) {
  main_host().run_function(() => {
    io.Folder.open_to_edit("mail").rename(from, to, durable: false) catch e { panic("{e}") }
  })
}

fn start_watching() -> HostProcess {
  process = start_command("watch mail --config office.json --out list.txt")
  wait(1s)
  process
}

fn saved_rows() -> List<Text> { rows(read_file("list.txt") else panic("there's no list")) }

fn settled_rows() -> List<Text> {
  wait(1s)
  saved_rows()
}

fn write_config(settings: Str) {
  write_file("office.json", example_json.replace(`"office":`, settings + `"office":`))
}

// Returns a message that's dated on a day of January 2027.
fn mail_on(day: Int, time: Str, from: Str, to: Str, id: Str, fields: [Str] = []) -> Text {
  letter(from, to, id, time, fields).replace("Date: 4 Jan", "Date: {day} Jan")
}

fn first_answer() -> Text {
  letter(desk, ann, "first", "11:00", [about_tap]).replace("Hello", "We'll look into it")
}

const about_both = "References: <tap> <first>"

const follow_up_heading = "FOLLOW UP SILENT OPEN WHY TENANT SUBJECT"

// Returns the rows of the follow-ups' table, from a list that has no warning.
fn follow_up_rows() -> List<Text> {
  (exit_code, lines) = listed()
  expect exit_code == 0
  lines[(lines.find(follow_up_heading) else return []) + 1..]
}

fn tap_follow_up(cells: Str) -> List<Text> { ["{cells} ann@home.example Dripping tap"] }

fn write_first_answer(lines: Str) {
  write_file("mail/Sent/cur/first", "{first_answer()}{lines}\n")
}

const for_the_20th = "Next update: 2027-01-20"

const emergency_setting = `"emergency_words": {"gas": 0.5, "flood*": 2, "no water": 24},`

// Runs a scene at noon on Sunday, 10 January 2027, a day after the office closed.
fn with_emergency_words(scene: fn()) {
  with_oak_house(() => {
    write_config(emergency_setting)
    move_clock(120h)
    scene()
  })
}

fn titled(subject: Str, id: Str, text: Str) -> Text {
  text.replace("Subject: {id}", "Subject: {subject}")
}

fn ann_reports(subject: Str, date: Str) {
  request = titled(subject, "tap", letter(ann, desk, "tap", "10:00", []))
  write_file("mail/Inbox/cur/ann", request.replace("4 Jan 2027 10:00", date))
}

fn ann_replies(subject: Str, time: Str, text: Str) {
  reply = titled(subject, "again", mail_on(9, time, ann, desk, "again", [about_both]))
  write_file("mail/Inbox/cur/again", reply.replace("Hello", text))
}

fn bob_reports_a_tap() {
  write_file("mail/Inbox/cur/bob", titled("Dripping tap", "b", mail_on(7, "11:15", bob, desk, "b")))
}

const bobs_row = "Mon 11 Jan 09:15 13h45 bob@home.example Dripping tap"

test "an emergency goes first and turns late while the office is closed" with scenarios {
  with_emergency_words(() => {
    bob_reports_a_tap()
    ann_reports("Smell of gas", "9 Jan 2027 12:05")
    expect run_list() == CommandResult {
      stdout: """
        Sun 10 Jan 2027 12:00 GMT: 2 waiting (1 late), 0 answered, 0 finished

        DUE                     WAITED  URGENT  TENANT            SUBJECT
        Sat 09 Jan 12:35  LATE    0h00  gas     ann@home.example  Smell of gas
        Mon 11 Jan 09:15         13h45          bob@home.example  Dripping tap

        """,
    }

    write_config(each("", `"emergency_words": {},`))
    expect listed() == (0, [bobs_row, "Mon 11 Jan 09:30 0h00 gas {ann} Smell of gas"])
  })
}

test "an emergency's hours run through nights and holidays, and WAITED's don't" with scenarios {
  with_emergency_words(() => {
    (date, cells) = each(
      ("8 Jan 2027 16:00", "Sat 09 Jan 16:00 LATE 3h00"),
      ("9 Jan 2027 15:00", "Sun 10 Jan 15:00 0h00"),
      ("31 Dec 2026 16:00", "Fri 01 Jan 16:00 LATE 40h00"),
    )
    ann_reports("No water", date)
    expect listed() == (0, ["{cells} no water {ann} No water"])
  })
}

test "the shortest emergency word counts, and only as a whole word" with scenarios {
  with_emergency_words(() => {
    (subject, cells) = each(
      ("A leak has flooded the hall, and there's no water", "Fri 08 Jan 18:30 LATE 2h30 flood*"),
      ("Worn gasket", "Tue 12 Jan 14:30 2h30"),
    )
    ann_reports(subject, "8 Jan 2027 16:30")
    expect listed() == (0, ["{cells} {ann} {subject}"])
  })
}

test "a reminder's emergency counts from the start of the wait, unless it's quoted" with scenarios {
  with_emergency_words(() => {
    ann_reports("Dripping tap", "8 Jan 2027 16:00")
    ann_replies("Re: Dripping tap", "20:00", "Now it's flooding")
    expect listed() == (0, ["Fri 08 Jan 18:00 LATE 3h00 flood* {ann} Dripping tap"])
    ann_replies("Re: Dripping tap", "20:00", "> Call us about any flood")
    expect listed() == (0, ["Tue 12 Jan 14:00 3h00 {ann} Dripping tap"])
  })
}

test "an emergency word applies until it's finished, but not to a follow-up" with scenarios {
  with_emergency_words(() => {
    write_config(emergency_setting + `"follow_up_hours": 21,`)
    ann_reports("Smell of gas", "8 Jan 2027 18:00")
    write_file("mail/Sent/cur/first", mail_on(8, "18:10", desk, ann, "first", [about_tap]))
    (count, follow_up) =
      ("1 to follow up (0 late)", "Wed 13 Jan 15:00 2h00 2h00 {ann} Smell of gas")
    expect listed() == (0, [count, follow_up_heading, follow_up])

    ann_replies("Nobody came", "19:00", "Nobody came")
    waiting = "Sat 09 Jan 19:30 LATE 0h00 gas {ann} Nobody came"
    expect listed() == (0, [count, waiting, follow_up_heading, follow_up])

    move_mail("Inbox/cur/ann", "Finished/cur/ann")
    expect listed() == (0, ["0 to follow up (0 late)", "Tue 12 Jan 17:00 0h00 {ann} Nobody came"])
  })
}

test "an emergency's hours are real ones when the clocks change" with scenarios {
  with_emergency_words(() => {
    (date, now, due) = each(
      ("27 Mar 2027 13:00", "2027-03-28T12:00:00+01:00", "Sun 28 Mar 14:00"),
      ("30 Oct 2027 13:00", "2027-10-31T12:00:00Z", "Sun 31 Oct 13:00"),  // from 14:00 in London
    )
    move_clock(moment(now) - Moment.from_ms(checkpoint().at))
    ann_reports("No water", date)
    expect listed() == (0, ["{due} 0h00 no water {ann} No water"])
  })
}

test "an emergency with no believable date has no clock, and shows its word" with scenarios {
  with_emergency_words(() => {
    bob_reports_a_tap()
    date = each("", "Date: 1 Jan 1970 00:00 +0000\n", "Date: 31 Dec 9999 00:00 +0000\n")
    write_file("mail/Inbox/cur/ann", "From: {ann}\nTo: {desk}\nSubject: No water\n{date}\nHello\n")
    expect listed() == (0, ["no valid date ? no water {ann} No water", bobs_row])
    expect counts() == "2 waiting (0 late), 0 answered, 0 finished"
  })
}

test "an emergency word needs a letter, and from 0.01 to 1000 hours" with scenarios {
  with_emergency_words(() => {
    words = each(`{"gas": 0}`, `{"gas": 1001}`, `{"*": 1}`, `["gas"]`)
    write_config("\"emergency_words\": {words},")
    expect run_list().exit_code == 2
    write_config(`"emergency_words": {"lift": 1000},`)
    expect run_list().exit_code == 0
  })
}

test "an emergency word never makes a request due later" with scenarios {
  with_emergency_words(() => {
    write_config(`"emergency_words": {"no water": 24, "lift": 1000, "gas": 2},`)
    (subject, due, word) = each(
      ("A leak, and no water", "Mon 04 Jan 14:00", "no water"),
      ("The lift is stuck", "Tue 05 Jan 17:00", "lift"),
      ("Smell of gas", "Mon 04 Jan 09:30", "gas"),
    )
    ann_reports(subject, "4 Jan 2027 09:00")
    expect listed() == (0, ["{due} LATE 37h00 {word} {ann} {subject}"])
  })
}

test "the watcher marks an emergency late on a Sunday, with no more mail arriving" with scenarios {
  with_emergency_words(() => {
    bob_reports_a_tap()
    _ = start_watching()
    ann_reports("Smell of gas", "10 Jan 2027 11:35")
    wait(4m)
    expect saved_rows() == ["Sun 10 Jan 12:05 0h00 gas {ann} Smell of gas", bobs_row]
    wait(1m)
    expect saved_rows() == ["Sun 10 Jan 12:05 LATE 0h00 gas {ann} Smell of gas", bobs_row]

    write_file("mail/Sent/cur/first", mail_on(10, "12:05", desk, ann, "first", [about_tap]))
    expect settled_rows() == [bobs_row]
  })
}

// Runs a scene at 18:00 on Thursday, 7 January 2027, with emergencies and follow-ups on.
fn with_thursday_evening(scene: fn()) {
  with_oak_house(() => {
    write_config(
      `"emergency_words": {"gas": 0.5}, "follow_up_hours": 21, "follow_up_words": {"leak*": 7},`
    )
    move_clock(54h)
    scene()
  })
}

// Returns these lines of a quoted header in each order, with and without stars round their names.
fn any_arrangement(take lines: List<Text>) -> Text {
  var header = ""
  star = each("", "*")
  while not lines.is_empty() {
    line = lines.remove(each(0..lines.size))
    (name, some(value)) = line.cut(' ') else panic("it has a value")
    header.add("{star}{name}{star} {value}\n")
  }

  header
}

test "a quoted promise isn't the office's, in whatever order its header is" with scenarios {
  with_thursday_evening(() => {
    header = any_arrangement([
      "From: {desk}",
      "To: {ann}",
      "Sent: Monday, January 4, 2027 11:00 AM",
      "Subject: Re: Tap",
    ])
    quote = "\n----- Original Message -----\n{header}\nNext update:"
    write_file("mail/Inbox/cur/tap", dripping_tap().replace("Hello", "It leaks"))
    write_first_answer("{quote} 2027-03-30")
    expect follow_up_rows() == tap_follow_up("Tue 05 Jan 11:00 LATE 26h00 27h00 leak*")

    reply = mail_on(7, "11:00", desk, ann, "first", [about_tap]).replace("Hello", for_the_20th)
    write_file("mail/Sent/cur/first", "{reply}{quote} 2027-01-05\n")
    expect follow_up_rows() == tap_follow_up("Wed 20 Jan 17:00 5h00 27h00 promised")
  })
}

// Returns the row of Ann's only message, which has our advice on gas below this header.
fn row_with_advice_below(header: Str, fields: [Str] = [about_tap]) -> Text {
  text = "Any news?\n\n{header}\nIf you smell gas, phone us."
  write_file(
    "mail/Inbox/cur/1",
    mail_on(7, "11:00", ann, desk, "news", fields).replace("Hello", text),
  )
  listed().1[1..].join("\n")
}

test "our advice on gas is no emergency below a reply's whole quoted header" with scenarios {
  with_thursday_evening(() => {
    partial = "Subject: Re: Tap\nDate: Tuesday\nFrom: {desk}\n"
    whole = "{partial}To: {ann}\n"
    expect row_with_advice_below(whole) == "Sat 09 Jan 12:00 5h00 {ann} news"

    emergency = "Thu 07 Jan 11:30 LATE 5h00 gas {ann} news"
    expect row_with_advice_below(partial) == emergency
    expect row_with_advice_below("On Tuesday, Pat wrote:") == emergency
    expect row_with_advice_below("From: {desk} Sent: Tuesday To: {ann}") == emergency
    expect row_with_advice_below(whole, fields: []) == emergency
  })
}
