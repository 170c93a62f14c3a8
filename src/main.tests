// These tests run the real main on a simulated machine.
import server/scenarios { CommandResult, checkpoint, move_clock, run_command, write_file }
import ./samples { hour }

// Lets the tests in scenes/ run main, which is private.
pub fn run_main() -> u8 { main() }

const office_json = `{"office": ["@oak.example"], "time_zone": "UTC", "deadline_hours": 16, "office_hours": {"mon-fri": ["09:00-17:00"]}, "urgent_words": {"gas": 1}}`

// Runs a scene at noon on Monday, 4 January 2027.
fn with_office(scene: fn()) {
  scenarios.run(main, autostart: false, files: [("office.json", office_json)], () => {
    move_clock(hour(12) - Moment.from_ms(checkpoint().at))
    for folder in ["Inbox", "Sent", "Finished"] {
      for part in ["tmp", "new", "cur"] { write_file("mail/{folder}/{part}/.keep", "") }
    }

    scene()
  })
}

fn letter(from: Str, to: Str, id: Str, time: Str, fields: [Str]) -> Text {
  var text = "From: {from}\nTo: {to}\nMessage-ID: <{id}>\nSubject: {id}\n"
  for field in fields { text.add("{field}\n") }
  "{text}Date: 4 Jan 2027 {time} +0000\n\nHello\n"
}

fn from_ann(id: Str, time: Str, fields: [Str] = []) -> Text {
  letter("ann@home.example", "pat@oak.example", id, time, fields)
}

fn to_ann(id: Str, time: Str, fields: [Str] = []) -> Text {
  letter("pat@oak.example", "ann@home.example", id, time, fields)
}

fn run_list(options: Str = "") -> CommandResult {
  run_command("list mail --config office.json {options}")
}

// Returns the lines below the summary, without the heading or any padding.
fn rows(list_text: Str) -> List<Text> {
  lines = list_text.lines().map(line => line.words().list().join(" "))
  lines[1..].filter(line => line != "" and not line.starts_with("DUE"))
}

const about_tap = "References: <tap>"

test "lists the open requests by deadline" with scenarios {
  with_office(() => {
    write_file("mail/Inbox/cur/1:2,S", from_ann("tap", "08:00"))
    write_file("mail/Inbox/new/2", from_ann("reminder", "11:00", [about_tap]))
    write_file("mail/Sent/cur/3", to_ann("away", "08:01", [
      about_tap,
      "Auto-Submitted: auto-replied",
    ]))
    write_file("mail/Sent/cur/4:2,D", to_ann("draft", "11:30", [about_tap]))
    write_file("mail/Inbox/Flat 4/5.eml", from_ann("gas", "10:30"))
    write_file("mail/Inbox/cur/6:2,RS", from_ann("door", "09:00"))
    write_file("mail/Sent/cur/7", to_ann("answer", "09:30", ["In-Reply-To: <door>"]))
    write_file("mail/Finished/cur/8", from_ann("bell", "09:00"))
    write_file("mail/Inbox/tmp/9", from_ann("undelivered", "09:00"))
    expect run_list("--all") == CommandResult {
      stdout: """
        Mon 04 Jan 2027 12:00 UTC: 2 waiting (1 late), 1 answered, 1 finished

        DUE                     WAITED  URGENT  TENANT            SUBJECT
        Mon 04 Jan 11:30  LATE    1h30  gas     ann@home.example  gas
        Tue 05 Jan 17:00          3h00          ann@home.example  tap

        TENANT'S TURN     SUBJECT
        ann@home.example  door

        """,
    }
  })
}

test "a missing mail folder or a bad config is an error" with scenarios {
  with_office(() => {
    expect run_command("list post --config office.json")
      == CommandResult { exit_code: 2, stderr: "waiting: \"post\": no such file or folder\n" }
    write_file("office.json", office_json.replace("UTC", "Mars"))
    expect run_list()
      == CommandResult { exit_code: 2, stderr: "waiting: in the config: unknown time zone Mars\n" }
  })
}

const example_json: [u8] = embed "../example/office.json"

// Runs a scene in the example's office, at noon on Tuesday, 5 January 2027.
fn with_oak_house(scene: fn()) {
  with_office(() => {
    write_file("office.json", example_json)
    move_clock(24h)
    scene()
  })
}

const ann = "ann@home.example"
const desk = "desk@oakhouse.example"

fn dripping_tap(fields: [Str] = []) -> Text {
  letter(ann, desk, "tap", "10:00", fields).replace("Subject: tap", "Subject: Dripping tap")
}

// Returns the exit code of `list`, and its warnings and rows.
fn listed() -> (Int, List<Text>) {
  result = run_list()
  (result.exit_code, rows(result.stdout))
}

test "an urgent word counts in a multipart whose boundary never appears" with scenarios {
  with_oak_house(() => {
    request = dripping_tap([`Content-Type: multipart/alternative; boundary="b"`])
    write_file("mail/Inbox/cur/1", request.replace("Hello", "I smell gas"))
    expect listed() == (0, ["Mon 04 Jan 10:30 LATE 9h00 gas ann@home.example Dripping tap"])
  })
}

fn write_config(settings: Str) {
  write_file("office.json", example_json.replace(`"office":`, settings + `"office":`))
}

// Returns a message that's dated on a day of January 2027.
fn mail_on(day: Int, time: Str, from: Str, to: Str, id: Str, fields: [Str] = []) -> Text {
  letter(from, to, id, time, fields).replace("Date: 4 Jan", "Date: {day} Jan")
}

fn first_answer() -> Text {
  letter(desk, ann, "first", "11:00", [about_tap]).replace("Hello", "We'll look into it")
}

const follow_up_heading = "FOLLOW UP SILENT OPEN WHY TENANT SUBJECT"

// Returns the rows of the follow-ups' table, from a list that has no warning.
fn follow_up_rows() -> List<Text> {
  (exit_code, lines) = listed()
  expect exit_code == 0
  lines[(lines.find(follow_up_heading) else return []) + 1..]
}

fn tap_follow_up(cells: Str) -> List<Text> { ["{cells} ann@home.example Dripping tap"] }

fn write_first_answer(lines: Str) {
  write_file("mail/Sent/cur/first", "{first_answer()}{lines}\n")
}

const for_the_20th = "Next update: 2027-01-20"

// Runs a scene at 18:00 on Thursday, 7 January 2027, with emergencies and follow-ups on.
fn with_thursday_evening(scene: fn()) {
  with_oak_house(() => {
    write_config(
      `"emergency_words": {"gas": 0.5}, "follow_up_hours": 21, "follow_up_words": {"leak*": 7},`
    )
    move_clock(54h)
    scene()
  })
}

// Returns these lines of a quoted header in each order, with and without stars round their names.
fn any_arrangement(take lines: List<Text>) -> Text {
  var header = ""
  star = each("", "*")
  while not lines.is_empty() {
    line = lines.remove(each(0..lines.size))
    (name, some(value)) = line.cut(' ') else panic("it has a value")
    header.add("{star}{name}{star} {value}\n")
  }

  header
}

test "a quoted promise isn't the office's, in whatever order its header is" with scenarios {
  with_thursday_evening(() => {
    header = any_arrangement([
      "From: {desk}",
      "To: {ann}",
      "Sent: Monday, January 4, 2027 11:00 AM",
      "Subject: Re: Tap",
    ])
    quote = "\n----- Original Message -----\n{header}\nNext update:"
    write_file("mail/Inbox/cur/tap", dripping_tap().replace("Hello", "It leaks"))
    write_first_answer("{quote} 2027-03-30")
    expect follow_up_rows() == tap_follow_up("Tue 05 Jan 11:00 LATE 26h00 27h00 leak*")

    reply = mail_on(7, "11:00", desk, ann, "first", [about_tap]).replace("Hello", for_the_20th)
    write_file("mail/Sent/cur/first", "{reply}{quote} 2027-01-05\n")
    expect follow_up_rows() == tap_follow_up("Wed 20 Jan 17:00 5h00 27h00 promised")
  })
}

// Returns the row of Ann's only message, which has our advice on gas below this header.
fn row_with_advice_below(header: Str, fields: [Str] = [about_tap]) -> Text {
  text = "Any news?\n\n{header}\nIf you smell gas, phone us."
  write_file(
    "mail/Inbox/cur/1",
    mail_on(7, "11:00", ann, desk, "news", fields).replace("Hello", text),
  )
  listed().1[1..].join("\n")
}

test "our advice on gas is no emergency below a reply's whole quoted header" with scenarios {
  with_thursday_evening(() => {
    partial = "Subject: Re: Tap\nDate: Tuesday\nFrom: {desk}\n"
    whole = "{partial}To: {ann}\n"
    expect row_with_advice_below(whole) == "Sat 09 Jan 12:00 5h00 {ann} news"

    emergency = "Thu 07 Jan 11:30 LATE 5h00 gas {ann} news"
    expect row_with_advice_below(partial) == emergency
    expect row_with_advice_below("On Tuesday, Pat wrote:") == emergency
    expect row_with_advice_below("From: {desk} Sent: Tuesday To: {ann}") == emergency
    expect row_with_advice_below(whole, fields: []) == emergency
  })
}
