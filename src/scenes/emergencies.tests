// Emergency words, whose hours run round the clock.
import server/scenarios { CommandResult, wait }
import ../samples { moment }
import ./letters { Letter, ann, answer, bob, dripping_tap, reminder }
import ./office {
  configure, counts, emergencies_on, follow_up_heading, follow_up_hours, listed, move_mail,
  office_at, run_list, saved_rows, settled_rows, start_watching, store, sunday_noon,
}

fn ann_reports(subject: Str, date: Text?) {
  store("Inbox/cur/ann", Letter { ..dripping_tap, subject, date })
}

const bobs_tap = Letter { ..dripping_tap, id: "bob", from: bob, date: "7 Jan 2027 11:15" }
const bobs_row = "Mon 11 Jan 09:15 13h45 {bob} Dripping tap"

test "an emergency goes first and turns late while the office is closed" with scenarios {
  office_at(sunday_noon, emergencies_on, () => {
    store("Inbox/cur/bob", bobs_tap)
    ann_reports("Smell of gas", "9 Jan 2027 12:05")
    expect run_list() == CommandResult {
      stdout: """
        Sun 10 Jan 2027 12:00 GMT: 2 waiting (1 late), 0 answered, 0 finished

        DUE                     WAITED  URGENT  TENANT            SUBJECT
        Sat 09 Jan 12:35  LATE    0h00  gas     ann@home.example  Smell of gas
        Mon 11 Jan 09:15         13h45          bob@home.example  Dripping tap

        """,
    }

    settings: List<Text> = each([], [`"emergency_words": {}`])
    configure(settings)
    expect listed() == (0, [bobs_row, "Mon 11 Jan 09:30 0h00 gas {ann} Smell of gas"])
  })
}

test "an emergency's hours run through nights and holidays, and WAITED's don't" with scenarios {
  office_at(sunday_noon, emergencies_on, () => {
    (date, cells) = each(
      ("8 Jan 2027 16:00", "Sat 09 Jan 16:00 LATE 3h00"),
      ("9 Jan 2027 15:00", "Sun 10 Jan 15:00 0h00"),
      ("31 Dec 2026 16:00", "Fri 01 Jan 16:00 LATE 40h00"),
    )
    ann_reports("No water", date)
    expect listed() == (0, ["{cells} no water {ann} No water"])
  })
}

test "the shortest emergency word counts, and only as a whole word" with scenarios {
  office_at(sunday_noon, emergencies_on, () => {
    (subject, cells) = each(
      ("A leak has flooded the hall, and there's no water", "Fri 08 Jan 18:30 LATE 2h30 flood*"),
      ("Worn gasket", "Tue 12 Jan 14:30 2h30"),
    )
    ann_reports(subject, "8 Jan 2027 16:30")
    expect listed() == (0, ["{cells} {ann} {subject}"])
  })
}

test "a reminder's emergency counts from the start of the wait, unless it's quoted" with scenarios {
  office_at(sunday_noon, emergencies_on, () => {
    ann_reports("Dripping tap", "8 Jan 2027 16:00")
    again = Letter { ..reminder, date: "9 Jan 2027 20:00" }
    store("Inbox/cur/again", Letter { ..again, text: "Now it's flooding" })
    expect listed() == (0, ["Fri 08 Jan 18:00 LATE 3h00 flood* {ann} Dripping tap"])
    store("Inbox/cur/again", Letter { ..again, text: "> Call us about any flood" })
    expect listed() == (0, ["Tue 12 Jan 14:00 3h00 {ann} Dripping tap"])
  })
}

test "an emergency word applies until it's finished, but not to a follow-up" with scenarios {
  office_at(sunday_noon, emergencies_on + [follow_up_hours], () => {
    ann_reports("Smell of gas", "8 Jan 2027 18:00")
    store("Sent/cur/answer", Letter { ..answer, date: "8 Jan 2027 18:10" })
    (count, follow_up) =
      ("1 to follow up (0 late)", "Wed 13 Jan 15:00 2h00 2h00 {ann} Smell of gas")
    expect listed() == (0, [count, follow_up_heading, follow_up])

    store("Inbox/cur/again", Letter {
      id: "again",
      subject: "Nobody came",
      date: "9 Jan 2027 19:00",
      references: ["tap", "answer"],
    })

    waiting = "Sat 09 Jan 19:30 LATE 0h00 gas {ann} Nobody came"
    expect listed() == (0, [count, waiting, follow_up_heading, follow_up])

    move_mail("Inbox/cur/ann", "Finished/cur/ann")
    expect listed() == (0, ["0 to follow up (0 late)", "Tue 12 Jan 17:00 0h00 {ann} Nobody came"])
  })
}

test "an emergency's hours are real ones when the clocks change" with scenarios {
  (date, now, due) = each(
    ("27 Mar 2027 13:00", "2027-03-28T12:00:00+01:00", "Sun 28 Mar 14:00"),
    ("30 Oct 2027 13:00", "2027-10-31T12:00:00Z", "Sun 31 Oct 13:00"),  // from 14:00 in London
  )
  office_at(moment(now), emergencies_on, () => {
    ann_reports("No water", date)
    expect listed() == (0, ["{due} 0h00 no water {ann} No water"])
  })
}

test "an emergency with no believable date has no clock, and shows its word" with scenarios {
  office_at(sunday_noon, emergencies_on, () => {
    store("Inbox/cur/bob", bobs_tap)
    ann_reports("No water", each(none, "1 Jan 1970 00:00", "31 Dec 9999 00:00"))
    expect listed() == (0, ["no valid date ? no water {ann} No water", bobs_row])
    expect counts() == "2 waiting (0 late), 0 answered, 0 finished"
  })
}

test "an emergency word needs a letter, and from 0.01 to 1000 hours" with scenarios {
  office_at(sunday_noon, () => {
    words = each(`{"gas": 0}`, `{"gas": 1001}`, `{"*": 1}`, `["gas"]`)
    configure(["\"emergency_words\": {words}"])
    expect run_list().exit_code == 2
    configure([`"emergency_words": {"lift": 1000}`])
    expect run_list().exit_code == 0
  })
}

test "an emergency word never makes a request due later" with scenarios {
  office_at(sunday_noon, [`"emergency_words": {"no water": 24, "lift": 1000, "gas": 2}`], () => {
    (subject, due, word) = each(
      ("A leak, and no water", "Mon 04 Jan 14:00", "no water"),
      ("The lift is stuck", "Tue 05 Jan 17:00", "lift"),
      ("Smell of gas", "Mon 04 Jan 09:30", "gas"),
    )
    ann_reports(subject, "4 Jan 2027 09:00")
    expect listed() == (0, ["{due} LATE 37h00 {word} {ann} {subject}"])
  })
}

test "the watcher marks an emergency late on a Sunday, with no more mail arriving" with scenarios {
  office_at(sunday_noon, emergencies_on, () => {
    store("Inbox/cur/bob", bobs_tap)
    _ = start_watching()
    ann_reports("Smell of gas", "10 Jan 2027 11:35")
    wait(4m)
    expect saved_rows() == ["Sun 10 Jan 12:05 0h00 gas {ann} Smell of gas", bobs_row]
    wait(1m)
    expect saved_rows() == ["Sun 10 Jan 12:05 LATE 0h00 gas {ann} Smell of gas", bobs_row]

    store("Sent/cur/answer", Letter { ..answer, date: "10 Jan 2027 12:05" })
    expect settled_rows() == [bobs_row]
  })
}
