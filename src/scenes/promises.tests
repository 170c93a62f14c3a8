// An answer's `Next update:` line, which sets when its follow-up is due.
import server/scenarios { wait }
import ../samples { moment }
import ./letters { Letter, ann, answer, dripping_tap, second_answer, silent_since_monday, tap_row }
import ./office {
  follow_up_rows, follow_ups_on, listed, move_mail, no_follow_ups, office_at, saved_rows, set_clock,
  settled_rows, start_watching, store, store_answered_tap, store_copies, thursday_evening,
}

const for_the_20th = "Next update: 2027-01-20"
const promised_the_20th = tap_row("Wed 20 Jan 17:00 26h00 27h00 promised")

test "a promise replaces the time allowed, whatever the words" with scenarios {
  office_at(thursday_evening, follow_ups_on, () => {
    store_answered_tap(ending: for_the_20th)
    expect follow_up_rows() == [promised_the_20th]
    store("Inbox/cur/tap", Letter { ..dripping_tap, text: "It leaks" })
    expect follow_up_rows() == [promised_the_20th]

    page = "{answer.text}\n<p>NEXT UPDATE: <b>2027-01-20</b></p>"
    store("Sent/cur/answer", Letter { ..answer, fields: ["Content-Type: text/html"], text: page })
    expect follow_up_rows() == [promised_the_20th]
  })
}

test "a promise is due when we last close by its date, but not before it was made" with scenarios {
  office_at(thursday_evening, follow_ups_on, () => {
    (ending, due) = each(
      ("{for_the_20th}\nNext update: 2027-01-10", "Sat 09 Jan 12:00"),
      ("Next update: 2027-04-04", "Sat 03 Apr 12:00"),
      ("Next update: 2026-01-20", "Mon 04 Jan 11:00 LATE"),
    )
    store_answered_tap(ending)
    expect follow_up_rows() == [tap_row("{due} 26h00 27h00 promised")]
  })
}

test "a quoted, impossible, distant or vague date promises nothing, and nor does a tenant's"
    with scenarios {
  office_at(thursday_evening, follow_ups_on, () => {
    ending = each(
      "> {for_the_20th}",
      "Next update: 2027-02-30",
      "Next update: 2027-04-05",
      "{for_the_20th} or so",
    )
    store_answered_tap(ending)
    expect follow_up_rows() == [silent_since_monday]

    store("Sent/cur/answer", answer)
    store("Inbox/cur/tap", Letter { ..dripping_tap, text: for_the_20th })
    expect follow_up_rows() == [silent_since_monday]
  })
}

test "a promise stands until another is made, or an answer arrives on its day" with scenarios {
  office_at(thursday_evening, follow_ups_on, () => {
    store_answered_tap(ending: "Next update: 2027-01-06")
    day_before = Letter { ..second_answer, date: "5 Jan 2027 09:00" }
    store("Sent/cur/2", day_before)
    expect follow_up_rows() == [tap_row("Wed 06 Jan 17:00 LATE 21h00 27h00 promised")]
    store("Sent/cur/2", Letter { ..day_before, text: "Next update: 2027-01-12" })
    expect follow_up_rows() == [tap_row("Tue 12 Jan 17:00 21h00 27h00 promised")]
    store("Sent/cur/2", Letter { ..second_answer, date: "6 Jan 2027 09:00" })
    expect follow_up_rows() == [tap_row("Fri 08 Jan 17:00 14h00 27h00")]
  })
}

test "a promise about a finished repair doesn't cover the next one" with scenarios {
  office_at(thursday_evening, follow_ups_on, () => {
    store_answered_tap(ending: for_the_20th)
    move_mail("Inbox/cur/tap", "Finished/cur/tap")
    store("Inbox/cur/2", Letter {
      id: "again",
      subject: "Dripping again",
      date: "6 Jan 2027 10:00",
      references: ["tap", "answer"],
    })

    expect listed() == (0, [no_follow_ups, "Fri 08 Jan 10:00 13h00 {ann} Dripping again"])

    references: List<Text> = ["tap", "answer", "again"]
    store("Sent/cur/3", Letter { ..second_answer, date: "6 Jan 2027 14:00", references })
    expect follow_up_rows() == ["Mon 11 Jan 11:00 10h00 13h00 {ann} Dripping again"]
  })
}

test "an answer's copies promise their earliest date, within 90 days of the first" with scenarios {
  office_at(thursday_evening, follow_ups_on, () => {
    store("Inbox/cur/tap", dripping_tap)
    store_copies(Letter { ..answer, text: for_the_20th }, each(answer, Letter {
      ..answer,
      text: "Next update: 2027-01-21",
    }))

    expect follow_up_rows() == [promised_the_20th]

    distant = Letter { ..answer, text: "Next update: 2027-04-05" }
    a_day_later = "Received: by oakhouse.example; 5 Jan 2027 09:00 +0000"
    store_copies(distant, Letter { ..distant, fields: [a_day_later] })
    expect follow_up_rows() == [silent_since_monday]
  })
}

test "the watcher chases a promise when its day ends, and until the repair is filed"
    with scenarios {
  office_at(thursday_evening, follow_ups_on, () => {
    store_answered_tap()
    _ = start_watching()
    expect saved_rows()[2..] == [silent_since_monday]
    promise = Letter { ..second_answer, date: "7 Jan 2027 17:00", text: "Next update: 2027-01-08" }
    store("Sent/cur/2", promise)
    expect settled_rows()[2..] == [tap_row("Fri 08 Jan 17:00 0h00 27h00 promised")]

    set_clock(moment("2027-01-08T16:58:02Z"))
    wait(1m)
    expect saved_rows()[0] == "1 to follow up (0 late)"
    wait(2m)
    expect saved_rows()[0] == "1 to follow up (1 late)"
    expect saved_rows()[2..] == [tap_row("Fri 08 Jan 17:00 LATE 7h00 34h00 promised")]

    move_mail("Inbox/cur/tap", "Finished/cur/tap")
    expect settled_rows() == [no_follow_ups]
  })
}
