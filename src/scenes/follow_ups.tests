// The second table, which keeps a clock on each answered repair.
import server/scenarios { CommandResult, remove_file, write_file }
import ./letters {
  Letter, ann, answer, automatic_mark, bob, dripping_tap, reminder, second_answer,
  silent_since_monday, tap_row,
}
import ./office {
  configure, follow_up_heading, follow_up_hours, follow_up_rows, follow_ups_on, listed, move_mail,
  office_at, run_list, store, store_answered_tap, thursday_evening,
}

test "an answered repair is followed up until it's filed" with scenarios {
  office_at(thursday_evening, follow_ups_on, () => {
    store_answered_tap()
    expect run_list() == CommandResult {
      stdout: """
        Thu 07 Jan 2027 18:00 GMT: 0 waiting (0 late), 1 answered, 0 finished
        1 to follow up (1 late)

        FOLLOW UP               SILENT   OPEN  WHY  TENANT            SUBJECT
        Thu 07 Jan 11:00  LATE   26h00  27h00       ann@home.example  Dripping tap

        """,
    }

    move_mail("Inbox/cur/tap", "Finished/cur/tap")
    expect run_list().stdout.lines()[1..] == ["0 to follow up (0 late)"]
  })
}

test "follow-ups need their settings, and words can't have more hours" with scenarios {
  office_at(thursday_evening, () => {
    store_answered_tap()
    expect run_list().stdout
      == "Thu 07 Jan 2027 18:00 GMT: 0 waiting (0 late), 1 answered, 0 finished\n"
    configure([`"follow_up_words": {"leak*": 7, "mould": 14}`])
    expect run_list().exit_code == 2
    configure([follow_up_hours, `"follow_up_words": {"leak*": 7, "mould": 22}`])
    expect run_list().exit_code == 2
  })
}

test "a follow-up word is shown only if it shortens the time" with scenarios {
  (words, cells) = each(
    (`"follow_up_words": {"leak*": 21}`, "Thu 07 Jan 11:00 LATE 26h00 27h00"),
    (`"follow_up_words": {"leak*": 20}`, "Thu 07 Jan 10:00 LATE 26h00 27h00 leak*"),
  )
  office_at(thursday_evening, [follow_up_hours, words], () => {
    store("Inbox/cur/tap", Letter { ..dripping_tap, text: "It leaks" })
    store("Sent/cur/answer", answer)
    expect follow_up_rows() == [tap_row(cells)]
  })
}

test "only another answer restarts a follow-up's clock" with scenarios {
  office_at(thursday_evening, follow_ups_on, () => {
    store_answered_tap()
    (name, other_mail) = each(
      ("2", Letter { ..second_answer, to: "joe@pipes.example" }),
      ("2", Letter { ..second_answer, fields: [automatic_mark] }),
      ("2:2,D", second_answer),
      ("2", Letter { ..second_answer, to: "{ann}, {bob}", references: ["answer"] }),
    )
    store("Sent/cur/{name}", other_mail)
    expect follow_up_rows() == [silent_since_monday]

    remove_file("mail/Sent/cur/{name}")
    store("Sent/cur/2", second_answer)
    expect follow_up_rows() == [tap_row("Fri 08 Jan 17:00 14h00 27h00")]
  })
}

test "a tenant who writes again is waiting, and keeps their follow-up" with scenarios {
  office_at(thursday_evening, follow_ups_on, () => {
    store_answered_tap()
    again = Letter { ..reminder, date: "7 Jan 2027 15:00", references: ["tap", "answer"] }
    store("Inbox/cur/2", again)
    expect listed().1[1] == "Mon 11 Jan 12:00 2h00 {ann} Any news?"
    expect follow_up_rows() == [silent_since_monday]

    store("Inbox/cur/2", Letter { ..again, text: "Now it leaks" })
    expect listed().1[1] == "Fri 08 Jan 11:00 2h00 leak* {ann} Any news?"
    expect follow_up_rows() == [tap_row("Tue 05 Jan 11:00 LATE 26h00 27h00 leak*")]
  })
}

const mould = Letter {
  id: "mould",
  from: bob,
  subject: "Mould in the bathroom",
  date: "5 Jan 2027 09:00",
}

test "a follow-up with no clock goes first, and the rest by their due times" with scenarios {
  office_at(thursday_evening, follow_ups_on, () => {
    light = Letter {
      id: "light",
      from: "cy@home.example",
      subject: "Stair light",
      date: "6 Jan 2027 09:00",
    }

    store_answered_tap()
    store("Inbox/cur/2", mould)
    store("Sent/cur/3", mould.reply("5 Jan 2027 09:30"))
    store("Inbox/cur/4", light)
    store("Sent/cur/5", Letter { ..light.reply(date: none), id: none })
    wanted: List<Text> = [
      "3 to follow up (2 late)",
      follow_up_heading,
      "no valid date ? 14h00 cy@home.example Stair light",
      "Thu 07 Jan 09:30 LATE 20h30 21h00 mould {bob} Mould in the bathroom",
      silent_since_monday,
    ]
    expect listed() == (0, wanted)
  })
}

test "follow-ups add a line above the warnings and a table, and change nothing else"
    with scenarios {
  office_at(thursday_evening, follow_ups_on, () => {
    store("Inbox/cur/tap", Letter { ..dripping_tap, date: "4 Jan 2027 never" })
    store("Sent/cur/answer", answer)
    store("Inbox/cur/2", mould)
    write_file("mail/Inbox/cur/3", "From: cy")
    with_them = run_list("--all").stdout
    configure([])
    table_text = """
      FOLLOW UP               SILENT  OPEN  WHY  TENANT            SUBJECT
      Thu 07 Jan 11:00  LATE   26h00     ?       ann@home.example  Dripping tap
      """
    expect with_them
      == run_list("--all").stdout
        .replace("warning:", "1 to follow up (1 late)\nwarning:")
        .replace("TENANT'S TURN", "{table_text}\n\nTENANT'S TURN")
  })
}
