// Keeping the list right while the mail moves and the clock runs.
import unix { SignalKind }
import server/scenarios { remove_file, start_command, wait, write_file }
import ../samples { moment }
import ./letters {
  Letter, ann, answer, bob, dripping_tap, reminder, silent_since_monday, smell_of_gas,
  tap_on_thursday, tap_on_tuesday, tap_row,
}
import ./office {
  edit_config, follow_up_heading, follow_up_hours, listed, move_mail, no_follow_ups, office_at,
  rows, run_list, saved_rows, set_clock, settled_rows, start_watching, store, store_answered_tap,
  thursday_evening, tuesday_noon,
}

test "the watcher follows a request through its whole life" with scenarios {
  office_at(tuesday_noon, () => {
    process = start_watching()
    store("Inbox/tmp/1", dripping_tap)
    expect settled_rows().is_empty()
    move_mail("Inbox/tmp/1", "Inbox/new/1")
    expect settled_rows() == [tap_on_tuesday]

    move_mail("Inbox/new/1", "Inbox/cur/1:2,DFRST")
    store("Inbox/cur/copy", dripping_tap)
    store("Inbox/cur/2", reminder)
    expect settled_rows() == [tap_on_tuesday]

    move_mail("Inbox/cur/2", "Finished/cur/2")
    expect settled_rows().is_empty()
    move_mail("Finished/cur/2", "Inbox/cur/2")
    expect settled_rows() == [tap_on_tuesday]

    store("Sent/cur/3", Letter { ..answer, date: "5 Jan 2027 10:30" })
    expect settled_rows().is_empty()
    move_mail("Inbox/cur/2", "Finished/cur/2")
    again = Letter { ..reminder, id: "again", subject: "Again", date: "5 Jan 2027 11:00" }
    store("Inbox/cur/4", again)
    expect settled_rows() == ["Thu 07 Jan 11:00 1h00 {ann} Again"]

    remove_file("mail/Inbox/cur/4")
    expect settled_rows().is_empty()
    process.signal(:term)
    expect process.wait_for_exit(1s) == 143 and process.stderr() == ""
  })
}

test "the clock runs with no mail arriving, and a restart doesn't reset it" with scenarios {
  office_at(tuesday_noon, () => {
    store("Inbox/cur/1", dripping_tap)
    process = start_watching()
    wait(5m)
    expect saved_rows() == [tap_row("Wed 06 Jan 10:00 9h05")]

    process.signal(:kill)
    move_mail("Inbox/cur/1", "Inbox/cur/1:2,S")
    set_clock(moment("2027-01-06T20:00:00Z"))
    _ = start_watching()
    expect saved_rows() == [tap_row("Wed 06 Jan 10:00 LATE 20h00")]
  })
}

test "an answer is taken back while it's flagged as a draft, or once it's deleted" with scenarios {
  office_at(thursday_evening, [follow_up_hours], () => {
    waiting: List<Text> = [no_follow_ups, tap_on_thursday]
    answered: List<Text> = [
      "1 to follow up (1 late)",
      follow_up_heading,
      silent_since_monday,
      "TENANT'S TURN SUBJECT",
      "{ann} Dripping tap",
    ]
    store_answered_tap()
    _ = start_watching("--all --out list.txt")
    expect saved_rows() == answered

    move_mail("Sent/cur/answer", "Sent/cur/answer:2,D")
    expect settled_rows() == waiting
    move_mail("Sent/cur/answer:2,D", "Sent/cur/answer:2,S")
    expect settled_rows() == answered
    remove_file("mail/Sent/cur/answer:2,S")
    expect settled_rows() == waiting
  })
}

test "the watcher keeps the config that it started with" with scenarios {
  office_at(thursday_evening, [follow_up_hours], () => {
    _ = start_watching()
    edit_config(`"deadline_hours": 14`, `"deadline_hours": 7`)
    store("Inbox/cur/1", dripping_tap)
    expect settled_rows() == [no_follow_ups, tap_on_thursday]
    expect listed() == (0, [no_follow_ups, tap_row("Tue 05 Jan 10:00 LATE 27h00")])

    wait(1m)  // It rereads the folders, but not the config.
    expect saved_rows() == [no_follow_ups, tap_on_thursday]
  })
}

test "a pipe gets each list that differs, and then a blank line, until a signal" with scenarios {
  office_at(thursday_evening, [follow_up_hours], () => {
    store("Inbox/new/1", dripping_tap)
    process = start_watching(options: "")
    first = run_list().stdout
    move_mail("Inbox/new/1", "Inbox/cur/1:2,S")
    wait(1s)
    store("Inbox/new/2", Letter { ..smell_of_gas, from: bob })
    wait(1s)
    second = run_list().stdout

    (signal, exit_code) = each((SignalKind.int, 130), (SignalKind.hup, 129))
    process.signal(signal)
    expect process.wait_for_exit(1s) == exit_code and process.stderr() == ""
    expect process.stdout() == "{first}\n{second}\n"
  })
}

test "a request doesn't leave the list while it's between two names" with scenarios {
  office_at(tuesday_noon, () => {
    store("Inbox/cur/0", dripping_tap)
    process = start_watching(options: "")
    for number in 0..100 {
      move_mail("Inbox/cur/{number}", "Inbox/tmp/moving")
      wait(60ms)
      move_mail("Inbox/tmp/moving", "Inbox/cur/{number + 1}")
      wait(60ms)
    }

    expect rows(process.stdout()) == [tap_on_tuesday]
  })
}

test "a message that's moved into the inbox during the listing isn't missed" with scenarios {
  office_at(tuesday_noon, () => {
    store("Sent/cur/1", dripping_tap)
    process = start_command("list mail --config office.json")
    wait(1ms * each(0, 1, 5, 50))
    move_mail("Sent/cur/1", "Inbox/cur/1:2,S")
    expect process.wait_for_exit(1m) == 0 and rows(process.stdout()) == [tap_on_tuesday]
  })
}

test "folders that never go quiet are listed with a warning" with scenarios {
  office_at(tuesday_noon, () => {
    process = start_command("list mail --config office.json")
    for number in 0..60 {
      store("Inbox/cur/{number}", dripping_tap)
      wait(50ms)
    }

    expect process.exit_code() == 1
    expect rows(process.stdout())
      == ["warning: the folders are busy, so some mail may have been missed", tap_on_tuesday]
  })
}

test "a long delivery into a Maildir's tmp doesn't hold up the list" with scenarios {
  office_at(tuesday_noon, () => {
    process = start_command("list mail --config office.json")
    for size in 0..20 {
      write_file("mail/Inbox/tmp/1", "x".repeat(size))
      wait(50ms)
    }

    expect process.exit_code() == 0
  })
}
