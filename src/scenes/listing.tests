// All that `list` prints, and its errors.
import server/scenarios { CommandResult, run_command, write_file }
import ../samples { moment }
import ./letters {
  Letter, ann, answer, automatic_reply, dripping_tap, reminder, smell_of_gas, tap_on_thursday,
  tap_row,
}
import ./office {
  configure, edit_config, follow_up_hours, listed, no_follow_ups, office_at, run_list, store,
  thursday_evening, tuesday_noon,
}

test "lists the open requests by deadline" with scenarios {
  office_at(tuesday_noon, () => {
    door = Letter { id: "door", subject: "Door", date: "4 Jan 2027 09:00" }
    store("Inbox/cur/1:2,S", Letter { ..dripping_tap, date: "4 Jan 2027 08:00" })
    store("Inbox/new/2", reminder)
    store("Sent/cur/3", automatic_reply)
    store("Sent/cur/4:2,D", dripping_tap.reply("5 Jan 2027 11:30"))
    store("Inbox/Flat 4/5.eml", Letter { ..smell_of_gas, date: "5 Jan 2027 10:30" })
    store("Inbox/cur/6:2,RS", door)
    store("Sent/cur/7", Letter { ..answer, references: [], fields: ["In-Reply-To: <door>"] })
    store("Finished/cur/8", Letter { ..door, id: "bell", subject: "Bell" })
    store("Inbox/tmp/9", Letter { ..door, id: "undelivered", subject: "Undelivered" })
    expect run_list("--all") == CommandResult {
      stdout: """
        Tue 05 Jan 2027 12:00 GMT: 2 waiting (1 late), 1 answered, 1 finished

        DUE                     WAITED  URGENT  TENANT            SUBJECT
        Tue 05 Jan 11:00  LATE    1h30  gas     ann@home.example  Smell of gas
        Tue 05 Jan 17:00         10h00          ann@home.example  Dripping tap

        TENANT'S TURN     SUBJECT
        ann@home.example  Door

        """,
    }
  })
}

const example_mail = embed "../../example/mail/"

test "the example prints what README.md shows" with scenarios {
  office_at(moment("2027-01-07T20:49:00Z"), () => {
    for (path, contents) in example_mail { write_file("mail/{path}", contents) }
    expect run_list() == CommandResult {
      stdout: """
        Thu 07 Jan 2027 20:49 GMT: 3 waiting (1 late), 0 answered, 0 finished

        DUE                     WAITED  URGENT    TENANT                      SUBJECT
        Tue 05 Jan 17:00  LATE   28h00            Ann Lee <ann@home.example>  Dripping tap
        Fri 08 Jan 10:20          0h40  no heat*  Bob Ito <bob@home.example>  Re: Boiler
        Sat 09 Jan 12:00          5h00            Cy Novak <cy@home.example>  Stair light

        """,
    }
  })
}

test "a long name or subject is cut short, but an address never is" with scenarios {
  office_at(thursday_evening, [follow_up_hours], () => {
    (name, shown_name) =
      each(("n".repeat(30), "n".repeat(30)), ("n".repeat(31), "n".repeat(29) + "…"))
    (subject, shown_subject) =
      each(("s".repeat(60), "s".repeat(60)), ("s".repeat(61), "s".repeat(59) + "…"))
    address: Text = each(ann, ann.pad_start(80, 'a'))
    store("Inbox/cur/1", Letter { ..dripping_tap, from: "{name} <{address}>", subject })
    row = "Wed 06 Jan 10:00 LATE 27h00 {shown_name} <{address}> {shown_subject}"
    expect listed() == (0, [no_follow_ups, row])
  })
}

test "a holiday closes the office, but naming a day again with no hours doesn't" with scenarios {
  office_at(thursday_evening, [follow_up_hours], () => {
    store("Inbox/cur/1", dripping_tap)
    edit_config(`"sat":`, `"wed": [], "sat":`)
    expect listed() == (0, [no_follow_ups, tap_on_thursday])

    configure([follow_up_hours])
    edit_config(`"holidays": [`, `"holidays": ["2027-01-06", `)
    expect listed() == (0, [no_follow_ups, tap_row("Thu 07 Jan 10:00 LATE 20h00")])
  })
}

test "the list goes by the config's time zone, hours and deadline" with scenarios {
  office_at(tuesday_noon, () => {
    edit_config("Europe/London", "UTC")
    edit_config(`"09:00-12:30", "13:30-17:00"`, `"09:00-17:00"`)
    edit_config(`"deadline_hours": 14`, `"deadline_hours": 16`)
    store("Inbox/cur/1", dripping_tap)
    expect run_list().stdout.starts_with("Tue 05 Jan 2027 12:00 UTC: ")
    expect listed() == (0, [tap_row("Wed 06 Jan 10:00 10h00")])
  })
}

test "a missing mail folder or a bad config is an error" with scenarios {
  office_at(tuesday_noon, () => {
    expect run_command("list post --config office.json")
      == CommandResult { exit_code: 2, stderr: "waiting: \"post\": no such file or folder\n" }
    edit_config("Europe/London", "Mars")
    expect run_list()
      == CommandResult { exit_code: 2, stderr: "waiting: in the config: unknown time zone Mars\n" }
  })
}
