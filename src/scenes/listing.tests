// All that `list` prints, and its errors.
import server/scenarios { CommandResult, run_command, write_file }
import ./letters { Letter, answer, automatic_reply, dripping_tap, reminder, smell_of_gas }
import ./office { example_config, office_at, run_list, store, tuesday_noon }

test "lists the open requests by deadline" with scenarios {
  office_at(tuesday_noon, () => {
    door = Letter { id: "door", subject: "Door", date: "4 Jan 2027 09:00" }
    store("Inbox/cur/1:2,S", Letter { ..dripping_tap, date: "4 Jan 2027 08:00" })
    store("Inbox/new/2", reminder)
    store("Sent/cur/3", automatic_reply)
    store("Sent/cur/4:2,D", dripping_tap.reply("5 Jan 2027 11:30"))
    store("Inbox/Flat 4/5.eml", Letter { ..smell_of_gas, date: "5 Jan 2027 10:30" })
    store("Inbox/cur/6:2,RS", door)
    store("Sent/cur/7", Letter { ..answer, references: [], fields: ["In-Reply-To: <door>"] })
    store("Finished/cur/8", Letter { ..door, id: "bell", subject: "Bell" })
    store("Inbox/tmp/9", Letter { ..door, id: "undelivered", subject: "Undelivered" })
    expect run_list("--all") == CommandResult {
      stdout: """
        Tue 05 Jan 2027 12:00 GMT: 2 waiting (1 late), 1 answered, 1 finished

        DUE                     WAITED  URGENT  TENANT            SUBJECT
        Tue 05 Jan 11:00  LATE    1h30  gas     ann@home.example  Smell of gas
        Tue 05 Jan 17:00         10h00          ann@home.example  Dripping tap

        TENANT'S TURN     SUBJECT
        ann@home.example  Door

        """,
    }
  })
}

test "a missing mail folder or a bad config is an error" with scenarios {
  office_at(tuesday_noon, () => {
    expect run_command("list post --config office.json")
      == CommandResult { exit_code: 2, stderr: "waiting: \"post\": no such file or folder\n" }
    write_file("office.json", example_config.replace("Europe/London", "Mars"))
    expect run_list()
      == CommandResult { exit_code: 2, stderr: "waiting: in the config: unknown time zone Mars\n" }
  })
}
