// Whatever a mail program does to its files, in generated orders, while `watch` runs.
import server/scenarios { remove_file, write_file }
import ./letters {
  Letter, ann, answer, automatic_mark, automatic_reply, bob, dripping_tap, reminder, tap_on_tuesday,
  tap_row,
}
import ./office {
  emergencies_on, follow_up_heading, follow_ups_on, listed, move_mail, office_at, rows, run_list,
  saved_rows, settled_rows, start_watching, store, sunday_noon, tuesday_noon,
}

// X stands for the folder that it's a subfolder of.
table Subfolder | path: Str {
  plain         | "X/Flat 4"
  thunderbird   | "X.sbd/Oak.sbd/Flat 4"
  kmail         | ".X.directory/Flat 4"
}

type Handling =
  | is_read
  | is_flagged
  | is_moved_to(Subfolder)
  | is_copied
  | has_its_header_copied
  | is_delivered_again
  | gains_a_status_line

type Handlings = List<(u8, Handling)> where it.size <= 12

// Returns what a mail program leaves for a file that it has handled: a subfolder, flags and a text.
fn handled(text: Str, handling: Handling) -> (Text, Text, Text) {
  match handling {
    :is_read => ("X/cur", ":2,S", text)
    :is_flagged => ("X/cur", ":2,FRST", text)
    :is_moved_to(subfolder) => ("{subfolder.path}/cur", ":2,", text)
    :is_copied => ("X/new", "", text)
    :has_its_header_copied => ("X/new", "", "{text.cut_text("\n\n").0}\n\n")
    :is_delivered_again => ("X/new", "", "Received: by oak.example; 5 Jan 2027 11:59 +0000\n{text}")
    :gains_a_status_line => ("X/cur", ":2,S", "Status: RO\n{text}")
  }
}

// Stores and watches these letters, and expects the same rows after each handling.
fn expect_steady_rows(mail: List<(Text, Letter)>, handlings: Handlings, wanted: List<Text>) {
  var files: List<(Text, Text)> = mail.map(((path, letter)) => (path, letter.contents()))
  for (path, text) in files { write_file("mail/{path}", text) }
  _ = start_watching()

  for step, (choice, handling) in handlings {
    chosen = Int(choice) % files.size
    (path, text) = copy files[chosen]
    (subfolder, flags, new_text) = handled(text, handling)
    top = ["Inbox", "Sent", "Finished"].first_where(name => path.contains(name))
      else panic("it's in one of them")
    folder = subfolder.replace("X", top)
    write_file("mail/{folder}/.keep", "")
    new_path = "{folder}/{step}{flags}"
    if handling is :is_read | :is_flagged | :is_moved_to(_) {
      move_mail(path, new_path)
      files[chosen].0 = new_path
    } else {
      write_file("mail/{new_path}", new_text)
      files.push((new_path, new_text))
    }

    expect settled_rows() == wanted
  }

  expect rows(run_list().stdout) == wanted
}

test "no way of reading, flagging or copying the mail changes the list" (handlings: Handlings)
    with scenarios {
  office_at(tuesday_noon, () => {
    cooker = Letter {
      id: "cooker",
      subject: "Cooker",
      date: "5 Jan 2027 10:30",
      text: "I smell gas",
    }

    door = Letter { id: "door", subject: "Door", date: "4 Jan 2027 09:00" }
    mail: List<(Text, Letter)> = [
      ("Inbox/new/tap", dripping_tap),
      ("Inbox/new/reminder", reminder),
      ("Sent/cur/away", automatic_reply),
      ("Inbox/new/cooker", cooker),
      ("Inbox/new/door", door),
      ("Sent/cur/answer", Letter { ..answer, references: [], fields: ["In-Reply-To: <door>"] }),
      ("Finished/cur/bell", Letter { ..door, id: "bell", subject: "Bell" }),
    ]
    wanted: List<Text> = ["Tue 05 Jan 11:00 LATE 1h30 gas {ann} Cooker", tap_on_tuesday]
    expect_steady_rows(mail, handlings, wanted)
  })
}

test "no way of reading, flagging or copying the mail changes a follow-up" (handlings: Handlings)
    with scenarios {
  office_at(tuesday_noon, follow_ups_on, () => {
    wall = Letter {
      id: "wall",
      from: bob,
      subject: "Wall",
      date: "4 Jan 2027 09:00",
      text: "It has mould",
    }

    away = Letter { ..wall.reply("4 Jan 2027 11:30"), id: "away", fields: [automatic_mark] }
    mail: List<(Text, Letter)> = [
      ("Inbox/new/tap", dripping_tap),
      ("Sent/cur/answer", Letter { ..answer, text: "Next update: 2027-01-20" }),
      ("Inbox/new/wall", wall),
      ("Sent/cur/soon", wall.reply("4 Jan 2027 09:30")),
      ("Sent/cur/away", away),
    ]
    expect_steady_rows(mail, handlings, [
      "2 to follow up (0 late)",
      follow_up_heading,
      "Wed 06 Jan 09:30 9h30 10h00 mould {bob} Wall",
      tap_row("Wed 20 Jan 17:00 8h00 9h00 promised"),
    ])
  })
}

test "no way of reading, flagging or copying the mail changes an emergency" (handlings: Handlings)
    with scenarios {
  office_at(sunday_noon, emergencies_on, () => {
    flood = Letter { ..reminder, date: "2 Jan 2027 20:00", text: "Now it's flooding" }
    mail: List<(Text, Letter)> = [
      ("Inbox/new/tap", Letter { ..dripping_tap, date: "2 Jan 2027 15:00" }),
      ("Inbox/new/flood", flood),
      ("Sent/cur/away", Letter { ..automatic_reply, date: "2 Jan 2027 20:01" }),
    ]
    expect_steady_rows(mail, handlings, [tap_row("Sat 02 Jan 17:00 LATE 37h00 flood*")])
  })
}

test "a request comes back from a finished folder, though a trashed copy stays there"
    with scenarios {
  office_at(tuesday_noon, () => {
    store("Finished/cur/1:2,ST", dripping_tap)
    store("Inbox/cur/2:2,S", dripping_tap)
    expect listed() == (0, [tap_on_tuesday])
  })
}

type Move = renames | copies_and_removes | copies_and_trashes
type Moves = List<Move> where it.size <= 5

test "a request is open just when it was last moved to the inbox, however that's done" (
  moves: Moves,
) with scenarios {
  office_at(tuesday_noon, () => {
    var path = "Inbox/cur/first:2,S"
    store(path, dripping_tap)
    _ = start_watching()
    for step, move in moves {
      is_filed = step % 2 == 0
      new_path = "{if is_filed { "Finished" } else { "Inbox" }}/cur/{step}:2,S"
      if move is not :renames { store(new_path, dripping_tap) }
      match move {
        :renames => move_mail(path, new_path)
        :copies_and_removes => remove_file("mail/{path}")
        :copies_and_trashes => move_mail(path, "{path}T")
      }

      path = new_path
      expect settled_rows() == if is_filed { [] } else { [tap_on_tuesday] }
    }

    // Trashing the last copy only flags it.
    before = saved_rows()
    if not moves.has(:copies_and_trashes) { move_mail(path, "{path}T") }
    expect settled_rows() == before and rows(run_list().stdout) == before
  })
}
