// Which folders and files are read, and the role that each has.
import io
import system
import server/scenarios { main_host, remove_file, wait, write_file }
import ./letters {
  Letter, dripping_tap, gas_on_thursday, smell_of_gas, tap_on_thursday, tap_on_tuesday,
}
import ./office {
  change_files, configure, counts, emergencies_on, follow_up_hours, follow_ups_on, listed,
  move_mail, no_follow_ups, office_at, one_finished, saved_rows, settled_rows, start_watching,
  store, thursday_evening, tuesday_noon,
}

test "Thunderbird's and KMail's subfolders have their folder's role" with scenarios {
  office_at(tuesday_noon, () => {
    folder = each("Inbox.sbd/Flat 4", "Inbox.sbd/Oak.sbd/Flat 4", ".Inbox.directory/Flat 4")
    store("{folder}/cur/1", dripping_tap)
    expect listed() == (0, [tap_on_tuesday])

    remove_file("mail/{folder}/cur/1")
    store("Finished.sbd/2027/cur/1", dripping_tap)
    expect counts() == one_finished
  })
}

test "an ignored subfolder is left out, with its own subfolders" with scenarios {
  office_at(tuesday_noon, () => {
    folder = each("Inbox.sbd/Trash", "Inbox.sbd/Trash.sbd/Old", "Inbox.old")
    store("{folder}/cur/1", dripping_tap)
    expect counts() == "0 waiting (0 late), 0 answered, 0 finished"
  })
}

test "the config's ignored subfolders replace the usual ones" with scenarios {
  office_at(thursday_evening, [follow_up_hours], () => {
    shown: List<Text> = [no_follow_ups, tap_on_thursday]
    hidden: List<Text> = [no_follow_ups]
    (folder, usually, with_setting) = each(("Old", shown, hidden), ("Junk", hidden, shown))
    store("Inbox/{folder}/cur/1", dripping_tap)
    expect listed() == (0, usually)
    configure([follow_up_hours, `"ignored_subfolders": ["old"]`])
    expect listed() == (0, with_setting)
  })
}

test "a subfolder that the config lists keeps that role" with scenarios {
  office_at(tuesday_noon, [`"finished": ["Finished", "Inbox.sbd/Done"]`], () => {
    store("Inbox.sbd/Done/cur/1", dripping_tap)
    expect counts() == one_finished
  })
}

// Turns it from a Maildir into an ordinary folder.
fn make_the_inbox_plain() {
  change_files(() => for part in ["tmp", "new", "cur"] { io.remove_tree("mail/Inbox/{part}") })
}

test "only Dovecot's indexes are skipped for their names" with scenarios {
  office_at(thursday_evening, emergencies_on + follow_ups_on, () => {
    make_the_inbox_plain()
    store("Inbox/dovecot.index.cache", smell_of_gas)
    store("Inbox/dovecot.list.index.log", smell_of_gas)
    write_file(
      "mail/Inbox/dovecot-uidlist",
      "3 V1799049600 N2 G3085f01b\n1 W120 :1799049600.M1P2.oak\n",
    )
    write_file("mail/Inbox/dovecot-keywords", "0 $Forwarded\n1 NonJunk\n")
    expect listed() == (0, [no_follow_ups])
    store("Inbox/Flat 9/dovecot-loft", smell_of_gas)
    expect listed() == (0, [no_follow_ups, gas_on_thursday()])
  })
}

test "a folder called tmp is left out only beside a folder called new or cur" with scenarios {
  office_at(thursday_evening, emergencies_on + follow_ups_on, () => {
    make_the_inbox_plain()
    store("Inbox/tmp/{each("1.eml", "1")}", smell_of_gas)
    expect listed() == (0, [no_follow_ups, gas_on_thursday()])

    beside = "mail/Inbox/{each("new", "cur")}"
    write_file(beside, "")
    expect listed() == (0, [no_follow_ups, gas_on_thursday()])
    remove_file(beside)
    write_file("{beside}/.keep", "")
    expect listed() == (0, [no_follow_ups])
  })
}

test "in Maildir++, tmp is an ordinary name for a subfolder" with scenarios {
  office_at(thursday_evening, [`"inbox": [".Repairs"]`], () => {
    for folder in [".Repairs", ".Repairs.tmp"] { write_file("mail/{folder}/cur/.keep", "") }
    store(".Repairs.tmp/tmp/1", smell_of_gas)
    expect listed() == (0, [])
    store("{each(".Repairs.tmp", ".Repairs.tmp.Flat 4")}/cur/1", smell_of_gas)
    expect listed() == (0, [gas_on_thursday()])
  })
}

test "the watcher follows a request from temp to tmp, in plain folders" with scenarios {
  office_at(thursday_evening, emergencies_on + follow_ups_on, () => {
    make_the_inbox_plain()
    store("Inbox/temp/1", smell_of_gas)
    file = each("", "/1")
    if file != "" { write_file("mail/Inbox/tmp/.keep", "") }
    _ = start_watching()
    move_mail("Inbox/temp{file}", "Inbox/tmp{file}")
    expect settled_rows() == [no_follow_ups, gas_on_thursday()]
  })
}

test "the watcher starts to watch a tmp once new and cur have gone" with scenarios {
  office_at(thursday_evening, emergencies_on + follow_ups_on, () => {
    _ = start_watching()
    for part in ["new", "cur"] { move_mail("Inbox/{part}", "Inbox/old {part}") }
    wait(1s)
    store("Inbox/tmp/1", smell_of_gas)
    expect settled_rows() == [no_follow_ups, gas_on_thursday()]
  })
}

type FolderName = tmp | new | cur | temp
type FolderNames = List<FolderName> where 1 <= it.size <= 3

table FileName | start: Str {
  number       | ""
  tmp          | "tmp"
  dovecot_dash | "dovecot-loft"
  dovecot_dot  | "dovecot.list"
}

type Rearranging = delivers(FolderNames, FileName) | removes(FolderNames)
type Rearrangings = List<Rearranging> where it.size <= 10

fn inbox_folder(names: [FolderName]) -> Text {
  "mail/Inbox{names.map(each => "/{each.name}").join("")}"
}

fn is_in_a_maildirs_tmp(names: [FolderName]) -> Bool {
  for at, name in names {
    above = inbox_folder(names[..at])
    is_maildir =
      main_host().edit_disk(disk => disk.is_folder("{above}/new") or disk.is_folder("{above}/cur"))
    if name is :tmp and is_maildir { return true }
  }

  false
}

test "a request is listed under any names, unless it's in a Maildir's tmp just then" (
  steps: Rearrangings,
) with scenarios {
  office_at(thursday_evening, emergencies_on + follow_ups_on, () => {
    make_the_inbox_plain()
    _ = start_watching()
    var stored = List<(FolderNames, Text)>()
    for number, step in steps {
      match step {
        :delivers(names, file) => {
          tenant = "flat{number}@home.example"
          request = Letter { ..smell_of_gas, from: tenant }
          write_file("{inbox_folder(names)}/{file.start}{number}", request.contents())
          stored.push((names, gas_on_thursday(tenant)))
        }
        :removes(names) => {
          change_files(() => io.remove_tree(system.any_path(inbox_folder(names))))
          stored.retain(((folder, _)) => folder.first_items(names.size) != names)
        }
      }

      wanted = stored.filter(((folder, _)) => not is_in_a_maildirs_tmp(folder)).map(each => each.1)
      expect settled_rows()[1..] == wanted
    }

    expect listed() == (0, saved_rows())
  })
}
