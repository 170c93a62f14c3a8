// Saving the list with --out, which must never change the mail or the config.
import file_details
import io
import sim
import system
import server/scenarios { main_host, read_file, remove_file, run_command, wait, write_file }
import ./letters { dripping_tap, gas_on_thursday, smell_of_gas, tap_on_thursday, tap_row }
import ./office {
  change_files, emergencies_on, follow_ups_on, move_mail, no_follow_ups, office_at, saved_rows,
  settled_rows, start_watching, store, thursday_evening, tuesday_noon,
}

test "a full disk keeps the old list until there's room" with scenarios {
  office_at(tuesday_noon, () => {
    store("Finished/cur/1", dripping_tap)
    process = start_watching()
    main_host().edit_disk(disk => { disk.free_bytes = 0 })
    move_mail("Finished/cur/1", "Inbox/cur/1")
    expect settled_rows().is_empty() and process.stderr().contains("the list is out of date")

    main_host().edit_disk(disk => { disk.free_bytes = 1 << 20 })
    wait(1m)
    expect saved_rows() == [tap_row("Wed 06 Jan 10:00 9h01")]
  })
}

test "a list that can't be saved at the start is an error" with scenarios {
  office_at(tuesday_noon, () => {
    result = run_command("watch mail --config office.json --out nowhere/list.txt")
    expect result.exit_code == 2 and result.stderr.contains("no such file or folder")
  })
}

test "the list can't replace a message or the config" with scenarios {
  office_at(tuesday_noon, () => {
    result =
      run_command("watch mail --config office.json --out {each("mail/Inbox/cur/1", "office.json")}")
    expect result.exit_code == 2 and result.stderr.contains("--out can't be")
  })
}

// A name on the way to out/office.json, and a link to put in its place.
table Diversion        | at: Str           | target: Str {
  to_a_message         | "out/office.json" | "../mail/Inbox/cur/ann"
  to_the_config        | "out/office.json" | "../office.json"
  to_an_unused_name    | "out/office.json" | "../mail/Inbox/cur/unused"
  into_the_inbox       | "out"             | "mail/Inbox/cur"
  into_the_mail_folder | "out"             | "mail"
  onto_the_config      | "out"             | "."
}

fn Diversion.make(self) {
  change_files(() => {
    io.rename(system.any_path(@at), "aside", durable: false)
    file_details.make_symlink(system.any_path(@target), system.any_path(@at))
  })
}

fn Diversion.undo(self) {
  change_files(() => {
    io.remove(system.any_path(@at), durable: false)
    if @at == "out" { io.rename("aside", "out", durable: false) }
  })
}

// The list has the config's name, so that a link to a folder can lead to the config too.
const into_out = "--out out/office.json"

// Returns the config, and every file in the mail folder.
fn protected_files() -> Map<Text, List<u8>> {
  main_host().edit_disk(disk => {
    disk.files.filter((path, _) => path.starts_with("mail/") or path == "office.json")
  })
}

test "a link that appears later can't lead the list into the mail or the config" with scenarios {
  office_at(thursday_evening, emergencies_on + follow_ups_on, () => {
    store("Inbox/cur/ann", smell_of_gas)
    write_file("out/.keep", "")
    process = start_watching(into_out)
    expect saved_rows("out/office.json") == [no_follow_ups, gas_on_thursday()]

    diversion = each(Diversion.all)
    diversion.make()
    store("Inbox/cur/tap", dripping_tap)
    before = protected_files()
    wait(1s)
    expect protected_files() == before
    expect process.stderr().contains("the list is out of date") and process.exit_code() is none

    diversion.undo()
    wait(1m)
    expect saved_rows("out/office.json") == [no_follow_ups, tap_on_thursday, gas_on_thursday()]
  })
}

// A look at the path before each save isn't enough, since the link may come just after that.
test "the mail and the config are never changed, at whatever moment a link appears" with scenarios {
  office_at(thursday_evening, emergencies_on + follow_ups_on, () => {
    store("Inbox/cur/ann", smell_of_gas)
    write_file("out/.keep", "")
    process = start_watching(into_out)

    (diversion, operation) = (each(Diversion.all), each(1..=60))
    (before, diverted) = sim.pause_at_file_operation(
      operation,
      1m,
      () => {
        store("Inbox/cur/tap", dripping_tap)
        delivered = protected_files()
        wait(1s)
        delivered
      },
      _ => diversion.make(),
    )

    if operation == 60 { expect diverted is none }  // So no moment was left out.
    wait(1m)
    expect protected_files() == before and process.exit_code() is none

    // A link that comes just before a save's rename is itself replaced, and the list stays current.
    is_current = read_file("out/office.json")?.starts_with("Thu 07 Jan 2027 18:01") == true
    expect process.stderr().contains("the list is out of date") != is_current
  })
}

test "a link to a safe place is followed, wherever it leads at each save" with scenarios {
  office_at(thursday_evening, emergencies_on + follow_ups_on, () => {
    for path in ["out/.keep", "one/list", "two/list"] { write_file(path, "") }
    change_files(() => file_details.make_symlink("../one/list", "out/office.json"))
    process = start_watching(into_out)
    store("Inbox/cur/ann", smell_of_gas)
    wait(1s)

    change_files(() => {
      io.remove("out/office.json")
      file_details.make_symlink("../two/list", "out/office.json")
    })

    remove_file("mail/Inbox/cur/ann")
    remove_file("office.json")
    wait(1s)
    expect saved_rows("one/list") == [no_follow_ups, gas_on_thursday()]
    expect saved_rows("two/list") == [no_follow_ups] and process.stderr() == ""
  })
}
