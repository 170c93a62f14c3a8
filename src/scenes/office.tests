// The tests in this folder run the real main on a simulated machine, in the example's office. Each
// file has one topic, apart from this one and letters.tests, which have the helpers that they
// share.
import io
import server/scenarios {
  CommandResult, HostProcess, checkpoint, main_host, move_clock, read_file, run_command,
  start_command, wait, write_file,
}
import ../main { run_main }
import ../samples { moment }
import ./letters { Letter, answer, dripping_tap }

pub const tuesday_noon = moment("2027-01-05T12:00:00Z")
pub const thursday_evening = moment("2027-01-07T18:00:00Z")
pub const sunday_noon = moment("2027-01-10T12:00:00Z")  // a day after the office closed

pub const emergencies_on: List<Text> = [
  `"emergency_words": {"gas": 0.5, "flood*": 2, "no water": 24}`,
]

pub const follow_up_hours = `"follow_up_hours": 21`

pub const follow_ups_on: List<Text> = [
  follow_up_hours,
  `"follow_up_words": {"leak*": 7, "mould": 14}`,
]

// Runs a scene that starts at `now`, with empty Maildirs and these settings added to the config.
pub fn office_at(now: Moment, settings: [Text] = [], scene: fn()) {
  scenarios.run(run_main, autostart: false, files: [("office.json", config_with(settings))], () => {
    set_clock(now)
    for folder in ["Inbox", "Sent", "Finished"] {
      for part in ["tmp", "new", "cur"] { write_file("mail/{folder}/{part}/.keep", "") }
    }

    scene()
  })
}

pub fn set_clock(now: Moment) { move_clock(now - Moment.from_ms(checkpoint().at)) }

const example_config: [u8] = embed "../../example/office.json"

fn config_with(settings: [Text]) -> List<u8> {
  concat(["\{", settings.map(setting => "{setting},").join(""), example_config[1..]])
}

// Replaces the settings that were added to the example's config.
pub fn configure(settings: [Text]) { write_file("office.json", config_with(settings)) }

// Changes one of the example's own settings.
pub fn edit_config(text: Str, replacement: Str) {
  config = read_file("office.json") else panic("there's no config")
  expect config.contains(text)
  write_file("office.json", config.replace(text, replacement))
}

// Storing and moving mail. These paths are inside the mail folder.

pub fn store(path: Str, letter: Letter) { write_file("mail/{path}", letter.contents()) }

// Stores Ann's request and Monday's answer to it, which ends with these lines.
pub fn store_answered_tap(ending: Str = "") {
  store("Inbox/cur/tap", dripping_tap)
  store("Sent/cur/answer", Letter { ..answer, text: "{answer.text}\n{ending}" })
}

// Stores two copies of a message, and tries them under each other's names too.
pub fn store_copies(one: Letter, another: Letter) {
  (first, second) = each(("a", "b"), ("b", "a"))
  store("Inbox/cur/{first}", one)
  store("Inbox/cur/{second}", another)
}

pub fn move_mail(from: Str, to: Str) {
  change_files(() => io.Folder.open_to_edit("mail").rename(from, to, durable: false))
}

// Acts as another program on the simulated machine.
pub fn change_files(change: fn() fails io.Error) {
  main_host().run_function(() => {
    change() catch e { panic("{e}") }
  })
}

// Running `list`.

pub fn run_list(options: Str = "") -> CommandResult {
  run_command("list mail --config office.json {options}")
}

// Returns the lines below the summary, without the waiting table's heading or any padding.
pub fn rows(list_text: Str) -> List<Text> {
  lines = list_text.lines().map(line => line.words().list().join(" "))
  lines[1..].filter(line => line != "" and not line.starts_with("DUE"))
}

// Returns the exit code of `list`, and its warnings and rows.
pub fn listed() -> (Int, List<Text>) {
  result = run_list()
  (result.exit_code, rows(result.stdout))
}

// Returns the rows of the follow-ups' table, from a list that has no warning.
pub fn follow_up_rows() -> List<Text> {
  (exit_code, lines) = listed()
  expect exit_code == 0
  lines[(lines.find(follow_up_heading) else return []) + 1..]
}

// Returns the summary's counts, from a list that has no warning.
pub fn counts() -> Text {
  result = run_list()
  expect result.exit_code == 0
  result.stdout.lines()[0].cut_text(": ").1 else panic("there's no summary")
}

pub const one_finished = "0 waiting (0 late), 0 answered, 1 finished"
pub const no_follow_ups = "0 to follow up (0 late)"
pub const follow_up_heading = "FOLLOW UP SILENT OPEN WHY TENANT SUBJECT"

// Running `watch`.

pub fn start_watching(options: Str = "--out list.txt") -> HostProcess {
  process = start_command("watch mail --config office.json {options}")
  wait(1s)
  process
}

pub fn saved_rows(path: Str = "list.txt") -> List<Text> {
  rows(read_file(path) else panic("there's no list"))
}

// Gives the watcher time to notice a change first.
pub fn settled_rows() -> List<Text> {
  wait(1s)
  saved_rows()
}
