// waiting list MAIL --config FILE [--all]
// waiting watch MAIL --config FILE [--all] [--out FILE]
import cli
import io
import sockets
import system
import tasks
import zone { Zone }
import ./board { Board }
import ./config { Config }
import ./list_file { ListFile }
import ./listing
import ./output
import ./watcher { Watcher }

// Nothing is written, renamed or removed, apart from the list itself.
claim never uses files except [files.read, ListFile.save]

// Lists the tenants who are still waiting for an answer, by their deadlines.
type Command =
  | list(mail: cli.File, ListOptions)    // print the list once
  | watch(mail: cli.File, WatchOptions)  // keep the list current until it's stopped

data ListOptions {
  config: cli.File,  // the office's addresses, hours and urgent words
  all: Bool,         // also show the conversations where it's the tenant's turn
}

data WatchOptions {
  config: cli.File,  // the office's addresses, hours and urgent words
  all: Bool,         // also show the conversations where it's the tenant's turn
  out: cli.File?,    // keep the list in this file, and don't print it
}

Command is cli.Cli
ListOptions is cli.Cli { config as "--config FILE" }
WatchOptions is cli.Cli { config as "--config FILE", out as "--out FILE" }

fn find_zone(name: Text?) -> Zone? {
  zone.parse_tzif(
    if name is some(given) { system.time_zone_named(given) } else { system.time_zone() }
  )
}

fn read_config(file: cli.File) -> Config { config.parse(io.read(file.path()), find_zone) }

fn current_list(watcher: Watcher, shows_answered: Bool) -> Text {
  office = watcher.mail.config
  ranked = Board.of(
    watcher.mail.copies(),
    office.hours,
    office.urgency,
    office.follow_up_limit,
    Clock.now(),
  )
  listing.render(ranked, office.hours.zone, shows_answered, watcher.warnings())
}

// Even one look needs a watch, or it could miss a message that's renamed meanwhile.
fn list(top: Path, options: ListOptions) -> u8 {
  watcher = Watcher.start(top, read_config(options.config))
  io.write_stdout(current_list(watcher, options.all))
  if watcher.warnings().is_empty() { 0 } else { 1 }
}

fn keep_current(top: Path, options: WatchOptions, file: ListFile?) {
  var watcher = Watcher.start(top, read_config(options.config))
  var display = output.Output.new(file)
  while not tasks.is_canceled() {
    display.show(current_list(watcher, options.all))
    watcher.wait()
  }
}

fn watch(top: Path, options: WatchOptions) -> u8 {
  file = options.out.map(out => ListFile.new(out.path(), top, options.config.path()))
  (_, received) = sockets.until_signal([:int, :term, :hup], 5s, () => {
    // A signal also makes file calls fail, which isn't worth reporting.
    keep_current(top, options, file) catch e {
      if not tasks.is_canceled() { fail e }
    }
  })

  if received is some(signal) { Signals.exit_with_signal(signal) }
  0
}

fn run(command: Command) -> u8 {
  match command {
    :list(mail, options) => list(mail.path(), options)
    :watch(mail, options) => watch(mail.path(), options)
  }
}

fn main() -> u8 {
  command = cli.read<Command>("waiting") catch e { return cli.report(e) }
  run(command) catch failure {
    match failure {
      config.Invalid(e) => io.report(2, "waiting: in the config: {system.unquoted_line(e.reason)}")
      list_file.Refusal(e) => io.report(2, "waiting: {e}")
      io.Error(e) => io.report(2, "waiting: {e}")
    }
  }
}
