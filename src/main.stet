// waiting list MAIL --config FILE
import cli
import io
import system
import zone { Zone }
import ./board { Board }
import ./config { Config }
import ./listing
import ./watcher { Watcher }

// Lists the tenants who are still waiting for an answer, by their deadlines.
type Command =
  | list(mail: cli.File, ListOptions)  // print the list once

data ListOptions {
  config: cli.File,  // the office's addresses, hours and urgent words
  all: Bool,         // also show the conversations where it's the tenant's turn
}

Command is cli.Cli
ListOptions is cli.Cli { config as "--config FILE" }

fn find_zone(name: Text?) -> Zone? {
  zone.parse_tzif(
    if name is some(given) { system.time_zone_named(given) } else { system.time_zone() }
  )
}

fn read_config(file: cli.File) -> Config { config.parse(io.read(file.path()), find_zone) }

fn current_list(watcher: Watcher, shows_answered: Bool) -> Text {
  office = watcher.mail.config
  ranked = Board.of(watcher.mail.copies(), office.hours, office.urgency, Clock.now())
  listing.render(ranked, office.hours.zone, shows_answered, watcher.warnings())
}

// Even one look needs a watch, or it could miss a message that's renamed meanwhile.
fn list(top: Path, options: ListOptions) -> u8 {
  watcher = Watcher.start(top, read_config(options.config))
  io.write_stdout(current_list(watcher, options.all))
  if watcher.warnings().is_empty() { 0 } else { 1 }
}

fn run(command: Command) -> u8 {
  match command {
    :list(mail, options) => list(mail.path(), options)
  }
}

fn main() -> u8 {
  command = cli.read<Command>("waiting") catch e { return cli.report(e) }
  run(command) catch failure {
    match failure {
      config.Invalid(e) => io.report(2, "waiting: in the config: {system.unquoted_line(e.reason)}")
      io.Error(e) => io.report(2, "waiting: {e}")
    }
  }
}
