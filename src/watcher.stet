// Keeps a Mailbox up to date, from the changes that Linux reports through inotify.
import file_watch { TreeWatch }
import io
import system
import tasks
import unix { Change }
import ./config { Config }
import ./layout
import ./mailbox { Mailbox }

// A move takes several events, so the folders are only believed after they've been quiet this long.
const quiet_time = 100ms

// A long sync mustn't hold up the list for more than this.
const max_settling_time = 2s

pub type Watcher {
  top: Path,
  tree: TreeWatch,
  pub readonly mail: Mailbox,
  scanned_minute: Int,
  is_settled: Bool = false,
  has_ever_settled: Bool = false,
}

pub fn Watcher.start(top: Path, config: Config) -> Watcher {
  // The watch begins before the scan, so that nothing can change unseen between the two.
  tree = file_watch.watch_tree_filtered(
    top,
    [],
    (path, is_folder) => skips(top, config, path, is_folder),
  )
  var watcher = Watcher { top, tree, mail: Mailbox.new(top, config), scanned_minute: this_minute() }
  watcher.mail.scan()
  watcher.settle()
  watcher
}

fn skips(top: Path, config: Config, path: [u8], is_folder: Bool) -> Bool {
  not mailbox.includes(top, config, system.decode_file_name(path), is_folder)
}

fn this_minute() -> Int { Clock.now().seconds().floor_div(60) }

// Waits until the list may be out of date, which is when the mail changes or a new minute begins.
pub fn Watcher.wait(edit self) {
  if @is_settled {
    next_minute = Moment.from_seconds((@scanned_minute + 1) * 60)

    // The clock may have been set back.
    _ = @apply_next_changes(min(next_minute - Clock.now(), 1m))
  }

  // This retries failed reads, and finds what inotify doesn't report, as on a network disk.
  if this_minute() != @scanned_minute {
    @scanned_minute = this_minute()
    @mail.scan()
  }

  @settle()
}

fn Watcher.settle(edit self) {
  started = Clock.monotonic()
  @is_settled = false
  while @apply_next_changes(quiet_time) {
    if Clock.monotonic() - started >= max_settling_time { return }
  }

  @mail.forget_gone()
  @is_settled = true
  @has_ever_settled = true
}

// Returns false if nothing changed in that time.
fn Watcher.apply_next_changes(edit self, time: Duration) -> Bool {
  found = tasks.limit_waits(time, () => {
    @tree.next_skipping((path, is_folder) => skips(@top, @mail.config, path, is_folder))
  })

  changes = found else return false
  if changes.any(change => change.kind is :watch_ended) { fail io.error(@top, :missing) }

  if changes.any(may_change_a_tmp) { @tree.rescan() }
  if changes.any(needs_scan) {
    @mail.scan()
  } else {
    @mail.update(Set.of(changes.map(change => system.decode_file_name(change.name))))
  }

  true
}

// Whether a tmp is watched depends on the folders beside it.
fn may_change_a_tmp(change: Change) -> Bool {
  change.is_folder and layout.is_new_or_cur(system.decode_file_name(change.name))
}

fn needs_scan(change: Change) -> Bool {
  change.is_folder or change.name.is_empty() or change.kind is :events_lost | :unreadable
}

pub fn Watcher.warnings(self) -> List<Text> {
  var warnings = @mail.warnings()
  if not @has_ever_settled {
    warnings.push("the folders are busy, so some mail may have been missed")
  }

  warnings
}
