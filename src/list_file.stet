// Saves the list where --out leads, but never in the mail folder or over the config.
import file_details
import io
import unix { FileInfo }

pub type ListFile { path: Path, mail: Path, config: Path }

pub table Refusal | message: LogLine {
  protected       | "--out can't be in the mail folder, or be the config"
  broken_link     | "--out can't be a link to a file that doesn't exist"
}

pub Refusal is Shown {
  fn text(self) -> LogLine { @message }
}

// Somewhere that the list might go. Another program can change where a path leads at any moment, by
// putting a link in it. But a folder that's open stays the same folder.
type Place = at_path(Path) | in_open_folder(folder: read io.Folder, name: Str)

fn ListFile.check(self, place: Place) {
  if place.is_within(@mail) or place.is_same_file(@config) { fail Refusal.protected }

  // A save would create whatever such a link names, and `is_within` can't tell where that is.
  if place.is_broken_link() { fail Refusal.broken_link }
}

// Refuses a wrong --out before any mail is read.
pub fn ListFile.new(path: Path, mail: Path, config: Path) -> ListFile {
  file = ListFile { path, mail, config }
  file.check(:at_path(path))
  file
}

pub fn ListFile.save(self, text: Str) {
  target = @target()
  if is_device(target) { @save_to_device(target, text) } else { @save_in_folder(target, text) }
}

// Returns where --out leads now. A link may have appeared since the last save, and a broken one has
// to be refused before it's resolved, when it would look like any new file.
fn ListFile.target(self) -> Path {
  @check(:at_path(@path))
  file_details.resolve_link(@path)
}

// A link may appear just after `target` has looked. So this checks the very folder that it writes
// in.
fn ListFile.save_in_folder(self, target: Path, text: Str) {
  file_details.with_parent(target, (folder, name) => {
    @check(:in_open_folder(folder, name))
    folder.save(name, text, durable: false)
  })
}

// An open folder can't save to a device such as /dev/stdout, so this goes by its path. It's checked
// because a link to /dev/fd may have appeared just after `target` looked, and a name there can lead
// to any file that's open, even a message.
fn ListFile.save_to_device(self, device: Path, text: Str) {
  @check(:at_path(device))
  io.save(device, text, durable: false)
}

// Saving by a path is only safe in /dev, where an ordinary user can't make a link between the check
// and the save. But anyone can make one in /dev/shm, and `..` can lead out of /dev.
fn is_device(path: Path) -> Bool {
  text = path.display()
  text.starts_with("/dev/") and not text.split('/').any(name => name is "shm" | "..")
}

fn Place.is_within(self, top: Path) -> Bool {
  match self {
    :at_path(path) => io.is_within(path, top)
    :in_open_folder(folder, name) => match FileInfo.real_path_of(folder.handle) {
      :ok(real) => "{real}/".starts_with("{io.real_path(top).trim_suffix("/")}/")
      :failed(reason) => fail folder.error(name, reason)
    }
  }
}

fn Place.is_same_file(self, other: Path) -> Bool {
  match self {
    :at_path(path) => io.is_same_file(path, other)
    :in_open_folder(folder, name) =>
      folder.stat(name) is some(here) and io.stat(other) is some(there) and here.is_same_file(there)
  }
}

// Whether a save would follow a link to a file that doesn't exist.
fn Place.is_broken_link(self) -> Bool {
  match self {
    :at_path(path) => io.exists(path) and io.stat(path) is none  // Only `stat` follows a link.
    :in_open_folder(_, _) => false                               // Its `save` follows none.
  }
}
