// Saves the list where --out leads, but never in the mail folder or over the config.
import file_details
import io
import unix { FileInfo }

pub type ListFile { path: Path, mail: Path, config: Path }

pub table Refusal | message: LogLine {
  protected       | "--out can't be in the mail folder, or be the config"
  broken_link     | "--out can't be a link to a file that doesn't exist"
}

pub Refusal is Shown {
  fn text(self) -> LogLine { @message }
}

pub fn ListFile.new(path: Path, mail: Path, config: Path) -> ListFile {
  file = ListFile { path, mail, config }
  file.check_path(path)
  file
}

fn ListFile.check_path(self, path: Path) {
  if io.is_within(path, @mail) or io.is_same_file(path, @config) { fail Refusal.protected }

  // A save would create whatever such a link names, and `is_within` can't tell where that is.
  // `stat` follows a link, and `exists` doesn't.
  if io.exists(path) and io.stat(path) is none { fail Refusal.broken_link }
}

pub fn ListFile.save(self, text: Str) {
  @check_path(@path)
  target = file_details.resolve_link(@path)
  if is_device(target) {
    @check_path(target)  // A name in /dev/fd can lead to an ordinary file.
    io.save(target, text, durable: false)
    return
  }

  // The path may have changed since it was checked. An open folder stays the same folder, and its
  // `save` follows no link.
  file_details.with_parent(target, (folder, name) => {
    if @is_protected(folder, name) { fail Refusal.protected }
    folder.save(name, text, durable: false)
  })
}

// An open folder can't save to a device such as /dev/stdout. But only the system can change its
// name.
fn is_device(path: Path) -> Bool {
  text = path.display()
  text.starts_with("/dev/") and not text.split('/').any(name => name is "shm" | "..")
}

fn ListFile.is_protected(self, folder: io.Folder, name: Str) -> Bool {
  place = match FileInfo.real_path_of(folder.handle) {
    :ok(path) => path
    :failed(reason) => fail folder.error(name, reason)
  }

  "{place}/".starts_with("{io.real_path(@mail).trim_suffix("/")}/")
    or (folder.stat(name) is some(file)
      and io.stat(@config) is some(config)
      and file.is_same_file(config))
}
