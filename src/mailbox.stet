// What's known about the files in the watched folders. Nothing here is saved, since the mail itself
// says all that the list needs.
import io
import ./config { Config }
import ./layout { Role }
import ./message { Message }
import ./reader

// `message` is none if the file isn't mail.
type MailFile { role: Role, stat: io.Stat, message: Message? }

// Paths are relative to `top`.
pub type Mailbox {
  top: Path,
  config: Config,
  files: Map<Text, MailFile> = Map(),
  unreadable: Map<Text, io.Error> = Map(),
  missing_folders: Set<Text> = Set(),
}

pub fn Mailbox.new(top: Path, config: Config) -> Mailbox { Mailbox { top, config } }

// Looks at every watched folder.
pub fn Mailbox.scan(edit self) {
  folder = io.Folder.open_to_read(@top)
  @missing_folders = Set.of(@config.layout.roles.keys().filter(path => path != ""))
  for name in folder.list_names() { @visit(folder, name) }
}

// A name that can't be read mustn't hide the others in its folder, as it would in `io.walk`.
fn Mailbox.visit(edit self, folder: io.Folder, path: Str) {
  @load(folder, path) catch e {
    if e.reason is not :missing { @unreadable[path] = e }
  }
}

fn Mailbox.load(edit self, folder: io.Folder, path: Str) {
  stat = folder.stat(path) else return
  if stat.kind is :folder {
    if not @config.layout.includes(path, is_folder: true) { return }
    @missing_folders.swap_remove(path)
    for name in folder.list_names(path) { @visit(folder, "{path}/{name}") }
    return
  }

  role = @config.layout.role_of_file(path) else return
  bytes = folder.read(path)
  message = reader.read_message(bytes, @config.people, @config.urgency, @config.hours.zone)
  @files[path] = MailFile { role, stat, message }
}

fn MailFile.as_copy(self, path: Str) -> Message? {
  message = try @message
  if message.author is :office and layout.has_draft_flag(path) { return none }
  Message { ..message, is_filed: @role is :finished }
}

pub fn Mailbox.copies(self) -> List<Message> {
  @files.filter_map((path, file) => file.as_copy(path))
}

// Returns whatever may have made the list wrong.
pub fn Mailbox.warnings(self) -> List<Text> {
  var warnings = Set<Text>()
  for path in @missing_folders { warnings.add("there's no folder {path}") }
  for _, e in @unreadable { warnings.add(e.unquoted()) }
  for path, file in @files {
    match file.message {
      some(message) => if file.role is :sent and message.author is :tenant {
        warnings.add("there's sent mail from {message.address}, which isn't an office address")
      }
      none => if layout.is_in_maildir(path) or path.ends_with(".eml") {
        warnings.add("{path} has no sender, or its header is incomplete")
      }
    }
  }

  warnings.keys().sorted()
}
