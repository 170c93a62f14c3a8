// What's known about the files in the watched folders. Nothing here is saved, since the mail itself
// says all that the list needs.
import io
import tasks
import ./config { Config }
import ./layout { Role }
import ./message { Message }
import ./reader

type MailFile { role: Role, stat: io.Stat, is_gone: Bool = false }

type Reading = mail(Message) | damaged_mail | unknown

type Contents { reading: Reading, has_several_messages: Bool }

// Paths are relative to `top`.
pub type Mailbox {
  top: Path,
  pub readonly config: Config,
  files: Map<Text, MailFile> = Map(),
  // A rename or a hard link keeps a file's Stat, so it isn't read again.
  contents: Map<io.Stat, Contents> = Map(),
  unreadable: Map<Text, io.Error> = Map(),
  missing_folders: Set<Text> = Set(),
}

pub fn Mailbox.new(top: Path, config: Config) -> Mailbox { Mailbox { top, config } }

// Looks at every watched folder.
pub fn Mailbox.scan(edit self) {
  folder = io.Folder.open_to_read(@top)
  for _, edit file in @files { file.is_gone = true }
  @unreadable.clear()
  @missing_folders = Set.of(@config.layout.roles.keys().filter(path => path != ""))
  for name in folder.list_names() { @visit(folder, name) }
}

// Looks again at just these files.
pub fn Mailbox.update(edit self, paths: Set<Text>) {
  folder = io.Folder.open_to_read(@top)
  for path in paths {
    if edit @files.get(path) is some(file) { file.is_gone = true }
    @unreadable.swap_remove(path)
    @visit(folder, path)
  }
}

// A file that's gone may be on its way to a name that hasn't been seen yet, so it counts as one
// more copy until this is called. Call it when the folders have been quiet.
pub fn Mailbox.forget_gone(edit self) {
  @files.retain((_, file) => not file.is_gone)
  in_use = Set.of(@files.map((_, file) => file.stat))
  @contents.retain((stat, _) => in_use.has(stat))
}

// A name that can't be read mustn't hide the others in its folder, as it would in `io.walk`.
fn Mailbox.visit(edit self, folder: io.Folder, path: Str) {
  if not tasks.yield_now() { fail folder.error(path, :canceled) }
  @load(folder, path) catch e {
    if e.reason is :canceled { fail e }
    if e.reason is not :missing { @unreadable[path] = e }
  }
}

// If that can't be told, the answer is no. A tmp beside it is then read, or gets a warning.
fn has_folder(top: Path, path: Str) -> Bool {
  stat = io.Folder.open_to_read(top).stat(path) catch _ { none }
  stat?.kind == :folder
}

// Whether this path has to be read and watched, as the folders are now.
pub fn includes(top: Path, config: Config, path: Str, is_folder: Bool) -> Bool {
  config.layout.includes(path, is_folder, beside => has_folder(top, beside))
}

fn Mailbox.load(edit self, folder: io.Folder, path: Str) {
  stat = folder.stat(path) else return
  if stat.kind is :folder {
    if not includes(@top, @config, path, is_folder: true) { return }
    @missing_folders.swap_remove(path)
    for name in folder.list_names(path) { @visit(folder, "{path}/{name}") }
    return
  }

  role = @config.layout.role_of_file(path, beside => has_folder(@top, beside)) else return
  known = if @contents.has(stat) { stat } else { @read_contents(folder.open(path)) }
  @files[path] = MailFile { role, stat: known }
}

// Returns the open file's own Stat, since its name may have just passed to it from another file.
fn Mailbox.read_contents(edit self, file: io.File) -> io.Stat {
  stat = file.stat()
  bytes = file.read_all()
  found = reader.read_message(
    bytes, @config.people, @config.urgency, @config.follow_up_limit, @config.hours.zone,
  )
  reading: Reading = match found {
    some(message) => :mail(message)
    none => if reader.looks_like_mail(bytes) { :damaged_mail } else { :unknown }
  }

  @contents[stat] = Contents { reading, has_several_messages: reader.holds_several_messages(bytes) }
  stat
}

// Returns the ID and sender of each message that's in an inbox, and isn't trashed there.
fn Mailbox.kept_in_inbox(self) -> Set<(Text, Text)> {
  var kept = Set<(Text, Text)>()
  for path, file in @files {
    if file.role is :inbox
        and not layout.has_trashed_flag(path)
        and @contents[file.stat].reading is :mail(message) {
      kept.add((message.id, message.address))
    }
  }

  kept
}

pub fn Mailbox.copies(self) -> List<Message> {
  kept = @kept_in_inbox()
  @files.filter_map((path, file) => {
    :mail(message) = @contents[file.stat].reading else return none
    if message.author is :office and layout.has_draft_flag(path) { return none }

    // Some programs move a message by copying it, and flagging the original as trashed.
    is_moved_back = layout.has_trashed_flag(path) and kept.has((message.id, message.address))
    Message { ..message, is_filed: file.role is :finished and not is_moved_back }
  })
}

// Returns whatever may have made the list wrong.
pub fn Mailbox.warnings(self) -> List<Text> {
  var warnings = Set<Text>()
  for path in @missing_folders { warnings.add("there's no folder {path}") }
  for _, e in @unreadable { warnings.add(e.unquoted()) }
  for path, file in @files {
    contents = @contents[file.stat]
    if contents.has_several_messages {
      warnings.add("{path} holds several messages, and only the first is read")
    }

    match contents.reading {
      :mail(message) => if file.role is :sent
          and message.author is :tenant
          and not message.is_redirected {
        warnings.add("there's sent mail from {message.address}, which isn't an office address")
      }
      :unknown if not layout.is_named_as_mail(path) => {}
      :damaged_mail | :unknown => warnings.add("{path} has no sender, or its header is incomplete")
    }
  }

  warnings.keys().sorted()
}
