// Says which paths below the top of the mail store hold mail. It suits Maildir, where messages are
// in a folder's new/ and cur/, and plain folders of files. A path alone doesn't say which of those
// a tmp is part of, so the rules ask `has_folder` what's beside it.

pub type Role = inbox | sent | finished

// `roles` has each watched folder's path, which is "" for the top itself. `ignored` has the names
// of the subfolders to leave out.
pub data Layout { roles: Map<Text, Role>, ignored: List<Text> }

// Returns a path's folder and its last name.
fn split_path(path: Str) -> (Str, Str) {
  (before, after) = path.cut_last('/')
  if after is some(name) { (before, name) } else { ("", path) }
}

// Whether this is one of the two folders in which a Maildir keeps its messages.
pub fn is_new_or_cur(folder: Str) -> Bool { split_path(folder).1 is "new" | "cur" }

// Whether only a message would have this path.
pub fn is_named_as_mail(file: Str) -> Bool {
  is_new_or_cur(split_path(file).0) or file.ends_with(".eml")
}

fn flags_of(file: Str) -> Str { split_path(file).1.cut_text(":2,").1 else "" }

pub fn has_draft_flag(file: Str) -> Bool { flags_of(file).has('D') }

pub fn has_trashed_flag(file: Str) -> Bool { flags_of(file).has('T') }

// Thunderbird keeps the subfolders of X beside it in X.sbd, and KMail in .X.directory. Given such a
// container's path, this returns X's.
fn owner_of(container: Str) -> Text? {
  name = split_path(container).1
  owner = name.strip_suffix(".sbd") else try name.strip_prefix(".")?.strip_suffix(".directory")
  if owner.is_empty() { none } else { "{container.trim_suffix(name)}{owner}" }
}

// A subfolder takes the role of the nearest watched folder above it. The top's subfolders don't,
// since they're the account's other folders.
fn Layout.role_of_folder(self, folder: Str, has_folder: fn(Str) -> Bool) -> Role? {
  if @roles.get(folder) is some(role) { return role }
  (parent, name) = split_path(folder)
  if name is "new" | "cur" { return @role_of_folder(parent, has_folder) }
  if name == "tmp" and is_maildir(parent, has_folder) { return none }

  if owner_of(folder) is some(owner) and not @ignores(name) {
    if @role_of_folder(owner, has_folder) is some(role) { return role }

    // .Finished.directory may still be a subfolder of .Finished.
    if not name.starts_with(".") { return none }
  }

  // Maildir++ spells the subfolder Finished/2026 as .Finished.2026.
  if name.starts_with(".") {
    (_, some(last)) = name[1..].cut_last('.') else return none
    return @role_of_subfolder(folder[..folder.size - last.size - 1], last, has_folder)
  }

  @role_of_subfolder(parent, name, has_folder)
}

// A container is never one, whatever its subfolders are called.
fn is_maildir(folder: Str, has_folder: fn(Str) -> Bool) -> Bool {
  owner_of(folder) is none
    and ["new", "cur"].any(name => has_folder("{folder}/{name}".trim_prefix("/")))
}

fn Layout.role_of_subfolder(self, parent: Str, name: Str, has_folder: fn(Str) -> Bool) -> Role? {
  if parent.is_empty() or @ignores(name) { none } else { @role_of_folder(parent, has_folder) }
}

fn Layout.ignores(self, name: Str) -> Bool { @ignored.any(each => each.equals_no_case_ascii(name)) }

pub fn Layout.role_of_file(self, file: Str, has_folder: fn(Str) -> Bool) -> Role? {
  (folder, name) = split_path(file)
  is_index = (name.starts_with("dovecot.index") or name.starts_with("dovecot.list.index"))
    and not is_named_as_mail(file)
  if is_index or name.starts_with(".") { none } else { @role_of_folder(folder, has_folder) }
}

// Whether this path may be a message, or a folder that may have one somewhere below it.
pub fn Layout.includes(self, path: Str, is_folder: Bool, has_folder: fn(Str) -> Bool) -> Bool {
  if not is_folder { return @role_of_file(path, has_folder) is not none }
  @role_of_folder(path, has_folder) is not none
    or @roles.any((folder, _) => folder.starts_with("{path}/"))
}
