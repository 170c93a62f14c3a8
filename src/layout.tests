fn layout_of(roles: [(Text, Role)]) -> Layout {
  Layout { roles: Map.of_pairs(roles), ignored: ["Drafts"] }
}

// Every folder has its new and cur.
fn all_maildirs(folder: Str) -> Bool { is_new_or_cur(folder) }

test "a file has the role of the nearest watched folder" {
  layout = layout_of([("work/INBOX", :inbox), ("work/INBOX/Done", :finished)])
  expect layout.role_of_file(
    "work/INBOX/{each("1.eml", "new/1", "Flat 4/cur/1:2,S")}",
    all_maildirs,
  ) == :inbox
  expect layout.role_of_file("work/INBOX/Done/2026/cur/1", all_maildirs) == :finished
  expect layout.includes("work", is_folder: true, has_folder: all_maildirs)
    and not layout.includes("wo", is_folder: true, has_folder: all_maildirs)
  expect not layout.includes("work/1", is_folder: false, has_folder: all_maildirs)
}

test "unfinished deliveries, drafts and indexes aren't mail" {
  name = each("tmp/1", "drafts/cur/1", ".uidvalidity", ".index/1", "dovecot.index")
  expect layout_of([("INBOX", :inbox)]).role_of_file("INBOX/{name}", all_maildirs) is none
}

test "in Maildir++, the inbox is the top folder" {
  layout = layout_of([("", :inbox), (".Finished", :finished)])
  expect layout.role_of_file("cur/1", all_maildirs) == :inbox
  expect layout.role_of_file(".Finished.2026/cur/1", all_maildirs) == :finished
  expect layout.role_of_file(
    each(".Trash/cur/1", "Other/cur/1", ".Finished.Drafts/cur/1"),
    all_maildirs,
  ) is none
}

type Nesting = plain | thunderbird | kmail

table Subfolder | title: Str {
  flat          | "Flat 4"
  dotted        | "St. Ann's"
  done          | "Done"
  drafts        | "DRAFTS"
}

// The config lists each folder that's called Done.
test "a subfolder has the same role however each level of it is stored" (
  levels: List<(Nesting, Subfolder)>,
) {
  var beside: Text = each("", "work/"), name: Text = "Inbox", role: Role? = :inbox
  var layout = layout_of([("{beside}Inbox", :inbox)])
  for (nesting, subfolder) in levels {
    beside += match nesting {
      :plain => "{name}/"
      :thunderbird => "{name}.sbd/"
      :kmail => ".{name}.directory/"
    }

    name = subfolder.title
    if subfolder is :drafts { role = none }
    if subfolder is :done {
      layout.roles["{beside}{name}"] = :finished
      role = :finished
    }
  }

  file = "{beside}{name}/{each("cur/1", "1.eml")}"
  expect layout.role_of_file(file, all_maildirs) == role
  expect layout.role_of_file("{beside}{name}/tmp/1", all_maildirs) is none

  // A scan has to enter every folder on the way.
  for at, byte in file.bytes {
    if byte == '/' and role is not none {
      expect layout.includes(file[..at], is_folder: true, has_folder: all_maildirs)
    }
  }
}

test "a folder that only looks like a subfolder isn't watched" {
  folder = each(
    "Inbox.old",
    "Inbox.Flat 4",
    "Inbox/.Flat 4",
    "Inbox.old.sbd/4",
    "Inbox.directory/4",
    ".Inbox.sbd/4",
    ".sbd/4",
    "..directory/4",
  )
  expect layout_of([("", :sent), ("Inbox", :inbox)]).role_of_file("{folder}/cur/1", all_maildirs)
    is none
}

test "a container that the config lists or ignores is as the config says" {
  var layout = layout_of([("Inbox", :inbox), ("Inbox.sbd", :finished)])
  layout.ignored.push("Oak.sbd")
  expect layout.role_of_file("Inbox.sbd/{each("4", "Elm.sbd/4")}/cur/1", all_maildirs) == :finished
  expect layout.role_of_file("Inbox/Oak.sbd/4/cur/1", all_maildirs) is none
}

test "no mail is lost to a name that means something elsewhere" {
  file = each(
    "Inbox.sbd/tmp/cur/1",
    "Inbox.sbd/new/cur/1",
    "Inbox.sbd/Flat 4",
    "Inbox/Oak.sbd/1.eml",
    ".Repairs.directory/cur/1",
  )
  expect layout_of([("Inbox", :inbox), (".Repairs", :inbox)]).role_of_file(file, all_maildirs)
    == :inbox
}

test "a tmp that isn't a Maildir's has subfolders as any folder does" {
  file = "Inbox/{each("tmp", "tmp.sbd", ".tmp.directory")}/Flat 4/1"
  expect layout_of([("Inbox", :inbox)]).role_of_file(file, _ => false) == :inbox
}

expect has_draft_flag("Sent/cur/1:2,DS") and not has_draft_flag("Sent/cur/D:2,S")
