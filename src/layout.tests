fn layout_of(roles: [(Text, Role)]) -> Layout {
  Layout { roles: Map.of_pairs(roles), ignored: ["Drafts"] }
}

test "a file has the role of the nearest watched folder" {
  layout = layout_of([("work/INBOX", :inbox), ("work/INBOX/Done", :finished)])
  expect layout.role_of_file("work/INBOX/{each("1.eml", "new/1", "Flat 4/cur/1:2,S")}") == :inbox
  expect layout.role_of_file("work/INBOX/Done/2026/cur/1") == :finished
  expect layout.includes("work", is_folder: true) and not layout.includes("wo", is_folder: true)
  expect not layout.includes("work/1", is_folder: false)
}

test "unfinished deliveries, drafts and indexes aren't mail" {
  name = each("tmp/1", "drafts/cur/1", ".uidvalidity", ".index/1", "dovecot.index")
  expect layout_of([("INBOX", :inbox)]).role_of_file("INBOX/{name}") is none
}

test "in Maildir++, the inbox is the top folder" {
  layout = layout_of([("", :inbox), (".Finished", :finished)])
  expect layout.role_of_file("cur/1") == :inbox
  expect layout.role_of_file(".Finished.2026/cur/1") == :finished
  expect layout.role_of_file(each(".Trash/cur/1", "Other/cur/1", ".Finished.Drafts/cur/1")) is none
}

expect has_draft_flag("Sent/cur/1:2,DS") and not has_draft_flag("Sent/cur/D:2,S")
