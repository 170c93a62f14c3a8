// The warnings at the top of the list, and the files that get none.
import server/scenarios { main_host, write_file }
import ./letters { Letter, ann, answer, bob, desk, dripping_tap, tap_on_tuesday }
import ./office { listed, office_at, store, tuesday_noon }

// Files that aren't whole messages.

fn incomplete_warning(path: Str) -> Text {
  "warning: {path} has no sender, or its header is incomplete"
}

test "mail that can't be read gets a warning, and the rest is listed" with scenarios {
  office_at(tuesday_noon, () => {
    store("Inbox/cur/1", dripping_tap)
    write_file("mail/Inbox/cur/2", "From: ann")
    store("Inbox/cur/3", Letter { ..dripping_tap, id: "secret" })
    write_file("mail/Inbox/maildirsize", "0 0")
    main_host().edit_disk(disk => { disk.denied = ["mail/Inbox/cur/3"] })
    denied_warning = "warning: mail/Inbox/cur/3: access is denied"
    expect listed() == (1, [incomplete_warning("Inbox/cur/2"), denied_warning, tap_on_tuesday])
  })
}

test "a request in a plain folder isn't skipped for its name, or in silence" with scenarios {
  office_at(tuesday_noon, () => {
    store("Inbox/dovecote roof.eml", dripping_tap)
    write_file("mail/Inbox/12", "From: {bob}\nSubject: I smell gas\n")
    expect listed() == (1, [incomplete_warning("Inbox/12"), tap_on_tuesday])
  })
}

test "a request is listed or warned of, whatever it's called and wherever it's cut" (cut: u8)
    with scenarios {
  office_at(tuesday_noon, () => {
    name = each("12", "tap.txt", "dovecote", "dovecot-lane.eml", "cur/dovecot.1:2,S", "Flat 4/tap")
    whole = "Received: by oak.example; 4 Jan 2027 10:00 +0000\n{dripping_tap.contents()}"
    text = whole.first_bytes("Received:".size + Int(cut))
    write_file("mail/Inbox/{name}", text)
    warning = incomplete_warning("Inbox/{name}")
    expect listed() == if text.contains("\n\n") { (0, [tap_on_tuesday]) } else { (1, [warning]) }
  })
}

test "a mail program's own files get no warning" with scenarios {
  office_at(tuesday_noon, () => {
    write_file("mail/Inbox/dovecot-uidlist", "3 V1 N2\n1 :1799049600.M1P2.oak\n")
    store("Inbox/dovecot.index.cache", dripping_tap)
    write_file("mail/Inbox/courierimapuiddb", "1 1799049600 2\n1 1799049600.M1P2.oak\n")
    write_file("mail/Inbox.sbd/Flat 4.msf", `// <!-- <mdb:mork:z v="1.4"/> -->`)
    write_file("mail/Inbox/syncstate", "MaxPulledUid: 2\n\n1 1 S\n")
    expect listed() == (0, [])
  })
}

// Files that hold several messages.

fn in_mbox(sender: Str, text: Str) -> Text { "From {sender} Mon Jan  4 10:00:00 2027\n{text}\n" }

fn mbox_warning(path: Str) -> Text {
  "warning: {path} holds several messages, and only the first is read"
}

const door = Letter { id: "door", from: bob, subject: "Door", date: "4 Jan 2027 11:00" }

test "an mbox gets a warning, and its first request is listed" with scenarios {
  office_at(tuesday_noon, () => {
    mbox = in_mbox(ann, dripping_tap.contents()) + in_mbox(bob, door.contents())
    write_file("mail/Inbox/old.mbox", mbox)
    expect listed() == (1, [mbox_warning("Inbox/old.mbox"), tap_on_tuesday])
  })
}

test "one message is read in silence, though two of its lines begin with From" with scenarios {
  office_at(tuesday_noon, () => {
    request = Letter { ..dripping_tap, text: "Hello\n\nFrom the kitchen, I think." }
    write_file("mail/Inbox/old.mbox", in_mbox(ann, request.contents()))
    expect listed() == (0, [tap_on_tuesday])
  })
}

// Paragraphs that a tenant might write, and that don't start another message.
table Paragraph      | text: Str {
  sentence           | "From the kitchen, I think."
  two_lines          | "From the kitchen\nor else: the hall"
  indented           | "From the kitchen\n Flat: 4"
  not_directly_above | "From the kitchen\n\nFlat: 4"
  not_after_a_blank  | "It drips\nFrom the kitchen\nFlat: 4"
  escaped            | ">From the kitchen\nFlat: 4"
  quoted_header      | "From: Bob\nFlat: 4"
}

type Paragraphs = List<Paragraph> where it.size <= 3
type Bodies = List<Paragraphs> where 1 <= it.size <= 3

test "a file is warned of just when it holds several messages, whatever they say" (bodies: Bodies)
    with scenarios {
  office_at(tuesday_noon, () => {
    var mbox = ""
    for number, paragraphs in bodies {
      request = if number == 0 { dripping_tap } else { door }
      mbox.add(
        in_mbox(ann, request.contents() + paragraphs.map(each => "\n{each.text}\n").join(""))
      )
    }

    path = each("Inbox/old", "Inbox/cur/1:2,S")
    write_file("mail/{path}", mbox.replace("\n", each("\n", "\r\n")))
    expect listed()
      == if bodies.size == 1 {
        (0, [tap_on_tuesday])
      } else {
        (1, [mbox_warning(path), tap_on_tuesday])
      }
  })
}

test "an mbox is warned of in any folder, even if its first message can't be read" with scenarios {
  office_at(tuesday_noon, () => {
    path = "{each("Inbox", "Sent", "Finished")}/old"
    first = each("Status: RO\n\nHello\n", "Subject: tap\n\nHello\n", "Hello\n")
    write_file("mail/{path}", in_mbox("-", first) + in_mbox("-", door.contents()))
    (exit_code, lines) = listed()
    expect exit_code == 1 and lines.has(mbox_warning(path))
  })
}

test "a message that only quotes an mbox isn't one" with scenarios {
  office_at(tuesday_noon, () => {
    quoted = in_mbox(bob, door.contents()).repeat(2)
    store("Inbox/cur/1", Letter { ..dripping_tap, text: "Hello\n\n{quoted}" })
    expect listed() == (0, [tap_on_tuesday])
  })
}

// Sent mail that isn't the office's.

fn sent_warning(sender: Str) -> Text {
  "warning: there's sent mail from {sender}, which isn't an office address"
}

test "a config that doesn't fit the mail gets a warning" with scenarios {
  office_at(tuesday_noon, [`"inbox": ["INBOX"]`], () => {
    store("Sent/cur/1", Letter { ..answer, from: "pat@elm.example" })
    expect listed().1[..2] == ["warning: there's no folder INBOX", sent_warning("pat@elm.example")]
  })
}

test "a request that the office redirected is only a copy, and gets no warning" with scenarios {
  office_at(tuesday_noon, () => {
    store("Inbox/cur/1", dripping_tap)
    store("Sent/cur/2", dripping_tap)
    expect listed() == (1, [sent_warning(ann), tap_on_tuesday])

    fields: List<Text> = ["Resent-From: {desk}", "Resent-To: joe@pipes.example"]
    store("Sent/cur/2", Letter { ..dripping_tap, fields })
    expect listed() == (0, [tap_on_tuesday])
  })
}

table Resending  | fields: Str                               | is_by_office: Bool {
  plain          | "Resent-From: desk@oakhouse.example"      | true
  with_a_name    | "RESENT-FROM: Pat <Pat@Oakhouse.example>" | true
  back_to_ann    | "Resent-From: desk@oakhouse.example\nResent-To: ann@home.example" | true
  twice          | "Resent-From: joe@pipes.example\nResent-From: desk@oakhouse.example" | true
  by_the_plumber | "Resent-From: joe@pipes.example\nResent-To: desk@oakhouse.example" | false
  by_a_namesake  | "Resent-From: desk@red-oakhouse.example"  | false
  by_nobody      | "Resent-To: joe@pipes.example"            | false
}

type Resendings = List<Resending> where it.size <= 3

test "a tenant's sent mail is warned of just when the office didn't redirect that file" (
  in_inbox: Resending,
  in_sent: Resendings,
) with scenarios {
  office_at(tuesday_noon, () => {
    store("Inbox/cur/1", Letter { ..dripping_tap, fields: [in_inbox.fields] })
    for number, resending in in_sent {
      fields: List<Text> = [resending.fields, "Resent-Date: 4 Jan 2027 11:00 +0000"]
      store("Sent/cur/{number}", Letter { ..dripping_tap, fields })
    }

    is_explained = in_sent.all(resending => resending.is_by_office)
    expect listed()
      == if is_explained { (0, [tap_on_tuesday]) } else { (1, [sent_warning(ann), tap_on_tuesday]) }
  })
}
