fn who(fields: [Str], is_reply: Bool = false) -> Text {
  people = People { office: ["@oak.example"], not_tenants: ["joe@pipes.example"] }
  sender = people.sender(Headers.parse("{fields.join("\n")}\n\n"), is_reply) else return "nobody"
  "{sender.author.name} {sender.mailbox.address}"
}

const from_ann = "From: Ann <Ann@Home.example>"
const from_office = "From: pat@oak.example"

test "the sender's address says which side a message is from" {
  expect who([from_ann]) == "tenant ann@home.example"
  expect who([from_office, "Auto-Submitted: No"], is_reply: true) == "office pat@oak.example"
  expect who(["From: pat@red-oak.example"]) == "tenant pat@red-oak.example"
  expect who(["From: joe@pipes.example"]) == "other joe@pipes.example"
  expect who(["Subject: hello"]) == "nobody"
}

test "an automatic reply is from neither side" {
  mark = each(
    "Auto-Submitted: Auto-Replied (vacation)",
    "Auto-Submitted: auto-notified",
    "Precedence: auto_reply",
    "Return-Path: <>",
    "X-Autoreply: yes",
    "X-Autorespond: Tap",
    "X-Failed-Recipients: ann@home.example",
    "Content-Type: multipart/report; report-type=disposition-notification",
    "Subject: Automatic reply: Tap",
  )
  expect who([each(from_ann, from_office), mark], is_reply: true).starts_with("other")
}

test "no autoresponder's mark is missed, in any case and beside any other field" {
  mark = each(
    "Auto-Submitted: auto-replied",
    "Auto-Submitted: auto-generated",
    "Delivered-To: Autoresponder",
    "Precedence: auto_reply",
    "Precedence: bulk",
    "Subject: Auto: Tap",
    "Subject: Auto Response: Tap",
    "Subject: Autoresponse: Tap",
    "Subject: Out of Office AutoReply: Tap",
    "X-Autogenerated: Reply",
    "X-Autoreply-From: pat@oak.example",
    "X-Autoresponder: yes",
    "X-Mail-Autoreply: yes",
  )
  spelled: Text = if each(false, true) { mark.upper_ascii() } else { mark }
  other = each(
    "Auto-Submitted: no",
    "Delivered-To: pat@oak.example",
    "Precedence: normal",
    "X-Autogenerated: Mirror",
  )
  from = each(from_ann, from_office)
  fields = if each(false, true) { "{other}\n{spelled}" } else { "{spelled}\n{other}" }
  author = copy who([from, fields], is_reply: true).cut(' ').0
  if from == from_ann and mark is "Auto-Submitted: auto-generated" | "Precedence: bulk" {
    expect author == "tenant"  // A portal marks her follow-up the same way.
  } else {
    expect author is "other" | "bulk"
  }

  // The other field doesn't mark anything by itself.
  expect who([from, other], is_reply: true).cut(' ').0 is "tenant" | "office"
}

test "a mail server's bounce is nobody's request, with or without reply headers" {
  from = each("MAILER-DAEMON", "MAILER-DAEMON@mx.example", "Mail System <mailer-daemon@mx.example>")
  expect who(["From: {from}"], is_reply: each(false, true)).starts_with("other")
}

test "the office's bulk reply is from neither side, unless another copy says so" {
  mark = each("Precedence: bulk", "Precedence: junk")
  expect who([from_office, mark], is_reply: true).starts_with("bulk")
}

test "the office's automatic mail is never an answer" {
  expect who([from_office, "Auto-Submitted: auto-generated"], is_reply: each(false, true))
    == "other pat@oak.example"
}

test "a portal's marks leave a reply the tenant's, and hide no other mark" {
  portal = each(
    "Auto-Submitted: auto-generated",
    "Precedence: bulk",
    "Precedence: junk",
    "Auto-Submitted: Auto-Generated (portal)\nPrecedence: bulk",
  )
  expect who([from_ann, portal, each("Subject: Re: Tap", "Reply-To: ann@home.example")], true)
    == "tenant ann@home.example"
  expect who(["From: joe@pipes.example", portal], true) == "other joe@pipes.example"

  other = each(
    "Return-Path: <>",
    "Auto-Submitted: auto-notified",
    "Auto-Submitted: auto-replied",
    "Precedence: auto_reply",
    "Subject: Out of office: Tap",
    "X-Autoreply: yes",
  )
  expect who([from_ann, portal, other], true) == "other ann@home.example"
  expect who([from_ann, other, portal], true) == "other ann@home.example"
}

test "a tenant's mail isn't mistaken for an automatic reply" {
  field = each(
    "Subject: Re: Automatic reply: Tap",
    "Subject: Out of office hours emergency",
    "Precedence: list\nList-Id: <repairs.oak.example>\nReply-To: repairs@oak.example",
  )
  expect who([from_ann, field], is_reply: true) == "tenant ann@home.example"
}

test "no subject in a tenant's own words hides a new request" {
  opening = each("Out of office", "Out of hours", "Auto", "Automatic door", "Away", "Undelivered")
  subject = "Subject: {opening}{each(":", " -", "")} gas smell"
  form = "From: form@oak.example\nTo: repairs@oak.example\nReply-To: ann@home.example"
  expect who([each(from_ann, form, "{form}\nAuto-Submitted: auto-generated"), subject])
    == "tenant ann@home.example"
}

test "an Out of office subject still marks a reply, and anything from the office" {
  subject = "Subject: Out of Office: Tap"
  expect who([from_ann, subject], is_reply: true) == "other ann@home.example"
  expect who([from_office, subject], is_reply: each(false, true)) == "other pat@oak.example"
}

test "a web form's request belongs to the tenant in Reply-To" {
  form = "To: repairs@oak.example\nReply-To: ann@home.example\nAuto-Submitted: auto-generated"
  expect who([each(from_office, "From: form@portal.example"), form]) == "tenant ann@home.example"
  expect who([from_office, "To: ann@home.example\nReply-To: pat@phone.example"])
    == "office pat@oak.example"
}

test "a web form's request counts even if the tenant gets a copy" {
  to = each(
    "To: repairs@oak.example, ann@home.example",
    "To: repairs@oak.example\nCc: ann@home.example",
  )
  expect who([from_office, to, "Reply-To: ann@home.example"]) == "tenant ann@home.example"
}

// A Bcc leaves no trace in the copy that arrives.
test "what's passed on is the tenant's, however it's addressed" {
  from = each("form@portal.example", "form@oak.example", "repairs@oak.example")
  to = each(
    "To: repairs@oak.example",
    "Cc: repairs@oak.example",
    "To: owner@elm.example, repairs@oak.example",
    "To: owner@elm.example\nCc: bob@home.example, repairs@oak.example",
    "To: ann@home.example\nCc: repairs@oak.example",
    "To: ann@home.example",
  )
  mark = each("Subject: Tap", "Auto-Submitted: auto-generated", "Precedence: list")
  expect who(["From: {from}", to, "Reply-To: ann@home.example", mark], each(false, true))
    == "tenant ann@home.example"
}

test "the office's own mail stays its own, whoever gets a copy" {
  others = each("Cc: sam@oak.example", "Cc: sam@oak.example\nReply-To: repairs@oak.example")
  expect who([from_office, "To: ann@home.example", others], true) == "office pat@oak.example"
  expect who([
    from_office,
    "To: joe@pipes.example\nCc: ann@home.example\nReply-To: ann@home.example",
  ]) == "office pat@oak.example"
}

test "a Reply-To with no address in it is ignored" {
  expect who([from_ann, each("Reply-To: <>", "Reply-To: Ann")]) == "tenant ann@home.example"
}

// What a tenant might type in a form's box for their address, or the form might put around it.
table Typing        | text: Str {
  word              | "Ann"
  accented          | "ZOË"
  number            | "07700"
  domain            | "home.example"
  at                | "@"
  space             | " "
  comma             | ","
  colon             | ":"
  semicolon         | ";"
  quote             | "\""
  open_angle        | "<"
  close_angle       | ">"
  open_parenthesis  | "("
  close_parenthesis | ")"
}

test "a form's request is a tenant's, whatever they type as their address" (typings: List<Typing>) {
  typed = typings.map(typing => typing.text).join("")
  to = each("To: repairs@oak.example", "To: owner@elm.example\nCc: repairs@oak.example")
  sender = who([from_office, to, "Reply-To: {typed}"], each(false, true))
  expect sender.starts_with("tenant ") != typed.is_blank()
  if typed.has('@') or typed.is_blank() { return }

  expect sender == "tenant {unicode.lower(typed.trim())}"
  expect who([from_ann, to, "Reply-To: {typed}"]) == "tenant ann@home.example"
  expect who([from_office, "To: {typed}", "Reply-To: {typed}"]) == "office pat@oak.example"
  expect who([from_office, to, "Reply-To: {typed}", "X-Autoreply: yes"]).starts_with("other")
}

test "a form's Reply-To is used as it's shown, unless it's blank or the office's own" {
  (typed, sender) = each(
    ("=?utf-8?Q?Zo=C3=AB.Home_?=", "tenant zoë.home"),
    ("Ann Lee <Ann.Home>", "tenant ann lee <ann.home>"),
    ("<ann@home.example", "tenant <ann@home.example"),
    ("\nReply-To: 07700\n 900123", "tenant 07700 900123"),
    ("\u{a0}", "office pat@oak.example"),
    ("Oak House, repairs@oak.example", "office pat@oak.example"),
    ("Pat <Pat@Oak.example", "office pat@oak.example"),
  )
  expect who([from_office, "To: repairs@oak.example", "Reply-To: {typed}"]) == sender
}

const through_portal = "From: form@portal.example\nReply-To: ann@home.example"

test "what a portal passes on is the tenant's, with or without reply headers" {
  mark = each("Auto-Submitted: auto-generated", "Precedence: bulk", "Return-Path: <>")
  expect who([through_portal, mark], is_reply: each(false, true)) == "tenant ann@home.example"
}

test "a Reply-To doesn't disguise an automatic reply" {
  expect who([through_portal, "Auto-Submitted: auto-replied"], is_reply: true)
    == "other ann@home.example"
  expect who([from_ann, "Reply-To: ann@home.example\nReturn-Path: <>"], true)
    == "other ann@home.example"
}

test "a contractor who writes through a portal isn't listed" {
  expect who(["From: form@portal.example\nReply-To: joe@pipes.example"], each(false, true))
    == "other joe@pipes.example"
}

test "nothing that a mailing list adds changes which tenant wrote" {
  list = each(
    "To: oak@lists.example\nList-Post: <mailto:oak@lists.example>",
    "To: pat@oak.example\nList-Id: Oak <oak.lists.example>\nList-Post: <mailto:oak@lists.example>",
    "Cc: Oak@Lists.example\nList-Post: <https://lists.example>, <MAILTO:OAK@lists.example?subject=x>",
  )
  mark = each("Precedence: list", "Precedence: bulk", "Precedence: list\nPrecedence: junk")
  sender = each(
    from_ann,
    "{from_ann}\nReply-To: oak@lists.example",
    "From: ann@work.example\nReply-To: oak@lists.example, ann@home.example",
    "From: Ann via Oak <oak@lists.example>\nReply-To: ann@home.example, oak@lists.example",
  )
  expect who([sender, list, mark], each(false, true)) == "tenant ann@home.example"
}

test "a mailing list doesn't disguise an automatic reply or a contractor" {
  list = "To: oak@lists.example\nList-Post: <mailto:oak@lists.example>\nPrecedence: bulk"
  expect who([from_office, list], is_reply: true) == "bulk pat@oak.example"
  expect who([from_ann, list, "Auto-Submitted: auto-notified"], true) == "other ann@home.example"
  expect who([from_ann, list, "Auto-Submitted: auto-generated"], true) == "tenant ann@home.example"
  expect who([from_ann, list.replace("oak@lists", "joe@pipes"), "Reply-To: joe@pipes.example"])
    == "other joe@pipes.example"
}

test "an address is a mailing list's only if List-Post and List-Id have all of it" {
  (post, is_posted) = each(
    ("<mailto:a@l><mailto:oak@l>", true),
    ("<mailto:oak@l?cc=a@l> (Oak)", true),
    ("<mailto:a@l?cc=oak@l>, <mailto:red-oak@l>, <mailto:oak@l.example>", false),
    ("oak@l>, <oak@l>, <mailto:oak@l", false),
  )
  (id, is_named) = each(("<a> <Oak.l>", true), ("oak.l> <red-oak.l> <oak.l", false))
  expect who([from_ann, "List-Post: {post}", "List-Id: {id}", "Reply-To: oak@l"])
    == if is_posted and is_named { "tenant ann@home.example" } else { "tenant oak@l" }
}

test "a portal's address for answers isn't a mailing list" {
  fields = "To: pat@oak.example\nList-Post: <mailto:7@portal.example>\nReply-To: 7@portal.example"
  expect who(["From: form@portal.example\nList-Id: <oak.portal.example>", fields])
    == "tenant 7@portal.example"
}

test "colleagues, contractors and empty addresses aren't among the recipients" {
  people = People { office: ["@oak.example"], not_tenants: ["joe@pipes.example"] }
  others = each("Pat@Oak.example, Joe <JOE@pipes.example>", "undisclosed-recipients:;", "All <>")
  fields = "{each("To", "Cc", "Bcc")}: {others}\n{each("To", "Cc", "Bcc")}: Ann@Home.example\n\n"
  expect people.recipients(Headers.parse(fields)) == ["ann@home.example"]
}
