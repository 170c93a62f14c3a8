import ./samples { hour }
import ./time_limits { Keyword }

fn parse(bytes: [u8]) -> Message? {
  urgent = Urgency { limit: TimeLimit { usual: 16h, words: [Keyword.new("gas", 1h)] } }
  follow_up_limit = TimeLimit { usual: 21h, words: [Keyword.new("mould*", 14h)] }
  read_message(bytes, People { office: ["@oak.example"] }, urgent, follow_up_limit, Zone.new_utc())
}

fn from_ann(fields: Str, text: Str = "Hello") -> Message {
  parse("From: ann@home.example\n{fields}\n\n{text}\n") else panic("it's a message")
}

const sample = """
  Received: from home.example by oak.example;
    Mon, 4 Jan 2027 10:00:00 +0100 (CET)
  Date: Sun, 3 Jan 2027 08:00:00 +0000
  From: =?utf-8?Q?Zo=C3=AB?= <zoe@home.example>
  To: Repairs@oak.example
  Cc: bob@home.example
  Subject: Re: Cooker
  Message-ID: <3@home>
  In-Reply-To: <2@oak>
  References: <1@home>
    <2@oak>

  I can smell gas.
  """

test "reads a whole message, with either line ending" {
  expect parse(sample.replace("\n", each("\n", "\r\n"))) == Message {
    id: "3@home",
    parents: ["1@home", "2@oak"],
    author: :tenant,
    address: "zoe@home.example",
    name: "Zoë",
    recipients: ["bob@home.example"],
    subject: "Re: Cooker",
    at: hour(9),
    deadline_words: ["gas"],
  }
}

test "the Date counts if no server has stamped the message" {
  date = "Date: 4 Jan 2027 08:00"
  expect from_ann(date).at == hour(8)
  expect from_ann("Received: by pc with POP3 (fetchmail-6.4); 6 Jan 2027 08:00\n{date}").at
    == hour(8)
  expect from_ann(each("Subject: x", "Date: soon", "Date: 1 Jan 1970 00:00 +0000")).at is none
}

test "downloading a message doesn't start its clock, though fetchmail hands it to a local server" {
  lines = """
    Received: from localhost by pc (Postfix) with ESMTP; 6 Jan 2027 11:00 +0000
    Received: from pop.oak.example by pc with POP3 (fetchmail-6.4.37); 6 Jan 2027 11:00 +0000
    Received: from home.example by mx.oak.example with ESMTPS; 4 Jan 2027 09:00 +0000
    """
  expect from_ann(lines).at == hour(9)
}

test "a server isn't taken for getmail because of its name" {
  line = "Received: from out.budgetmail.example by oak.example; 4 Jan 2027 09:00 +0000"
  expect from_ann("{line}\nDate: 6 Jan 2027 08:00").at == hour(9)
}

table Download | line: Str {
  fetchmail    | "from pop.oak.example [192.0.2.1]\n\tby pc with POP3 (fetchmail-6.4.37)"
  getmail_5    | "from imap.oak.example (192.0.2.1:993) by pc with IMAP4-SSL"
  getmail_6    | "from pop.oak.example (192.0.2.1:995) by pc with\n POP3-SSL getmail6 msgid:7"
  mpop         | "from pop.oak.example by pc (mpop-1.4.18) with POP3 for <pat>"
  by_apop      | "from oak.example by pc with APOP"
}

// Each download may be followed by any number of local servers.
test "a message arrives at the office's server, whatever carries it on from there" (
  downloads: List<(Download, u8)>,
) {
  host = each("home.example", "budgetmail.example", "getmail.example", "pop3.example", "imap")
  var lines = """
    Received: from {host} ({host}) by {host} with ESMTPS id 7; 4 Jan 2027 09:00 +0000
    Received: from phone by home.example with ESMTPSA; 4 Jan 2027 07:00 +0000
    Date: 4 Jan 2027 06:00 +0000
    """
  for (download, servers) in downloads {
    local = "Received: by pc with LMTP; 6 Jan 2027 11:01 +0000\n".repeat(Int(servers) % 3)
    lines = "{local}Received: {download.line}; 6 Jan 2027 11:00 +0000\n{lines}"
  }

  expect from_ann(lines).at == hour(9)
}

test "a message with no ID is known by its contents" {
  id = from_ann("Subject: Tap").id
  expect from_ann("Subject: Tap\n{each("Status: RO", "Message-ID: <>")}").id == id
  expect from_ann("Subject: Tap", "Hello again").id != id
  expect from_ann("Message-ID: bare@home").id == "bare@home"
}

fn any_spelling_of_id() -> Str {
  each("<7@home>", "7@home", "\n  <7@home> (tap)", "=?utf-8?Q?=3C7=40home=3E?=")
}

test "a reply names its parent, however either of them spells the ID" {
  parent = from_ann("Message-ID: {any_spelling_of_id()}")
  reply = from_ann("{each("In-Reply-To", "References")}: {any_spelling_of_id()}")
  expect reply.parents == [parent.id]
}

test "words in a reply header that aren't IDs join nothing" {
  words = each("null", "<>", "Your message of Monday", "Message from pat@oak.example")
  expect from_ann("In-Reply-To: {words}").parents.is_empty()
}

test "an address that's put in In-Reply-To by mistake joins nothing" {
  address = each("ann@home.example", "Pat@oak.example", "ann@work.example")
  fields = "To: pat@oak.example\nReply-To: ann@work.example\nIn-Reply-To: {address}"
  expect from_ann(fields).parents.is_empty()
}

test "a message with no ID is the same whatever line endings it's stored with" {
  stored = "From: ann@home.example\n\nThe tap\ndrips{each("", "\n", "\n\n")}"
  expect parse(stored.replace("\n", each("\n", "\r\n")))?.id
    == parse("From: ann@home.example\n\nThe tap\ndrips\n")?.id
}

test "an urgent word counts in the subject, but not in what a reply quotes" {
  expect from_ann("Subject: Gas").deadline_words == ["gas"]
  expect from_ann("Subject: Fwd", "> gas").deadline_words == ["gas"]
  expect from_ann("In-Reply-To: <1@oak>", "> gas").deadline_words.is_empty()
}

test "a follow-up word is found as an urgent word is, and is kept apart" {
  message = from_ann("Subject: MOULDY wall", "And gas")
  expect message.follow_up_words == ["mould*"] and message.deadline_words == ["gas"]
  expect from_ann("Content-Type: text/html", "<p>Mould</p>").follow_up_words == ["mould*"]
  expect from_ann("In-Reply-To: <1@oak>", "> mould").follow_up_words.is_empty()
}

test "an urgent word counts in a web form's HTML" {
  expect from_ann(
    "Content-Type: text/html",
    "<dl><dt>Problem</dt><dd>Gas smell</dd></dl>",
  ).deadline_words == ["gas"]
  parts = "--b\n\nPlease use an HTML viewer.\n--b\nContent-Type: text/html\n\nI smell gas\n--b--"
  expect from_ann("Content-Type: multipart/alternative; boundary=b", parts).deadline_words
    == ["gas"]
}

type Multipart = alternative | mixed | related | signed

// Each layer may have a plain stub before the part that it wraps.
type Layers = List<(Multipart, Bool)> where it.size <= 3

// Returns the urgent words of a reply that has this part inside these layers.
fn urgent_inside(layers: Layers, innermost: Str) -> List<Text> {
  var part: Text = innermost
  for depth, (kind, has_stub) in layers {
    stub: Text = if has_stub { "--{depth}\n\nSee below.\n" } else { "" }
    header = "Content-Type: multipart/{kind.name}; boundary={depth}"
    part = "{header}\n\n{stub}--{depth}\n{part}\n--{depth}--"
  }

  parse("From: ann@home.example\nIn-Reply-To: <1@oak>\n{part}\n")?.deadline_words
    else panic("it's a message")
}

test "a body that can't be split into parts is searched as plain text, at any depth" (
  layers: Layers,
  kind: Multipart,
) {
  header = "Content-Type: multipart/{kind.name}{each("; boundary=b", `; boundary=""`, "")}"
  text = each("I smell gas", "gas\n--b--", "--other\n\ngas\n--other--")
  expect urgent_inside(layers, "{header}\n\n{text}") == ["gas"]
  expect urgent_inside(layers, "{header}\nContent-Transfer-Encoding: base64\n\nR2FzIQ==") == ["gas"]

  expect urgent_inside(layers, "{header}\n\nThanks\n> Smell gas?").is_empty()
  expect urgent_inside(layers, "Content-Type: message/rfc822\n\n{header}\n\n{text}").is_empty()
  expect urgent_inside(layers, "Content-Type: application/pdf\n\n{text}").is_empty()
}

// Returns the urgent words of a reply that has this HTML, and perhaps a plain version.
fn urgent_in_html(page: Str, plain: Str?) -> List<Text> {
  reply = "In-Reply-To: <1@oak>"
  text = plain else return from_ann("{reply}\nContent-Type: text/html", page).deadline_words
  parts = "--b\n\n{text}\n--b\nContent-Type: text/html\n\n{page}\n--b--"
  from_ann("{reply}\nContent-Type: multipart/alternative; boundary=b", parts).deadline_words
}

test "a word that a reader would see is found, and one that's quoted isn't" {
  tag = each(
    "address",
    "article",
    "button",
    "caption",
    "center",
    "dd",
    "div",
    "dt",
    "fieldset",
    "figcaption",
    "footer",
    "h1",
    "h5",
    "h6",
    "header",
    "legend",
    "li",
    "option",
    "p",
    "pre",
    "section",
    "td",
  )
  plain: Str? = each(none, "", "Please use an HTML viewer.", "From: Office\nSent: Monday\n")
  expect urgent_in_html("Problem<{tag}>gas</{tag}>Flat 4", plain) == ["gas"]
  expect urgent_in_html("<{tag}>g<b>a</b><span>s</span></{tag}>", plain) == ["gas"]
  expect urgent_in_html("<pre>&gt; Which flat?\n4B, by the gas meter</pre>", plain) == ["gas"]
  expect urgent_in_html("<{tag}>Thanks</{tag}>", "gas") == ["gas"]

  expect urgent_in_html("<blockquote><{tag}>Smell\ngas?</{tag}></blockquote>", plain).is_empty()
  expect urgent_in_html("<blockquote><pre>Smell\ngas?</pre></blockquote>", "> gas?").is_empty()
  expect urgent_in_html("<pre>Thanks\n&gt; Smell gas?</pre>", plain).is_empty()
}

// Returns the date that the office's message promises, or "".
fn promised(text: Str, fields: Str = "Subject: Tap") -> Text {
  message = parse("From: pat@oak.example\n{fields}\n\n{text}\n") else panic("it's a message")
  message.next_update.map(date => "{date}") else ""
}

const promise = "Next update: 2027-01-20"
const is_html = "Content-Type: text/html"

test "a promise is a whole line, whatever its case and the spaces around it" {
  line =
    each(promise, " \tNEXT UPDATE: 2027-01-20  \r", "\u{a0}next update:\u{a0}2027-01-20\u{2003}")
  expect promised("Dear Ann\n{line}\nPat") == "2027-01-20"
  expect promised(
    each(
      "{promise} or so",
      "{promise}.",
      "Our {promise}",
      "Next update:\n2027-01-20",
      "Next update:2027-01-20",
      "Next update:  2027-01-20",
      "Next update: 2027-1-20",
    )
  ) == ""
}

test "the earliest date that exists counts, in either version" {
  expect promised("Next update: 2027-01-21\nNext update: 2027-01-00\n{promise}") == "2027-01-20"
  (plain, page) = each(("20", "21"), ("21", "20"), ("32", "20"))
  parts =
    "--b\n\nNext update: 2027-01-{plain}\n--b\n{is_html}\n\nNext update: 2027-01-{page}\n--b--"
  expect promised(parts, "Content-Type: multipart/alternative; boundary=b") == "2027-01-20"
}

test "a promise in HTML is read as it's shown" {
  page = each(
    "<p>Next\r\n    update: <b>\r\n 2027-01-20</b>\r\n</p>",
    "Dear Ann<br>Next update:&nbsp;<b>2027-01-20</b>&nbsp;<br>Pat",
    "<pre>Dear Ann\n{promise}\nPat</pre>",
  )
  expect promised(page, is_html) == "2027-01-20"
  expect promised("<p>Dear Ann\n{promise}\nPat</p>", is_html) == ""
}

test "a subject, a quote or an attachment promises nothing" {
  expect promised("Hello", "Subject: {promise}") == ""
  fields = each("In-Reply-To: <1@home>", "Subject: Tap")
  expect promised(each("> {promise}", "From: Pat\nSent: Monday\n\n{promise}"), fields) == ""
  quote = each(promise, " <p>\n{promise}</p>", "<pre>Dear Ann\n{promise}\n</pre>")
  expect promised("Yes<blockquote>{quote}</blockquote>", "{fields}\n{is_html}") == ""

  attached = each(
    "Content-Disposition: attachment",
    "Content-Disposition: inline; filename=job.txt",
    "Content-Type: text/plain; name=job.txt",
    "Content-Type: message/rfc822\n\nFrom: joe@pipes.example",
  )
  parts = "--b\n\nNext update: 2027-01-21\n--b\n{attached}\n\n{promise}\n--b--"
  expect promised(parts, "Content-Type: multipart/mixed; boundary=b") == "2027-01-21"
}

test "only a person in the office makes a promise, perhaps through a mailing list" {
  expect promised(promise, "Precedence: bulk") == "2027-01-20"
  expect promised(promise, "Auto-Submitted: auto-replied") == ""
  expect from_ann("Subject: Tap", promise).next_update is none
}

test "a header that's still being written isn't a message yet" {
  expect parse(
    each(
      "",
      "From: pat@oak.example",
      "From: pat@oak.example\nTo: ann@home.example\n",
      "From: pat@oak.example\nAuto-Sub",
    )
  ) is none
}

test "damage to one byte doesn't cause a panic" (position: u16, new_byte: u8?) {
  var input = copy sample.bytes
  index = Int(position) % input.size
  if new_byte is some(byte) { input[index] = byte } else { input.truncate(index) }
  _ = parse(input)
}
