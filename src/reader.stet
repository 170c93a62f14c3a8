// Turns the bytes of a mail file into a Message.
import codec
import sha256
import system
import zone { Zone }
import extra/mime { Headers }
import ./authors { People }
import ./body
import ./message { Message }
import ./next_update
import ./quotes
import ./time_limits { TimeLimit, Urgency }

// A date before 1981 comes from a clock that was never set.
const earliest_date = Moment.from_seconds(347_155_200)

// Returns none unless the bytes start with a whole header that has a sender. Half of a header won't
// do, since the other half may say that this is an automatic reply.
pub fn read_message(
  bytes: [u8],
  people: People,
  urgent: Urgency,
  follow_up_limit: TimeLimit?,
  local: Zone,
) -> Message? {
  if not bytes.contains("\n\n") and not bytes.contains("\n\r\n") { return none }

  // A tenant with a faulty mail program is still waiting, so this uses whatever can be read.
  (parsed, _) = mime.parse(bytes, mime.Limits { max_header_bytes: system.no_limit })
  headers = parsed.headers
  id = message_id(parsed)
  var parents = ["references", "in-reply-to"].flat_map(field => ids_in(headers, field))
  parents.retain(parent => parent != id and not parent.is_empty())
  parents.dedup()
  is_reply = not parents.is_empty()

  sender = try people.sender(headers, is_reply)
  subject = headers.get_text("subject") else ""
  var deadline_words = List<Text>(), follow_up_words = List<Text>()

  // Another copy may show that what looks automatic is a tenant's.
  if sender.author is not :office {
    own_texts = body.versions_for_words(parsed)
      .map(text => if is_reply { quotes.without_quotes(text) } else { text })
    searched = "{subject}\n{own_texts.join("\n")}"
    deadline_words = urgent.words_in(searched)
    if follow_up_limit is some(limit) { follow_up_words = limit.words_in(searched) }
  }

  // Likewise, a mailing list's copy may be the only whole one of an answer.
  may_promise = follow_up_limit is not none and sender.author is :office | :bulk
  Message {
    id,
    parents,
    author: sender.author,
    address: sender.mailbox.address,
    name: sender.mailbox.name,
    recipients: people.recipients(headers),
    subject,
    at: arrival(headers, local),
    deadline_words,
    follow_up_words,
    next_update: if may_promise { next_update.date_in(parsed) } else { none },
    is_redirected: people.is_redirected(headers),
  }
}

// Whether the bytes begin like a message, even one that can't be read.
pub fn looks_like_mail(bytes: [u8]) -> Bool {
  headers = Headers.parse(bytes)
  ["from", "message-id", "received", "return-path", "subject", "to"].any(
    field => headers.get(field) is not none
  )
}

// Whether the bytes are an mbox with a second message. A tenant's paragraph may begin with "From "
// too, so a header field has to follow.
pub fn holds_several_messages(bytes: [u8]) -> Bool {
  if not bytes.starts_with("From ") { return false }

  var is_below_blank = false, is_below_separator = false
  for line in bytes.split('\n') {
    if is_below_separator and not Headers.parse(line).fields().is_empty() { return true }
    is_below_separator = is_below_blank and line.starts_with("From ")
    is_below_blank = line.trim().is_empty()
  }

  false
}

// Some programs encode IDs, or leave out their angle brackets. But some put a sentence or an
// address in In-Reply-To, and that mustn't join one conversation to another.
fn ids_in(headers: Headers, field: Str) -> List<Text> {
  value = headers.get_text(field) else ""
  ids = mime.parse_message_ids(value)
  if not ids.is_empty() or value.is_empty() { return ids }

  people = Set.of(authors.addresses(headers, ["from", "reply-to", "to", "cc"]))
  words: List<Text> = value.words().map(word => copy word)
  if words.all(word => word.has('@') and not people.has(word.lower_ascii())) { words } else { [] }
}

// A message with no ID gets one from the parts that all of its copies share.
fn message_id(message: mime.Part) -> Text {
  ids = ids_in(message.headers, "message-id")
  value = message.headers.get_text("message-id") else ""
  given = ids.first() else value
  if not given.is_empty() and given != "<>" { return given }

  var hash = sha256.Sha256.new()
  for field in ["from", "date", "subject"] {
    hash.add("{message.headers.get_text(field) else ""}\n")
  }

  hash.add(message.body.replace("\r\n", "\n").trim_end())
  codec.hex(hash.digest())
}

const download_protocols: List<Text> = ["apop", "imap", "kpop", "pop2", "pop3", "rpop", "sdps"]

// Whether this Received line was added by a program such as fetchmail or getmail.
fn is_download(line: [u8]) -> Bool {
  words = line.lower_ascii().words().list().join(" ")
  download_protocols.any(protocol => words.contains(" with {protocol}"))
}

// The latest Received line, which comes first, is from the office's own server. That has a better
// clock than the sender's. But a download, and whatever came after it, may have been days later.
fn arrival(headers: Headers, local: Zone) -> Moment? {
  lines = headers.get_all("received")
  start = if lines.find_last_where(line => is_download(line)) is some(last) { last + 1 } else { 0 }
  for line in lines[start..] {
    if parse_date(line.cut_last(';').1 else continue, local) is some(at) { return at }
  }

  parse_date(try headers.get("date"), local)
}

fn parse_date(value: [u8], local: Zone) -> Moment? {
  parsed = try zone.parse_email_date(value.utf8_lossy())
  at = match parsed.moment_in(local) {
    :unique(first) | :ambiguous(first, _) | :skipped(first, _) => first
  }

  if at >= earliest_date { at } else { none }
}
