// Tells from a message's header who wrote it.
import unicode
import extra/mime { Headers, Mailbox }
import ./message { Author }

// Each entry is an address in lower case, or a whole domain such as @example.com.
pub data People { office: List<Text>, not_tenants: List<Text> = [] }

pub data Sender { author: Author, mailbox: Mailbox }

fn is_among(entries: [Text], address: Str) -> Bool {
  entries.any(entry => if entry.starts_with("@") {
    address.ends_with(entry)
  } else {
    address == entry
  })
}

fn mailboxes(headers: Headers, field: Str) -> List<Mailbox> {
  found = headers.get_all(field).flat_map(value => mime.parse_mailboxes_lossy(value))
  found.map(mailbox => Mailbox { name: mailbox.name, address: unicode.lower(mailbox.address) })
}

pub fn addresses(headers: Headers, fields: [Str]) -> List<Text> {
  fields.flat_map(field => mailboxes(headers, field)).map(mailbox => mailbox.address)
}

// Returns the recipients who may be tenants.
pub fn People.recipients(self, headers: Headers) -> List<Text> {
  addresses(headers, ["to", "cc", "bcc"]).filter(address => {
    not address.is_empty()
      and not is_among(@office, address)
      and not is_among(@not_tenants, address)
  })
}

pub fn People.is_redirected(self, headers: Headers) -> Bool {
  addresses(headers, ["resent-from"]).any(address => is_among(@office, address))
}

type Origin =
  | office
  | outside    // a tenant's own address
  | passed_on  // a web form or a portal, which puts the tenant in Reply-To
  | not_tenant

// What a header says about whether a person wrote the message.
type Mark =
  | unmarked
  | bulk          // an autoresponder or a portal sent it, or it has been through a mailing list
  | generated     // a program sent it, though a person may have written the words
  | notification  // the same, but it has an empty Return-Path or an unusual Auto-Submitted
  | automatic_reply

table author_of(origin: Origin, mark: Mark, is_reply: Bool) -> Author {
  :not_tenant | _                           | _    => :other
  _           | :automatic_reply            | _    => :other
  :passed_on  | _                           | _    => :tenant
  :outside    | :notification               | true => :other
  :outside    | _                           | _    => :tenant
  :office     | :unmarked                   | _    => :office
  :office     | :bulk                       | _    => :bulk
  :office     | :generated or :notification | _    => :other
}

pub proof fn no_program_answers(origin: Origin, mark: Mark, is_reply: Bool) {
  claim (author_of(origin, mark, is_reply) is :office) == (origin is :office and mark is :unmarked)
}

// A portal marks a tenant's follow-up just as it marked their request.
pub proof fn no_tenant_is_ignored(mark: Mark, is_reply: Bool) {
  claim if mark is :unmarked | :bulk | :generated { author_of(:outside, mark, is_reply) is :tenant }
  claim (author_of(:passed_on, mark, is_reply) is :tenant) == (mark is not :automatic_reply)
}

pub proof fn no_automatic_reply_is_listed(origin: Origin, is_reply: Bool) {
  claim author_of(origin, :automatic_reply, is_reply) is :other
  claim author_of(:outside, :notification, true) is :other
}

pub proof fn no_contractor_is_listed(mark: Mark, is_reply: Bool) {
  claim author_of(:not_tenant, mark, is_reply) is :other
}

// Returns none if the message doesn't say who it's from.
pub fn People.sender(self, headers: Headers, is_reply: Bool) -> Sender? {
  senders = mailboxes(headers, "from")
  from = try senders.first()
  mailbox = @reply_to(headers, from) else @mistyped_reply_to(headers, from) else from
  origin = @origin(from, mailbox)
  mark = mark_in(headers, is_new_request: origin is not :office and not is_reply)
  Sender { author: author_of(origin, mark, is_reply), mailbox }
}

// Returns the outside address at which incoming mail asks to be answered. A web form's mail is
// incoming too, though it's from the office. It goes to the office, or back to its writer.
fn People.reply_to(self, headers: Headers, from: Mailbox) -> Mailbox? {
  lists = mailing_lists(headers)
  outside = try mailboxes(headers, "reply-to").first_where(mailbox => {
    address = mailbox.address
    address.has('@')
      and not is_among(@office, address)
      and (is_among(@not_tenants, address) or not lists.has(address))
  })

  is_incoming = not is_among(@office, from.address)
    or @is_to_office(headers)
    or addresses(headers, ["to"]).has(outside.address)
  if is_incoming { outside } else { none }
}

// A form passes on whatever the tenant typed. If no address can be read from it, that text is all
// there is to know them by.
fn People.mistyped_reply_to(self, headers: Headers, from: Mailbox) -> Mailbox? {
  if not is_among(@office, from.address) { return none }
  texts = headers.get_all("reply-to")
    .map(value => unicode.lower(unicode.trim(mime.decode_header_text(value))))

  typed = try texts.first_where(text => not text.is_empty())
  has_address = addresses(headers, ["reply-to"]).any(address => address.has('@'))
    or @office.any(entry => typed.contains(entry))
  if @is_to_office(headers) and not has_address {
    Mailbox { name: "", address: typed }
  } else {
    none
  }
}

fn People.is_to_office(self, headers: Headers) -> Bool {
  addresses(headers, ["to", "cc"]).any(address => is_among(@office, address))
}

// Returns the mailing lists that the message was sent to. Some portals have a List-Post too,
// but that's an address for answering one request, so it's neither a recipient nor the List-Id.
fn mailing_lists(headers: Headers) -> Set<Text> {
  links = unicode.lower(headers.get_text("list-post") else return Set())
  list_id = unicode.lower(headers.get_text("list-id") else "")
  ids = Set.of(
    list_id.split('<').list()[1..].filter_map(rest => rest.find('>').map(end => copy rest[..end]))
  )
  recipients = Set.of(addresses(headers, ["to", "cc"]))
  posted = links.split_text("<mailto:").list()[1..].filter_map(link => address_in_link(link))
  Set.of(posted.filter(address => recipients.has(address) or ids.has(address.replace("@", "."))))
}

// `link` is what follows "<mailto:".
fn address_in_link(link: Str) -> Text? {
  at = try link.find('@')
  link[..at + try link[at..].find_in(ascii_set(">?"))]
}

fn People.origin(self, from: Mailbox, reply_to: Mailbox) -> Origin {
  if is_among(@not_tenants, from.address) or is_among(@not_tenants, reply_to.address) {
    return :not_tenant
  }

  if reply_to.address != from.address { return :passed_on }
  if is_among(@office, from.address) { :office } else { :outside }
}

fn mark_in(headers: Headers, is_new_request: Bool) -> Mark {
  if is_automatic_reply(headers) { return :automatic_reply }
  if has_subject(headers, doubtful_subjects) and not is_new_request { return :automatic_reply }
  if is_notification(headers) { return :notification }
  if keywords(headers, "auto-submitted").has("auto-generated") { return :generated }
  is_bulk = keywords(headers, "precedence").any(kind => kind is "bulk" | "junk")
  if is_bulk { :bulk } else { :unmarked }
}

// Returns the first word of each such field in lower case, without any parameters or comment.
fn keywords(headers: Headers, field: Str) -> List<Text> {
  headers.get_all(field).map(value => value.utf8_lossy().cut(';').0.cut('(').0.trim().lower_ascii())
}

fn has_field(headers: Headers, fields: [Str]) -> Bool {
  fields.any(field => headers.get(field) is not none)
}

fn is_notification(headers: Headers) -> Bool {
  keywords(headers, "auto-submitted").any(kind => kind is not "no" | "auto-generated")
    or keywords(headers, "return-path").first() == "<>"
}

const automatic_subjects: List<Text> = [
  "automatic reply:",
  "auto reply:",
  "auto-reply:",
  "autoreply:",
  "autoresponse:",
  "out of office autoreply:",
]

// A tenant might begin a request this way. But a person's reply begins with "Re:".
const doubtful_subjects: List<Text> = ["auto:", "auto response:", "out of office:"]

fn has_subject(headers: Headers, openings: [Text]) -> Bool {
  subject = (headers.get_text("subject") else "").lower_ascii()
  openings.any(opening => subject.starts_with(opening))
}

// These include bounces and read receipts.
fn is_automatic_reply(headers: Headers) -> Bool {
  keywords(headers, "auto-submitted").has("auto-replied")
    or keywords(headers, "precedence").has("auto_reply")
    or keywords(headers, "x-autogenerated").has("reply")
    or keywords(headers, "delivered-to").has("autoresponder")
    or has_field(headers, [
      "x-autoreply", "x-autoreply-from", "x-autorespond", "x-autoresponder", "x-failed-recipients",
      "x-mail-autoreply",
    ])
    or headers.content_type() == "multipart/report"
    or addresses(headers, ["from"]).any(address => address.cut('@').0 == "mailer-daemon")
    or has_subject(headers, automatic_subjects)
}
