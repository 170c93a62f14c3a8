// Tells from a message's header who wrote it.
import unicode
import extra/mime { Headers, Mailbox }
import ./message { Author }

// Each entry is an address in lower case, or a whole domain such as @example.com.
pub data People { office: List<Text>, not_tenants: List<Text> = [] }

pub data Sender { author: Author, mailbox: Mailbox }

fn is_among(entries: [Text], address: Str) -> Bool {
  entries.any(entry => if entry.starts_with("@") {
    address.ends_with(entry)
  } else {
    address == entry
  })
}

fn mailboxes(headers: Headers, field: Str) -> List<Mailbox> {
  found = headers.get_all(field).flat_map(value => mime.parse_mailboxes_lossy(value))
  found.map(mailbox => Mailbox { name: mailbox.name, address: unicode.lower(mailbox.address) })
}

pub fn recipients(headers: Headers) -> List<Text> {
  ["to", "cc", "bcc"].flat_map(field => mailboxes(headers, field)).map(mailbox => mailbox.address)
}

// Returns none if the message doesn't say who it's from.
pub fn People.sender(self, headers: Headers, is_reply: Bool) -> Sender? {
  senders = mailboxes(headers, "from")
  from = try senders.first()
  if is_automatic_reply(headers, is_reply) or is_among(@not_tenants, from.address) {
    return Sender { author: :other, mailbox: from }
  }

  // A web form writes from the office to the office, and puts the tenant in Reply-To.
  is_from_office = is_among(@office, from.address)
  is_to_office = mailboxes(headers, "to").any(mailbox => is_among(@office, mailbox.address))
  is_incoming = is_to_office or not is_from_office
  reply_to = mailboxes(headers, "reply-to").filter(mailbox => {
    mailbox.address.has('@') and not is_among(@office, mailbox.address)
  })

  if is_incoming and reply_to.first() is some(tenant) {
    return Sender { author: :tenant, mailbox: tenant }
  }

  if not is_from_office { return Sender { author: :tenant, mailbox: from } }
  Sender { author: if is_from_a_program(headers) { :other } else { :office }, mailbox: from }
}

// Returns the first word of a field in lower case, without any parameters or comment.
fn keyword(headers: Headers, field: Str) -> Text? {
  value = try headers.get_text(field)
  value.cut(';').0.cut('(').0.trim().lower_ascii()
}

fn is_from_a_program(headers: Headers) -> Bool {
  (keyword(headers, "auto-submitted") is some(kind) and kind != "no")
    or keyword(headers, "precedence") is some("bulk" | "junk")
    or keyword(headers, "return-path") == "<>"
}

// The colons matter, since a tenant may well write "Out of office hours emergency".
const automatic_subjects: List<Text> = [
  "automatic reply:",
  "auto reply:",
  "auto-reply:",
  "autoreply:",
  "out of office:",
  "out of office autoreply:",
]

// Mail from a program that replies to nothing may be a request that a portal has passed on.
fn is_automatic_reply(headers: Headers, is_reply: Bool) -> Bool {
  subject = (headers.get_text("subject") else "").lower_ascii()
  keyword(headers, "auto-submitted") == "auto-replied"
    or keyword(headers, "precedence") == "auto_reply"
    or ["x-autoreply", "x-autorespond", "x-failed-recipients"].any(
      field => headers.get(field) is not none
    )
    or headers.content_type() == "multipart/report"  // a bounce or a read receipt
    or automatic_subjects.any(prefix => subject.starts_with(prefix))
    or (is_reply and is_from_a_program(headers))
}
