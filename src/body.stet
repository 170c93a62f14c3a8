// Chooses the parts of a message's body that are searched, and decodes them. A body may have a
// plain version and an HTML one. Both are returned as plain text, since the first may be only a
// stub.
import extra/mime
import ./html_text

pub fn versions_for_words(message: mime.Part) -> List<Text> { versions_by(message, text_of) }

pub fn versions_for_promises(message: mime.Part) -> List<Text> {
  versions_by(message, text_for_promises)
}

fn text_of(part: mime.Part) -> Text {
  text = part.text_lossy()
  if part.headers.content_type() == "text/html" { html_text.without_tags(text) } else { text }
}

// A promise has to be the writer's own, so a text file that's shown among the paragraphs is left
// out. It has to be a whole line too, so a run of spaces in HTML becomes the one that a reader
// sees.
fn text_for_promises(part: mime.Part) -> Text {
  if part.headers.file_name() is not none { return "" }
  text = text_of(part)
  if part.headers.content_type() != "text/html" { return text }
  text.lines().map(line => line.words().list().join(" ")).join("\n")
}

fn versions_by(message: mime.Part, decode: fn(mime.Part) -> Text) -> List<Text> {
  outline = outline_of(message)
  var versions = ["text/plain", "text/html"].map(kind => {
    texts = outline.body_parts(kind).map(part => {
      if not is_stand_in(part) { return decode(part) }
      (start, end) = (part.body_start - message.body_start, part.end - message.body_start)
      text = without_files(message.body[start..end])
      decode(mime.Part { ..part, body: text })
    })

    texts.join("\n")
  })

  // A multipart is only among the attachments if it couldn't be split, as when its boundary never
  // appears. Then its whole body is one more version.
  for part in outline.attachments() {
    if part.headers.content_type().starts_with("multipart/") { versions.push(decode(part)) }
  }

  versions.dedup()
  versions
}

const file_start = "begin "

// Whether this has plain text, and perhaps uuencoded files among that.
fn may_be_split(part: mime.Part) -> Bool {
  part.body.contains(file_start)
    and part.headers.content_type() == "text/plain"
    and part.headers.transfer_encoding() is :identity
    and not without_files(part.body).is_empty()
}

// The library copies a split text's header for each piece, which can take minutes and gigabytes. So
// it chooses the parts from an outline, in which each such text is only a stand-in.
fn outline_of(part: mime.Part) -> mime.Part {
  mime.Part {
    ..part,
    body: if may_be_split(part) { stand_in.bytes } else { part.body },
    parts: part.parts.map(inner => outline_of(inner)),
  }
}

// The library can't split this body, since it has no whole file. But it looks like the start of
// one.
const stand_in = file_start

// So it passes `may_be_split`, as did the text that it replaced. Nothing else in an outline does.
fn is_stand_in(part: mime.Part) -> Bool { may_be_split(part) }

// Has the library split the text with no header to copy.
fn without_files(text: [u8]) -> List<u8> {
  bare = concat(["\n", text])
  (part, _) = mime.parse(bare, mime.Limits {})
  part.body_parts("text/plain").map(piece => copy piece.body).join("\n")
}
