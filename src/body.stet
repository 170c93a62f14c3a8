// Gets the words of a message's body, to search them for urgent ones or for a promise.
import html
import unicode
import extra/mime

// Returns the plain version, and then the HTML one if that differs, since the first may be only a
// stub. All are plain text, in which each quoted line begins with >.
pub fn versions_of(message: mime.Part) -> List<Text> { versions_by(message, text_of) }

// The same, for matching whole lines. It leaves out a text file that's shown among the paragraphs,
// and has one space for each run of them in HTML.
pub fn exact_versions_of(message: mime.Part) -> List<Text> { versions_by(message, exact_text_of) }

fn versions_by(message: mime.Part, decode: fn(mime.Part) -> Text) -> List<Text> {
  outline = outline_of(message)
  var versions = ["text/plain", "text/html"].map(kind => {
    texts = outline.body_parts(kind).map(part => {
      if not may_be_split(part) { return decode(part) }
      (start, end) = (part.body_start - message.body_start, part.end - message.body_start)
      text = without_files(message.body[start..end])
      decode(mime.Part { ..part, body: text })
    })

    texts.join("\n")
  })

  // A multipart is only among the attachments if it couldn't be split, as when its boundary never
  // appears. Then its whole body is one more version.
  for part in outline.attachments() {
    if part.headers.content_type().starts_with("multipart/") { versions.push(decode(part)) }
  }

  versions.dedup()
  versions
}

const file_start = "begin "

// Whether this has plain text, and perhaps uuencoded files among that.
fn may_be_split(part: mime.Part) -> Bool {
  part.body.contains(file_start)
    and part.headers.content_type() == "text/plain"
    and part.headers.transfer_encoding() is :identity
    and not without_files(part.body).is_empty()
}

// The library copies a split text's header for each piece, which can take minutes and gigabytes. So
// it chooses the parts from an outline, in which each such text is only a stand-in.
fn outline_of(part: mime.Part) -> mime.Part {
  mime.Part {
    ..part,
    body: if may_be_split(part) { file_start.bytes } else { part.body },
    parts: part.parts.map(inner => outline_of(inner)),
  }
}

// Has the library split the text with no header to copy.
fn without_files(text: [u8]) -> List<u8> {
  bare = concat(["\n", text])
  (part, _) = mime.parse(bare, mime.Limits {})
  part.body_parts("text/plain").map(piece => copy piece.body).join("\n")
}

fn text_of(part: mime.Part) -> Text {
  text = part.text_lossy()
  if part.headers.content_type() == "text/html" { without_tags(text) } else { text }
}

fn exact_text_of(part: mime.Part) -> Text {
  if part.headers.file_name() is not none { return "" }
  text = text_of(part)
  if part.headers.content_type() != "text/html" { return text }
  text.lines().map(line => line.words().list().join(" ")).join("\n")
}

// These may come in the middle of a word. Any other tag is taken to start a line.
fn is_inline(tag: Str) -> Bool {
  tag is "a" | "abbr" | "b" | "big" | "code" | "del" | "em" | "font" | "i" | "img" | "ins" | "mark"
    | "s" | "small" | "span" | "strike" | "strong" | "sub" | "sup" | "tt" | "u" | "wbr"
}

fn without_tags(page: Str) -> Text {
  var text = "", quote_depth = 0, is_code = false, keeps_lines = false
  for token in html.tokenizer(page) {
    match token {
      :start(tag) => {
        is_code = tag.name is "style" | "script"
        if tag.name == "pre" { keeps_lines = true }
        if tag.name == "blockquote" { quote_depth += 1 }
        if not is_inline(tag.name) { text.push('\n') }
      }
      :end(name) => {
        is_code = false
        if name == "pre" { keeps_lines = false }
        if name == "blockquote" and quote_depth > 0 { quote_depth -= 1 }
        if not is_inline(name) { text.push('\n') }
      }
      :text(words) => if not is_code {
        if quote_depth > 0 and text.ends_with("\n") { text.push('>') }
        text.add(if keeps_lines and quote_depth == 0 { words } else { words.replace("\n", " ") })
      }
      :comment(_) => {}
    }
  }

  text
}

// Returns the name of the header field that a line begins with, as in From: or *From:*.
fn label_of(line: Str) -> Str? {
  (name, some(rest)) = line.cut(':') else return none
  label = if rest.starts_with("*") { name.trim_prefix("*") } else { name }
  if label is "From" | "To" | "Cc" | "Reply-To" | "Sent" | "Date" | "Subject" {
    label
  } else {
    none
  }
}

// Outlook doesn't mark what it quotes, but puts the earlier message's header above it. A form may
// begin with From and Date too, but has no need to say whom it's to.
fn make_a_header(labels: Set<Text>) -> Bool {
  labels.has("From") and (labels.has("Sent") or (labels.has("Date") and labels.has("To")))
}

// Returns the start of the first run of labelled lines that make a header.
fn find_quoted_header(lines: [Str]) -> Int? {
  var start = 0, labels = Set<Text>()
  for at, line in lines {
    if label_of(line) is some(label) {
      labels.add(label)
      if make_a_header(labels) { return start }
    } else if not unicode.trim(line).is_empty() {
      start = at + 1
      labels.clear()
    }
  }

  none
}

// In just this order, a header may have a line of any kind before its To.
fn starts_an_interrupted_header(lines: [Str]) -> Bool {
  [first, second, _, fourth, ..] = lines else return false
  first.starts_with("From:") and second.starts_with("Date:") and fourth.starts_with("To:")
}

// Leaves out what a reply quotes. That may be the office's own signature, which says whom to call
// about a gas leak.
pub fn without_quotes(text: Str) -> Text {
  lines = text.lines().map(line => line.trim()).filter(line => not line.is_empty())
  header_start = find_quoted_header(lines)
  var own = ""
  for at, line in lines {
    if header_start == at or starts_an_interrupted_header(lines[at..]) { break }
    if not line.starts_with(">") { own.add("{line}\n") }
  }

  own
}
