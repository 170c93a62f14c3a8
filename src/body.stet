// Gets the words of a message's body, to search them for urgent ones or for a promise.
import html
import unicode
import extra/mime

// Returns the plain version, and then the HTML one if that differs, since the first may be only a
// stub. All are plain text, in which each quoted line begins with >.
pub fn versions_of(message: mime.Part) -> List<Text> { versions_by(message, text_of) }

// The same, for matching whole lines. It leaves out a text file that's shown among the paragraphs,
// and has one space for each run of them in HTML.
pub fn exact_versions_of(message: mime.Part) -> List<Text> { versions_by(message, exact_text_of) }

fn versions_by(message: mime.Part, decode: fn(mime.Part) -> Text) -> List<Text> {
  var versions = ["text/plain", "text/html"].map(kind => {
    message.body_parts(kind).map(part => decode(part)).join("\n")
  })

  // A multipart is only among the attachments if it couldn't be split, as when its boundary never
  // appears. Then its whole body is one more version.
  for part in message.attachments() {
    if part.headers.content_type().starts_with("multipart/") { versions.push(decode(part)) }
  }

  versions.dedup()
  versions
}

fn text_of(part: mime.Part) -> Text {
  text = part.text_lossy()
  if part.headers.content_type() == "text/html" { without_tags(text) } else { text }
}

fn exact_text_of(part: mime.Part) -> Text {
  if part.headers.file_name() is not none { return "" }
  text = text_of(part)
  if part.headers.content_type() != "text/html" { return text }
  text.lines().map(line => line.words().list().join(" ")).join("\n")
}

// These may come in the middle of a word. Any other tag is taken to start a line.
fn is_inline(tag: Str) -> Bool {
  tag is "a" | "abbr" | "b" | "big" | "code" | "del" | "em" | "font" | "i" | "img" | "ins" | "mark"
    | "s" | "small" | "span" | "strike" | "strong" | "sub" | "sup" | "tt" | "u" | "wbr"
}

fn without_tags(page: Str) -> Text {
  var text = "", quote_depth = 0, is_code = false, keeps_lines = false
  for token in html.tokenizer(page) {
    match token {
      :start(tag) => {
        is_code = tag.name is "style" | "script"
        if tag.name == "pre" { keeps_lines = true }
        if tag.name == "blockquote" { quote_depth += 1 }
        if not is_inline(tag.name) { text.push('\n') }
      }
      :end(name) => {
        is_code = false
        if name == "pre" { keeps_lines = false }
        if name == "blockquote" and quote_depth > 0 { quote_depth -= 1 }
        if not is_inline(name) { text.push('\n') }
      }
      :text(words) => if not is_code {
        if quote_depth > 0 and text.ends_with("\n") { text.push('>') }
        text.add(if keeps_lines and quote_depth == 0 { words } else { words.replace("\n", " ") })
      }
      :comment(_) => {}
    }
  }

  text
}

// Returns the name of the header field that a line begins with, as in From: or *From:*.
fn label_of(line: Str) -> Str? {
  (name, some(rest)) = line.cut(':') else return none
  label = if rest.starts_with("*") { name.trim_prefix("*") } else { name }
  if label is "From" | "To" | "Cc" | "Reply-To" | "Sent" | "Date" | "Subject" {
    label
  } else {
    none
  }
}

// Outlook doesn't mark what it quotes, but puts the earlier message's header above it. A form may
// begin with From and Date too, but has no need to say whom it's to.
fn make_a_header(labels: Set<Text>) -> Bool {
  labels.has("From") and (labels.has("Sent") or (labels.has("Date") and labels.has("To")))
}

// Returns the start of the first run of labelled lines that make a header.
fn find_quoted_header(lines: [Str]) -> Int? {
  var start = 0, labels = Set<Text>()
  for at, line in lines {
    if label_of(line) is some(label) {
      labels.add(label)
      if make_a_header(labels) { return start }
    } else if not unicode.trim(line).is_empty() {
      start = at + 1
      labels.clear()
    }
  }

  none
}

// In just this order, a header may have a line of any kind before its To.
fn starts_an_interrupted_header(lines: [Str]) -> Bool {
  [first, second, _, fourth, ..] = lines else return false
  first.starts_with("From:") and second.starts_with("Date:") and fourth.starts_with("To:")
}

// Leaves out what a reply quotes. That may be the office's own signature, which says whom to call
// about a gas leak.
pub fn without_quotes(text: Str) -> Text {
  lines = text.lines().map(line => line.trim()).filter(line => not line.is_empty())
  header_start = find_quoted_header(lines)
  var own = ""
  for at, line in lines {
    if header_start == at or starts_an_interrupted_header(lines[at..]) { break }
    if not line.starts_with(">") { own.add("{line}\n") }
  }

  own
}
