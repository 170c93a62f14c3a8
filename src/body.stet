// Gets the words of a message's body, to search them for urgent ones.
import html
import extra/mime

// Returns plain text, in which each quoted line begins with >.
pub fn text_of(message: mime.Part) -> Text {
  message.body_parts("text/plain")
    .map(part => {
      text = part.text_lossy()
      if part.headers.content_type() == "text/html" { without_tags(text) } else { text }
    })
    .join("\n")
}

fn starts_a_line(tag: Str) -> Bool {
  tag is "blockquote" | "br" | "div" | "h1" | "h2" | "h3" | "h4" | "hr" | "li" | "p" | "pre" | "td"
    | "th"
}

fn without_tags(page: Str) -> Text {
  var text = "", quote_depth = 0, is_code = false
  for token in html.tokenizer(page) {
    match token {
      :start(tag) => {
        is_code = tag.name is "style" | "script"
        if tag.name == "blockquote" { quote_depth += 1 }
        if starts_a_line(tag.name) { text.push('\n') }
      }
      :end(name) => {
        is_code = false
        if name == "blockquote" and quote_depth > 0 { quote_depth -= 1 }
        if starts_a_line(name) { text.push('\n') }
      }
      :text(words) => if not is_code {
        if quote_depth > 0 and text.ends_with("\n") { text.push('>') }
        text.add(words.replace("\n", " "))
      }
      :comment(_) => {}
    }
  }

  text
}

// Leaves out what a reply quotes. That may be the office's own signature, which says whom to call
// about a gas leak.
pub fn without_quotes(text: Str) -> Text {
  lines = text.lines().map(line => line.trim()).filter(line => not line.is_empty())
  var own = ""
  for at, line in lines {
    // Outlook doesn't mark what it quotes, but puts the earlier message's header above it.
    if line.starts_with("From:") and lines.get(at + 1) is some(next) {
      if next.starts_with("Sent:") or next.starts_with("Date:") { break }
    }

    if not line.starts_with(">") { own.add("{line}\n") }
  }

  own
}
