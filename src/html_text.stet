// Turns an HTML body into the plain text that a reader would see.
import html

// These may come in the middle of a word. Any other tag is taken to start a line.
fn is_inline(tag: Str) -> Bool {
  tag is "a" | "abbr" | "b" | "big" | "code" | "del" | "em" | "font" | "i" | "img" | "ins" | "mark"
    | "s" | "small" | "span" | "strike" | "strong" | "sub" | "sup" | "tt" | "u" | "wbr"
}

// Each line of a blockquote begins with >, as a quote does in plain text.
pub fn without_tags(page: Str) -> Text {
  var text = "", quote_depth = 0, is_code = false, keeps_lines = false
  for token in html.tokenizer(page) {
    match token {
      :start(tag) => {
        is_code = tag.name is "style" | "script"
        if tag.name == "pre" { keeps_lines = true }
        if tag.name == "blockquote" { quote_depth += 1 }
        if not is_inline(tag.name) { text.push('\n') }
      }
      :end(name) => {
        is_code = false
        if name == "pre" { keeps_lines = false }
        if name == "blockquote" and quote_depth > 0 { quote_depth -= 1 }
        if not is_inline(name) { text.push('\n') }
      }
      :text(words) => if not is_code {
        if quote_depth > 0 and text.ends_with("\n") { text.push('>') }
        text.add(if keeps_lines and quote_depth == 0 { words } else { words.replace("\n", " ") })
      }
      :comment(_) => {}
    }
  }

  text
}
