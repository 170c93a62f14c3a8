// Tells a reply's own words from the earlier mail that it quotes.
import unicode

// Returns the name of the header field that a line begins with, as in From: or *From:*.
fn label_of(line: Str) -> Str? {
  (name, some(rest)) = line.cut(':') else return none
  label = if rest.starts_with("*") { name.trim_prefix("*") } else { name }
  if label is "From" | "To" | "Cc" | "Reply-To" | "Sent" | "Date" | "Subject" {
    label
  } else {
    none
  }
}

// Outlook doesn't mark what it quotes, but puts the earlier message's header above it. A form may
// begin with From and Date too, but has no need to say whom it's to.
fn make_a_header(labels: Set<Text>) -> Bool {
  labels.has("From") and (labels.has("Sent") or (labels.has("Date") and labels.has("To")))
}

// Returns the start of the first run of labelled lines that make a header.
fn find_quoted_header(lines: [Str]) -> Int? {
  var start = 0, labels = Set<Text>()
  for at, line in lines {
    if label_of(line) is some(label) {
      labels.add(label)
      if make_a_header(labels) { return start }
    } else if not unicode.trim(line).is_empty() {
      start = at + 1
      labels.clear()
    }
  }

  none
}

// In just this order, a header may have a line of any kind before its To.
fn starts_an_interrupted_header(lines: [Str]) -> Bool {
  [first, second, _, fourth, ..] = lines else return false
  first.starts_with("From:") and second.starts_with("Date:") and fourth.starts_with("To:")
}

// Leaves out what a reply quotes. That may be the office's own signature, which says whom to call
// about a gas leak.
pub fn without_quotes(text: Str) -> Text {
  lines = text.lines().map(line => line.trim()).filter(line => not line.is_empty())
  header_start = find_quoted_header(lines)
  var own = ""
  for at, line in lines {
    if header_start == at or starts_an_interrupted_header(lines[at..]) { break }
    if not line.starts_with(">") { own.add("{line}\n") }
  }

  own
}
