// Tells a reply's own words from the earlier mail that it quotes.
import unicode

// Returns the name of the header field that a line begins with, as in From: or *From:*.
fn label_of(line: Str) -> Str? {
  (name, some(rest)) = line.cut(':') else return none
  label = if rest.starts_with("*") { name.trim_prefix("*") } else { name }
  if label is "From" | "To" | "Cc" | "Reply-To" | "Sent" | "Date" | "Subject" {
    label
  } else {
    none
  }
}

// Outlook doesn't mark what it quotes, but puts the earlier message's header above it. A form may
// begin with From and Date too, but has no need to say whom it's to.
fn make_a_header(labels: Set<Text>) -> Bool {
  labels.has("From") and (labels.has("Sent") or (labels.has("Date") and labels.has("To")))
}

// Whether the line at `at` is directly below From and Date, in that order, and directly above To.
fn is_between_date_and_to(lines: [Str], at: Int) -> Bool {
  [.., from, date] = lines[..at] else return false
  [to, ..] = lines[at + 1..] else return false
  from.starts_with("From:") and date.starts_with("Date:") and to.starts_with("To:")
}

// Returns the start of the first run of labelled lines that make a header.
fn find_quoted_header(lines: [Str]) -> Int? {
  var start = 0, labels = Set<Text>()
  for at, line in lines {
    if label_of(line) is some(label) {
      labels.add(label)
      if make_a_header(labels) { return start }
    } else if unicode.trim(line).is_empty() {
      continue
    } else if is_between_date_and_to(lines, at) {
      start = at - 2  // Just here, any line is allowed. The run goes on, but starts at that From.
    } else {
      start = at + 1
      labels.clear()
    }
  }

  none
}

// Leaves out what a reply quotes. That may be the office's own signature, which says whom to call
// about a gas leak.
pub fn without_quotes(text: Str) -> Text {
  lines = text.lines().map(line => line.trim()).filter(line => not line.is_empty())
  end = find_quoted_header(lines) else lines.size
  var own = ""
  for line in lines[..end] {
    if not line.starts_with(">") { own.add("{line}\n") }
  }

  own
}
