test "a header that begins with From and Date may have any line before its To" {
  below = each("Gas", "From: Bob\nSent: Sunday")
  expect without_quotes("Yes\nFrom: Pat\nDate: Monday\nImportance: High\nTo: Ann\n{below}")
    == "Yes\n"
}

test "such a header starts at its From, even below another label" {
  above = "Subject: Gas\nFrom: Pat\nDate: Monday"
  expect without_quotes("{above}\nImportance: High\nTo: Ann") == "Subject: Gas\n"
  expect without_quotes("{above}\n{each("Cc: Bob", "\u{a0}")}\nTo: Ann") == ""
  expect without_quotes("{above}\nImportance: High") == "{above}\nImportance: High\n"
}

table Label | text: Str {
  from      | "From:"
  to        | "To:"
  cc        | "Cc:"
  reply_to  | "Reply-To:"
  sent      | "Sent:"
  date      | "Date:"
  subject   | "Subject:"
}

// X stands for the label. HTML editors leave a no-break space in a blank line.
table Style | line: Str {
  plain     | "X gas\n"
  starred   | "*X* gas\n"
  indented  | "  X gas\r\n"
  spaced    | "X\n\n \n"
  padded    | "X gas\n\u{a0}\n"
}

fn lines_of(run: [(Label, Style)]) -> Text {
  run.map(((label, style)) => style.line.replace("X", label.text)).join("")
}

test "which labels a run has decides whether it's a quote, and never their order" (
  run: List<(Label, Style)>,
) {
  labels = run.map(line => line.0)
  is_header = labels.has(:from) and (labels.has(:sent) or (labels.has(:date) and labels.has(:to)))
  own = without_quotes("Mine\n{lines_of(run)}Below\n")
  if is_header {
    expect own == "Mine\n"
  } else {
    expect own.count(":") == run.size and own.ends_with("Below\n")
  }
}

test "labels that have another line between them don't add up to a header" (style: Style) {
  (above, below) = each(("From:", "Sent:"), ("Sent:", "From:"), ("To:\nFrom:", "Date:"))
  between = each("Flat: 4", "It leaks", "> Which flat?")
  expect without_quotes("{above}\n{between}\n{style.line.replace("X", below)}Below")
    .contains("Below")
}
