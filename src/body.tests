fn own_words(message: Str) -> Text {
  (parsed, _) = mime.parse(message, mime.Limits {})
  versions_of(parsed).map(text => without_quotes(text)).join("")
}

test "the body is decoded, and quoted lines are left out" {
  expect own_words("Content-Transfer-Encoding: base64\n\nR2FzIQ==\n") == "Gas!\n"
  expect own_words("Subject: x\n\n> Which flat?\n4B\n> Since when?\nMonday\n") == "4B\nMonday\n"
}

test "an Outlook quote runs to the end, but a From line alone doesn't start one" {
  expect own_words("Subject: x\n\nYes\n\nFrom: Office\nSent: Monday\n\nGas? Call us\n") == "Yes\n"
  expect own_words("Subject: x\n\nFrom: flat 4\nGas!\n") == "From: flat 4\nGas!\n"
}

test "HTML loses its tags, styles and quotes" {
  page =
    "<style>.gas</style><p>no&#32;<b>h</b>eat<br>here<blockquote><p>a\n<i>leak</i></blockquote>Ann"
  expect own_words("Content-Type: text/html\n\n{page}") == "no heat\nhere\nAnn\n"
}

test "a uuencoded file is left out of the text around it, at any depth" {
  part = "Content-Type: text/plain; charset=latin1\n\nbegin é\nbegin 644 gas\n#86)C\n`\nend\nAnn\n"
  mixed = "Content-Type: multipart/mixed; boundary=b\n\n--b\n{part}--b--\n"
  expect own_words(each(part, mixed)) == "begin Ã©\nAnn\n"
}

test "a version that's only a uuencoded file doesn't hide the text" {
  parts = "--b\n\nGas\n--b\n\nbegin 644 a\n#86)C\n`\nend\n--b--\n"
  expect own_words("Content-Type: multipart/alternative; boundary=b\n\n{parts}") == "Gas\n"
}

test "a portal's From and Date lines don't hide the tenant's words" {
  expect own_words("Subject: x\n\nFrom: Ann Lee\nDate: 4 Jan\nMessage: I smell gas\n")
    .contains("gas")
}

test "a form's labels hide nothing, and a mail program's header hides all below it" {
  above = each("", "New message\n")
  labels = each("From Date", "Date From", "From Date Flat", "From Date Subject", "From Flat Date")
  header = each("From Sent To Subject", "From Date To Subject", "From Date Subject To")
  (form, quote) = (labels.replace(" ", ": x\n"), header.replace(" ", ": x\n"))
  expect own_words("Subject: x\n\n{above}{form}: x\n\nGas\n").contains("Gas")
  expect not own_words("Subject: x\n\n{above}{quote}: x\n\nGas\n").contains("Gas")
}

test "a header that begins with From and Date may have any line before its To" {
  below = each("Gas", "From: Bob\nSent: Sunday")
  expect without_quotes("Yes\nFrom: Pat\nDate: Monday\nImportance: High\nTo: Ann\n{below}")
    == "Yes\n"
}

table Label | text: Str {
  from      | "From:"
  to        | "To:"
  cc        | "Cc:"
  reply_to  | "Reply-To:"
  sent      | "Sent:"
  date      | "Date:"
  subject   | "Subject:"
}

// X stands for the label. HTML editors leave a no-break space in a blank line.
table Style | line: Str {
  plain     | "X gas\n"
  starred   | "*X* gas\n"
  indented  | "  X gas\r\n"
  spaced    | "X\n\n \n"
  padded    | "X gas\n\u{a0}\n"
}

fn lines_of(run: [(Label, Style)]) -> Text {
  run.map(((label, style)) => style.line.replace("X", label.text)).join("")
}

test "which labels a run has decides whether it's a quote, and never their order" (
  run: List<(Label, Style)>,
) {
  labels = run.map(line => line.0)
  is_header = labels.has(:from) and (labels.has(:sent) or (labels.has(:date) and labels.has(:to)))
  own = without_quotes("Mine\n{lines_of(run)}Below\n")
  if is_header {
    expect own == "Mine\n"
  } else {
    expect own.count(":") == run.size and own.ends_with("Below\n")
  }
}

test "labels that have another line between them don't add up to a header" (style: Style) {
  (above, below) = each(("From:", "Sent:"), ("Sent:", "From:"), ("To:\nFrom:", "Date:"))
  between = each("Flat: 4", "It leaks", "> Which flat?")
  expect without_quotes("{above}\n{between}\n{style.line.replace("X", below)}Below")
    .contains("Below")
}
