import ./quotes { without_quotes }

fn own_words(message: Str) -> Text {
  (parsed, _) = mime.parse(message, mime.Limits {})
  versions_for_words(parsed).map(text => without_quotes(text)).join("")
}

test "the body is decoded, and quoted lines are left out" {
  expect own_words("Content-Transfer-Encoding: base64\n\nR2FzIQ==\n") == "Gas!\n"
  expect own_words("Subject: x\n\n> Which flat?\n4B\n> Since when?\nMonday\n") == "4B\nMonday\n"
}

test "an Outlook quote runs to the end, but a From line alone doesn't start one" {
  expect own_words("Subject: x\n\nYes\n\nFrom: Office\nSent: Monday\n\nGas? Call us\n") == "Yes\n"
  expect own_words("Subject: x\n\nFrom: flat 4\nGas!\n") == "From: flat 4\nGas!\n"
}

test "HTML loses its tags, styles and quotes" {
  page =
    "<style>.gas</style><p>no&#32;<b>h</b>eat<br>here<blockquote><p>a\n<i>leak</i></blockquote>Ann"
  expect own_words("Content-Type: text/html\n\n{page}") == "no heat\nhere\nAnn\n"
}

test "a uuencoded file is left out of the text around it, at any depth" {
  part = "Content-Type: text/plain; charset=latin1\n\nbegin é\nbegin 644 gas\n#86)C\n`\nend\nAnn\n"
  mixed = "Content-Type: multipart/mixed; boundary=b\n\n--b\n{part}--b--\n"
  expect own_words(each(part, mixed)) == "begin Ã©\nAnn\n"
}

test "an outline's stand-in is known for one" {
  (parsed, _) = mime.parse("Subject: x\n\nGas\nbegin 644 a\n#86)C\n`\nend\nAnn\n", mime.Limits {})
  expect outline_of(parsed).body_parts("text/plain").map(part => is_stand_in(part)) == [true]
}

test "a version that's only a uuencoded file doesn't hide the text" {
  parts = "--b\n\nGas\n--b\n\nbegin 644 a\n#86)C\n`\nend\n--b--\n"
  expect own_words("Content-Type: multipart/alternative; boundary=b\n\n{parts}") == "Gas\n"
}

test "a portal's From and Date lines don't hide the tenant's words" {
  expect own_words("Subject: x\n\nFrom: Ann Lee\nDate: 4 Jan\nMessage: I smell gas\n")
    .contains("gas")
}

test "a form's labels hide nothing, and a mail program's header hides all below it" {
  above = each("", "New message\n")
  labels = each("From Date", "Date From", "From Date Flat", "From Date Subject", "From Flat Date")
  header = each("From Sent To Subject", "From Date To Subject", "From Date Subject To")
  (form, quote) = (labels.replace(" ", ": x\n"), header.replace(" ", ": x\n"))
  expect own_words("Subject: x\n\n{above}{form}: x\n\nGas\n").contains("Gas")
  expect not own_words("Subject: x\n\n{above}{quote}: x\n\nGas\n").contains("Gas")
}
