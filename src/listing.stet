// Writes the list for a person to read. The tables escape any control characters in the mail.
import unicode
import zone { Zone }
import ./board { Board, Request }
import ./message { Message }

const subject_width = 60
const name_width = 30

fn is_overdue(request: Request, now: Moment) -> Bool {
  request.wait is some(wait) and wait.due < now
}

fn hours_and_minutes(time: Duration) -> Text {
  minutes = time.seconds() / 60
  "{minutes / 60}h{(minutes % 60).zero_pad(2)}"
}

fn short_date(at: Moment, now: Moment, local: Zone) -> Text {
  is_this_year = local.to_local(at).date.year == local.to_local(now).date.year
  local.format(if is_this_year { "%a %d %b %H:%M" } else { "%a %d %b %Y %H:%M" }, at)
}

fn tenant(message: Message) -> Text {
  if message.name.is_empty() { return message.address }
  "{unicode.truncate(message.name, name_width)} <{message.address}>"
}

fn subject(message: Message) -> Text {
  if message.subject.is_blank() {
    "(no subject)"
  } else {
    unicode.truncate(message.subject, subject_width)
  }
}

fn request_row(request: Request, now: Moment, local: Zone) -> List<Text> {
  [
    request.wait.map(wait => short_date(wait.due, now, local)) else "no valid date",
    if is_overdue(request, now) { "LATE" } else { "" },
    request.wait.map(wait => hours_and_minutes(wait.waited)) else "?",
    request.urgent_word else "",
    tenant(request.first),
    subject(request.first),
  ]
}

fn warning_row(warning: Str) -> List<Text> { ["warning: {warning}"] }

pub fn render(board: Board, local: Zone, shows_answered: Bool, warnings: [Text]) -> Text {
  now = board.now
  late_count = board.requests.count(request => is_overdue(request, now))
  var text = "{local.format("%a %d %b %Y %H:%M %Z", now)}: {board.requests.size} waiting "
  text.add("({late_count} late), {board.answered.size} answered, {board.finished_count} finished\n")
  text.add(unicode.format_table(warnings.map(warning => warning_row(warning)), []))

  if not board.requests.is_empty() {
    var rows: List<List<Text>> = [["DUE", "", "WAITED", "URGENT", "TENANT", "SUBJECT"]]
    for request in board.requests { rows.push(request_row(request, now, local)) }
    text.add("\n{unicode.format_table(rows, [:left, :left, :right])}")
  }

  if shows_answered and not board.answered.is_empty() {
    var rows: List<List<Text>> = [["TENANT'S TURN", "SUBJECT"]]
    for message in board.answered { rows.push([tenant(message), subject(message)]) }
    text.add("\n{unicode.format_table(rows, [])}")
  }

  text
}
