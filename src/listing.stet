// Writes the list for a person to read. The tables escape any control characters in the mail.
import unicode
import zone { Zone }
import ./board { Board, Request }
import ./follow_ups { FollowUp, Reason }
import ./message { Message }
import ./office_hours { Wait }

const subject_width = 60
const name_width = 30

pub fn is_overdue(clock: Wait?, now: Moment) -> Bool { clock is some(wait) and wait.due < now }

fn hours_and_minutes(time: Duration) -> Text {
  minutes = time.seconds() / 60
  "{minutes / 60}h{(minutes % 60).zero_pad(2)}"
}

fn short_date(at: Moment, now: Moment, local: Zone) -> Text {
  is_this_year = local.to_local(at).date.year == local.to_local(now).date.year
  local.format(if is_this_year { "%a %d %b %H:%M" } else { "%a %d %b %Y %H:%M" }, at)
}

fn tenant(message: Message) -> Text {
  if message.name.is_empty() { return message.address }
  "{unicode.truncate(message.name, name_width)} <{message.address}>"
}

fn subject(message: Message) -> Text {
  if message.subject.is_blank() {
    "(no subject)"
  } else {
    unicode.truncate(message.subject, subject_width)
  }
}

fn clock_cells(clock: Wait?, now: Moment, local: Zone) -> List<Text> {
  [
    clock.map(wait => short_date(wait.due, now, local)) else "no valid date",
    if is_overdue(clock, now) { "LATE" } else { "" },
    clock.map(wait => hours_and_minutes(wait.waited)) else "?",
  ]
}

fn request_row(request: Request, now: Moment, local: Zone) -> List<Text> {
  clock_cells(request.wait, now, local)
    + [request.deadline_word else "", tenant(request.first), subject(request.first)]
}

fn why(reason: Reason) -> Text {
  match reason {
    :usual => ""
    :word(word) => word
    :promised => "promised"
  }
}

fn follow_up_row(follow_up: FollowUp, now: Moment, local: Zone) -> List<Text> {
  clock_cells(follow_up.wait, now, local) + [
    follow_up.open_for.map(time => hours_and_minutes(time)) else "?",
    why(follow_up.reason),
    tenant(follow_up.first),
    subject(follow_up.first),
  ]
}

fn warning_row(warning: Str) -> List<Text> { ["warning: {warning}"] }

pub fn render(board: Board, local: Zone, shows_answered: Bool, warnings: [Text]) -> Text {
  now = board.now
  late_count = board.requests.count(request => is_overdue(request.wait, now))
  var text = "{local.format("%a %d %b %Y %H:%M %Z", now)}: {board.requests.size} waiting "
  text.add("({late_count} late), {board.answered.size} answered, {board.finished_count} finished\n")
  if board.follow_ups is some(follow_ups) {
    overdue_count = follow_ups.count(follow_up => is_overdue(follow_up.wait, now))
    text.add("{follow_ups.size} to follow up ({overdue_count} late)\n")
  }

  text.add(unicode.format_table(warnings.map(warning => warning_row(warning)), []))

  if not board.requests.is_empty() {
    var rows: List<List<Text>> = [["DUE", "", "WAITED", "URGENT", "TENANT", "SUBJECT"]]
    for request in board.requests { rows.push(request_row(request, now, local)) }
    text.add("\n{unicode.format_table(rows, [:left, :left, :right])}")
  }

  if board.follow_ups is some(follow_ups) and not follow_ups.is_empty() {
    var rows: List<List<Text>> = [["FOLLOW UP", "", "SILENT", "OPEN", "WHY", "TENANT", "SUBJECT"]]
    for follow_up in follow_ups { rows.push(follow_up_row(follow_up, now, local)) }
    text.add("\n{unicode.format_table(rows, [:left, :left, :right, :right])}")
  }

  if shows_answered and not board.answered.is_empty() {
    var rows: List<List<Text>> = [["TENANT'S TURN", "SUBJECT"]]
    for message in board.answered { rows.push([tenant(message), subject(message)]) }
    text.add("\n{unicode.format_table(rows, [])}")
  }

  text
}
