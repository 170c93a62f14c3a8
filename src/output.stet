// Shows each new version of the list: in a file, on a terminal or down a pipe.
import io
import tasks
import unicode
import ./list_file { ListFile }

const clear_screen = "\u{1b}[H\u{1b}[2J"

pub type Output { file: ListFile?, shown: Text? = none }

pub fn Output.new(file: ListFile?) -> Output { Output { file } }

pub fn Output.show(edit self, list: Str) {
  text: Text = if @file is none { for_stdout(list) } else { list }
  if @shown == text { return }

  if @file is some(file) {
    file.save(text) catch e {
      // A failure at the start is probably a wrong path. A later one, such as a full disk, may
      // pass.
      if @shown is none or tasks.is_canceled() { fail e }
      Log.line("waiting: the list is out of date: {e}")
      return
    }
  } else {
    io.write_stdout(text)
  }

  @shown = text
}

fn for_stdout(list: Str) -> Text {
  if Terminal.is_terminal(:output) and Terminal.size(:output) is :ok(columns, rows) and rows > 2 {
    clear_screen + fit(list, columns, rows)
  } else {
    "{list}\n"
  }
}

// Cuts the list to the screen, or its most urgent lines would scroll away. The cursor takes a row.
fn fit(list: Str, columns: Int, rows: Int) -> Text {
  require rows > 2

  var lines: List<Text> = list.lines().map(line => copy line)
  if lines.size >= rows { shorten_warnings(edit lines, max(rows / 4, 1)) }
  if lines.size >= rows {
    more = "… {lines.size - (rows - 2)} more lines"
    lines.truncate(rows - 2)
    lines.push(more)
  }

  "{lines.map(line => unicode.truncate(line, columns)).join("\n")}\n"
}

// The warnings come just below the summary, so too many would leave no room for the requests. A
// second line of summary comes out of their `room`.
fn shorten_warnings(edit lines: List<Text>, room: Int) {
  first = lines.find_where(line => line.starts_with("warning:")) else return
  count =
    lines[first..].find_where(line => not line.starts_with("warning:")) else (lines.size - first)
  (last, end) = (max(room, first), first + count)
  if end <= last + 1 { return }
  lines[last] = "… {end - last} more warnings, which `waiting list` shows"
  lines.remove_range(last + 1, end)
}

expect fit("a\nb\nlong line\n", 5, 4) == "a\nb\nlong…\n"
expect fit("a\nb\nc\nd\n", 80, 4) == "a\nb\n… 2 more lines\n"

expect fit("a\nb\n{"warning: x\n".repeat(20)}\nDUE\n", 80, 12)
  == "a\nb\nwarning: x\n… 19 more warnings, which `waiting list` shows\n\nDUE\n"

test "warnings don't push the requests off the screen" {
  list = "1 waiting\n{"warning: x\n".repeat(30)}\nDUE\nGas\n"
  expect fit(list, 80, 24).contains("Gas")
}

test "a screen shows that there are warnings, and keeps room for requests" (
  warnings: u8,
  requests: u8,
  spare_rows: u8,
) {
  rows = 12 + Int(spare_rows) % 60
  summary = each("summary\n", "summary\n0 to follow up\n")
  list = "{summary}{"warning: x\n".repeat(warnings)}\nDUE\n{"request\n".repeat(requests)}"
  shown = fit(list, 80, rows)
  expect shown.lines().size < rows and shown.starts_with(summary)
  expect shown.count("request") >= min(Int(requests), rows / 3)
  expect shown.contains("warning") == (warnings > 0)
  if list.lines().size < rows { expect shown == list }
}
