// What the waiting table and the follow-ups share: a timetable for their clocks, and an order.
import ./message { Message, max_skew }
import ./office_hours { OfficeHours, Timetable, Wait }
import ./time_limits { TimeLimit }

// Returns a timetable that's long enough for a clock with this limit to start at any of the mail.
pub fn timetable_for(
  copies: [Message],
  hours: OfficeHours,
  limit: TimeLimit,
  now: Moment,
) -> Timetable {
  earliest = min(copies.filter_map(message => message.at).min() else now, now)
  hours.timetable(earliest, now + max_skew, limit.usual)
}

// A row with no clock may be long overdue, so those go first. The rest go by when they're due.
pub spec fn are_ranked<Row>(rows: [Row], clock_of: fn(Row) -> Wait?) -> Bool {
  every j in 0..rows.size {
    every i in 0..j {
      if clock_of(rows[i]) is some(above) {
        clock_of(rows[j]) is some(below) and above.due <= below.due
      }
    }
  }
}

// Returns the key to sort a row by. Those that are due together go by their first messages.
pub fn rank(clock: Wait?, first: Message) -> (Int, (Int, Str, Str)) {
  due = if clock is some(wait) { wait.due.micros() } else { Int.min_value() }
  (due, first.sort_key())
}
