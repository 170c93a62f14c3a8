// When the office is open, by the clock on its wall.
import time { Date, TimeOfDay }
import zone { LocalTime, Zone }
import ./spans { Spans }

const minutes_per_day = 24 * 60

type Minute = Int where 0 <= it <= minutes_per_day

// A stretch of one day, in minutes after midnight.
pub data Shift { opens: Minute, closes: Minute } where opens < closes

// Reads a text such as 09:00-17:30.
pub fn Shift.parse(text: Str) -> Shift? {
  (first, second) = text.cut('-')
  (opens, closes) = (try parse_minute(first), try parse_minute(try second))
  if opens < closes { Shift { opens, closes } } else { none }
}

fn parse_minute(text: Str) -> Minute? {
  if text == "24:00" { return minutes_per_day }
  if text.size != "HH:MM".size { return none }
  parsed = try TimeOfDay.parse(text)
  parsed.hour * 60 + parsed.minute
}

// The shifts of each day, from Monday.
pub type Week = List<List<Shift>> where it.size == 7 and it.any(shifts => not shifts.is_empty())

pub data OfficeHours { zone: Zone, week: Week, holidays: Set<Date> }

fn OfficeHours.seconds_at(self, date: Date, minute: Minute) -> Int {
  midnight = LocalTime { date, time: TimeOfDay.from_ms_since_midnight(0) }
  wall = midnight.plus(1m * minute) else panic("the calendar has run out")
  moment = match @zone.to_moment(wall) {
    :unique(first) | :ambiguous(first, _) => first
    :skipped(before, _) => @zone.next_change(before) else panic("only a change skips a time")
  }

  moment.seconds()
}

pub fn OfficeHours.date_of(self, at: Moment) -> Date { @zone.to_local(at).date }

// Returns none if the office is closed all day, which it is if the clocks skip its only shift.
fn OfficeHours.last_closing(self, date: Date) -> Moment? {
  if @holidays.has(date) { return none }
  closings = @week[date.weekday() - 1].filter_map(shift => {
    closes = @seconds_at(date, shift.closes)
    if @seconds_at(date, shift.opens) < closes { closes } else { none }
  })

  Moment.from_seconds(try closings.max())
}

pub data OpenDay { date: Date, closes: Moment }

// Returns none if the office is closed on every day from `first` to `last`.
pub fn OfficeHours.last_open_day(self, first: Date, last: Date) -> OpenDay? {
  for _, date in reverse first.through(last) {
    if @last_closing(date) is some(closes) { return OpenDay { date, closes } }
  }

  none
}

// A clock that runs in office hours. Only an emergency's `due` counts the other hours too.
pub data Wait { since: Moment, waited: Duration, due: Moment }

// The office's opening times over some period, worked out once for all the requests in a list.
pub type Timetable { open: Spans }

// Returns a timetable that starts by `first`, and goes on for `spare` office time after `last`.
pub fn OfficeHours.timetable(self, first: Moment, last: Moment, spare: Duration) -> Timetable {
  var open = Spans.new(), date = @zone.to_local(first).date
  while open.open_seconds(last.seconds(), Int.max_value()) < spare.seconds() {
    if not @holidays.has(date) {
      for shift in @week[date.weekday() - 1].sorted_by(each => each.opens) {
        open.add(@seconds_at(date, shift.opens), @seconds_at(date, shift.closes))
      }
    }

    date = date.plus_days(1) else panic("the calendar has run out")
  }

  Timetable { open }
}

spec fn Timetable.open_seconds(self, from: Moment, to: Moment) -> Int {
  spans.overlap(@open.items, from.seconds(), to.seconds())
}

// Whether the office is open for just this much of the time from `since` to `now`.
pub spec fn Timetable.is_open_for(self, time: Duration, since: Moment, now: Moment) -> Bool {
  seconds = @open_seconds(since, now)
  0 <= seconds <= Int.max_value() and time == Duration.from_seconds(seconds)
}

// Whether `due` is the first moment at which the office has been open for the time allowed.
pub spec fn Timetable.runs_out(self, since: Moment, allowed: Duration, due: Moment) -> Bool {
  @open_seconds(since, due) == allowed.seconds()
    and any span in @open.items { span.opens < due.seconds() <= span.closes }
}

pub fn Timetable.waited(self, since: Moment, now: Moment) -> Duration {
  claim @is_open_for(result, since, now)

  Duration.from_seconds(@open.open_seconds(since.seconds(), now.seconds()))
}

pub fn Timetable.deadline(self, since: Moment, allowed: Duration) -> Moment {
  claim @runs_out(since, allowed, result)

  due = @open.deadline(since.seconds(), allowed.seconds()) else panic("the timetable is too short")
  Moment.from_seconds(due)
}
