import tzdata
import ./samples { moment }

fn berlin(weekdays: [Str], sunday: [Str] = []) -> OfficeHours {
  var week = List.filled(5, weekdays.filter_map(text => Shift.parse(text)))
  week.push([])
  week.push(sunday.filter_map(text => Shift.parse(text)))
  OfficeHours {
    zone: tzdata.load("Europe/Berlin") else panic("the zone is built in"),
    week,
    holidays: Set.of([Date { year: 2027, month: 3, day: 26 }]),
  }
}

fn due(hours: OfficeHours, since: Str, allowed: Duration) -> Text {
  start = moment(since)
  hours.zone.format("%a %d %H:%M", hours.timetable(start, start, allowed).deadline(start, allowed))
}

test "the clock stops for lunch, nights, weekends and holidays" {
  hours = berlin(["13:00-17:00", "09:00-12:00"])
  expect due(hours, "2027-01-04T11:00:00+01:00", 2h) == "Mon 04 14:00"
  expect due(hours, "2027-01-04T16:00:00+01:00", 1h) == "Mon 04 17:00"
  expect due(hours, "2027-01-04T22:00:00+01:00", 1h) == "Tue 05 10:00"
  expect due(hours, "2027-01-08T16:30:00+01:00", 1h) == "Mon 11 09:30"
  expect due(hours, "2027-03-25T16:30:00+01:00", 1h) == "Mon 29 09:30"
}

test "a shift loses or gains an hour when the clocks change" {
  hours = berlin([], sunday: ["00:00-24:00"])
  expect due(hours, "2027-03-27T12:00:00Z", 23h) == "Mon 29 00:00"
  expect due(hours, "2027-10-30T12:00:00Z", 25h) == "Mon 01 00:00"
}

test "a shift is two times of one day, in order" {
  expect Shift.parse("09:00-17:30") == Shift { opens: 540, closes: 1050 }
  expect Shift.parse(each("", "9-5", "09:00", "17:00-09:00", "09:00-09:00", "09:00-24:01")) is none
}

type Minutes = Int where 1 <= it <= 9000

// The period has a holiday, shifts that overlap, and an opening time that the clocks skip.
test "matches looking at the wall clock every minute" (start: Minutes, length: Minutes) {
  hours = berlin(["09:00-12:00", "11:00-17:00"], sunday: ["02:30-05:00"])
  since = moment("2027-03-23T00:00:00Z") + 1m * start
  var counted = 0m, last_counted = since
  for step in 0..length {
    wall = hours.zone.to_local(since + 1m * step)
    reading = wall.time.hour * 100 + wall.time.minute
    is_open = match wall.date.weekday() {
      6 => false
      7 => 230 <= reading < 500
      else => 900 <= reading < 1700 and wall.date.day != 26
    }

    if is_open {
      counted += 1m
      last_counted = since + 1m * (step + 1)
    }
  }

  now = since + 1m * length
  timetable = hours.timetable(since, now, 1m)
  expect timetable.waited(since, now) == counted
  if counted > 0m { expect timetable.deadline(since, counted) == last_counted }
}
