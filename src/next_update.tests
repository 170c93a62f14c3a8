import tzdata
import ./office_hours { Shift }
import ./samples { moment, to_tenant }

fn day(text: Str) -> Date { Date.parse(text) else panic("a test's date is malformed") }

// It's open on weekdays, and for an hour on Sunday that the clocks skip on 14 March 2027.
fn new_york() -> OfficeHours {
  var week = List.filled(5, ["13:00-17:00", "09:00-12:00"].filter_map(text => Shift.parse(text)))
  week.push([])
  week.push([Shift { opens: 120, closes: 180 }])
  OfficeHours {
    zone: tzdata.load("America/New_York") else panic("the zone is built in"),
    week,
    holidays: Set.of([day("2027-01-15")]),
  }
}

// Each answer is a time in January 2027 on the office's clock, and a date or "".
fn due(answers: [(Str, Str)]) -> Text {
  mail = answers.map(((at, date)) => Message {
    ..to_tenant(at, "ann", 0),
    at: moment("2027-01-{at}:00-05:00"),
    next_update: Date.parse(date),
  })

  promise = latest_promise(mail, new_york(), moment("2027-01-29T00:00:00Z")) else return "none made"
  latest = mail.filter_map(answer => answer.at).max() else panic("one made a promise")
  new_york().zone.format("%a %d %b %H:%M", promise.due(latest, new_york()) else return "ended")
}

test "a promise is due at the last closing time on or before its date" {
  expect due([("04T10:00", "2027-01-13")]) == "Wed 13 Jan 17:00"
  expect due([("04T10:00", "2027-01-16")]) == "Thu 14 Jan 17:00"
  expect due([("04T10:00", "2027-03-14")]) == "Fri 12 Mar 17:00"
  expect due([("04T10:00", "2027-03-15")]) == "Mon 15 Mar 17:00"
}

test "a promise is never due before it was made" {
  expect due([("04T10:00", "2027-01-04")]) == "Mon 04 Jan 17:00"
  expect due([("04T22:00", each("2027-01-04", "2027-01-03", "0000-01-01"))]) == "Mon 04 Jan 22:00"
  expect due([("15T10:00", "2027-01-16")]) == "Fri 15 Jan 10:00"
}

test "the 90 days are counted to the date as it's written, from the office's day" {
  expect due([("04T23:59", "2027-04-04")]) == "Sun 04 Apr 03:00"
  expect due([("04T23:59", each("2027-04-05", "9999-12-31"))]) == "none made"
  expect due([("09T10:00", "2027-04-10")]) == "none made"
}

test "a promise stands until an answer arrives on the promised day" {
  promise = ("04T10:00", "2027-01-16")
  expect due([promise, ("13T23:59", each("", "2027-12-01"))]) == "Thu 14 Jan 17:00"
  expect due([promise, (each("14T00:00", "20T10:00"), "")]) == "ended"
  expect due([("04T10:00", each("2027-01-04", "2026-01-04")), ("04T10:01", "")]) == "ended"
}

test "a later promise replaces it, and an ended one doesn't bring it back" {
  promise = ("04T10:00", "2027-01-20")
  expect due([("05T10:00", "2027-01-21"), promise]) == "Thu 21 Jan 17:00"
  expect due([promise, ("05T10:00", "2027-01-06")]) == "Wed 06 Jan 17:00"
  expect due([promise, ("05T10:00", "2027-01-06"), ("06T10:00", "")]) == "ended"
}

test "of answers that arrived together, the earliest date counts and none ends it" {
  var answers = [("04T10:00", "2027-01-20"), ("04T10:00", "2027-01-04"), ("04T10:00", "")]
  answers.swap(1, each(0, 1, 2))
  expect due(answers) == "Mon 04 Jan 17:00"
}

test "an answer that's dated over a day ahead promises nothing" {
  expect due([("29T19:00", "2027-02-01")]) == "Mon 01 Feb 17:00"
  expect due([("29T19:01", "2027-02-01")]) == "none made"
}
