// Decides which promise of a next update stands, and when it's due.
import time { Date }
import ./message { Message }
import ./office_hours { OfficeHours }

const max_days_ahead = 90

pub data Promise { made: Moment, date: Date }

// The days are counted here, and not as each file is read, since a copy may have arrived later.
fn promise_in(answer: Message, hours: OfficeHours, now: Moment) -> Promise? {
  (date, made) = (try answer.next_update, try answer.believable_date(now))
  days_ahead = date.day_number() - hours.date_of(made).day_number()
  if days_ahead <= max_days_ahead { Promise { made, date } } else { none }
}

// Of those that were made together, this returns the one with the earliest date.
pub fn latest_promise(answers: [Message], hours: OfficeHours, now: Moment) -> Promise? {
  answers
    .filter_map(answer => promise_in(answer, hours, now))
    .max_by(promise => (promise.made, -promise.date.day_number()))
}

// Returns none if the promise no longer stands, given when the latest answer arrived.
pub fn Promise.due(self, latest_answer: Moment, hours: OfficeHours) -> Moment? {
  is_latest = latest_answer <= @made

  // A day that had passed when it was promised is due at once, and any later answer ends it.
  day = hours.last_open_day(hours.date_of(@made), @date)
    else return if is_latest { @made } else { none }
  if is_latest or hours.date_of(latest_answer) < day.date { max(day.closes, @made) } else { none }
}
