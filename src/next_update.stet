// Reads an answer's promise of a next update, and decides which one stands and when it's due.
import time { Date }
import unicode
import extra/mime
import ./body
import ./message { Message }
import ./office_hours { OfficeHours }
import ./quotes

const max_days_ahead = 90

pub data Promise { made: Moment, date: Date }

// Returns the earliest date that the message promises. Quotes are left out even with no reply
// headers, since a copy may have lost those.
pub fn date_in(message: mime.Part) -> Date? {
  own_texts = body.versions_for_promises(message).map(text => quotes.without_quotes(text))
  own_texts.flat_map(text => text.lines().filter_map(line => promised_date(line))).min()
}

// HTML editors often write a space as a no-break one.
fn promised_date(line: Str) -> Date? {
  plain = unicode.trim(line).lower_ascii().replace("\u{a0}", " ")
  Date.parse(try plain.strip_prefix("next update: "))
}

// The days are counted here, and not as each file is read, since a copy may have arrived later.
fn promise_in(answer: Message, hours: OfficeHours, now: Moment) -> Promise? {
  (date, made) = (try answer.next_update, try answer.believable_date(now))
  days_ahead = date.day_number() - hours.date_of(made).day_number()
  if days_ahead <= max_days_ahead { Promise { made, date } } else { none }
}

pub spec fn makes(answer: Message, promise: Promise, hours: OfficeHours, now: Moment) -> Bool {
  answer.at == promise.made
    and answer.next_update == promise.date
    and promise.made <= now + 24h
    and promise.date.day_number() <= hours.date_of(promise.made).day_number() + 90
}

// Of those that were made together, this returns the one with the earliest date.
pub fn latest_promise(answers: [Message], hours: OfficeHours, now: Moment) -> Promise? {
  claim if result is some(latest) {
    any answer in answers { makes(answer, latest, hours, now) }
  }

  claim every answer in answers {
    every promise: Promise {
      if makes(answer, promise, hours, now) {
        result is some(latest)
          and (promise.made < latest.made
            or (promise.made == latest.made
              and latest.date.day_number() <= promise.date.day_number()))
      }
    }
  }

  answers
    .filter_map(answer => promise_in(answer, hours, now))
    .max_by(promise => (promise.made, -promise.date.day_number()))
}

// Returns none if the promise no longer stands, given when the latest answer arrived.
pub fn Promise.due(self, latest_answer: Moment, hours: OfficeHours) -> Moment? {
  claim if result is some(due) { due >= @made }
  claim if latest_answer <= @made { result is not none }

  is_latest = latest_answer <= @made

  // A day that had passed when it was promised is due at once, and any later answer ends it.
  day = hours.last_open_day(hours.date_of(@made), @date)
    else return if is_latest { @made } else { none }
  if is_latest or hours.date_of(latest_answer) < day.date { max(day.closes, @made) } else { none }
}

// Returns when the promise that stands is due, or none if none stands.
pub fn promised_time(
  answers: [Message],
  latest_answer: Moment,
  hours: OfficeHours,
  now: Moment,
) -> Moment? {
  claim if result is some(due) {
    latest_promise(answers, hours, now) is some(latest) and latest.made <= due
  }

  claim if latest_promise(answers, hours, now) is some(latest) and latest_answer <= latest.made {
    result is not none
  }

  promise = try latest_promise(answers, hours, now)
  promise.due(latest_answer, hours)
}

// Whether each answer in `a` has one in `b` that arrived with it, and gives the same date.
pub spec fn are_matched(a: [Message], b: [Message]) -> Bool {
  every answer in a {
    any other in b {
      other.at == answer.at and other.next_update == answer.next_update
    }
  }
}

pub proof fn same_answers_same_promise(
  a: [Message],
  b: [Message],
  hours: OfficeHours,
  now: Moment,
) {
  require are_matched(a, b) and are_matched(b, a)

  claim latest_promise(a, hours, now) == latest_promise(b, hours, now)
}
