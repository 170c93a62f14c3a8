import random
import time { Date }
import zone { Zone }
import ./board { Board }
import ./office_hours { OfficeHours, Shift }
import ./samples { filed, from_tenant, hour, to_tenant }
import ./time_limits { Keyword, Urgency }

// The office is open from 9 to 17 on weekdays, and it's noon on Friday.
const now = hour(108)

fn office() -> OfficeHours {
  shifts: List<Shift> = [Shift { opens: 9 * 60, closes: 17 * 60 }]
  OfficeHours { zone: Zone.new_utc(), week: List.filled(5, shifts) + [[], []], holidays: Set() }
}

const urgent = Urgency { limit: TimeLimit { usual: 4h } }

fn follow_up_limit(usual: Duration = 16h) -> TimeLimit {
  TimeLimit { usual, words: [Keyword.new("mould", 8h), Keyword.new("leak", 2h)] }
}

fn rows_of(copies: List<Message>, usual: Duration = 16h) -> List<FollowUp> {
  Board.of(copies, office(), urgent, follow_up_limit(usual), now).follow_ups
    else panic("they're on")
}

fn only_row(copies: List<Message>) -> FollowUp {
  rows = rows_of(copies)
  expect rows.size == 1
  rows[0]
}

fn request() -> Message { from_tenant("tap", "ann", 10) }
fn answer(at: Int) -> Message { to_tenant("answer {at}", "ann", at, ["tap"]) }
fn undated(message: Message) -> Message { Message { ..message, at: none } }
fn about(word: Str, message: Message) -> Message { Message { ..message, follow_up_words: [word] } }

test "an answered request has one follow-up, from its latest answer, until it's filed" {
  expect rows_of([request()]).is_empty()
  expect only_row([request(), answer(35), answer(11)]) == FollowUp {
    first: request(),
    open_for: 34h,
    wait: Wait { since: hour(35), waited: 25h, due: hour(83) },
    reason: :usual,
  }

  expect rows_of([filed(request()), answer(11)]).is_empty()
}

test "each tenant who was answered in a conversation has their own" {
  mail = [request(), from_tenant("b", "bob", 10, ["tap"]), from_tenant("c", "cy", 10, ["tap"])]
  notice = Message { ..to_tenant("all", "ann", 11, ["tap", "b"]), recipients: ["ann", "bob", "cy"] }
  expect rows_of(mail + [notice]).map(row => row.first.id) == ["b", "tap"]
}

test "the shortest time in the tenant's unfinished mail is allowed" {
  (first, later) = (about("leak", request()), about("mould", from_tenant("b", "ann", 9, ["tap"])))
  reply = to_tenant("c", "ann", 11, ["tap", "b"])
  expect only_row([first, later, reply]).wait?.due == hour(13)
  expect only_row([filed(first), later, reply]).wait?.due == hour(35)
  expect only_row([filed(first), later, reply]).reason == :word("mould")

  neighbor = Message { ..first, address: "bob" }
  expect only_row([Message { ..request(), deadline_words: ["leak"] }, neighbor, reply]).reason
    is :usual
}

test "an answer with no believable date starts no clock" {
  doubtful = each(undated(answer(12)), answer(108 + 25))
  expect only_row([request(), answer(11), doubtful]).wait?.since == hour(11)
  expect only_row([about("leak", request()), doubtful]).wait is none
  expect only_row([about("leak", request()), doubtful]).reason == :word("leak")
}

test "the longest time fits after an answer that's dated a day ahead" {
  rows = rows_of([request(), answer(108 + 24)], usual: 1000h)
  expect rows[0].wait == Wait { since: hour(132), waited: 0h, due: hour(25 * 168 + 113) }
}

test "a request with no believable date has a clock, but no age" {
  row = only_row([each(undated(request()), from_tenant("tap", "ann", 108 + 25)), answer(11)])
  expect row.open_for is none and row.wait?.due == hour(59)
}

test "rows with no clock go first, and a tie goes to the oldest repair" {
  var copies = List<Message>()
  for (id, asked, answered) in [
    ("a", 12, 35),
    ("b", 11, 35),
    ("c", 11, 35),
    ("d", 13, 14),
    ("e", 15, 999),
    ("f", 14, 999),
  ] {
    copies.push(from_tenant(id, "ann", asked))
    copies.push(to_tenant("to {id}", "ann", answered, [id]))
  }

  if each(false, true) { copies.reverse() }
  expect rows_of(copies).map(row => row.first.id) == ["f", "e", "d", "b", "c", "a"]
}

table Word | hours: Int {
  mould    | 8
  leak     | 2
}

// How far a promised date is from the day of the answer.
table Offset | days: Int {
  yesterday  | -1
  today      | 0
  tomorrow   | 1
  soon       | 3
  furthest   | 90
  too_far    | 91
}

// The answers that arrive together, each with its promise.
type Batch = List<Offset?> where 1 <= it.size <= 2

type Event =
  | writes(Word?)
  | is_answered(Batch)
  | is_answered_with_no_date
  | gets_automatic_reply
  | gets_notice
  | latest_is_filed
  | header_is_delivered_again

type Gap = Int where 1 <= it <= 30
type Tenant = ann | bob
type Diary = List<(Gap, Tenant, Event)> where it.size <= 24

// What a clerk notes about one tenant. Times and days are counted from Monday.
data Card {
  unfinished: List<Message> = [],
  opened: Int = 0,
  word: Word? = none,
  is_answered: Bool = false,
  answered_at: Int? = none,
  promise: (Int, Int)? = none,  // the promised day, and when it's due
}

fn is_weekday(day: Int) -> Bool { day.floor_mod(7) < 5 }
fn is_open(at: Int) -> Bool { is_weekday(at / 24) and 9 <= at % 24 < 17 }

fn open_time(from: Int, to: Int) -> Duration {
  var total = 0h
  for at in from..to {
    if is_open(at) { total += 1h }
  }

  total
}

fn Card.note_answers(edit self, at: Int, offsets: [Offset]) {
  if @unfinished.is_empty() { return }
  @is_answered = true
  @answered_at = at
  if @promise is some((day, _)) and at / 24 >= day { @promise = none }
  if offsets.map(offset => offset.days).filter(days => days <= 90).min() is some(days) {
    var day = at / 24 + days
    while not is_weekday(day) { day -= 1 }
    @promise = (day, max(day * 24 + 17, at))
  }
}

fn Card.row(self, end: Int) -> FollowUp? {
  if not @is_answered { return none }
  var reason: Reason = if @word is some(word) { :word(word.name) } else { :usual }
  var wait: Wait? = none
  if @answered_at is some(since) {
    var due = since
    while open_time(since, due) < 1h * (@word?.hours else 16) { due += 1 }
    if @promise is some((_, promised)) {
      due = promised
      reason = :promised
    }

    wait = Wait { since: hour(since), waited: open_time(since, end), due: hour(due) }
  }

  FollowUp { first: @unfinished[0], open_for: open_time(@opened, end), wait, reason }
}

fn promising(offset: Offset?, at: Int, reply: Message) -> Message {
  monday = Date { year: 2027, month: 1, day: 4 }
  days = offset?.days else return reply
  Message { ..reply, next_update: monday.plus_days(at / 24 + days) }
}

// The clerk sees each event as it happens. Both tenants are replying to one notice.
test "matches a clerk's cards, and leaves the rest of the list alone" (diary: Diary, seed: u64) {
  var copies = List<Message>(), cards = Map<Tenant, Card>(), at = 0
  for (gap, tenant, event) in diary {
    at += gap
    edit card = cards.get_or_insert(tenant, Card {})
    reply = to_tenant("{at}", tenant.name, at, ["notice"])
    match event {
      :writes(word) => {
        var message = from_tenant("{at}", tenant.name, at, ["notice"])
        if word is some(found) {
          message.follow_up_words.push(found.name)
          if card.word is not some(:leak) { card.word = found }
        }

        if card.unfinished.is_empty() { card.opened = at }
        card.unfinished.push(message)
        copies.push(message)
      }
      :is_answered(batch) => {
        for number, offset in batch {
          copies.push(promising(offset, at, Message { ..reply, id: "{at}.{number}" }))
        }

        card.note_answers(at, batch.filter_map(offset => offset))
      }
      :is_answered_with_no_date => if card.unfinished.last() is some(latest) {
        copies.push(promising(:soon, at, Message { ..reply, parents: [latest.id], at: none }))
        card.is_answered = true
      }
      :gets_automatic_reply =>
        copies.push(promising(:soon, at, Message { ..reply, author: :other }))
      :gets_notice =>
        copies.push(promising(:soon, at, Message { ..reply, recipients: ["ann", "bob"] }))
      :latest_is_filed => if card.unfinished.last() is some(latest) {
        copies.push(filed(latest))
        card = Card {}
      }
      :header_is_delivered_again => if copies.last() is some(last) and last.at is not none {
        copies.push(Message { ..last, at: hour(at), follow_up_words: [], next_update: none })
      }
    }
  }

  var rng = random.new(seed)
  rng.shuffle(edit copies)
  end = at + 12
  wanted = cards.filter_map((_, card) => card.row(end)).sorted_by(row => {
    (row.wait is not none, row.wait?.due else hour(0), row.first.age_order())
  })

  without = Board.of(copies, office(), urgent, none, hour(end))
  expect Board.of(copies, office(), urgent, follow_up_limit(), hour(end))
    == Board { ..without, follow_ups: wanted }
}
