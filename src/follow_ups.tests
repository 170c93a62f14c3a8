import zone { Zone }
import ./board { Board }
import ./office_hours { OfficeHours, Shift }
import ./samples { filed, from_tenant, hour, to_tenant }

// The office is open from 9 to 17 on weekdays, and it's noon on Friday.
const now = hour(108)

fn office() -> OfficeHours {
  shifts: List<Shift> = [Shift { opens: 9 * 60, closes: 17 * 60 }]
  OfficeHours { zone: Zone.new_utc(), week: List.filled(5, shifts) + [[], []], holidays: Set() }
}

fn rows_of(copies: List<Message>, usual: Duration = 16h) -> List<FollowUp> {
  var allowed = Urgency.new(usual)
  allowed.add("mould", 8h)
  allowed.add("leak", 2h)
  Board.of(copies, office(), Urgency.new(4h), allowed, now).follow_ups else panic("they're on")
}

fn only_row(copies: List<Message>) -> FollowUp {
  rows = rows_of(copies)
  expect rows.size == 1
  rows[0]
}

fn request() -> Message { from_tenant("tap", "ann", 10) }
fn answer(at: Int) -> Message { to_tenant("answer {at}", "ann", at, ["tap"]) }
fn undated(message: Message) -> Message { Message { ..message, at: none } }
fn about(word: Str, message: Message) -> Message { Message { ..message, follow_up_words: [word] } }

test "an answered request has one follow-up, from its latest answer, until it's filed" {
  expect rows_of([request()]).is_empty()
  expect only_row([request(), answer(35), answer(11)]) == FollowUp {
    first: request(),
    open_for: 34h,
    wait: Wait { since: hour(35), waited: 25h, due: hour(83) },
    reason: :usual,
  }

  expect rows_of([filed(request()), answer(11)]).is_empty()
}

test "each tenant who was answered in a conversation has their own" {
  mail = [request(), from_tenant("b", "bob", 10, ["tap"]), from_tenant("c", "cy", 10, ["tap"])]
  notice = Message { ..to_tenant("all", "ann", 11, ["tap", "b"]), recipients: ["ann", "bob", "cy"] }
  expect rows_of(mail + [notice]).map(row => row.first.id) == ["b", "tap"]
}

test "the shortest time in the tenant's unfinished mail is allowed" {
  (first, later) = (about("leak", request()), about("mould", from_tenant("b", "ann", 9, ["tap"])))
  reply = to_tenant("c", "ann", 11, ["tap", "b"])
  expect only_row([first, later, reply]).wait?.due == hour(13)
  expect only_row([filed(first), later, reply]).wait?.due == hour(35)
  expect only_row([filed(first), later, reply]).reason == :word("mould")

  neighbor = Message { ..first, address: "bob" }
  expect only_row([Message { ..request(), urgent_words: ["leak"] }, neighbor, reply]).reason
    is :usual
}

test "an answer with no believable date starts no clock" {
  doubtful = each(undated(answer(12)), answer(108 + 25))
  expect only_row([request(), answer(11), doubtful]).wait?.since == hour(11)
  expect only_row([about("leak", request()), doubtful]).wait is none
  expect only_row([about("leak", request()), doubtful]).reason == :word("leak")
}

test "the longest time fits after an answer that's dated a day ahead" {
  rows = rows_of([request(), answer(108 + 24)], usual: 1000h)
  expect rows[0].wait == Wait { since: hour(132), waited: 0h, due: hour(25 * 168 + 113) }
}

test "a request with no believable date has a clock, but no age" {
  row = only_row([each(undated(request()), from_tenant("tap", "ann", 108 + 25)), answer(11)])
  expect row.open_for is none and row.wait?.due == hour(59)
}

test "rows with no clock go first, and a tie goes to the oldest repair" {
  var copies = List<Message>()
  for (id, asked, answered) in [
    ("a", 12, 35),
    ("b", 11, 35),
    ("c", 11, 35),
    ("d", 13, 14),
    ("e", 15, 999),
    ("f", 14, 999),
  ] {
    copies.push(from_tenant(id, "ann", asked))
    copies.push(to_tenant("to {id}", "ann", answered, [id]))
  }

  if each(false, true) { copies.reverse() }
  expect rows_of(copies).map(row => row.first.id) == ["f", "e", "d", "b", "c", "a"]
}
