import zone { Zone }
import ./office_hours { Shift }
import ./samples { filed, from_tenant, hour, to_tenant }

// The office is open from 9 to 17 every day, and it's noon on Tuesday.
fn board_of(copies: List<Message>) -> Board {
  shifts: List<Shift> = [Shift { opens: 9 * 60, closes: 17 * 60 }]
  hours = OfficeHours { zone: Zone.new_utc(), week: List.filled(7, shifts), holidays: Set() }
  var urgent = Urgency.new(16h)
  urgent.add("gas", 1h)
  Board.of(copies, hours, urgent, hour(36))
}

fn about_gas(message: Message) -> Message { Message { ..message, urgent_words: ["gas"] } }

test "an urgent request overtakes an older one" {
  board = board_of([from_tenant("tap", "ann", 8), about_gas(from_tenant("cooker", "bob", 35))])
  expect board.requests.filter_map(request => request.wait) == [
    Wait { since: hour(35), waited: 1h, due: hour(36) },
    Wait { since: hour(8), waited: 11h, due: hour(41) },
  ]
}

test "an urgent reminder brings the deadline forward, and keeps the wait" {
  board = board_of([from_tenant("a", "ann", 9), about_gas(from_tenant("b", "ann", 35, ["a"]))])
  expect board.requests.size == 1
  expect board.requests[0].wait == Wait { since: hour(9), waited: 11h, due: hour(10) }
}

test "a conversation stays urgent until it's finished" {
  (first, later) = (about_gas(from_tenant("a", "ann", 9)), from_tenant("c", "ann", 11, ["b"]))
  question = to_tenant("b", "ann", 10, ["a"])
  expect board_of([first, question, later]).requests[0].urgent_word == "gas"
  expect board_of([filed(first), question, later]).requests[0].urgent_word is none
}

test "a request that's dated far in the future goes first, with no clock" {
  board = board_of([from_tenant("fast", "ann", 60), from_tenant("wrong", "bob", 9000)])
  expect board.requests[0].first.id == "wrong" and board.requests[0].wait is none
  expect board.requests[1].wait == Wait { since: hour(60), waited: 0h, due: hour(108) }
}

test "the order of the files doesn't choose between two messages that arrived together" {
  var copies: List<Message> = [
    from_tenant("a", "ann", 9),
    from_tenant("b", "ann", 9, ["a"]),
    from_tenant("c", "bob", 9),
    from_tenant("d", "bob", 9, ["c"]),
    to_tenant("e", "bob", 10, ["d"]),
  ]
  if each(false, true) { copies.reverse() }
  board = board_of(copies)
  expect board.requests.map(request => request.first.id) == ["a"]
  expect board.answered.map(message => message.id) == ["d"]
}

type Tenant = ann | bob

type Action =
  | writes
  | is_answered
  | gets_automatic_reply
  | is_forwarded
  | is_filed
  | is_delivered_again

type History = List<(Tenant, Action)> where it.size <= 36

// The model is a clerk with a stopwatch for each tenant, who sees each event as it happens.
test "matches a model of two tenants who reply to one notice" (
  history: History,
  is_reversed: Bool,
) {
  var copies = List<Message>(), waiting_since = Map<Text, Moment>()
  for at, (tenant, action) in history {
    name = tenant.name
    reply = to_tenant("{at}", name, at, ["notice"])
    match action {
      :writes => {
        copies.push(from_tenant("{at}", name, at, ["notice"]))
        if not waiting_since.has(name) { waiting_since[name] = hour(at) }
      }
      :is_answered => {
        copies.push(reply)
        waiting_since.swap_remove(name)
      }
      :is_filed => {
        for edit message in copies {
          if message.address == name { message.is_filed = true }
        }

        waiting_since.swap_remove(name)
      }
      :gets_automatic_reply => copies.push(Message { ..reply, author: :other })
      :is_forwarded => copies.push(Message { ..reply, recipients: ["plumber"] })
      :is_delivered_again => if copies.last_where(message => message.address == name)
          is some(last) {
        copies.push(Message { ..last, at: hour(at), is_filed: false })
      }
    }
  }

  if is_reversed { copies.reverse() }
  requests = board_of(copies).requests
  expect requests.size == waiting_since.size
  for request in requests {
    expect request.wait?.since == waiting_since[request.first.address]
  }
}
