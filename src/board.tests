import random
import zone { Zone }
import ./office_hours { Shift }
import ./samples { filed, from_tenant, hour, to_tenant }
import ./time_limits { Keyword }

// The office is open from 9 to 17 every day, and it's noon on Tuesday.
fn board_of(copies: List<Message>, emergencies: Emergencies = []) -> Board {
  shifts: List<Shift> = [Shift { opens: 9 * 60, closes: 17 * 60 }]
  hours = OfficeHours { zone: Zone.new_utc(), week: List.filled(7, shifts), holidays: Set() }
  urgent = Urgency {
    limit: TimeLimit { usual: 16h, words: [Keyword.new("leak", 4h), Keyword.new("gas", 1h)] },
    emergencies: emergencies.map(emergency => Keyword.new(emergency.name, 1h * emergency.hours)),
  }

  Board.of(copies, hours, urgent, follow_up_limit: none, now: hour(36))
}

fn about_gas(message: Message) -> Message { Message { ..message, deadline_words: ["gas"] } }

test "an urgent request overtakes an older one" {
  board = board_of([from_tenant("tap", "ann", 8), about_gas(from_tenant("cooker", "bob", 35))])
  expect board.requests.filter_map(request => request.wait) == [
    Wait { since: hour(35), waited: 1h, due: hour(36) },
    Wait { since: hour(8), waited: 11h, due: hour(41) },
  ]
}

test "an urgent reminder brings the deadline forward, and keeps the wait" {
  board = board_of([from_tenant("a", "ann", 9), about_gas(from_tenant("b", "ann", 35, ["a"]))])
  expect board.requests.size == 1
  expect board.requests[0].wait == Wait { since: hour(9), waited: 11h, due: hour(10) }
}

test "a conversation stays urgent until it's finished" {
  (first, later) = (about_gas(from_tenant("a", "ann", 9)), from_tenant("c", "ann", 11, ["b"]))
  question = to_tenant("b", "ann", 10, ["a"])
  expect board_of([first, question, later]).requests[0].deadline_word == "gas"
  expect board_of([filed(first), question, later]).requests[0].deadline_word is none
}

test "a request that's dated far in the future goes first, with no clock" {
  board = board_of([from_tenant("fast", "ann", 60), from_tenant("wrong", "bob", 9000)])
  expect board.requests[0].first.id == "wrong" and board.requests[0].wait is none
  expect board.requests[1].wait == Wait { since: hour(60), waited: 0h, due: hour(108) }
}

test "the order of the files doesn't choose between two messages that arrived together" {
  var copies: List<Message> = [
    from_tenant("a", "ann", 9),
    from_tenant("b", "ann", 9, ["a"]),
    from_tenant("c", "bob", 9),
    from_tenant("d", "bob", 9, ["c"]),
    to_tenant("e", "bob", 10, ["d"]),
  ]
  if each(false, true) { copies.reverse() }
  board = board_of(copies)
  expect board.requests.map(request => request.first.id) == ["a"]
  expect board.answered.map(message => message.id) == ["d"]
}

type Tenant = ann | bob

type Action =
  | writes
  | is_answered
  | gets_automatic_reply
  | is_forwarded
  | is_filed
  | is_delivered_again

type History = List<(Tenant, Action)> where it.size <= 36

// The model is a clerk with a stopwatch for each tenant, who sees each event as it happens.
test "matches a model of two tenants who reply to one notice" (
  history: History,
  is_reversed: Bool,
) {
  var copies = List<Message>(), waiting_since = Map<Text, Moment>()
  for at, (tenant, action) in history {
    name = tenant.name
    reply = to_tenant("{at}", name, at, ["notice"])
    match action {
      :writes => {
        copies.push(from_tenant("{at}", name, at, ["notice"]))
        if not waiting_since.has(name) { waiting_since[name] = hour(at) }
      }
      :is_answered => {
        copies.push(reply)
        waiting_since.swap_remove(name)
      }
      :is_filed => {
        for edit message in copies {
          if message.address == name { message.is_filed = true }
        }

        waiting_since.swap_remove(name)
      }
      :gets_automatic_reply => copies.push(Message { ..reply, author: :other })
      :is_forwarded => copies.push(Message { ..reply, recipients: ["plumber"] })
      :is_delivered_again => if copies.last_where(message => message.address == name)
          is some(last) {
        copies.push(Message { ..last, at: hour(at), is_filed: false })
      }
    }
  }

  if is_reversed { copies.reverse() }
  requests = board_of(copies).requests
  expect requests.size == waiting_since.size
  for request in requests {
    expect request.wait?.since == waiting_since[request.first.address]
  }
}

type Topic = tap | door | boiler

table Word | hours: Int {
  leak     | 4
  gas      | 1
}

table Emergency | hours: Int {
  fire          | 2
  flood         | 2
  leak          | 6  // an urgent word too
  no_water      | 24
  lift          | 1000
}

// The emergency words in the config, in its order.
type Emergencies = List<Emergency> where it.size <= 8

// How a second copy differs from the first.
type Difference =
  | nothing
  | header_only
  | undated
  | unthreaded
  | no_bcc
  | through_a_list
  | arrives_now

type Event =
  | writes(Word?, Emergency?)
  | is_answered
  | gets_automatic_reply
  | gets_notice
  | latest_is_filed
  | is_duplicated(Difference)

type Diary = List<(Topic, Tenant, Event)> where it.size <= 36

// What the clerk notes about one tenant in one conversation.
data Card {
  latest: Message? = none,
  unanswered: List<Int> = [],  // the hour of each message, which is also its ID
  words: List<Text> = [],      // those in their unfinished mail
  is_finished: Bool = false,
}

fn is_open(at: Int) -> Bool { 9 <= at % 24 < 17 }

// Returns the card's row, by stepping through the hours.
fn Card.row(self, emergencies: Emergencies) -> (Moment, Moment, Duration, Text)? {
  since = try @unanswered.first()
  word = [Word.gas, Word.leak].first_where(each => @words.has(each.name))
  var shown: Text = word?.name else "", real_hours: Int? = none
  for emergency in emergencies {
    if not @words.has(emergency.name) { continue }
    if real_hours is some(shortest) and shortest <= emergency.hours { continue }
    shown = emergency.name
    real_hours = emergency.hours
  }

  var due = since, left = word?.hours else 16, waited = 0h
  while left > 0 and due - since != real_hours {
    if is_open(due) { left -= 1 }
    due += 1
  }

  for at in since..36 {
    if is_open(at) { waited += 1h }
  }

  (hour(due), hour(since), waited, shown)
}

fn second_copy(message: Message, difference: Difference, at: Int) -> Message {
  match difference {
    :nothing => message
    :header_only => Message { ..message, deadline_words: [] }
    :undated => Message { ..message, at: none }
    :unthreaded => Message { ..message, parents: [] }
    :no_bcc => Message { ..message, recipients: message.recipients.first_items(1) }
    :through_a_list => Message { ..message, author: :bulk, recipients: [] }
    :arrives_now => Message { ..message, at: hour(at) }
  }
}

// Something happens each hour, and each message replies only to the one before it on its topic.
test "matches a clerk's cards for several conversations, with urgent words and uneven copies" (
  diary: Diary,
  emergencies: Emergencies,
  seed: u64,
) {
  var copies = List<Message>()
  var last_on = Map<Topic, Message>()
  var cards = Map<(Topic, Tenant), Card>()
  for at, (topic, tenant, event) in diary {
    edit card = cards.get_or_insert((topic, tenant), Card {})
    parents: List<Text> = if last_on.get(topic) is some(last) { [last.id] } else { [] }
    reply = to_tenant("{at}", tenant.name, at, parents)
    match event {
      :writes(word, emergency) => {
        var request = from_tenant("{at}", tenant.name, at, parents)
        if word is some(found) { request.deadline_words.push(found.name) }
        if emergency is some(found) { request.deadline_words.push(found.name) }

        words = card.words + request.deadline_words
        card = Card { latest: request, unanswered: card.unanswered + [at], words }
        last_on[topic] = request
        copies.push(request)
      }
      :is_answered => {
        card.unanswered.clear()
        last_on[topic] = reply
        copies.push(reply)
      }
      :gets_automatic_reply => {
        last_on[topic] = Message { ..reply, author: :other }
        copies.push(last_on[topic])
      }
      :gets_notice => {
        card.unanswered.retain(written => not parents.has("{written}"))
        last_on[topic] = Message { ..reply, recipients: [tenant.name, "cy"] }
        copies.push(last_on[topic])
      }
      :latest_is_filed => if card.latest is some(latest) {
        copies.push(filed(latest))
        card = Card { is_finished: true }
      }
      :is_duplicated(difference) => if last_on.get(topic) is some(last) {
        copies.push(second_copy(last, difference, at))
      }
    }
  }

  var rng = random.new(seed)
  rng.shuffle(edit copies)
  board = board_of(copies, emergencies)
  rows = board.requests.map(request => {
    wait = request.wait else panic("every message has a dated copy")
    (wait.due, wait.since, wait.waited, copy (request.deadline_word else ""))
  })

  expect rows == cards.filter_map((_, card) => card.row(emergencies)).sorted()
  expect board.finished_count == cards.count((_, card) => card.is_finished)
  expect board.answered.map(message => message.at)
    == cards
      .filter_map((_, card) => if card.unanswered.is_empty() { card.latest } else { none })
      .sorted_by(message => message.age_order())
      .map(message => message.at)
}
