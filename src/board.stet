// Puts a clock on each open request, and ranks them.
import ./conversations { are_apart }
import ./follow_ups { FollowUp, Terms, follow_up }
import ./message { Message, max_skew }
import ./office_hours { OfficeHours, Timetable, Wait }
import ./turns { first_unanswered, is_answered }
import ./time_limits { TimeLimit, Urgency }

pub data Request {
  first: Message,        // the tenant's first unanswered message
  wait: Wait?,           // none if that has no believable date
  deadline_word: Text?,  // its emergency word, or else the urgent word that shortened its time
}

pub data Board {
  now: Moment,
  requests: List<Request>,
  answered: List<Message>,  // the latest message of each tenant whose turn it is
  finished_count: Int,
  follow_ups: List<FollowUp>? = none,  // none if they're off
}

// A row with no deadline may be long overdue, so it goes first.
fn due_order(clock: Wait?) -> Int {
  if clock is some(wait) { wait.due.micros() } else { Int.min_value() }
}

// Whether this is the row of a tenant who's waiting in this conversation, with that wait's clock.
spec fn is_row_of(
  row: Request,
  mail: [Message],
  timetable: Timetable,
  urgent: Urgency,
  now: Moment,
) -> Bool {
  tenant = row.first.address
  words = turns.deadline_words(mail, tenant, now)
  (allowance, emergency) = (urgent.limit.allowance(words), urgent.emergency(words))
  first_unanswered(mail, tenant, now) == row.first
    and row.deadline_word == (emergency?.text else allowance.word)
    and match row.wait {
      some(wait) => row.first.at == wait.since
        and wait.since <= now + 24h
        and timetable.is_open_for(wait.waited, wait.since, now)
        and (every word in urgent.emergencies {
          if turns.reports(mail, tenant, word.text, now) { wait.due <= wait.since + word.allowed }
        })
        and match emergency {
          none => timetable.runs_out(wait.since, allowance.time, wait.due)
          some(word) => wait.due
            == min(wait.since + word.allowed, timetable.deadline(wait.since, allowance.time))
        }
      none => row.first.at is none or (row.first.at is some(at) and at > now + 24h)
    }
}

spec fn has_no_repeats(rows: [Request]) -> Bool {
  rows.all_distinct(row => (row.first.id, row.first.address))
}

spec fn lists_everyone(rows: [Request], mail: [Message], now: Moment) -> Bool {
  every tenant: Text {
    if first_unanswered(mail, tenant, now) is some(first) {
      any row in rows { row.first == first }
    }
  }
}

// Whether each tenant with an answer in a conversation has exactly one row, and there are no
// others.
spec fn follows_up(rows: [FollowUp], all: [List<Message>], terms: Terms) -> Bool {
  (every mail in all {
    every tenant: Text {
      if is_answered(mail, tenant, terms.now) {
        any row in rows { row.first.address == tenant and mail.has(row.first) }
      }
    }
  })
    and rows.all_distinct(row => (row.first.id, row.first.address))
    and every row in rows {
      any mail in all { follow_up(mail, row.first.address, terms) == row }
    }
}

pub fn Board.of(
  take copies: List<Message>,
  hours: OfficeHours,
  urgent: Urgency,
  follow_up_limit: TimeLimit?,
  now: Moment,
) -> Board {
  spec all = conversations.join(old copies)
  spec calendar = timetable_for(old copies, hours, urgent.limit, now)

  claim result.now == now

  // Each wait has exactly one row, and there are no others.
  claim every mail in all { lists_everyone(result.requests, mail, now) }
  claim has_no_repeats(result.requests)
  claim every row in result.requests {
    any mail in all { is_row_of(row, mail, calendar, urgent, now) }
  }

  claim every j in 0..result.requests.size {
    every i in 0..j {
      if result.requests[i].wait is some(above) {
        result.requests[j].wait is some(below) and above.due <= below.due
      }
    }
  }

  claim match follow_up_limit {
    some(limit) => result.follow_ups is some(rows)
      and follows_up(rows, all, terms_for(old copies, hours, limit, now))
      and are_ranked(rows)
    none => result.follow_ups is none
  }

  timetable = timetable_for(copies, hours, urgent.limit, now)
  follow_up_terms = follow_up_limit.map(limit => terms_for(copies, hours, limit, now))
  joined = conversations.join(copies)
  var board = unranked(joined, timetable, urgent, now)
  if follow_up_terms is some(terms) { board.follow_ups = ranked_follow_ups(joined, terms) }

  // Ties are broken by what the messages say, so that renaming a file can't reorder the list.
  board.answered.sort_by(message => (message.age_order(), message.id[..], message.address[..]))
  board.requests.sort_by(
    request => (request.first.age_order(), request.first.id[..], request.first.address[..])
  )
  board.requests.sort_by(request => due_order(request.wait))
  board
}

fn timetable_for(
  copies: [Message],
  hours: OfficeHours,
  limit: TimeLimit,
  now: Moment,
) -> Timetable {
  earliest = min(copies.filter_map(message => message.at).min() else now, now)
  hours.timetable(earliest, now + max_skew, limit.usual)
}

fn unranked(all: [List<Message>], timetable: Timetable, urgent: Urgency, now: Moment) -> Board {
  proved require are_apart(all)
  claim result.now == now and result.follow_ups is none
  claim every mail in all { lists_everyone(result.requests, mail, now) }
  claim has_no_repeats(result.requests)
  claim every row in result.requests {
    any mail in all { is_row_of(row, mail, timetable, urgent, now) }
  }

  var board = Board { now, requests: [], answered: [], finished_count: 0 }
  for done, mail in all {
    invariant every row in board.requests {
      any earlier in all[..done] {
        earlier.has(row.first) and is_row_of(row, earlier, timetable, urgent, now)
      }
    }

    part = of_conversation(mail, timetable, urgent, now)
    board.requests.append(part.requests)
    board.answered.append(part.answered)
    board.finished_count += part.finished_count
  }

  board
}

fn of_conversation(mail: [Message], timetable: Timetable, urgent: Urgency, now: Moment) -> Board {
  claim lists_everyone(result.requests, mail, now)
  claim has_no_repeats(result.requests)
  claim every row in result.requests {
    mail.has(row.first) and is_row_of(row, mail, timetable, urgent, now)
  }

  var requests = List<Request>(), answered = List<Message>(), finished_count = 0
  tenants = tenants_in(mail)
  for done, tenant in tenants {
    invariant every earlier in tenants[..done] {
      if first_unanswered(mail, earlier, now) is some(first) {
        any row in requests { row.first == first }
      }
    }

    invariant has_no_repeats(requests)
    invariant every row in requests { tenants[..done].has(row.first.address) }

    match turns.whose_turn(mail, tenant, now) {
      :office(first) => requests.push(row_of(first, mail, timetable, urgent, now))
      :tenant => answered.push(
        turns.unfinished(mail, tenant, now).max_by(message => (message.age_order(), message.id[..]))
          else panic("it isn't finished")
      )
      :finished => finished_count += 1
    }
  }

  Board { now, requests, answered, finished_count }
}

pub fn row_of(
  first: Message,
  mail: [Message],
  timetable: Timetable,
  urgent: Urgency,
  now: Moment,
) -> Request {
  proved require first_unanswered(mail, first.address, now) == first
  claim result.first == first and is_row_of(result, mail, timetable, urgent, now)

  words = turns.deadline_words(mail, first.address, now)
  wait = first.believable_date(now).map(since => Wait {
    since,
    waited: timetable.waited(since, now),
    due: deadline(since, words, timetable, urgent),
  })

  Request {
    first,
    wait,
    deadline_word: urgent.emergency(words)?.text else urgent.limit.allowance(words).word,
  }
}

// An emergency word never gives the office more time than it would have had without that word.
pub fn deadline(since: Moment, words: [Text], timetable: Timetable, urgent: Urgency) -> Moment {
  in_office_hours = timetable.deadline(since, urgent.limit.allowance(words).time)
  emergency = urgent.emergency(words) else return in_office_hours
  min(since + emergency.allowed, in_office_hours)
}

fn terms_for(
  copies: [Message],
  hours: OfficeHours,
  follow_up_limit: TimeLimit,
  now: Moment,
) -> Terms {
  claim identical(result.hours, hours)
    and result.follow_up_limit == follow_up_limit
    and result.now == now

  Terms {
    hours,
    timetable: timetable_for(copies, hours, follow_up_limit, now),
    follow_up_limit,
    now,
  }
}

spec fn are_ranked(rows: [FollowUp]) -> Bool {
  every j in 0..rows.size {
    every i in 0..j {
      if rows[i].wait is some(above) { rows[j].wait is some(below) and above.due <= below.due }
    }
  }
}

fn ranked_follow_ups(all: [List<Message>], terms: Terms) -> List<FollowUp> {
  proved require are_apart(all)
  claim follows_up(result, all, terms) and are_ranked(result)

  var rows = List<FollowUp>()
  for done, mail in all {
    invariant follows_up(rows, all[..done], terms)
    invariant every row in rows {
      any earlier in all[..done] { earlier.has(row.first) }
    }

    rows.append(follow_ups_in(mail, terms))
  }

  rows.sort_by(row => (row.first.age_order(), row.first.id[..], row.first.address[..]))
  rows.sort_by(row => due_order(row.wait))
  rows
}

fn follow_ups_in(mail: [Message], terms: Terms) -> List<FollowUp> {
  claim every tenant: Text {
    if is_answered(mail, tenant, terms.now) {
      any row in result { row.first.address == tenant }
    }
  }

  claim result.all_distinct(row => row.first.address)
  claim every row in result {
    mail.has(row.first) and follow_up(mail, row.first.address, terms) == row
  }

  tenants_in(mail).filter_map(tenant => follow_up(mail, tenant, terms))
}

fn tenants_in(mail: [Message]) -> List<Text> {
  claim result.all_distinct(tenant => tenant)
  claim every message in mail {
    if message.author is :tenant { result.has(message.address) }
  }

  var tenants = Set<Text>()
  for done, message in mail {
    invariant every earlier in mail[..done] {
      if earlier.author is :tenant { tenants.has(earlier.address) }
    }

    if message.author is :tenant { tenants.add(message.address) }
  }

  tenants.keys()
}
