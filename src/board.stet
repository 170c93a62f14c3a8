// Puts a clock on each open request, and ranks them.
import ./conversations { are_apart }
import ./follow_ups { FollowUp, Terms, follows_up }
import ./message { Message }
import ./office_hours { OfficeHours, Timetable, Wait }
import ./tables { are_ranked, rank, timetable_for }
import ./time_limits { TimeLimit, Urgency }
import ./turns { first_unanswered }

pub data Request {
  first: Message,        // the tenant's first unanswered message
  wait: Wait?,           // none if that has no believable date
  deadline_word: Text?,  // its emergency word, or else the urgent word that shortened its time
}

pub data Board {
  now: Moment,
  requests: List<Request>,
  answered: List<Message>,  // the latest message of each tenant whose turn it is
  finished_count: Int,
  follow_ups: List<FollowUp>? = none,  // none if they're off
}

// Whether this is the row of a tenant who's waiting in this conversation, with that wait's clock.
spec fn is_row_of(
  row: Request,
  mail: [Message],
  timetable: Timetable,
  urgent: Urgency,
  now: Moment,
) -> Bool {
  tenant = row.first.address
  words = turns.deadline_words(mail, tenant, now)
  (allowance, emergency) = (urgent.limit.allowance(words), urgent.emergency(words))
  first_unanswered(mail, tenant, now) == row.first
    and row.deadline_word == (emergency?.text else allowance.word)
    and match row.wait {
      some(wait) => row.first.at == wait.since
        and wait.since <= now + 24h
        and timetable.is_open_for(wait.waited, wait.since, now)
        and (every word in urgent.emergencies {
          if turns.reports(mail, tenant, word.text, now) { wait.due <= wait.since + word.allowed }
        })
        and match emergency {
          none => timetable.runs_out(wait.since, allowance.time, wait.due)
          some(word) => wait.due
            == min(wait.since + word.allowed, timetable.deadline(wait.since, allowance.time))
        }
      none => row.first.at is none or (row.first.at is some(at) and at > now + 24h)
    }
}

spec fn has_no_repeats(rows: [Request]) -> Bool {
  rows.all_distinct(row => (row.first.id, row.first.address))
}

spec fn lists_everyone(rows: [Request], mail: [Message], now: Moment) -> Bool {
  every tenant: Text {
    if first_unanswered(mail, tenant, now) is some(first) {
      any row in rows { row.first == first }
    }
  }
}

pub fn Board.of(
  take copies: List<Message>,
  hours: OfficeHours,
  urgent: Urgency,
  follow_up_limit: TimeLimit?,
  now: Moment,
) -> Board {
  spec all = conversations.join(old copies)
  spec calendar = timetable_for(old copies, hours, urgent.limit, now)

  claim result.now == now

  // Each wait has exactly one row, and there are no others.
  claim every mail in all { lists_everyone(result.requests, mail, now) }
  claim has_no_repeats(result.requests)
  claim every row in result.requests {
    any mail in all { is_row_of(row, mail, calendar, urgent, now) }
  }

  claim are_ranked(result.requests, row => row.wait)
  claim match follow_up_limit {
    some(limit) => result.follow_ups is some(rows)
      and follows_up(rows, all, Terms.of(old copies, hours, limit, now))
      and are_ranked(rows, row => row.wait)
    none => result.follow_ups is none
  }

  timetable = timetable_for(copies, hours, urgent.limit, now)
  follow_up_terms = follow_up_limit.map(limit => Terms.of(copies, hours, limit, now))
  joined = conversations.join(copies)
  var board = unranked(joined, timetable, urgent, now)
  if follow_up_terms is some(terms) { board.follow_ups = follow_ups.ranked(joined, terms) }

  board.answered.sort_by(message => message.sort_key())
  board.requests.sort_by(row => rank(row.wait, row.first))
  board
}

fn unranked(all: [List<Message>], timetable: Timetable, urgent: Urgency, now: Moment) -> Board {
  proved require are_apart(all)
  claim result.now == now and result.follow_ups is none
  claim every mail in all { lists_everyone(result.requests, mail, now) }
  claim has_no_repeats(result.requests)
  claim every row in result.requests {
    any mail in all { is_row_of(row, mail, timetable, urgent, now) }
  }

  var board = Board { now, requests: [], answered: [], finished_count: 0 }
  for done, mail in all {
    invariant every row in board.requests {
      any earlier in all[..done] {
        earlier.has(row.first) and is_row_of(row, earlier, timetable, urgent, now)
      }
    }

    part = of_conversation(mail, timetable, urgent, now)
    board.requests.append(part.requests)
    board.answered.append(part.answered)
    board.finished_count += part.finished_count
  }

  board
}

fn of_conversation(mail: [Message], timetable: Timetable, urgent: Urgency, now: Moment) -> Board {
  claim lists_everyone(result.requests, mail, now)
  claim has_no_repeats(result.requests)
  claim every row in result.requests {
    mail.has(row.first) and is_row_of(row, mail, timetable, urgent, now)
  }

  var requests = List<Request>(), answered = List<Message>(), finished_count = 0
  tenants = turns.tenants_in(mail)
  for done, tenant in tenants {
    invariant every earlier in tenants[..done] {
      if first_unanswered(mail, earlier, now) is some(first) {
        any row in requests { row.first == first }
      }
    }

    invariant has_no_repeats(requests)
    invariant every row in requests { tenants[..done].has(row.first.address) }

    match turns.whose_turn(mail, tenant, now) {
      :office(first) => requests.push(row_of(first, mail, timetable, urgent, now))
      :tenant => answered.push(
        turns.unfinished(mail, tenant, now).max_by(message => message.sort_key())
          else panic("it isn't finished")
      )
      :finished => finished_count += 1
    }
  }

  Board { now, requests, answered, finished_count }
}

pub fn row_of(
  first: Message,
  mail: [Message],
  timetable: Timetable,
  urgent: Urgency,
  now: Moment,
) -> Request {
  proved require first_unanswered(mail, first.address, now) == first
  claim result.first == first and is_row_of(result, mail, timetable, urgent, now)

  words = turns.deadline_words(mail, first.address, now)
  wait = first.believable_date(now).map(since => Wait {
    since,
    waited: timetable.waited(since, now),
    due: deadline(since, words, timetable, urgent),
  })

  Request {
    first,
    wait,
    deadline_word: urgent.emergency(words)?.text else urgent.limit.allowance(words).word,
  }
}

// An emergency word never gives the office more time than it would have had without that word.
pub fn deadline(since: Moment, words: [Text], timetable: Timetable, urgent: Urgency) -> Moment {
  in_office_hours = timetable.deadline(since, urgent.limit.allowance(words).time)
  emergency = urgent.emergency(words) else return in_office_hours
  min(since + emergency.allowed, in_office_hours)
}
