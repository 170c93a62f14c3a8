// Keeps a clock on a repair that has been answered, until it's filed.
import ./conversations { are_apart }
import ./message { Message }
import ./next_update { promised_time }
import ./office_hours { OfficeHours, Timetable, Wait }
import ./tables { are_ranked, rank, timetable_for }
import ./time_limits { Allowance, TimeLimit }
import ./turns { is_answer, is_answered, is_unfinished }

// What set the due time. A word is the follow-up word that shortened it.
pub type Reason = usual | word(Text) | promised

pub data FollowUp {
  first: Message,       // the tenant's earliest unfinished message
  open_for: Duration?,  // none if that has no believable date
  wait: Wait?,          // since the latest answer, or none if no answer has a believable date
  reason: Reason,
}

// All that a follow-up depends on, apart from the mail.
pub data Terms { hours: OfficeHours, timetable: Timetable, follow_up_limit: TimeLimit, now: Moment }

pub fn Terms.of(
  copies: [Message],
  hours: OfficeHours,
  follow_up_limit: TimeLimit,
  now: Moment,
) -> Terms {
  claim identical(result.hours, hours)
    and result.follow_up_limit == follow_up_limit
    and result.now == now

  Terms {
    hours,
    timetable: timetable_for(copies, hours, follow_up_limit, now),
    follow_up_limit,
    now,
  }
}

// Returns none if nothing answers the tenant's unfinished mail in this conversation.
pub fn FollowUp.of(mail: [Message], tenant: Str, terms: Terms) -> FollowUp? {
  claim (result is not none) == is_answered(mail, tenant, terms.now)

  // Its age is that of the earliest unfinished message, however many answers there have been.
  claim if result is some(row) {
    mail.has(row.first)
      and is_unfinished(mail, row.first, tenant, terms.now)
      and every request in mail {
        if is_unfinished(mail, request, tenant, terms.now) {
          row.first.age_order() <= request.age_order()
        }
      }
  }

  claim if result is some(row) {
    match row.open_for {
      some(time) => row.first.at is some(at)
        and at <= terms.now + 24h
        and terms.timetable.is_open_for(time, at, terms.now)
      none => row.first.at is none or (row.first.at is some(at) and at > terms.now + 24h)
    }
  }

  // Its clock starts at the latest answer that has a believable date.
  claim if result is some(row) and row.wait is some(wait) {
    wait.since <= terms.now + 24h
      and terms.timetable.is_open_for(wait.waited, wait.since, terms.now)
      and any reply in mail {
        is_answer(mail, reply, tenant, terms.now) and reply.at == wait.since
      }
  }

  claim every reply in mail {
    if is_answer(mail, reply, tenant, terms.now)
        and reply.at is some(at)
        and at <= terms.now + 24h {
      result is some(row) and row.wait is some(wait) and at <= wait.since
    }
  }

  // A promise that stands sets its due time. Otherwise the shortest time allowed does.
  spec open = turns.unfinished(mail, tenant, terms.now)
  spec replies = turns.answers_to(open, mail, terms.now)
  spec shortest = terms.follow_up_limit.allowance(words_in(open))
  claim if result is some(row) and row.wait is some(wait) {
    match promised_time(replies, wait.since, terms.hours, terms.now) {
      some(due) => wait.due == due and row.reason is :promised
      none => wait.due == terms.timetable.deadline(wait.since, shortest.time)
        and row.reason == reason_for(shortest)
    }
  }

  now = terms.now
  requests = turns.unfinished(mail, tenant, now)
  first = try requests.min_by(request => request.sort_key())
  answers = turns.answers_to(requests, mail, now)
  if answers.is_empty() { return none }

  open_for = first.believable_date(now).map(since => terms.timetable.waited(since, now))
  allowance = terms.follow_up_limit.allowance(words_in(requests))
  reason = reason_for(allowance)
  since = latest_arrival(answers, now) else return FollowUp { first, open_for, wait: none, reason }

  waited = terms.timetable.waited(since, now)
  if promised_time(answers, since, terms.hours, now) is some(due) {
    return FollowUp { first, open_for, wait: Wait { since, waited, due }, reason: :promised }
  }

  due = terms.timetable.deadline(since, allowance.time)
  FollowUp { first, open_for, wait: Wait { since, waited, due }, reason }
}

pub fn words_in(requests: [Message]) -> List<Text> {
  claim every word: Text {
    result.has(word) == any request in requests { request.follow_up_words.has(word) }
  }

  requests.flat_map(request => request.follow_up_words)
}

fn reason_for(allowance: Allowance) -> Reason {
  if allowance.word is some(word) { :word(word) } else { :usual }
}

fn latest_arrival(answers: [Message], now: Moment) -> Moment? {
  claim if result is some(latest) {
    latest <= now + 24h and any answer in answers { answer.at == latest }
  }

  claim every answer in answers {
    if answer.at is some(at) and at <= now + 24h { result is some(latest) and at <= latest }
  }

  answers.filter_map(answer => answer.believable_date(now)).max()
}

// Whether each tenant with an answer in a conversation has exactly one row, and there are no
// others.
pub spec fn follows_up(rows: [FollowUp], all: [List<Message>], terms: Terms) -> Bool {
  (every mail in all {
    every tenant: Text {
      if is_answered(mail, tenant, terms.now) {
        any row in rows { row.first.address == tenant and mail.has(row.first) }
      }
    }
  })
    and rows.all_distinct(row => (row.first.id, row.first.address))
    and every row in rows {
      any mail in all { FollowUp.of(mail, row.first.address, terms) == row }
    }
}

// Returns the follow-ups of all these conversations.
pub fn ranked(all: [List<Message>], terms: Terms) -> List<FollowUp> {
  proved require are_apart(all)
  claim follows_up(result, all, terms) and are_ranked(result, row => row.wait)

  var rows = List<FollowUp>()
  for done, mail in all {
    invariant follows_up(rows, all[..done], terms)
    invariant every row in rows {
      any earlier in all[..done] { earlier.has(row.first) }
    }

    rows.append(of_conversation(mail, terms))
  }

  rows.sort_by(row => rank(row.wait, row.first))
  rows
}

fn of_conversation(mail: [Message], terms: Terms) -> List<FollowUp> {
  claim every tenant: Text {
    if is_answered(mail, tenant, terms.now) {
      any row in result { row.first.address == tenant }
    }
  }

  claim result.all_distinct(row => row.first.address)
  claim every row in result {
    mail.has(row.first) and FollowUp.of(mail, row.first.address, terms) == row
  }

  turns.tenants_in(mail).filter_map(tenant => FollowUp.of(mail, tenant, terms))
}
