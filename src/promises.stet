// What must never happen to a tenant, stated without the helpers that decide whose turn it is.
import ./board { Board, deadline, row_of }
import ./conversations
import ./follow_ups { FollowUp, Terms, follow_up }
import ./listing { is_overdue }
import ./merging { covers, distinct, is_alike, is_copy, is_within }
import ./message { Message }
import ./next_update { are_matched }
import ./office_hours { OfficeHours, Timetable }
import ./turns { first_unanswered, reports, whose_turn }
import ./urgency { Urgency, UrgentWord }

// Either nobody is waiting in both cases, or both waits began at the same time.
spec fn is_same_wait(before: Message?, after: Message?) -> Bool {
  match (before, after) {
    (some(a), some(b)) => a.age_order() == b.age_order()
    (none, none) => true
    else => false
  }
}

// How often a message is stored, and in what order, makes no difference.
pub proof fn copies_change_nothing(a: [Message], b: [Message], tenant: Str, now: Moment) {
  require every message in a { b.has(message) }
  require every message in b { a.has(message) }

  claim is_same_wait(first_unanswered(a, tenant, now), first_unanswered(b, tenant, now))
}

// Nor does the order of copies that differ, or one more that's later or has lost something.
pub proof fn stored_copies_change_nothing(
  a: List<Message>,
  b: List<Message>,
  tenant: Str,
  now: Moment,
) {
  require is_within(a, b, :for_a_wait) and is_within(b, a, :for_a_wait)

  claim is_same_wait(
    first_unanswered(distinct(a), tenant, now),
    first_unanswered(distinct(b), tenant, now),
  )

  // Both have the same messages, so neither wait is longer than the other.
  merging.same_copies_same_messages(a, b, :for_a_wait)
  merging.same_copies_same_messages(b, a, :for_a_wait)  // The same holds the other way round.
  alike_mail_waits_as_long(distinct(a), distinct(b), tenant, now)
  alike_mail_waits_as_long(distinct(b), distinct(a), tenant, now)
}

proof fn alike_notices(a: Message, b: Message) {
  claim if is_alike(a, b, :for_a_wait) { a.is_notice() == b.is_notice() }
}

proof fn alike_mail_waits_as_long(a: [Message], b: [Message], tenant: Str, now: Moment) {
  require every message in a {
    any other in b { is_alike(message, other, :for_a_wait) }
  }

  require every message in b {
    any other in a { is_alike(message, other, :for_a_wait) }
  }

  claim if first_unanswered(a, tenant, now) is some(one) {
    first_unanswered(b, tenant, now) is some(other) and other.age_order() <= one.age_order()
  }

  prove every message in a {
    every other in b {
      if is_alike(other, message, :for_a_wait) { other.is_notice() == message.is_notice() }
    }
  } by {
    alike_notices(other, message)
  }

  if first_unanswered(a, tenant, now) is some(one)
      and b.first_where(other => is_alike(one, other, :for_a_wait)) is some(twin) {
    prove turns.is_waiting(b, twin, tenant, now)
  }
}

pub proof fn reminder_keeps_the_wait(mail: [Message], reminder: Message, tenant: Str, now: Moment) {
  require mail.size < Size.max_items()
  require reminder.author is :tenant and not reminder.is_filed

  claim if first_unanswered(mail, tenant, now) is some(before) {
    first_unanswered(mail + [reminder], tenant, now) is some(after)
      and after.age_order() <= before.age_order()
  }
}

// An ordinary reminder is dated after the wait began. One with a wrong date may start it earlier.
pub proof fn later_reminder_changes_nothing(
  mail: [Message],
  reminder: Message,
  tenant: Str,
  now: Moment,
) {
  require mail.size < Size.max_items()
  require reminder.author is :tenant and not reminder.is_filed

  claim if first_unanswered(mail, tenant, now) is some(before)
      and before.age_order() <= reminder.age_order() {
    is_same_wait(before, first_unanswered(mail + [reminder], tenant, now))
  }
}

// That's so even if it's filed.
pub proof fn a_neighbor_changes_nothing(
  mail: [Message],
  message: Message,
  tenant: Str,
  now: Moment,
) {
  require mail.size < Size.max_items()
  require message.author is :tenant and message.address != tenant

  claim is_same_wait(
    first_unanswered(mail, tenant, now),
    first_unanswered(mail + [message], tenant, now),
  )
}

// This covers automatic replies, and the office's mail to anyone else.
pub proof fn only_an_answer_counts(mail: [Message], reply: Message, tenant: Text, now: Moment) {
  require mail.size < Size.max_items()
  require reply.author is :other | :bulk
    or (reply.author is :office and not reply.recipients.has(tenant))

  claim is_same_wait(
    first_unanswered(mail, tenant, now),
    first_unanswered(mail + [reply], tenant, now),
  )
}

spec fn is_to_several(message: Message) -> Bool {
  any one in message.recipients {
    any another in message.recipients { one != another }
  }
}

// That's so whatever its date, and whoever else's mail it names.
pub proof fn a_notice_keeps_the_wait(mail: [Message], notice: Message, tenant: Str, now: Moment) {
  require mail.size < Size.max_items()
  require notice.author is :office and is_to_several(notice)
  require every message in mail {
    message.address != tenant or not notice.parents.has(message.id)
  }

  claim is_same_wait(
    first_unanswered(mail, tenant, now),
    first_unanswered(mail + [notice], tenant, now),
  )
}

// Naming one of a tenant's messages doesn't make it answer another.
pub proof fn a_notice_answers_only_what_it_names(
  mail: [Message],
  notice: Message,
  request: Message,
  now: Moment,
) {
  require mail.size < Size.max_items()
  require notice.author is :office and is_to_several(notice) and not notice.parents.has(request.id)

  claim turns.is_waiting(mail + [notice], request, request.address, now)
    == turns.is_waiting(mail, request, request.address, now)
}

// Whatever has been answered or filed, a tenant who writes again is waiting.
pub proof fn new_message_reopens(mail: [Message], latest: Message, now: Moment) {
  require mail.size < Size.max_items()
  require latest.author is :tenant and not latest.is_filed
  require every earlier in mail {
    earlier.age_order() <= latest.age_order() and not earlier.parents.has(latest.id)
  }

  claim first_unanswered(mail + [latest], latest.address, now) is not none
}

// A wrong clock on other mail can't hide a message that replies to it. Nor can a date that hasn't
// come yet, unless that mail names the message.
pub proof fn a_fast_clock_hides_nothing(mail: [Message], request: Message, now: Moment) {
  require mail.has(request) and request.author is :tenant and not request.is_filed
  require every other in mail {
    request.parents.has(other.id)
      or (not other.parents.has(request.id)
        and (other.age_order() <= request.age_order() or other.age_order() > now.micros()))
  }

  claim first_unanswered(mail, request.address, now) is some(first)
    and first.age_order() <= request.age_order()
}

// Time that passed before the conversation was finished doesn't count against the new request.
pub proof fn reopening_starts_a_new_wait(mail: [Message], latest: Message, now: Moment) {
  require mail.size < Size.max_items()
  require latest.author is :tenant and not latest.is_filed
  require first_unanswered(mail, latest.address, now) is none

  claim if first_unanswered(mail + [latest], latest.address, now) is some(first) { first == latest }
}

// Whether `last` comes after all of the tenant's other mail, by its reply headers or by its date.
spec fn has_last_word(last: Message, mail: [Message], tenant: Str, now: Moment) -> Bool {
  every request in mail {
    if request.author is :tenant and request.address == tenant and request != last {
      not request.parents.has(last.id)
        and (last.parents.has(request.id)
          or (request.at is some(asked) and last.at is some(written) and asked < written <= now))
    }
  }
}

pub proof fn an_answer_ends_the_wait(mail: [Message], answer: Message, tenant: Text, now: Moment) {
  require mail.has(answer) and answer.author is :office and answer.recipients.has(tenant)
  require has_last_word(answer, mail, tenant, now)
  require not is_to_several(answer) or every request in mail {
    if request.author is :tenant and request.address == tenant { answer.parents.has(request.id) }
  }

  claim first_unanswered(mail, tenant, now) is none
}

pub proof fn filing_the_latest_finishes(mail: [Message], latest: Message, now: Moment) {
  require mail.has(latest) and latest.author is :tenant and latest.is_filed
  require has_last_word(latest, mail, latest.address, now)

  claim whose_turn(mail, latest.address, now) is :finished
}

// This needs no dates or reply headers, so there's a way to clear any request.
pub proof fn filing_everything_finishes(mail: [Message], tenant: Str, now: Moment) {
  require every message in mail { message.is_filed or message.address != tenant }

  claim whose_turn(mail, tenant, now) is :finished
}

pub proof fn urgent_is_never_due_later(
  timetable: Timetable,
  urgent: Urgency,
  words: [Text],
  since: Moment,
) {
  claim if timetable.deadline(since, urgent.allowance(words).time) returns due {
    if timetable.deadline(since, urgent.usual) returns usual { due <= usual }
  }
}

// A tenant never loses by saying more, whichever kind of word it is and however long its hours are.
pub proof fn another_word_is_never_due_later(
  timetable: Timetable,
  urgent: Urgency,
  some_words: [Text],
  more_words: [Text],
  since: Moment,
) {
  require every word in some_words { more_words.has(word) }

  claim if deadline(since, some_words, timetable, urgent) returns due {
    if deadline(since, more_words, timetable, urgent) returns new_due { new_due <= due }
  }
}

// That's so whatever the office's hours are, and whatever other words the tenant has used.
pub proof fn an_emergency_is_late_once_its_hours_pass(
  copies: List<Message>,
  mail: List<Message>,
  first: Message,
  word: UrgentWord,
  hours: OfficeHours,
  urgent: Urgency,
  follow_up_time: Urgency?,
  now: Moment,
) {
  require conversations.join(copies).has(mail)
  require first_unanswered(mail, first.address, now) == first
  require urgent.emergencies.has(word) and reports(mail, first.address, word.text, now)
  require first.at is some(since) and since <= now and since + word.allowed < now

  claim if Board.of(copies, hours, urgent, follow_up_time, now) returns board {
    any row in board.requests { row.first == first and is_overdue(row.wait, board.now) }
  }

  if Board.of(copies, hours, urgent, follow_up_time, now) returns board {
    // No other conversation has this message, so its row goes by this one's words.
    prove every other in conversations.join(copies) {
      if other.has(first) { other == mail }
    }

    prove any row in board.requests { row.first == first }
  }
}

pub proof fn emergency_words_leave_other_rows_alone(
  mail: [Message],
  first: Message,
  timetable: Timetable,
  urgent: Urgency,
  now: Moment,
) {
  require first_unanswered(mail, first.address, now) == first
  require every word in urgent.emergencies { not reports(mail, first.address, word.text, now) }

  claim if row_of(first, mail, timetable, urgent, now) returns row {
    if row_of(first, mail, timetable, urgent.without_emergencies(), now) returns before {
      row == before
    }
  }
}

// Whether no stored mail could have dealt with this message: none of its copies is filed, nothing
// replies to it, and whatever else is there arrived no later.
spec fn is_newest(latest: Message, copies: [Message]) -> Bool {
  every other in copies {
    not other.parents.has(latest.id)
      and if is_copy(other, latest) {
        not other.is_filed and (other.at is none or other.age_order() >= latest.age_order())
      } else {
        other.age_order() <= latest.age_order()
      }
  }
}

// This goes all the way from the stored copies to the list, however they're merged and joined.
pub proof fn newest_message_is_listed(
  copies: List<Message>,
  latest: Message,
  hours: OfficeHours,
  urgent: Urgency,
  follow_up_time: Urgency?,
  now: Moment,
) {
  require copies.has(latest) and latest.author is :tenant and latest.at is not none
  require is_newest(latest, copies)

  claim if Board.of(copies, hours, urgent, follow_up_time, now) returns board {
    any row in board.requests {
      row.first.address == latest.address and row.first.age_order() <= latest.age_order()
    }
  }

  if Board.of(copies, hours, urgent, follow_up_time, now) returns _ {
    prove conversations.join(copies) returns _
    all = conversations.join(copies)
    prove any mail in all {
      any whole in mail { covers(whole, latest, :all) }
    }

    if all.first_where(mail => mail.any(whole => covers(whole, latest, :all))) is some(mail)
        and mail.first_where(whole => covers(whole, latest, :all)) is some(whole) {
      prove whole.author is :tenant and not whole.is_filed and whole.at == latest.at
      prove every other in mail { not other.parents.has(latest.id) }
      prove every other in mail { other.age_order() <= latest.age_order() }
      prove turns.is_waiting(mail, whole, latest.address, now)
      prove first_unanswered(mail, latest.address, now) is some(first)
        and first.age_order() <= latest.age_order()
    }
  }
}

// Nobody is listed who hasn't written, or for a message that has a copy in a finished folder.
pub proof fn only_open_mail_is_listed(
  copies: List<Message>,
  hours: OfficeHours,
  urgent: Urgency,
  follow_up_time: Urgency?,
  now: Moment,
) {
  claim if Board.of(copies, hours, urgent, follow_up_time, now) returns board {
    every row in board.requests {
      (any stored in copies { is_copy(stored, row.first) and stored.author is :tenant })
        and (every stored in copies { not (is_copy(stored, row.first) and stored.is_filed) })
    }
  }

  if Board.of(copies, hours, urgent, follow_up_time, now) returns board {
    prove every row in board.requests {
      any mail in conversations.join(copies) {
        mail.has(row.first) and turns.is_waiting(mail, row.first, row.first.address, now)
      }
    }

    prove every row in board.requests {
      merging.is_made_of(row.first, copies)
        and row.first.author is :tenant
        and not row.first.is_filed
    }
  }
}

pub proof fn follow_ups_leave_the_rest_alone(
  copies: List<Message>,
  hours: OfficeHours,
  urgent: Urgency,
  allowed: Urgency,
  now: Moment,
) {
  claim if Board.of(copies, hours, urgent, allowed, now) returns on {
    if Board.of(copies, hours, urgent, none, now) returns off {
      on.requests == off.requests
        and on.answered == off.answered
        and on.finished_count == off.finished_count
    }
  }
}

// Nobody drops off both tables until their mail is filed.
pub proof fn a_repair_is_listed_until_filed(mail: [Message], tenant: Str, terms: Terms) {
  claim if follow_up(mail, tenant, terms) returns row {
    (row is none and first_unanswered(mail, tenant, terms.now) is none)
      == (whose_turn(mail, tenant, terms.now) is :finished)
  }
}

// Whether a follow-up is still there, and is due no later. One with no clock stays at the top.
spec fn is_no_later(before: FollowUp?, after: FollowUp?) -> Bool {
  if before is some(a) {
    after is some(b) and match (a.wait, b.wait) {
      (some(one), some(other)) => other.due <= one.due
      (none, none) => true
      else => false
    }
  }
}

proof fn less_time_is_no_later(
  timetable: Timetable,
  allowed: Urgency,
  some_words: [Text],
  more_words: [Text],
  since: Moment,
) {
  require every word in some_words { more_words.has(word) }

  claim if timetable.deadline(since, allowed.allowance(some_words).time) returns due {
    if timetable.deadline(since, allowed.allowance(more_words).time) returns new_due {
      new_due <= due
    }
  }
}

// It's enough that the answers are the same, and that no word has been lost.
proof fn same_answers_are_no_later(a: [Message], b: [Message], tenant: Str, terms: Terms) {
  require every reply in a {
    if turns.is_answer(a, reply, tenant, terms.now) {
      any other in b {
        turns.is_answer(b, other, tenant, terms.now)
          and other.at == reply.at
          and other.next_update == reply.next_update
      }
    }
  }

  require every reply in b {
    if turns.is_answer(b, reply, tenant, terms.now) {
      any other in a {
        turns.is_answer(a, other, tenant, terms.now)
          and other.at == reply.at
          and other.next_update == reply.next_update
      }
    }
  }

  require every request in a {
    if turns.is_unfinished(a, request, tenant, terms.now) {
      any other in b {
        turns.is_unfinished(b, other, tenant, terms.now)
          and every word in request.follow_up_words { other.follow_up_words.has(word) }
      }
    }
  }

  claim if follow_up(a, tenant, terms) returns before {
    if follow_up(b, tenant, terms) returns after { is_no_later(before, after) }
  }

  now = terms.now
  if follow_up(a, tenant, terms) returns before {
    if follow_up(b, tenant, terms) returns after {
      if before is some(row) {
        prove after is not none
        if after is some(new_row) {
          prove row.wait?.since == new_row.wait?.since
          if row.wait is some(wait) and new_row.wait is some(new_wait) {
            (open_a, open_b) = (turns.unfinished(a, tenant, now), turns.unfinished(b, tenant, now))
            (answers_a, answers_b) =
              (turns.answers_to(open_a, a, now), turns.answers_to(open_b, b, now))
            prove are_matched(answers_a, answers_b)
            prove are_matched(answers_b, answers_a)
            next_update.same_answers_same_promise(answers_a, answers_b, terms.hours, now)
            prove next_update.promised_time(answers_a, wait.since, terms.hours, now)
              == next_update.promised_time(answers_b, wait.since, terms.hours, now)
            if row.reason is not :promised {
              less_time_is_no_later(
                terms.timetable,
                terms.allowed,
                follow_ups.words_in(open_a),
                follow_ups.words_in(open_b),
                wait.since,
              )
            }
          }
        }
      }
    }
  }
}

// That's so whatever the reminder's date and words.
pub proof fn a_reminder_never_delays_a_follow_up(
  mail: [Message],
  reminder: Message,
  tenant: Str,
  terms: Terms,
) {
  require mail.size < Size.max_items()
  require turns.is_waiting(mail + [reminder], reminder, reminder.address, terms.now)

  claim if follow_up(mail, tenant, terms) returns before {
    if follow_up(mail + [reminder], tenant, terms) returns after { is_no_later(before, after) }
  }

  same_answers_are_no_later(mail, mail + [reminder], tenant, terms)
}

// This covers automatic replies, and the office's mail to anyone else, whatever they promise.
pub proof fn only_an_answer_delays_a_follow_up(
  mail: [Message],
  reply: Message,
  tenant: Text,
  terms: Terms,
) {
  require mail.size < Size.max_items()
  require reply.author is :other | :bulk
    or (reply.author is :office and not reply.recipients.has(tenant))

  claim if follow_up(mail, tenant, terms) returns before {
    if follow_up(mail + [reply], tenant, terms) returns after { is_no_later(before, after) }
  }

  same_answers_are_no_later(mail, mail + [reply], tenant, terms)
}

// Nor does the order of the copies, or one more that's later or has lost something.
pub proof fn stored_copies_never_delay_a_follow_up(
  a: List<Message>,
  b: List<Message>,
  tenant: Str,
  terms: Terms,
) {
  require is_within(a, b, :all) and is_within(b, a, :all)

  claim if follow_up(distinct(a), tenant, terms) returns before {
    if follow_up(distinct(b), tenant, terms) returns after { is_no_later(before, after) }
  }

  merging.same_copies_same_messages(a, b, :all)
  merging.same_copies_same_messages(b, a, :all)  // The same holds the other way round.
  alike_mail_is_no_later(distinct(a), distinct(b), tenant, terms)
}

spec fn has_twins(a: [Message], b: [Message]) -> Bool {
  every message in a {
    any other in b { is_alike(message, other, :all) }
  }
}

proof fn twins_have_one_role(
  a: [Message],
  b: [Message],
  one: Message,
  twin: Message,
  tenant: Str,
  now: Moment,
) {
  require has_twins(a, b) and has_twins(b, a) and is_alike(one, twin, :for_a_wait)

  claim if turns.is_unfinished(a, one, tenant, now) { turns.is_unfinished(b, twin, tenant, now) }
  claim if turns.is_answer(a, one, tenant, now) { turns.is_answer(b, twin, tenant, now) }

  alike_notices(one, twin)
}

proof fn alike_mail_is_no_later(a: [Message], b: [Message], tenant: Str, terms: Terms) {
  require has_twins(a, b) and has_twins(b, a)

  claim if follow_up(a, tenant, terms) returns before {
    if follow_up(b, tenant, terms) returns after { is_no_later(before, after) }
  }

  now = terms.now
  prove every one in a {
    every twin in b {
      if is_alike(one, twin, :for_a_wait) {
        turns.is_unfinished(a, one, tenant, now) == turns.is_unfinished(b, twin, tenant, now)
          and turns.is_answer(a, one, tenant, now) == turns.is_answer(b, twin, tenant, now)
      }
    }
  } by {
    twins_have_one_role(a, b, one, twin, tenant, now)
    twins_have_one_role(b, a, twin, one, tenant, now)
  }

  same_answers_are_no_later(a, b, tenant, terms)
}
