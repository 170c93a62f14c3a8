// What can never remove a follow-up, or make it due later, within one conversation.
import ../follow_ups { FollowUp, Terms }
import ../merging { distinct, is_alike, is_within }
import ../message { Message }
import ../next_update { are_matched }
import ../office_hours { Timetable }
import ../time_limits { TimeLimit }
import ../turns

// Whether a follow-up is still there, and is due no later. One with no clock stays at the top.
spec fn is_no_later(before: FollowUp?, after: FollowUp?) -> Bool {
  if before is some(a) {
    after is some(b) and match (a.wait, b.wait) {
      (some(one), some(other)) => other.due <= one.due
      (none, none) => true
      else => false
    }
  }
}

proof fn less_time_is_no_later(
  timetable: Timetable,
  follow_up_limit: TimeLimit,
  some_words: [Text],
  more_words: [Text],
  since: Moment,
) {
  require every word in some_words { more_words.has(word) }

  claim if timetable.deadline(since, follow_up_limit.allowance(some_words).time) returns due {
    if timetable.deadline(since, follow_up_limit.allowance(more_words).time) returns new_due {
      new_due <= due
    }
  }
}

// It's enough that the answers are the same, and that no word has been lost.
proof fn same_answers_are_no_later(a: [Message], b: [Message], tenant: Str, terms: Terms) {
  require every reply in a {
    if turns.is_answer(a, reply, tenant, terms.now) {
      any other in b {
        turns.is_answer(b, other, tenant, terms.now)
          and other.at == reply.at
          and other.next_update == reply.next_update
      }
    }
  }

  require every reply in b {
    if turns.is_answer(b, reply, tenant, terms.now) {
      any other in a {
        turns.is_answer(a, other, tenant, terms.now)
          and other.at == reply.at
          and other.next_update == reply.next_update
      }
    }
  }

  require every request in a {
    if turns.is_unfinished(a, request, tenant, terms.now) {
      any other in b {
        turns.is_unfinished(b, other, tenant, terms.now)
          and every word in request.follow_up_words { other.follow_up_words.has(word) }
      }
    }
  }

  claim if FollowUp.of(a, tenant, terms) returns before {
    if FollowUp.of(b, tenant, terms) returns after { is_no_later(before, after) }
  }

  now = terms.now
  if FollowUp.of(a, tenant, terms) returns before {
    if FollowUp.of(b, tenant, terms) returns after {
      if before is some(row) {
        prove after is not none
        if after is some(new_row) {
          prove row.wait?.since == new_row.wait?.since
          if row.wait is some(wait) and new_row.wait is some(new_wait) {
            (open_a, open_b) = (turns.unfinished(a, tenant, now), turns.unfinished(b, tenant, now))
            (answers_a, answers_b) =
              (turns.answers_to(open_a, a, now), turns.answers_to(open_b, b, now))
            prove are_matched(answers_a, answers_b)
            prove are_matched(answers_b, answers_a)
            next_update.same_answers_same_promise(answers_a, answers_b, terms.hours, now)
            prove next_update.promised_time(answers_a, wait.since, terms.hours, now)
              == next_update.promised_time(answers_b, wait.since, terms.hours, now)
            if row.reason is not :promised {
              less_time_is_no_later(
                terms.timetable,
                terms.follow_up_limit,
                follow_ups.words_in(open_a),
                follow_ups.words_in(open_b),
                wait.since,
              )
            }
          }
        }
      }
    }
  }
}

// That's so whatever the reminder's date and words.
pub proof fn a_reminder_never_delays_a_follow_up(
  mail: [Message],
  reminder: Message,
  tenant: Str,
  terms: Terms,
) {
  require mail.size < Size.max_items()
  require turns.is_waiting(mail + [reminder], reminder, reminder.address, terms.now)

  claim if FollowUp.of(mail, tenant, terms) returns before {
    if FollowUp.of(mail + [reminder], tenant, terms) returns after { is_no_later(before, after) }
  }

  same_answers_are_no_later(mail, mail + [reminder], tenant, terms)
}

// This covers automatic replies, and the office's mail to anyone else, whatever they promise.
pub proof fn only_an_answer_delays_a_follow_up(
  mail: [Message],
  reply: Message,
  tenant: Text,
  terms: Terms,
) {
  require mail.size < Size.max_items()
  require reply.author is :other | :bulk
    or (reply.author is :office and not reply.recipients.has(tenant))

  claim if FollowUp.of(mail, tenant, terms) returns before {
    if FollowUp.of(mail + [reply], tenant, terms) returns after { is_no_later(before, after) }
  }

  same_answers_are_no_later(mail, mail + [reply], tenant, terms)
}

// Nor does the order of the copies, or one more that's later or has lost something.
pub proof fn stored_copies_never_delay_a_follow_up(
  a: List<Message>,
  b: List<Message>,
  tenant: Str,
  terms: Terms,
) {
  require is_within(a, b, :all) and is_within(b, a, :all)

  claim if FollowUp.of(distinct(a), tenant, terms) returns before {
    if FollowUp.of(distinct(b), tenant, terms) returns after { is_no_later(before, after) }
  }

  merging.same_copies_same_messages(a, b, :all)
  merging.same_copies_same_messages(b, a, :all)  // The same holds the other way round.
  alike_mail_is_no_later(distinct(a), distinct(b), tenant, terms)
}

spec fn has_twins(a: [Message], b: [Message]) -> Bool {
  every message in a {
    any other in b { is_alike(message, other, :all) }
  }
}

proof fn twins_have_one_role(
  a: [Message],
  b: [Message],
  one: Message,
  twin: Message,
  tenant: Str,
  now: Moment,
) {
  require has_twins(a, b) and has_twins(b, a) and is_alike(one, twin, :for_a_wait)

  claim if turns.is_unfinished(a, one, tenant, now) { turns.is_unfinished(b, twin, tenant, now) }
  claim if turns.is_answer(a, one, tenant, now) { turns.is_answer(b, twin, tenant, now) }

  merging.alike_notices(one, twin)
}

proof fn alike_mail_is_no_later(a: [Message], b: [Message], tenant: Str, terms: Terms) {
  require has_twins(a, b) and has_twins(b, a)

  claim if FollowUp.of(a, tenant, terms) returns before {
    if FollowUp.of(b, tenant, terms) returns after { is_no_later(before, after) }
  }

  now = terms.now
  prove every one in a {
    every twin in b {
      if is_alike(one, twin, :for_a_wait) {
        turns.is_unfinished(a, one, tenant, now) == turns.is_unfinished(b, twin, tenant, now)
          and turns.is_answer(a, one, tenant, now) == turns.is_answer(b, twin, tenant, now)
      }
    }
  } by {
    twins_have_one_role(a, b, one, twin, tenant, now)
    twins_have_one_role(b, a, twin, one, tenant, now)
  }

  same_answers_are_no_later(a, b, tenant, terms)
}
