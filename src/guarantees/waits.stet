// What can and can't start, end or restart a tenant's wait, within one conversation. It's stated
// without the helpers that decide whose turn it is.
import ../merging { distinct, is_alike, is_within }
import ../message { Message }
import ../turns { first_unanswered, whose_turn }

// Either nobody is waiting in both cases, or both waits began at the same time.
spec fn is_same_wait(before: Message?, after: Message?) -> Bool {
  match (before, after) {
    (some(a), some(b)) => a.age_order() == b.age_order()
    (none, none) => true
    else => false
  }
}

// How often a message is stored, and in what order, makes no difference.
pub proof fn copies_change_nothing(a: [Message], b: [Message], tenant: Str, now: Moment) {
  require every message in a { b.has(message) }
  require every message in b { a.has(message) }

  claim is_same_wait(first_unanswered(a, tenant, now), first_unanswered(b, tenant, now))
}

// Nor does the order of copies that differ, or one more that's later or has lost something.
pub proof fn stored_copies_change_nothing(
  a: List<Message>,
  b: List<Message>,
  tenant: Str,
  now: Moment,
) {
  require is_within(a, b, :for_a_wait) and is_within(b, a, :for_a_wait)

  claim is_same_wait(
    first_unanswered(distinct(a), tenant, now),
    first_unanswered(distinct(b), tenant, now),
  )

  // Both have the same messages, so neither wait is longer than the other.
  merging.same_copies_same_messages(a, b, :for_a_wait)
  merging.same_copies_same_messages(b, a, :for_a_wait)  // The same holds the other way round.
  alike_mail_waits_as_long(distinct(a), distinct(b), tenant, now)
  alike_mail_waits_as_long(distinct(b), distinct(a), tenant, now)
}

proof fn alike_mail_waits_as_long(a: [Message], b: [Message], tenant: Str, now: Moment) {
  require every message in a {
    any other in b { is_alike(message, other, :for_a_wait) }
  }

  require every message in b {
    any other in a { is_alike(message, other, :for_a_wait) }
  }

  claim if first_unanswered(a, tenant, now) is some(one) {
    first_unanswered(b, tenant, now) is some(other) and other.age_order() <= one.age_order()
  }

  prove every message in a {
    every other in b {
      if is_alike(other, message, :for_a_wait) { other.is_notice() == message.is_notice() }
    }
  } by {
    merging.alike_notices(other, message)
  }

  if first_unanswered(a, tenant, now) is some(one)
      and b.first_where(other => is_alike(one, other, :for_a_wait)) is some(twin) {
    prove turns.is_waiting(b, twin, tenant, now)
  }
}

pub proof fn reminder_keeps_the_wait(mail: [Message], reminder: Message, tenant: Str, now: Moment) {
  require mail.size < Size.max_items()
  require reminder.author is :tenant and not reminder.is_filed

  claim if first_unanswered(mail, tenant, now) is some(before) {
    first_unanswered(mail + [reminder], tenant, now) is some(after)
      and after.age_order() <= before.age_order()
  }
}

// An ordinary reminder is dated after the wait began. One with a wrong date may start it earlier.
pub proof fn later_reminder_changes_nothing(
  mail: [Message],
  reminder: Message,
  tenant: Str,
  now: Moment,
) {
  require mail.size < Size.max_items()
  require reminder.author is :tenant and not reminder.is_filed

  claim if first_unanswered(mail, tenant, now) is some(before)
      and before.age_order() <= reminder.age_order() {
    is_same_wait(before, first_unanswered(mail + [reminder], tenant, now))
  }
}

// That's so even if it's filed.
pub proof fn a_neighbor_changes_nothing(
  mail: [Message],
  message: Message,
  tenant: Str,
  now: Moment,
) {
  require mail.size < Size.max_items()
  require message.author is :tenant and message.address != tenant

  claim is_same_wait(
    first_unanswered(mail, tenant, now),
    first_unanswered(mail + [message], tenant, now),
  )
}

// This covers automatic replies, and the office's mail to anyone else.
pub proof fn only_an_answer_counts(mail: [Message], reply: Message, tenant: Text, now: Moment) {
  require mail.size < Size.max_items()
  require reply.author is :other | :bulk
    or (reply.author is :office and not reply.recipients.has(tenant))

  claim is_same_wait(
    first_unanswered(mail, tenant, now),
    first_unanswered(mail + [reply], tenant, now),
  )
}

spec fn is_to_several(message: Message) -> Bool {
  any one in message.recipients {
    any another in message.recipients { one != another }
  }
}

// That's so whatever its date, and whoever else's mail it names.
pub proof fn a_notice_keeps_the_wait(mail: [Message], notice: Message, tenant: Str, now: Moment) {
  require mail.size < Size.max_items()
  require notice.author is :office and is_to_several(notice)
  require every message in mail {
    message.address != tenant or not notice.parents.has(message.id)
  }

  claim is_same_wait(
    first_unanswered(mail, tenant, now),
    first_unanswered(mail + [notice], tenant, now),
  )
}

// Naming one of a tenant's messages doesn't make it answer another.
pub proof fn a_notice_answers_only_what_it_names(
  mail: [Message],
  notice: Message,
  request: Message,
  now: Moment,
) {
  require mail.size < Size.max_items()
  require notice.author is :office and is_to_several(notice) and not notice.parents.has(request.id)

  claim turns.is_waiting(mail + [notice], request, request.address, now)
    == turns.is_waiting(mail, request, request.address, now)
}

// Whatever has been answered or filed, a tenant who writes again is waiting.
pub proof fn new_message_reopens(mail: [Message], latest: Message, now: Moment) {
  require mail.size < Size.max_items()
  require latest.author is :tenant and not latest.is_filed
  require every earlier in mail {
    earlier.age_order() <= latest.age_order() and not earlier.parents.has(latest.id)
  }

  claim first_unanswered(mail + [latest], latest.address, now) is not none
}

// A wrong clock on other mail can't hide a message that replies to it. Nor can a date that hasn't
// come yet, unless that mail names the message.
pub proof fn a_fast_clock_hides_nothing(mail: [Message], request: Message, now: Moment) {
  require mail.has(request) and request.author is :tenant and not request.is_filed
  require every other in mail {
    request.parents.has(other.id)
      or (not other.parents.has(request.id)
        and (other.age_order() <= request.age_order() or other.age_order() > now.micros()))
  }

  claim first_unanswered(mail, request.address, now) is some(first)
    and first.age_order() <= request.age_order()
}

// Time that passed before the conversation was finished doesn't count against the new request.
pub proof fn reopening_starts_a_new_wait(mail: [Message], latest: Message, now: Moment) {
  require mail.size < Size.max_items()
  require latest.author is :tenant and not latest.is_filed
  require first_unanswered(mail, latest.address, now) is none

  claim if first_unanswered(mail + [latest], latest.address, now) is some(first) { first == latest }
}

// Whether `last` comes after all of the tenant's other mail, by its reply headers or by its date.
spec fn has_last_word(last: Message, mail: [Message], tenant: Str, now: Moment) -> Bool {
  every request in mail {
    if request.author is :tenant and request.address == tenant and request != last {
      not request.parents.has(last.id)
        and (last.parents.has(request.id)
          or (request.at is some(asked) and last.at is some(written) and asked < written <= now))
    }
  }
}

pub proof fn an_answer_ends_the_wait(mail: [Message], answer: Message, tenant: Text, now: Moment) {
  require mail.has(answer) and answer.author is :office and answer.recipients.has(tenant)
  require has_last_word(answer, mail, tenant, now)
  require not is_to_several(answer) or every request in mail {
    if request.author is :tenant and request.address == tenant { answer.parents.has(request.id) }
  }

  claim first_unanswered(mail, tenant, now) is none
}

pub proof fn filing_the_latest_finishes(mail: [Message], latest: Message, now: Moment) {
  require mail.has(latest) and latest.author is :tenant and latest.is_filed
  require has_last_word(latest, mail, latest.address, now)

  claim whose_turn(mail, latest.address, now) is :finished
}

// This needs no dates or reply headers, so there's a way to clear any request.
pub proof fn filing_everything_finishes(mail: [Message], tenant: Str, now: Moment) {
  require every message in mail { message.is_filed or message.address != tenant }

  claim whose_turn(mail, tenant, now) is :finished
}
