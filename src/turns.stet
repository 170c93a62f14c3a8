// Decides whose turn it is. Each tenant in a conversation has a turn of their own, since several
// may reply to one notice, and answering one of them doesn't answer the rest.
import ./message { Message }

pub type Turn = office(first_unanswered: Message) | tenant | finished

fn is_from(message: Message, tenant: Str) -> Bool {
  message.author is :tenant and message.address == tenant
}

pub fn tenants_in(mail: [Message]) -> List<Text> {
  claim result.all_distinct(tenant => tenant)
  claim every message in mail {
    if message.author is :tenant { result.has(message.address) }
  }

  var tenants = Set<Text>()
  for done, message in mail {
    invariant every earlier in mail[..done] {
      if earlier.author is :tenant { tenants.has(earlier.address) }
    }

    if message.author is :tenant { tenants.add(message.address) }
  }

  tenants.keys()
}

// A notice's conversation may have thousands of tenants, and this runs for each pair of messages.
inline fn answers(reply: Message, request: Message, now: Moment) -> Bool {
  reply.author is :office
    and reply.recipients.has(request.address)
    and reply.follows(request, now)
    and (reply.parents.has(request.id) or not reply.is_notice())
}

fn finishes(filed: Message, request: Message, now: Moment) -> Bool {
  filed.is_filed and is_from(filed, request.address) and filed.follows(request, now)
}

fn is_finished(mail: [Message], request: Message, now: Moment) -> Bool {
  request.is_filed or mail.any(other => finishes(other, request, now))
}

pub spec fn is_unfinished(mail: [Message], request: Message, tenant: Str, now: Moment) -> Bool {
  is_from(request, tenant) and not is_finished(mail, request, now)
}

// Whether this answers any of the tenant's unfinished mail.
pub spec fn is_answer(mail: [Message], reply: Message, tenant: Str, now: Moment) -> Bool {
  any request in mail {
    is_unfinished(mail, request, tenant, now) and answers(reply, request, now)
  }
}

pub spec fn is_answered(mail: [Message], tenant: Str, now: Moment) -> Bool {
  any reply in mail { is_answer(mail, reply, tenant, now) }
}

pub fn is_waiting(mail: [Message], request: Message, tenant: Str, now: Moment) -> Bool {
  is_from(request, tenant)
    and not is_finished(mail, request, now)
    and not mail.any(other => answers(other, request, now))
}

// Returns the message that started the tenant's wait, or none if they aren't waiting. IDs break a
// tie, so that file names can't.
pub fn first_unanswered(mail: [Message], tenant: Str, now: Moment) -> Message? {
  claim (result is not none) == any request in mail { is_waiting(mail, request, tenant, now) }
  claim if result is some(first) { mail.has(first) and is_waiting(mail, first, tenant, now) }
  claim if result is some(first) {
    every request in mail {
      if is_waiting(mail, request, tenant, now) { first.age_order() <= request.age_order() }
    }
  }

  mail
    .filter(request => is_waiting(mail, request, tenant, now))
    .min_by(request => request.sort_key())
}

// Returns the tenant's messages that haven't been finished, whether or not they've been answered.
pub fn unfinished(mail: [Message], tenant: Str, now: Moment) -> List<Message> {
  claim every request in result {
    mail.has(request) and is_unfinished(mail, request, tenant, now)
  }

  claim every request in mail {
    if is_unfinished(mail, request, tenant, now) { result.has(request) }
  }

  mail.filter(request => is_from(request, tenant) and not is_finished(mail, request, now))
}

// Whether the tenant has used this urgent or emergency word in mail that isn't finished.
pub spec fn reports(mail: [Message], tenant: Str, word: Text, now: Moment) -> Bool {
  any request in mail {
    is_unfinished(mail, request, tenant, now) and request.deadline_words.has(word)
  }
}

// Returns the urgent and emergency words in all the tenant's unfinished mail, since a gas leak is
// still urgent after the office has asked which flat it's in.
pub fn deadline_words(mail: [Message], tenant: Str, now: Moment) -> List<Text> {
  claim every word: Text {
    result.has(word) == any request in mail {
      is_from(request, tenant)
        and not is_finished(mail, request, now)
        and request.deadline_words.has(word)
    }
  }

  unfinished(mail, tenant, now).flat_map(message => message.deadline_words)
}

// Returns the office's messages that answer any of these.
pub fn answers_to(requests: [Message], mail: [Message], now: Moment) -> List<Message> {
  claim every reply in result {
    mail.has(reply) and any request in requests { answers(reply, request, now) }
  }

  claim every reply in mail {
    every request in requests {
      if answers(reply, request, now) { result.has(reply) }
    }
  }

  mail.filter(reply => requests.any(request => answers(reply, request, now)))
}

pub fn whose_turn(mail: [Message], tenant: Str, now: Moment) -> Turn {
  claim match result {
    :office(first) => first_unanswered(mail, tenant, now) == first
    :tenant | :finished => first_unanswered(mail, tenant, now) is none
  }

  if first_unanswered(mail, tenant, now) is some(first) { return :office(first) }
  if unfinished(mail, tenant, now).is_empty() { :finished } else { :tenant }
}
