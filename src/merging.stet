// Makes one message of all its stored copies. They can differ: one may be only a header, or have
// been through a mailing list, and only the sender's own lists the Bcc recipients. File names
// decide which is found first, so that mustn't matter.
import ./message { Message }

// The sender is part of a message's identity, so that nobody's mail can hide another's by its ID.
pub spec fn is_copy(a: Message, b: Message) -> Bool { a.id == b.id and a.address == b.address }

// What a copy says that a clock can depend on. Its subject, name and redirection aren't facts.
table Fact        | affects_a_wait: Bool {
  author          | true
  filing          | true
  arrival         | true
  parents         | true
  recipients      | true
  deadline_words  | true
  follow_up_words | false
  promise         | false
}

// Which facts are compared.
pub type Facts = all | for_a_wait

spec fn Facts.include(self, fact: Fact) -> Bool { self is :all or fact.affects_a_wait }

// Whether `stored` is a copy of `message` that would add nothing to this fact.
spec fn covers_fact(message: Message, stored: Message, fact: Fact) -> Bool {
  is_copy(stored, message) and match fact {
    :author => message.author.weight >= stored.author.weight
    :filing => message.is_filed or not stored.is_filed
    :arrival =>
      stored.at is none or (message.at is not none and message.age_order() <= stored.age_order())
    :parents => every id in stored.parents { message.parents.has(id) }
    :recipients => every address in stored.recipients { message.recipients.has(address) }
    :deadline_words => every word in stored.deadline_words { message.deadline_words.has(word) }
    :follow_up_words => every word in stored.follow_up_words { message.follow_up_words.has(word) }
    :promise => if stored.next_update is some(date) {
      message.next_update is some(kept) and kept.day_number() <= date.day_number()
    }
  }
}

// Whether it would add nothing to any of these.
pub spec fn covers(message: Message, stored: Message, facts: Facts) -> Bool {
  every fact in Fact.all {
    if facts.include(fact) { covers_fact(message, stored, fact) }
  }
}

// Whether each of the message's facts is in one of its copies.
pub spec fn comes_from(message: Message, copies: [Message]) -> Bool {
  (any stored in copies { is_copy(stored, message) and stored.author == message.author })
    and (any stored in copies {
      is_copy(stored, message) and stored.is_filed == message.is_filed
    })
    and (any stored in copies { is_copy(stored, message) and stored.at == message.at })
    and (any stored in copies {
      is_copy(stored, message) and stored.next_update == message.next_update
    })
    and (every id in message.parents {
      any stored in copies { is_copy(stored, message) and stored.parents.has(id) }
    })
    and (every address in message.recipients {
      any stored in copies { is_copy(stored, message) and stored.recipients.has(address) }
    })
    and (every word in message.deadline_words {
      any stored in copies { is_copy(stored, message) and stored.deadline_words.has(word) }
    })
    and (every word in message.follow_up_words {
      any stored in copies {
        is_copy(stored, message) and stored.follow_up_words.has(word)
      }
    })
}

// Whether the message has all of its copies' facts, and no others.
pub spec fn is_made_of(message: Message, copies: [Message]) -> Bool {
  comes_from(message, copies) and every stored in copies {
    if is_copy(stored, message) { covers(message, stored, :all) }
  }
}

fn union(a: [Text], b: [Text]) -> List<Text> {
  claim every item in result { a.has(item) or b.has(item) }
  claim every item in a { result.has(item) }
  claim every item in b { result.has(item) }

  var both = a + b
  both.sort()
  both.dedup()
  both
}

fn earliest<T: Ordered + Copy>(a: T?, b: T?) -> T? {
  if a is some(one) and b is some(another) { min(one, another) } else { a else b }
}

fn merged(a: Message, b: Message) -> Message {
  claim result.is_filed == (a.is_filed or b.is_filed)
  claim if a.at is none or b.at is none {
    result.at == (a.at else b.at)
  } else {
    result.age_order() == min(a.age_order(), b.age_order())
  }

  Message {
    id: a.id,
    parents: union(a.parents, b.parents),
    author: if a.author.weight >= b.author.weight { a.author } else { b.author },
    address: a.address,
    name: max(a.name, b.name),
    recipients: union(a.recipients, b.recipients),
    subject: max(a.subject, b.subject),
    at: earliest(a.at, b.at),
    deadline_words: union(a.deadline_words, b.deadline_words),
    follow_up_words: union(a.follow_up_words, b.follow_up_words),
    next_update: earliest(a.next_update, b.next_update),
    is_redirected: a.is_redirected or b.is_redirected,
    // Many programs move a message by copying it and deleting the original later.
    is_filed: a.is_filed or b.is_filed,
  }
}

pub fn distinct(take copies: List<Message>) -> List<Message> {
  claim every j in 0..result.size {
    every i in 0..j { not is_copy(result[i], result[j]) }
  }

  claim every stored in old copies {
    any message in result { covers(message, stored, :all) }
  }

  claim every message in result { is_made_of(message, old copies) }

  var messages = List<Message>(), positions = Map<(Text, Text), Size>()
  for done, message in take copies {
    invariant every key, at in positions {
      at < messages.size and key.0 == messages[at].id and key.1 == messages[at].address
    }

    invariant every at, kept in messages { positions.get((kept.id, kept.address)) == at }
    invariant every stored in (old copies)[..done] {
      any kept in messages { covers(kept, stored, :all) }
    }

    invariant every kept in messages { comes_from(kept, old copies) }

    position = positions.get_or_insert((message.id, message.address), messages.size)
    if position == messages.size {
      messages.push(message)
    } else {
      messages[position] = merged(messages[position], message)
    }
  }

  messages
}

// Whether the copies in `a` would add nothing to these facts of those in `b`. Each fact may be
// covered by a different copy.
pub spec fn is_within(a: [Message], b: [Message], facts: Facts) -> Bool {
  every stored in a {
    every fact in Fact.all {
      if facts.include(fact) {
        any other in b { covers_fact(other, stored, fact) }
      }
    }
  }
}

proof fn covering_copies_covers_them_merged(
  message: Message,
  other: Message,
  a: [Message],
  b: [Message],
  facts: Facts,
) {
  require is_within(a, b, facts) and comes_from(message, a) and is_made_of(other, b)

  claim if is_copy(message, other) { covers(other, message, facts) }
}

proof fn merging_keeps_within(a: List<Message>, b: List<Message>, facts: Facts) {
  require is_within(a, b, facts)

  claim is_within(distinct(a), distinct(b), facts)

  // Each message has a counterpart, which covers all the copies that it was made of.
  prove every message in distinct(a) {
    any other in distinct(b) { is_copy(message, other) }
  }

  prove every message in distinct(a) {
    every other in distinct(b) {
      if is_copy(message, other) { covers(other, message, facts) }
    }
  } by {
    covering_copies_covers_them_merged(message, other, a, b, facts)
  }
}

// Whether two copies of a message agree on these facts, whatever order their lists are in.
pub spec fn is_alike(a: Message, b: Message, facts: Facts) -> Bool {
  is_copy(a, b)
    and a.author == b.author
    and a.is_filed == b.is_filed
    and a.at == b.at
    and (every id: Text { a.parents.has(id) == b.parents.has(id) })
    and (every address: Text { a.recipients.has(address) == b.recipients.has(address) })
    and (every word: Text { a.deadline_words.has(word) == b.deadline_words.has(word) })
    and if facts is :all {
      a.next_update == b.next_update
        and every word: Text { a.follow_up_words.has(word) == b.follow_up_words.has(word) }
    }
}

pub proof fn alike_notices(a: Message, b: Message) {
  claim if is_alike(a, b, :for_a_wait) { a.is_notice() == b.is_notice() }
}

// The order of the copies makes no difference, and nor does one that's later or has lost something.
pub proof fn same_copies_same_messages(a: List<Message>, b: List<Message>, facts: Facts) {
  require is_within(a, b, facts) and is_within(b, a, facts)

  claim every message in distinct(a) {
    any other in distinct(b) { is_alike(message, other, facts) }
  }

  // Each message is covered by its counterpart, and covers it in turn.
  merging_keeps_within(a, b, facts)
  merging_keeps_within(b, a, facts)
  prove every message in distinct(a) {
    any other in distinct(b) {
      covers(message, other, facts) and covers(other, message, facts)
    }
  }
}
