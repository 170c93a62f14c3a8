// Makes one message of all its stored copies. They can differ: one may be only a header, or have
// been through a mailing list, and only the sender's own lists the Bcc recipients. File names
// decide which is found first, so that mustn't matter.
import ./message { Message }

// The sender is part of a message's identity, so that nobody's mail can hide another's by its ID.
pub spec fn is_copy(a: Message, b: Message) -> Bool { a.id == b.id and a.address == b.address }

// Whether `message` says all that this copy of it does.
pub spec fn covers(message: Message, stored: Message) -> Bool {
  is_copy(stored, message)
    and message.author.weight >= stored.author.weight
    and (message.is_filed or not stored.is_filed)
    and (stored.at is none
      or (message.at is not none and message.age_order() <= stored.age_order()))
    and (every id in stored.parents { message.parents.has(id) })
    and (every address in stored.recipients { message.recipients.has(address) })
    and (every word in stored.urgent_words { message.urgent_words.has(word) })
}

// Whether all that `message` says is said by one of its copies.
pub spec fn comes_from(message: Message, copies: [Message]) -> Bool {
  (any stored in copies { is_copy(stored, message) and stored.author == message.author })
    and (any stored in copies {
      is_copy(stored, message) and stored.is_filed == message.is_filed
    })
    and (any stored in copies { is_copy(stored, message) and stored.at == message.at })
    and (every id in message.parents {
      any stored in copies { is_copy(stored, message) and stored.parents.has(id) }
    })
    and (every address in message.recipients {
      any stored in copies { is_copy(stored, message) and stored.recipients.has(address) }
    })
    and (every word in message.urgent_words {
      any stored in copies { is_copy(stored, message) and stored.urgent_words.has(word) }
    })
}

pub spec fn is_made_of(message: Message, copies: [Message]) -> Bool {
  comes_from(message, copies) and every stored in copies {
    if is_copy(stored, message) { covers(message, stored) }
  }
}

// Whether `message` has this copy's follow-up words, and promises a date no later than it does.
pub spec fn covers_follow_up(message: Message, stored: Message) -> Bool {
  (every word in stored.follow_up_words { message.follow_up_words.has(word) })
    and if stored.next_update is some(date) {
      message.next_update is some(kept) and kept.day_number() <= date.day_number()
    }
}

spec fn follow_up_comes_from(message: Message, copies: [Message]) -> Bool {
  (any stored in copies {
    is_copy(stored, message) and stored.next_update == message.next_update
  })
    and every word in message.follow_up_words {
      any stored in copies {
        is_copy(stored, message) and stored.follow_up_words.has(word)
      }
    }
}

fn union(a: [Text], b: [Text]) -> List<Text> {
  claim every item in result { a.has(item) or b.has(item) }
  claim every item in a { result.has(item) }
  claim every item in b { result.has(item) }

  var both = a + b
  both.sort()
  both.dedup()
  both
}

fn earliest<T: Ordered + Copy>(a: T?, b: T?) -> T? {
  if a is some(one) and b is some(another) { min(one, another) } else { a else b }
}

fn merged(a: Message, b: Message) -> Message {
  claim result.is_filed == (a.is_filed or b.is_filed)
  claim if a.at is none or b.at is none {
    result.at == (a.at else b.at)
  } else {
    result.age_order() == min(a.age_order(), b.age_order())
  }

  Message {
    id: a.id,
    parents: union(a.parents, b.parents),
    author: if a.author.weight >= b.author.weight { a.author } else { b.author },
    address: a.address,
    name: max(a.name, b.name),
    recipients: union(a.recipients, b.recipients),
    subject: max(a.subject, b.subject),
    at: earliest(a.at, b.at),
    urgent_words: union(a.urgent_words, b.urgent_words),
    follow_up_words: union(a.follow_up_words, b.follow_up_words),
    next_update: earliest(a.next_update, b.next_update),
    is_redirected: a.is_redirected or b.is_redirected,
    // Many programs move a message by copying it and deleting the original later.
    is_filed: a.is_filed or b.is_filed,
  }
}

pub fn distinct(take copies: List<Message>) -> List<Message> {
  claim every j in 0..result.size {
    every i in 0..j { not is_copy(result[i], result[j]) }
  }

  claim every stored in old copies {
    any message in result { covers(message, stored) }
  }

  claim every message in result { is_made_of(message, old copies) }
  claim every message in result {
    follow_up_comes_from(message, old copies) and every stored in old copies {
      if is_copy(stored, message) { covers_follow_up(message, stored) }
    }
  }

  var messages = List<Message>(), positions = Map<(Text, Text), Size>()
  for done, message in take copies {
    invariant every key, at in positions {
      at < messages.size and key.0 == messages[at].id and key.1 == messages[at].address
    }

    invariant every at, kept in messages { positions.get((kept.id, kept.address)) == at }
    invariant every stored in (old copies)[..done] {
      any kept in messages { covers(kept, stored) }
    }

    invariant every kept in messages { comes_from(kept, old copies) }
    invariant every kept in messages { follow_up_comes_from(kept, old copies) }
    invariant every stored in (old copies)[..done] {
      any kept in messages { is_copy(stored, kept) and covers_follow_up(kept, stored) }
    }

    position = positions.get_or_insert((message.id, message.address), messages.size)
    if position == messages.size {
      messages.push(message)
    } else {
      messages[position] = merged(messages[position], message)
    }
  }

  messages
}

// Whether the copies in `b` say all that those in `a` do.
pub spec fn is_within(a: [Message], b: [Message]) -> Bool {
  every stored in a {
    any other in b { covers(other, stored) }
  }
}

proof fn covering_copies_covers_them_merged(
  message: Message,
  other: Message,
  a: [Message],
  b: [Message],
) {
  require is_within(a, b) and comes_from(message, a) and is_made_of(other, b)

  claim if is_copy(message, other) { covers(other, message) }
}

proof fn merging_keeps_within(a: List<Message>, b: List<Message>) {
  require is_within(a, b)

  claim is_within(distinct(a), distinct(b))

  // Each message has a counterpart, which covers all the copies that it was made of.
  prove every message in distinct(a) {
    any other in distinct(b) { is_copy(message, other) }
  }

  prove every message in distinct(a) {
    every other in distinct(b) {
      if is_copy(message, other) { covers(other, message) }
    }
  } by {
    covering_copies_covers_them_merged(message, other, a, b)
  }
}

// Whether two messages differ in nothing but their subject, name, or the order of their lists.
pub spec fn is_alike(a: Message, b: Message) -> Bool {
  is_copy(a, b)
    and a.author == b.author
    and a.is_filed == b.is_filed
    and a.at == b.at
    and (every id: Text { a.parents.has(id) == b.parents.has(id) })
    and (every address: Text { a.recipients.has(address) == b.recipients.has(address) })
    and (every word: Text { a.urgent_words.has(word) == b.urgent_words.has(word) })
}

// The order of the copies makes no difference, and nor does one that's later or has lost something.
pub proof fn same_copies_same_messages(a: List<Message>, b: List<Message>) {
  require is_within(a, b) and is_within(b, a)

  claim every message in distinct(a) {
    any other in distinct(b) { is_alike(message, other) }
  }

  // Each message is covered by its counterpart, and covers it in turn.
  merging_keeps_within(a, b)
  merging_keeps_within(b, a)
  prove every message in distinct(a) {
    any other in distinct(b) { covers(message, other) and covers(other, message) }
  }
}

// Whether the copies in `b` have all the follow-up words and promises that those in `a` do.
pub spec fn is_within_for_follow_ups(a: [Message], b: [Message]) -> Bool {
  is_within(a, b) and every stored in a {
    any other in b { is_copy(stored, other) and covers_follow_up(other, stored) }
  }
}

pub spec fn is_alike_for_follow_ups(a: Message, b: Message) -> Bool {
  is_alike(a, b)
    and a.next_update == b.next_update
    and every word: Text { a.follow_up_words.has(word) == b.follow_up_words.has(word) }
}

proof fn merging_keeps_follow_up_marks(a: List<Message>, b: List<Message>) {
  require is_within_for_follow_ups(a, b)

  claim every message in distinct(a) {
    every other in distinct(b) {
      if is_copy(message, other) { covers_follow_up(other, message) }
    }
  }
}

pub proof fn same_copies_same_follow_up_marks(a: List<Message>, b: List<Message>) {
  require is_within_for_follow_ups(a, b) and is_within_for_follow_ups(b, a)

  claim every message in distinct(a) {
    any other in distinct(b) { is_alike_for_follow_ups(message, other) }
  }

  same_copies_same_messages(a, b)
  merging_keeps_follow_up_marks(a, b)
  merging_keeps_follow_up_marks(b, a)
}
