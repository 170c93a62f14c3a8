// Turns the stored copies of messages into conversations.
import graph
import ./message { Message }

fn union(a: [Text], b: [Text]) -> List<Text> {
  var both = a + b
  both.sort()
  both.dedup()
  both
}

fn first_arrival(a: Moment?, b: Moment?) -> Moment? {
  if a is some(one) and b is some(another) { min(one, another) } else { a else b }
}

// Copies can differ: one may be only a header, or have been through a mailing list, and only the
// sender's own lists the Bcc recipients. File names decide which is found first, so that mustn't
// matter.
fn merged(a: Message, b: Message) -> Message {
  claim result.is_filed == (a.is_filed or b.is_filed)
  claim if a.at is none or b.at is none {
    result.at == (a.at else b.at)
  } else {
    result.age_order() == min(a.age_order(), b.age_order())
  }

  Message {
    id: a.id,
    parents: union(a.parents, b.parents),
    author: if a.author.weight >= b.author.weight { a.author } else { b.author },
    address: a.address,
    name: max(a.name, b.name),
    recipients: union(a.recipients, b.recipients),
    subject: max(a.subject, b.subject),
    at: first_arrival(a.at, b.at),
    urgent_words: union(a.urgent_words, b.urgent_words),
    // Many programs move a message by copying it and deleting the original later.
    is_filed: a.is_filed or b.is_filed,
  }
}

// The sender is part of a message's identity, so that nobody's mail can hide another's by its ID.
fn distinct(take copies: List<Message>) -> List<Message> {
  var messages = List<Message>(), positions = Map<(Text, Text), Size>()
  for message in take copies {
    position = positions.get_or_insert((message.id, message.address), messages.size)
    if position == messages.size {
      messages.push(message)
    } else {
      messages[position] = merged(messages[position], message)
    }
  }

  messages
}

fn number_of(edit numbers: Map<Text, Size>, id: Str) -> Size {
  next = numbers.size
  numbers.get_or_insert(id, next)
}

// Groups the messages that reply headers connect, even by way of a message that isn't here.
pub fn join(take copies: List<Message>) -> List<List<Message>> {
  messages = distinct(copies)
  var numbers = Map<Text, Size>(), connected = graph.UnionFind.new()
  for message in messages {
    own = number_of(edit numbers, message.id)
    for parent in message.parents { _ = connected.union(own, number_of(edit numbers, parent)) }
  }

  var conversations = List<List<Message>>(), positions = Map<Size, Size>()
  for message in take messages {
    root = connected.find(numbers[message.id])
    position = positions.get_or_insert(root, conversations.size)
    if position == conversations.size { conversations.push([]) }
    conversations[position].push(message)
  }

  conversations
}
