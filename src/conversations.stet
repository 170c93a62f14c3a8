// Turns the stored copies of messages into conversations.
import graph
import ./message { Message }

// Mail that's delivered twice has two arrival times, and the first one counts. Many programs move a
// message by copying it and deleting the original later, so one filed copy is enough.
fn absorb(edit kept: Message, duplicate: Message) {
  claim kept.age_order() == min((old kept).age_order(), duplicate.age_order())
  claim kept.is_filed == (old kept.is_filed or duplicate.is_filed)

  if duplicate.age_order() < kept.age_order() { kept.at = duplicate.at }
  if duplicate.is_filed { kept.is_filed = true }

  // Only the sender's own copy lists the Bcc recipients.
  for recipient in duplicate.recipients { kept.recipients.push_unique(recipient) }
}

// The sender is part of a message's identity, so that nobody's mail can hide another's by its ID.
fn distinct(take copies: List<Message>) -> List<Message> {
  var messages = List<Message>(), positions = Map<(Text, Text), Size>()
  for message in take copies {
    position = positions.get_or_insert((message.id, message.address), messages.size)
    if position == messages.size {
      messages.push(message)
    } else {
      absorb(edit messages[position], message)
    }
  }

  messages
}

fn number_of(edit numbers: Map<Text, Size>, id: Str) -> Size {
  next = numbers.size
  numbers.get_or_insert(id, next)
}

// Groups the messages that reply headers connect, even by way of a message that isn't here.
pub fn join(take copies: List<Message>) -> List<List<Message>> {
  messages = distinct(copies)
  var numbers = Map<Text, Size>(), connected = graph.UnionFind.new()
  for message in messages {
    own = number_of(edit numbers, message.id)
    for parent in message.parents { _ = connected.union(own, number_of(edit numbers, parent)) }
  }

  var conversations = List<List<Message>>(), positions = Map<Size, Size>()
  for message in take messages {
    root = connected.find(numbers[message.id])
    position = positions.get_or_insert(root, conversations.size)
    if position == conversations.size { conversations.push([]) }
    conversations[position].push(message)
  }

  conversations
}
