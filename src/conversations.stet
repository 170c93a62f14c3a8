// Turns the stored copies of messages into conversations.
import graph
import ./merging
import ./message { Message }

fn number_of(edit numbers: Map<Text, Size>, id: Str) -> Size {
  next = numbers.size
  numbers.get_or_insert(id, next)
}

// Groups the messages that reply headers connect, even by way of a message that isn't here.
pub fn join(take copies: List<Message>) -> List<List<Message>> {
  messages = merging.distinct(copies)
  var numbers = Map<Text, Size>(), connected = graph.UnionFind.new()
  for message in messages {
    own = number_of(edit numbers, message.id)
    for parent in message.parents { _ = connected.union(own, number_of(edit numbers, parent)) }
  }

  var conversations = List<List<Message>>(), positions = Map<Size, Size>()
  for message in take messages {
    root = connected.find(numbers[message.id])
    position = positions.get_or_insert(root, conversations.size)
    if position == conversations.size { conversations.push([]) }
    conversations[position].push(message)
  }

  conversations
}
