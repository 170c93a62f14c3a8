// Turns the stored copies of messages into conversations.
import graph
import ./merging { covers, is_copy, is_made_of }
import ./message { Message }

fn number_of(edit numbers: Map<Text, Size>, id: Str) -> Size {
  next = numbers.size
  numbers.get_or_insert(id, next)
}

// Groups the messages that reply headers connect, even by way of a message that isn't here.
pub fn join(take copies: List<Message>) -> List<List<Message>> {
  spec all = merging.distinct(old copies)
  claim every message in all {
    any mail in result { mail.has(message) }
  }

  claim every mail in result {
    every message in mail { all.has(message) }
  }

  claim are_apart(result)
  claim every stored in old copies {
    any mail in result {
      any message in mail { covers(message, stored, :all) }
    }
  }

  claim every mail in result {
    every message in mail { is_made_of(message, old copies) }
  }

  messages = merging.distinct(copies)
  var numbers = Map<Text, Size>(), connected = graph.UnionFind.new()
  for message in messages {
    own = number_of(edit numbers, message.id)
    for parent in message.parents { _ = connected.union(own, number_of(edit numbers, parent)) }
  }

  roots = messages.map(message => connected.find(numbers[message.id]))
  grouped(messages, roots)
}

// Whether no two conversations have a message in common, or copies of one.
pub spec fn are_apart(conversations: [List<Message>]) -> Bool {
  every j in 0..conversations.size {
    every i in 0..j {
      every a in conversations[i] {
        every b in conversations[j] { not is_copy(a, b) }
      }
    }
  }
}

// Puts together the messages that have the same root.
fn grouped(take messages: List<Message>, roots: [Size]) -> List<List<Message>> {
  require roots.size == messages.size
  proved require every j in 0..messages.size {
    every i in 0..j { not is_copy(messages[i], messages[j]) }
  }

  claim every message in old messages {
    any mail in result { mail.has(message) }
  }

  claim every mail in result {
    every message in mail { (old messages).has(message) }
  }

  claim are_apart(result)

  var conversations = List<List<Message>>(), positions = Map<Size, Size>()
  for done, message in take messages {
    invariant every mail in conversations {
      every earlier in mail { (old messages)[..done].has(earlier) }
    }

    invariant are_apart(conversations)

    position = positions.get_or_insert(roots[done], conversations.size)
    if position == conversations.size { conversations.push([]) }
    conversations[position].push(message)
  }

  conversations
}
