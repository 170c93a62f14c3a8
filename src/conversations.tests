import ./samples { filed, from_tenant, to_tenant }

fn joined_ids(copies: List<Message>) -> Text {
  join(copies).map(mail => mail.map(message => message.id).join(" ")).join(", ")
}

test "replies join their parents, even one that's missing" {
  copies: List<Message> = [
    from_tenant("c", "ann", 3, ["b"]),
    from_tenant("x", "bob", 1, ["deleted"]),
    from_tenant("a", "ann", 1),
    from_tenant("y", "bob", 2, ["deleted"]),
    to_tenant("b", "ann", 2, ["a"]),
    from_tenant("loop", "ann", 4, ["loop"]),
  ]
  expect joined_ids(copies) == "c a b, x y, loop"
}

test "copies make one message, which has the first arrival time and is filed if any of them is" {
  (first, second) = (from_tenant("a", "ann", 1), filed(from_tenant("a", "ann", 5)))
  expect join([first, second]) == [[filed(first)]]
  expect join([second, first]) == [[filed(first)]]
}

test "a copy that lacks the Bcc recipients doesn't lose them" {
  sent = to_tenant("a", "ann", 1)
  expect join([Message { ..sent, recipients: [] }, sent]) == [[sent]]
}

test "two senders who use one ID have sent two messages" {
  expect joined_ids([from_tenant("a", "ann", 1), from_tenant("a", "bob", 1)]) == "a a"
}

test "three copies of a message make the same one in any order" (
  a: Message,
  b: Message,
  c: Message,
) {
  copies = [a, b, c].map(message => Message { ..message, id: "a", address: "ann" })
  var shuffled = copy copies
  shuffled.swap(0, each(0, 1, 2))
  shuffled.swap(1, each(1, 2))
  expect join(shuffled) == join(copies)
}

type Id = Int where 0 <= it <= 9
type Parents = List<Id> where it.size <= 2

// The model spreads out from each ID until it reaches no more.
test "two messages are joined exactly when a chain of reply headers connects them" (
  headers: List<(Id, Parents)>,
) {
  copies =
    headers.map(((id, parents)) => from_tenant("{id}", "ann", 1, parents.map(each => "{each}")))
  for mail in join(copies) {
    var reached = Set.of([mail[0].id]), size_before = 0
    while reached.size > size_before {
      size_before = reached.size
      for message in copies {
        named = message.parents + [message.id]
        if named.any(id => reached.has(id)) { reached.extend(named) }
      }
    }

    ids = Set.of(mail.map(message => message.id))
    expect copies.all(message => ids.has(message.id) == reached.has(message.id))
  }
}
