import ./samples { filed, from_tenant, to_tenant }

fn joined_ids(copies: List<Message>) -> Text {
  join(copies).map(mail => mail.map(message => message.id).join(" ")).join(", ")
}

test "replies join their parents, even one that's missing" {
  copies: List<Message> = [
    from_tenant("c", "ann", 3, ["b"]),
    from_tenant("x", "bob", 1, ["deleted"]),
    from_tenant("a", "ann", 1),
    from_tenant("y", "bob", 2, ["deleted"]),
    to_tenant("b", "ann", 2, ["a"]),
    from_tenant("loop", "ann", 4, ["loop"]),
  ]
  expect joined_ids(copies) == "c a b, x y, loop"
}

test "copies make one message, which has the first arrival time and is filed if any of them is" {
  (first, second) = (from_tenant("a", "ann", 1), filed(from_tenant("a", "ann", 5)))
  expect join([first, second]) == [[filed(first)]]
  expect join([second, first]) == [[filed(first)]]
}

test "a copy that lacks the Bcc recipients doesn't lose them" {
  sent = to_tenant("a", "ann", 1)
  expect join([Message { ..sent, recipients: [] }, sent]) == [[sent]]
}

test "two senders who use one ID have sent two messages" {
  expect joined_ids([from_tenant("a", "ann", 1), from_tenant("a", "bob", 1)]) == "a a"
}

test "three copies of a message make the same one in any order" (
  a: Message,
  b: Message,
  c: Message,
) {
  copies = [a, b, c].map(message => Message { ..message, id: "a", address: "ann" })
  var shuffled = copy copies
  shuffled.swap(0, each(0, 1, 2))
  shuffled.swap(1, each(1, 2))
  expect join(shuffled) == join(copies)
}
