import ./message { Author }
import ./samples { filed, from_tenant, hour, to_tenant }

fn turn_of(tenant: Str, mail: [Message]) -> Text {
  match whose_turn(mail, tenant, hour(100)) {
    :office(first) => "waiting since {first.id}"
    :tenant => "answered"
    :finished => "finished"
  }
}

fn request() -> Message { from_tenant("request", "ann", 9) }
fn reminder() -> Message { from_tenant("reminder", "ann", 11, ["request"]) }
fn answer(at: Int) -> Message { to_tenant("answer", "ann", at, ["request"]) }

test "a reminder doesn't restart the wait, in whichever order it's found" {
  expect turn_of("ann", [request(), reminder()]) == "waiting since request"
  expect turn_of("ann", [reminder(), request()]) == "waiting since request"
}

test "an answer covers what came before it, and nothing else" {
  expect turn_of("ann", [request(), reminder(), answer(12)]) == "answered"
  expect turn_of("ann", [request(), reminder(), answer(each(10, 11))]) == "waiting since reminder"
}

test "an automatic reply, or a note to the plumber, doesn't end the wait" {
  automatic = Message {
    ..answer(10),
    author: each(Author.other, :bulk),
    is_filed: each(false, true),
  }

  forward = to_tenant("forward", "plumber", 10, ["request"])
  expect turn_of("ann", [request(), automatic, forward]) == "waiting since request"
}

test "each tenant who replies to a notice has their own turn" {
  mail = [request(), from_tenant("b", "bob", 8), answer(10), filed(from_tenant("c", "cy", 12))]
  expect turn_of("ann", mail) == "answered"
  expect turn_of("bob", mail) == "waiting since b"
  expect turn_of("cy", mail) == "finished"
}

fn notice(parents: List<Text>) -> Message {
  Message { ..to_tenant("notice", "ann", 12, parents), recipients: ["ann", "ann", "bob"] }
}

test "a notice answers only those of its recipients' messages that it names" {
  expect turn_of("ann", [request(), reminder(), notice([])]) == "waiting since request"
  expect turn_of("ann", [request(), reminder(), notice(["reminder"])]) == "waiting since request"
  expect turn_of("ann", [request(), reminder(), notice(["request"])]) == "waiting since reminder"
  expect turn_of("ann", [request(), reminder(), notice(["request", "reminder"])]) == "answered"
  expect turn_of("cy", [from_tenant("c", "cy", 9), notice(["c"])]) == "waiting since c"
}

test "filing finishes a conversation, and a new message reopens it" {
  expect turn_of("ann", [filed(request())]) == "finished"
  expect turn_of("ann", [request(), filed(reminder())]) == "finished"
  expect turn_of("ann", [filed(request()), reminder()]) == "waiting since reminder"
}

test "reply headers outrank a wrong clock" {
  expect turn_of("ann", [request(), answer(8)]) == "answered"
  again = from_tenant("again", "ann", 11, ["answer"])
  expect turn_of("ann", [request(), answer(50), again]) == "waiting since again"
}

test "mail that's dated in the future doesn't hide a new message" {
  expect turn_of("ann", [request(), answer(9000), reminder()]) == "waiting since reminder"
  expect turn_of("ann", [filed(from_tenant("x", "ann", 9000)), reminder()])
    == "waiting since reminder"
}

test "a message with no date waits until a reply names it" {
  undated = Message { ..request(), at: none }
  expect turn_of("ann", [reminder(), undated, to_tenant("x", "ann", 10)]) == "waiting since request"
  expect turn_of("ann", [undated, answer(10)]) == "answered"
}
