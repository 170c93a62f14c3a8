fn sample() -> Urgency {
  var urgency = Urgency.new(16h)
  urgency.add("leak*", 4h)
  urgency.add("gas", 1h)
  urgency.add("no heat", 2h)
  urgency.add("dégât", 20h)
  urgency
}

test "words match whole, whatever their case, accents and spacing" {
  expect sample().words_in("GAS! It's Leaking") == ["leak*", "gas"]
  expect sample().words_in("Degat, and no\r\n  heat") == ["no heat", "dégât"]
  expect sample().words_in("A bleak gasket from Vegas, and no heater").is_empty()
}

test "the shortest time wins, even if that's the usual one" {
  expect sample().allowance(["leak*", "gas"]) == Allowance { time: 1h, word: "gas" }
  expect sample().allowance(["dégât"]) == Allowance { time: 16h }
}

test "a word that would match everything is refused" {
  var urgency = sample()
  expect urgency.add(each("", "*", "!!"), 1h) fails NotAWord {}
}

test "an emergency word is found as an urgent word is, and leaves the office's time alone" {
  var urgency = sample()
  urgency.add_emergency("flood*", 2h)
  urgency.add_emergency("gas", 30m)
  expect urgency.words_in("The gasket FLOODED it") == ["flood*"]
  expect urgency.allowance(["flood*"]) == Allowance { time: 16h }
  expect urgency.emergency(urgency.words_in("It leaks")) is none

  found = urgency.words_in("A flood, and gas")
  expect urgency.emergency(found)?.allowed == 30m and urgency.allowance(found).time == 1h
}
