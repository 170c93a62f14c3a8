fn sample() -> Urgency {
  var urgency = Urgency.new(16h)
  urgency.add("leak*", 4h)
  urgency.add("gas", 1h)
  urgency.add("no heat", 2h)
  urgency.add("dégât", 20h)
  urgency
}

test "words match whole, whatever their case, accents and spacing" {
  expect sample().words_in("GAS! It's Leaking") == ["leak*", "gas"]
  expect sample().words_in("Degat, and no\r\n  heat") == ["no heat", "dégât"]
  expect sample().words_in("A bleak gasket from Vegas, and no heater").is_empty()
}

test "the shortest time wins, even if that's the usual one" {
  expect sample().allowance(["leak*", "gas"]) == Allowance { time: 1h, word: "gas" }
  expect sample().allowance(["dégât"]) == Allowance { time: 16h }
}

test "a word that would match everything is refused" {
  var urgency = sample()
  expect urgency.add(each("", "*", "!!"), 1h) fails NotAWord {}
}
