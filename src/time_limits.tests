fn sample() -> Urgency {
  words: List<Keyword> = [
    Keyword.new("leak*", 4h),
    Keyword.new("gas", 1h),
    Keyword.new("no heat", 2h),
    Keyword.new("dégât", 20h),
  ]
  Urgency { limit: TimeLimit { usual: 16h, words } }
}

test "words match whole, whatever their case, accents and spacing" {
  expect sample().words_in("GAS! It's Leaking") == ["leak*", "gas"]
  expect sample().words_in("Degat, and no\r\n  heat") == ["no heat", "dégât"]
  expect sample().words_in("A bleak gasket from Vegas, and no heater").is_empty()
}

test "the shortest time wins, even if that's the usual one" {
  expect sample().limit.allowance(["leak*", "gas"]) == Allowance { time: 1h, word: "gas" }
  expect sample().limit.allowance(["dégât"]) == Allowance { time: 16h }
}

test "a word that would match everything is refused" {
  expect Keyword.new(each("", "*", "!!"), 1h) fails NotAWord {}
}

test "an emergency word is found as an urgent word is, and leaves the office's time alone" {
  var urgency = sample()
  urgency.emergencies = [Keyword.new("flood*", 2h), Keyword.new("gas", 30m)]
  expect urgency.words_in("The gasket FLOODED it") == ["flood*"]
  expect urgency.limit.allowance(["flood*"]) == Allowance { time: 16h }
  expect urgency.emergency(urgency.words_in("It leaks")) is none

  found = urgency.words_in("A flood, and gas")
  expect urgency.emergency(found)?.allowed == 30m and urgency.limit.allowance(found).time == 1h
}
