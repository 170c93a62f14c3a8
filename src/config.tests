// Parses a small config, with one setting added or replaced.
fn parse_with(name: Str, value: Str) -> Config {
  var settings = Map<Text, Text>()
  settings["office"] = `["@Oak.example"]`
  settings["office_hours"] = `{"mon-fri": ["09:00-17:00"]}`
  settings["deadline_hours"] = "16"
  settings[name] = value
  members = settings.map((key, text) => "\"{key}\": {text}").join(",")
  parse("\{{members}}", wanted => if wanted is none { Zone.new_utc() } else { none })
}

fn refusal(name: Str, value: Str) -> Text {
  _ = parse_with(name, value) catch e { return e.reason }
  "accepted"
}

test "settings are put in the form that the rules use" {
  config = parse_with("inbox", `[".", "./Flats/4/"]`)
  expect config.layout.roles.keys() == ["", "Flats/4", "Sent", "Finished"]
  expect config.people.office == ["@oak.example"]
  expect parse_with("deadline_hours", "1.5").urgency.limit.usual == 90m
}

test "a range of days may run over the weekend" {
  hours = parse_with("office_hours", `{"sun-thu": ["08:00-12:00"], "tue": ["14:00-16:00"]}`).hours
  expect hours.week.map(shifts => shifts.size) == [1, 2, 1, 1, 0, 0, 1]
}

test "each mistake is named" {
  expect refusal("deadline", "1").contains("deadline")
  expect refusal("deadline_hours", each("0", "-1", "1e9"))
    .contains("must be from 0.01 to 1000 hours")
  expect refusal("office", "[]").contains("at least one address")
  expect refusal("office", `["oak.example"]`).contains("must be an address")
  expect refusal("holidays", `["2027-02-30"]`).contains("holidays[0]")
  expect refusal("time_zone", `"Mars"`) == "unknown time zone Mars"
  expect refusal("inbox", "[]") == "inbox needs at least one folder"
  expect refusal("inbox", `["Sent/"]`) == "the folder Sent is listed twice"
  expect refusal("inbox", each(`["../x"]`, `["/x"]`)).contains("inside the mail folder")
  expect refusal("office_hours", `{"mon": []}`) == "the office is never open"
  expect refusal("office_hours", `{"monday": []}`).ends_with("not monday")
  expect refusal("office_hours", `{"mon": ["9-5"]}`).ends_with("not 9-5")
  expect refusal("urgent_words", `{"gas": 17}`).contains("more than deadline_hours")
  expect refusal("urgent_words", `{"*": 1}`).contains("needs a letter")
}

fn with_words(words: Str) -> Text { "21, \"follow_up_words\": {words}" }

test "follow-ups are off without their hours, which may be more than the deadline's" {
  expect parse_with("deadline_hours", "16").follow_up_limit is none
  expect parse_with("follow_up_hours", "1000").follow_up_limit?.usual == 1000h

  config = parse_with("follow_up_hours", with_words(`{"leak*": 7, "mould": 21}`))
  follow_up_limit = config.follow_up_limit else panic("they're on")
  expect follow_up_limit.allowance(follow_up_limit.words_in("Mould, and it leaks")).time == 7h
  expect config.urgency.words_in("It leaks").is_empty()
}

test "each mistake in the follow-up settings is named" {
  expect refusal("follow_up_words", each(`{"mould": 14}`, `{}`))
    == "follow_up_words needs follow_up_hours"
  expect refusal("follow_up_hours", each("0", "0.009", "1000.5", with_words(`{"mould": 0}`)))
    .contains("must be from 0.01 to 1000 hours")
  expect refusal("follow_up_hours", with_words(`{"mould": 22}`))
    == "the follow-up word mould has more than follow_up_hours"
  expect refusal("follow_up_hours", with_words(`{"*": 1}`))
    == "a follow-up word needs a letter or a digit"
}

test "the shortest emergency word counts, and then the first in the config" {
  urgent = parse_with("emergency_words", `{"lift": 1000, "smoke": 0.01, "fire": 0.01}`).urgency
  expect urgent.emergency(["lift"])?.allowed == 1000h
  expect urgent.emergency(["lift", "fire"])?.allowed == 36s
  expect urgent.emergency(["fire", "lift", "smoke"])?.text == "smoke"
}

test "each mistake in the emergency words is named" {
  expect refusal("emergency_words", each(`{"gas": 0.009}`, `{"gas": -1}`, `{"gas": 1000.5}`))
    .contains("must be from 0.01 to 1000 hours")
  expect refusal("emergency_words", each(`{"*": 1}`, `{"": 1}`))
    == "an emergency word needs a letter or a digit"
  expect refusal("emergency_words", each(`["gas"]`, `{"gas": "1"}`)).contains("emergency_words")
}
