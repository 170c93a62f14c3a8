// The mail that the scenes store. To vary a letter, write `Letter { ..dripping_tap, text: "Gas" }`.

pub const ann = "ann@home.example"
pub const bob = "bob@home.example"
pub const desk = "desk@oakhouse.example"

pub data Letter {
  id: Text?,
  from: Text = ann,
  to: Text = desk,
  subject: Text,
  date: Text?,                  // in UTC, such as "4 Jan 2027 10:00", which is a Monday
  references: List<Text> = [],  // the IDs of the letters that it replies to
  fields: List<Text> = [],      // any other lines of its header
  text: Text = "Hello",
}

// Returns the letter as it's kept in a file. With no text, that's only a header.
pub fn Letter.contents(self) -> Text {
  var header: List<Text> = ["From: {@from}", "To: {@to}", "Subject: {@subject}"]
  if @id is some(id) { header.push("Message-ID: <{id}>") }
  if not @references.is_empty() { header.push("References: <{@references.join("> <")}>") }
  header.extend(@fields)
  if @date is some(date) { header.push("Date: {date} +0000") }

  body: Text = if @text.is_empty() { "" } else { "{@text}\n" }
  "{header.join("\n")}\n\n{body}"
}

pub const dripping_tap = Letter { id: "tap", subject: "Dripping tap", date: "4 Jan 2027 10:00" }

// Returns its row, in either table, given the cells before the tenant's.
pub fn tap_row(cells: Str) -> Text { "{cells} {ann} Dripping tap" }

pub const tap_on_tuesday = tap_row("Wed 06 Jan 10:00 9h00")
pub const tap_on_thursday = tap_row("Wed 06 Jan 10:00 LATE 27h00")

pub const reminder = Letter {
  id: "reminder",
  subject: "Any news?",
  date: "5 Jan 2027 09:00",
  references: ["tap"],
}

// Its row, once the request before it has been answered or filed.
pub const reminder_on_tuesday = "Wed 06 Jan 17:00 3h00 {ann} Any news?"

// Returns the office's reply to this request.
pub fn Letter.reply(self, date: Text?) -> Letter {
  id = @id else panic("only a letter with an ID can be answered")
  Letter { id: "re-{id}", from: desk, to: @from, subject: "Re: {@subject}", date, references: [id] }
}

pub const answer = Letter {
  ..dripping_tap.reply("4 Jan 2027 11:00"),
  id: "answer",
  text: "We'll look into it",
}

// Its row among the follow-ups on Thursday evening.
pub const silent_since_monday = tap_row("Thu 07 Jan 11:00 LATE 26h00 27h00")

pub const second_answer = Letter {
  ..answer,
  id: "second",
  date: "6 Jan 2027 09:00",
  references: ["tap", "answer"],
}

pub const automatic_mark = "Auto-Submitted: auto-replied"
pub const bulk_mark = "Precedence: bulk"

pub const automatic_reply = Letter {
  ..dripping_tap.reply("4 Jan 2027 10:01"),
  id: "away",
  fields: [automatic_mark],
}

pub const smell_of_gas = Letter { id: "gas", subject: "Smell of gas", date: "7 Jan 2027 10:00" }

pub fn gas_on_thursday(tenant: Str = ann) -> Text {
  "Thu 07 Jan 10:30 LATE 6h00 gas {tenant} Smell of gas"
}
