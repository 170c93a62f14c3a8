// Which of a message's text is searched for words and promises.
import server/scenarios
import ./letters { Letter, ann, answer, desk, dripping_tap, reminder, tap_row }
import ./office {
  emergencies_on, follow_up_hours, follow_up_rows, follow_ups_on, listed, no_follow_ups, office_at,
  store, thursday_evening, tuesday_noon,
}

test "a phrase matches across a full stop" with scenarios {
  office_at(thursday_evening, [follow_up_hours], () => {
    store("Inbox/cur/1", Letter { ..dripping_tap, text: "No. Heating is fine" })
    expect listed() == (0, [no_follow_ups, tap_row("Mon 04 Jan 12:00 LATE 27h00 no heat*")])
  })
}

test "an urgent word counts in a multipart whose boundary never appears" with scenarios {
  office_at(tuesday_noon, () => {
    multipart = `Content-Type: multipart/alternative; boundary="b"`
    store("Inbox/cur/1", Letter { ..dripping_tap, fields: [multipart], text: "I smell gas" })
    expect listed() == (0, [tap_row("Mon 04 Jan 10:30 LATE 9h00 gas")])
  })
}

// Returns these lines of a quoted header in each order, with and without stars round their names.
fn any_arrangement(take lines: List<Text>) -> Text {
  var header = ""
  star = each("", "*")
  while not lines.is_empty() {
    line = lines.remove(each(0..lines.size))
    (name, some(value)) = line.cut(' ') else panic("it has a value")
    header.add("{star}{name}{star} {value}\n")
  }

  header
}

test "a quoted promise isn't the office's, in whatever order its header is" with scenarios {
  office_at(thursday_evening, emergencies_on + follow_ups_on, () => {
    header = any_arrangement([
      "From: {desk}",
      "To: {ann}",
      "Sent: Monday, January 4, 2027 11:00 AM",
      "Subject: Re: Tap",
    ])
    quote = "\n----- Original Message -----\n{header}\nNext update:"
    store("Inbox/cur/tap", Letter { ..dripping_tap, text: "It leaks" })
    store("Sent/cur/answer", Letter { ..answer, text: "{answer.text}\n{quote} 2027-03-30" })
    expect follow_up_rows() == [tap_row("Tue 05 Jan 11:00 LATE 26h00 27h00 leak*")]

    text = "Next update: 2027-01-20\n{quote} 2027-01-05"
    store("Sent/cur/answer", Letter { ..answer, date: "7 Jan 2027 11:00", text })
    expect follow_up_rows() == [tap_row("Wed 20 Jan 17:00 5h00 27h00 promised")]
  })
}

// Returns the row of Ann's only message, which has our advice on gas below this header.
fn row_with_advice_below(header: Str, references: List<Text> = ["tap"]) -> Text {
  text = "Any news?\n\n{header}\nIf you smell gas, phone us."
  store("Inbox/cur/1", Letter { ..reminder, date: "7 Jan 2027 11:00", references, text })
  listed().1[1..].join("\n")
}

test "our advice on gas is no emergency below a reply's whole quoted header" with scenarios {
  office_at(thursday_evening, emergencies_on + follow_ups_on, () => {
    partial = "Subject: Re: Tap\nDate: Tuesday\nFrom: {desk}\n"
    whole = "{partial}To: {ann}\n"
    expect row_with_advice_below(whole) == "Sat 09 Jan 12:00 5h00 {ann} Any news?"

    emergency = "Thu 07 Jan 11:30 LATE 5h00 gas {ann} Any news?"
    expect row_with_advice_below(partial) == emergency
    expect row_with_advice_below("On Tuesday, Pat wrote:") == emergency
    expect row_with_advice_below("From: {desk} Sent: Tuesday To: {ann}") == emergency
    expect row_with_advice_below(whole, references: []) == emergency
  })
}
