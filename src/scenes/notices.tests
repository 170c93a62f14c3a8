// The office's mail to several tenants at once.
import server/scenarios
import ./letters { Letter, ann, bob, desk }
import ./office { counts, listed, office_at, store, store_copies, tuesday_noon }

const water_notice = Letter {
  id: "water",
  from: desk,
  to: desk,
  subject: "The water will be off",
  date: "4 Jan 2027 09:00",
  fields: ["Bcc: {ann}, {bob}"],
}

const second_notice = Letter {
  ..water_notice,
  id: "back-on",
  date: "4 Jan 2027 12:00",
  references: ["water"],
}

fn store_replies_to_a_notice() {
  leak = Letter { id: "leak", subject: "A leak", date: "4 Jan 2027 10:00", references: ["water"] }
  how_long = Letter {
    ..leak,
    id: "how-long",
    from: bob,
    subject: "How long?",
    date: "4 Jan 2027 11:00",
  }

  store("Sent/cur/1", water_notice)
  store("Inbox/cur/2", leak)
  store("Inbox/cur/3", how_long)
}

const leak_row = "Mon 04 Jan 15:00 LATE 9h00 leak* {ann} A leak"
const how_long_row = "Wed 06 Jan 11:00 8h00 {bob} How long?"

test "a notice to the building answers only the tenant whose reply it names" with scenarios {
  office_at(tuesday_noon, () => {
    store_replies_to_a_notice()
    store("Sent/cur/4", second_notice)
    expect listed() == (0, [leak_row, how_long_row])

    store("Sent/cur/4", Letter { ..second_notice, references: ["water", "how-long"] })
    expect listed() == (0, [leak_row]) and counts() == "1 waiting (1 late), 1 answered, 0 finished"
  })
}

test "mail to one tenant, a contractor and a colleague isn't a notice" with scenarios {
  office_at(tuesday_noon, () => {
    store_replies_to_a_notice()
    copied = "Cc: {ann}, joe@pipes.example, boss@oakhouse.example"
    store("Sent/cur/4", Letter { ..second_notice, to: ann, fields: [copied] })
    expect listed() == (0, [how_long_row])
    expect counts() == "1 waiting (0 late), 1 answered, 0 finished"
  })
}

test "a notice is known by the recipients of all its copies" with scenarios {
  office_at(tuesday_noon, () => {
    store_replies_to_a_notice()
    to_ann = Letter { ..second_notice, to: ann, fields: [] }
    store_copies(to_ann, Letter { ..to_ann, to: bob })
    expect listed() == (0, [leak_row, how_long_row])
  })
}
