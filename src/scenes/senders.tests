// Whose mail it is, when it comes from a form, a portal, a mailing list or an autoresponder.
import server/scenarios
import ./letters {
  Letter, ann, answer, bob, bulk_mark, desk, dripping_tap, gas_on_thursday, reminder,
  reminder_on_tuesday, smell_of_gas, tap_on_tuesday,
}
import ./office {
  counts, emergencies_on, follow_ups_on, listed, move_mail, no_follow_ups, office_at, one_finished,
  store, store_copies, thursday_evening, tuesday_noon,
}

const form = "form@oakhouse.example"

test "a tenant's follow-up through a portal reopens a finished conversation" with scenarios {
  office_at(tuesday_noon, () => {
    from = each("form@portal.example", form)
    fields: List<Text> = ["Auto-Submitted: auto-generated", "Reply-To: {ann}"]
    store("Finished/cur/1", Letter { ..dripping_tap, from, fields })
    store("Inbox/cur/2", Letter { ..reminder, from, fields })
    expect listed() == (0, [reminder_on_tuesday])
  })
}

test "a portal's follow-up counts with no Reply-To, unless it has another mark" with scenarios {
  office_at(tuesday_noon, () => {
    mark = each("Auto-Submitted: auto-generated", bulk_mark)
    reply = Letter { ..reminder, fields: [mark], text: "Now it leaks" }
    store("Finished/cur/1", dripping_tap)
    store("Inbox/cur/2", reply)
    expect listed() == (0, ["Tue 05 Jan 14:00 3h00 leak* {ann} Any news?"])

    store("Inbox/cur/2", Letter { ..reply, fields: ["Return-Path: <>", mark] })
    expect counts() == one_finished
    store("Inbox/cur/2", Letter { ..reply, subject: "Automatic reply: Any news?" })
    expect counts() == one_finished
  })
}

test "a form that has the office in Cc doesn't answer the tenant who filled it in" with scenarios {
  office_at(tuesday_noon, () => {
    fields: List<Text> = ["Cc: {desk}", "Reply-To: {ann}"]
    store("Inbox/cur/1", dripping_tap)
    store("Inbox/cur/2", Letter { ..reminder, from: form, to: ann, fields })
    expect listed() == (0, [tap_on_tuesday])
  })
}

test "a form's request with a mistyped address is listed until it's filed" with scenarios {
  office_at(thursday_evening, emergencies_on + follow_ups_on, () => {
    (typed, tenant) =
      each(("Ann.Home.example", "ann.home.example"), ("07700 900123", "07700 900123"))
    store("Inbox/cur/1", Letter { ..smell_of_gas, from: form, fields: ["Reply-To: {typed}"] })
    expect listed() == (0, [no_follow_ups, gas_on_thursday(tenant)])

    store("Sent/cur/2", smell_of_gas.reply("7 Jan 2027 11:00"))  // to her real address
    expect listed() == (0, [no_follow_ups, gas_on_thursday(tenant)])
    move_mail("Inbox/cur/1", "Finished/cur/1")
    expect counts() == one_finished
  })
}

test "a blank Reply-To is none, and a tenant who mistypes her own is known by From" with scenarios {
  office_at(thursday_evening, emergencies_on + follow_ups_on, () => {
    store("Inbox/cur/1", Letter { ..smell_of_gas, from: form, fields: ["Reply-To: "] })
    expect listed() == (0, [no_follow_ups])
    store("Inbox/cur/1", Letter { ..smell_of_gas, fields: ["Reply-To: ann.home.example"] })
    expect listed() == (0, [no_follow_ups, gas_on_thursday()])
  })
}

// Returns the letter as a mailing list passes it on, with the field that this list adds.
fn through_a_list(letter: Letter, field: Str) -> Letter {
  list = "oak@lists.example"
  Letter { ..letter, to: list, fields: ["List-Post: <mailto:{list}>", field] }
}

const reply_to_list = "Reply-To: oak@lists.example"

test "a mailing list's Reply-To doesn't make another request" with scenarios {
  office_at(tuesday_noon, () => {
    store_copies(dripping_tap, through_a_list(dripping_tap, reply_to_list))
    expect listed() == (0, [tap_on_tuesday])
  })
}

test "a mailing list's Reply-To doesn't make two tenants one" with scenarios {
  office_at(tuesday_noon, () => {
    store("Inbox/cur/1", through_a_list(dripping_tap, reply_to_list))
    store("Finished/cur/2", through_a_list(Letter { ..reminder, from: bob }, reply_to_list))
    expect listed() == (0, [tap_on_tuesday])
  })
}

test "a follow-up that only came through a mailing list reopens a conversation" with scenarios {
  office_at(tuesday_noon, () => {
    store("Finished/cur/1", dripping_tap)
    store("Inbox/cur/2", through_a_list(reminder, bulk_mark))
    expect listed() == (0, [reminder_on_tuesday])
  })
}

test "the office's \"Auto:\" reply doesn't end the wait, and a bounce isn't a request"
    with scenarios {
  office_at(tuesday_noon, () => {
    store("Inbox/cur/1", dripping_tap)
    store("Sent/cur/2", Letter { ..answer, subject: "Auto: Dripping tap" })
    store("Inbox/cur/3", Letter {
      id: "bounce",
      from: "MAILER-DAEMON@mx.example",
      subject: "Failure",
      date: "4 Jan 2027 12:00",
      fields: ["Return-Path: <>"],
    })

    expect listed() == (0, [tap_on_tuesday])
  })
}

test "a request isn't lost because its subject begins with Out of office" with scenarios {
  office_at(tuesday_noon, () => {
    store("Inbox/cur/1", Letter { ..dripping_tap, subject: "Out of office: gas smell" })
    expect listed() == (0, ["Mon 04 Jan 10:30 LATE 9h00 gas {ann} Out of office: gas smell"])
  })
}
