// Copies of one message that differ, and the IDs that join messages.
import server/scenarios
import ./letters {
  Letter, ann, answer, automatic_mark, bulk_mark, dripping_tap, reminder, tap_on_tuesday, tap_row,
}
import ./office { listed, office_at, store, store_copies, tuesday_noon }

test "a copy that's only a header doesn't hide an urgent word" with scenarios {
  office_at(tuesday_noon, () => {
    store_copies(
      Letter { ..dripping_tap, text: "I smell gas" },
      Letter { ..dripping_tap, text: "" },
    )
    expect listed() == (0, [tap_row("Mon 04 Jan 10:30 LATE 9h00 gas")])
  })
}

test "a copy that has lost its date doesn't stop the clock" with scenarios {
  office_at(tuesday_noon, () => {
    store_copies(dripping_tap, Letter { ..dripping_tap, date: "4 Jan 2027 never" })
    expect listed() == (0, [tap_on_tuesday])
  })
}

test "a copy that has lost its reply headers isn't another request" with scenarios {
  office_at(tuesday_noon, () => {
    store("Inbox/cur/1", dripping_tap)
    store_copies(reminder, Letter { ..reminder, references: [] })
    expect listed() == (0, [tap_on_tuesday])
  })
}

test "a reminder joins its request, though the ID has no angle brackets" with scenarios {
  office_at(tuesday_noon, () => {
    store("Inbox/cur/1", Letter { ..dripping_tap, id: none, fields: ["Message-ID: tap@home"] })
    store("Inbox/cur/2", Letter { ..reminder, references: [], fields: ["In-Reply-To: tap@home"] })
    expect listed() == (0, [tap_on_tuesday])
  })
}

test "a copy with no ID isn't another request because it gained a blank line" with scenarios {
  office_at(tuesday_noon, () => {
    request = Letter { ..dripping_tap, id: none }
    store_copies(request, Letter { ..request, text: "{request.text}\n" })
    expect listed() == (0, [tap_on_tuesday])
  })
}

test "a mailing list's copy doesn't keep a conversation from reopening" with scenarios {
  office_at(tuesday_noon, () => {
    store("Finished/cur/1", dripping_tap)
    store_copies(
      Letter { ..reminder, text: "" },
      Letter { ..reminder, fields: [bulk_mark], text: "I smell gas" },
    )
    expect listed() == (0, ["Tue 05 Jan 09:30 LATE 3h00 gas {ann} Any news?"])
  })
}

test "a mailing list's copy of an answer doesn't bring the request back" with scenarios {
  office_at(tuesday_noon, () => {
    store("Inbox/cur/1", dripping_tap)
    store_copies(answer, Letter { ..answer, fields: [bulk_mark] })
    expect listed() == (0, [])
  })
}

test "an automatic reply doesn't end the wait, though one copy isn't marked" with scenarios {
  office_at(tuesday_noon, () => {
    mark = each(automatic_mark, "Return-Path: <>\n{bulk_mark}")
    store("Inbox/cur/1", dripping_tap)
    store_copies(answer, Letter { ..answer, fields: [mark] })
    expect listed() == (0, [tap_on_tuesday])
  })
}
