import ./office_hours { Wait }
import ./samples { from_tenant, hour }

test "shows each kind of row" {
  late = Wait { since: hour(-100), waited: 185m, due: hour(-99) }
  just_in_time = Wait { since: hour(9), waited: 3h, due: hour(12) }
  board = Board {
    now: hour(12),
    requests: [
      Request { first: from_tenant("", "ann", 9000), wait: none, deadline_word: none },
      Request { first: from_tenant("Cooker", "bob", -100), wait: late, deadline_word: "gas" },
      Request {
        first: from_tenant("\u{1b}[2J\nTap", "cy", 9),
        wait: just_in_time,
        deadline_word: none,
      },
    ],
    answered: [Message { ..from_tenant("Door", "di", 1), name: "Di" }],
    finished_count: 7,
  }

  expect render(board, Zone.new_utc(), shows_answered: true, warnings: ["a\nb"]) == """
    Mon 04 Jan 2027 12:00 UTC: 3 waiting (1 late), 1 answered, 7 finished
    warning: a\u{fffd}b

    DUE                          WAITED  URGENT  TENANT  SUBJECT
    no valid date                     ?          ann     (no subject)
    Wed 30 Dec 2026 21:00  LATE    3h05  gas     bob     Cooker
    Mon 04 Jan 12:00               3h00          cy      \u{fffd}[2J\u{fffd}Tap

    TENANT'S TURN  SUBJECT
    Di <di>        Door

    """
}
