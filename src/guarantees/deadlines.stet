// What urgent and emergency words can and can't do to a deadline.
import ../board { Board, deadline, row_of }
import ../conversations
import ../listing { is_overdue }
import ../message { Message }
import ../office_hours { OfficeHours, Timetable }
import ../time_limits { Keyword, TimeLimit, Urgency }
import ../turns { first_unanswered, reports }

pub proof fn urgent_is_never_due_later(
  timetable: Timetable,
  urgent: Urgency,
  words: [Text],
  since: Moment,
) {
  claim if timetable.deadline(since, urgent.limit.allowance(words).time) returns due {
    if timetable.deadline(since, urgent.limit.usual) returns usual { due <= usual }
  }
}

// A tenant never loses by saying more, whichever kind of word it is and however long its hours are.
pub proof fn another_word_is_never_due_later(
  timetable: Timetable,
  urgent: Urgency,
  some_words: [Text],
  more_words: [Text],
  since: Moment,
) {
  require every word in some_words { more_words.has(word) }

  claim if deadline(since, some_words, timetable, urgent) returns due {
    if deadline(since, more_words, timetable, urgent) returns new_due { new_due <= due }
  }
}

// That's so whatever the office's hours are, and whatever other words the tenant has used.
pub proof fn an_emergency_is_late_once_its_hours_pass(
  copies: List<Message>,
  mail: List<Message>,
  first: Message,
  word: Keyword,
  hours: OfficeHours,
  urgent: Urgency,
  follow_up_limit: TimeLimit?,
  now: Moment,
) {
  require conversations.join(copies).has(mail)
  require first_unanswered(mail, first.address, now) == first
  require urgent.emergencies.has(word) and reports(mail, first.address, word.text, now)
  require first.at is some(since) and since <= now and since + word.allowed < now

  claim if Board.of(copies, hours, urgent, follow_up_limit, now) returns board {
    any row in board.requests { row.first == first and is_overdue(row.wait, board.now) }
  }

  if Board.of(copies, hours, urgent, follow_up_limit, now) returns board {
    // No other conversation has this message, so its row goes by this one's words.
    prove every other in conversations.join(copies) {
      if other.has(first) { other == mail }
    }

    prove any row in board.requests { row.first == first }
  }
}

pub proof fn emergency_words_leave_other_rows_alone(
  mail: [Message],
  first: Message,
  timetable: Timetable,
  urgent: Urgency,
  now: Moment,
) {
  require first_unanswered(mail, first.address, now) == first
  require every word in urgent.emergencies { not reports(mail, first.address, word.text, now) }

  claim if row_of(first, mail, timetable, urgent, now) returns row {
    if row_of(first, mail, timetable, urgent.without_emergencies(), now) returns before {
      row == before
    }
  }
}
