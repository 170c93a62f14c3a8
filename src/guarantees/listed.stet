// Who is always on the list, and who never is.
import ../board { Board }
import ../conversations
import ../follow_ups { FollowUp, Terms }
import ../merging { covers, is_copy }
import ../message { Message }
import ../office_hours { OfficeHours }
import ../time_limits { TimeLimit, Urgency }
import ../turns { first_unanswered, whose_turn }

// Whether no stored mail could have dealt with this message: none of its copies is filed, nothing
// replies to it, and whatever else is there arrived no later.
spec fn is_newest(latest: Message, copies: [Message]) -> Bool {
  every other in copies {
    not other.parents.has(latest.id)
      and if is_copy(other, latest) {
        not other.is_filed and (other.at is none or other.age_order() >= latest.age_order())
      } else {
        other.age_order() <= latest.age_order()
      }
  }
}

proof fn merging_makes_nothing_newer(other: Message, latest: Message, copies: [Message]) {
  require copies.has(latest) and latest.at is not none and is_newest(latest, copies)
  require merging.is_made_of(other, copies)

  claim not other.parents.has(latest.id) and other.age_order() <= latest.age_order()
}

// This goes all the way from the stored copies to the list, however they're merged and joined.
pub proof fn newest_message_is_listed(
  copies: List<Message>,
  latest: Message,
  hours: OfficeHours,
  urgent: Urgency,
  follow_up_limit: TimeLimit?,
  now: Moment,
) {
  require copies.has(latest) and latest.author is :tenant and latest.at is not none
  require is_newest(latest, copies)

  claim if Board.of(copies, hours, urgent, follow_up_limit, now) returns board {
    any row in board.requests {
      row.first.address == latest.address and row.first.age_order() <= latest.age_order()
    }
  }

  if Board.of(copies, hours, urgent, follow_up_limit, now) returns _ {
    prove conversations.join(copies) returns _
    all = conversations.join(copies)
    prove any mail in all {
      any whole in mail { covers(whole, latest, :all) }
    }

    if all.first_where(mail => mail.any(whole => covers(whole, latest, :all))) is some(mail)
        and mail.first_where(whole => covers(whole, latest, :all)) is some(whole) {
      prove whole.author is :tenant and not whole.is_filed and whole.at == latest.at
      prove every other in mail {
        not other.parents.has(latest.id) and other.age_order() <= latest.age_order()
      } by {
        merging_makes_nothing_newer(other, latest, copies)
      }

      prove turns.is_waiting(mail, whole, latest.address, now)
      prove first_unanswered(mail, latest.address, now) is some(first)
        and first.age_order() <= latest.age_order()
    }
  }
}

// Nobody is listed who hasn't written, or for a message that has a copy in a finished folder.
pub proof fn only_open_mail_is_listed(
  copies: List<Message>,
  hours: OfficeHours,
  urgent: Urgency,
  follow_up_limit: TimeLimit?,
  now: Moment,
) {
  claim if Board.of(copies, hours, urgent, follow_up_limit, now) returns board {
    every row in board.requests {
      (any stored in copies { is_copy(stored, row.first) and stored.author is :tenant })
        and (every stored in copies { not (is_copy(stored, row.first) and stored.is_filed) })
    }
  }

  if Board.of(copies, hours, urgent, follow_up_limit, now) returns board {
    prove every row in board.requests {
      any mail in conversations.join(copies) {
        mail.has(row.first) and turns.is_waiting(mail, row.first, row.first.address, now)
      }
    }

    prove every row in board.requests {
      merging.is_made_of(row.first, copies)
        and row.first.author is :tenant
        and not row.first.is_filed
    }
  }
}

pub proof fn follow_ups_leave_the_rest_alone(
  copies: List<Message>,
  hours: OfficeHours,
  urgent: Urgency,
  follow_up_limit: TimeLimit,
  now: Moment,
) {
  claim if Board.of(copies, hours, urgent, follow_up_limit, now) returns on {
    if Board.of(copies, hours, urgent, none, now) returns off {
      on.requests == off.requests
        and on.answered == off.answered
        and on.finished_count == off.finished_count
    }
  }
}

// Nobody drops off both tables until their mail is filed.
pub proof fn a_repair_is_listed_until_filed(mail: [Message], tenant: Str, terms: Terms) {
  claim if FollowUp.of(mail, tenant, terms) returns row {
    (row is none and first_unanswered(mail, tenant, terms.now) is none)
      == (whose_turn(mail, tenant, terms.now) is :finished)
  }
}
