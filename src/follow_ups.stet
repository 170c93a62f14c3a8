// Keeps a clock on a repair that has been answered, until it's filed.
import ./message { Message }
import ./office_hours { Timetable, Wait }
import ./turns
import ./urgency { Urgency }

pub data FollowUp {
  first: Message,       // the tenant's earliest unfinished message
  open_for: Duration?,  // none if that has no believable date
  wait: Wait?,          // since the latest answer, or none if no answer has a believable date
  word: Text?,          // the follow-up word that shortened the time
}

// All that a follow-up depends on, apart from the mail.
pub data Terms { timetable: Timetable, allowed: Urgency, now: Moment }

// Returns none if nothing answers the tenant's unfinished mail in this conversation.
pub fn follow_up(mail: [Message], tenant: Str, terms: Terms) -> FollowUp? {
  now = terms.now
  requests = turns.unfinished(mail, tenant, now)
  first = try requests.min_by(request => (request.age_order(), request.id[..]))
  answers = turns.answers_to(requests, mail, now)
  if answers.is_empty() { return none }

  allowance = terms.allowed.allowance(requests.flat_map(request => request.follow_up_words))
  wait = answers.filter_map(answer => answer.believable_date(now)).max().map(since => Wait {
    since,
    waited: terms.timetable.waited(since, now),
    due: terms.timetable.deadline(since, allowance.time),
  })

  open_for = first.believable_date(now).map(since => terms.timetable.waited(since, now))
  FollowUp { first, open_for, wait, word: allowance.word }
}
