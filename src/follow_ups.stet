// Keeps a clock on a repair that has been answered, until it's filed.
import ./message { Message }
import ./next_update { latest_promise }
import ./office_hours { OfficeHours, Timetable, Wait }
import ./turns
import ./urgency { Urgency }

// What set the due time. A word is the follow-up word that shortened it.
pub type Reason = usual | word(Text) | promised

pub data FollowUp {
  first: Message,       // the tenant's earliest unfinished message
  open_for: Duration?,  // none if that has no believable date
  wait: Wait?,          // since the latest answer, or none if no answer has a believable date
  reason: Reason,
}

// All that a follow-up depends on, apart from the mail.
pub data Terms { hours: OfficeHours, timetable: Timetable, allowed: Urgency, now: Moment }

// Returns none if nothing answers the tenant's unfinished mail in this conversation.
pub fn follow_up(mail: [Message], tenant: Str, terms: Terms) -> FollowUp? {
  now = terms.now
  requests = turns.unfinished(mail, tenant, now)
  first = try requests.min_by(request => (request.age_order(), request.id[..]))
  answers = turns.answers_to(requests, mail, now)
  if answers.is_empty() { return none }

  open_for = first.believable_date(now).map(since => terms.timetable.waited(since, now))
  allowance = terms.allowed.allowance(requests.flat_map(request => request.follow_up_words))
  reason: Reason = if allowance.word is some(word) { :word(word) } else { :usual }
  since = answers.filter_map(answer => answer.believable_date(now)).max()
    else return FollowUp { first, open_for, wait: none, reason }

  waited = terms.timetable.waited(since, now)
  if latest_promise(answers, terms.hours, now) is some(promise)
      and promise.due(since, terms.hours) is some(due) {
    return FollowUp { first, open_for, wait: Wait { since, waited, due }, reason: :promised }
  }

  due = terms.timetable.deadline(since, allowance.time)
  FollowUp { first, open_for, wait: Wait { since, waited, due }, reason }
}
