// Puts a clock on each open request, and ranks them.
import ./conversations
import ./message { Message }
import ./office_hours { OfficeHours }
import ./turns
import ./urgency { Urgency }

// How far ahead a sender's clock or time zone may be before their date is disbelieved.
const max_skew = 24h

pub data Wait { since: Moment, waited: Duration, due: Moment }

// `wait` is none if the first unanswered message has no believable date.
pub data Request { first: Message, wait: Wait?, urgent_word: Text? }

pub data Board {
  now: Moment,
  requests: List<Request>,
  answered: List<Message>,  // the latest message of each tenant whose turn it is
  finished_count: Int,
}

// A request with no deadline may be long overdue, so it goes first.
fn Request.due_order(self) -> Int {
  if @wait is some(wait) { wait.due.micros() } else { Int.min_value() }
}

fn believable_date(message: Message, now: Moment) -> Moment? {
  at = try message.at
  if at <= now + max_skew { at } else { none }
}

pub fn Board.of(
  take copies: List<Message>,
  hours: OfficeHours,
  urgent: Urgency,
  now: Moment,
) -> Board {
  claim every j in 0..result.requests.size {
    every i in 0..j {
      if result.requests[i].wait is some(above) {
        result.requests[j].wait is some(below) and above.due <= below.due
      }
    }
  }

  earliest = min(copies.filter_map(message => message.at).min() else now, now)
  timetable = hours.timetable(earliest, now + max_skew, urgent.usual)
  var requests = List<Request>(), answered = List<Message>(), finished_count = 0
  for mail in conversations.join(copies) {
    for tenant in tenants_in(mail) {
      unfinished = turns.unfinished(mail, tenant, now)
      match turns.whose_turn(mail, tenant, now) {
        :office(first) => {
          // A gas leak is still urgent after the office has asked which flat it's in.
          allowance = urgent.allowance(unfinished.flat_map(message => message.urgent_words))
          wait = believable_date(first, now).map(since => Wait {
            since,
            waited: timetable.waited(since, now),
            due: timetable.deadline(since, allowance.time),
          })

          requests.push(Request { first, wait, urgent_word: allowance.word })
        }
        :tenant => answered.push(
          unfinished.max_by(message => (message.age_order(), message.id[..]))
            else panic("it isn't finished")
        )
        :finished => finished_count += 1
      }
    }
  }

  // Ties are broken by what the messages say, so that renaming a file can't reorder the list.
  answered.sort_by(message => (message.age_order(), message.id[..], message.address[..]))
  requests.sort_by(
    request => (request.first.age_order(), request.first.id[..], request.first.address[..])
  )
  requests.sort_by(request => request.due_order())
  Board { now, requests, answered, finished_count }
}

fn tenants_in(mail: [Message]) -> Set<Text> {
  var tenants = Set<Text>()
  for message in mail {
    if message.author is :tenant { tenants.add(message.address) }
  }

  tenants
}
