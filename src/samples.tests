// Messages for the tests of the rules. Times are in hours from midnight UTC on a Monday.
import time
import ./message { Message }

pub fn moment(text: Str) -> Moment { time.parse(text) else panic("a test's time is malformed") }

pub fn hour(hours: Int) -> Moment { moment("2027-01-04T00:00:00Z") + 1h * hours }

pub fn from_tenant(id: Str, tenant: Str, at: Int, parents: List<Text> = []) -> Message {
  Message { id, parents, author: :tenant, address: tenant, subject: id, at: hour(at) }
}

pub fn to_tenant(id: Str, tenant: Str, at: Int, parents: List<Text> = []) -> Message {
  Message { id, parents, author: :office, address: "office", recipients: [tenant], at: hour(at) }
}

pub fn filed(message: Message) -> Message { Message { ..message, is_filed: true } }
