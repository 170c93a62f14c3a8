// What the rules need to know about one mail message.
import time { Date }

// If a message's copies disagree about who wrote it, the heaviest one is believed. That's the one
// that keeps the tenant waiting, unless it's only been marked as a mailing list marks all its mail.
pub table Author | weight: Int {
  tenant         | 3
  other          | 2  // an automatic reply, or someone such as a contractor
  office         | 1  // a person in the office, and not its autoresponder
  bulk           | 0  // the office's automatic reply, or else a mailing list's copy of its mail
}

// Only `is_filed` depends on where the message is stored. The rest comes from its bytes, and never
// from its file's name or times, so renaming or copying the file can't change it.
pub data Message {
  id: Text,
  parents: List<Text> = [],  // the IDs in its reply headers
  author: Author,
  address: Text,  // where an answer to it would go
  name: Text = "",
  recipients: List<Text> = [],  // those who may be tenants
  subject: Text = "",
  at: Moment?,
  deadline_words: List<Text> = [],  // its urgent and emergency words
  follow_up_words: List<Text> = [],
  next_update: Date? = none,    // the earliest date that it promises, however far off
  is_redirected: Bool = false,  // its Resent-From is the office's
  is_filed: Bool = false,       // it's in a finished folder
}

// Whether this was written after `other`. Clocks can be wrong, so the reply headers are asked
// first, and a date that's still in the future shows nothing.
pub fn Message.follows(self, other: Message, now: Moment) -> Bool {
  if other.parents.has(@id) { return false }
  if @parents.has(other.id) { return true }
  @at is some(later) and other.at is some(earlier) and earlier < later <= now
}

// Whether it went to two or more different people, as a notice to the building does.
pub fn Message.is_notice(self) -> Bool {
  claim result == any one in @recipients {
    any another in @recipients { one != another }
  }

  first = @recipients.first() else return false
  @recipients.any(address => address != first)
}

// How far ahead a sender's clock or time zone may be before their date is disbelieved.
pub const max_skew = 24h

pub fn Message.believable_date(self, now: Moment) -> Moment? {
  at = try @at
  if at <= now + max_skew { at } else { none }
}

// Orders messages by age. One with no date may be of any age, so it counts as the oldest.
pub fn Message.age_order(self) -> Int {
  if @at is some(at) { at.micros() } else { Int.min_value() }
}

// Orders messages by age, and breaks a tie by what they say, so that renaming a file can't reorder
// them.
pub fn Message.sort_key(self) -> (Int, Str, Str) { (@age_order(), @id[..], @address[..]) }
