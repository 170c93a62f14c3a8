// What the rules need to know about one mail message.

pub type Author =
  | tenant
  | office  // a person in the office, and not its autoresponder
  | other   // an automatic reply, or someone such as a contractor

// Only `is_filed` depends on where the message is stored. The rest comes from its bytes, and never
// from its file's name or times, so renaming or copying the file can't change it.
pub data Message {
  id: Text,
  parents: List<Text> = [],  // the IDs in its reply headers
  author: Author,
  address: Text,  // where an answer to it would go
  name: Text = "",
  recipients: List<Text> = [],
  subject: Text = "",
  at: Moment?,
  urgent_words: List<Text> = [],
  is_filed: Bool = false,  // it's in a finished folder
}

// Whether this was written after `other`. Clocks can be wrong, so the reply headers are asked
// first, and a date that's still in the future shows nothing.
pub fn Message.follows(self, other: Message, now: Moment) -> Bool {
  if other.parents.has(@id) { return false }
  if @parents.has(other.id) { return true }
  @at is some(later) and other.at is some(earlier) and earlier < later <= now
}

// Orders messages by age. One with no date may be of any age, so it counts as the oldest.
pub fn Message.age_order(self) -> Int {
  if @at is some(at) { at.micros() } else { Int.min_value() }
}
