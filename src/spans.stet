// A clock that runs only while the office is open. Times are in seconds since 1970.

pub data Span { opens: Int, closes: Int } where opens < closes

// Spans that are in order and don't overlap, so that no second is counted twice.
pub type Spans { pub readonly items: List<Span> = [] }
  claim every j in 0..@items.size {
    every i in 0..j { @items[i].closes <= @items[j].opens }
  }

pub fn Spans.new() -> Spans { Spans {} }

// Adds the part of this time that comes after the last span.
pub fn Spans.add(edit self, opens: Int, closes: Int) {
  start = if @items.last() is some(last) { max(opens, last.closes) } else { opens }
  if start < closes { @items.push(Span { opens: start, closes }) }
}

pub spec fn overlap(items: [Span], from: Int, to: Int) -> Int {
  items.sum(span => max(min(span.closes, to) - max(span.opens, from), 0))
}

pub fn Spans.open_seconds(self, from: Int, to: Int) -> Int {
  claim result == overlap(@items, from, to)

  // The clock never runs backward, or faster than real time.
  claim 0 <= result <= max(to - from, 0)

  var total = 0
  for at in @first_closing_after(from)..@items.size {
    invariant total == 0 or (at > 0 and 0 < total <= min(@items[at - 1].closes, to) - from)

    (start, end) = (max(@items[at].opens, from), min(@items[at].closes, to))
    if start < end { total += end - start }
  }

  total
}

// Returns when a clock that starts at `from` shows `seconds`, or none if the spans end before that.
pub fn Spans.deadline(self, from: Int, seconds: Int) -> Int? {
  require seconds > 0
  claim if result is none { overlap(@items, from, Int.max_value()) < seconds }
  claim if result is some(due) { overlap(@items, from, due) == seconds }

  // Time that runs out at closing is due then, and not when the office next opens.
  claim if result is some(due) {
    any span in @items { span.opens < due <= span.closes }
  }

  var left = seconds
  for at in @first_closing_after(from)..@items.size {
    invariant left > 0 and left == seconds - overlap(@items[..at], from, Int.max_value())

    start = max(@items[at].opens, from)
    available = @items[at].closes - start
    if left <= available { return start + left }
    left -= available
  }

  none
}

fn Spans.first_closing_after(self, time: Int) -> Size {
  claim result <= @items.size
  claim every at in 0..@items.size { (@items[at].closes <= time) == (at < result) }

  @items.partition_point(span => span.closes <= time)
}
