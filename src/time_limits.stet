// Finds the configured words in a text, and says how long they leave the office to answer.
import text_search
import unicode

// An urgent, emergency or follow-up word, and the time that it allows.
pub type Keyword { pub readonly text: Text, pattern: Text, pub readonly allowed: Duration }

// The office hours that are allowed for something, and the words that shorten them.
pub data TimeLimit { usual: Duration, words: List<Keyword> = [] }

// How long a tenant may wait for an answer. An emergency's time runs round the clock.
pub data Urgency { limit: TimeLimit, emergencies: List<Keyword> = [] }

// `word` is the one that shortened the time, if any did.
pub data Allowance { time: Duration, word: Text? = none }

pub data NotAWord {}

pub spec fn Urgency.without_emergencies(self) -> Urgency { Urgency { ..self, emergencies: [] } }

// `text` is a word or a phrase. One that ends in * matches any ending.
pub fn Keyword.new(text: Str, allowed: Duration) -> Keyword {
  whole = spaced_words(text)
  if whole.is_blank() { fail NotAWord {} }
  pattern: Text = if text.ends_with("*") { whole.trim_end() } else { whole }
  Keyword { text, pattern, allowed }
}

// Returns the text's words without case or accents, with one space on each side of each. A search
// for " gas " then finds "Gas!", but not "gasket".
fn spaced_words(text: Str) -> Text {
  var spaced = " "
  for c in text_search.fold(text).chars {
    if unicode.is_letter(c) or unicode.is_digit(c) {
      spaced.push_char(c)
    } else if not spaced.ends_with(" ") {
      spaced.push(' ')
    }
  }

  if not spaced.ends_with(" ") { spaced.push(' ') }
  spaced
}

pub fn TimeLimit.words_in(self, text: Str) -> List<Text> { found_in(spaced_words(text), @words) }

// Returns urgent and emergency words together, since a word's text alone decides where it's found.
pub fn Urgency.words_in(self, text: Str) -> List<Text> {
  spaced = spaced_words(text)
  found_in(spaced, @limit.words) + found_in(spaced, @emergencies)
}

fn found_in(spaced: Str, words: [Keyword]) -> List<Text> {
  words.filter(word => spaced.contains(word.pattern)).map(word => word.text)
}

// Returns the shortest of the emergency words that were found, and the first if there's a tie.
pub fn Urgency.emergency(self, found: [Text]) -> Keyword? {
  claim every word in @emergencies {
    if found.has(word.text) { result is some(chosen) and chosen.allowed <= word.allowed }
  }

  claim if result is some(chosen) {
    found.has(chosen.text) and any at in 0..@emergencies.size {
      @emergencies[at] == chosen and every earlier in @emergencies[..at] {
        if found.has(earlier.text) { chosen.allowed < earlier.allowed }
      }
    }
  }

  @emergencies.filter(word => found.has(word.text)).min_by(word => word.allowed)
}

// Returns the office hours that are allowed, given the words that were found.
pub fn TimeLimit.allowance(self, found: [Text]) -> Allowance {
  // A word never makes anything due later, and the shortest time wins.
  claim result.time <= @usual
  claim every word in @words {
    if found.has(word.text) { result.time <= word.allowed }
  }

  claim result.time == @usual
    or any word in @words { found.has(word.text) and result.time == word.allowed }

  // A shorter time comes with the word that explains it.
  claim match result.word {
    some(text) => found.has(text)
      and any word in @words { word.text == text and word.allowed == result.time }
    none => result.time == @usual
  }

  var shortest = Allowance { time: @usual }
  for word in @words {
    if word.allowed < shortest.time and found.has(word.text) {
      shortest = Allowance { time: word.allowed, word: word.text }
    }
  }

  shortest
}
