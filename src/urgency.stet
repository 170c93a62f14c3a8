// Finds the configured urgent words, and says how long the office has to answer.
import text_search
import unicode

pub type Urgency {
  pub readonly usual: Duration,
  words: List<UrgentWord> = [],
  pub readonly emergencies: List<UrgentWord> = [],  // the words whose time runs round the clock
}

pub type UrgentWord { pub readonly text: Text, pattern: Text, pub readonly allowed: Duration }

// `word` is the urgent word that set the time, if one did.
pub data Allowance { time: Duration, word: Text? = none }

pub data NotAWord {}

pub fn Urgency.new(usual: Duration) -> Urgency { Urgency { usual } }

pub fn Urgency.add(edit self, text: Str, allowed: Duration) {
  @words.push(UrgentWord.new(text, allowed))
}

pub fn Urgency.add_emergency(edit self, text: Str, allowed: Duration) {
  @emergencies.push(UrgentWord.new(text, allowed))
}

pub spec fn Urgency.without_emergencies(self) -> Urgency { Urgency { ..self, emergencies: [] } }

// `text` is a word or a phrase. One that ends in * matches any ending.
fn UrgentWord.new(text: Str, allowed: Duration) -> UrgentWord {
  whole = spaced_words(text)
  if whole.is_blank() { fail NotAWord {} }
  pattern: Text = if text.ends_with("*") { whole.trim_end() } else { whole }
  UrgentWord { text, pattern, allowed }
}

// Returns the text's words without case or accents, with one space on each side of each. A search
// for " gas " then finds "Gas!", but not "gasket".
fn spaced_words(text: Str) -> Text {
  var spaced = " "
  for c in text_search.fold(text).chars {
    if unicode.is_letter(c) or unicode.is_digit(c) {
      spaced.push_char(c)
    } else if not spaced.ends_with(" ") {
      spaced.push(' ')
    }
  }

  if not spaced.ends_with(" ") { spaced.push(' ') }
  spaced
}

// Returns the words of both kinds, since a word's text alone decides where it's found.
pub fn Urgency.words_in(self, text: Str) -> List<Text> {
  spaced = spaced_words(text)
  found_in(spaced, @words) + found_in(spaced, @emergencies)
}

fn found_in(spaced: Str, words: [UrgentWord]) -> List<Text> {
  words.filter(word => spaced.contains(word.pattern)).map(word => word.text)
}

// Returns the shortest of the emergency words that were found, and the first if there's a tie.
pub fn Urgency.emergency(self, found: [Text]) -> UrgentWord? {
  claim every word in @emergencies {
    if found.has(word.text) { result is some(chosen) and chosen.allowed <= word.allowed }
  }

  claim if result is some(chosen) {
    found.has(chosen.text) and any at in 0..@emergencies.size {
      @emergencies[at] == chosen and every earlier in @emergencies[..at] {
        if found.has(earlier.text) { chosen.allowed < earlier.allowed }
      }
    }
  }

  @emergencies.filter(word => found.has(word.text)).min_by(word => word.allowed)
}

// Returns the time allowed in office hours, in which emergency words play no part.
pub fn Urgency.allowance(self, found: [Text]) -> Allowance {
  // An urgent word never makes a request due later, and the shortest time wins.
  claim result.time <= @usual
  claim every word in @words {
    if found.has(word.text) { result.time <= word.allowed }
  }

  claim result.time == @usual
    or any word in @words { found.has(word.text) and result.time == word.allowed }

  // A shorter time comes with the word that explains it.
  claim match result.word {
    some(text) => found.has(text)
      and any word in @words { word.text == text and word.allowed == result.time }
    none => result.time == @usual
  }

  var shortest = Allowance { time: @usual }
  for word in @words {
    if word.allowed < shortest.time and found.has(word.text) {
      shortest = Allowance { time: word.allowed, word: word.text }
    }
  }

  shortest
}
