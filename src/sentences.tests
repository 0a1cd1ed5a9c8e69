// Details for the generated tests of negations. What each term means is written out by hand, so
// that the tests share nothing with the code that finds negations or abbreviates.

pub const team = "language,phrase,abbreviation\nen,without,w/o\nen,roughly,ca.\nen,north east,NE\n"
  + "en,Lawinenhund,SAR dog\nen,not breathing,0 brth\nen,is never,isnvr\n"

pub table Term        | typed: Str        | sent: Str         | negates: Bool | ends_clause: Bool {
  plain               | "ridge"           | "ridge"           | false         | false
  short               | "a"               | "a"               | false         | false
  long                | "notwithstanding" | "notwithstanding" | false         | false
  comma               | "cold,"           | "cold,"           | false         | true
  question            | "hurt?"           | "hurt?"           | false         | true
  bracket             | "(wet.)"          | "(wet.)"          | false         | false
  gains_dot           | "roughly"         | "ca."             | false         | false
  gains_word          | "Lawinenhund"     | "SAR dog"         | false         | false
  gains_negating_word | "north east"      | "NE"              | false         | false
  negating            | "not"             | "not"             | true          | false
  shouted             | "*ISN’T*"         | "*ISN’T*"         | true          | false
  whole_clause        | "jamais!"         | "jamais!"         | true          | true
  loses_negating_word | "without"         | "w/o"             | true          | false
  negating_phrase     | "not breathing"   | "0 brth"          | true          | false
  negating_late       | "is never"        | "isnvr"           | true          | false
}

pub type Sentence = List<Term> where 1 <= it.size <= 24

pub fn typed(sentence: [Term]) -> Text { sentence.map(term => term.typed).join(" ") }
pub fn sent(sentence: [Term]) -> Text { sentence.map(term => term.sent).join(" ") }

// Where each negation starts and ends, in the bytes of the sentence as it's sent.
pub fn negations(sentence: [Term]) -> List<(Int, Int)> {
  var found = List<(Int, Int)>(), start: Int? = none
  for at, term in sentence {
    end = sent(sentence[..at + 1]).size
    if term.negates and start is none { start = end - term.sent.size }
    if start is some(from) and (term.ends_clause or at == sentence.size - 1) {
      found.push((from, end))
      start = none
    }
  }

  found
}
