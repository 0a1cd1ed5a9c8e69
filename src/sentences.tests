// Details for the generated tests of cuts. What each term means is written out by hand, so that the
// tests share nothing with the code that finds negations and spaced numbers, or abbreviates.

pub const regional_rows = [
  "en,without,w/o",
  "en,roughly,ca.",
  "en,north east,NE",
  "en,Lawinenhund,SAR dog",
  "en,not breathing,0 brth",
  "en,is never,isnvr",
]

pub table Term        | typed: Str        | sent: Str         | negates: Bool | ends_clause: Bool {
  plain               | "ridge"           | "ridge"           | false         | false
  short               | "a"               | "a"               | false         | false
  long                | "notwithstanding" | "notwithstanding" | false         | false
  comma               | "cold,"           | "cold,"           | false         | true
  question            | "hurt?"           | "hurt?"           | false         | true
  bracket             | "(wet.)"          | "(wet.)"          | false         | false
  gains_dot           | "roughly"         | "ca."             | false         | false
  gains_word          | "Lawinenhund"     | "SAR dog"         | false         | false
  gains_negating_word | "north east"      | "NE"              | false         | false
  negating            | "not"             | "not"             | true          | false
  shouted             | "*ISN’T*"         | "*ISN’T*"         | true          | false
  whole_clause        | "jamais!"         | "jamais!"         | true          | true
  loses_negating_word | "without"         | "w/o"             | true          | false
  negating_phrase     | "not breathing"   | "0 brth"          | true          | false
  negating_late       | "is never"        | "isnvr"           | true          | false
  digits              | "45"              | "45"              | false         | false
  country_code        | "+44"             | "+44"             | false         | false
  phone               | "07700 900123"    | "07700 900123"    | false         | false
  grid                | "(NN 166 712),"   | "(NN 166 712),"   | false         | true
  negating_grid       | "NO 166 712"      | "NO 166 712"      | true          | false
}

// The words of those terms that a spaced number may have.
const capitals = ["(NN", "NO", "NE"]
const digits = ["0", "45", "166", "712", "07700", "900123"]
const opening_digits = "+44"
const closing_digits = "712),"

pub type Sentence = List<Term> where 1 <= it.size <= 24

pub fn typed(sentence: [Term]) -> Text { sentence.map(term => term.typed).join(" ") }
pub fn sent(sentence: [Term]) -> Text { sentence.map(term => term.sent).join(" ") }

// Where each negation starts and ends, in the bytes of the sentence as it's sent.
pub fn negations(sentence: [Term]) -> List<(Int, Int)> {
  var found = List<(Int, Int)>(), start: Int? = none
  for at, term in sentence {
    end = sent(sentence[..at + 1]).size
    if term.negates and start is none { start = end - term.sent.size }
    if start is some(from) and (term.ends_clause or at == sentence.size - 1) {
      found.push((from, end))
      start = none
    }
  }

  found
}

// Likewise for each spaced number.
pub fn numbers(sentence: [Term]) -> List<(Int, Int)> {
  text = sent(sentence)
  words = text.words().list()
  var found = List<(Int, Int)>(), from = 0
  while from < words.size {
    var to = from + 1
    if words[from] == opening_digits or digits.has(words[from]) {
      while to < words.size and digits.has(words[to]) { to += 1 }
      if words.get(to) == closing_digits { to += 1 }
    }

    if to - from >= 2 {
      has_capitals = from > 0 and capitals.has(words[from - 1]) and words[from] != opening_digits
      end = words[..to].join(" ").size
      found.push(
        (end - words[(if has_capitals { from - 1 } else { from })..to].join(" ").size, end)
      )
    }

    from = to
  }

  found
}
