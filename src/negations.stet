// Finds the negations in a detail. One runs from a clause's first negating word to that clause's
// end, and a part that had only its end would say the opposite of what was meant.
import unicode
import ./phrases { Rewrite }
import ./sameness

const negating_words: List<Text> = ["no", "not", "never", "none", "nor", "cannot", "without"]
  + ["nicht", "nie", "ohne", "kein", "keine", "keinem", "keinen", "keiner", "keines"]
  + ["ne", "pas", "sans", "jamais", "aucun", "aucune"]

fn is_alphanumeric(char: Char) -> Bool { unicode.is_letter(char) or unicode.is_digit(char) }

// Punctuation sets a negating word apart even with no space, as in "pulse:none", except that a
// hyphen or an apostrophe between letters makes one word of them.
fn has_negating_word(word: Str) -> Bool {
  key = sameness.negation_key(phrases.spaced(word))
  unicode
    .split_where(key, char => not is_alphanumeric(char) and char is not '-' | '\'')
    .any(run => {
      bare = unicode.trim_where(run, char => not is_alphanumeric(char))
      negating_words.has(bare) or bare.ends_with("n't")
    })
}

// An invisible character may be inside a word, or between two.
fn negates(word: Str) -> Bool {
  shown = phrases.without_invisible(word)
  has_negating_word(word) or (shown != word and has_negating_word(shown))
}

pub fn ends_clause(word: Str) -> Bool { word.bytes.last() is some(',' | '.' | ';' | '!' | '?') }

// A word as it's sent. It's tied to the next one if a cut between them would divide a negation.
pub data Word { text: Text, is_tied: Bool }

// `negates`, for a proof's bytes, which may be too long for code or not be text.
spec fn opens(word: [u8]) -> Bool {
  opaque
  word.size <= Size.max_items() and is_utf8(word) and negates(word)
}

pub spec fn closes(word: [u8]) -> Bool { word.size > 0 and ",.;!?".has(word[word.size - 1]) }

// A negation is open after some words if one began among them, or was open before them, and no
// clause has ended since.
spec fn is_open_after(typed: [List<u8>], was_open: Bool) -> Bool {
  (was_open and every word in typed { not closes(word) }) or any start, word in typed {
    opens(word) and every later in start..typed.size { not closes(typed[later]) }
  }
}

// Returns whether any of the words is in a negation, and whether one is open after them.
fn follow_negation(text: Str, was_open: Bool) -> (Bool, Bool) {
  spec typed = text.word_list()
  claim result.0 == (was_open or any word in typed { opens(word) })
  claim result.1 == is_open_after(typed, was_open)

  var has_negation = was_open, is_open = was_open
  for at, word in text.words().list() {
    invariant is_open == is_open_after(typed[..at], was_open)
    invariant has_negation == (was_open or any earlier in typed[..at] { opens(earlier) })

    if not is_open and negates(word) { (has_negation, is_open) = (true, true) }
    if ends_clause(word) { is_open = false }
  }

  (has_negation, is_open)
}

spec fn is_open_before(rewrites: [Rewrite], at: Int) -> Bool {
  0 < at <= rewrites.size
    and is_open_after(rewrites[at - 1].typed.word_list(), is_open_before(rewrites, at - 1))
}

// What's sent for the first `count` rewrites: each word, and whether it's tied to the next.
spec fn words_for(rewrites: [Rewrite], count: Int) -> [(List<u8>, Bool)] {
  at = count - 1
  rewrite = rewrites.get(at) else return []
  has_negation = is_open_before(rewrites, at)
    or any word in rewrite.typed.word_list() { opens(word) }
  runs_on = is_open_before(rewrites, count) and count < rewrites.size
  words_for(rewrites, at) + with_ties(rewrite.sent, has_negation, runs_on)
}

spec fn with_ties(sent: Str, inner: Bool, last: Bool) -> [(List<u8>, Bool)] {
  words = sent.word_list()
  range_list(0, words.size).map(at => (words[at], if at < words.size - 1 { inner } else { last }))
}

spec fn pairs(words: [Word]) -> [(List<u8>, Bool)] {
  words.map(word => (word.text.bytes, word.is_tied))
}

pub spec fn are_words_of(words: [Word], rewrites: [Rewrite]) -> Bool {
  pairs(words) == words_for(rewrites, rewrites.size)
}

fn push_words(edit words: List<Word>, sent: Str, has_negation: Bool, runs_on: Bool) {
  claim pairs(words) == pairs(old words) + with_ties(sent, has_negation, runs_on)

  texts = sent.words().list()
  for at, text in texts {
    invariant pairs(words) == pairs(old words) + with_ties(sent, has_negation, runs_on)[..at]

    words.push(Word { text, is_tied: if at < texts.size - 1 { has_negation } else { runs_on } })
  }
}

// The words to send. What's tied goes by the dispatcher's words, since an abbreviation can hide a
// negating word or end in a dot. One that stands for any of a negation is wholly inside it.
pub fn tied_words(rewrites: [Rewrite]) -> List<Word> {
  claim are_words_of(result, rewrites)

  var words = List<Word>(), was_open = false
  for at, rewrite in rewrites {
    invariant was_open == is_open_before(rewrites, at)

    (has_negation, is_open) = follow_negation(rewrite.typed, was_open)
    push_words(edit words, rewrite.sent, has_negation, runs_on: is_open and at < rewrites.size - 1)
    was_open = is_open
  }

  words
}
