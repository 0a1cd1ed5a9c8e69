// Finds the negations in a detail. One runs from a clause's first negating word to that clause's
// end, and a part that had only its end would say the opposite of what was meant.
import unicode
import ./phrases { Rewrite }

const negating_words: List<Text> = ["no", "not", "never", "none", "nor", "cannot", "without"]
  + ["nicht", "nie", "ohne", "kein", "keine", "keinem", "keinen", "keiner", "keines"]
  + ["ne", "pas", "sans", "jamais", "aucun", "aucune"]

fn is_alphanumeric(char: Char) -> Bool { unicode.is_letter(char) or unicode.is_digit(char) }

// Punctuation sets a negating word apart even with no space, as in "pulse:none", except that a
// hyphen or an apostrophe between letters makes one word of them.
fn negates(word: Str) -> Bool {
  key = phrases.key(word).replace("’", "'")
  unicode
    .split_where(key, char => not is_alphanumeric(char) and char is not '-' | '\'')
    .any(run => {
      bare = unicode.trim_where(run, char => not is_alphanumeric(char))
      negating_words.has(bare) or bare.ends_with("n't")
    })
}

pub fn ends_clause(word: Str) -> Bool { word.bytes.last() is some(',' | '.' | ';' | '!' | '?') }

// A word as it's sent. It's tied to the next one if a cut between them would divide a negation.
pub data Word { text: Text, is_tied: Bool }

// The words to send. What's tied goes by the dispatcher's words, since an abbreviation can hide a
// negating word or end in a dot. One that stands for any of a negation is wholly inside it.
pub fn tied_words(rewrites: [Rewrite]) -> List<Word> {
  var words = List<Word>(), is_negating = false
  for at, rewrite in rewrites {
    var has_negation = false
    for typed in rewrite.typed.words() {
      is_negating = is_negating or negates(typed)
      has_negation = has_negation or is_negating
      if ends_clause(typed) { is_negating = false }
    }

    runs_on = is_negating and at < rewrites.size - 1
    sent = rewrite.sent.words().list()
    for index, text in sent {
      words.push(Word { text, is_tied: if index < sent.size - 1 { has_negation } else { runs_on } })
    }
  }

  words
}
