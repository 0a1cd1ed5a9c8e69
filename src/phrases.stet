// Finds phrases in a line. A phrase is a run of whole words, without the punctuation around it.
import unicode

const punctuation = ".,;:!?¡¿()[]\"'«»‘’“”„…"

data Span { before: Str, phrase: Str, after: Str }

fn span_of(text: Str) -> Span {
  var start: Size? = none, end = 0, at = 0
  for char in text.chars {
    if not punctuation.chars.has(char) {
      start = start else at
      end = at + char.utf8_size()
    }

    at += char.utf8_size()
  }

  from = start else end
  Span { before: text[..from], phrase: text[from..end], after: text[end..] }
}

pub fn without_punctuation(text: Str) -> Str { span_of(text).phrase }

// Phrases are the same if they differ only in case, or in how an accent was typed. This keeps ß
// apart from ss, since "Maße" and "Masse" are different words.
pub fn key(phrase: Str) -> Text { unicode.fold_simple(unicode.nfc(phrase)) }

// Every phrase in the line that has at most `max_words`.
pub fn all_in(line: Str, max_words: Size) -> List<Text> {
  words = line.words().list()
  var found = List<Text>()
  for from in 0..words.size {
    for count in 1..=min(max_words, words.size - from) {
      found.push(without_punctuation(words[from..from + count].join(" ")))
    }
  }

  found
}

// Rewrites the longest phrase at the start of `words` that has a replacement, or else keeps the
// first word. Returns the text, and how many words it stands for.
fn replace_first(words: [Str], max_words: Size, replacement: fn(Str) -> Text?) -> (Text, Size) {
  for count in reverse 1..=min(max_words, words.size) {
    text = words[..count].join(" ")
    span = span_of(text)
    if replacement(span.phrase) is some(new) { return ("{span.before}{new}{span.after}", count) }
  }

  (words[0], 1)
}

// One or more of a line's words, and what's sent for them, which may be the same.
pub data Rewrite { typed: Text, sent: Text }

pub fn Rewrite.is_replaced(self) -> Bool { @sent != @typed }

// Replaces phrases from left to right. What's put in is never replaced again.
pub fn replace_all(line: Str, max_words: Size, replacement: fn(Str) -> Text?) -> List<Rewrite> {
  words = line.words().list()
  var rewrites = List<Rewrite>(), from = 0
  while from < words.size {
    (sent, count) = replace_first(words[from..], max_words, replacement)
    rewrites.push(Rewrite { typed: words[from..from + count].join(" "), sent })
    from += count
  }

  rewrites
}

expect all_in("(car park), ok", 2) == ["car", "car park", "park", "park), ok", "ok"]
