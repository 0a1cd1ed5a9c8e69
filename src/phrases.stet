// Finds phrases in a line. A phrase is a run of whole words, without the punctuation around it.
import unicode

const punctuation = ".,;:!?¡¿()[]\"'«»‘’“”„…"
const joiners = "'’-\u{2010}\u{2011}"

data Span { before: Str, phrase: Str, after: Str }

fn span_of(text: Str) -> Span {
  claim result.before.bytes + result.phrase.bytes + result.after.bytes == text.bytes

  var start: Size? = none, end = 0, at = 0
  for char in text.chars {
    if not punctuation.chars.has(char) {
      start = start else at
      end = at + char.utf8_size()
    }

    at += char.utf8_size()
  }

  from = start else end
  Span { before: text[..from], phrase: text[from..end], after: text[end..] }
}

pub fn without_punctuation(text: Str) -> Str { span_of(text).phrase }

// Pasted text can have characters that take no space, such as a soft hyphen.
pub fn without_invisible(text: Str) -> Text {
  if text.is_ascii() { return text }
  unicode.split_where(text, char => unicode.is_default_ignorable(char)).join("")
}

// Whether this is a mark that sets words apart. One hyphen or apostrophe inside a word doesn't.
fn is_separator(chars: [Char], at: Size) -> Bool {
  if not unicode.is_punctuation_or_symbol(chars[at]) { return false }
  if not joiners.chars.has(chars[at]) or at == 0 or at == chars.size - 1 { return true }
  unicode.is_punctuation_or_symbol(chars[at - 1]) or unicode.is_punctuation_or_symbol(chars[at + 1])
}

fn spaced_word(word: Str) -> Text {
  chars = without_punctuation(word).char_list()
  var phrase = ""
  for at, char in chars {
    // Ordinary punctuation stays with the word before it, as it would be typed.
    may_begin_word = at > 0 and not punctuation.chars.has(char)
    if may_begin_word and (is_separator(chars, at - 1) or is_separator(chars, at)) {
      phrase.push(' ')
    }

    phrase.push_char(char)
  }

  with_phrase(word, phrase)
}

// The line with a space wherever only punctuation or a symbol sets two words apart.
pub fn spaced(line: Str) -> Text { line.words().map(word => spaced_word(word)).join(" ") }

// Phrases are the same if they differ only in case, or in how an accent was typed. This keeps ß
// apart from ss, since "Maße" and "Masse" are different words.
pub fn key(phrase: Str) -> Text { unicode.fold_simple(unicode.nfc(phrase)) }

fn phrase_at(words: [Str], from: Size, count: Size) -> Text {
  without_punctuation(words[from..from + count].join(" "))
}

// Every phrase in the line that has at most `max_words`.
pub fn all_in(line: Str, max_words: Size) -> List<Text> {
  claim every from in 0..line.word_list().size {
    every count in 1..=min(max_words, line.word_list().size - from) {
      result.has(phrase_at(line.words().list(), from, count))
    }
  }

  words = line.words().list()
  var found = List<Text>()
  for from in 0..words.size {
    for count in 1..=min(max_words, words.size - from) { found.push(phrase_at(words, from, count)) }
  }

  found
}

// One or more of a line's words, and what's sent for them, which may be the same.
pub data Rewrite { typed: Text, sent: Text }

pub fn Rewrite.is_replaced(self) -> Bool { @sent != @typed }

// The text with `new` in place of its phrase, and the punctuation around that kept.
pub fn with_phrase(text: Str, new: Str) -> Text {
  span = span_of(text)
  "{span.before}{new}{span.after}"
}

// The rewrites stand for all of the line's words, each once and in order.
pub spec fn cover(rewrites: [Rewrite], line: Str) -> Bool {
  rewrites.map(rewrite => rewrite.typed.bytes).join(" ") == line.word_list().join(" ")
}

// Rewrites the longest phrase at the start of `words` that has a replacement, or else keeps the
// first word. Returns that, and how many words it stands for.
fn replace_first(words: [Str], max_words: Size, replacement: fn(Str) -> Text?) -> (Rewrite, Size) {
  claim 1 <= result.1 <= words.size and result.0.typed == words[..result.1].join(" ")
  claim result.0.sent == result.0.typed
    or (replacement(without_punctuation(result.0.typed)) is some(new)
      and result.0.sent == with_phrase(result.0.typed, new))

  for count in reverse 1..=min(max_words, words.size) {
    typed = words[..count].join(" ")
    if replacement(without_punctuation(typed)) is some(new) {
      sent = with_phrase(typed, new)
      return (Rewrite { typed, sent }, count)
    }
  }

  (Rewrite { typed: words[0], sent: words[0] }, 1)
}

// Replaces phrases from left to right. What's put in is never replaced again.
pub fn replace_all(line: Str, max_words: Size, replacement: fn(Str) -> Text?) -> List<Rewrite> {
  claim cover(result, line)
  claim every rewrite in result {
    rewrite.sent == rewrite.typed
      or (replacement(without_punctuation(rewrite.typed)) is some(new)
        and rewrite.sent == with_phrase(rewrite.typed, new))
  }

  words = line.words().list()
  var rewrites = List<Rewrite>(), from = 0
  while from < words.size {
    invariant 0 <= from <= words.size and rewrites.is_empty() == (from == 0)
    invariant rewrites.map(rewrite => rewrite.typed.bytes).join(" ")
      == line.word_list()[..from].join(" ")

    (rewrite, count) = replace_first(words[from..], max_words, replacement)
    proof join_in_two(line.word_list(), from, from + count)
    rewrites.push(rewrite)
    from += count
  }

  rewrites
}

proof fn join_in_two(words: [List<u8>], middle: Int, end: Int) {
  require 0 <= middle < end <= words.size
  claim middle == 0
    or words[..end].join(" ") == words[..middle].join(" ") + " " + words[middle..end].join(" ")

  if middle + 1 < end { join_in_two(words, middle, end - 1) }
}

expect all_in("(car park), ok", 2) == ["car", "car park", "park", "park), ok", "ok"]
expect spaced("(pulse:no), *w/o* isn't S-bend") == "(pulse: no), * w / o * isn't S-bend"
