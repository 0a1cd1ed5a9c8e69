// Finds phrases in a line. A phrase is a run of whole words, without the punctuation around it.
import unicode

const punctuation = ".,;:!?¡¿()[]\"'«»‘’“”„…"
const joiners = "'’-\u{2010}\u{2011}"

data Span { before: Str, phrase: Str, after: Str }

// An invisible character goes with the phrase, unless punctuation comes between them.
fn span_of(text: Str) -> Span {
  claim result.before.bytes + result.phrase.bytes + result.after.bytes == text.bytes

  var start: Size? = none, end = 0, after_mark = 0, at = 0
  for char in text.chars {
    next = at + char.utf8_size()
    if punctuation.chars.has(char) {
      after_mark = next
    } else if not unicode.is_default_ignorable(char) {
      start = start else after_mark
      end = next
    } else if end == at {
      end = next
    }

    at = next
  }

  from = start else end
  Span { before: text[..from], phrase: text[from..end], after: text[end..] }
}

pub fn without_punctuation(text: Str) -> Str { span_of(text).phrase }

// Pasted text can have characters that take no space, such as a soft hyphen.
pub fn without_invisible(text: Str) -> Text {
  if text.is_ascii() { return text }
  unicode.split_where(text, char => unicode.is_default_ignorable(char)).join("")
}

pub fn is_invisible(word: Str) -> Bool {
  word.chars.all(char => unicode.is_default_ignorable(char))
}

// Whether this is a mark that sets words apart. One hyphen or apostrophe inside a word doesn't.
fn is_separator(chars: [Char], at: Size) -> Bool {
  if not unicode.is_punctuation_or_symbol(chars[at]) { return false }
  if not joiners.chars.has(chars[at]) or at == 0 or at == chars.size - 1 { return true }
  unicode.is_punctuation_or_symbol(chars[at - 1]) or unicode.is_punctuation_or_symbol(chars[at + 1])
}

fn spaced_word(word: Str) -> Text {
  chars = without_punctuation(word).char_list()
  var phrase = ""
  for at, char in chars {
    // Ordinary punctuation stays with the word before it, as it would be typed.
    may_begin_word = at > 0 and not punctuation.chars.has(char)
    if may_begin_word and (is_separator(chars, at - 1) or is_separator(chars, at)) {
      phrase.push(' ')
    }

    phrase.push_char(char)
  }

  with_phrase(word, phrase)
}

// The line with a space wherever only punctuation or a symbol sets two words apart.
pub fn spaced(line: Str) -> Text { line.words().map(word => spaced_word(word)).join(" ") }

fn phrase_at(words: [Str], from: Size, count: Size) -> Text {
  without_punctuation(words[from..from + count].join(" "))
}

// Every phrase in the line that has at most `max_words`.
pub fn all_in(line: Str, max_words: Size) -> List<Text> {
  claim every from in 0..line.word_list().size {
    every count in 1..=min(max_words, line.word_list().size - from) {
      result.has(phrase_at(line.words().list(), from, count))
    }
  }

  words = line.words().list()
  var found = List<Text>()
  for from in 0..words.size {
    for count in 1..=min(max_words, words.size - from) { found.push(phrase_at(words, from, count)) }
  }

  found
}

// One or more of a line's words, and what's sent for them, which may be the same.
pub data Rewrite { typed: Text, sent: Text }

pub fn Rewrite.is_replaced(self) -> Bool { @sent != @typed }

// The text with `new` in place of its phrase, and the punctuation around that kept.
pub fn with_phrase(text: Str, new: Str) -> Text {
  span = span_of(text)
  "{span.before}{new}{span.after}"
}

// The rewrites stand for all of the line's words, each once and in order.
pub spec fn cover(rewrites: [Rewrite], line: Str) -> Bool {
  rewrites.map(rewrite => rewrite.typed.bytes).join(" ") == line.word_list().join(" ")
}

// A phrase that has a replacement, at the words `from..to` of a line. Only those that can be seen
// count toward `word_count`.
data Match { from: Size, to: Size, word_count: Size, rewrite: Rewrite } where from < to

// Every phrase of up to `max_words` that has a replacement.
fn matches_in(words: [Str], max_words: Size, replacement: fn(Str) -> Text?) -> List<Match> {
  claim every found in result {
    found.to <= words.size
      and found.rewrite.typed == words[found.from..found.to].join(" ")
      and replacement(without_punctuation(found.rewrite.typed)) is some(new)
      and found.rewrite.sent == with_phrase(found.rewrite.typed, new)
  }

  var matches = List<Match>()
  for from in 0..words.size {
    if is_invisible(words[from]) { continue }
    var word_count: Size = 0
    for to in from + 1..=words.size {
      if is_invisible(words[to - 1]) { continue }
      if word_count == max_words { break }
      word_count += 1
      typed = words[from..to].join(" ")
      new = replacement(without_punctuation(typed)) else continue
      sent = with_phrase(typed, new)
      matches.push(Match { from, to, word_count, rewrite: Rewrite { typed, sent } })
    }
  }

  matches
}

spec fn Match.overlaps(self, other: Match) -> Bool { @from < other.to and other.from < @to }

// It has more words, or as many and starts no later.
spec fn Match.ranks_with(self, other: Match) -> Bool {
  @word_count > other.word_count or (@word_count == other.word_count and @from <= other.from)
}

// Chooses among the matches in a line of `size` words.
fn longest_first(matches: [Match], size: Size) -> List<Match> {
  require every found in matches { found.to <= size }
  claim every taken in result { matches.has(taken) }
  claim every one in result {
    every other in result { one == other or not one.overlaps(other) }
  }

  // Each is taken, or passed over for one that overlaps it and has at least as many words.
  claim every found in matches {
    any taken in result { taken.overlaps(found) and taken.ranks_with(found) }
  }

  var chosen = List<Match>(), is_taken = List.filled(size, false)
  ranked = matches.sorted_by(found => (-found.word_count, found.from))
  for done, found in ranked {
    invariant every taken in chosen { ranked[..done].has(taken) }
    invariant every at in 0..size {
      is_taken[at] == any taken in chosen { taken.from <= at < taken.to }
    }

    invariant every earlier in ranked[..done] {
      any taken in chosen { taken.overlaps(earlier) and taken.ranks_with(earlier) }
    }

    if is_taken[found.from..found.to].has(true) { continue }
    prove every taken in chosen { not taken.overlaps(found) } by {
      prove not is_taken[min(max(taken.from, found.from), found.to - 1)]
    }

    is_taken[found.from..found.to].fill(true)
    chosen.push(found)
  }

  chosen
}

// Replaces phrases from the longest to the shortest. What's put in is never replaced again.
pub fn replace_all(line: Str, max_words: Size, replacement: fn(Str) -> Text?) -> List<Rewrite> {
  claim cover(result, line)
  claim every rewrite in result {
    rewrite.sent == rewrite.typed
      or (replacement(without_punctuation(rewrite.typed)) is some(new)
        and rewrite.sent == with_phrase(rewrite.typed, new))
  }

  words = line.words().list()
  chosen = longest_first(matches_in(words, max_words, replacement), words.size)
  by_start = Map.of(chosen, taken => (taken.from, copy taken))
  var rewrites = List<Rewrite>(), from = 0
  while from < words.size {
    invariant 0 <= from <= words.size and rewrites.is_empty() == (from == 0)
    invariant rewrites.map(rewrite => rewrite.typed.bytes).join(" ")
      == line.word_list()[..from].join(" ")

    taken = by_start.get(from)
    to = taken?.to else from + 1
    proof join_in_two(line.word_list(), from, to)
    rewrites.push(taken?.rewrite else Rewrite { typed: words[from], sent: words[from] })
    from = to
  }

  rewrites
}

proof fn join_in_two(words: [List<u8>], middle: Int, end: Int) {
  require 0 <= middle < end <= words.size
  claim middle == 0
    or words[..end].join(" ") == words[..middle].join(" ") + " " + words[middle..end].join(" ")

  if middle + 1 < end { join_in_two(words, middle, end - 1) }
}

expect all_in("(car park), ok", 2) == ["car", "car park", "park", "park), ok", "ok"]
expect spaced("(pulse:no), *w/o* isn't S-bend") == "(pulse: no), * w / o * isn't S-bend"
