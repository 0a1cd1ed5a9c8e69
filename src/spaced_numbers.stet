// Finds the spaced numbers in a detail, such as "07700 900123" and "NN 166 712". One is a whole run
// of two or more words of digits, with the word before them if that's two capitals. Punctuation or
// a plus may come before its first word, and punctuation after a word ends it.
import unicode
import ./negations { Word }

fn is_punctuation(char: Char) -> Bool { unicode.category(char).label.starts_with("P") }

fn without_opening(word: Str) -> Str {
  unicode.split_prefix_where(word, char => char == '+' or is_punctuation(char)).1
}

fn without_closing(word: Str) -> Str { unicode.split_suffix_where(word, is_punctuation).0 }

fn is_digits(word: Str) -> Bool {
  not word.is_empty() and word.bytes.all(byte => byte.is_digit())
}

fn is_two_capitals(word: Str) -> Bool {
  word.size == 2 and word.bytes.all(byte => byte is 'A'..='Z')
}

// Whether a cut after the first `count` words would divide a spaced number.
pub fn is_divided_at(words: [Word], count: Int) -> Bool {
  claim if result { 0 < count < words.size }

  if not 0 < count < words.size { return false }
  before = without_opening(words[count - 1].text)
  after = words[count].text
  if is_digits(before) { return is_digits(without_closing(after)) }

  is_two_capitals(before)
    and is_digits(after)
    and words.get(count + 1) is some(second)
    and is_digits(without_closing(second.text))
}
