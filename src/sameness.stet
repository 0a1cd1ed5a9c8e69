// Says when two texts are the same. That depends on why they're compared, so there are four keys.
// Each ignores case, and how an accent was typed.
//
//   key            is for                         and also ignores
//   phrase_key     finding a phrase in a table    invisible characters, the style of an apostrophe
//   look           finding a second meaning       those, the style of a dash, dots, spaces, and
//                                                 the punctuation around the text
//   language_key   choosing a table's rows        invisible characters, the spaces around the text
//   negation_key   finding a negating word        ’ for ', but no other apostrophe
//
// `look` and `language_key` also take ß for ss.
//
// `look` is the loosest, since a false match only costs an abbreviation. A false match by
// `phrase_key` would put in the abbreviation of something that the dispatcher didn't write.
// A row's "meaning" is the `phrase_key` of its phrase, once that's `tidied`.
import unicode
import ./callout { one_line }
import ./phrases { without_invisible, without_punctuation }

// The phrase has to come with no spaces around it, and is compared with any punctuation that it
// has.
pub fn phrase_key(phrase: Str) -> Text {
  var seen = ""
  for char in without_invisible(phrase).chars {
    // An invisible word leaves two spaces.
    if char != ' ' or not seen.ends_with(" ") { seen.push_char(with_plain_apostrophe(char)) }
  }

  folded(seen)
}

// How text looks to a hurried reader, who won't tell "N.E." from "ne", or "cont'd" from "cont’d".
pub fn look(text: Str) -> Text {
  var seen = ""
  for char in unicode.name_key(without_punctuation(without_invisible(text))).chars {
    match char {
      '.' | ' ' => {}
      '\u{2010}'..='\u{2015}' | '\u{2212}' => seen.push('-')
      else => seen.push_char(with_plain_apostrophe(char))
    }
  }

  seen
}

// It's empty if the name is blank.
pub fn language_key(name: Str) -> Text { unicode.name_key(tidied(name)) }

// This can't be `phrase_key`, since it has to keep an invisible character, which may be all that
// sets "not" apart from the word before it. And the words that negate end in n't or n’t, with the
// two apostrophes that `phrases.spaced` leaves inside a word. So "isn‘t" and "isnʼt" don't negate.
pub fn negation_key(word: Str) -> Text { folded(word).replace("’", "'") }

// A table's cell, with no invisible characters and no spaces around it. The invisible characters go
// first, since one at either end would keep the space beside it from being trimmed.
pub fn tidied(cell: Str) -> Text { one_line(without_invisible(cell)) }

// This keeps ß apart from ss, since "Maße" and "Masse" are different words.
fn folded(text: Str) -> Text { unicode.fold_simple(unicode.nfc(text)) }

fn with_plain_apostrophe(char: Char) -> Char {
  if char is '‘' | '’' | '\u{2bc}' { '\'' } else { char }
}
