// Cuts up a detail that's too long for one part. Both sides of each cut are marked, so that nobody
// takes a piece for the whole.
import ./negations { Word, ends_clause }
import ./page { Field, text_width }

const mark = "..."

// A detail in the words that are sent.
pub data Wording { tag: Char, words: List<Word> }

fn joined(words: [Word]) -> Text { words.map(word => word.text[..]).join(" ") }

pub fn Wording.whole(self) -> Field { Field { tag: @tag, text: joined(@words) } }

// Cutting at clauses reads better, and cutting at words takes less room.
pub type Cuts = at_clauses | at_words

// How many of the first words fit in `room`, along with a mark if any are left over.
fn fitting_count(words: [Word], room: Int) -> Size {
  var count: Size = 0, width = 0
  for at, word in words {
    width += text_width(word.text) + if at == 0 { 0 } else { 1 }
    if width > room { return count }
    if width + mark.size <= room { count = at + 1 }
  }

  words.size
}

// How many of the words to keep in order to end on a clause, unless that would lose over half.
fn clause_count(words: [Word]) -> Size {
  last = words.find_last_where(word => ends_clause(word.text))
  if last is some(at) and 2 * (at + 1) >= words.size { at + 1 } else { words.size }
}

// Returns pieces that fit in `room`, or for the first in `first_room`. A word is never cut, so it
// returns none if one doesn't fit.
pub fn cut(detail: Wording, first_room: Int, room: Int, cuts: Cuts) -> List<Field>? {
  words = detail.words
  var pieces = List<Field>(), from = 0
  while from < words.size {
    var piece = Field { tag: detail.tag, text: if from == 0 { "" } else { mark } }
    rest = words[from..]
    var count = fitting_count(rest, (if from == 0 { first_room } else { room }) - piece.width())
    if count == 0 { return none }
    if count < rest.size and cuts is :at_clauses { count = clause_count(rest[..count]) }

    piece.text.add(joined(rest[..count]))
    if count < rest.size { piece.text.add(mark) }
    pieces.push(piece)
    from += count
  }

  pieces
}
