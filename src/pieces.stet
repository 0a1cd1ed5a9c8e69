// Cuts up a detail that's too long for one part. Both sides of each cut are marked, so that nobody
// takes a piece for the whole.
part proofs/pieces

import ./clauses { ClauseEnd }
import ./negations { Word }
import ./page { Field, escaped_size, field_size, text_width }
import ./spaced_numbers

const mark = "..."
const trim_mark = "(+)"  // It has to take the same room as `mark`.

// A detail in the words that are sent. The last isn't tied to a next word, and nor is a clause's.
pub data Wording {
  tag: Char,
  words: List<Word>,
  clause_ends: List<ClauseEnd> = [],  // in order: where it may be trimmed, and is best cut
  is_trimmed: Bool = false,           // these are only the detail's first clauses
}
  where words.is_empty() or not words[words.size - 1].is_tied,
    every end in clause_ends {
      0 < end.sent <= words.size and not words[end.sent - 1].is_tied
    }

pub fn Wording.trimmed_at(self, end: ClauseEnd) -> Wording {
  Wording {
    tag: @tag,
    words: copy @words[..end.sent],
    clause_ends: @clause_ends.filter(earlier => earlier.sent < end.sent),
    is_trimmed: true,
  }
}

// Some of the words, with a mark on each side that has more.
pub spec fn Wording.excerpt_text(self, from: Int, to: Int) -> [u8] {
  opaque

  require 0 <= from <= to <= @words.size

  joined = @words[from..to].map(word => word.text.bytes).join(" ")
  closing = if to < @words.size { "..." } else if @is_trimmed { "(+)" } else { "" }
  (if from > 0 { "..." } else { "" }) + joined + closing
}

// How many bytes of a page those words take up as a piece of their own.
pub spec fn Wording.excerpt_size(self, from: Int, to: Int) -> Int {
  require 0 <= from <= to <= @words.size

  field_size(@tag, @excerpt_text(from, to))
}

fn Wording.excerpt(self, from: Size, to: Size) -> Field {
  require from <= to <= @words.size
  claim result.tag == @tag and result.text.bytes == @excerpt_text(from, to)

  var text: Text = if from > 0 { mark } else { "" }
  text.add(@words[from..to].map(word => word.text[..]).join(" "))
  if to < @words.size { text.add(mark) } else if @is_trimmed { text.add(trim_mark) }
  Field { tag: @tag, text }
}

// Whether a cut after the first `count` words would divide a negation.
pub spec fn Wording.is_in_negation(self, count: Int) -> Bool {
  0 < count < @words.size and @words[count - 1].is_tied
}

pub spec fn Wording.negation_start(self, count: Int) -> Int {
  require 0 <= count <= @words.size
  claim 0 <= result <= count

  if @is_in_negation(count) { @negation_start(count - 1) } else { count }
}

pub spec fn Wording.negation_end(self, count: Int) -> Int {
  require 0 <= count <= @words.size
  decreases @words.size - count
  claim count <= result <= @words.size and not @is_in_negation(result)

  if @is_in_negation(count) { @negation_end(count + 1) } else { count }
}

// The room that the negation around that cut would take as a piece of its own.
pub spec fn Wording.negation_size(self, count: Int) -> Int {
  require 0 <= count <= @words.size

  @excerpt_size(@negation_start(count), @negation_end(count))
}

// Whether a cut after the first `count` words would divide a spaced number.
pub spec fn Wording.is_in_number(self, count: Int) -> Bool {
  0 < count < @words.size and spaced_numbers.is_divided_at(@words, count)
}

pub spec fn Wording.number_start(self, count: Int) -> Int {
  require 0 <= count <= @words.size
  claim 0 <= result <= count

  if @is_in_number(count) { @number_start(count - 1) } else { count }
}

pub spec fn Wording.number_end(self, count: Int) -> Int {
  require 0 <= count <= @words.size
  decreases @words.size - count
  claim count <= result <= @words.size

  if @is_in_number(count) { @number_end(count + 1) } else { count }
}

// A negation begins or ends inside the number around that cut. Only an abbreviation can do that, as
// "0 resp" for "no response" does in "aged 45 0 resp".
pub spec fn Wording.number_overlaps_negation(self, count: Int) -> Bool {
  require 0 <= count <= @words.size

  any inner in @number_start(count) + 1..@number_end(count) {
    not @is_in_negation(inner) and (@is_in_negation(inner - 1) or @is_in_negation(inner + 1))
  }
}

// That cut divides no number that `room` could hold, unless a negation comes first.
pub spec fn Wording.spares_numbers(self, count: Int, room: Int) -> Bool {
  not @is_in_number(count)
    or @excerpt_size(@number_start(count), @number_end(count)) > room
    or @number_overlaps_negation(count)
}

// Cutting at clauses reads better, and cutting at words takes less room.
pub type Cuts = at_clauses | at_words

// How many of the first words fit in `room`, along with a mark if any are left over or trimmed off.
fn fitting_count(words: [Word], is_trimmed: Bool, room: Int) -> Size {
  claim result <= words.size and (result == 0 or room_for_first(words, is_trimmed, result) <= room)
  claim every more in result + 1..=words.size { room_for_first(words, is_trimmed, more) > room }

  var count: Size = 0, width = 0
  for at, word in words {
    invariant every more in count + 1..=at { joined_size(words[..more]) + mark.size > room }
    invariant width == if at == 0 { 0 } else { joined_size(words[..at]) }

    width += text_width(word.text) + if at == 0 { 0 } else { 1 }
    if width > room { return count }
    if width + mark.size <= room { count = at + 1 }
  }

  if is_trimmed { count } else { words.size }
}

// How many of the `count` words at `from` to keep in order to end on a clause. It's none if that
// would lose over half.
fn Wording.clause_count(self, from: Size, count: Size) -> Size? {
  claim if result is some(kept) {
    0 < kept <= count and any end in @clause_ends { end.sent == from + kept }
  }

  reached = @clause_ends.partition_point(end => end.sent <= from + count)
  last = try @clause_ends[..reached].last()
  kept = last.sent - from
  if kept > 0 and 2 * kept >= count { kept } else { none }
}

// How many words make the piece that begins at `from`. It's 0 if not even one fits.
fn Wording.piece_count(self, from: Size, room: Int, cuts: Cuts) -> Size {
  require from <= @words.size

  spec words = @words[from..]
  claim result <= words.size and (result == 0 or room_for_first(words, @is_trimmed, result) <= room)
  claim if result == 0 {
    every count in 1..=words.size { room_for_first(words, @is_trimmed, count) > room }
  }

  // A cut divides a negation only if every cut that fits would.
  claim if 0 < result < words.size and words[result - 1].is_tied {
    every at, word in words {
      word.is_tied or (at >= result and room_for_first(words, @is_trimmed, at + 1) > room)
    }
  }

  rest = @words[from..]
  fitting = fitting_count(rest, @is_trimmed, room)
  if fitting == rest.size { return fitting }
  if cuts is :at_clauses and @clause_count(from, fitting) is some(count) { return count }

  // A cut inside a negation moves back to just before it, unless the negation begins the piece.
  last = rest[..fitting].find_last_where(word => not word.is_tied)
  if last is some(at) { at + 1 } else { fitting }
}

// Whether that cut would divide a spaced number, or a negation after the first `skipped` words.
fn Wording.is_joined_at(self, count: Size, skipped: Size) -> Bool {
  require count <= @words.size
  claim result == (@is_in_number(count) or (count > skipped and @is_in_negation(count)))

  spaced_numbers.is_divided_at(@words, count) or (count > skipped and @words[count - 1].is_tied)
}

// Where the piece `from..to` ends once its cut has moved back out of any spaced number that `room`
// could hold. A negation that overlaps the number has to go with it, unless it's divided anyway.
fn Wording.end_before_number(self, from: Size, to: Size, room: Int) -> Size {
  require from < to <= @words.size
  claim from <= result <= to and (result == to or @is_in_number(to))
  claim if @spares_numbers(from, room) { @spares_numbers(result, room) }
  claim if @is_in_negation(result) and not @is_in_negation(to) {
    every count in from..=result { @is_in_negation(count) }
  }

  if not spaced_numbers.is_divided_at(@words, to) { return to }

  // Up to here, the only negation that the cut can move into is one that's divided anyway.
  var divided_end = if @words[to - 1].is_tied { @words.size } else { from }
  while divided_end > 0 and @words[divided_end - 1].is_tied {
    invariant if @is_in_negation(to) {
      divided_end == @words.size
    } else {
      from <= divided_end <= to and every count in from..divided_end { @is_in_negation(count) }
    }

    divided_end += 1
  }

  var start = to, end = to
  while @is_joined_at(start, divided_end) {
    invariant @number_overlaps_negation(to)
      or (@shares_number(start, to) and @number_start(start) == @number_start(to))

    if start == from { return to }
    start -= 1
  }

  while @is_joined_at(end, divided_end) {
    invariant @number_overlaps_negation(to)
      or (@shares_number(end, to) and @number_end(end) == @number_end(to))

    end += 1
  }

  if @excerpt(start, end).width() <= room { start } else { to }
}

// The words `from..to` of a detail.
pub data Piece { from: Size, to: Size, field: Field, divides_negation: Bool = false }

pub spec fn Wording.has_piece(self, piece: Piece) -> Bool {
  piece.from <= piece.to <= @words.size
    and piece.divides_negation == @is_in_negation(piece.to)
    and piece.field.tag == @tag
    and piece.field.text.bytes == @excerpt_text(piece.from, piece.to)
}

// Where the piece after these has to begin.
pub spec fn end_of(pieces: [Piece]) -> Int {
  if pieces.size == 0 { 0 } else { pieces[pieces.size - 1].to }
}

// The pieces have all of the words, each once and in order.
pub spec fn Wording.is_cut_into(self, pieces: [Piece]) -> Bool {
  end_of(pieces) == @words.size
    and every at, piece in pieces { @has_piece(piece) and piece.from == end_of(pieces[..at]) }
}

// No piece ends inside a negation or a spaced number that `room` could hold.
pub spec fn Wording.cuts_safely(self, pieces: [Piece], room: Int) -> Bool {
  every piece in pieces {
    (not @is_in_negation(piece.to) or @negation_size(piece.to) > room)
      and @spares_numbers(piece.to, room)
  }
}

pub fn Wording.whole(self) -> Piece {
  claim @is_cut_into([result])

  Piece { from: 0, to: @words.size, field: @excerpt(0, @words.size) }
}

// Returns pieces that fit in `room`, or for the first in `first_room`. A word is never cut, so it
// returns none if one doesn't fit. It does so too rather than divide a negation or a spaced number
// to fit `first_room`.
pub fn cut(detail: Wording, first_room: Int, room: Int, cuts: Cuts) -> List<Piece>? {
  claim if result is some(pieces) { detail.cuts_safely(pieces, room) }
  claim if result is some(pieces) {
    detail.is_cut_into(pieces) and pieces.size <= detail.words.size
  }

  claim if result is some(pieces) {
    every piece in pieces {
      field_size(piece.field.tag, piece.field.text) <= max(first_room, room)
    }
  }

  var pieces = List<Piece>(), from = 0
  while from < detail.words.size {
    invariant from == end_of(pieces) and pieces.size <= from <= detail.words.size

    opening = Field { tag: detail.tag, text: if from == 0 { "" } else { mark } }
    spec rest = detail.words[from..]
    piece_room = if from == 0 { first_room } else { room }
    count = detail.piece_count(from, piece_room - opening.width(), cuts)
    if count == 0 { return none }
    to = detail.end_before_number(from, from + count, room)
    if to == from { return none }
    divides_negation = detail.words[to - 1].is_tied
    if divides_negation and piece_room < room { return none }

    proof size_of_excerpt(detail, from, to)
    proof fewer_words_fit(rest, detail.is_trimmed, to - from, count)
    proof if divides_negation {
      if rest[count - 1].is_tied {
        divided_negation_is_too_long(detail, from, to, room)
      } else {
        same_negation(detail, from, to)
      }
    }

    pieces.push(Piece { from, to, field: detail.excerpt(from, to), divides_negation })
    from = to
  }

  pieces
}
