// Cuts up a detail that's too long for one part. Both sides of each cut are marked, so that nobody
// takes a piece for the whole.
//
// `piece_end` chooses each cut in these steps, none of which moves it forward:
// 1. It starts after as many words as fit.
// 2. If cuts are at clauses, it moves to the last clause's end, unless that would lose over half.
// 3. If it's inside a negation, it moves to just before that. If the negation begins the piece, or
//    began before it, the cut stays, and the negation is divided. No clause ends inside one.
// 4. If it's inside a spaced number that one part could hold, it moves to just before that. This
//    never undoes step 3: a negation that overlaps the number goes with it, or else the cut stays.
part proofs/pieces

import ./clauses { ClauseEnd }
import ./negations { Word }
import ./page { Field, escaped_size, field_size, text_width }
import ./spaced_numbers

const mark = "..."

// This has to be as wide as `mark`. `fitting_count` leaves one width for either, and so a detail's
// first clauses are cut where more of it would be. `plan_longest_trim` relies on that.
const trim_mark = "(+)"

expect trim_mark.size == mark.size

// A detail in the words that are sent. The last isn't tied to a next word, and nor is a clause's.
pub data Wording {
  tag: Char,
  words: List<Word>,
  clause_ends: List<ClauseEnd> = [],  // in order: where it may be trimmed, and is best cut
  is_trimmed: Bool = false,           // these are only the detail's first clauses
}
  where words.is_empty() or not words[words.size - 1].is_tied,
    every end in clause_ends {
      0 < end.sent <= words.size and not words[end.sent - 1].is_tied
    }

pub fn Wording.trimmed_at(self, end: ClauseEnd) -> Wording {
  Wording {
    tag: @tag,
    words: copy @words[..end.sent],
    clause_ends: @clause_ends.filter(earlier => earlier.sent < end.sent),
    is_trimmed: true,
  }
}

// Some of the words, with a mark on each side that has more.
pub spec fn Wording.excerpt_text(self, from: Int, to: Int) -> [u8] {
  opaque

  require 0 <= from <= to <= @words.size

  joined = @words[from..to].map(word => word.text.bytes).join(" ")
  closing = if to < @words.size { "..." } else if @is_trimmed { "(+)" } else { "" }
  (if from > 0 { "..." } else { "" }) + joined + closing
}

// How many bytes of a page those words take up as a piece of their own.
pub spec fn Wording.excerpt_size(self, from: Int, to: Int) -> Int {
  require 0 <= from <= to <= @words.size

  field_size(@tag, @excerpt_text(from, to))
}

fn Wording.excerpt(self, from: Size, to: Size) -> Field {
  require from <= to <= @words.size
  claim result.tag == @tag and result.text.bytes == @excerpt_text(from, to)

  var text: Text = if from > 0 { mark } else { "" }
  text.add(@words[from..to].map(word => word.text[..]).join(" "))
  if to < @words.size { text.add(mark) } else if @is_trimmed { text.add(trim_mark) }
  Field { tag: @tag, text }
}

// Whether a cut after the first `count` words would divide a negation.
pub spec fn Wording.is_in_negation(self, count: Int) -> Bool {
  0 < count < @words.size and @words[count - 1].is_tied
}

pub spec fn Wording.negation_start(self, count: Int) -> Int {
  require 0 <= count <= @words.size
  claim 0 <= result <= count

  if @is_in_negation(count) { @negation_start(count - 1) } else { count }
}

pub spec fn Wording.negation_end(self, count: Int) -> Int {
  require 0 <= count <= @words.size
  decreases @words.size - count
  claim count <= result <= @words.size and not @is_in_negation(result)

  if @is_in_negation(count) { @negation_end(count + 1) } else { count }
}

// The room that the negation around that cut would take as a piece of its own.
pub spec fn Wording.negation_size(self, count: Int) -> Int {
  require 0 <= count <= @words.size

  @excerpt_size(@negation_start(count), @negation_end(count))
}

// Whether a cut after the first `count` words would divide a spaced number.
pub spec fn Wording.is_in_number(self, count: Int) -> Bool {
  0 < count < @words.size and spaced_numbers.is_divided_at(@words, count)
}

pub spec fn Wording.number_start(self, count: Int) -> Int {
  require 0 <= count <= @words.size
  claim 0 <= result <= count

  if @is_in_number(count) { @number_start(count - 1) } else { count }
}

pub spec fn Wording.number_end(self, count: Int) -> Int {
  require 0 <= count <= @words.size
  decreases @words.size - count
  claim count <= result <= @words.size

  if @is_in_number(count) { @number_end(count + 1) } else { count }
}

// A negation begins or ends inside the number around that cut. Only an abbreviation can do that, as
// "0 resp" for "no response" does in "aged 45 0 resp".
pub spec fn Wording.number_overlaps_negation(self, count: Int) -> Bool {
  require 0 <= count <= @words.size

  any inner in @number_start(count) + 1..@number_end(count) {
    not @is_in_negation(inner) and (@is_in_negation(inner - 1) or @is_in_negation(inner + 1))
  }
}

// That cut divides no number that `room` could hold, unless a negation comes first.
pub spec fn Wording.spares_numbers(self, count: Int, room: Int) -> Bool {
  not @is_in_number(count)
    or @excerpt_size(@number_start(count), @number_end(count)) > room
    or @number_overlaps_negation(count)
}

// That cut is inside no negation or spaced number that `room` could hold.
pub spec fn Wording.is_safe_cut(self, count: Int, room: Int) -> Bool {
  (not @is_in_negation(count) or @negation_size(count) > room) and @spares_numbers(count, room)
}

// Cutting at clauses reads better, and cutting at words takes less room.
pub type Cuts = at_clauses | at_words

// Where the piece that begins at `from` ends, if it has `piece_room` and a part of its own would
// have `room`. It's none if no word can go in it, or if it would divide a negation for want of the
// whole room.
fn Wording.piece_end(self, from: Size, piece_room: Int, room: Int, cuts: Cuts) -> Size? {
  require from < @words.size
  proved require @is_safe_cut(from, room)
  claim if result is some(to) {
    from < to <= @words.size and @excerpt_size(from, to) <= piece_room and @is_safe_cut(to, room)
  }

  rest = @words[from..]
  opening = Field { tag: @tag, text: if from == 0 { "" } else { mark } }
  fitting = from + fitting_count(rest, @is_trimmed, piece_room - opening.width())
  if fitting == from { return none }

  at_clause = if cuts is :at_clauses { @back_to_clause(from, fitting) } else { fitting }
  outside_negation = @back_out_of_negation(from, at_clause)
  to = @back_out_of_number(from, outside_negation, room)
  if to == from or (@words[to - 1].is_tied and piece_room < room) { return none }

  proof size_of_excerpt(self, from, to)
  proof if @is_in_negation(to) {
    if @is_in_negation(outside_negation) {
      divided_negation_is_too_long(self, from, to, room)
    } else {
      same_negation(self, from, to)
    }
  }

  to
}

// How many of the first words fit in `room`, along with a mark if any are left over or trimmed off.
fn fitting_count(words: [Word], is_trimmed: Bool, room: Int) -> Size {
  claim result <= words.size and (result == 0 or room_for_first(words, is_trimmed, result) <= room)
  claim every more in result + 1..=words.size { room_for_first(words, is_trimmed, more) > room }

  var count: Size = 0, width = 0
  for at, word in words {
    invariant every more in count + 1..=at { joined_size(words[..more]) + mark.size > room }
    invariant width == if at == 0 { 0 } else { joined_size(words[..at]) }

    width += text_width(word.text) + if at == 0 { 0 } else { 1 }
    if width > room { return count }
    if width + mark.size <= room { count = at + 1 }
  }

  if is_trimmed { count } else { words.size }
}

// Moves the cut at `to` back to the end of a clause, unless the piece would lose over half of its
// words. The detail's own end is no cut, and stays.
fn Wording.back_to_clause(self, from: Size, to: Size) -> Size {
  require from < to <= @words.size
  claim from < result <= to
  claim result == to or (to < @words.size and any end in @clause_ends { end.sent == result })

  if to == @words.size { return to }
  reached = @clause_ends.partition_point(end => end.sent <= to)
  last = @clause_ends[..reached].last() else return to
  if 2 * (last.sent - from) >= to - from { last.sent } else { to }
}

// Moves the cut at `to` back to just before the negation that it's in, if the piece has words
// there.
fn Wording.back_out_of_negation(self, from: Size, to: Size) -> Size {
  require from < to <= @words.size
  claim from < result <= to and (result == to or @is_in_negation(to))

  // It divides a negation only if every cut up to `to` would.
  claim if @is_in_negation(result) {
    result == to and every word in @words[from..to] { word.is_tied }
  }

  last_untied = @words[from..to].find_last_where(word => not word.is_tied) else return to
  from + last_untied + 1
}

// Moves the cut at `to` back to just before the spaced number that it's in, if `room` could hold
// that. A negation that overlaps the number has to go with it, unless it's divided anyway.
fn Wording.back_out_of_number(self, from: Size, to: Size, room: Int) -> Size {
  require from < to <= @words.size
  claim from <= result <= to and (result == to or @is_in_number(to))
  claim if @spares_numbers(from, room) { @spares_numbers(result, room) }
  claim if @is_in_negation(result) and not @is_in_negation(to) {
    every count in from..=result { @is_in_negation(count) }
  }

  if not spaced_numbers.is_divided_at(@words, to) { return to }
  divided_end = @end_of_divided_negation(from, to)
  start = @joined_start(from, to, divided_end) else return to
  end = @joined_end(to, divided_end)
  if @excerpt(start, end).width() <= room { start } else { to }
}

// Up to this point, a cut can only be in a negation that's divided anyway, so negations needn't
// hold words together. It's the end of the one that the last cut divided, if any. If the cut at
// `to` divides one too, no negation counts, and it's the end of the detail.
fn Wording.end_of_divided_negation(self, from: Size, to: Size) -> Size {
  require from < to <= @words.size
  claim if @is_in_negation(to) {
    result == @words.size
  } else {
    from <= result <= to
      and not @is_in_negation(result)
      and every count in from..result { @is_in_negation(count) }
  }

  if @words[to - 1].is_tied { return @words.size }
  var end = from
  while end > 0 and @words[end - 1].is_tied { end += 1 }

  end
}

// Whether that cut would divide a spaced number, or a negation after `divided_end`.
fn Wording.is_joined_at(self, count: Size, divided_end: Size) -> Bool {
  require count <= @words.size
  claim result == (@is_in_number(count) or (count > divided_end and @is_in_negation(count)))

  spaced_numbers.is_divided_at(@words, count) or (count > divided_end and @words[count - 1].is_tied)
}

// Where the words that are joined across the cut at `to` start. It's none if that's before `from`.
fn Wording.joined_start(self, from: Size, to: Size, divided_end: Size) -> Size? {
  require from < to <= @words.size
  proved require @is_in_number(to) and (divided_end == @words.size or not @is_in_negation(to))
  claim if result is some(start) {
    from <= start <= to
      and not @is_joined_at(start, divided_end)
      and (@number_overlaps_negation(to) or start == @number_start(to))
  } else {
    @number_overlaps_negation(to) or (@is_in_number(from) and @shares_number(from, to))
  }

  var start = to
  while @is_joined_at(start, divided_end) {
    invariant @number_overlaps_negation(to)
      or (@shares_number(start, to) and @number_start(start) == @number_start(to))

    if start == from { return none }
    start -= 1
  }

  start
}

// Where those words end.
fn Wording.joined_end(self, to: Size, divided_end: Size) -> Size {
  require to <= @words.size
  proved require @is_in_number(to) and (divided_end == @words.size or not @is_in_negation(to))
  claim to <= result <= @words.size
  claim @number_overlaps_negation(to) or result == @number_end(to)

  var end = to
  while @is_joined_at(end, divided_end) {
    invariant @number_overlaps_negation(to)
      or (@shares_number(end, to) and @number_end(end) == @number_end(to))

    end += 1
  }

  end
}

// The words `from..to` of a detail.
pub data Piece { from: Size, to: Size, field: Field, divides_negation: Bool = false }

pub spec fn Wording.has_piece(self, piece: Piece) -> Bool {
  piece.from <= piece.to <= @words.size
    and piece.divides_negation == @is_in_negation(piece.to)
    and piece.field.tag == @tag
    and piece.field.text.bytes == @excerpt_text(piece.from, piece.to)
}

// Where the piece after these has to begin.
pub spec fn end_of(pieces: [Piece]) -> Int {
  if pieces.size == 0 { 0 } else { pieces[pieces.size - 1].to }
}

// The pieces have all of the words, each once and in order.
pub spec fn Wording.is_cut_into(self, pieces: [Piece]) -> Bool {
  end_of(pieces) == @words.size
    and every at, piece in pieces { @has_piece(piece) and piece.from == end_of(pieces[..at]) }
}

// No piece ends inside a negation or a spaced number that `room` could hold.
pub spec fn Wording.cuts_safely(self, pieces: [Piece], room: Int) -> Bool {
  every piece in pieces { @is_safe_cut(piece.to, room) }
}

pub fn Wording.whole(self) -> Piece {
  claim @is_cut_into([result])

  Piece { from: 0, to: @words.size, field: @excerpt(0, @words.size) }
}

// Returns pieces that fit in `room`, or for the first in `first_room`. A word is never cut, so it
// returns none if one doesn't fit. It does so too rather than divide a negation or a spaced number
// to fit `first_room`.
pub fn cut(detail: Wording, first_room: Int, room: Int, cuts: Cuts) -> List<Piece>? {
  claim if result is some(pieces) { detail.cuts_safely(pieces, room) }
  claim if result is some(pieces) {
    detail.is_cut_into(pieces) and pieces.size <= detail.words.size
  }

  claim if result is some(pieces) {
    every piece in pieces {
      field_size(piece.field.tag, piece.field.text) <= max(first_room, room)
    }
  }

  var pieces = List<Piece>(), from = 0
  while from < detail.words.size {
    invariant from == end_of(pieces) and pieces.size <= from <= detail.words.size

    to = try detail.piece_end(from, if from == 0 { first_room } else { room }, room, cuts)
    divides_negation = detail.words[to - 1].is_tied
    pieces.push(Piece { from, to, field: detail.excerpt(from, to), divides_negation })
    from = to
  }

  pieces
}
