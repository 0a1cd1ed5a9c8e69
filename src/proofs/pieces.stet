// Why adding up the words' sizes gives the size of the piece that's made from them.
part of pieces

spec fn joined_size(words: [Word]) -> Int { words.sum(word => escaped_size(word.text) + 1) - 1 }

// The room that the first `count` words take, with a mark if any are left over or trimmed off.
spec fn room_for_first(words: [Word], is_trimmed: Bool, count: Int) -> Int {
  require 0 <= count <= words.size

  joined_size(words[..count]) + if count < words.size or is_trimmed { mark.size } else { 0 }
}

proof fn size_of_joined(words: [Word]) {
  require words.size > 0
  claim escaped_size(words.map(word => word.text.bytes).join(" ")) == joined_size(words)

  if words.size > 1 { size_of_joined(words[..words.size - 1]) }
}

proof fn size_of_excerpt(detail: Wording, from: Int, to: Int) {
  require 0 <= from < to <= detail.words.size
  claim detail.excerpt_size(from, to)
    == field_size(detail.tag, if from == 0 { "" } else { mark })
      + room_for_first(detail.words[from..], detail.is_trimmed, to - from)

  size_of_joined(detail.words[from..to])
}

// The piece `from..to` fits, and no piece that began there and ended outside a negation would. So
// its negation either begins with it and is too long, or is the one that the last cut divided.
proof fn divided_negation_is_too_long(detail: Wording, from: Int, to: Int, room: Int) {
  require 0 <= from < to, detail.is_in_negation(to)

  spec rest = detail.words[from..]
  spec opening = field_size(detail.tag, if from == 0 { "" } else { mark })

  require every word in detail.words[from..to] { word.is_tied }
  require every at, word in rest {
    word.is_tied or opening + room_for_first(rest, detail.is_trimmed, at + 1) > room
  }

  require not detail.is_in_negation(from) or detail.negation_size(from) > room

  claim detail.negation_size(to) > room

  if not detail.is_in_negation(from) { size_of_excerpt(detail, from, detail.negation_end(to)) }
}

proof fn same_negation(detail: Wording, from: Int, to: Int) {
  require 0 <= from <= to <= detail.words.size,
    every count in from..=to { detail.is_in_negation(count) }
  claim detail.negation_size(to) == detail.negation_size(from)

  if from < to { same_negation(detail, from, to - 1) }
}

// The cut at `count` is in no other number than the one at `cut`, and in a negation only if that
// is.
spec fn Wording.shares_number(self, count: Int, cut: Int) -> Bool {
  require 0 <= count <= @words.size, 0 <= cut <= @words.size

  (@is_in_negation(cut) or not @is_in_negation(count))
    and (not @is_in_number(count)
      or (@number_start(count) == @number_start(cut) and @number_end(count) == @number_end(cut)))
}
