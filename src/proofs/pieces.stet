// Why adding up the words' sizes gives the size of the piece that's made from them.
part of pieces

spec fn joined_size(words: [Word]) -> Int { words.sum(word => escaped_size(word.text) + 1) - 1 }

// The room that the first `count` words take, along with a mark if any are left over.
spec fn room_for_first(words: [Word], count: Int) -> Int {
  require 0 <= count <= words.size

  joined_size(words[..count]) + if count < words.size { mark.size } else { 0 }
}

proof fn size_of_joined(words: [Word]) {
  require words.size > 0
  claim escaped_size(words.map(word => word.text.bytes).join(" ")) == joined_size(words)

  if words.size > 1 { size_of_joined(words[..words.size - 1]) }
}

proof fn size_of_excerpt(detail: Wording, from: Int, to: Int) {
  require 0 <= from < to <= detail.words.size
  claim detail.excerpt_size(from, to)
    == field_size(detail.tag, if from == 0 { "" } else { mark })
      + room_for_first(detail.words[from..], to - from)

  size_of_joined(detail.words[from..to])
  unfold detail.excerpt_text(from, to)
}
