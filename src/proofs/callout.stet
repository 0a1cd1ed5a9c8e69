// Why splitting a text into words and joining them up again keeps its content.
part of callout

proof fn words_keep_content(text: [u8]) {
  require is_utf8(text)
  claim content(text.word_list().join(" ")) == content(text)

  splitting_hides_nothing(text)
  joining_adds_nothing(text.word_list())
}

proof fn splitting_hides_nothing(text: [u8]) {
  require is_utf8(text)
  decreases text.size
  claim every word in text.word_list() { is_utf8(word) }
  claim text.word_list().flat_map(word => content(word)) == content(text)

  if text.size == 0 { return }
  if text.word_start(0) > 0 {
    utf8_chars_around(text, 0, code => not is_space_or_control(code))
    splitting_hides_nothing(text[1..])
  } else {
    end = text.word_end(1)
    utf8_chars_cut(text, end)
    splitting_hides_nothing(text[end..])
  }
}

proof fn joining_adds_nothing(words: [List<u8>]) {
  require every word in words { is_utf8(word) }
  claim is_utf8(words.join(" "))
  claim content(words.join(" ")) == words.flat_map(word => content(word))

  if words.size <= 1 { return }
  before = words[..words.size - 1]
  joining_adds_nothing(before)
  utf8_chars_join(before.join(" ") + " ", words[words.size - 1])
}
