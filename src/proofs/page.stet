// The sizes of the texts that a page is made from.
part of page

proof fn escaping_adds_a_byte_each(text: [u8], special: u8) {
  decreases text.size

  spec replaced = text.replace([special], ['\\', special])
  claim replaced.size == text.size + text.count(byte => byte == special)
  claim replaced.count(byte => byte == '|') == text.count(byte => byte == '|')

  if text.find_bytes([special]) is some(at) { escaping_adds_a_byte_each(text[at + 1..], special) }
}

proof fn joined_size(texts: [Text]) { claim texts.join("").size == texts.sum(text => text.size) }
