// Writes the pagers' format, which legacy/pager.py describes.
part proofs/page

pub data Field { tag: Char, text: Text }
pub data Page { incident: Text, fields: List<Field> }

// The format puts a backslash before each bar and each backslash.
pub spec fn escaped_size(text: [u8]) -> Int {
  claim result >= text.size

  text.size + text.count(byte => byte == '|') + text.count(byte => byte == '\\')
}

// A field is a bar, its tag, a colon and its text.
pub spec fn field_size(tag: Char, text: [u8]) -> Int { 2 + tag.utf8_size() + escaped_size(text) }

pub spec fn total_size(fields: [Field]) -> Int {
  fields.sum(field => field_size(field.tag, field.text))
}

pub spec fn Page.size(self) -> Int { 1 + escaped_size(@incident) + total_size(@fields) }

pub spec fn tagged(fields: [Field], tag: Char) -> [Field] {
  fields.filter(field => field.tag == tag)
}

fn escaped(text: Str) -> Text {
  claim result.size == escaped_size(text) by {
    escaping_adds_a_byte_each(text, '\\')
    escaping_adds_a_byte_each(text.bytes.replace("\\", "\\\\"), '|')
  }

  text.replace("\\", "\\\\").replace("|", "\\|")
}

fn Field.encoded(self) -> Text {
  claim result.size == field_size(@tag, @text)

  "|{@tag}:{escaped(@text)}"
}

pub fn Page.encoded(self) -> Text {
  claim result.size == @size()

  fields = @fields.map(field => field.encoded())
  proof joined_size(fields)
  "#{escaped(@incident)}" + fields.join("")
}

// How many bytes of a page the field takes up.
pub fn Field.width(self) -> Size {
  claim result == field_size(@tag, @text)

  @encoded().size
}

// How many bytes the text takes up inside a field.
pub fn text_width(text: Str) -> Size {
  claim result == escaped_size(text)

  escaped(text).size
}
