// Writes the pagers' format, which legacy/pager.py describes.

pub data Field { tag: Char, text: Text }
pub data Page { incident: Text, fields: List<Field> }

fn escaped(text: Str) -> Text { text.replace("\\", "\\\\").replace("|", "\\|") }

fn Field.encoded(self) -> Text { "|{@tag}:{escaped(@text)}" }

pub fn Page.encoded(self) -> Text {
  "#{escaped(@incident)}" + @fields.map(field => field.encoded()).join("")
}

// How many bytes of a page the field takes up.
pub fn Field.width(self) -> Size { @encoded().size }

// How many bytes the text takes up inside a field.
pub fn text_width(text: Str) -> Size { escaped(text).size }
