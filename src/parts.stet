// Packs fields into parts, each of which has the same room after its heading.
import ./page { Field }

pub data Part { fields: List<Field>, free: Int }
pub type Parts { pub readonly room: Size, pub readonly list: List<Part> }

// There is always a first part, even if it has nothing but its heading.
pub fn Parts.new(room: Size) -> Parts { Parts { room, list: [Part { fields: [], free: room }] } }

// Puts the field in the first part that has room, or else in a new one if there are fewer than
// `max_parts`. Returns false if neither can take it.
pub fn Parts.place(edit self, field: Field, max_parts: Int) -> Bool {
  width = field.width()
  if @list.find_where(part => width <= part.free) is some(at) {
    @list[at].fields.push(field)
    @list[at].free -= width
    return true
  }

  if width > @room or @list.size >= max_parts { return false }
  @list.push(Part { fields: [field], free: @room - width })
  true
}
