// Packs fields into parts, each of which has the same room after its heading.
import ./page { Field, field_size, total_size }

pub type Room = Int where it >= 0
pub data Part { fields: List<Field>, free: Int }

pub type Parts { pub readonly room: Room, pub readonly list: List<Part> }
  claim @list.size >= 1
  claim every part in @list {
    0 <= part.free and part.free == @room - total_size(part.fields)
  }

pub spec fn holds(list: [Part], field: Field) -> Bool {
  any part in list { part.fields.has(field) }
}

// There is always a first part, even if it has nothing but its heading.
pub fn Parts.new(room: Room) -> Parts { Parts { room, list: [Part { fields: [], free: room }] } }

fn Parts.add_to(edit self, at: Size, field: Field) {
  proved require at < @list.size and field_size(field.tag, field.text) <= @list[at].free
  claim holds(@list, field)
  claim every kept: Field {
    if holds(old @list, kept) { holds(@list, kept) }
  }

  edit part = @list[at]
  part.fields.push(field)
  part.free -= field.width()
}

fn Parts.add_part(edit self, field: Field) {
  proved require field_size(field.tag, field.text) <= @room
  claim holds(@list, field)
  claim every kept: Field {
    if holds(old @list, kept) { holds(@list, kept) }
  }

  @list.push(Part { fields: [field], free: @room - field.width() })
}

// Puts the field in the first part that has room, or else in a new one if there are fewer than
// `max_parts`. Returns false if neither can take it.
pub fn Parts.place(edit self, field: Field, max_parts: Int) -> Bool {
  spec size = field_size(field.tag, field.text)
  claim result
    == ((any part in old @list { size <= part.free })
      or (size <= @room and old @list.size < max_parts))
  claim old @list.size <= @list.size <= min(old @list.size + 1, max(old @list.size, max_parts))
  claim @list[0].free >= old @list[0].free - size
  claim if result { holds(@list, field) }
  claim every kept: Field {
    if holds(old @list, kept) { holds(@list, kept) }
  }

  width = field.width()
  if @list.find_where(part => width <= part.free) is some(at) {
    @add_to(at, field)
    return true
  }

  if width > @room or @list.size >= max_parts { return false }
  @add_part(field)
  true
}

pub fn Parts.free_in_last(self) -> Int { @list[@list.size - 1].free }

// Puts the pieces on consecutive parts, beginning with the last one if that has room, and is empty
// or may be shared. If that would add a part beyond `max_parts`, it returns false and places none.
pub fn Parts.place_in_turn(edit self, pieces: [Field], max_parts: Int, may_share: Bool) -> Bool {
  proved require every piece in pieces { field_size(piece.tag, piece.text) <= @room }
  claim every kept: Field {
    if holds(old @list, kept) { holds(@list, kept) }
  }

  first = pieces.first() else return true
  shares_last = first.width() <= @free_in_last() and (may_share or @free_in_last() == @room)
  on_new_parts = if shares_last { pieces[1..] } else { pieces }
  if on_new_parts.size > max(max_parts - @list.size, 0) { return false }

  if shares_last { @add_to(@list.size - 1, first) }
  for piece in on_new_parts { @add_part(piece) }
  true
}
