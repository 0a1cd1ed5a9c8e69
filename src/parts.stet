// Packs fields into parts, each of which has the same room after its heading.
import ./page { Field, field_size, total_size }

pub type Room = Int where it >= 0
pub data Part { fields: List<Field>, free: Int }

pub type Parts { pub readonly room: Room, pub readonly list: List<Part> }
  claim @list.size >= 1
  claim every part in @list {
    0 <= part.free and part.free == @room - total_size(part.fields)
  }

pub spec fn holds(list: [Part], field: Field) -> Bool {
  any part in list { part.fields.has(field) }
}

pub spec fn copies(list: [Part], field: Field) -> Int {
  list.sum(part => part.fields.count_of(field))
}

// Whatever was on a part is still on it.
pub spec fn keeps(before: [Part], after: [Part]) -> Bool {
  before.size <= after.size and every at, part in before {
    every field in part.fields { after[at].fields.has(field) }
  }
}

// The parts have gained these fields, and nothing else has changed.
pub spec fn gains(before: [Part], after: [Part], added: [Field]) -> Bool {
  keeps(before, after) and every field: Field {
    copies(after, field) == copies(before, field) + added.count_of(field)
  }
}

// The fields are on consecutive parts, beginning with `first`.
pub spec fn holds_in_turn(list: [Part], first: Size, fields: [Field]) -> Bool {
  every at, field in fields {
    first + at < list.size and list[first + at].fields.has(field)
  }
}

// There is always a first part, even if it has nothing but its heading.
pub fn Parts.new(room: Room) -> Parts { Parts { room, list: [Part { fields: [], free: room }] } }

fn Parts.add_to(edit self, at: Size, field: Field) {
  proved require at < @list.size and field_size(field.tag, field.text) <= @list[at].free
  claim @list.size == old @list.size and @list[at].fields.has(field)
  claim gains(old @list, @list, [field])

  edit part = @list[at]
  part.fields.push(field)
  part.free -= field.width()
}

fn Parts.add_part(edit self, field: Field) {
  proved require field_size(field.tag, field.text) <= @room
  claim @list.size == old @list.size + 1 and @list[@list.size - 1].fields.has(field)
  claim gains(old @list, @list, [field])

  @list.push(Part { fields: [field], free: @room - field.width() })
}

// Puts the field in the first part that has room, or else in a new one if there are fewer than
// `max_parts`. Returns that part's position, or none if neither can take it.
pub fn Parts.place(edit self, field: Field, max_parts: Int) -> Size? {
  spec size = field_size(field.tag, field.text)
  spec fits_a_gap = any part in old @list { size <= part.free }
  claim (result is not none) == (fits_a_gap or (size <= @room and old @list.size < max_parts))
  claim @list.size <= min(old @list.size + 1, max(old @list.size, max_parts))
  claim @list[0].free >= old @list[0].free - size
  claim gains(old @list, @list, if result is none { [] } else { [field] })
  claim if result is some(at) { at < @list.size and @list[at].fields.has(field) }

  width = field.width()
  if @list.find_where(part => width <= part.free) is some(at) {
    @add_to(at, field)
    return at
  }

  if width > @room or @list.size >= max_parts { return none }
  @add_part(field)
  @list.size - 1
}

pub fn Parts.free_in_last(self) -> Int { @list[@list.size - 1].free }

// Puts the pieces on consecutive parts, beginning with the last one if that has room, and is empty
// or may be shared. Returns the position of the first piece's part. If that would add a part beyond
// `max_parts`, it places nothing and returns none.
pub fn Parts.place_in_turn(edit self, pieces: [Field], max_parts: Int, may_share: Bool) -> Size? {
  require not pieces.is_empty()
  proved require every piece in pieces { field_size(piece.tag, piece.text) <= @room }
  claim @list.size <= max(old @list.size, max_parts)
  claim gains(old @list, @list, if result is none { [] } else { pieces })
  claim if result is some(first) { holds_in_turn(@list, first, pieces) }

  shares_last = pieces[0].width() <= @free_in_last() and (may_share or @free_in_last() == @room)
  first = if shares_last { @list.size - 1 } else { @list.size }
  if first + pieces.size > max(max_parts, @list.size) { return none }

  for at, piece in pieces {
    invariant if at == 0 { @list == old @list } else { @list.size == first + at }

    if at == 0 and shares_last { @add_to(first, piece) } else { @add_part(piece) }
  }

  first
}
