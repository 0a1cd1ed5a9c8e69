// Packs fields into parts, each of which has the same room after its heading.
import ./page { Field, field_size, tagged, total_size }

pub type Room = Int where it >= 0

// Once there's a flag, `free` is what's left beside it. That's negative if the part had no room for
// the flag, so nothing more can go on a part that lacks one. `cut_piece` is the field whose detail
// goes on in the next part.
pub data Part { fields: List<Field>, free: Int, cut_piece: Field? = none }

// The next part would seem to continue a field that followed a cut piece of its own kind.
pub fn Part.accepts(self, tag: Char) -> Bool { @cut_piece?.tag != tag }

// `room` is what an empty part can hold, beside any flag.
pub type Parts { pub readonly room: Int, pub readonly list: List<Part>, pub readonly flag: Field? }
  claim @list.size >= 1
  claim @full_room() >= 0
  claim every part in @list {
    0 <= part.free + flag_size(@flag) and part.free == @room - total_size(part.fields)
  }

  claim @list[@list.size - 1].cut_piece is none
  claim every part in @list {
    if part.cut_piece is some(piece) { tagged(part.fields, piece.tag).last() == piece }
  }

pub spec fn flag_size(flag: Field?) -> Int {
  if flag is some(field) { field_size(field.tag, field.text) } else { 0 }
}

pub spec fn Parts.full_room(self) -> Int { @room + flag_size(@flag) }

pub spec fn holds(list: [Part], field: Field) -> Bool {
  any part in list { part.fields.has(field) }
}

pub spec fn copies(list: [Part], field: Field) -> Int {
  list.sum(part => part.fields.count_of(field))
}

// Whatever was on a part is still on it, and it has the same first field and cut piece.
pub spec fn keeps(before: [Part], after: [Part]) -> Bool {
  before.size <= after.size and every at, part in before {
    (part.fields.is_empty() or after[at].fields.first() == part.fields[0])
      and (part.cut_piece is none or after[at].cut_piece == part.cut_piece)
      and every field in part.fields { after[at].fields.has(field) }
  }
}

// The parts have gained these fields, and nothing else has changed.
pub spec fn gains(before: [Part], after: [Part], added: [Field]) -> Bool {
  keeps(before, after) and every field: Field {
    copies(after, field) == copies(before, field) + added.count_of(field)
  }
}

// The fields are on consecutive parts, beginning with `first`. Each but the last is its part's cut
// piece, and each but the first begins its part.
pub spec fn holds_in_turn(list: [Part], first: Int, fields: [Field]) -> Bool {
  every at, field in fields {
    0 <= first + at < list.size
      and list[first + at].fields.has(field)
      and (at == fields.size - 1 or list[first + at].cut_piece == field)
      and (at == 0 or list[first + at].fields.first() == field)
  }
}

// Each part that had room for the flag still has.
pub spec fn keeps_flags(before: [Part], after: [Part]) -> Bool {
  before.size <= after.size and every at, part in before { part.free < 0 or after[at].free >= 0 }
}

// There is always a first part, even if it has nothing but its heading.
pub fn Parts.new(room: Room) -> Parts {
  Parts { room, list: [Part { fields: [], free: room }], flag: none }
}

// Gives the flag to each part that has room for it, and to each that's added later. Only the first
// flag counts.
pub fn Parts.raise_flag(edit self, flag: Field) {
  claim if old @flag is none { @flag == flag } else { self == old self }
  claim @full_room() == (old self).full_room()
  claim @list.size == old @list.size and gains(old @list, @list, [])

  if @flag is not none { return }
  width = flag.width()
  @flag = flag
  @room -= width
  for edit part in @list { part.free -= width }
}

// What follows the heading on that part's page.
pub fn Parts.body(self, at: Size) -> List<Field> {
  require at < @list.size

  var fields = copy @list[at].fields
  if @flag is some(flag) and @list[at].free >= 0 { fields.push(flag) }
  fields
}

fn Parts.add_to(edit self, at: Size, field: Field) {
  proved require at < @list.size and field_size(field.tag, field.text) <= @list[at].free
  proved require @list[at].accepts(field.tag)
  claim @list.size == old @list.size and @list[at].fields.last() == field
  claim @list[at].cut_piece == old @list[at].cut_piece
  claim gains(old @list, @list, [field])
  claim @list[at].free == old @list[at].free - field_size(field.tag, field.text)
  claim every other, part in old @list { other == at or @list[other] == part }

  edit part = @list[at]
  part.fields.push(field)
  part.free -= field.width()
}

fn Parts.add_part(edit self, field: Field) {
  proved require field_size(field.tag, field.text) <= @room
  claim @list.size == old @list.size + 1 and @list[@list.size - 1].fields == [field]
  claim gains(old @list, @list, [field])

  @list.push(Part { fields: [field], free: @room - field.width() })
}

// The first field may go on the part at `first`, and each of the others on a new one.
pub spec fn Parts.has_room_for(self, first: Int, fields: [Field]) -> Bool {
  0 <= first <= @list.size and every at, field in fields {
    size = field_size(field.tag, field.text)
    if first + at < @list.size {
      at == 0 and size <= @list[first].free and @list[first].accepts(field.tag)
    } else {
      size <= @room
    }
  }
}

// The position of the first part that accepts the field and has room for it, or else of a new one
// if there are fewer than `max_parts`.
pub fn Parts.find_room(self, field: Field, max_parts: Int) -> Size? {
  spec size = field_size(field.tag, field.text)
  spec fits_a_gap = any part in @list { size <= part.free and part.accepts(field.tag) }
  claim (result is not none) == (fits_a_gap or (size <= @room and @list.size < max_parts))
  claim if result is some(at) {
    @has_room_for(at, [field]) and at < max(@list.size, max_parts)
  }

  width = field.width()
  if @list.find_where(part => width <= part.free and part.accepts(field.tag)) is some(at) {
    return at
  }

  if width > @room or @list.size >= max_parts { return none }
  @list.size
}

pub fn Parts.free_in_last(self) -> Int { @list[@list.size - 1].free }

// Where the pieces would begin on consecutive parts. That's the last part if it has room, and is
// empty or may be shared, or else a new one. It's none if they'd add a part beyond `max_parts`.
pub fn Parts.find_room_in_turn(self, pieces: [Field], max_parts: Int, may_share: Bool) -> Size? {
  require not pieces.is_empty()
  proved require every piece in pieces { field_size(piece.tag, piece.text) <= @room }
  claim if result is some(first) {
    @has_room_for(first, pieces) and first + pieces.size <= max(@list.size, max_parts)
  }

  shares_last = pieces[0].width() <= @free_in_last() and (may_share or @free_in_last() == @room)
  first = if shares_last { @list.size - 1 } else { @list.size }
  if first + pieces.size > max(max_parts, @list.size) { return none }
  first
}

// Puts a whole field, or one detail's pieces, on consecutive parts beginning with `first`, and adds
// the parts that this takes.
pub fn Parts.put(edit self, first: Size, fields: [Field]) {
  proved require @has_room_for(first, fields)
  claim @list.size == max(old @list.size, first + fields.size)
  claim @list[0].free >= old @list[0].free - total_size(fields)
  claim gains(old @list, @list, fields)
  claim holds_in_turn(@list, first, fields)
  claim fields.size > 1 or @list[0].cut_piece == old @list[0].cut_piece
  claim keeps_flags(old @list, @list)
    and every at in first..first + fields.size { @list[at].free >= 0 }

  for at, field in fields {
    invariant @list.size == max(old @list.size, first + at)
    invariant holds_in_turn(@list, first, fields[..at])
    invariant at == 0 or @list[first + at - 1].fields.last() == fields[at - 1]

    if first + at < @list.size { @add_to(first + at, field) } else { @add_part(field) }
    if at > 0 { @list[first + at - 1].cut_piece = fields[at - 1] }
  }
}
