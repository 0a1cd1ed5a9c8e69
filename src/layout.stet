// Divides a callout into numbered parts. Start at `lay_out` in search.stet, which makes several
// attempts and keeps the best. In each, the essentials are placed here, filling.stet adds the
// details, and the parts become pages here.
part search, filling, layout_terms, search_terms, proofs/layout, proofs/rank, proofs/search

import ./callout { Callout }
import ./clauses { ClauseEnd }
import ./page { Field, Page, escaped_size, field_size, tagged, total_size }
import ./parts { Part, Parts, Room, copies, flag_size, gains, holds, holds_in_turn, keeps_flags }
import ./pieces { Piece, Wording }

pub type Count = Int where it >= 1

// Details never add a part beyond `max_parts`, but coordinates and hazards may.
pub data Limits { page_bytes: Count, max_parts: Count? = none }

// How many of the planned parts the details may fill.
fn Limits.parts_for_details(self, planned_parts: Int) -> Int {
  claim result == allowed_parts(self, planned_parts)

  min(planned_parts, @max_parts else planned_parts)
}

// What has to be laid out. `details` are in order of importance, and `trims` is the option
// `--trim`.
pub data Job { callout: read Callout, details: [Wording], limits: Limits, trims: Bool = false }

pub type Reason = word_too_long | no_room

// A detail's first clauses, up to `end`.
pub data Kept { wording: Wording, end: ClauseEnd }

// A detail that isn't cut up has one piece. `first_part` counts from 0.
pub type Fate =
  | sent(first_part: Size, pieces: List<Piece>)
  | trimmed(first_part: Size, pieces: List<Piece>, kept: Kept)
  | omitted(Reason)

pub fn Fate.divides_negation(self) -> Bool {
  self is :sent(_, sent) | :trimmed(_, sent, _) and sent.any(piece => piece.divides_negation)
}

pub data Layout {
  pages: List<Page>,
  fates: List<Fate>,   // one for each detail, in the order that the details were given
  planned_parts: Int,  // 1, 9, 99 and so on: each part left room for a number up to this
  flag: Field?,        // it's on the pages that had room for it
}

// A coordinate or a hazard that's `excess` bytes too long for a part.
pub data Overlong { field: Field, excess: Int }

pub type Refusal = heading_too_long(excess: Int) | essential_too_long(Overlong)

// A page that stands alone has no part number.
fn part_page(callout: Callout, number: Int, total: Int, body: [Field]) -> Page {
  proved require 1 <= number <= total
  claim total == 1 or has_number(result, number, total)
  claim body.is_empty() or result.fields.last() == body.last()
  claim every field: Field {
    field.tag is 'P' | 'M' or result.fields.count_of(field) == body.count_of(field)
  }

  claim every tag: Char {
    tag is 'P' | 'M' or tagged(result.fields, tag) == tagged(body, tag)
  }

  claim result.size()
    == "#|M:".size
      + escaped_size(callout.incident)
      + escaped_size(callout.meeting_point)
      + (if total > 1 { "|P:/".size + digit_count(number) + digit_count(total) } else { 0 })
      + total_size(body)

  proof part_number_size(number, total)
  var fields = List<Field>()
  if total > 1 { fields.push(Field { tag: 'P', text: "{number}/{total}" }) }
  fields.push(callout.meeting_field())
  fields.extend(body)
  Page { incident: callout.incident, fields }
}

// The bytes that are left after the longest heading of `total` parts. It's negative if that heading
// doesn't fit.
fn room(callout: Callout, limits: Limits, total: Int) -> Int {
  proved require total >= 1
  claim result == capacity(callout, limits, total)

  limits.page_bytes - part_page(callout, total, total, []).encoded().size
}

// The longest essential, if it doesn't fit in `room`.
fn overlong_essential(callout: Callout, room: Int) -> Overlong? {
  claim if result is some(named) {
    is_widest_excess(callout, room, named.field, named.excess)
  } else {
    not has_too_wide(callout, room)
  }

  widest = try callout.essentials().max_by(field => field.width())
  if widest.width() <= room { return none }
  Overlong { field: widest, excess: widest.width() - room }
}

// The longest essential, if it wouldn't fit a part numbered "1/2".
pub fn too_long_to_number(callout: Callout, limits: Limits) -> Overlong? {
  overlong_essential(callout, room(callout, limits, 2))
}

fn refusal(callout: Callout, room: Int) -> Refusal? {
  claim (result is none) == each_fits(callout.essential_fields(), room)
  claim if result is some(:essential_too_long(named)) {
    is_widest_excess(callout, room, named.field, named.excess)
  } else {
    not has_too_wide(callout, room)
  }

  if overlong_essential(callout, room) is some(overlong) { return :essential_too_long(overlong) }
  if room < 0 { :heading_too_long(-room) } else { none }
}

// Returns none if they don't fit in `planned_parts`.
fn place_essentials(callout: Callout, limits: Limits, planned_parts: Int) -> Parts? {
  proved require planned_parts >= 1
  claim if essentials_fit(callout, limits, planned_parts) { result is not none }
  claim if result is some(parts) {
    parts.room == capacity(callout, limits, planned_parts)
      and parts.flag is none
      and parts.list.size <= min(planned_parts, callout.essential_fields().size + 1)
      and every field in callout.essential_fields() { holds(parts.list, field) }
  }

  claim if result is some(parts) { gains([], parts.list, callout.essential_fields()) }

  var parts = Parts(try Room.of(room(callout, limits, planned_parts)))
  essentials = callout.essentials()
  for at, field in essentials {
    invariant every placed in essentials[..at] { holds(parts.list, placed) }
    invariant parts.list.size <= max(at, 1)
    invariant gains([], parts.list, essentials[..at])
    invariant parts.list[0].free >= parts.room - total_size(essentials[..at])
    invariant parts.list[0].cut_piece is none

    parts.put(try parts.find_room(field, planned_parts), [field])
  }

  parts
}

fn numbered_pages(callout: Callout, parts: Parts) -> List<Page> {
  claim result.size == parts.list.size
  claim every page in result {
    page.incident == callout.incident and page.fields.has(callout.meeting_field())
  }

  claim every field: Field {
    if holds(parts.list, field) { carries(result, field) }
  }

  claim every at, page in result { result.size == 1 or has_number(page, at + 1, result.size) }
  claim every limits: Limits {
    if parts.full_room() <= capacity(callout, limits, result.size) {
      every page in result { page.size() <= limits.page_bytes }
    }
  }

  claim every at, part in parts.list {
    every field in part.fields { result[at].fields.has(field) }
  }

  claim every at, part in parts.list {
    if parts.flag is not none and part.free >= 0 { result[at].fields.last() == parts.flag }
  }

  claim every field: Field {
    field.tag is 'P' | 'M'
      or parts.flag == field
      or result.sum(page => page.fields.count_of(field)) == copies(parts.list, field)
  }

  claim show_in_order(result, parts)

  var pages = List<Page>()
  for at in 0..parts.list.size {
    pages.push(part_page(callout, at + 1, parts.list.size, parts.body(at)))
  }

  pages
}
