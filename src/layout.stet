// Divides a callout into numbered parts.
part proofs/layout, proofs/rank

import ./callout { Callout }
import ./page { Field, Page, escaped_size, field_size, total_size }
import ./parts { Part, Parts, Room, copies, gains, holds, holds_in_turn, keeps }
import ./pieces { Piece, Wording }

pub type Count = Int where it >= 1

// Details never add a part beyond `max_parts`, but coordinates and hazards may.
pub data Limits { page_bytes: Count, max_parts: Count? = none }

pub type Reason = word_too_long | negation_too_long | no_room

// A detail that's sent whole has one piece. `first_part` counts from 0.
pub type Fate = sent(first_part: Size, pieces: List<Piece>) | omitted(Reason)

pub fn Fate.divides_negation(self) -> Bool {
  self is :sent(_, sent) and sent.any(piece => piece.divides_negation)
}

pub spec fn Fate.fields(self) -> [Field] {
  if self is :sent(_, sent) { sent.map(piece => piece.field) } else { [] }
}

pub data Layout {
  pages: List<Page>,
  fates: List<Fate>,      // one for each detail, in the order that the details were given
  ran_out_of_room: Bool,  // before any detail was withheld, which may have let a lesser one in
}

pub type Refusal = heading_too_long(excess: Int) | essential_too_long(field: Field, excess: Int)

pub Refusal is Shown {
  fn text(self) -> LogLine {
    match self {
      :heading_too_long(excess) =>
        "the incident number and meeting point overfill a part. Bytes to remove: {excess}"
      :essential_too_long(field, excess) =>
        "{field.text} overfills a part, and may not be shortened for you. Bytes to remove: {excess}"
    }
  }
}

// Every page has the heading, and each essential is on some page.
pub spec fn delivers(pages: [Page], callout: Callout) -> Bool {
  pages.size >= 1
    and every page in pages {
      page.incident == callout.incident and page.fields.has(callout.meeting_field())
    }
    and every text in callout.coordinates { carries(pages, Field { tag: 'G', text }) }
    and every text in callout.hazards { carries(pages, Field { tag: 'H', text }) }
}

pub spec fn carries(pages: [Page], field: Field) -> Bool {
  any page in pages { page.fields.has(field) }
}

// If its fate says that the detail was sent, all its words are on consecutive pages, in order.
pub spec fn is_on_pages(pages: [Page], detail: Wording, fate: Fate) -> Bool {
  :sent(first, sent) = fate else return true
  detail.is_cut_into(sent) and every at, piece in sent {
    first + at < pages.size and pages[first + at].fields.has(piece.field)
  }
}

spec fn is_on_parts(list: [Part], detail: Wording, fate: Fate) -> Bool {
  :sent(first, sent) = fate else return true
  detail.is_cut_into(sent) and holds_in_turn(list, first, fate.fields())
}

// Apart from their headings, the pages have the essentials and the pieces that were sent, each
// once, and nothing else. So one field can't pass for two details that are alike.
pub spec fn have_just(pages: [Page], callout: Callout, fates: [Fate]) -> Bool {
  meant = callout.essential_fields() + fates.flat_map(fate => fate.fields())
  every field: Field {
    field.tag is 'P' | 'M'
      or pages.sum(page => page.fields.count_of(field)) == meant.count_of(field)
  }
}

// The fates are a true account of what's on the pages.
pub spec fn accounts_for(
  pages: [Page],
  callout: Callout,
  details: [Wording],
  fates: [Fate],
) -> Bool {
  fates.size == details.size
    and have_just(pages, callout, fates)
    and every at, detail in details { is_on_pages(pages, detail, fates[at]) }
}

pub spec fn Fate.keeps_negations_whole(self, detail: Wording, room: Int) -> Bool {
  if self is :sent(_, sent) { detail.keeps_negations_whole(sent, room) } else { true }
}

// No negation is divided that `room` could hold.
pub spec fn keep_negations_whole(details: [Wording], fates: [Fate], room: Int) -> Bool {
  fates.size <= details.size
    and every at, fate in fates { fate.keeps_negations_whole(details[at], room) }
}

pub spec fn digit_count(number: Int) -> Int {
  claim result >= 1

  if number < 10 { 1 } else { digit_count(number / 10) + 1 }
}

// What each of `total` parts can hold beside its heading, going by the format alone.
pub spec fn capacity(callout: Callout, limits: Limits, total: Int) -> Int {
  heading = "#|M:".size + escaped_size(callout.incident) + escaped_size(callout.meeting_point)
  part_number = if total > 1 { "|P:/".size + 2 * digit_count(total) } else { 0 }
  limits.page_bytes - heading - part_number
}

pub spec fn each_fits(fields: [Field], room: Int) -> Bool {
  room >= 0 and every field in fields { field_size(field.tag, field.text) <= room }
}

// The essentials fit on `total` parts, either all on the first or each on one of its own.
pub spec fn essentials_fit(callout: Callout, limits: Limits, total: Int) -> Bool {
  essentials = callout.essential_fields()
  each_part = capacity(callout, limits, total)
  total_size(essentials) <= each_part
    or (essentials.size <= total and each_fits(essentials, each_part))
}

pub spec fn sends_first(fates: [Fate], count: Int) -> Bool {
  count <= fates.size and every at in 0..count { fates[at] is :sent(_, _) }
}

pub spec fn can_be_paged(callout: Callout, limits: Limits) -> Bool {
  essentials_fit(callout, limits, 1)
    or essentials_fit(callout, limits, callout.essential_fields().size)
}

pub spec fn each_fits_whole(details: [Wording], room: Int) -> Bool {
  every detail in details { detail.excerpt_size(0, detail.words.size) <= room }
}

// A part for each essential and each detail, and one to spare.
pub spec fn ample_parts(callout: Callout, details: [Wording]) -> Int {
  callout.essential_fields().size + details.size + 1
}

pub spec fn has_ample_room(callout: Callout, details: [Wording], limits: Limits) -> Bool {
  total = ample_parts(callout, details)
  each_part = capacity(callout, limits, total)
  each_fits(callout.essential_fields(), each_part)
    and each_fits_whole(details, each_part)
    and if limits.max_parts is some(max_parts) { total <= max_parts } else { true }
}

// The pager cuts none of them off, and if there are several, each begins with its number.
pub spec fn are_numbered_and_fit(pages: [Page], limits: Limits) -> Bool {
  every at, page in pages {
    page.size() <= limits.page_bytes and (pages.size == 1 or has_number(page, at + 1, pages.size))
  }
}

pub spec fn has_number(page: Page, number: Int, total: Int) -> Bool {
  page.fields.first() is some(field) and field.tag == 'P' and field.text == "{number}/{total}"
}

// A page that stands alone has no part number.
fn part_page(callout: Callout, number: Int, total: Int, body: [Field]) -> Page {
  proved require 1 <= number <= total
  claim total == 1 or has_number(result, number, total)
  claim every field: Field {
    field.tag is 'P' | 'M' or result.fields.count_of(field) == body.count_of(field)
  }

  claim result.size()
    == "#|M:".size
      + escaped_size(callout.incident)
      + escaped_size(callout.meeting_point)
      + (if total > 1 { "|P:/".size + digit_count(number) + digit_count(total) } else { 0 })
      + total_size(body)

  proof part_number_size(number, total)
  var fields = List<Field>()
  if total > 1 { fields.push(Field { tag: 'P', text: "{number}/{total}" }) }
  fields.push(callout.meeting_field())
  fields.extend(body)
  Page { incident: callout.incident, fields }
}

// The bytes that are left after the longest heading of `total` parts. It's negative if that heading
// doesn't fit.
fn room(callout: Callout, limits: Limits, total: Int) -> Int {
  proved require total >= 1
  claim result == capacity(callout, limits, total)

  limits.page_bytes - part_page(callout, total, total, []).encoded().size
}

fn refusal(callout: Callout, room: Int) -> Refusal? {
  claim (result is none) == each_fits(callout.essential_fields(), room)

  if callout.essentials().max_by(field => field.width()) is some(widest) and widest.width() > room {
    return :essential_too_long(widest, widest.width() - room)
  }

  if room < 0 { :heading_too_long(-room) } else { none }
}

// Returns none if they don't fit in `most` parts.
fn place_essentials(callout: Callout, limits: Limits, most: Int) -> Parts? {
  proved require most >= 1
  claim if essentials_fit(callout, limits, most) { result is not none }
  claim if result is some(parts) {
    parts.room == capacity(callout, limits, most)
      and parts.list.size <= min(most, callout.essential_fields().size + 1)
      and every field in callout.essential_fields() { holds(parts.list, field) }
  }

  claim if result is some(parts) { gains([], parts.list, callout.essential_fields()) }

  var parts = Parts(try Room.of(room(callout, limits, most)))
  essentials = callout.essentials()
  for at, field in essentials {
    invariant every placed in essentials[..at] { holds(parts.list, placed) }
    invariant parts.list.size <= max(at, 1)
    invariant gains([], parts.list, essentials[..at])
    invariant parts.list[0].free >= parts.room - total_size(essentials[..at])

    if parts.place(field, most) is none { return none }
  }

  parts
}

// Tries the ways to cut the detail up, beginning with the one that reads best.
fn place_long_detail(edit parts: Parts, detail: Wording, max_parts: Int) -> Fate {
  claim old parts.list.size <= parts.list.size <= max(old parts.list.size, max_parts)
  claim gains(old parts.list, parts.list, result.fields())
  claim is_on_parts(parts.list, detail, result)
  claim result.keeps_negations_whole(detail, parts.room)

  ways = [
    pieces.cut(detail, parts.room, parts.room, :at_clauses),
    pieces.cut(detail, parts.room, parts.room, :at_words),
    pieces.cut(detail, parts.free_in_last(), parts.room, :at_words),
  ]
  for way in ways {
    cut_up = way else continue
    fields = cut_up.map(piece => piece.field)

    // A negation that has to be divided begins a part.
    may_share = not cut_up[0].divides_negation
    if parts.place_in_turn(fields, max_parts, may_share) is some(at) { return :sent(at, cut_up) }
  }

  :omitted(if ways.all(way => way is none) { :word_too_long } else { :no_room })
}

fn place_detail(edit parts: Parts, detail: Wording, max_parts: Int) -> Fate {
  claim old parts.list.size <= parts.list.size <= max(old parts.list.size, max_parts)
  claim gains(old parts.list, parts.list, result.fields())
  claim is_on_parts(parts.list, detail, result)
  claim result.keeps_negations_whole(detail, parts.room)
  claim if detail.excerpt_size(0, detail.words.size) <= parts.room {
    parts.list.size <= old parts.list.size + 1
      and goes_whole(result, old parts.list.size < max_parts)
  }

  whole = detail.whole()
  if whole.field.width() > parts.room { return place_long_detail(edit parts, detail, max_parts) }
  at = parts.place(whole.field, max_parts) else return :omitted(:no_room)
  :sent(at, [whole])
}

// `withheld` has the positions of the details to leave out.
fn place_details(
  edit parts: Parts,
  details: [Wording],
  withheld: Set<Int>,
  max_parts: Int,
) -> List<Fate> {
  claim old parts.list.size <= parts.list.size <= max(old parts.list.size, max_parts)
  claim gains(old parts.list, parts.list, result.flat_map(fate => fate.fields()))
  claim result.size == details.size
    and every at, detail in details { is_on_parts(parts.list, detail, result[at]) }

  claim keep_negations_whole(details, result, parts.room)
  claim if withheld.is_empty() and each_fits_whole(details, parts.room) {
    every fate in result {
      goes_whole(fate, old parts.list.size + details.size <= max_parts)
    }
  }

  claim every at, fate in result {
    if withheld.has(at) { fate is :omitted(_) }
  }

  claim every count in 0..=details.size {
    if spares_first(withheld, count) {
      begins_as_alone(old parts, details, max_parts, count, parts, result)
    }
  }

  var fates = List<Fate>()
  for at, detail in details {
    invariant keep_negations_whole(details, fates, parts.room)
    invariant if withheld.is_empty() and each_fits_whole(details, parts.room) {
      parts.list.size <= old parts.list.size + at and every fate in fates {
        goes_whole(fate, old parts.list.size + details.size <= max_parts)
      }
    }

    invariant every count in 0..=at {
      if spares_first(withheld, count) {
        begins_as_alone(old parts, details, max_parts, count, parts, fates)
      }
    }

    invariant fates.size == at
      and gains(old parts.list, parts.list, fates.flat_map(fate => fate.fields()))
    invariant every done, fate in fates { is_on_parts(parts.list, details[done], fate) }

    if withheld.has(at) {
      fates.push(:omitted(:negation_too_long))
    } else {
      fates.push(place_detail(edit parts, detail, max_parts))
    }
  }

  fates
}

// The positions of the details with a negation that was divided to fit `used_room`, though `room`
// could hold it.
fn needlessly_divided(details: [Wording], fates: [Fate], used_room: Int, room: Int) -> Set<Int> {
  proved require fates.size == details.size and keep_negations_whole(details, fates, used_room)
  proved require every at, fate in fates {
    if fate is :sent(_, sent) { details[at].is_cut_into(sent) }
  }

  claim if result.is_empty() { keep_negations_whole(details, fates, room) }
  claim every at: Int {
    result.has(at)
      == (0 <= at < details.size and is_needlessly_divided(details[at], fates[at], used_room, room))
  }

  var found = Set<Int>()
  for at, detail in details {
    invariant if found.is_empty() { keep_negations_whole(details, fates[..at], room) }

    if not fates[at].divides_negation() { continue }
    if detail.negation_widths().any(width => used_room < width <= room) { found.add(at) }
  }

  found
}

data Filling { parts: Parts, fates: List<Fate>, ran_out_of_room: Bool }

// Adds the details to `parts`, which has the essentials.
fn fill(parts: Parts, callout: Callout, details: [Wording], limits: Limits, most: Int) -> Filling {
  proved require most >= 1 and place_essentials(callout, limits, most) == parts
  claim result.parts.room == parts.room and result.parts.list.size <= most
  claim gains(parts.list, result.parts.list, result.fates.flat_map(fate => fate.fields()))
  claim result.fates.size == details.size
    and every at, detail in details { is_on_parts(result.parts.list, detail, result.fates[at]) }
  claim keep_negations_whole(
    details,
    result.fates,
    capacity(callout, limits, result.parts.list.size),
  )
  claim goes_by_rank(callout, details, limits, most, result.fates, result.ran_out_of_room)
  claim if each_fits_whole(details, parts.room) and not sends_first(result.fates, details.size) {
    result.ran_out_of_room
      and parts.list.size + details.size > min(most, limits.max_parts else most)
  }

  max_parts = min(most, limits.max_parts else most)
  var withheld = Set<Int>(), ran_out_of_room = false
  loop {
    invariant withheld.is_empty() or not each_fits_whole(details, parts.room)
    invariant withheld.is_empty() or any at in 0..details.size { withheld.has(at) }
    invariant withheld.is_empty() or ran_out_of_room == runs_out(callout, details, limits, most)
    invariant every count in 0..=details.size {
      if runs_out(callout, details[..count], limits, most) {
        withheld.is_empty() or ran_out_of_room
      }
    }

    invariant every count in 0..=details.size {
      if sends_all(callout, details[..count], limits, most) { spares_first(withheld, count) }
    }

    var filled = copy parts
    fates = place_details(edit filled, details, withheld, max_parts)
    if withheld.is_empty() { ran_out_of_room = fates.has(:omitted(:no_room)) }

    // Details can pack better in less room, and so end with a narrower part number than was allowed
    // for. Start again without any whose negation was divided for want of those unused bytes.
    needless =
      needlessly_divided(details, fates, parts.room, room(callout, limits, filled.list.size))
    proof if withheld.is_empty() {
      round_shows(callout, details, limits, most, details.size, filled, fates)
      prove details[..details.size] == details and fates[..details.size] == fates
    }

    prove ran_out_of_room == runs_out(callout, details, limits, most)
    prove every count in 0..=details.size {
      (ran_out_of_room or not runs_out(callout, details[..count], limits, most))
        and if sends_all(callout, details[..count], limits, most) {
          sends_first(fates, count) and spares_first(needless, count)
        }
    } by {
      if spares_first(withheld, count) {
        round_shows(callout, details, limits, most, count, filled, fates)
      }
    }

    if needless.is_empty() { return Filling { parts: filled, fates, ran_out_of_room } }

    withheld.add_all(needless)
  }
}

fn numbered_pages(callout: Callout, parts: Parts) -> List<Page> {
  claim result.size == parts.list.size
  claim every page in result {
    page.incident == callout.incident and page.fields.has(callout.meeting_field())
  }

  claim every field: Field {
    if holds(parts.list, field) { carries(result, field) }
  }

  claim every at, page in result { result.size == 1 or has_number(page, at + 1, result.size) }
  claim every limits: Limits {
    if parts.room <= capacity(callout, limits, result.size) {
      every page in result { page.size() <= limits.page_bytes }
    }
  }

  claim every at, part in parts.list {
    every field in part.fields { result[at].fields.has(field) }
  }

  claim every field: Field {
    field.tag is 'P' | 'M'
      or result.sum(page => page.fields.count_of(field)) == copies(parts.list, field)
  }

  var pages = List<Page>()
  for at, part in parts.list {
    pages.push(part_page(callout, at + 1, parts.list.size, part.fields))
  }

  pages
}

// Lays the callout out in at most `most` parts. Returns none if its essentials don't fit in those.
fn attempt(callout: Callout, details: [Wording], limits: Limits, most: Int) -> Layout? {
  proved require most >= 1
  claim if result is some(layout) { delivers(layout.pages, callout) }
  claim if result is some(layout) { accounts_for(layout.pages, callout, details, layout.fates) }
  claim if result is some(layout) {
    keep_negations_whole(details, layout.fates, capacity(callout, limits, layout.pages.size))
  }

  claim if result is some(layout) { are_numbered_and_fit(layout.pages, limits) }
  claim if essentials_fit(callout, limits, most) { result is not none }
  claim (result is not none) == places_essentials(callout, limits, most)
  claim if result is some(layout) {
    goes_by_rank(callout, details, limits, most, layout.fates, layout.ran_out_of_room)
  }

  claim if result is some(layout) and each_fits_whole(details, capacity(callout, limits, most)) {
    sends_first(layout.fates, details.size)
      or (layout.ran_out_of_room
        and ample_parts(callout, details) > min(most, limits.max_parts else most))
  }

  with_essentials = try place_essentials(callout, limits, most)
  Filling { parts, fates, ran_out_of_room } = fill(with_essentials, callout, details, limits, most)
  prove every field in callout.essential_fields() { holds(parts.list, field) }
  Layout { pages: numbered_pages(callout, parts), fates, ran_out_of_room }
}

// The most important detail that only one of the layouts sends decides between them.
fn Layout.beats(self, other: Layout) -> Bool {
  claim every count in 0..=min(@fates.size, other.fates.size) {
    if sends_first(@fates, count) or sends_first(other.fates, count) {
      sends_first(if result { @fates } else { other.fates }, count)
    }
  }

  @fates.map(fate => fate is :sent(_, _)) > other.fates.map(fate => fate is :sent(_, _))
}

// Lays out the callout's essentials, and then `details`, which are in order of importance.
//
// The part number takes room from every page, and its width depends on how many pages there are. So
// this tries one page, then up to 9, then up to 99 and so on, and keeps the best.
pub fn lay_out(callout: Callout, details: [Wording], limits: Limits) -> Layout {
  claim if succeeds { delivers(result.pages, callout) }
  claim if succeeds { accounts_for(result.pages, callout, details, result.fates) }
  claim if succeeds {
    keep_negations_whole(details, result.fates, capacity(callout, limits, result.pages.size))
  }

  claim if succeeds { are_numbered_and_fit(result.pages, limits) }
  claim if can_be_paged(callout, limits) { succeeds }
  claim if succeeds and has_ample_room(callout, details, limits) {
    sends_first(result.fates, details.size)
  }

  claim if succeeds and sends_first(result.fates, details.size) {
    will_send_all(callout, details, limits, 1)
  }

  claim every count in 0..=details.size {
    if succeeds and will_send_all(callout, details[..count], limits, 1) {
      sends_first(result.fates, count)
    }
  }

  var best: Layout? = none, most = 1
  loop {
    invariant most == 1 or is_all_nines(most)
    invariant if has_ample_room(callout, details, limits) {
      (best is some(kept) and sends_first(kept.fates, details.size))
        or capacity(callout, limits, most)
          >= capacity(callout, limits, ample_parts(callout, details))
    }

    invariant if will_send_all(callout, details, limits, most)
        or (best is some(kept) and sends_first(kept.fates, details.size)) {
      will_send_all(callout, details, limits, 1)
    }

    invariant every count in 0..=details.size {
      if will_send_all(callout, details[..count], limits, 1) {
        will_send_all(callout, details[..count], limits, most)
          or (best is some(kept) and sends_first(kept.fates, count))
      }
    }

    invariant if essentials_fit(callout, limits, 1) { most == 1 or best is not none }
    invariant if can_be_paged(callout, limits) and best is none {
      digit_count(most) <= digit_count(callout.essential_fields().size)
    }

    proof more_digits_than_nines(most, callout.essential_fields().size)
    proof more_digits_than_nines(most, ample_parts(callout, details))
    tried = attempt(callout, details, limits, most)
    proof first_details_go_on(callout, details, limits, most, tried)
    if tried is some(layout) {
      better = if best is some(earlier) and not layout.beats(earlier) { earlier } else { layout }
      is_at_limit = limits.max_parts is some(max_parts) and most >= max_parts
      if is_at_limit or not layout.ran_out_of_room { return better }
      best = better
    }

    most = if most == 1 { 9 } else { most * 10 + 9 }
    if refusal(callout, room(callout, limits, most)) is some(why) { return best else fail why }
  }
}
