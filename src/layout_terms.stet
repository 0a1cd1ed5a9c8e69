// The terms in which the claims about pages are written. None of this runs.
part of layout

// Every page has the heading, and each essential is on some page.
pub spec fn delivers(pages: [Page], callout: Callout) -> Bool {
  pages.size >= 1
    and every page in pages {
      page.incident == callout.incident and page.fields.has(callout.meeting_field())
    }
    and every text in callout.coordinates { carries(pages, Field { tag: 'G', text }) }
    and every text in callout.hazards { carries(pages, Field { tag: 'H', text }) }
}

pub spec fn carries(pages: [Page], field: Field) -> Bool {
  any page in pages { page.fields.has(field) }
}

// If its fate says that the detail was sent, all its words are on consecutive pages, in order.
pub spec fn is_on_pages(pages: [Page], detail: Wording, fate: Fate) -> Bool {
  :sent(first, sent) = fate else return true
  detail.is_cut_into(sent) and every at, piece in sent {
    first + at < pages.size and pages[first + at].fields.has(piece.field)
  }
}

pub spec fn Fate.fields(self) -> [Field] {
  if self is :sent(_, sent) { sent.map(piece => piece.field) } else { [] }
}

// Apart from their headings, the pages have the essentials and the pieces that were sent, each
// once, and nothing else. So one field can't pass for two details that are alike.
pub spec fn have_just(pages: [Page], callout: Callout, fates: [Fate]) -> Bool {
  meant = callout.essential_fields() + fates.flat_map(fate => fate.fields())
  every field: Field {
    field.tag is 'P' | 'M'
      or pages.sum(page => page.fields.count_of(field)) == meant.count_of(field)
  }
}

// The fates are a true account of what's on the pages.
pub spec fn accounts_for(
  pages: [Page],
  callout: Callout,
  details: [Wording],
  fates: [Fate],
) -> Bool {
  fates.size == details.size
    and have_just(pages, callout, fates)
    and every at, detail in details { is_on_pages(pages, detail, fates[at]) }
}

pub spec fn Fate.cuts_safely(self, detail: Wording, room: Int) -> Bool {
  if self is :sent(_, sent) { detail.cuts_safely(sent, room) } else { true }
}

// No negation or spaced number is divided that `room` could hold.
pub spec fn cut_safely(details: [Wording], fates: [Fate], room: Int) -> Bool {
  fates.size <= details.size and every at, fate in fates { fate.cuts_safely(details[at], room) }
}

pub spec fn digit_count(number: Int) -> Int {
  claim result >= 1

  if number < 10 { 1 } else { digit_count(number / 10) + 1 }
}

// What each of `total` parts can hold beside its heading, going by the format alone.
pub spec fn capacity(callout: Callout, limits: Limits, total: Int) -> Int {
  heading = "#|M:".size + escaped_size(callout.incident) + escaped_size(callout.meeting_point)
  part_number = if total > 1 { "|P:/".size + 2 * digit_count(total) } else { 0 }
  limits.page_bytes - heading - part_number
}

// Each detail has the fate that placing them once, in order, gives it. None was withdrawn.
pub spec fn are_as_placed(
  fates: [Fate],
  callout: Callout,
  details: [Wording],
  limits: Limits,
  most: Int,
) -> Bool {
  attempted(callout, details, limits, most) is some(done) and done.fates == fates
}

spec fn which_are_sent(fates: [Fate]) -> [Bool] { fates.map(fate => fate is :sent(_, _)) }

// What one of `total` parts could hold, if they left room for the number of `most`. That's their
// capacity, with one exception. The callout ran out of room in 9 parts, or 99 and so on, and these
// are no more parts than that, yet send a more important detail. Then the wider number counts.
pub spec fn part_room(
  callout: Callout,
  details: [Wording],
  limits: Limits,
  most: Int,
  total: Int,
  fates: [Fate],
) -> Int {
  opaque
  fewer = most / 10
  packs_better = if attempted(callout, details, limits, fewer) is some(narrower) {
    narrower.fates.has(:omitted(:no_room))
      and which_are_sent(fates) > which_are_sent(narrower.fates)
  } else {
    true  // Not even the essentials had room.
  }

  capacity(
    callout,
    limits,
    if is_all_nines(fewer) and 1 < total <= fewer and packs_better { most } else { total },
  )
}

pub spec fn each_fits(fields: [Field], room: Int) -> Bool {
  room >= 0 and every field in fields { field_size(field.tag, field.text) <= room }
}

pub spec fn has_too_wide(callout: Callout, room: Int) -> Bool {
  any field in callout.essential_fields() { field_size(field.tag, field.text) > room }
}

// The field is the widest essential, and is `excess` bytes too wide for `room`.
pub spec fn is_widest_excess(callout: Callout, room: Int, field: Field, excess: Int) -> Bool {
  callout.essential_fields().has(field)
    and field_size(field.tag, field.text) == room + excess
    and excess > 0
    and not has_too_wide(callout, room + excess)
}

// The essentials fit on `total` parts, either all on the first or each on one of its own.
pub spec fn essentials_fit(callout: Callout, limits: Limits, total: Int) -> Bool {
  essentials = callout.essential_fields()
  each_part = capacity(callout, limits, total)
  total_size(essentials) <= each_part
    or (essentials.size <= total and each_fits(essentials, each_part))
}

pub spec fn sends_first(fates: [Fate], count: Int) -> Bool {
  count <= fates.size and every at in 0..count { fates[at] is :sent(_, _) }
}

pub spec fn can_be_paged(callout: Callout, limits: Limits) -> Bool {
  essentials_fit(callout, limits, 1)
    or essentials_fit(callout, limits, callout.essential_fields().size)
}

pub spec fn each_fits_whole(details: [Wording], room: Int) -> Bool {
  every detail in details { detail.excerpt_size(0, detail.words.size) <= room }
}

// A part for each essential and each detail, and one to spare.
pub spec fn ample_parts(callout: Callout, details: [Wording]) -> Int {
  callout.essential_fields().size + details.size + 1
}

pub spec fn has_ample_room(callout: Callout, details: [Wording], limits: Limits) -> Bool {
  total = ample_parts(callout, details)
  each_part = capacity(callout, limits, total)
  each_fits(callout.essential_fields(), each_part)
    and each_fits_whole(details, each_part)
    and if limits.max_parts is some(max_parts) { total <= max_parts } else { true }
}

// The pager cuts none of them off, and if there are several, each begins with its number.
pub spec fn are_numbered_and_fit(pages: [Page], limits: Limits) -> Bool {
  every at, page in pages {
    page.size() <= limits.page_bytes and (pages.size == 1 or has_number(page, at + 1, pages.size))
  }
}

pub spec fn has_number(page: Page, number: Int, total: Int) -> Bool {
  page.fields.first() is some(field) and field.tag == 'P' and field.text == "{number}/{total}"
}

// How many parts the essentials take beside the narrowest part number that they can have, from
// that of `most` parts on.
spec fn essential_parts(callout: Callout, limits: Limits, most: Int) -> Int {
  decreases max(Int.max_value() + 1 - most, 0)

  if not 1 <= most <= Int.max_value() { return 0 }
  if place_essentials(callout, limits, most) is some(parts) { return parts.list.size }
  essential_parts(callout, limits, next_most(most))
}

// Details add to the `needed` parts only as far as the limit.
spec fn keeps_to_limit(total: Int, needed: Int, limits: Limits) -> Bool {
  max_parts = limits.max_parts else return true
  if needed > max_parts { total == needed } else { total <= max_parts }
}

// Beside the part number of `most` parts, they won't take more than the limit.
spec fn essentials_keep_to_limit(callout: Callout, limits: Limits, most: Int) -> Bool {
  max_parts = limits.max_parts else return true
  callout.essential_fields().size < max_parts
    or (1 <= most <= Int.max_value()
      and place_essentials(callout, limits, most) is some(parts)
      and parts.list.size <= max_parts)
}
