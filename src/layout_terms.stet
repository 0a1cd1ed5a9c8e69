// The terms in which claims speak of the pages, and of the room on them. Those for the search are
// in search_terms.stet, and filling.stet has the few that only it uses. None of this runs.
part of layout

// Every page has the heading, and each essential is on some page.
pub spec fn delivers(pages: [Page], callout: Callout) -> Bool {
  pages.size >= 1
    and every page in pages {
      page.incident == callout.incident and page.fields.has(callout.meeting_field())
    }
    and every text in callout.coordinates { carries(pages, Field { tag: 'G', text }) }
    and every text in callout.hazards { carries(pages, Field { tag: 'H', text }) }
}

pub spec fn carries(pages: [Page], field: Field) -> Bool {
  any page in pages { page.fields.has(field) }
}

// Apart from the heading and the flag, each page has its part's fields of each tag in their order.
spec fn show_in_order(pages: [Page], parts: Parts) -> Bool {
  pages.size == parts.list.size and every at, part in parts.list {
    every tag: Char {
      tag is 'P' | 'M'
        or parts.flag?.tag == tag
        or tagged(pages[at].fields, tag) == tagged(part.fields, tag)
    }
  }
}

pub spec fn Fate.first_part(self) -> Int {
  if self is :sent(first, _) | :trimmed(first, _, _) { first } else { 0 }
}

pub spec fn Fate.pieces(self) -> [Piece] {
  if self is :sent(_, sent) | :trimmed(_, sent, _) { sent } else { [] }
}

pub spec fn Fate.fields(self) -> [Field] { @pieces().map(piece => piece.field) }

// What the pieces were cut from: the detail, or what's kept of it.
pub spec fn Fate.source(self, detail: Wording) -> Wording {
  if self is :trimmed(_, _, kept) { kept.wording } else { detail }
}

// It's the detail's words up to the end of a clause, and is marked as trimmed.
pub spec fn Kept.is_start_of(self, detail: Wording) -> Bool {
  detail.clause_ends.has(@end)
    and @end.sent <= detail.words.size
    and @wording.words == detail.words[..@end.sent]
    and @wording.tag == detail.tag
    and @wording.is_trimmed
}

// The pieces have all the words that the fate says are sent, in order.
pub spec fn Fate.is_cut_from(self, detail: Wording) -> Bool {
  match self {
    :sent(_, sent) => detail.is_cut_into(sent)
    :trimmed(_, sent, kept) => kept.is_start_of(detail) and kept.wording.is_cut_into(sent)
    :omitted(_) => true
  }
}

// What its fate says was sent of the detail is on consecutive pages.
pub spec fn is_on_pages(pages: [Page], detail: Wording, fate: Fate) -> Bool {
  first = fate.first_part()
  fate.is_cut_from(detail) and every at, piece in fate.pieces() {
    first + at < pages.size and pages[first + at].fields.has(piece.field)
  }
}

// Someone who reads the pages in order meets nothing else with that tag between two of the pieces.
pub spec fn is_unbroken(pages: [Page], tag: Char, fate: Fate) -> Bool {
  first = fate.first_part()
  every at in 1..fate.fields().size {
    first + at < pages.size
      and tagged(pages[first + at - 1].fields, tag).last() == fate.fields()[at - 1]
      and tagged(pages[first + at].fields, tag).first() == fate.fields()[at]
  }
}

// That holds of each detail whose tag isn't a heading's or the flag's.
pub spec fn are_unbroken(pages: [Page], details: [Wording], fates: [Fate]) -> Bool {
  opaque
  fates.size == details.size and every at, detail in details {
    detail.tag is 'P' | 'M' | 'X' or is_unbroken(pages, detail.tag, fates[at])
  }
}

// Apart from their headings and the flag, the pages have the essentials and the pieces that were
// sent, each once, and nothing else. So one field can't pass for two details that are alike.
pub spec fn have_just(pages: [Page], callout: Callout, fates: [Fate], flag: Field?) -> Bool {
  meant = callout.essential_fields() + fates.flat_map(fate => fate.fields())
  every field: Field {
    field.tag is 'P' | 'M'
      or flag == field
      or pages.sum(page => page.fields.count_of(field)) == meant.count_of(field)
  }
}

// The fates are a true account of what's on the pages.
pub spec fn accounts_for(
  pages: [Page],
  callout: Callout,
  details: [Wording],
  fates: [Fate],
  flag: Field?,
) -> Bool {
  fates.size == details.size
    and have_just(pages, callout, fates, flag)
    and every at, detail in details { is_on_pages(pages, detail, fates[at]) }
}

// The position of the first detail that isn't sent whole, or else the number of details.
pub spec fn first_incomplete(fates: [Fate]) -> Int {
  opaque

  claim 0 <= result and sends_first(fates, result)
  claim result == fates.size or fates[result] is not :sent(_, _)

  fates.find_where(fate => fate is not :sent(_, _)) else fates.size
}

// There's a flag just if trimming is on and a detail is incomplete, and it has the first one's tag.
pub spec fn is_right_flag(flag: Field?, details: [Wording], fates: [Fate], trims: Bool) -> Bool {
  at = first_incomplete(fates)
  field = flag else return not trims or at == fates.size
  trims
    and at < min(fates.size, details.size)
    and field.tag == 'X'
    and field.text == "{details[at].tag}"
}

// The flag ends each page that shows the first incomplete detail, or any after it.
pub spec fn are_flagged(pages: [Page], fates: [Fate], flag: Field?) -> Bool {
  flag is none or every rank in first_incomplete(fates)..fates.size {
    first = fates[rank].first_part()
    every at in first..first + fates[rank].pieces().size {
      at < pages.size and pages[at].fields.last() == flag
    }
  }
}

pub spec fn trims_none(fates: [Fate]) -> Bool {
  every fate in fates { fate is not :trimmed(_, _, _) }
}

spec fn Layout.marks_what_is_missing(self, details: [Wording], trims: Bool) -> Bool {
  is_right_flag(@flag, details, @fates, trims)
    and are_flagged(@pages, @fates, @flag)
    and (trims or trims_none(@fates))
}

pub spec fn Fate.cuts_safely(self, detail: Wording, room: Int) -> Bool {
  @source(detail).cuts_safely(@pieces(), room)
}

// No negation or spaced number is divided that `room` could hold, beside the flag from the first
// incomplete detail on.
pub spec fn every_fate_cuts_safely(
  details: [Wording],
  fates: [Fate],
  room: Int,
  flag: Field?,
) -> Bool {
  fates.size <= details.size and every at, fate in fates {
    fate.cuts_safely(
      details[at],
      if at < first_incomplete(fates) { room } else { room - flag_size(flag) },
    )
  }
}

pub spec fn digit_count(number: Int) -> Int {
  claim result >= 1

  if number < 10 { 1 } else { digit_count(number / 10) + 1 }
}

// What each of `total` parts can hold beside its heading, going by the format alone.
pub spec fn capacity(callout: Callout, limits: Limits, total: Int) -> Int {
  heading = "#|M:".size + escaped_size(callout.incident) + escaped_size(callout.meeting_point)
  part_number = if total > 1 { "|P:/".size + 2 * digit_count(total) } else { 0 }
  limits.page_bytes - heading - part_number
}

pub spec fn each_fits(fields: [Field], room: Int) -> Bool {
  room >= 0 and every field in fields { field_size(field.tag, field.text) <= room }
}

pub spec fn has_too_wide(callout: Callout, room: Int) -> Bool {
  any field in callout.essential_fields() { field_size(field.tag, field.text) > room }
}

// The field is the widest essential, and is `excess` bytes too wide for `room`.
pub spec fn is_widest_excess(callout: Callout, room: Int, field: Field, excess: Int) -> Bool {
  callout.essential_fields().has(field)
    and field_size(field.tag, field.text) == room + excess
    and excess > 0
    and not has_too_wide(callout, room + excess)
}

// The essentials fit on `total` parts, either all on the first or each on one of its own.
pub spec fn essentials_fit(callout: Callout, limits: Limits, total: Int) -> Bool {
  essentials = callout.essential_fields()
  each_part = capacity(callout, limits, total)
  total_size(essentials) <= each_part
    or (essentials.size <= total and each_fits(essentials, each_part))
}

pub spec fn sends_first(fates: [Fate], count: Int) -> Bool {
  count <= fates.size and every at in 0..count { fates[at] is :sent(_, _) }
}

pub spec fn can_be_paged(callout: Callout, limits: Limits) -> Bool {
  essentials_fit(callout, limits, 1)
    or essentials_fit(callout, limits, callout.essential_fields().size)
}

pub spec fn each_fits_whole(details: [Wording], room: Int) -> Bool {
  every detail in details { detail.excerpt_size(0, detail.words.size) <= room }
}

// A part for each essential and each detail, and one to spare.
pub spec fn Job.ample_parts(self) -> Int { @callout.essential_fields().size + @details.size + 1 }

pub spec fn Job.has_ample_room(self) -> Bool {
  total = @ample_parts()
  each_part = capacity(@callout, @limits, total)
  each_fits(@callout.essential_fields(), each_part)
    and each_fits_whole(@details, each_part)
    and if @limits.max_parts is some(max_parts) { total <= max_parts } else { true }
}

// The pager cuts none of them off, and if there are several, each begins with its number.
pub spec fn are_numbered_and_fit(pages: [Page], limits: Limits) -> Bool {
  every at, page in pages {
    page.size() <= limits.page_bytes and (pages.size == 1 or has_number(page, at + 1, pages.size))
  }
}

pub spec fn has_number(page: Page, number: Int, total: Int) -> Bool {
  page.fields.first() is some(field) and field.tag == 'P' and field.text == "{number}/{total}"
}

// Details add to the `needed` parts only as far as the limit.
spec fn keeps_to_limit(total: Int, needed: Int, limits: Limits) -> Bool {
  max_parts = limits.max_parts else return true
  if needed > max_parts { total == needed } else { total <= max_parts }
}
