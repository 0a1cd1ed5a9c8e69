// Lemmas for the claims in layout.stet.
part of layout

proof fn part_number_size(number: Int, total: Int) {
  require 1 <= number <= total
  claim escaped_size("{number}/{total}") == digit_count(number) + 1 + digit_count(total)

  printed_size(number)
  printed_size(total)
}

proof fn printed_size(number: Int) {
  require number >= 0
  claim escaped_size(signed_decimal(number)) == digit_count(number)

  if number >= 10 { printed_size(number / 10) }
}

proof fn digits_grow(small: Int, large: Int) {
  about digit_count(small), digit_count(large)
  claim if small <= large { digit_count(small) <= digit_count(large) }

  if 10 <= small <= large { digits_grow(small / 10, large / 10) }
}

spec fn is_all_nines(number: Int) -> Bool {
  claim if result { number >= 9 }

  number == 9 or (number > 9 and number % 10 == 9 and is_all_nines(number / 10))
}

proof fn more_digits_than_nines(nines: Int, larger: Int) {
  claim if is_all_nines(nines) and nines < larger { digit_count(nines) < digit_count(larger) }

  if nines > 9 { more_digits_than_nines(nines / 10, larger / 10) }
}

// Apart from the heading and the flag, each page has its part's fields of each tag in their order.
spec fn show_in_order(pages: [Page], parts: Parts) -> Bool {
  pages.size == parts.list.size and every at, part in parts.list {
    every tag: Char {
      tag is 'P' | 'M'
        or parts.flag?.tag == tag
        or tagged(pages[at].fields, tag) == tagged(part.fields, tag)
    }
  }
}

// A cut piece is the last with its tag on its part, and the next piece begins the next part.
proof fn cuts_are_unbroken(pages: [Page], parts: Parts, details: [Wording], fates: [Fate]) {
  require show_in_order(pages, parts), parts.flag is none or parts.flag?.tag == 'X'
  require fates.size == details.size
    and every at, detail in details { is_on_parts(parts.list, detail, fates[at]) }

  claim are_unbroken(pages, details, fates)

  prove every at, detail in details {
    detail.tag is 'P' | 'M' | 'X' or is_unbroken(pages, detail.tag, fates[at])
  } by {
    cut_is_unbroken(pages, parts, detail, fates[at])
  }
}

proof fn cut_is_unbroken(pages: [Page], parts: Parts, detail: Wording, fate: Fate) {
  require show_in_order(pages, parts), is_on_parts(parts.list, detail, fate)
  claim detail.tag is 'P' | 'M'
    or parts.flag?.tag == detail.tag
    or is_unbroken(pages, detail.tag, fate)

  prove every at in 1..fate.fields().size {
    tagged(parts.list[fate.first_part() + at].fields, detail.tag).first() == fate.fields()[at]
  }
}

// What becomes of a detail that one part could hold whole.
spec fn goes_whole(fate: Fate, has_spare_part: Bool) -> Bool {
  fate is :sent(_, _) or (fate is not :omitted(:word_too_long) and not has_spare_part)
}

// The attempt before the one at `planned_parts` ran out of room, unless it trimmed, and `best` is
// at least as good as it.
spec fn Job.follows_narrower(self, planned_parts: Int, best: Layout?) -> Bool {
  narrower = @attempted(planned_parts / 10) else return true
  (@trims or narrower.fates.has(:omitted(:no_room)))
    and best is some(kept)
    and portions(kept.fates) >= portions(narrower.fates)
}

// A layout that beats the earlier ones either has as wide a part number as it left room for, or is
// the exception in `part_room`.
proof fn room_of_better_layout(job: Job, layout: Layout, best: Layout?) {
  spec planned_parts = layout.planned_parts
  spec total = layout.pages.size

  require planned_parts == 1 or is_all_nines(planned_parts), 1 <= total <= planned_parts
  require job.follows_narrower(planned_parts, best)

  claim (best is some(kept) and portions(layout.fates) <= portions(kept.fates))
    or job.part_room(planned_parts, total, layout.fates)
      == capacity(job.callout, job.limits, if total == 1 { 1 } else { planned_parts })

  more_digits_than_nines(planned_parts / 10, total)
}

proof fn no_width_between(fewer: Int, more: Int) {
  about is_width(fewer), is_width(more)
  claim if is_width(fewer) and is_width(more) and fewer < more { next_plan(fewer) <= more }

  if fewer > 9 { no_width_between(fewer / 10, more / 10) }
}

spec fn Layout.marks_what_is_missing(self, details: [Wording], trims: Bool) -> Bool {
  is_right_flag(@flag, details, @fates, trims)
    and are_flagged(@pages, @fates, @flag)
    and (trims or trims_none(@fates))
}

// No trimmed layout for fewer than `planned_parts` is better than `best`.
spec fn Job.is_best_below(self, planned_parts: Int, best: Layout?) -> Bool {
  every other in 1..planned_parts {
    if is_width(other) and places_essentials(@callout, @limits, other) {
      best is some(kept)
        and @is_preferred(kept.planned_parts, kept.fates, other)
        and @sends_as_many(other, kept.fates)
    }
  }
}
