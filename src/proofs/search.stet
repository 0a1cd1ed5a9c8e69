// Why the layout that `lay_out` keeps is the best of those that it tries.
part of layout

// No trimmed layout for fewer than `planned_parts` is better than `best`.
spec fn Job.is_best_below(self, planned_parts: Int, best: Layout?) -> Bool {
  every other in 1..planned_parts {
    if is_width(other) and places_essentials(@callout, @limits, other) {
      best is some(kept)
        and @is_preferred(kept.planned_parts, kept.fates, other)
        and @sends_first_if_they_fit(other, kept.fates)
    }
  }
}

// The attempt before the one at `planned_parts` ran out of room, unless it trimmed, and `best` is
// at least as good as it.
spec fn Job.follows_narrower(self, planned_parts: Int, best: Layout?) -> Bool {
  narrower = @attempted(planned_parts / 10) else return true
  (@trims or narrower.fates.has(:omitted(:no_room)))
    and best is some(kept)
    and portions(kept.fates) >= portions(narrower.fates)
}

// A layout that beats the earlier ones either has as wide a part number as it left room for, or is
// the exception in `part_room`.
proof fn room_of_better_layout(job: Job, layout: Layout, best: Layout?) {
  spec planned_parts = layout.planned_parts
  spec total = layout.pages.size

  require planned_parts == 1 or is_all_nines(planned_parts), 1 <= total <= planned_parts
  require job.follows_narrower(planned_parts, best)

  claim (best is some(kept) and portions(layout.fates) <= portions(kept.fates))
    or job.part_room(planned_parts, total, layout.fates)
      == capacity(job.callout, job.limits, if total == 1 { 1 } else { planned_parts })

  more_digits_than_nines(planned_parts / 10, total)
}

proof fn more_digits_than_nines(nines: Int, larger: Int) {
  claim if is_all_nines(nines) and nines < larger { digit_count(nines) < digit_count(larger) }

  if nines > 9 { more_digits_than_nines(nines / 10, larger / 10) }
}

proof fn no_width_between(fewer: Int, more: Int) {
  about is_width(fewer), is_width(more)
  claim if is_width(fewer) and is_width(more) and fewer < more { next_plan(fewer) <= more }

  if fewer > 9 { no_width_between(fewer / 10, more / 10) }
}
