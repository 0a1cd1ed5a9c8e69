// Why the layout that `lay_out` keeps is the best of those that it tries. In the loop's
// invariants, the attempt at `planned_parts` is next, and `best` is the best of those before it.
part of layout

// The limits allow this attempt, and `best` came from a narrower one.
spec fn Job.has_reached(self, planned_parts: Int, best: Layout?) -> Bool {
  is_width(planned_parts)
    and @is_compared(planned_parts)
    and if best is some(kept) { kept.planned_parts < planned_parts } else { true }
}

// The search has passed no attempt that had room for the essentials without keeping a layout, and
// it goes past the limit on parts only with its first.
spec fn Job.loses_no_essentials(self, planned_parts: Int, best: Layout?) -> Bool {
  will_place = will_place_essentials(@callout, @limits, 1)
  needed = essential_parts(@callout, @limits, 1)
  if best is some(kept) {
    will_place
      and essentials_keep_to_limit(@callout, @limits, planned_parts)
      and if @limits.max_parts is some(max_parts) {
        kept.pages.size <= max_parts and needed <= max_parts
      } else {
        true
      }
  } else {
    will_place == will_place_essentials(@callout, @limits, planned_parts)
      and needed == essential_parts(@callout, @limits, planned_parts)
      and (planned_parts == 1 or not essentials_fit(@callout, @limits, 1))
      and (not can_be_paged(@callout, @limits)
        or digit_count(planned_parts) <= digit_count(@callout.essential_fields().size))
  }
}

// Details that some attempt would send whole are sent by `best`, or that attempt is still to come.
spec fn Job.loses_no_details(self, planned_parts: Int, best: Layout?) -> Bool {
  has_all = best is some(kept) and sends_first(kept.fates, @details.size)
  is_roomy =
    capacity(@callout, @limits, planned_parts) >= capacity(@callout, @limits, @ample_parts())
  (not @has_ample_room() or has_all or is_roomy)
    and (@trims or @will_all_fit(1) or not (has_all or @will_all_fit(planned_parts)))
    and every count in 0..=@details.size {
      if not @trims and @first(count).will_all_fit(1) {
        @first(count).will_all_fit(planned_parts)
          or (best is some(kept) and sends_first(kept.fates, count))
      }
    }
}

// No trimmed layout for fewer than `planned_parts` is better than `best`.
spec fn Job.is_best_below(self, planned_parts: Int, best: Layout?) -> Bool {
  every other in 1..planned_parts {
    if is_width(other) and places_essentials(@callout, @limits, other) {
      best is some(kept)
        and @is_preferred(kept.planned_parts, kept.fates, other)
        and @sends_first_if_they_fit(other, kept.fates)
    }
  }
}

// The attempt before the one at `planned_parts` ran out of room, unless it trimmed, and `best` is
// at least as good as it.
spec fn Job.follows_narrower(self, planned_parts: Int, best: Layout?) -> Bool {
  narrower = @attempted(planned_parts / 10) else return true
  (@trims or narrower.fates.has(:omitted(:no_room)))
    and best is some(kept)
    and portions(kept.fates) >= portions(narrower.fates)
}

// A layout that beats the earlier ones either has as wide a part number as it left room for, or is
// the exception in `part_room`.
proof fn room_of_better_layout(job: Job, layout: Layout, best: Layout?) {
  spec planned_parts = layout.planned_parts
  spec total = layout.pages.size

  require planned_parts == 1 or is_all_nines(planned_parts), 1 <= total <= planned_parts
  require job.follows_narrower(planned_parts, best)

  claim (best is some(kept) and portions(layout.fates) <= portions(kept.fates))
    or job.part_room(planned_parts, total, layout.fates)
      == capacity(job.callout, job.limits, if total == 1 { 1 } else { planned_parts })

  more_digits_than_nines(planned_parts / 10, total)
}

proof fn more_digits_than_nines(nines: Int, larger: Int) {
  claim if is_all_nines(nines) and nines < larger { digit_count(nines) < digit_count(larger) }

  if nines > 9 { more_digits_than_nines(nines / 10, larger / 10) }
}

proof fn no_width_between(fewer: Int, more: Int) {
  about is_width(fewer), is_width(more)
  claim if is_width(fewer) and is_width(more) and fewer < more { next_plan(fewer) <= more }

  if fewer > 9 { no_width_between(fewer / 10, more / 10) }
}
