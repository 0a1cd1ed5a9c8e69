// Searches for the best layout. The part number takes room from every page, and its width depends
// on how many pages there are. So an attempt plans for a number of parts, and leaves room for that
// number on each. The search plans for one page, then for 9 parts, then for 99 and so on.
part of layout

// Makes attempts at more and more parts, for as long as that may help, and keeps the best.
pub fn Job.lay_out(self) -> Layout {
  claim if succeeds { delivers(result.pages, @callout) }
  claim if succeeds {
    accounts_for(result.pages, @callout, @details, result.fates, result.flag)
  }

  claim if succeeds { are_unbroken(result.pages, @details, result.fates) }
  claim if succeeds { result.marks_what_is_missing(@details, @trims) }
  claim if succeeds {
    one_part = @part_room(result.planned_parts, result.pages.size, result.fates)
    every_fate_cuts_safely(@details, result.fates, one_part, result.flag)
  }

  claim if succeeds { are_numbered_and_fit(result.pages, @limits) }
  claim if succeeds {
    keeps_to_limit(result.pages.size, essential_parts(@callout, @limits, 1), @limits)
  }

  claim if can_be_paged(@callout, @limits) { succeeds }
  claim succeeds == will_place_essentials(@callout, @limits, 1)
  claim if succeeds and @has_ample_room() { sends_first(result.fates, @details.size) }

  claim if succeeds { @are_as_placed(result.fates, result.planned_parts) }

  // Together, these two say that details which are all sent by themselves are sent whatever
  // follows.
  claim if succeeds and not @trims and sends_first(result.fates, @details.size) {
    @will_all_fit(1) and @all_fit(result.planned_parts)
  }

  claim every count in 0..=@details.size {
    if succeeds and not @trims and @first(count).will_all_fit(1) {
      sends_first(result.fates, count)
    }
  }

  // And these two say that trimming costs none of the details before the first omission.
  claim if succeeds and not @trims {
    @is_compared(result.planned_parts)
      and @sends_first_only_if_they_fit(result.planned_parts, result.fates)
  }

  claim every other: Int {
    if succeeds and @trims and @is_compared(other) { @sends_first_if_they_fit(other, result.fates) }
  }

  claim every other: Int {
    if succeeds and result.flag is not none and @is_compared(other) {
      @is_preferred(result.planned_parts, result.fates, other)
    }
  }

  var best: Layout? = none, planned_parts = 1
  loop {
    invariant is_width(planned_parts)
    invariant @is_compared(planned_parts)
    invariant will_place_essentials(@callout, @limits, 1)
      == (best is not none or will_place_essentials(@callout, @limits, planned_parts))
    invariant if best is some(kept) { kept.planned_parts < planned_parts }
    invariant if @trims { @is_best_below(planned_parts, best) }
    invariant if @has_ample_room() {
      (best is some(kept) and sends_first(kept.fates, @details.size))
        or capacity(@callout, @limits, planned_parts) >= capacity(@callout, @limits, @ample_parts())
    }

    invariant if @will_all_fit(planned_parts)
        or (best is some(kept) and sends_first(kept.fates, @details.size)) {
      @trims or @will_all_fit(1)
    }

    invariant every count in 0..=@details.size {
      if not @trims and @first(count).will_all_fit(1) {
        @first(count).will_all_fit(planned_parts)
          or (best is some(kept) and sends_first(kept.fates, count))
      }
    }

    invariant if best is some(kept) {
      if @limits.max_parts is some(max_parts) {
        kept.pages.size <= max_parts and essential_parts(@callout, @limits, 1) <= max_parts
      }
    } else {
      essential_parts(@callout, @limits, planned_parts) == essential_parts(@callout, @limits, 1)
    }

    invariant if best is some(kept) {
      one_part = @part_room(kept.planned_parts, kept.pages.size, kept.fates)
      every_fate_cuts_safely(@details, kept.fates, one_part, kept.flag)
    }

    invariant @follows_narrower(planned_parts, best)
    invariant if best is not none { essentials_keep_to_limit(@callout, @limits, planned_parts) }
    invariant if essentials_fit(@callout, @limits, 1) { planned_parts == 1 or best is not none }
    invariant if can_be_paged(@callout, @limits) and best is none {
      digit_count(planned_parts) <= digit_count(@callout.essential_fields().size)
    }

    proof more_digits_than_nines(planned_parts, @callout.essential_fields().size)
    proof more_digits_than_nines(planned_parts, @ample_parts())
    tried = @attempt(planned_parts)
    proof if not @trims { first_details_go_on(self, planned_parts, tried) }

    if tried is some(layout) {
      proof room_of_better_layout(self, layout, best)
      better = if best is some(earlier) and not layout.beats(earlier) { earlier } else { layout }

      // Without this step, the claims about trimming take a long search.
      prove if @trims { @is_best_below(next_plan(planned_parts), better) }

      wants_more = layout.wants_more_parts(self)
      if not wants_more or is_at_limit(@callout, @limits, planned_parts) { return better }
      best = better
    }

    planned_parts = wider_plan(planned_parts)
    if refusal(@callout, room(@callout, @limits, planned_parts)) is some(why) {
      return best else fail why
    }
  }
}

// Lays the callout out in at most `planned_parts`. Returns none if its essentials don't fit in
// those.
fn Job.attempt(self, planned_parts: Int) -> Layout? {
  proved require planned_parts >= 1
  claim if result is some(layout) { delivers(layout.pages, @callout) }
  claim if result is some(layout) {
    accounts_for(layout.pages, @callout, @details, layout.fates, layout.flag)
  }

  claim if result is some(layout) { are_unbroken(layout.pages, @details, layout.fates) }
  claim if result is some(layout) { layout.marks_what_is_missing(@details, @trims) }
  claim if result is some(layout) {
    layout.pages.size <= planned_parts and layout.planned_parts == planned_parts
  }

  claim if result is some(layout) {
    total = if layout.pages.size == 1 { 1 } else { planned_parts }
    every_fate_cuts_safely(@details, layout.fates, capacity(@callout, @limits, total), layout.flag)
  }

  claim if result is some(layout) { are_numbered_and_fit(layout.pages, @limits) }
  claim if result is some(layout) {
    keeps_to_limit(layout.pages.size, essential_parts(@callout, @limits, planned_parts), @limits)
  }

  claim if essentials_fit(@callout, @limits, planned_parts) { result is not none }
  claim (result is not none) == places_essentials(@callout, @limits, planned_parts)
  claim if result is some(layout) { @are_as_placed(layout.fates, planned_parts) }

  claim if result is some(layout) { @sends_first_if_they_fit(planned_parts, layout.fates) }

  claim if result is some(layout) and not @trims {
    @goes_by_rank(planned_parts, layout.fates)
      and @sends_first_only_if_they_fit(planned_parts, layout.fates)
  }

  claim if result is some(layout) and layout.ran_out_of_room() {
    @callout.essential_fields().size + parts_for_words(@details)
      >= allowed_parts(@limits, planned_parts)
  }

  claim if result is some(layout)
      and each_fits_whole(@details, capacity(@callout, @limits, planned_parts)) {
    sends_first(layout.fates, @details.size)
      or ((@trims or layout.ran_out_of_room())
        and @ample_parts() > allowed_parts(@limits, planned_parts))
  }

  var parts = try place_essentials(@callout, @limits, planned_parts)
  fates = place_details(edit parts, @details, @limits.parts_for_details(planned_parts), @trims)
  proof placing_goes_by_rank(self, planned_parts, fates)
  prove every field in @callout.essential_fields() { holds(parts.list, field) }
  pages = numbered_pages(@callout, parts)
  prove are_unbroken(pages, @details, fates) by { cuts_are_unbroken(pages, parts, @details, fates) }
  Layout { pages, fates, planned_parts, flag: parts.flag }
}

// The better layout carries more of the most important detail on which they differ.
fn Layout.beats(self, other: Layout) -> Bool {
  claim result == (portions(@fates) > portions(other.fates))
  claim every count in 0..=min(@fates.size, other.fates.size) {
    if sends_first(@fates, count) or sends_first(other.fates, count) {
      sends_first(if result { @fates } else { other.fates }, count)
    }
  }

  @fates.map(fate => fate.portion()) > other.fates.map(fate => fate.portion())
}

// Of two fates for one detail, the one that carries more of it has the larger portion.
fn Fate.portion(self) -> Int {
  match self {
    :sent(_, _) => Int.max_value()
    :trimmed(_, _, kept) => kept.end.sent
    :omitted(_) => 0
  }
}

// Whether more parts might carry more. With trimming that's so even if a word is too long, since
// the clauses before it may need them.
fn Layout.wants_more_parts(self, job: Job) -> Bool {
  if not job.trims { return @ran_out_of_room() }
  @fates.any(fate => fate is not :sent(_, _)) and @planned_parts < job.enough_parts()
}

fn Layout.ran_out_of_room(self) -> Bool { @fates.has(:omitted(:no_room)) }

// No layout needs more parts than this: one for each essential, detail and word, and one to spare.
fn Job.enough_parts(self) -> Int {
  claim result == @callout.essential_fields().size + parts_for_words(@details) + 1

  @callout.essentials().size + @details.sum(detail => detail.words.size + 1) + 1
}

// Whether the limit on parts rules out a wider part number than that of `planned_parts`. One takes
// room, and so may spread the essentials past the limit.
fn is_at_limit(callout: Callout, limits: Limits, planned_parts: Int) -> Bool {
  proved require planned_parts >= 1
  claim result or essentials_keep_to_limit(callout, limits, next_plan(planned_parts))

  max_parts = limits.max_parts else return false
  if planned_parts >= max_parts { return true }
  if callout.essentials().size < max_parts { return false }
  wider = place_essentials(callout, limits, wider_plan(planned_parts)) else return true
  wider.list.size > max_parts
}

// How many parts to plan for next. It's the most that a part number with one more digit can count.
fn wider_plan(planned_parts: Int) -> Int {
  claim result == next_plan(planned_parts)

  if planned_parts == 1 { 9 } else { planned_parts * 10 + 9 }
}
