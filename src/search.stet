// Searches for the best layout. The part number takes room from every page, and its width depends
// on how many pages there are. So an attempt plans for a number of parts, and leaves room for that
// number on each. The search plans for one page, then for 9 parts, then for 99 and so on.
part of layout

// Makes attempts at more and more parts, for as long as that may help, and keeps the best.
pub fn Job.lay_out(self) -> Layout {
  claim succeeds == will_place_essentials(@callout, @limits, 1)
  claim if can_be_paged(@callout, @limits) { succeeds }
  claim if succeeds { @is_met_by(result) and @cuts_only_as_needed(result) }
  claim if succeeds {
    keeps_to_limit(result.pages.size, essential_parts(@callout, @limits, 1), @limits)
  }

  claim if succeeds and @has_ample_room() { sends_first(result.fates, @details.size) }
  claim if succeeds and not @trims { @keeps_rank(result) }
  claim if succeeds and not @trims { @is_rival_to_trimming(result) }
  claim if succeeds and @trims { @loses_nothing_by_trimming(result) }
  claim if succeeds and result.flag is not none { @is_best_of_compared(result) }

  var best: Layout? = none, planned_parts = 1
  loop {
    invariant @has_reached(planned_parts, best) and @follows_narrower(planned_parts, best)
    invariant @loses_no_essentials(planned_parts, best) and @loses_no_details(planned_parts, best)
    invariant if best is some(kept) { @is_met_by(kept) and @cuts_only_as_needed(kept) }
    invariant if best is some(kept) and not @trims { @is_rival_to_trimming(kept) }
    invariant if @trims { @is_best_below(planned_parts, best) }

    proof more_digits_than_nines(planned_parts, @callout.essential_fields().size)
    proof more_digits_than_nines(planned_parts, @ample_parts())
    tried = @attempt(planned_parts)
    proof if not @trims { first_details_go_on(self, planned_parts, tried) }
    if tried is some(layout) {
      proof room_of_better_layout(self, layout, best)
      better = if best is some(earlier) and not layout.beats(earlier) { earlier } else { layout }

      // Without this step, the claims about trimming take a long search.
      prove if @trims { @is_best_below(next_plan(planned_parts), better) }

      wants_more = layout.wants_more_parts(self)
      if not wants_more or is_at_limit(@callout, @limits, planned_parts) { return better }
      best = better
    }

    // If the heading or an essential doesn't fit beside the wider number, no later one will do.
    planned_parts = wider_plan(planned_parts)
    if refusal(@callout, room(@callout, @limits, planned_parts)) is some(why) {
      return best else fail why
    }
  }
}

// Lays the callout out in at most `planned_parts`. Returns none if its essentials don't fit in
// those.
fn Job.attempt(self, planned_parts: Int) -> Layout? {
  proved require planned_parts >= 1
  claim (result is not none) == places_essentials(@callout, @limits, planned_parts)
  claim if essentials_fit(@callout, @limits, planned_parts) { result is not none }
  claim if result is some(layout) { @is_met_by(layout) }
  claim if result is some(layout) {
    layout.pages.size <= planned_parts and layout.planned_parts == planned_parts
  }

  claim if result is some(layout) {
    total = if layout.pages.size == 1 { 1 } else { planned_parts }
    every_fate_cuts_safely(@details, layout.fates, capacity(@callout, @limits, total), layout.flag)
  }

  claim if result is some(layout) {
    keeps_to_limit(layout.pages.size, essential_parts(@callout, @limits, planned_parts), @limits)
  }

  claim if result is some(layout) { @sends_first_if_they_fit(planned_parts, layout.fates) }
  claim if result is some(layout) and not @trims {
    @goes_by_rank(planned_parts, layout.fates)
      and @sends_first_only_if_they_fit(planned_parts, layout.fates)
  }

  claim if result is some(layout) and layout.ran_out_of_room() {
    @callout.essential_fields().size + parts_for_words(@details)
      >= allowed_parts(@limits, planned_parts)
  }

  claim if result is some(layout)
      and each_fits_whole(@details, capacity(@callout, @limits, planned_parts)) {
    sends_first(layout.fates, @details.size)
      or ((@trims or layout.ran_out_of_room())
        and @ample_parts() > allowed_parts(@limits, planned_parts))
  }

  var parts = try place_essentials(@callout, @limits, planned_parts)
  fates = place_details(edit parts, @details, @limits.parts_for_details(planned_parts), @trims)
  proof placing_goes_by_rank(self, planned_parts, fates)
  prove every field in @callout.essential_fields() { holds(parts.list, field) }
  pages = numbered_pages(@callout, parts)
  prove are_unbroken(pages, @details, fates) by { cuts_are_unbroken(pages, parts, @details, fates) }
  Layout { pages, fates, planned_parts, flag: parts.flag }
}

// The better layout carries more of the most important detail on which they differ.
fn Layout.beats(self, other: Layout) -> Bool {
  claim result == (portions(@fates) > portions(other.fates))
  claim every count in 0..=min(@fates.size, other.fates.size) {
    if sends_first(@fates, count) or sends_first(other.fates, count) {
      sends_first(if result { @fates } else { other.fates }, count)
    }
  }

  @fates.map(fate => fate.portion()) > other.fates.map(fate => fate.portion())
}

// Of two fates for one detail, the one that carries more of it has the larger portion.
fn Fate.portion(self) -> Int {
  match self {
    :sent(_, _) => Int.max_value()
    :trimmed(_, _, kept) => kept.end.sent
    :omitted(_) => 0
  }
}

// Whether more parts might carry more. With trimming that's so even if a word is too long, since
// the clauses before it may need them.
fn Layout.wants_more_parts(self, job: Job) -> Bool {
  if not job.trims { return @ran_out_of_room() }
  @fates.any(fate => fate is not :sent(_, _)) and @planned_parts < job.enough_parts()
}

fn Layout.ran_out_of_room(self) -> Bool { @fates.has(:omitted(:no_room)) }

// No layout needs more parts than this: one for each essential, detail and word, and one to spare.
fn Job.enough_parts(self) -> Int {
  claim result == @callout.essential_fields().size + parts_for_words(@details) + 1

  @callout.essentials().size + @details.sum(detail => detail.words.size + 1) + 1
}

// Whether the limit on parts rules out a wider part number than that of `planned_parts`. One takes
// room, and so may spread the essentials past the limit.
fn is_at_limit(callout: Callout, limits: Limits, planned_parts: Int) -> Bool {
  proved require planned_parts >= 1
  claim result or essentials_keep_to_limit(callout, limits, next_plan(planned_parts))

  max_parts = limits.max_parts else return false
  if planned_parts >= max_parts { return true }
  if callout.essentials().size < max_parts { return false }
  wider = place_essentials(callout, limits, wider_plan(planned_parts)) else return true
  wider.list.size > max_parts
}

// How many parts to plan for next. It's the most that a part number with one more digit can count.
fn wider_plan(planned_parts: Int) -> Int {
  claim result == next_plan(planned_parts)

  if planned_parts == 1 { 9 } else { planned_parts * 10 + 9 }
}
