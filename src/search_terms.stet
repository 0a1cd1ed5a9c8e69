// The terms in which claims speak of the attempts at a layout, and of the choice among them. None
// of this runs.
part of layout

spec fn is_all_nines(number: Int) -> Bool {
  claim if result { number >= 9 }

  number == 9 or (number > 9 and number % 10 == 9 and is_all_nines(number / 10))
}

// It's 1, for the single page, or the most parts that some width of part number allows for.
spec fn is_width(planned_parts: Int) -> Bool { planned_parts == 1 or is_all_nines(planned_parts) }

spec fn next_plan(planned_parts: Int) -> Int {
  if planned_parts == 1 { 9 } else { planned_parts * 10 + 9 }
}

// The details may fill the planned parts, as far as the limit.
spec fn allowed_parts(limits: Limits, planned_parts: Int) -> Int {
  if limits.max_parts is some(max_parts) and max_parts < planned_parts {
    max_parts
  } else {
    planned_parts
  }
}

spec fn places_essentials(callout: Callout, limits: Limits, planned_parts: Int) -> Bool {
  1 <= planned_parts <= Int.max_value()
    and place_essentials(callout, limits, planned_parts) is not none
}

// Neither the essentials nor the limit on parts rule out the next width after that of
// `planned_parts`.
spec fn may_widen(callout: Callout, limits: Limits, planned_parts: Int) -> Bool {
  if not 1 <= planned_parts <= Int.max_value() { return false }
  each_fits(callout.essential_fields(), capacity(callout, limits, next_plan(planned_parts)))
    and (not places_essentials(callout, limits, planned_parts)
      or not is_at_limit(callout, limits, planned_parts))
}

// One of the attempts, from the one at `planned_parts` on, has room for the essentials.
pub spec fn will_place_essentials(callout: Callout, limits: Limits, planned_parts: Int) -> Bool {
  decreases max(Int.max_value() + 1 - planned_parts, 0)

  places_essentials(callout, limits, planned_parts)
    or (may_widen(callout, limits, planned_parts)
      and will_place_essentials(callout, limits, next_plan(planned_parts)))
}

// How many parts the essentials take beside the narrowest part number that they can have, from
// that of `planned_parts` on.
spec fn essential_parts(callout: Callout, limits: Limits, planned_parts: Int) -> Int {
  decreases max(Int.max_value() + 1 - planned_parts, 0)

  if not 1 <= planned_parts <= Int.max_value() { return 0 }
  if place_essentials(callout, limits, planned_parts) is some(parts) { return parts.list.size }
  essential_parts(callout, limits, next_plan(planned_parts))
}

// Beside the part number of `planned_parts`, they won't take more than the limit.
spec fn essentials_keep_to_limit(callout: Callout, limits: Limits, planned_parts: Int) -> Bool {
  max_parts = limits.max_parts else return true
  callout.essential_fields().size < max_parts
    or (1 <= planned_parts <= Int.max_value()
      and place_essentials(callout, limits, planned_parts) is some(parts)
      and parts.list.size <= max_parts)
}

// A part for each of the details and each of their words.
pub spec fn parts_for_words(details: [Wording]) -> Int {
  details.sum(detail => detail.words.size + 1)
}

// The limits allow this width of part number, and the last width hadn't a part for every word.
pub spec fn Job.is_compared(self, planned_parts: Int) -> Bool {
  is_width(planned_parts)
    and planned_parts / 10 <= @callout.essential_fields().size + parts_for_words(@details)
    and every fewer in 1..planned_parts {
      if is_width(fewer) { may_widen(@callout, @limits, fewer) }
    }
}

// `place_detail`, in a form that a claim can call.
fn placed(parts: Parts, detail: Wording, max_parts: Int, trims: Bool) -> (Parts, Fate)? {
  var filled = copy parts
  fate = place_detail(edit filled, detail, max_parts, trims)
  (filled, fate)
}

spec data Pass { parts: Parts, fates: List<Fate> }

// What `place_details` does.
spec fn pass(start: Parts, details: [Wording], max_parts: Int, trims: Bool) -> Pass? {
  claim if result is some(done) { done.fates.size == details.size }

  last = details.last() else return Pass { parts: start, fates: [] }
  earlier = try pass(start, details[..details.size - 1], max_parts, trims)
  (parts, fate) = try placed(earlier.parts, last, max_parts, trims)
  Pass { parts, fates: earlier.fates + [fate] }
}

// The first details, however many, fared as they would have alone.
spec fn begin_as_alone(
  start: Parts,
  details: [Wording],
  max_parts: Int,
  trims: Bool,
  fates: [Fate],
) -> Bool {
  fates.size <= details.size and every count in 0..=fates.size {
    pass(start, details[..count], max_parts, trims) is some(alone) and alone.fates == fates[..count]
  }
}

// What `attempt` does.
spec fn Job.attempted(self, planned_parts: Int) -> Pass? {
  if not 1 <= planned_parts <= Int.max_value() { return none }
  pass(
    try place_essentials(@callout, @limits, planned_parts),
    @details,
    allowed_parts(@limits, planned_parts),
    @trims,
  )
}

// Each detail has the fate that placing them once, in order, gives it. None was withdrawn.
pub spec fn Job.are_as_placed(self, fates: [Fate], planned_parts: Int) -> Bool {
  @attempted(planned_parts) is some(done) and done.fates == fates
}

// What holds of every attempt's layout, whether or not it's the one that's sent.
spec fn Job.is_met_by(self, layout: Layout) -> Bool {
  delivers(layout.pages, @callout)
    and are_numbered_and_fit(layout.pages, @limits)
    and accounts_for(layout.pages, @callout, @details, layout.fates, layout.flag)
    and are_unbroken(layout.pages, @details, layout.fates)
    and layout.marks_what_is_missing(@details, @trims)
    and @are_as_placed(layout.fates, layout.planned_parts)
}

// For each detail, how many of its words are sent, with all of them counting as most.
spec fn portions(fates: [Fate]) -> [Int] {
  fates.map(fate => if fate is :trimmed(_, _, kept) {
    kept.end.sent
  } else if fate is :sent(_, _) {
    Int.max_value()
  } else {
    0
  })
}

// The layout for `planned_parts` has these fates. It carries more than the attempt at `other`
// parts, or else as much and is no wider.
pub spec fn Job.is_preferred(self, planned_parts: Int, fates: [Fate], other: Int) -> Bool {
  rival = @attempted(other) else return true
  portions(fates) > portions(rival.fates)
    or (portions(fates) == portions(rival.fates) and planned_parts <= other)
}

// What one of `total` parts could hold, if they left room for the number of `planned_parts`. That's
// their capacity, with one exception. The callout ran out of room in 9 parts, or 99 and so on, and
// these are no more parts than that, yet send a more important detail. Then the wider number
// counts. With trimming, it counts if they carry more than the narrower layout does.
pub spec fn Job.part_room(self, planned_parts: Int, total: Int, fates: [Fate]) -> Int {
  opaque
  fewer = planned_parts / 10
  packs_better = if @attempted(fewer) is some(narrower) {
    (@trims or narrower.fates.has(:omitted(:no_room)))
      and portions(fates) > portions(narrower.fates)
  } else {
    true  // Not even the essentials had room.
  }

  capacity(
    @callout,
    @limits,
    if is_all_nines(fewer) and 1 < total <= fewer and packs_better { planned_parts } else { total },
  )
}

// It divides no negation or spaced number that one of its parts could hold.
spec fn Job.cuts_only_as_needed(self, layout: Layout) -> Bool {
  one_part = @part_room(layout.planned_parts, layout.pages.size, layout.fates)
  every_fate_cuts_safely(@details, layout.fates, one_part, layout.flag)
}

// The job of sending just the first `count` details, with no trimming.
pub spec fn Job.first(self, count: Int) -> Job {
  require 0 <= count <= @details.size

  Job { callout: @callout, details: @details[..count], limits: @limits }
}

// The attempt at `planned_parts` sends all of the details whole.
spec fn Job.all_fit(self, planned_parts: Int) -> Bool {
  opaque
  @attempted(planned_parts) is some(done) and sends_first(done.fates, @details.size)
}

spec fn Job.runs_out(self, planned_parts: Int) -> Bool {
  opaque
  @attempted(planned_parts) is some(done) and done.fates.has(:omitted(:no_room))
}

// After the attempt at `planned_parts`, `lay_out` makes another if it isn't trimming.
spec fn Job.goes_on(self, planned_parts: Int) -> Bool {
  may_widen(@callout, @limits, planned_parts)
    and (not places_essentials(@callout, @limits, planned_parts) or @runs_out(planned_parts))
}

// One of the attempts that `lay_out` makes, from the one at `planned_parts` on, sends all the
// details.
spec fn Job.will_all_fit(self, planned_parts: Int) -> Bool {
  decreases max(Int.max_value() + 1 - planned_parts, 0)

  @all_fit(planned_parts) or (@goes_on(planned_parts) and @will_all_fit(next_plan(planned_parts)))
}

// What an attempt that ends with these fates has in common with one at just the first details.
spec fn Job.goes_by_rank(self, planned_parts: Int, fates: [Fate]) -> Bool {
  opaque
  @runs_out(planned_parts) == fates.has(:omitted(:no_room))
    and @all_fit(planned_parts) == sends_first(fates, @details.size)
    and every count in 0..=@details.size {
      (fates.has(:omitted(:no_room)) or not @first(count).runs_out(planned_parts))
        and (sends_first(fates, count) or not @first(count).all_fit(planned_parts))
    }
}

// The fates send the first details whole, however many, if those alone all fit `planned_parts`.
spec fn Job.sends_first_if_they_fit(self, planned_parts: Int, fates: [Fate]) -> Bool {
  every count in 0..=@details.size {
    if @first(count).all_fit(planned_parts) { sends_first(fates, count) }
  }
}

// The fates send the first details whole, however many, only if those alone all fit.
spec fn Job.sends_first_only_if_they_fit(self, planned_parts: Int, fates: [Fate]) -> Bool {
  every count in 0..=@details.size {
    if sends_first(fates, count) { @first(count).all_fit(planned_parts) }
  }
}

// Of an untrimmed layout: details that are all sent by themselves are sent whatever follows.
spec fn Job.keeps_rank(self, layout: Layout) -> Bool {
  (not sends_first(layout.fates, @details.size)
      or (@will_all_fit(1) and @all_fit(layout.planned_parts)))
    and every count in 0..=@details.size {
      if @first(count).will_all_fit(1) { sends_first(layout.fates, count) }
    }
}

// Of an untrimmed layout: the details before its first omission all fit a plan that's compared.
spec fn Job.is_rival_to_trimming(self, layout: Layout) -> Bool {
  @is_compared(layout.planned_parts)
    and @sends_first_only_if_they_fit(layout.planned_parts, layout.fates)
}

// Of a trimmed layout: it sends the first details if they all fit any plan that's compared. With
// the term above, that says that trimming costs none of the details before the first omission.
spec fn Job.loses_nothing_by_trimming(self, layout: Layout) -> Bool {
  every other: Int {
    if @is_compared(other) { @sends_first_if_they_fit(other, layout.fates) }
  }
}

// No plan that's compared carries more, and no narrower one as much.
spec fn Job.is_best_of_compared(self, layout: Layout) -> Bool {
  every other: Int {
    if @is_compared(other) { @is_preferred(layout.planned_parts, layout.fates, other) }
  }
}
