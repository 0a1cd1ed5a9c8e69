// Why lesser details can't push out those before them. Details are placed in order, so the first
// ones fare the same whatever follows. What follows can only make `lay_out` try more part numbers,
// and it keeps a layout that sends the first ones once it has found one.
part of layout

// `place_detail`, in a form that a claim can call.
fn placed(parts: Parts, detail: Wording, max_parts: Int, trims: Bool) -> (Parts, Fate)? {
  var filled = copy parts
  fate = place_detail(edit filled, detail, max_parts, trims)
  (filled, fate)
}

spec data Pass { parts: Parts, fates: List<Fate> }

// What `place_details` does.
spec fn pass(start: Parts, details: [Wording], max_parts: Int, trims: Bool) -> Pass? {
  claim if result is some(done) { done.fates.size == details.size }

  last = details.last() else return Pass { parts: start, fates: [] }
  earlier = try pass(start, details[..details.size - 1], max_parts, trims)
  (parts, fate) = try placed(earlier.parts, last, max_parts, trims)
  Pass { parts, fates: earlier.fates + [fate] }
}

// The first details, however many, fared as they would have alone.
spec fn begin_as_alone(
  start: Parts,
  details: [Wording],
  max_parts: Int,
  trims: Bool,
  fates: [Fate],
) -> Bool {
  fates.size <= details.size and every count in 0..=fates.size {
    pass(start, details[..count], max_parts, trims) is some(alone) and alone.fates == fates[..count]
  }
}

spec fn places_essentials(callout: Callout, limits: Limits, planned_parts: Int) -> Bool {
  1 <= planned_parts <= Int.max_value()
    and place_essentials(callout, limits, planned_parts) is not none
}

// What `attempt` does.
spec fn Job.attempted(self, planned_parts: Int) -> Pass? {
  if not 1 <= planned_parts <= Int.max_value() { return none }
  pass(
    try place_essentials(@callout, @limits, planned_parts),
    @details,
    allowed_parts(@limits, planned_parts),
    @trims,
  )
}

// The attempt at `planned_parts` sends all of the details.
spec fn Job.sends_all(self, planned_parts: Int) -> Bool {
  opaque
  @attempted(planned_parts) is some(done) and sends_first(done.fates, @details.size)
}

spec fn Job.runs_out(self, planned_parts: Int) -> Bool {
  opaque
  @attempted(planned_parts) is some(done) and done.fates.has(:omitted(:no_room))
}

// What an attempt that ends with these fates has in common with one at just the first details.
spec fn Job.goes_by_rank(self, planned_parts: Int, fates: [Fate]) -> Bool {
  opaque
  @runs_out(planned_parts) == fates.has(:omitted(:no_room))
    and @sends_all(planned_parts) == sends_first(fates, @details.size)
    and every count in 0..=@details.size {
      (fates.has(:omitted(:no_room)) or not @first(count).runs_out(planned_parts))
        and (sends_first(fates, count) or not @first(count).sends_all(planned_parts))
    }
}

// If all the details are sent without trimming, then trimming changes nothing.
spec fn pass_alike(start: Parts, details: [Wording], max_parts: Int) -> Bool {
  plain = pass(start, details, max_parts, trims: false) else return true
  trimming = pass(start, details, max_parts, trims: true) else return true
  trimming == plain or not sends_first(plain.fates, details.size)
}

// These fates send the first details whole if the untrimmed attempt at `planned_parts` does.
spec fn Job.sends_as_many(self, planned_parts: Int, fates: [Fate]) -> Bool {
  every count in 0..=@details.size {
    if @first(count).sends_all(planned_parts) { sends_first(fates, count) }
  }
}

// And the other way round.
spec fn Job.sends_no_more(self, planned_parts: Int, fates: [Fate]) -> Bool {
  every count in 0..=@details.size {
    if sends_first(fates, count) { @first(count).sends_all(planned_parts) }
  }
}

proof fn placing_goes_by_rank(job: Job, planned_parts: Int, fates: [Fate]) {
  require 1 <= planned_parts <= Int.max_value(), fates.size == job.details.size
  require place_essentials(job.callout, job.limits, planned_parts) is some(start)
    and begin_as_alone(
      start,
      job.details,
      allowed_parts(job.limits, planned_parts),
      job.trims,
      fates,
    )

  claim job.are_as_placed(fates, planned_parts)
  claim job.trims or job.goes_by_rank(planned_parts, fates)
  claim job.sends_as_many(planned_parts, fates)
  claim job.trims or job.sends_no_more(planned_parts, fates)

  start = place_essentials(job.callout, job.limits, planned_parts) else return
  max_parts = allowed_parts(job.limits, planned_parts)
  prove every count in 0..=job.details.size { pass_alike(start, job.details[..count], max_parts) }
}

spec fn next_plan(planned_parts: Int) -> Int {
  if planned_parts == 1 { 9 } else { planned_parts * 10 + 9 }
}

// After the attempt at `planned_parts`, `lay_out` makes another if it isn't trimming.
spec fn Job.goes_on(self, planned_parts: Int) -> Bool {
  may_widen(@callout, @limits, planned_parts)
    and (not places_essentials(@callout, @limits, planned_parts) or @runs_out(planned_parts))
}

// One of the attempts that `lay_out` makes, from the one at `planned_parts` on, sends all the
// details.
spec fn Job.will_send_all(self, planned_parts: Int) -> Bool {
  decreases max(Int.max_value() + 1 - planned_parts, 0)

  @sends_all(planned_parts)
    or (@goes_on(planned_parts) and @will_send_all(next_plan(planned_parts)))
}

// If the first details would go on to a later attempt by themselves, they do so with the rest too.
proof fn first_details_go_on(job: Job, planned_parts: Int, tried: Layout?) {
  require 1 <= planned_parts <= Int.max_value()
  require (tried is not none) == places_essentials(job.callout, job.limits, planned_parts)
  require if tried is some(layout) { job.goes_by_rank(planned_parts, layout.fates) }

  claim every count in 0..=job.details.size {
    if job.first(count).will_send_all(planned_parts) {
      (tried is some(layout) and sends_first(layout.fates, count))
        or (job.goes_on(planned_parts) and job.first(count).will_send_all(next_plan(planned_parts)))
    }
  }
}

// If the first details are all sent by themselves, it's at a width that trimming compares too.
pub proof fn first_details_are_compared(job: Job, count: Int) {
  require 0 <= count <= job.details.size

  claim if job.first(count).lay_out() returns alone {
    if sends_first(alone.fates, count) {
      job.is_compared(alone.planned_parts) and job.first(count).sends_all(alone.planned_parts)
    }
  }
}
