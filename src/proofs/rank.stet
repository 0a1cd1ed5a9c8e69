// Why lesser details can't push out those before them. Details are placed in order, so the first
// ones fare the same whatever follows. What follows can only make `lay_out` try more part numbers,
// and it keeps a layout that sends the first ones once it has found one.
part of layout

// If all the details are sent without trimming, then trimming changes nothing.
spec fn pass_alike(start: Parts, details: [Wording], max_parts: Int) -> Bool {
  plain = pass(start, details, max_parts, trims: false) else return true
  trimming = pass(start, details, max_parts, trims: true) else return true
  trimming == plain or not sends_first(plain.fates, details.size)
}

proof fn placing_goes_by_rank(job: Job, planned_parts: Int, fates: [Fate]) {
  require 1 <= planned_parts <= Int.max_value(), fates.size == job.details.size
  require place_essentials(job.callout, job.limits, planned_parts) is some(start)
    and begin_as_alone(
      start,
      job.details,
      allowed_parts(job.limits, planned_parts),
      job.trims,
      fates,
    )

  claim job.are_as_placed(fates, planned_parts)
  claim job.trims or job.goes_by_rank(planned_parts, fates)
  claim job.sends_first_if_they_fit(planned_parts, fates)
  claim job.trims or job.sends_first_only_if_they_fit(planned_parts, fates)

  start = place_essentials(job.callout, job.limits, planned_parts) else return
  max_parts = allowed_parts(job.limits, planned_parts)
  prove every count in 0..=job.details.size { pass_alike(start, job.details[..count], max_parts) }
}

// If the first details would go on to a later attempt by themselves, they do so with the rest too.
proof fn first_details_go_on(job: Job, planned_parts: Int, tried: Layout?) {
  require 1 <= planned_parts <= Int.max_value()
  require (tried is not none) == places_essentials(job.callout, job.limits, planned_parts)
  require if tried is some(layout) { job.goes_by_rank(planned_parts, layout.fates) }

  claim every count in 0..=job.details.size {
    if job.first(count).will_all_fit(planned_parts) {
      (tried is some(layout) and sends_first(layout.fates, count))
        or (job.goes_on(planned_parts) and job.first(count).will_all_fit(next_plan(planned_parts)))
    }
  }
}

// If the first details are all sent by themselves, it's at a width that trimming compares too.
pub proof fn first_details_are_compared(job: Job, count: Int) {
  require 0 <= count <= job.details.size

  claim if job.first(count).lay_out() returns alone {
    if sends_first(alone.fates, count) {
      job.is_compared(alone.planned_parts) and job.first(count).all_fit(alone.planned_parts)
    }
  }
}
