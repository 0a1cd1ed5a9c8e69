// Why lesser details can't push out those before them. Details are placed in order, so the first
// ones fare the same whatever follows. What follows can only make `lay_out` try more part numbers,
// and it keeps a layout that sends the first ones once it has found one.
part of layout

// `place_detail`, in a form that a claim can call.
fn placed(parts: Parts, detail: Wording, max_parts: Int, trims: Bool) -> (Parts, Fate)? {
  var filled = copy parts
  fate = place_detail(edit filled, detail, max_parts, trims)
  (filled, fate)
}

spec data Pass { parts: Parts, fates: List<Fate> }

// What `place_details` does.
spec fn pass(start: Parts, details: [Wording], max_parts: Int, trims: Bool) -> Pass? {
  claim if result is some(done) { done.fates.size == details.size }

  last = details.last() else return Pass { parts: start, fates: [] }
  earlier = try pass(start, details[..details.size - 1], max_parts, trims)
  (parts, fate) = try placed(earlier.parts, last, max_parts, trims)
  Pass { parts, fates: earlier.fates + [fate] }
}

// The first details, however many, fared as they would have alone.
spec fn begin_as_alone(
  start: Parts,
  details: [Wording],
  max_parts: Int,
  trims: Bool,
  fates: [Fate],
) -> Bool {
  fates.size <= details.size and every count in 0..=fates.size {
    pass(start, details[..count], max_parts, trims) is some(alone) and alone.fates == fates[..count]
  }
}

spec fn places_essentials(callout: Callout, limits: Limits, planned_parts: Int) -> Bool {
  1 <= planned_parts <= Int.max_value()
    and place_essentials(callout, limits, planned_parts) is not none
}

// What `attempt` does.
spec fn attempted(
  callout: Callout,
  details: [Wording],
  limits: Limits,
  planned_parts: Int,
  trims: Bool,
) -> Pass? {
  if not 1 <= planned_parts <= Int.max_value() { return none }
  pass(
    try place_essentials(callout, limits, planned_parts),
    details,
    allowed_parts(limits, planned_parts),
    trims,
  )
}

// The attempt at `planned_parts` sends all of these details, with no trimming.
spec fn sends_all(
  callout: Callout,
  details: [Wording],
  limits: Limits,
  planned_parts: Int,
) -> Bool {
  opaque
  attempted(callout, details, limits, planned_parts, trims: false) is some(done)
    and sends_first(done.fates, details.size)
}

spec fn runs_out(callout: Callout, details: [Wording], limits: Limits, planned_parts: Int) -> Bool {
  opaque
  attempted(callout, details, limits, planned_parts, trims: false) is some(done)
    and done.fates.has(:omitted(:no_room))
}

// What an attempt that ends with these fates has in common with one at just the first details.
spec fn goes_by_rank(
  callout: Callout,
  details: [Wording],
  limits: Limits,
  planned_parts: Int,
  fates: [Fate],
) -> Bool {
  opaque
  runs_out(callout, details, limits, planned_parts) == fates.has(:omitted(:no_room))
    and sends_all(callout, details, limits, planned_parts) == sends_first(fates, details.size)
    and every count in 0..=details.size {
      (fates.has(:omitted(:no_room))
          or not runs_out(callout, details[..count], limits, planned_parts))
        and (sends_first(fates, count)
          or not sends_all(callout, details[..count], limits, planned_parts))
    }
}

// If all the details are sent without trimming, then trimming changes nothing.
spec fn pass_alike(start: Parts, details: [Wording], max_parts: Int) -> Bool {
  plain = pass(start, details, max_parts, trims: false) else return true
  trimming = pass(start, details, max_parts, trims: true) else return true
  trimming == plain or not sends_first(plain.fates, details.size)
}

// These fates send the first details whole if the untrimmed attempt at `planned_parts` does.
spec fn sends_as_many(
  callout: Callout,
  details: [Wording],
  limits: Limits,
  planned_parts: Int,
  fates: [Fate],
) -> Bool {
  every count in 0..=details.size {
    if sends_all(callout, details[..count], limits, planned_parts) { sends_first(fates, count) }
  }
}

// And the other way round.
spec fn sends_no_more(
  callout: Callout,
  details: [Wording],
  limits: Limits,
  planned_parts: Int,
  fates: [Fate],
) -> Bool {
  every count in 0..=details.size {
    if sends_first(fates, count) { sends_all(callout, details[..count], limits, planned_parts) }
  }
}

proof fn placing_goes_by_rank(
  callout: Callout,
  details: [Wording],
  limits: Limits,
  planned_parts: Int,
  trims: Bool,
  fates: [Fate],
) {
  require 1 <= planned_parts <= Int.max_value(), fates.size == details.size
  require place_essentials(callout, limits, planned_parts) is some(start)
    and begin_as_alone(start, details, allowed_parts(limits, planned_parts), trims, fates)

  claim are_as_placed(fates, callout, details, limits, planned_parts, trims)
  claim trims or goes_by_rank(callout, details, limits, planned_parts, fates)
  claim sends_as_many(callout, details, limits, planned_parts, fates)
  claim trims or sends_no_more(callout, details, limits, planned_parts, fates)

  start = place_essentials(callout, limits, planned_parts) else return
  max_parts = allowed_parts(limits, planned_parts)
  prove every count in 0..=details.size { pass_alike(start, details[..count], max_parts) }
}

spec fn next_plan(planned_parts: Int) -> Int {
  if planned_parts == 1 { 9 } else { planned_parts * 10 + 9 }
}

// After the attempt at `planned_parts`, `lay_out` makes another if it isn't trimming.
spec fn goes_on(callout: Callout, details: [Wording], limits: Limits, planned_parts: Int) -> Bool {
  may_widen(callout, limits, planned_parts)
    and (not places_essentials(callout, limits, planned_parts)
      or runs_out(callout, details, limits, planned_parts))
}

// One of the attempts that `lay_out` makes, from the one at `planned_parts` on, sends all the
// details.
spec fn will_send_all(
  callout: Callout,
  details: [Wording],
  limits: Limits,
  planned_parts: Int,
) -> Bool {
  decreases max(Int.max_value() + 1 - planned_parts, 0)

  sends_all(callout, details, limits, planned_parts)
    or (goes_on(callout, details, limits, planned_parts)
      and will_send_all(callout, details, limits, next_plan(planned_parts)))
}

// If the first details would go on to a later attempt by themselves, they do so with the rest too.
proof fn first_details_go_on(
  callout: Callout,
  details: [Wording],
  limits: Limits,
  planned_parts: Int,
  tried: Layout?,
) {
  require 1 <= planned_parts <= Int.max_value()
  require (tried is not none) == places_essentials(callout, limits, planned_parts)
  require if tried is some(layout) {
    goes_by_rank(callout, details, limits, planned_parts, layout.fates)
  }

  claim every count in 0..=details.size {
    if will_send_all(callout, details[..count], limits, planned_parts) {
      (tried is some(layout) and sends_first(layout.fates, count))
        or (goes_on(callout, details, limits, planned_parts)
          and will_send_all(callout, details[..count], limits, next_plan(planned_parts)))
    }
  }
}

// If the first details are all sent by themselves, it's at a width that trimming compares too.
pub proof fn first_details_are_compared(
  callout: Callout,
  details: [Wording],
  limits: Limits,
  count: Int,
) {
  require 0 <= count <= details.size

  claim if lay_out(callout, details[..count], limits) returns alone {
    if sends_first(alone.fates, count) {
      is_compared(callout, details, limits, alone.planned_parts)
        and sends_all(callout, details[..count], limits, alone.planned_parts)
    }
  }
}
