// Why lesser details can't push out those before them. Details are placed in order, so the first
// ones fare the same whatever follows. What follows can only make `lay_out` try more part numbers,
// and it keeps a layout that sends the first ones once it has found one.
part of layout

// `place_detail`, in a form that a claim can call.
fn placed(parts: Parts, detail: Wording, max_parts: Int) -> (Parts, Fate)? {
  var filled = copy parts
  fate = place_detail(edit filled, detail, max_parts, trims: false)
  (filled, fate)
}

spec data Pass { parts: Parts, fates: List<Fate> }

// What `place_details` does.
spec fn pass(start: Parts, details: [Wording], max_parts: Int) -> Pass? {
  claim if result is some(done) { done.fates.size == details.size }

  last = details.last() else return Pass { parts: start, fates: [] }
  earlier = try pass(start, details[..details.size - 1], max_parts)
  (parts, fate) = try placed(earlier.parts, last, max_parts)
  Pass { parts, fates: earlier.fates + [fate] }
}

// The first details, however many, fared as they would have alone.
spec fn begin_as_alone(start: Parts, details: [Wording], max_parts: Int, fates: [Fate]) -> Bool {
  fates.size <= details.size and every count in 0..=fates.size {
    pass(start, details[..count], max_parts) is some(alone) and alone.fates == fates[..count]
  }
}

spec fn places_essentials(callout: Callout, limits: Limits, most: Int) -> Bool {
  1 <= most <= Int.max_value() and place_essentials(callout, limits, most) is not none
}

// What `attempt` does.
spec fn attempted(callout: Callout, details: [Wording], limits: Limits, most: Int) -> Pass? {
  if not 1 <= most <= Int.max_value() { return none }
  pass(try place_essentials(callout, limits, most), details, min(most, limits.max_parts else most))
}

// The attempt at `most` parts sends all of these details.
spec fn sends_all(callout: Callout, details: [Wording], limits: Limits, most: Int) -> Bool {
  opaque
  attempted(callout, details, limits, most) is some(done) and sends_first(done.fates, details.size)
}

spec fn runs_out(callout: Callout, details: [Wording], limits: Limits, most: Int) -> Bool {
  opaque
  attempted(callout, details, limits, most) is some(done) and done.fates.has(:omitted(:no_room))
}

// What an attempt that ends with these fates has in common with one at just the first details.
spec fn goes_by_rank(
  callout: Callout,
  details: [Wording],
  limits: Limits,
  most: Int,
  fates: [Fate],
) -> Bool {
  opaque
  runs_out(callout, details, limits, most) == fates.has(:omitted(:no_room))
    and sends_all(callout, details, limits, most) == sends_first(fates, details.size)
    and every count in 0..=details.size {
      (fates.has(:omitted(:no_room)) or not runs_out(callout, details[..count], limits, most))
        and (sends_first(fates, count) or not sends_all(callout, details[..count], limits, most))
    }
}

proof fn placing_goes_by_rank(
  callout: Callout,
  details: [Wording],
  limits: Limits,
  most: Int,
  fates: [Fate],
) {
  require 1 <= most <= Int.max_value(), fates.size == details.size
  require place_essentials(callout, limits, most) is some(start)
    and begin_as_alone(start, details, min(most, limits.max_parts else most), fates)

  claim are_as_placed(fates, callout, details, limits, most)
  claim goes_by_rank(callout, details, limits, most, fates)
}

spec fn next_most(most: Int) -> Int {
  if most == 1 { 9 } else { most * 10 + 9 }
}

// After the attempt at `most` parts, `lay_out` makes another.
spec fn goes_on(callout: Callout, details: [Wording], limits: Limits, most: Int) -> Bool {
  if not 1 <= most <= Int.max_value() { return false }
  each_fits(callout.essential_fields(), capacity(callout, limits, next_most(most)))
    and (not places_essentials(callout, limits, most)
      or (not is_at_limit(callout, limits, most) and runs_out(callout, details, limits, most)))
}

// One of the attempts that `lay_out` makes, from the one at `most` parts on, sends all the details.
spec fn will_send_all(callout: Callout, details: [Wording], limits: Limits, most: Int) -> Bool {
  decreases max(Int.max_value() + 1 - most, 0)

  sends_all(callout, details, limits, most)
    or (goes_on(callout, details, limits, most)
      and will_send_all(callout, details, limits, next_most(most)))
}

// If the first details would go on to a later attempt by themselves, they do so with the rest too.
proof fn first_details_go_on(
  callout: Callout,
  details: [Wording],
  limits: Limits,
  most: Int,
  tried: Layout?,
) {
  require 1 <= most <= Int.max_value()
  require (tried is not none) == places_essentials(callout, limits, most)
  require if tried is some(layout) { goes_by_rank(callout, details, limits, most, layout.fates) }

  claim every count in 0..=details.size {
    if will_send_all(callout, details[..count], limits, most) {
      (tried is some(layout) and sends_first(layout.fates, count))
        or (goes_on(callout, details, limits, most)
          and will_send_all(callout, details[..count], limits, next_most(most)))
    }
  }
}
