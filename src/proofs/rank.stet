// Why lesser details can't push out those before them. Details are placed in order, so the first
// ones fare the same whatever follows. What follows can only make `lay_out` try more part numbers,
// and it keeps a layout that sends the first ones once it has found one.
part of layout

// `place_detail`, in a form that a claim can call.
fn placed(parts: Parts, detail: Wording, max_parts: Int) -> (Parts, Fate)? {
  var filled = copy parts
  fate = place_detail(edit filled, detail, max_parts)
  (filled, fate)
}

spec data Pass { parts: Parts, fates: List<Fate> }

// What `place_details` does if nothing is withheld.
spec fn pass(start: Parts, details: [Wording], max_parts: Int) -> Pass? {
  claim if result is some(done) { done.fates.size == details.size }

  last = details.last() else return Pass { parts: start, fates: [] }
  earlier = try pass(start, details[..details.size - 1], max_parts)
  (parts, fate) = try placed(earlier.parts, last, max_parts)
  Pass { parts, fates: earlier.fates + [fate] }
}

spec fn spares_first(withheld: Set<Int>, count: Int) -> Bool {
  every at in 0..count { not withheld.has(at) }
}

// The first `count` details fared as they would have alone.
spec fn begins_as_alone(
  start: Parts,
  details: [Wording],
  max_parts: Int,
  count: Int,
  end: Parts,
  fates: [Fate],
) -> Bool {
  0 <= count <= min(details.size, fates.size)
    and pass(start, details[..count], max_parts) is some(alone)
    and alone.fates == fates[..count]
    and alone.parts.list.size <= end.list.size
    and (count < fates.size or alone.parts == end)
}

spec fn places_essentials(callout: Callout, limits: Limits, most: Int) -> Bool {
  1 <= most <= Int.max_value() and place_essentials(callout, limits, most) is not none
}

spec fn first_pass(callout: Callout, details: [Wording], limits: Limits, most: Int) -> Pass? {
  if not 1 <= most <= Int.max_value() { return none }
  pass(try place_essentials(callout, limits, most), details, min(most, limits.max_parts else most))
}

spec fn is_needlessly_divided(detail: Wording, fate: Fate, used_room: Int, room: Int) -> Bool {
  fate.divides_negation() and any width in detail.negation_widths() { used_room < width <= room }
}

// The attempt at `most` parts sends all of these details.
spec fn sends_all(callout: Callout, details: [Wording], limits: Limits, most: Int) -> Bool {
  opaque
  done = first_pass(callout, details, limits, most) else return false
  used_room = capacity(callout, limits, most)
  real_room = capacity(callout, limits, done.parts.list.size)
  every at, fate in done.fates {
    fate is :sent(_, _) and not is_needlessly_divided(details[at], fate, used_room, real_room)
  }
}

spec fn runs_out(callout: Callout, details: [Wording], limits: Limits, most: Int) -> Bool {
  opaque
  first_pass(callout, details, limits, most) is some(done) and done.fates.has(:omitted(:no_room))
}

// `ran_out` is right for all the details, and is true if the first ones would run out by
// themselves.
spec fn says_if_ran_out(
  callout: Callout,
  details: [Wording],
  limits: Limits,
  most: Int,
  ran_out: Bool,
) -> Bool {
  ran_out == runs_out(callout, details, limits, most) and every count in 0..=details.size {
    ran_out or not runs_out(callout, details[..count], limits, most)
  }
}

// What an attempt that ends with these fates has in common with one at just the first details.
spec fn goes_by_rank(
  callout: Callout,
  details: [Wording],
  limits: Limits,
  most: Int,
  fates: [Fate],
  ran_out: Bool,
) -> Bool {
  opaque
  says_if_ran_out(callout, details, limits, most, ran_out)
    and (not sends_first(fates, details.size) or sends_all(callout, details, limits, most))
    and every count in 0..=details.size {
      if sends_all(callout, details[..count], limits, most) { sends_first(fates, count) }
    }
}

// What one round of an attempt shows of the first `count` details, if none of those was withheld.
proof fn round_shows(
  callout: Callout,
  details: [Wording],
  limits: Limits,
  most: Int,
  count: Int,
  end: Parts,
  fates: [Fate],
) {
  require 1 <= most <= Int.max_value(), fates.size == details.size
  require place_essentials(callout, limits, most) is some(start)
    and begins_as_alone(start, details, min(most, limits.max_parts else most), count, end, fates)

  spec all_go = sends_first(fates, count) and every at in 0..count {
    not is_needlessly_divided(
      details[at],
      fates[at],
      capacity(callout, limits, most),
      capacity(callout, limits, end.list.size),
    )
  }

  claim runs_out(callout, details[..count], limits, most) == fates[..count].has(:omitted(:no_room))
  claim if sends_all(callout, details[..count], limits, most) { all_go }
  claim if count == details.size and all_go { sends_all(callout, details, limits, most) }

  unfold sends_all(callout, details[..count], limits, most)
}

// What `fill` knows once it has withheld something. Nothing is ever withheld from among details
// that would all be sent by themselves.
spec fn withholds_by_rank(
  callout: Callout,
  details: [Wording],
  limits: Limits,
  most: Int,
  withheld: Set<Int>,
  ran_out: Bool,
) -> Bool {
  withheld.is_empty()
    or (not spares_first(withheld, details.size)
      and says_if_ran_out(callout, details, limits, most, ran_out)
      and every count in 0..=details.size {
        if sends_all(callout, details[..count], limits, most) { spares_first(withheld, count) }
      })
}

// One time around the loop in `fill`.
proof fn round_goes_by_rank(
  callout: Callout,
  details: [Wording],
  limits: Limits,
  most: Int,
  withheld: Set<Int>,
  round: Filling,
  needless: Set<Int>,
) {
  spec end = round.parts
  spec fates = round.fates
  spec ran_out = round.ran_out_of_room

  require 1 <= most <= Int.max_value(), fates.size == details.size
  require withholds_by_rank(callout, details, limits, most, withheld, ran_out)
  require if withheld.is_empty() { ran_out == fates.has(:omitted(:no_room)) }
  require every at, fate in fates {
    if withheld.has(at) { fate is :omitted(_) }
  }

  require place_essentials(callout, limits, most) is some(start)
    and every count in 0..=details.size {
      if spares_first(withheld, count) {
        begins_as_alone(start, details, min(most, limits.max_parts else most), count, end, fates)
      }
    }

  spec used_room = capacity(callout, limits, most)
  spec real_room = capacity(callout, limits, end.list.size)

  require every at, fate in fates {
    needless.has(at) == is_needlessly_divided(details[at], fate, used_room, real_room)
  }

  claim says_if_ran_out(callout, details, limits, most, ran_out)
  claim every count in 0..=details.size {
    if sends_all(callout, details[..count], limits, most) { spares_first(needless, count) }
  }

  claim if needless.is_empty() { goes_by_rank(callout, details, limits, most, fates, ran_out) }

  if withheld.is_empty() {
    round_shows(callout, details, limits, most, details.size, end, fates)
    prove details[..details.size] == details and fates[..details.size] == fates
  }

  prove ran_out == runs_out(callout, details, limits, most)
  prove every count in 0..=details.size {
    (ran_out or not runs_out(callout, details[..count], limits, most))
      and if sends_all(callout, details[..count], limits, most) {
        sends_first(fates, count) and spares_first(needless, count)
      }
  } by {
    if spares_first(withheld, count) {
      round_shows(callout, details, limits, most, count, end, fates)
    }
  }
}

spec fn next_most(most: Int) -> Int {
  if most == 1 { 9 } else { most * 10 + 9 }
}

// After the attempt at `most` parts, `lay_out` makes another.
spec fn goes_on(callout: Callout, details: [Wording], limits: Limits, most: Int) -> Bool {
  if not 1 <= most <= Int.max_value() { return false }
  each_fits(callout.essential_fields(), capacity(callout, limits, next_most(most)))
    and (not places_essentials(callout, limits, most)
      or (not is_at_limit(callout, limits, most) and runs_out(callout, details, limits, most)))
}

// One of the attempts that `lay_out` makes, from the one at `most` parts on, sends all the details.
spec fn will_send_all(callout: Callout, details: [Wording], limits: Limits, most: Int) -> Bool {
  decreases max(Int.max_value() + 1 - most, 0)

  sends_all(callout, details, limits, most)
    or (goes_on(callout, details, limits, most)
      and will_send_all(callout, details, limits, next_most(most)))
}

// If the first details would go on to a later attempt by themselves, they do so with the rest too.
proof fn first_details_go_on(
  callout: Callout,
  details: [Wording],
  limits: Limits,
  most: Int,
  tried: Layout?,
) {
  require 1 <= most <= Int.max_value()
  require (tried is not none) == places_essentials(callout, limits, most)
  require if tried is some(layout) {
    goes_by_rank(callout, details, limits, most, layout.fates, layout.ran_out_of_room)
  }

  claim every count in 0..=details.size {
    if will_send_all(callout, details[..count], limits, most) {
      (tried is some(layout) and sends_first(layout.fates, count))
        or (goes_on(callout, details, limits, most)
          and will_send_all(callout, details[..count], limits, next_most(most)))
    }
  }
}
