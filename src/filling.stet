// Adds the details, in order of importance, to parts that already have the essentials.
part of layout

spec fn is_on_parts(list: [Part], detail: Wording, fate: Fate) -> Bool {
  :sent(first, sent) = fate else return true
  detail.is_cut_into(sent) and holds_in_turn(list, first, fate.fields())
}

// Tries the ways to cut the detail up, beginning with the one that reads best.
fn place_long_detail(edit parts: Parts, detail: Wording, max_parts: Int) -> Fate {
  claim old parts.list.size <= parts.list.size <= max(old parts.list.size, max_parts)
  claim gains(old parts.list, parts.list, result.fields())
  claim is_on_parts(parts.list, detail, result)
  claim result.keeps_negations_whole(detail, parts.room)

  ways = [
    pieces.cut(detail, parts.room, parts.room, :at_clauses),
    pieces.cut(detail, parts.room, parts.room, :at_words),
    pieces.cut(detail, parts.free_in_last(), parts.room, :at_words),
  ]
  for way in ways {
    cut_up = way else continue
    fields = cut_up.map(piece => piece.field)

    // A negation that has to be divided begins a part.
    may_share = not cut_up[0].divides_negation
    if parts.place_in_turn(fields, max_parts, may_share) is some(at) { return :sent(at, cut_up) }
  }

  :omitted(if ways.all(way => way is none) { :word_too_long } else { :no_room })
}

fn place_detail(edit parts: Parts, detail: Wording, max_parts: Int) -> Fate {
  claim old parts.list.size <= parts.list.size <= max(old parts.list.size, max_parts)
  claim gains(old parts.list, parts.list, result.fields())
  claim is_on_parts(parts.list, detail, result)
  claim result.keeps_negations_whole(detail, parts.room)
  claim if detail.excerpt_size(0, detail.words.size) <= parts.room {
    parts.list.size <= old parts.list.size + 1
      and goes_whole(result, old parts.list.size < max_parts)
  }

  whole = detail.whole()
  if whole.field.width() > parts.room { return place_long_detail(edit parts, detail, max_parts) }
  at = parts.place(whole.field, max_parts) else return :omitted(:no_room)
  :sent(at, [whole])
}

// `withheld` has the positions of the details to leave out.
fn place_details(
  edit parts: Parts,
  details: [Wording],
  withheld: Set<Int>,
  max_parts: Int,
) -> List<Fate> {
  claim old parts.list.size <= parts.list.size <= max(old parts.list.size, max_parts)
  claim gains(old parts.list, parts.list, result.flat_map(fate => fate.fields()))
  claim result.size == details.size
    and every at, detail in details { is_on_parts(parts.list, detail, result[at]) }

  claim keep_negations_whole(details, result, parts.room)
  claim if withheld.is_empty() and each_fits_whole(details, parts.room) {
    every fate in result {
      goes_whole(fate, old parts.list.size + details.size <= max_parts)
    }
  }

  claim every at, fate in result {
    if withheld.has(at) { fate is :omitted(_) }
  }

  claim every count in 0..=details.size {
    if spares_first(withheld, count) {
      begins_as_alone(old parts, details, max_parts, count, parts, result)
    }
  }

  var fates = List<Fate>()
  for at, detail in details {
    invariant if withheld.is_empty() and each_fits_whole(details, parts.room) {
      parts.list.size <= old parts.list.size + at and every fate in fates {
        goes_whole(fate, old parts.list.size + details.size <= max_parts)
      }
    }

    invariant every count in 0..=at {
      if spares_first(withheld, count) {
        begins_as_alone(old parts, details, max_parts, count, parts, fates)
      }
    }

    invariant fates.size == at
      and gains(old parts.list, parts.list, fates.flat_map(fate => fate.fields()))
    invariant every done, fate in fates { is_on_parts(parts.list, details[done], fate) }

    if withheld.has(at) {
      fates.push(:omitted(:negation_too_long))
    } else {
      fates.push(place_detail(edit parts, detail, max_parts))
    }
  }

  fates
}

// The positions of the details with a negation that was divided to fit `used_room`, though `room`
// could hold it.
fn needlessly_divided(details: [Wording], fates: [Fate], used_room: Int, room: Int) -> Set<Int> {
  proved require fates.size == details.size and keep_negations_whole(details, fates, used_room)
  proved require every at, fate in fates {
    if fate is :sent(_, sent) { details[at].is_cut_into(sent) }
  }

  claim if result.is_empty() { keep_negations_whole(details, fates, room) }
  claim every at: Int {
    result.has(at)
      == (0 <= at < details.size and is_needlessly_divided(details[at], fates[at], used_room, room))
  }

  var found = Set<Int>()
  for at, detail in details {
    invariant if found.is_empty() { keep_negations_whole(details, fates[..at], room) }

    if not fates[at].divides_negation() { continue }
    if detail.negation_widths().any(width => used_room < width <= room) { found.add(at) }
  }

  found
}

data Filling { parts: Parts, fates: List<Fate>, ran_out_of_room: Bool }

// Adds the details to `parts`, which has the essentials.
fn fill(parts: Parts, callout: Callout, details: [Wording], limits: Limits, most: Int) -> Filling {
  proved require most >= 1 and place_essentials(callout, limits, most) == parts
  claim result.parts.room == parts.room and result.parts.list.size <= most
  claim keeps_to_limit(result.parts.list.size, parts.list.size, limits)
  claim gains(parts.list, result.parts.list, result.fates.flat_map(fate => fate.fields()))
  claim result.fates.size == details.size
    and every at, detail in details { is_on_parts(result.parts.list, detail, result.fates[at]) }
  claim keep_negations_whole(
    details,
    result.fates,
    capacity(callout, limits, result.parts.list.size),
  )
  claim goes_by_rank(callout, details, limits, most, result.fates, result.ran_out_of_room)
  claim if each_fits_whole(details, parts.room) and not sends_first(result.fates, details.size) {
    result.ran_out_of_room
      and parts.list.size + details.size > min(most, limits.max_parts else most)
  }

  max_parts = min(most, limits.max_parts else most)
  var withheld = Set<Int>(), ran_out_of_room = false
  loop {
    invariant withheld.is_empty() or not each_fits_whole(details, parts.room)
    invariant withholds_by_rank(callout, details, limits, most, withheld, ran_out_of_room)

    var filled = copy parts
    fates = place_details(edit filled, details, withheld, max_parts)
    if withheld.is_empty() { ran_out_of_room = fates.has(:omitted(:no_room)) }

    // Details can pack better in less room, and so end with a narrower part number than was allowed
    // for. Start again without any whose negation was divided for want of those unused bytes.
    needless =
      needlessly_divided(details, fates, parts.room, room(callout, limits, filled.list.size))

    prove if each_fits_whole(details, parts.room) { needless.is_empty() }
    round = Filling { parts: filled, fates, ran_out_of_room }
    proof round_goes_by_rank(callout, details, limits, most, withheld, round, needless)
    if needless.is_empty() { return round }

    withheld.add_all(needless)
  }
}
