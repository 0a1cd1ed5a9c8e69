// Adds the details, in order of importance, to parts that already have the essentials.
part of layout

spec fn is_on_parts(list: [Part], detail: Wording, fate: Fate) -> Bool {
  :sent(first, sent) = fate else return true
  detail.is_cut_into(sent) and holds_in_turn(list, first, fate.fields())
}

// The parts have room for what the fate says is sent.
spec fn can_be_met(parts: Parts, fate: Fate, max_parts: Int) -> Bool {
  :sent(first, sent) = fate else return true
  parts.has_room_for(first, fate.fields()) and first + sent.size <= max(parts.list.size, max_parts)
}

// Tries the ways to cut the detail up, beginning with the one that reads best.
fn plan_long_detail(parts: Parts, detail: Wording, max_parts: Int) -> Fate {
  claim can_be_met(parts, result, max_parts)
  claim if result is :sent(_, sent) { detail.is_cut_into(sent) }
  claim result.cuts_safely(detail, parts.room)

  ways = [
    pieces.cut(detail, parts.room, parts.room, :at_clauses),
    pieces.cut(detail, parts.room, parts.room, :at_words),
    pieces.cut(detail, parts.free_in_last(), parts.room, :at_words),
  ]
  for way in ways {
    cut_up = way else continue
    fields = cut_up.map(piece => piece.field)

    // A negation that has to be divided begins a part.
    may_share = not cut_up[0].divides_negation
    if parts.find_room_in_turn(fields, max_parts, may_share) is some(at) {
      return :sent(at, cut_up)
    }
  }

  :omitted(if ways.all(way => way is none) { :word_too_long } else { :no_room })
}

// What would become of all of the detail, if it were placed next.
fn plan_detail(parts: Parts, detail: Wording, max_parts: Int) -> Fate {
  whole = detail.whole()
  if whole.field.width() > parts.room { return plan_long_detail(parts, detail, max_parts) }
  at = parts.find_room(whole.field, max_parts) else return :omitted(:no_room)
  :sent(at, [whole])
}

// What would become of the detail, if just its clauses up to `end` were placed next. It's none if
// they can't be.
fn plan_trim(parts: Parts, detail: Wording, end: ClauseEnd, max_parts: Int) -> Fate? {
  wording = detail.trimmed_at(end)
  :sent(first, sent) = plan_detail(parts, wording, max_parts) else return none
  :trimmed(first, sent, Kept { wording, end })
}

// Keeps as many clauses as can be placed. Fewer clauses are cut in the same places as more, since
// both marks take the same room. So they fit wherever more would, and a binary search is enough.
fn plan_longest_trim(parts: Parts, detail: Wording, max_parts: Int) -> Fate? {
  ends = detail.clause_ends
  fitting = ends.partition_point(end => plan_trim(parts, detail, end, max_parts) is not none)
  plan_trim(parts, detail, try ends[..fitting].last(), max_parts)
}

// Tells the team that some or all of this detail is missing.
pub fn flag_for(detail: Wording) -> Field { Field { tag: 'X', text: "{detail.tag}" } }

fn place_detail(edit parts: Parts, detail: Wording, max_parts: Int, trims: Bool) -> Fate {
  claim old parts.list.size <= parts.list.size <= max(old parts.list.size, max_parts)
  claim gains(old parts.list, parts.list, result.fields())
  claim is_on_parts(parts.list, detail, result)
  claim result.cuts_safely(detail, parts.room)
  claim if detail.excerpt_size(0, detail.words.size) <= parts.room {
    parts.list.size <= old parts.list.size + 1
      and goes_whole(result, old parts.list.size < max_parts)
  }

  var fate = plan_detail(parts, detail, max_parts)
  if trims and fate is :omitted(_) {
    parts.raise_flag(flag_for(detail))
    fate = plan_longest_trim(parts, detail, max_parts) else fate
  }

  if fate is :sent(first, sent) | :trimmed(first, sent, _) {
    parts.put(first, sent.map(piece => piece.field))
  }

  fate
}

fn place_details(edit parts: Parts, details: [Wording], max_parts: Int, trims: Bool) -> List<Fate> {
  claim old parts.list.size <= parts.list.size <= max(old parts.list.size, max_parts)
  claim gains(old parts.list, parts.list, result.flat_map(fate => fate.fields()))
  claim result.size == details.size
    and every at, detail in details { is_on_parts(parts.list, detail, result[at]) }

  claim cut_safely(details, result, parts.room)
  claim if each_fits_whole(details, parts.room) {
    every fate in result {
      goes_whole(fate, old parts.list.size + details.size <= max_parts)
    }
  }

  claim begin_as_alone(old parts, details, max_parts, result)

  var fates = List<Fate>()
  for at, detail in details {
    invariant if each_fits_whole(details, parts.room) {
      parts.list.size <= old parts.list.size + at and every fate in fates {
        goes_whole(fate, old parts.list.size + details.size <= max_parts)
      }
    }

    invariant pass(old parts, details[..at], max_parts) is some(done) and done.parts == parts
    invariant fates.size == at
      and gains(old parts.list, parts.list, fates.flat_map(fate => fate.fields()))
    invariant every done, fate in fates { is_on_parts(parts.list, details[done], fate) }

    fates.push(place_detail(edit parts, detail, max_parts, trims))
  }

  fates
}
