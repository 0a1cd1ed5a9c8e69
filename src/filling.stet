// Adds the details, in order of importance, to parts that already have the essentials.
part of layout

spec fn is_on_parts(list: [Part], detail: Wording, fate: Fate) -> Bool {
  fate.is_cut_from(detail) and holds_in_turn(list, fate.first_part(), fate.fields())
}

// Each part that has a piece of the detail had room for the flag.
spec fn is_on_flagged_parts(list: [Part], fate: Fate) -> Bool {
  first = fate.first_part()
  every at in first..first + fate.pieces().size { at < list.size and list[at].free >= 0 }
}

// The detail is cut as it should be, and the parts have room for its pieces.
spec fn is_sound_plan(fate: Fate, parts: Parts, detail: Wording, max_parts: Int) -> Bool {
  fate.is_cut_from(detail)
    and fate.cuts_safely(detail, parts.room)
    and parts.has_room_for(fate.first_part(), fate.fields())
    and fate.first_part() + fate.pieces().size <= max(parts.list.size, max_parts)
    and fate.pieces().size <= detail.words.size + 1
}

// What becomes of a detail that one part could hold whole.
spec fn goes_whole(fate: Fate, has_spare_part: Bool) -> Bool {
  fate is :sent(_, _) or (fate is not :omitted(:word_too_long) and not has_spare_part)
}

// Tries the ways to cut the detail up, beginning with the one that reads best.
fn plan_long_detail(parts: Parts, detail: Wording, max_parts: Int) -> Fate {
  claim is_sound_plan(result, parts, detail, max_parts) and result is not :trimmed(_, _, _)
  claim if result is :omitted(:no_room) { parts.list.size + detail.words.size >= max_parts }

  // The first two ways give each piece a whole part's room. The third makes the first piece small
  // enough for what's left of the last part, which may save the part that the limit doesn't allow.
  ways = [
    pieces.cut(detail, parts.room, parts.room, :at_clauses),
    pieces.cut(detail, parts.room, parts.room, :at_words),
    pieces.cut(detail, parts.free_in_last(), parts.room, :at_words),
  ]
  for way in ways {
    cut_up = way else continue
    fields = cut_up.map(piece => piece.field)

    // A negation that has to be divided begins a part.
    may_share = not cut_up[0].divides_negation
    if parts.find_room_in_turn(fields, max_parts, may_share) is some(at) {
      return :sent(at, cut_up)
    }
  }

  :omitted(if ways.all(way => way is none) { :word_too_long } else { :no_room })
}

// What would become of all of the detail, if it were placed next.
fn plan_detail(parts: Parts, detail: Wording, max_parts: Int) -> Fate {
  claim is_sound_plan(result, parts, detail, max_parts) and result is not :trimmed(_, _, _)

  whole = detail.whole()
  if whole.field.width() > parts.room { return plan_long_detail(parts, detail, max_parts) }
  at = parts.find_room(whole.field, max_parts) else return :omitted(:no_room)
  :sent(at, [whole])
}

// What would become of the detail, if just its clauses up to `end` were placed next. It's none if
// they can't be.
fn plan_trim(parts: Parts, detail: Wording, end: ClauseEnd, max_parts: Int) -> Fate? {
  proved require detail.clause_ends.has(end)
  claim if result is some(fate) {
    is_sound_plan(fate, parts, detail, max_parts) and fate is :trimmed(_, _, _)
  }

  wording = detail.trimmed_at(end)
  :sent(first, sent) = plan_detail(parts, wording, max_parts) else return none
  :trimmed(first, sent, Kept { wording, end })
}

// Keeps as many clauses as can be placed. Fewer clauses are cut in the same places as more, since
// both marks take the same room. So they fit wherever more would, and a binary search is enough.
fn plan_longest_trim(parts: Parts, detail: Wording, max_parts: Int) -> Fate? {
  claim if result is some(fate) {
    is_sound_plan(fate, parts, detail, max_parts) and fate is :trimmed(_, _, _)
  }

  ends = detail.clause_ends
  fitting = ends.partition_point(end => plan_trim(parts, detail, end, max_parts) is not none)
  plan_trim(parts, detail, try ends[..fitting].last(), max_parts)
}

// Tells the team that some or all of this detail is missing.
fn flag_for(detail: Wording) -> Field { Field { tag: 'X', text: "{detail.tag}" } }

fn place_detail(edit parts: Parts, detail: Wording, max_parts: Int, trims: Bool) -> Fate {
  claim old parts.list.size <= parts.list.size <= max(old parts.list.size, max_parts)
  claim gains(old parts.list, parts.list, result.fields())
  claim is_on_parts(parts.list, detail, result)
  claim result.cuts_safely(detail, parts.room)
  claim is_on_flagged_parts(parts.list, result)
  claim parts.full_room() == (old parts).full_room()
  claim trims or result is not :trimmed(_, _, _)
  claim if trims and result is not :sent(_, _) and old parts.flag is none {
    parts.flag is some(flag) and flag.tag == 'X' and flag.text == "{detail.tag}"
  } else {
    parts.flag == old parts.flag and keeps_flags(old parts.list, parts.list)
  }

  claim parts.list.size <= old parts.list.size + detail.words.size + 1
  claim if result is :omitted(:no_room) { old parts.list.size + detail.words.size >= max_parts }
  claim if detail.excerpt_size(0, detail.words.size) <= old parts.room {
    parts.list.size <= old parts.list.size + 1
      and goes_whole(result, old parts.list.size < max_parts)
  }

  var fate = plan_detail(parts, detail, max_parts)
  if trims and fate is :omitted(_) {
    parts.raise_flag(flag_for(detail))
    fate = plan_longest_trim(parts, detail, max_parts) else fate
  }

  if fate is :sent(first, sent) | :trimmed(first, sent, _) {
    parts.put(first, sent.map(piece => piece.field))
  }

  fate
}

fn place_details(edit parts: Parts, details: [Wording], max_parts: Int, trims: Bool) -> List<Fate> {
  proved require parts.flag is none
  claim old parts.list.size <= parts.list.size <= max(old parts.list.size, max_parts)
  claim gains(old parts.list, parts.list, result.flat_map(fate => fate.fields()))
  claim result.size == details.size
    and every at, detail in details { is_on_parts(parts.list, detail, result[at]) }

  claim every_fate_cuts_safely(details, result, old parts.room, parts.flag)
  claim parts.full_room() == old parts.room
  claim is_right_flag(parts.flag, details, result, trims) and (trims or trims_none(result))
  claim parts.flag is none or every rank in first_incomplete(result)..result.size {
    is_on_flagged_parts(parts.list, result[rank])
  }

  claim if result.has(:omitted(:no_room)) {
    old parts.list.size + parts_for_words(details) > max_parts
  }

  claim if each_fits_whole(details, old parts.room) {
    has_spare_parts = old parts.list.size + details.size <= max_parts
    if has_spare_parts or not trims {
      every fate in result { goes_whole(fate, has_spare_parts) }
    }
  }

  claim begin_as_alone(old parts, details, max_parts, trims, result)

  var fates = List<Fate>()
  for at, detail in details {
    invariant if each_fits_whole(details, old parts.room)
        and (old parts.list.size + details.size <= max_parts or not trims) {
      parts.flag is none and parts.list.size <= old parts.list.size + at and every fate in fates {
        goes_whole(fate, old parts.list.size + details.size <= max_parts)
      }
    }

    invariant is_right_flag(parts.flag, details, fates, trims) and (trims or trims_none(fates))
    invariant parts.list.size <= old parts.list.size + parts_for_words(details[..at])
    invariant pass(old parts, details[..at], max_parts, trims) is some(done) and done.parts == parts
    invariant fates.size == at
      and gains(old parts.list, parts.list, fates.flat_map(fate => fate.fields()))
    invariant every done, fate in fates { is_on_parts(parts.list, details[done], fate) }

    fates.push(place_detail(edit parts, detail, max_parts, trims))
  }

  fates
}
