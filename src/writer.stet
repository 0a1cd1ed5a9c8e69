// Decides which pages a callout becomes, and what's left out of them.
import ./callout { Callout, Detail }
import ./clauses
import ./glossary { Glossary, Tables }
import ./layout { Fate, Job, Layout, Limits, Overlong, Reason }
import ./negations
import ./page { Field, Page }
import ./phrases
import ./pieces { Wording }

// How much of a detail is left out. A trim counts the dispatcher's words.
pub type Extent = all(Reason) | after_words(Size)

pub data Omission { detail: Detail, extent: Extent }

// The callout's details from the most important to the least, each with the words that stand for it
// and what became of them. Only the claims read this, and they tie it to the pages and the reports.
pub spec data Account {
  details: List<Detail> = [],
  wordings: List<Wording> = [],
  fates: List<Fate> = [],
  planned_parts: Int = 1,  // each part left room for a number up to this
  flag: Field? = none,
}

pub data Message {
  pages: List<Page>,
  omissions: List<Omission> = [],
  with_divided_negation: List<Detail> = [],
  lacks_flag: Bool = false,     // a flag was called for, and no part had room for it
  is_over_limit: Bool = false,  // the essentials took more than `max_parts`
  overlong: Overlong? = none,   // what kept the omitted details from having another part
  account: ProofOnly<Account> = proof_only(Account {}),
}

spec fn is_ranking_of(ranked: [Detail], callout: Callout) -> Bool {
  is_permutation(ranked, callout.details)
    and every at in 1..ranked.size { Int(ranked[at - 1].kind) <= Int(ranked[at].kind) }
}

spec fn omissions_of(details: [Detail], fates: [Fate]) -> [Omission] {
  claim if layout.sends_first(fates, fates.size) { result.is_empty() }

  if not 0 < fates.size <= details.size { return [] }
  at = fates.size - 1
  earlier = omissions_of(details, fates[..at])
  match fates[at] {
    :sent(_, _) => earlier
    :trimmed(_, _, kept) =>
      earlier + [Omission { detail: details[at], extent: :after_words(kept.end.typed) }]
    :omitted(reason) => earlier + [Omission { detail: details[at], extent: :all(reason) }]
  }
}

// One of the detail's pieces ends inside a negation.
spec fn is_divided(wording: Wording, fate: Fate) -> Bool {
  any piece in fate.pieces() { fate.source(wording).is_in_negation(piece.to) }
}

fn ranked_details(callout: Callout) -> List<Detail> {
  claim is_ranking_of(result, callout)

  callout.details.sorted_by(detail => Int(detail.kind))
}

spec fn is_wording_of(wording: Wording, detail: Detail, safe: Glossary) -> Bool {
  rewrites = safe.shorten(detail.text)
  wording.tag == detail.kind.tag
    and phrases.cover(rewrites, detail.text)
    and safe.allows(rewrites)
    and negations.are_words_of(wording.words, rewrites)
    and clauses.are_ends_in(wording.clause_ends, rewrites)
    and not wording.is_trimmed
}

fn shortened(detail: Detail, safe: Glossary) -> Wording {
  claim is_wording_of(result, detail, safe)

  rewrites = safe.shorten(detail.text)
  Wording {
    tag: detail.kind.tag,
    words: negations.tied_words(rewrites),
    clause_ends: clauses.ends_in(rewrites),
  }
}

fn left_out(fate: Fate) -> Extent? {
  match fate {
    :sent(_, _) => none
    :trimmed(_, _, kept) => :after_words(kept.end.typed)
    :omitted(reason) => :all(reason)
  }
}

// What the dispatcher has to be told: the omissions, and the details with a divided negation.
fn reports(details: [Detail], fates: [Fate]) -> (List<Omission>, List<Detail>) {
  proved require fates.size == details.size
  claim result.0 == omissions_of(details, fates)
  claim every at, fate in fates {
    if fate.divides_negation() { result.1.has(details[at]) }
  }

  claim every detail in result.1 {
    any at, fate in fates { details[at] == detail and fate.divides_negation() }
  }

  var omissions = List<Omission>(), divided = List<Detail>()
  for at, fate in fates {
    if left_out(fate) is some(extent) { omissions.push(Omission { detail: details[at], extent }) }
    if fate.divides_negation() { divided.push(details[at]) }
  }

  (omissions, divided)
}

// `trims` is the option `--trim`.
pub fn write(
  callout: Callout,
  abbreviations: Tables,
  limits: Limits,
  trims: Bool = false,
) -> Message {
  // Only a callout that doesn't fit one page has an account of its details.
  spec is_long = callout.uncut_page().size() > limits.page_bytes

  // --- The pages ---

  // Whichever part arrives, it has the incident number and the meeting point.
  claim if succeeds {
    result.pages.size >= 1 and every page in result.pages {
      page.incident == callout.incident
        and page.fields.has(Field { tag: 'M', text: callout.meeting_point })
    }
  }

  // Each coordinate and each hazard is on one page, in full.
  claim if succeeds {
    every text in callout.coordinates {
      any page in result.pages { page.fields.has(Field { tag: 'G', text }) }
    }
  }

  claim if succeeds {
    every text in callout.hazards {
      any page in result.pages { page.fields.has(Field { tag: 'H', text }) }
    }
  }

  // Each page fits the pager, and has its right number.
  claim if succeeds { layout.are_numbered_and_fit(result.pages, limits) }

  // It goes past the limit on parts only as far as the essentials would by themselves.
  claim if succeeds and limits.max_parts is some(max_parts) and result.pages.size > max_parts {
    essentials = Job { callout, details: [], limits }
    if essentials.lay_out() returns alone { result.pages.size == alone.pages.size }
  }

  // A callout that fits isn't refused, ranked, abbreviated or numbered.
  claim if callout.uncut_page().encoded().size <= limits.page_bytes {
    succeeds
      and result.pages == [callout.uncut_page()]
      and result.omissions.is_empty()
      and result.with_divided_negation.is_empty()
  }

  // --- Refusals ---

  // No detail and no limit on parts can make it refuse a callout whose essentials have room.
  claim if layout.can_be_paged(callout, limits) { succeeds }

  // Whether a callout is refused depends on neither its details nor trimming.
  claim succeeds == (not is_long or layout.will_place_essentials(callout, limits, 1))

  // --- Which details are sent ---

  // Each detail is either on the pages in full or among the omissions, and not both. If it's
  // trimmed, its first clauses are on the pages, and the omission says how many words those are.
  claim if succeeds and is_long {
    Account { details, wordings, fates, flag, .. } = result.account
    is_ranking_of(details, callout)
      and wordings.size == details.size
      and layout.accounts_for(result.pages, callout, wordings, fates, flag)
      and (trims or layout.trims_none(fates))
      and result.omissions == omissions_of(details, fates)
  }

  // No other detail of its kind comes between two pieces of a detail.
  claim if succeeds and is_long {
    Account { details, fates, .. } = result.account
    every at, fate in fates { layout.is_unbroken(result.pages, details[at].kind.tag, fate) }
  }

  // Nothing is omitted if each detail could have a part of its own.
  claim if succeeds {
    job = Job { callout, details: result.account.wordings, limits, trims }
    if job.has_ample_room() { result.omissions.is_empty() }
  }

  // If the most important details would all be sent by themselves, none of them is omitted.
  claim if succeeds and is_long {
    Account { wordings, fates, .. } = result.account
    job = Job { callout, details: wordings, limits, trims }
    every count in 0..=wordings.size {
      if job.first(count).lay_out() returns alone {
        if layout.sends_first(alone.fates, count) { layout.sends_first(fates, count) }
      }
    }
  }

  // A detail that has its place on the parts is never withdrawn.
  claim if succeeds and is_long {
    Account { wordings, fates, planned_parts, .. } = result.account
    job = Job { callout, details: wordings, limits, trims }
    job.are_as_placed(fates, planned_parts)
  }

  // --- Abbreviations ---

  // A detail's words are the dispatcher's, in order, apart from abbreviations that have one
  // meaning.
  claim if succeeds and is_long {
    Account { details, wordings, .. } = result.account
    safe = Glossary(abbreviations, callout.texts())
    safe.is_safe(abbreviations, callout.texts())
      and every at, detail in details { is_wording_of(wordings[at], detail, safe) }
  }

  // A phrase in the local table is never replaced by an abbreviation that only the region gives.
  claim if succeeds and is_long {
    safe = Glossary(abbreviations, callout.texts())
    every detail in result.account.details {
      abbreviations.is_local_first_in(safe.shorten(detail.text))
    }
  }

  // --- Cuts ---

  // A negation that one part could hold is never divided. Nor is a spaced number, unless a negation
  // begins or ends inside it.
  claim if succeeds and is_long {
    Account { wordings, fates, planned_parts, flag, .. } = result.account
    job = Job { callout, details: wordings, limits, trims }
    one_part = job.part_room(planned_parts, result.pages.size, fates)
    layout.every_fate_cuts_safely(wordings, fates, one_part, flag)
  }

  // --- Trimming ---

  // With trimming, a part that shows a detail while a more important one is incomplete has the
  // flag, which names the most important such detail.
  claim if succeeds and is_long {
    Account { wordings, fates, flag, .. } = result.account
    layout.is_right_flag(flag, wordings, fates, trims)
      and layout.are_flagged(result.pages, fates, flag)
  }

  // The details that rank above the first one omitted without trimming are still sent whole.
  claim if succeeds and is_long {
    Account { wordings, fates, .. } = result.account
    untrimmed = Job { callout, details: wordings, limits }
    if untrimmed.lay_out() returns plain {
      layout.sends_first(fates, layout.first_incomplete(plain.fates))
    }
  }

  // No other width of part number carries more once it's trimmed, and no narrower one as much.
  claim if succeeds and result.account.flag is not none {
    Account { wordings, fates, planned_parts, .. } = result.account
    job = Job { callout, details: wordings, limits, trims }
    every other: Int {
      if job.is_compared(other) { job.is_preferred(planned_parts, fates, other) }
    }
  }

  // --- Warnings ---

  // There's a warning for each detail that has a negation divided, and for no other.
  claim if succeeds {
    Account { details, wordings, fates, .. } = result.account
    every detail: Detail {
      result.with_divided_negation.has(detail)
        == any at, fate in fates { details[at] == detail and is_divided(wordings[at], fate) }
    }
  }

  // The flag is said to be lacking just if one was called for, and no page has it.
  claim if succeeds {
    result.lacks_flag
      == (result.account.flag is some(flag) and not layout.carries(result.pages, flag))
  }

  // The pages are said to be over the limit just if there are more than it allows.
  claim if succeeds {
    result.is_over_limit == (limits.max_parts is some(max_parts) and result.pages.size > max_parts)
  }

  // If a detail is omitted while an essential rules out a second part, the longest one is named.
  claim if succeeds {
    numbered = layout.capacity(callout, limits, 2)
    wants_parts = not result.omissions.is_empty() and limits.max_parts != 1
    if result.overlong is some(named) {
      wants_parts and layout.is_widest_excess(callout, numbered, named.field, named.excess)
    } else {
      not (wants_parts and layout.has_too_wide(callout, numbered))
    }
  }

  uncut = callout.uncut_page()
  if uncut.encoded().size <= limits.page_bytes { return Message { pages: [uncut] } }

  details = ranked_details(callout)
  safe = Glossary(abbreviations, callout.texts())
  wordings = details.map(detail => shortened(detail, safe))
  prove every detail in details { abbreviations.is_local_first_in(safe.shorten(detail.text)) } by {
    glossary.local_comes_first(safe, abbreviations, callout.texts(), safe.shorten(detail.text))
  }

  job = Job { callout, details: wordings, limits, trims }
  Layout { pages, fates, planned_parts, flag } = job.lay_out()
  prove every count in 0..=wordings.size {
    if job.first(count).lay_out() returns alone {
      if layout.sends_first(alone.fates, count) { layout.sends_first(fates, count) }
    }
  } by {
    layout.first_details_are_compared(job, count)
    cases trims
  }

  prove every at, fate in fates { fate.divides_negation() == is_divided(wordings[at], fate) }
  (omissions, with_divided_negation) = reports(details, fates)
  overlong = if omissions.is_empty() or limits.max_parts == 1 {
    none
  } else {
    layout.too_long_to_number(callout, limits)
  }

  lacks_flag = flag is some(field) and not pages.any(page => page.fields.has(field))
  is_over_limit = limits.max_parts is some(max_parts) and pages.size > max_parts
  spec account = Account { details, wordings, fates, planned_parts, flag }
  Message {
    pages,
    omissions,
    with_divided_negation,
    lacks_flag,
    is_over_limit,
    overlong,
    account: proof_only(account),
  }
}
