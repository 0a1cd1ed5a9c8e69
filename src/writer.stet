// Decides which pages a callout becomes, and what's left out of them.
import ./callout { Callout, Detail }
import ./glossary { Entry, Glossary }
import ./layout { Limits, Reason }
import ./negations
import ./page { Field, Page }
import ./pieces { Wording }

pub data Omission { detail: Detail, reason: Reason }

pub data Message {
  pages: List<Page>,
  omissions: List<Omission> = [],
  with_divided_negation: List<Detail> = [],
}

// `abbreviations` are the team's, in the recipient's language.
pub fn write(callout: Callout, abbreviations: [Entry], limits: Limits) -> Message {
  // Whichever part arrives, it has the incident number and the meeting point.
  claim if succeeds {
    result.pages.size >= 1 and every page in result.pages {
      page.incident == callout.incident
        and page.fields.has(Field { tag: 'M', text: callout.meeting_point })
    }
  }

  // Each coordinate and each hazard is on one page, in full.
  claim if succeeds {
    every text in callout.coordinates {
      any page in result.pages { page.fields.has(Field { tag: 'G', text }) }
    }
  }

  claim if succeeds {
    every text in callout.hazards {
      any page in result.pages { page.fields.has(Field { tag: 'H', text }) }
    }
  }

  claim if succeeds { layout.are_numbered_and_fit(result.pages, limits) }

  // No detail and no limit on parts can make it refuse a callout whose essentials have room.
  claim if layout.can_be_paged(callout, limits) { succeeds }

  // A callout that fits isn't refused, ranked, abbreviated or numbered.
  claim if callout.uncut_page().encoded().size <= limits.page_bytes {
    succeeds and result.pages == [callout.uncut_page()] and result.omissions.is_empty()
  }

  uncut = callout.uncut_page()
  if uncut.encoded().size <= limits.page_bytes { return Message { pages: [uncut] } }

  ranked = callout.details.sorted_by(detail => Int(detail.kind))
  safe = Glossary(abbreviations, callout.texts())
  shortened = ranked.map(detail => Wording {
    tag: detail.kind.tag,
    words: negations.tied_words(safe.shorten(detail.text)),
  })

  laid_out = layout.lay_out(callout, shortened, limits)

  var message = Message { pages: laid_out.pages }
  for at, fate in laid_out.fates {
    detail = ranked[at]
    match fate {
      :sent(divides_negation) => if divides_negation { message.with_divided_negation.push(detail) }
      :omitted(reason) => message.omissions.push(Omission { detail, reason })
    }
  }

  message
}
