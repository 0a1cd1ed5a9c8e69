// Decides which pages a callout becomes, and what's left out of them.
import ./callout { Callout, Detail }
import ./glossary { Entry, Glossary }
import ./layout { Limits, Reason }
import ./page { Field, Page }

pub data Omission { detail: Detail, reason: Reason }
pub data Message { pages: List<Page>, omissions: List<Omission> }

// `abbreviations` are the team's, in the recipient's language.
pub fn write(callout: Callout, abbreviations: [Entry], limits: Limits) -> Message {
  uncut = callout.uncut_page()
  if uncut.encoded().size <= limits.page_bytes { return Message { pages: [uncut], omissions: [] } }

  ranked = callout.details.sorted_by(detail => Int(detail.kind))
  safe = Glossary(abbreviations, callout.texts())
  shortened = ranked.map(detail => Field { tag: detail.kind.tag, text: safe.shorten(detail.text) })
  laid_out = layout.lay_out(callout, shortened, limits)

  var omissions = List<Omission>()
  for at, fate in laid_out.fates {
    if fate is :omitted(reason) { omissions.push(Omission { detail: ranked[at], reason }) }
  }

  Message { pages: laid_out.pages, omissions }
}
