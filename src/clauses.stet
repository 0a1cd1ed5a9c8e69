// Finds where a detail may be trimmed: after each clause but the last. Clauses end by the
// dispatcher's words, and one that ends inside an abbreviated phrase runs on into the next.
import ./negations { ends_clause }
import ./phrases { Rewrite }

// How many words come before this point, as they were typed and as they're sent.
pub data ClauseEnd { typed: Size, sent: Size }

pub fn ends_in(rewrites: [Rewrite]) -> List<ClauseEnd> {
  var ends = List<ClauseEnd>(), typed: Size = 0, sent: Size = 0
  for at, rewrite in rewrites {
    typed += rewrite.typed.words().count()
    sent += rewrite.sent.words().count()
    if ends_clause(rewrite.typed) and at < rewrites.size - 1 {
      ends.push(ClauseEnd { typed, sent })
    }
  }

  ends
}
