// Finds where a detail may be trimmed, and is best cut: after each clause but the last. Clauses end
// by the dispatcher's words, and one that ends inside an abbreviated phrase runs on into the next.
import ./negations { ends_clause }
import ./phrases { Rewrite }

// How many words come before this point, as they were typed and as they're sent.
pub data ClauseEnd { typed: Size, sent: Size }

// It's just after the first `count` rewrites.
pub spec fn ClauseEnd.follows(self, rewrites: [Rewrite], count: Int) -> Bool {
  0 <= count <= rewrites.size
    and @typed == rewrites[..count].sum(rewrite => rewrite.typed.word_list().size)
    and @sent == rewrites[..count].sum(rewrite => rewrite.sent.word_list().size)
}

// A clause ends with the first `count` rewrites, and more follow.
pub spec fn may_trim_after(rewrites: [Rewrite], count: Int) -> Bool {
  0 < count < rewrites.size and negations.closes(rewrites[count - 1].typed)
}

// These are all the places where the detail may be trimmed, and no others.
pub spec fn are_ends_in(ends: [ClauseEnd], rewrites: [Rewrite]) -> Bool {
  every end in ends {
    any count in 0..rewrites.size {
      may_trim_after(rewrites, count) and end.follows(rewrites, count)
    }
  }
    and every count in 0..rewrites.size {
      if may_trim_after(rewrites, count) {
        any end in ends { end.follows(rewrites, count) }
      }
    }
}

pub fn ends_in(rewrites: [Rewrite]) -> List<ClauseEnd> {
  claim are_ends_in(result, rewrites)

  var ends = List<ClauseEnd>(), typed: Size = 0, sent: Size = 0
  for at, rewrite in rewrites {
    invariant typed == rewrites[..at].sum(each => each.typed.word_list().size)
    invariant sent == rewrites[..at].sum(each => each.sent.word_list().size)
    invariant every end in ends {
      any count in 0..rewrites.size {
        may_trim_after(rewrites, count) and end.follows(rewrites, count)
      }
    }

    invariant every count in 0..=at {
      if may_trim_after(rewrites, count) {
        any end in ends { end.follows(rewrites, count) }
      }
    }

    typed += rewrite.typed.words().count()
    sent += rewrite.sent.words().count()
    if ends_clause(rewrite.typed) and at < rewrites.size - 1 {
      ends.push(ClauseEnd { typed, sent })
    }
  }

  ends
}
