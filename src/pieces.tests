import ./callout
import ./phrases { Rewrite }
import ./samples
import ./sentences

fn note(text: Str) -> Wording {
  rewrites = text.words().map(word => Rewrite { typed: word, sent: word })
  Wording {
    tag: 'N',
    words: negations.tied_words(rewrites),
    clause_ends: clauses.ends_in(rewrites),
  }
}

// The pieces of a note, with a slash between them.
fn cut_note(text: Str, room: Int, cuts: Cuts) -> Text? {
  pieces = try cut(note(text), room, room, cuts)
  pieces.map(piece => copy piece.field.text).join("/")
}

expect cut_note("very cold, not moving", 20, :at_clauses) == "very cold,.../...not moving"
expect cut_note("very cold, not moving", 20, :at_words) == "very cold,.../...not moving"
expect cut_note("very cold, now moving", 20, :at_clauses) == "very cold,.../...now moving"
expect cut_note("very cold, now moving", 20, :at_words) == "very cold, now.../...moving"
expect cut_note("so, go to the top gate", 20, :at_clauses) == "so, go to the.../...top gate"
expect cut_note("a Lawinensuchgerät", 20, :at_words) is none

type Room = Int where 0 <= it <= 60

test "the pieces fit, and join up into the detail" (
  phrase: samples.Phrase,
  first_room: Room,
  room: Room,
  cuts: Cuts,
) {
  text = callout.one_line(samples.spelled(phrase))
  pieces = cut(note(text), first_room, room, cuts) else return
  for at, piece in pieces {
    expect piece.field.width() <= if at == 0 { first_room } else { room }
  }

  expect pieces.map(piece => copy piece.field.text).join("").replace("......", " ") == text
}

test "a trim is cut as the whole would be, until its last piece fits with the mark" (
  sentence: sentences.Sentence,
  room: Room,
  cuts: Cuts,
) {
  kept = "{sentences.typed(sentence)} 45,"
  trimmed = Wording { ..note(kept), is_trimmed: true }
  whole = cut(note("{kept} and so on"), room, room, cuts) else return
  var expected = List<Text>()
  for piece in whole {
    rest = kept.words().list()[piece.from..].join(" ")
    last = "{if piece.from > 0 { "..." } else { "" }}{rest}(+)"
    if "|N:{last}".size <= room {
      expected.push(last)
      break
    }

    expected.push(piece.field.text)
  }

  pieces = cut(trimmed, room, room, cuts) else panic("the whole could be cut")
  expect pieces.map(piece => copy piece.field.text) == expected
}
