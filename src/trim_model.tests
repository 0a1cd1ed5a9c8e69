// A slow model of --trim, written from the rules under Trimming in README.md. It tries every
// number of clauses and every width of part number. Of the real code, it uses only the cutting of
// one text into pieces.
import random
import ./callout { Detail, Kind }
import ./clauses { ClauseEnd }
import ./headings { hut }
import ./layout { Limits, Reason }
import ./negations { Word }
import ./pieces { Cuts, Wording }
import ./sentences { Sentence, Term }
import ./table_rows { tables_of }
import ./writer { Omission }

fn wording(kind: Kind, terms: [Term], is_trimmed: Bool) -> Wording {
  spans = sentences.negations(terms)
  var words = List<Word>(), end = -1
  for text in sentences.sent(terms).words() {
    end += 1 + text.size
    words.push(Word { text, is_tied: spans.any(((from, to)) => from < end < to) })
  }

  var clause_ends = List<ClauseEnd>()
  for count in 1..terms.size {
    if not terms[count - 1].ends_clause { continue }
    (typed, sent) = (sentences.typed(terms[..count]), sentences.sent(terms[..count]))
    clause_ends.push(ClauseEnd { typed: typed.words().count(), sent: sent.words().count() })
  }

  Wording { tag: kind.tag, words, clause_ends, is_trimmed }
}

// `continued` is the tag of a detail that's cut here, and goes on in the next part.
data Part { fields: Text = "", flag: Text = "", continued: Char? = none }

data Model {
  room: Int,
  max_parts: Int,
  parts: List<Part> = [Part {}],
  flag: Text = "",
  terms_sent: List<Int> = [],
  omissions: List<Omission> = [],
  with_divided_negation: List<Detail> = [],
}

fn Model.free(self, at: Int) -> Int { @room - @parts[at].fields.size - @parts[at].flag.size }

fn Model.add(edit self, at: Int, field: Str) {
  if at == @parts.size { @parts.push(Part { flag: @flag }) }
  @parts[at].fields.add(field)
}

fn Model.place_field(edit self, tag: Char, text: Str) -> Bool {
  field = "|{tag}:{text}"
  for at in 0..@parts.size {
    if field.size > @free(at) or @parts[at].continued == tag { continue }
    @add(at, field)
    return true
  }

  if @parts.size >= @max_parts or field.size > @room - @flag.size { return false }
  @add(@parts.size, field)
  true
}

// Places some or all of the detail's terms, or else returns why it can't.
fn Model.place(edit self, detail: Detail, terms: [Term], mark: Str) -> Reason? {
  room = @room - @flag.size
  text = "{sentences.sent(terms)}{mark}"
  if "|{detail.kind.tag}:{text}".size <= room {
    return if @place_field(detail.kind.tag, text) { none } else { :no_room }
  }

  words = wording(detail.kind, terms, mark != "")
  free = @free(@parts.size - 1)
  ways = [(room, Cuts.at_clauses), (room, Cuts.at_words), (free, Cuts.at_words)]
  var reason = Reason.word_too_long
  for (first_room, cuts) in ways {
    cut = pieces.cut(words, first_room, room, cuts) else continue
    reason = :no_room
    shares = cut[0].field.width() <= free and (free == room or not cut[0].divides_negation)
    first = @parts.size - if shares { 1 } else { 0 }
    if first + cut.size > @max_parts { continue }
    for at, piece in cut { @add(first + at, "|{detail.kind.tag}:{piece.field.text}") }
    for at in 0..cut.size - 1 { @parts[first + at].continued = detail.kind.tag }
    if cut.any(piece => piece.divides_negation) { @with_divided_negation.push(detail) }
    return none
  }

  reason
}

// Returns how many of the terms are sent.
fn Model.send(edit self, kind: Kind, terms: [Term]) -> Int {
  detail = Detail { kind, text: sentences.typed(terms) }
  reason = @place(detail, terms, "") else return terms.size
  if @flag == "" {
    @flag = "|X:{kind.tag}"
    for at in 0..@parts.size {
      if @free(at) >= 4 { @parts[at].flag = @flag }
    }
  }

  for count in reverse 1..terms.size {
    if terms[count - 1].ends_clause and @place(detail, terms[..count], "(+)") is none {
      typed_words = sentences.typed(terms[..count]).words().count()
      @omissions.push(Omission { detail, extent: :after_words(typed_words) })
      return count
    }
  }

  @omissions.push(Omission { detail, extent: :all(reason) })
  0
}

fn Model.lines(self) -> List<Text> {
  List.filled_by(@parts.size, at => {
    number = if @parts.size == 1 { "" } else { "|P:{at + 1}/{@parts.size}" }
    "#7{number}|M:hut{@parts[at].fields}{@parts[at].flag}"
  })
}

type HazardSize = Int where 1 <= it <= 20
type PageBytes = Int where 16 <= it <= 70
type MaxParts = Int where 1 <= it <= 14

data Case {
  hazard_sizes: List<HazardSize>,
  details: List<(Kind, Sentence)>,
  page_bytes: PageBytes,
  max_parts: MaxParts?,
}

// It's none if the callout is refused.
fn Case.modeled(self) -> Model? {
  var best: Model? = none
  for most in [1, 9, 99, 999, 9999] {
    heading = if most == 1 { "#7|M:hut" } else { "#7|P:{most}/{most}|M:hut" }
    var model = Model { room: @page_bytes - heading.size, max_parts: most }
    if model.room < 0 { break }
    if not @hazard_sizes.all(size => model.place_field('H', "h".repeat(size))) { continue }

    model.max_parts = min(most, @max_parts else most)
    if best is not none and model.parts.size > model.max_parts { break }
    for (kind, terms) in @details.sorted_by(detail => Int(detail.0)) {
      count = model.send(kind, terms)
      model.terms_sent.push(count)
    }

    if best is none or (best is some(other) and model.terms_sent > other.terms_sent) {
      best = model
    }

    if @max_parts is some(limit) and most >= limit { break }
  }

  best
}

const tables = tables_of(sentences.regional_rows)

fn Case.check(self) {
  callout = hut.callout(
    @details.map(((kind, terms)) => (kind, sentences.typed(terms))),
    hazards: @hazard_sizes.map(size => "h".repeat(size)),
  )
  limits = Limits { page_bytes: @page_bytes, max_parts: @max_parts }
  plain = writer.write(callout, tables, limits) catch _ {
    expect @modeled() is none
    return
  }

  message = writer.write(callout, tables, limits, trims: true)
  if plain.omissions.is_empty() {
    expect message.pages == plain.pages and message.omissions.is_empty() and not message.lacks_flag
    expect message.with_divided_negation == plain.with_divided_negation
    return
  }

  model = @modeled() else panic("the model refused it")
  expect message.pages.map(page => page.encoded()) == model.lines()
  expect message.omissions == model.omissions
  expect message.with_divided_negation == model.with_divided_negation
  expect message.lacks_flag == model.parts.all(part => part.flag == "")
}

test "--trim agrees with the model" (case: Case) { case.check() }

// Generated cases lean toward short details and the ends of ranges, where little is trimmed.
test "--trim agrees with the model on callouts that are drawn evenly" {
  set_time_limit(120s)
  var rng = random.new(17)
  for _ in 0..1000 {
    var details = List<(Kind, Sentence)>()
    for _ in 0..=rng.below(6) {
      terms = List.filled_by(1 + rng.below(24), _ => Term.all[rng.below(Term.all.size)])
      details.push((Kind.all[rng.below(Kind.all.size)], terms))
    }

    Case {
      hazard_sizes: List.filled_by(rng.below(4), _ => 1 + rng.below(20)),
      details,
      page_bytes: 16 + rng.below(55),
      max_parts: MaxParts.of(rng.below(18)),
    }.check()
  }
}
