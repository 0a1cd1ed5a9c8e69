// Chooses which of the two tables' abbreviations are safe in a callout, and applies them.
part misleading

import ./callout { one_line }
import ./phrases { Rewrite }
import ./sameness { look, phrase_key }
import ./table_file { Entry }

// The rows in the recipient's language, from the region's table and from the team's own.
pub data Tables { regional: List<Entry> = [], local: List<Entry> = [] }

// An entry, in the forms by which it's compared.
data Abbreviation {
  text: Text,
  look: Text,
  meaning: Text,
  meaning_look: Text,
  is_overridden: Bool,  // it's the region's, and the local table lists its phrase
}

fn Abbreviation.new(entry: Entry, is_overridden: Bool) -> Abbreviation {
  text = one_line(entry.abbreviation)
  meaning_look = look(one_line(entry.phrase))
  Abbreviation { text, look: look(text), meaning: entry.meaning(), meaning_look, is_overridden }
}

spec fn Tables.lists_locally(self, meaning: Str) -> Bool {
  any entry in @local { entry.meaning() == meaning }
}

// It's in the local table, or in the region's for a phrase that the local one doesn't list.
spec fn Tables.gives(self, meaning: Str, text: Str) -> Bool {
  rows = if @lists_locally(meaning) { @local } else { @regional }
  any entry in rows {
    entry.meaning() == meaning and one_line(entry.abbreviation) == text
  }
}

// Every row of both tables. One that's overridden is kept, since a reader may still know it, so it
// can give another abbreviation a second meaning.
fn Tables.approved(self) -> List<Abbreviation> {
  claim every entry in @local { result.has(Abbreviation(entry, is_overridden: false)) }
  claim every entry in @regional {
    result.has(Abbreviation(entry, is_overridden: @lists_locally(entry.meaning())))
  }

  claim every row in result { row.is_overridden or @gives(row.meaning, row.text) }

  listed = Set.of(@local.map(entry => entry.meaning()))
  @regional.map(entry => Abbreviation(entry, is_overridden: listed.has(entry.meaning())))
    + @local.map(entry => Abbreviation(entry, is_overridden: false))
}

// If the callout already has something that looks like the abbreviation, nothing says that the
// dispatcher meant the same by it: "no" may be short for "north", but not in "no pulse".
fn Abbreviation.has_one_meaning(self, approved: [Abbreviation], in_callout: Set<Text>) -> Bool {
  not in_callout.has(@look)
    and approved.all(
      other => other.meaning == @meaning or (other.look != @look and other.meaning_look != @look)
    )
}

// The shortest safe abbreviation for each meaning that has one.
fn choose(approved: [Abbreviation], in_callout: Set<Text>) -> Map<Text, Abbreviation> {
  // One of the tables gives each one for this meaning.
  claim every meaning, used in result { approved.has(used) and used.meaning == meaning }
  claim every _, used in result { not used.is_overridden }

  // A reader who looks one up, in either column of either table, finds no other meaning.
  claim every meaning, used in result {
    every row in approved {
      if row.look == used.look or row.meaning_look == used.look { row.meaning == meaning }
    }
  }

  claim every _, used in result { not in_callout.has(used.look) }

  var chosen = Map<Text, Abbreviation>()
  for candidate in approved {
    if candidate.is_overridden or not candidate.has_one_meaning(approved, in_callout) { continue }
    if chosen.get(candidate.meaning) is some(best) and best.text.size <= candidate.text.size {
      continue
    }

    chosen[candidate.meaning] = candidate
  }

  chosen
}

// The texts as they were typed, and as a reader may divide them into words.
fn as_read(texts: [Text]) -> List<Text> {
  claim every text in texts { result.has(text) and result.has(phrases.spaced(text)) }

  var readings = List<Text>()
  for text in texts {
    readings.push(text)
    spaced = phrases.spaced(text)
    if spaced != text { readings.push(spaced) }
  }

  readings
}

fn looks_in(texts: [Text], max_words: Size) -> Set<Text> {
  claim every text in texts {
    every phrase in phrases.all_in(text, max_words) { result.has(look(phrase)) }
  }

  var looks = Set<Text>()
  for text in texts {
    for phrase in phrases.all_in(text, max_words) { looks.add(look(phrase)) }
  }

  looks
}

pub type Glossary {
  by_meaning: Map<Text, Abbreviation>,
  by_look: Map<Text, List<Abbreviation>>,  // both tables, as a reader would look things up
  max_phrase_words: Size,  // of any phrase in `by_meaning`
  max_abbreviation_words: Size,  // of any abbreviation, if each of its letters is typed as a word
  max_look_size: Size,
}

// A row that counts gives it, nothing else in the tables looks like it, and nor does any phrase of
// up to `max_words` that the dispatcher wrote.
spec fn Abbreviation.is_safe(self, tables: Tables, callout_texts: [Text], max_words: Size) -> Bool {
  approved = tables.approved()
  approved.has(self)
    and tables.gives(@meaning, @text)
    and @text.char_count() <= max_words
    and every row in approved {
      if row.look == @look or row.meaning_look == @look { row.meaning == @meaning }
    }
    and every text in callout_texts {
      every phrase in phrases.all_in(text, max_words) { look(phrase) != @look }
    }
}

pub spec fn Glossary.is_safe(self, tables: Tables, callout_texts: [Text]) -> Bool {
  every meaning, used in @by_meaning {
    used.meaning == meaning
      and used.is_safe(tables, as_read(callout_texts), @max_abbreviation_words)
  }
}

// Each rewrite keeps the dispatcher's words, or puts in this glossary's abbreviation for them.
pub spec fn Glossary.allows(self, rewrites: [Rewrite]) -> Bool {
  every rewrite in rewrites {
    meaning = phrase_key(phrases.without_punctuation(rewrite.typed))
    rewrite.sent == rewrite.typed
      or (@by_meaning.get(meaning) is some(used)
        and rewrite.sent == phrases.with_phrase(rewrite.typed, used.text))
  }
}

// A phrase that the local table lists is sent as it was typed, or as a local row has it.
pub spec fn Tables.is_local_first_in(self, rewrites: [Rewrite]) -> Bool {
  every rewrite in rewrites {
    meaning = phrase_key(phrases.without_punctuation(rewrite.typed))
    if rewrite.sent != rewrite.typed and @lists_locally(meaning) {
      any entry in @local {
        entry.meaning() == meaning
          and rewrite.sent == phrases.with_phrase(rewrite.typed, one_line(entry.abbreviation))
      }
    }
  }
}

pub proof fn local_comes_first(
  safe: Glossary,
  tables: Tables,
  callout_texts: [Text],
  rewrites: [Rewrite],
) {
  require safe.is_safe(tables, callout_texts), safe.allows(rewrites)
  claim tables.is_local_first_in(rewrites)
}

// `callout_texts` are all of the callout's texts.
pub fn Glossary.new(tables: Tables, callout_texts: [Text]) -> Glossary {
  claim result.is_safe(tables, callout_texts)

  approved = tables.approved()

  // The dispatcher may have put a space after each letter of an abbreviation.
  max_abbreviation_words = approved.map(abbreviation => abbreviation.text.char_count()).max() else 0
  by_meaning = choose(approved, looks_in(as_read(callout_texts), max_abbreviation_words))
  max_phrase_words = by_meaning.keys().map(meaning => meaning.words().count()).max() else 0
  by_look = approved.group_by(abbreviation => copy abbreviation.look)
  max_look_size = approved.map(abbreviation => abbreviation.look.size).max() else 0
  Glossary { by_meaning, by_look, max_phrase_words, max_abbreviation_words, max_look_size }
}

// What to send for a phrase, if its meaning isn't one to spell out.
fn Glossary.shorter(self, phrase: Str, spelled_out: Set<Text>) -> Text? {
  meaning = phrase_key(phrase)
  abbreviation = try @by_meaning.get(meaning)
  if abbreviation.text.size >= phrase.size or spelled_out.has(meaning) { return none }
  abbreviation.text
}

pub fn Glossary.shorten(self, line: Str) -> List<Rewrite> {
  claim phrases.cover(result, line)
  claim @allows(result)
  claim @misleading_in(result).is_empty()

  var spelled_out = Set<Text>()
  loop {
    rewrites = phrases.replace_all(line, @max_phrase_words, phrase => @shorter(phrase, spelled_out))
    misleading = @misleading_in(rewrites)
    if misleading.is_empty() { return rewrites }
    spelled_out.add_all(misleading)
  }
}
