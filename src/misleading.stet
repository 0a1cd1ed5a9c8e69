// Finds the abbreviations that are safe by themselves, but would mislead where they stand in a
// detail. `Glossary.shorten` then has their phrases spelled out throughout that detail.
part of glossary

// The meanings whose abbreviations are safe alone, but not where they stand. "N" and "E" side by
// side may spell the one for "no entry", and a cut may leave one word of an abbreviation on its
// own.
fn Glossary.misleading_in(self, rewrites: [Rewrite]) -> Set<Text> {
  var found = Set<Text>()
  is_replaced = rewrites.map(rewrite => rewrite.is_replaced())
  if not is_replaced.has(true) { return found }

  var words = List<Text>(), came_from = List<Size>()
  for at, rewrite in rewrites {
    // A reader knows an abbreviation such as "w/o" as one word.
    shown = if rewrite.is_replaced() { copy rewrite.sent } else { phrases.spaced(rewrite.sent) }
    for word in shown.words() {
      if not phrases.is_invisible(word) { words.push(word) }
    }

    came_from.grow_to(words.size, at)
  }

  for first in 0..words.size {
    for last in first..min(first + @max_abbreviation_words, words.size) {
      (from, to) = (came_from[first], came_from[last] + 1)
      if not is_replaced[from..to].has(true) { continue }
      source = rewrites[from..to]
      seen = look(words[first..last + 1].join(" "))
      if seen.size > @max_look_size { break }
      if not @is_misread(seen, source) and not @undoes_override(seen, source) { continue }
      for rewrite in source {
        if rewrite.is_replaced() {
          found.add(phrase_key(phrases.without_punctuation(rewrite.typed)))
        }
      }
    }
  }

  found
}

// Whether `seen` is the look of an abbreviation whose phrase isn't in the words it came from.
fn Glossary.is_misread(self, seen: Str, source: [Rewrite]) -> Bool {
  readings = @by_look.get(seen) else return false
  written = looks_written(source.map(rewrite => rewrite.typed[..]).join(" "))
  readings.any(reading => not written.has(reading.meaning_look))
}

// Whether `seen` is the look of an abbreviation that only the region gives for a local phrase, and
// came from more than one rewrite, as "N gully" does if just "north" is abbreviated.
fn Glossary.undoes_override(self, seen: Str, source: [Rewrite]) -> Bool {
  readings = @by_look.get(seen) else return false
  readings.any(
    reading => reading.is_overridden
      and readings.all(other => other.is_overridden or other.meaning != reading.meaning)
      and not source.any(rewrite => looks_written(rewrite.typed).has(reading.meaning_look))
  )
}

// A phrase may span any number of invisible words, which add no look.
fn looks_written(typed: Str) -> Set<Text> {
  seen = phrases.without_invisible(typed)
  looks_in([seen], seen.words().count())
}
