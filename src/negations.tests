import ./table_rows { rewrites_of, tables_of }

test "each of the words negates, in any case and whatever punctuation surrounds it" {
  words = "no not never none nor cannot without isn't can’t nicht nie ohne kein keine keinem "
    + "keinen keiner keines ne pas sans jamais aucun aucune"
  for word in words.words() {
    expect negates(word) and negates(unicode.upper(word))
    for mark in ".,:!¿()[]<>«»‹›„“'’\"*_/|-–—…".chars {
      expect negates("{mark}{word}") and negates("{word}{mark}") and negates("({mark}{word}{mark})")
    }
  }
}

test "no two marks in a row join a negating word to its neighbour" {
  marks = ".,:!()«»“'’\"*_/-–—…"
  word = each("not", "can’t", "keine")
  for first in marks.chars {
    for second in marks.chars {
      expect negates("is{first}{second}{word}") and negates("{word}{first}{second}cold")
    }
  }
}

test "a character that can't be seen doesn't hide a negating word" {
  unseen = each("\u{ad}", "\u{200b}", "\u{200d}", "\u{2060}", "\u{feff}")
  for at in 0..="without".size { expect negates("without"[..at] + unseen + "without"[at..]) }
  expect negates("is{unseen}not")
}

test negates {
  "pulse:none"    => true
  "cold,not"      => true
  "notice"        => false
  "piano"         => false
  "isnt"          => false
  "NO2"           => false
  "né"            => false
  "ne\u{301}"     => false
  "Pas-de-Calais" => false
  "w/o"           => false
  "..."           => false
}

// The line as it's sent, with an underscore for each tie.
fn ties(line: Str, row: Str = "") -> Text {
  words = tied_words(rewrites_of(line, tables_of([row])))
  words.map(word => word.text + if word.is_tied { "_" } else { " " }).join("").trim_end()
}

test "a negation runs from a clause's first negating word to that clause's end" {
  end = each(",", ".", ";", "!", "?")
  expect ties("is not cold nor wet{end} has no map") == "is not_cold_nor_wet{end} has no_map"
  expect ties("pulse no{end} very cold") == "pulse no{end} very cold"
  expect ties("no pulse: (very cold.) and wet") == "no_pulse:_(very_cold.)_and_wet"
}

test "negations go by the dispatcher's words, and not by their abbreviations" {
  expect ties("lost without a map", "en,without,w/o") == "lost w/o_a_map"
  expect ties("no pulse for about an hour", "en,about,ca.") == "no_pulse_for_ca._an_hour"
  expect ties("on northeast ridge", "en,northeast,NE") == "on NE ridge"
  expect ties("not at St. Anton hut", "en,St. Anton,StA") == "not_at_StA hut"
}

test "an abbreviation that stands for any of a negation is wholly inside it" {
  expect ties("he does not respond now", "en,does not respond,0 resp") == "he 0_resp_now"
  expect ties("no search dog, search dog ill", "en,search dog,SAR dog") == "no_SAR_dog, SAR dog ill"
}
