// Which of the keys take the two texts for the same.
fn same_by(one: Str, other: Str) -> Text {
  var keys = List<Str>()
  if phrase_key(one) == phrase_key(other) { keys.push("phrase") }
  if look(one) == look(other) { keys.push("look") }
  if language_key(one) == language_key(other) { keys.push("language") }
  if negation_key(one) == negation_key(other) { keys.push("negation") }
  keys.join(" ")
}

test same_by {
  "Hütte", "HU\u{308}TTE"   => "phrase look language negation"
  "hut", "h\u{ad}ut"        => "phrase look language"
  "isn't", "isn’t"          => "phrase look negation"
  "isn't", "isn‘t"          => "phrase look"
  "isn't", "isnʼt"          => "phrase look"
  "en", " en "              => "look language"
  "S-bend", "S\u{2013}bend" => "look"
  "NE", "(N. E.)"           => "look"
  "Maße", "Masse"           => "look language"
  "hut", "hüt"              => ""
}

test "a cell is tidied first, since the key would keep the space beside an invisible word" {
  expect phrase_key(one_line("\u{200b} hut")) == " hut"
  expect phrase_key(tidied("\u{200b} hut")) == "hut"
}
