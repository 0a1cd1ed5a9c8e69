// The line, with an underscore for each space that's inside a spaced number.
fn joined(line: Str) -> Text {
  words = line.words().map(text => Word { text, is_tied: false })
  var shown = ""
  for at, word in words {
    shown.add(word.text + if is_divided_at(words, at + 1) { "_" } else { " " })
  }

  shown.trim_end()
}

test joined {
  "on 07700 900123 till 5"     => "on 07700_900123 till 5"
  "GR NN 166 712 NE 1 2"       => "GR NN_166_712 NE_1_2"
  "(+44 7700 900123)."         => "(+44_7700_900123)."
  "UK +44 7700 900123"         => "UK +44_7700_900123"
  "NN 166712 or NN 166, 712"   => "NN 166712 or NN 166, 712"
  "N 1 2 Nn 1 2 NNE 1 2 Ö 1 2" => "N 1_2 Nn 1_2 NNE 1_2 Ö 1_2"
  "56.79, -5.00 or 1 2+"       => "56.79, -5.00 or 1 2+"
  "£1 000 or tel:0 1 or 1 2m"  => "£1 000 or tel:0 1 or 1 2m"
  "1 - 2 + 3 ٤ ٥"              => "1 - 2 + 3 ٤ ٥"
}

test "punctuation may surround a spaced number, but isn't inside one" {
  for mark in ".,;:!?¿()[]«»„“'’\"*#%/-–—…".chars {
    expect joined("1 {mark}NN 2 3{mark} 4") == "1 {mark}NN_2_3{mark} 4"
    expect joined("1 {mark}2 3{mark}{mark} 4 5") == "1 {mark}2_3{mark}{mark} 4_5"
    expect joined("NN{mark} 2 3") == "NN{mark} 2_3"
  }
}
