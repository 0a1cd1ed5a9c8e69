import ./table_rows { rewrites_of, tables_of }

// For each place where the line may be trimmed, the typed words and the sent words before it.
fn ends(line: Str, row: Str = "") -> List<(Int, Int)> {
  ends_in(rewrites_of(line, tables_of([row]))).map(end => (Int(end.typed), Int(end.sent)))
}

test "a detail may be trimmed after each clause but its last" {
  end = each(",", ".", ";", "!", "?")
  expect ends("man 45{end} cold{end} very wet{end}") == [(2, 2), (3, 3)]
  expect ends("pulse: 1{end}5 (weak{end}) now") == []
}

test "clauses end by the dispatcher's words" {
  expect ends("fell about 20 m", "en,about,ca.") == []
  expect ends("20 m or about, cold", "en,about,ca.") == [(4, 4)]
  expect ends("fell ca. 20 m") == [(2, 2)]
}

test "a trim never falls inside a phrase that was abbreviated" {
  expect ends("at St. Anton, cold") == [(2, 2), (3, 3)]
  expect ends("at St. Anton, cold", "en,St. Anton,StA") == [(3, 2)]
  expect ends("at St. Anton, cold", "en,St. Anton,S. A") == [(3, 3)]
}
