// Lemmas for the claims in layout.stet.
part of layout

proof fn part_number_size(number: Int, total: Int) {
  require 1 <= number <= total
  claim escaped_size("{number}/{total}") == digit_count(number) + 1 + digit_count(total)

  printed_size(number)
  printed_size(total)
}

proof fn printed_size(number: Int) {
  require number >= 0
  claim escaped_size(signed_decimal(number)) == digit_count(number)

  if number >= 10 { printed_size(number / 10) }
}

proof fn digits_grow(small: Int, large: Int) {
  about digit_count(small), digit_count(large)
  claim if small <= large { digit_count(small) <= digit_count(large) }

  if 10 <= small <= large { digits_grow(small / 10, large / 10) }
}

spec fn is_all_nines(number: Int) -> Bool {
  claim if result { number >= 9 }

  number == 9 or (number > 9 and number % 10 == 9 and is_all_nines(number / 10))
}

proof fn more_digits_than_nines(nines: Int, larger: Int) {
  claim if is_all_nines(nines) and nines < larger { digit_count(nines) < digit_count(larger) }

  if nines > 9 { more_digits_than_nines(nines / 10, larger / 10) }
}

// What becomes of a detail that one part could hold whole.
spec fn goes_whole(fate: Fate, has_spare_part: Bool) -> Bool {
  if fate is :omitted(reason) {
    reason is :no_room and not has_spare_part
  } else {
    not fate.divides_negation()
  }
}
