// Lemmas for the claims in layout.stet.
part of layout

proof fn part_number_size(number: Int, total: Int) {
  require 1 <= number <= total
  claim escaped_size("{number}/{total}") == digit_count(number) + 1 + digit_count(total)

  printed_size(number)
  printed_size(total)
}

proof fn printed_size(number: Int) {
  require number >= 0
  claim escaped_size(signed_decimal(number)) == digit_count(number)

  if number >= 10 { printed_size(number / 10) }
}

proof fn digits_grow(small: Int, large: Int) {
  about digit_count(small), digit_count(large)
  claim if small <= large { digit_count(small) <= digit_count(large) }

  if 10 <= small <= large { digits_grow(small / 10, large / 10) }
}

// A cut piece is the last with its tag on its part, and the next piece begins the next part.
proof fn cuts_are_unbroken(pages: [Page], parts: Parts, details: [Wording], fates: [Fate]) {
  require show_in_order(pages, parts), parts.flag is none or parts.flag?.tag == 'X'
  require fates.size == details.size
    and every at, detail in details { is_on_parts(parts.list, detail, fates[at]) }

  claim are_unbroken(pages, details, fates)

  prove every at, detail in details {
    detail.tag is 'P' | 'M' | 'X' or is_unbroken(pages, detail.tag, fates[at])
  } by {
    cut_is_unbroken(pages, parts, detail, fates[at])
  }
}

proof fn cut_is_unbroken(pages: [Page], parts: Parts, detail: Wording, fate: Fate) {
  require show_in_order(pages, parts), is_on_parts(parts.list, detail, fate)
  claim detail.tag is 'P' | 'M'
    or parts.flag?.tag == detail.tag
    or is_unbroken(pages, detail.tag, fate)

  prove every at in 1..fate.fields().size {
    tagged(parts.list[fate.first_part() + at].fields, detail.tag).first() == fate.fields()[at]
  }
}
