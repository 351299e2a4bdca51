// Why a line that's kept with its comment is always refused, and a record can be read only one way.

part of lines

proof fn address_has_no_marks(text: [u8]) {
  claim if addr.parse_spec(text) is not none {
    every c in text { c != '#' and not separators.has(c) }
  }
}

proof fn prefix_has_no_hash(text: [u8]) {
  claim if is_prefix_text(text) { not text.has('#') }

  address_has_no_marks(text.cut('/').0)
}

proof fn record_has_no_hash(text: [u8]) {
  require text.has('#')

  claim every record: Record { not is_record_text(text, record) }

  prove every end in 0..text.size {
    if addr.parse_spec(text[..end]) is not none { not text[..end].has('#') }
  } by {
    address_has_no_marks(text[..end])
  }
}

proof fn gap_is_skipped(text: [u8], size: Int) {
  require 0 < size < text.size, is_gap(text[..size]), text[size].is_digit()

  spec rest = text.trim_start()
  claim (rest.strip_prefix(",") else rest).trim_start() == text[size..]

  spec at = text.size - rest.size
  prove at <= size
  prove at == size or text[at] == ','
  if at < size {
    prove every i in at + 1..size { text[i].is_space() }
    prove text[at + 1..].trim_start().size == text.size - size
  }
}
