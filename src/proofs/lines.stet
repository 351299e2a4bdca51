// Why a line can be read only one way, and several that arrive as one are refused.

part of lines

proof fn address_has_no_separator(text: [u8]) {
  claim if addr.parse_spec(text) is not none {
    every c in text { not separators.has(c) }
  }
}

proof fn prefix_has_no_separator_or_line_end(text: [u8]) {
  claim if is_prefix_text(text) {
    every c in text { not separators.has(c) and not line_ends.has(c) }
  }
}

proof fn listing_has_no_line_end(text: [u8]) {
  claim if text.has('\r') or text.has('\n') {
    every listing: Listing { not is_listing_text(text, listing) }
  }
}

internal proof fn record_is_cut_at_its_gap(text: [u8]) {
  spec parts = cut_at_gap(text)
  claim every end: Size, start: Size, record: Record {
    if splits_into(text, end, start, record) { parts.0 == text[..end] and parts.1 == text[start..] }
  } by {
    address_has_no_separator(text[..end])
    gap_is_skipped(text[end..], start - end)
  }
}

proof fn gap_is_skipped(text: [u8], size: Int) {
  require 0 <= size <= text.size, is_gap(text[..size])
  require size == text.size or not separators.has(text[size])

  spec rest = text.trim_start_chars(blanks)
  claim (rest.strip_prefix(",") else rest).trim_start_chars(blanks) == text[size..]
}

proof fn later_entry_shows(line: [u8]) {
  spec written = uncommented(line).trim()
  claim if has_a_later_entry(line) { hides_a_line(line) or written.has('\r') or written.has('\n') }
}
