// The lemmas behind the claims in headers.stet.

part of headers

proof fn names_are_no_record(line: [u8]) {
  require could_be_names(without_cr(line))

  claim lines.parse_record(line) fails and not lines.has_a_later_entry(line)
  claim not holds_an_address(line)

  spec names = without_cr(line)
  prove line.trim() == names.trim()
  prove lines.uncommented(line).trim() == lines.uncommented(names).trim()
  prove not lines.is_blank(line)
  prove every start: Size, end: Size {
    if is_address_at(lines.uncommented(line), start, end) {
      is_address_at(lines.uncommented(names), start, end)
    }
  }
}

proof fn address_has_a_dot_or_colon(text: [u8]) {
  claim if addr.parse_spec(text) is not none { text.has('.') or text.has(':') }
}
