part of csv_line

proof fn doubled_quotes_stay_open(opened: [u8], text: [u8]) {
  require ends_in_quotes(opened)
  decreases text.size

  spec whole = opened + text.replace(`"`, `""`)
  claim ends_in_quotes(whole) and field_count(whole) == field_count(opened)

  if text.find_bytes(`"`) is some(at) {
    only_a_quote_closes(opened, text[..at])
    doubled_quotes_stay_open(opened + text[..at] + `""`, text[at + 1..])
  }
}

proof fn only_a_quote_closes(opened: [u8], text: [u8]) {
  require ends_in_quotes(opened), not text.has('"')
  claim ends_in_quotes(opened + text) and field_count(opened + text) == field_count(opened)

  if not text.is_empty() { only_a_quote_closes(opened, text[..text.size - 1]) }
}

proof fn joined_fields_add_up(fields: [[u8]]) {
  require every field in fields { field_count(field) == 1 and not ends_in_quotes(field) }
  claim if not fields.is_empty() { field_count(fields.join(",")) == fields.size }
  claim not ends_in_quotes(fields.join(","))

  if fields.size > 1 {
    before = fields[..fields.size - 1]
    joined_fields_add_up(before)
    counts_add_up(before.join(",") + ",", fields[fields.size - 1])
  }
}

proof fn counts_add_up(closed: [u8], text: [u8]) {
  require not ends_in_quotes(closed)
  claim ends_in_quotes(closed + text) == ends_in_quotes(text)
  claim field_count(closed + text) == field_count(closed) + field_count(text) - 1

  if not text.is_empty() { counts_add_up(closed, text[..text.size - 1]) }
}
