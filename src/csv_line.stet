// Writes a line of comma-separated fields. The csv library isn't used, since it would also quote a
// file name that starts with a byte-order mark, and only a comma or a quote may get a field quoted.
part proofs/csv_line

// No field may hold a line break.
pub fn csv_line(fields: [Text]) -> Text {
  // Whatever a field holds, it can't split in two, or run on into the next field or line.
  claim if not fields.is_empty() { field_count(result) == fields.size }
  claim not ends_in_quotes(result)

  proof joined_fields_add_up(fields.map(escaped).map(field => field.bytes))
  fields.map(escaped).join(",") + "\n"
}

fn escaped(field: Str) -> Text {
  claim field_count(result) == 1 and not ends_in_quotes(result)

  proof doubled_quotes_stay_open(`"`, field)
  if field.has(',') or field.has('"') { `"` + field.replace(`"`, `""`) + `"` } else { field }
}

// Counts a line's fields as a spreadsheet does, where each comma outside quotes starts another.
pub spec fn field_count(line: [u8]) -> Int {
  last = line.last() else return 1
  before = line[..line.size - 1]
  field_count(before) + Int(last == ',' and not ends_in_quotes(before))
}

spec fn ends_in_quotes(line: [u8]) -> Bool {
  last = line.last() else return false
  ends_in_quotes(line[..line.size - 1]) != (last == '"')
}
