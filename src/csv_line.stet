// Writes a line of comma-separated fields. The csv library isn't used, since it would also quote a
// file name that starts with a byte-order mark, and only a comma or a quote may get a field quoted.

// No field may hold a line break.
pub fn csv_line(fields: [Text]) -> Text { fields.map(escaped).join(",") + "\n" }

fn escaped(field: Str) -> Text {
  if field.has(',') or field.has('"') { `"` + field.replace(`"`, `""`) + `"` } else { field }
}
