import csv
import printf

test "a field is quoted only for a comma or a double quote" {
  expect csv_line(["hall, left", `6" foam`, `"`]) == `"hall, left","6"" foam",""""` + "\n"

  plain = each("", " seat 2 ", "isn't", "a;b", "=1+1", "\u{FEFF}hall")
  expect csv_line([plain, "", plain]) == "{plain},,{plain}\n"
}

test "the csv library reads back any fields" (texts: List<Text>, pieces: List<u8>) {
  awkward = pieces.map(piece => [`"`, ",", " ", "é"][piece % 4]).join("")
  fields = texts.map(printf.replace_control_chars) + [awkward, awkward]
  expect csv.rows("header\n" + csv_line(fields), ',')[1..] == [fields]
}
