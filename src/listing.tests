fn first_bad_line(text: Str) -> Int? {
  _ = read_listing(text) catch e { return e.number }
  none
}

type Interval = u32 where it >= 1

test "what's listed is read back" (
  interval_us: Interval,
  frequencies: (u16, u16),
  first: (Level?, Level?),
  rest: List<(Level?, Level?)>,
) {
  rows = [first] + rest
  bands: List<Band> = [
    Band { hz: frequencies.0, levels: rows.map(row => row.0) },
    Band { hz: frequencies.1, levels: rows.map(row => row.1) },
  ]
  record = Record { interval_us, bands, skipped_bytes: 0 }
  expect read_listing(list_levels(record)) == record
}

test "a listing may be spaced and spelled in any way that rdrpack allows" {
  text = "interval_us\t+05000 \r\n hz -0\r65535\n\u{B}\u{C}900  -2000\r\n ? 2000"
  expect list_levels(read_listing(text + each("", "\n", "\r\n")))
    == "interval_us 5000\nhz 0 65535\n900 -2000\n? 2000\n"
}

test "the first line has its label and one interval" {
  rest = each("", " 0", " -1", " 4294967296", " ?", " 5 5", " 5.0", "5", "x 5")
  expect first_bad_line("interval_us{rest}\nhz 500\n900\n") == 1
}

test "the second line has its label and the frequencies" {
  line = each("", "hz", "Hz 500", "500", "hz500", "hz -1", "hz 65536", "hz ?", "hz 500 x")
  expect first_bad_line("interval_us 5\n{line}\n900\n") == 2
}

test "a row has one level for each band" {
  row = each("", " ", "1", "1 2 3", "1 2001", "-2001 1", "1 ??", "1 ?2", "1 -", "1 1.5", "1\u{C}2")
  expect first_bad_line("interval_us 5\nhz 500 1000\n1 2\n{row}\nworse\n") == 4
}

test "a listing that ends too soon, or with a blank line, is bad at that line" {
  ending = each("", "\n")
  expect first_bad_line("interval_us 5{ending}") == 2
  expect first_bad_line("interval_us 5\nhz 500{ending}") == 3
  expect first_bad_line("interval_us 5\nhz 500\n900\n\n{ending}") == 4
}

fn listing_of(band_count: Size, length: Size) -> Text {
  row = " 1".repeat(band_count) + "\n"
  "interval_us 5\nhz{row}{row.repeat(length)}"
}

test "a listing has at most 255 bands, of 65,535 levels" {
  expect first_bad_line(listing_of(255, 1)) is none
  expect first_bad_line(listing_of(256, 1)) == 2
  expect first_bad_line(listing_of(1, 65_535)) is none
  expect first_bad_line(listing_of(1, 65_536)) == 65_538
}
