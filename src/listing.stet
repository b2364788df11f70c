// Writes and reads a record's levels in the text form that the old tools use.
import ./levels { Level }
import ./record { Band, Record }

const interval_label = "interval_us"

// These are legacy/rdrpack.c's. It reads numbers with strtoll, which skips a vertical tab or a form
// feed, though neither ends a word.
const max_bands = 255
const max_length = 65_535
const blanks = ascii_set(" \t\r")
const skipped_before_number = ascii_set("\u{B}\u{C}")

// Lines count from 1. If a listing ends too soon, this is the line that's missing.
pub data BadLine { number: Int, expected: Text }

pub fn list_levels(record: Record) -> Text {
  var text = "interval_us {record.interval_us}\nhz"
  for band in record.bands { text.add(" {band.hz}") }
  text.push('\n')

  // A record has at least one band, and they're all of the same length.
  for index in 0..record.bands[0].levels.size {
    for column, band in record.bands {
      if column > 0 { text.push(' ') }
      if band.levels[index] is some(level) { text.add_int(level) } else { text.push('?') }
    }

    text.push('\n')
  }

  text
}

pub fn is_listing(file: [u8]) -> Bool { file.starts_with(interval_label) }

pub fn may_begin_listing(beginning: [u8]) -> Bool {
  is_listing(beginning) or interval_label.bytes.starts_with(beginning)
}

// Accepts just what rdrpack does, and `?` in place of any level.
pub fn read_listing(file: [u8]) -> Record {
  var lines = (file.strip_suffix("\n") else file).split('\n')
  interval_us = read_interval(lines.next() else [])
    else fail BadLine { number: 1, expected: "interval_us and a number from 1 to 4294967295" }
  var bands = read_bands(lines.next() else [])
    else fail BadLine { number: 2, expected: "hz and 1 to 255 numbers from 0 to 65535" }

  var length = 0
  while lines.next() is some(line) {
    number = 3 + length
    if length == max_length {
      fail BadLine { number, expected: "at most 65535 rows of levels" }
    }

    row = read_row(line, bands.size)
      else fail BadLine { number, expected: "a level from -2000 to 2000, or ?, for each band" }
    for column, level in row { bands[column].levels.push(level) }
    length += 1
  }

  if length == 0 { fail BadLine { number: 3, expected: "a row of levels" } }
  Record { interval_us, bands, skipped_bytes: 0 }
}

fn read_interval(line: [u8]) -> u32? {
  some([label, word]) = split_words(line, 2) else return none
  interval_us = try u32.of(try read_number(word))
  if label == interval_label.bytes and interval_us > 0 { interval_us } else { none }
}

// Returns the bands without their levels.
fn read_bands(line: [u8]) -> List<Band>? {
  words = try split_words(line, 1 + max_bands)
  if words.size < 2 or words[0] != "hz".bytes { return none }
  var bands = List<Band>()
  for word in words[1..] {
    bands.push(Band { hz: try u16.of(try read_number(word)), levels: [] })
  }

  bands
}

fn read_row(line: [u8], band_count: Size) -> List<Level?>? {
  var row = List<Level?>()
  for word in try split_words(line, band_count) {
    row.push(if word == "?".bytes { none } else { try Level.of(try read_number(word)) })
  }

  if row.size == band_count { row } else { none }
}

// Returns none if there are too many.
fn split_words(line: [u8], max_words: Size) -> List<[u8]>? {
  var words = List<[u8]>(), rest = line.trim_start_chars(blanks)
  while not rest.is_empty() {
    if words.size == max_words { return none }
    end = rest.find_in(blanks) else rest.size
    words.push(rest[..end])
    rest = rest[end..].trim_start_chars(blanks)
  }

  words
}

fn read_number(word: [u8]) -> Int? { word.trim_start_chars(skipped_before_number).to_int() }
