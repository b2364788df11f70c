// Says what legacy/FORMAT.md says, for the claims in record.stet. It shares no constant or helper
// with that code, so that one slip can't change both.
import crc

// A full value, with what it says of the differences that follow it.
pub spec data Run { band: Int, index: Int, level: Int, count: Int, checksum: Int }

pub spec fn has_header(file: [u8]) -> Bool {
  file.size >= header_size(file)
    and file[..4] == "RDR1".bytes
    and interval_us(file) >= 1
    and length(file) >= 1
    and band_count(file) >= 1
    and is_followed_by_crc(file, header_size(file) - 4)
}

pub spec fn interval_us(file: [u8]) -> Int { four_bytes(file, 4) }
pub spec fn length(file: [u8]) -> Int { two_bytes(file, 8) }
pub spec fn band_count(file: [u8]) -> Int { one_byte(file, 10) }
pub spec fn hz(file: [u8], band: Int) -> Int { two_bytes(file, 11 + 2 * band) }
pub spec fn header_size(file: [u8]) -> Int { 15 + 2 * band_count(file) }

// The level of this band at this time, or none if it's lost.
pub spec fn level_at(file: [u8], band: Int, index: Int) -> Int? {
  if file.size < header_size(file) { return none }
  find_level(file[header_size(file)..], search_for(band_count(file), length(file)), band, index)
}

pub spec fn find_level(runs: [u8], search: Search, band: Int, index: Int) -> Int? {
  at = try find_run(runs, search, band, index)
  level_in_run(runs[at..], index)
}

// The search has got to byte `at`, and the last run that counted ended at `end_band` and
// `end_index`.
pub spec data Search { band_count: Int, length: Int, at: Int, end_band: Int, end_index: Int }

pub spec fn search_for(band_count: Int, length: Int) -> Search {
  Search { band_count, length, at: 0, end_band: 0, end_index: 0 }
}

// Where the run starts that counts, and covers this band at this time.
pub spec fn find_run(runs: [u8], search: Search, band: Int, index: Int) -> Int? {
  decreases runs.size - search.at
  claim if result is some(at) {
    0 <= at < runs.size
      and first_run(runs[at..]) is some(run)
      and run.covers(band, index)
      and search.accepts(run)
  }

  at = search.at
  if not (0 <= at < runs.size) { return none }
  if first_run(runs[at..]) is some(run) and search.accepts(run) {
    if run.covers(band, index) { at } else { find_run(runs, search.after(runs, run), band, index) }
  } else {
    find_run(runs, Search { ..search, at: at + 1 }, band, index)
  }
}

pub spec fn Run.end(self) -> Int { @index + 1 + @count }

pub spec fn Run.covers(self, band: Int, index: Int) -> Bool {
  @band == band and @index <= index < @end()
}

// A run counts if it fits its band, and comes after the last one that counted.
pub spec fn Search.accepts(self, run: Run) -> Bool {
  run.band < @band_count
    and run.end() <= @length
    and (run.band > @end_band or (run.band == @end_band and run.index >= @end_index))
}

// The search goes on after the run's last sound difference.
pub spec fn Search.after(self, runs: [u8], run: Run) -> Search {
  require 0 <= @at <= runs.size - 15

  at = @at + 15 + sound_count(runs[@at + 15..], run.count, run.checksum)
  Search { ..self, at, end_band: run.band, end_index: run.end() }
}

// The level that the run at the start of these bytes gives for this time. That's its full value
// plus the steps up to then, as long as each of those is sound and keeps the level in range.
pub spec fn level_in_run(bytes: [u8], index: Int) -> Int? {
  decreases index

  run = try first_run(bytes)
  steps = index - run.index
  if steps == 0 { return run.level }
  if not (0 < steps <= sound_count(bytes[15..], run.count, run.checksum)) { return none }
  level = (try level_in_run(bytes, index - 1)) + step(bytes[14 + steps])
  if level.abs() <= 2000 { level } else { none }
}

// The run that these bytes start with, if its full value is sound.
pub spec fn first_run(bytes: [u8]) -> Run? {
  if bytes.size < 15 or bytes[0] != 0xFF or not is_followed_by_crc(bytes, 11) { return none }
  level = two_bytes(bytes, 4) - if bytes[4] >= 0x80 { 0x10000 } else { 0 }
  if level.abs() > 2000 { return none }
  Run {
    band: bytes[1],
    index: two_bytes(bytes, 2),
    level,
    count: bytes[6],
    checksum: four_bytes(bytes, 7),
  }
}

// How many of a run's `count` differences are used. `rest` is all that follows its full value.
pub spec fn sound_count(rest: [u8], count: Int, checksum: Int) -> Int {
  opaque

  claim 0 <= result <= min(rest.size, max(count, 0))
  claim every at in 0..result { is_difference(rest[at]) }

  if count < 0 or rest.size < count { return 0 }
  differences = rest[..count]
  fault = differences.find_where(byte => not is_difference(byte))
    else return if crc.crc32_of(0, differences) == checksum { count } else { 0 }
  if is_confined(differences, fault, checksum) { fault } else { 0 }
}

// No later byte has bad parity, and some difference in this one's place would match the CRC.
pub spec fn is_confined(differences: [u8], fault: Int, checksum: Int) -> Bool {
  0 <= fault < differences.size
    and differences[fault + 1..].all(byte => is_difference(byte))
    and any byte: u8 { is_mended_by(differences, fault, byte, checksum) }
}

pub spec fn is_mended_by(differences: [u8], fault: Int, byte: u8, checksum: Int) -> Bool {
  is_difference(byte) and crc.crc32_of(0, differences.with_item_at(fault, byte)) == checksum
}

pub spec fn is_difference(byte: u8) -> Bool { byte.count_ones() % 2 == 1 }
pub spec fn step(difference: u8) -> Int { difference % 128 - 64 }

spec fn is_followed_by_crc(bytes: [u8], size: Int) -> Bool {
  0 <= size <= bytes.size - 4 and four_bytes(bytes, size) == crc.crc32_of(0, bytes[..size])
}

spec fn one_byte(bytes: [u8], at: Int) -> Int { bytes.get(at) else 0 }

spec fn two_bytes(bytes: [u8], at: Int) -> Int {
  0x100 * one_byte(bytes, at) + one_byte(bytes, at + 1)
}

spec fn four_bytes(bytes: [u8], at: Int) -> Int {
  0x10000 * two_bytes(bytes, at) + two_bytes(bytes, at + 2)
}
