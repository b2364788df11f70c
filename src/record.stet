// Unpacks a room decay record. legacy/FORMAT.md describes the bytes.
part proofs/record

import crc
import cursor
import ./format
import ./levels { Level, Stored, is_rebuilt, rebuild }

const magic = "RDR1"
const marker: u8 = 0xFF
const full_value_size = 15
const step_bias = 64

pub data Band { hz: u16, levels: List<Level?> }

pub data Record {
  interval_us: u32,
  bands: List<Band>,
  skipped_bytes: Size,  // These were damaged, or belonged to no run.
}

pub data BadHeader {}

type Header { interval_us: u32, length: Size, frequencies: List<u16>, size: Size }

// `count` and `checksum` are those of the differences that follow it.
type FullValue { band: Size, index: Size, level: Level, count: Size, checksum: u32 }

pub fn unpack(file: [u8]) -> Record {
  claim succeeds == format.has_header(file)
  claim if succeeds {
    result.interval_us == format.interval_us(file)
      and result.bands.size == format.band_count(file)
      and every at, band in result.bands { band.is_that_of(file, at) }
  }

  header = read_header(file) catch cursor.Error(_) { fail BadHeader {} }
  (stored, skipped_bytes) = read_runs(file[header.size..], header)
  prove every band, entries in stored { are_levels_of(rebuild(entries), file, band) } by {
    prove every index, level in rebuild(entries) {
      is_level(level, format.level_at(file, band, index))
    } by {
      rebuilds_the_level(file[header.size..], header, band, entries, rebuild(entries), index)
    }
  }

  bands = List.filled_by(stored.size, band => Band {
    hz: header.frequencies[band],
    levels: rebuild(stored[band]),
  })

  Record { interval_us: header.interval_us, bands, skipped_bytes }
}

spec fn Band.is_that_of(self, file: [u8], band: Int) -> Bool {
  @hz == format.hz(file, band) and are_levels_of(@levels, file, band)
}

spec fn are_levels_of(levels: [Level?], file: [u8], band: Int) -> Bool {
  levels.size == format.length(file)
    and every index, level in levels { is_level(level, format.level_at(file, band, index)) }
}

spec fn is_level(level: Level?, expected: Int?) -> Bool {
  if level is some(tenths) { expected == Int(tenths) } else { expected is none }
}

// Whatever the damage, no level is moved, made up, or built on a difference with bad parity. This
// doesn't depend on how runs are searched for.
pub proof fn every_level_has_a_source(file: [u8], band: Size, index: Size) {
  claim if unpack(file) returns record
      and record.bands.get(band) is some(found)
      and found.levels.get(index) is some(some(level)) {
    any at in 0..file.size { is_source(file[at..], band, index, level) }
  }

  finds_a_source(file, band, index)
}

// These bytes start with a sound full value of this band, and its differences lead to this level at
// this time.
spec fn is_source(bytes: [u8], band: Int, index: Int, level: Int) -> Bool {
  run = format.first_run(bytes) else return false
  end = 15 + index - run.index
  run.covers(band, index)
    and end <= bytes.size
    and bytes[15..end].all(byte => format.is_difference(byte))
    and level == run.level + bytes[15..end].sum(byte => format.step(byte))
}

pub fn Band.lost_count(self) -> Int { @levels.count(level => level is none) }

// Returns the bytes up to where another record starts. A run doesn't say which record it's from, so
// `unpack`, like the old unpacker, fills in a record that was cut short from any that follows.
pub fn first_record(file: [u8]) -> [u8] {
  claim result.size <= file.size and result == file[..result.size]
  claim every at in 1..result.size { not format.has_header(file[at..]) }
  claim result.size == file.size or (result.size > 0 and format.has_header(file[result.size..]))

  for at in 1..file.size {
    _ = read_header(file[at..]) catch _ { continue }
    return file[..at]
  }

  file
}

// Says whether a file's first bytes hold a sound header, or end before they show that it's bad.
pub fn may_begin_record(beginning: [u8]) -> Bool {
  claim if beginning.size >= format.header_size(beginning) {
    result == format.has_header(beginning)
  }

  claim every file: List<u8> {
    if format.has_header(file) and file.starts_with(beginning) { result }
  }

  if beginning.size < magic.size { return magic.bytes.starts_with(beginning) }
  _ = read_header(beginning) catch e { return e is cursor.Error(_) }
  true
}

fn read_header(file: [u8]) -> Header {
  claim succeeds == format.has_header(file)
  claim if succeeds { result.is_that_of(file) }

  var input = cursor.new(file)
  if input.bytes(magic.size) != magic.bytes { fail BadHeader {} }
  interval_us = input.be32()
  length = input.be16()
  band_count = input.u8()
  if interval_us == 0 or length == 0 or band_count == 0 { fail BadHeader {} }

  var frequencies = List<u16>()
  for _ in 0..band_count { frequencies.push(input.be16()) }
  expected = crc32(file[..input.position()])
  if input.be32() != expected { fail BadHeader {} }
  Header { interval_us, length, frequencies, size: input.position() }
}

spec fn Header.is_that_of(self, file: [u8]) -> Bool {
  @interval_us == format.interval_us(file)
    and @length == format.length(file)
    and @size == format.header_size(file)
    and @frequencies.size == format.band_count(file)
    and every band, hz in @frequencies { hz == format.hz(file, band) }
}

// Returns what each band holds, and how many bytes were skipped. A moment that no sound byte speaks
// for counts as damaged.
fn read_runs(runs: [u8], header: Header) -> (List<List<Stored>>, Size) {
  claim result.0.size == header.frequencies.size
  claim every band, entries in result.0 { is_stored_band(entries, runs, header, band) }

  var stored = List.filled(header.frequencies.size, List.filled(header.length, Stored.damaged))
  var at = 0, skipped_bytes = 0, last_end = (0, 0)
  while at < runs.size {
    invariant 0 <= at <= runs.size and stored.size == header.frequencies.size
    invariant every entries in stored { entries.size == header.length }
    invariant every band, entries in stored {
      every index, entry in entries {
        is_read_so_far(entry, runs, header, at, last_end, band, index)
      }
    }

    if read_full_value(runs[at..]) is some(full) and full.belongs(header, last_end) {
      differences = sound_differences(runs[at + full_value_size..], full)
      spec earlier = stored
      store_run(edit stored[full.band], full, differences)
      prove every band, entries in stored {
        every index, entry in entries {
          if full.run().covers(band, index) {
            is_stored(entry, runs, at, index)
          } else {
            entry == earlier[band][index]
          }
        }
      }

      last_end = (full.band, full.end())
      at += full_value_size + differences.size
    } else {
      skipped_bytes += 1
      at += 1
    }
  }

  (stored, skipped_bytes)
}

fn store_run(edit band: List<Stored>, full: FullValue, differences: [u8]) {
  claim band.size == old band.size
  claim every index, entry in band {
    if index == full.index {
      entry == :full(full.level)
    } else if full.index < index <= full.index + differences.size {
      entry is :difference(size) and size == format.step(differences[index - full.index - 1])
    } else {
      entry == (old band)[index]
    }
  }

  band[full.index] = :full(full.level)
  for offset, byte in differences { band[full.index + 1 + offset] = :difference(step(byte)) }
}

// Each entry comes from the run that covers its own band and time.
spec fn is_stored_band(entries: [Stored], runs: [u8], header: Header, band: Int) -> Bool {
  entries.size == header.length and every index, entry in entries {
    is_stored(entry, runs, format.find_run(runs, header.search(), band, index), index)
  }
}

// The entry is what the run at `found` holds for this time, and is damaged if there's no such run.
spec fn is_stored(entry: Stored, runs: [u8], found: Int?, index: Int) -> Bool {
  at = found else return entry is :damaged
  if not (0 <= at < runs.size) { return false }
  run = format.first_run(runs[at..]) else return false
  steps = index - run.index
  if steps == 0 {
    entry is :full(level) and level == run.level
  } else if 0 < steps <= format.sound_count(runs[at + 15..], run.count, run.checksum) {
    entry is :difference(size) and size == format.step(runs[at + 14 + steps])
  } else {
    entry is :damaged
  }
}

spec fn Header.search(self) -> format.Search { format.search_for(@frequencies.size, @length) }

fn read_full_value(bytes: [u8]) -> FullValue? {
  claim if result is some(full) {
    format.first_run(bytes) == full.run()
  } else {
    format.first_run(bytes) is none
  }

  if bytes.size < full_value_size or bytes[0] != marker { return none }
  if bytes.be32(11) != crc32(bytes[..11]) { return none }
  FullValue {
    band: bytes[1],
    index: try bytes.be16(2),
    level: try Level.of(i16.wrap(try bytes.be16(4))),
    count: bytes[6],
    checksum: try bytes.be32(7),
  }
}

spec fn FullValue.run(self) -> format.Run {
  format.Run { band: @band, index: @index, level: @level, count: @count, checksum: @checksum }
}

fn FullValue.end(self) -> Int { @index + 1 + @count }

// `last_end` is the band and the index at which the last run ended.
fn FullValue.belongs(self, header: Header, last_end: (Int, Int)) -> Bool {
  @band < header.frequencies.size and @end() <= header.length and (@band, @index) >= last_end
}

// Returns a run's differences as far as they're known to be undamaged.
fn sound_differences(rest: [u8], full: FullValue) -> [u8] {
  claim result.size <= rest.size and result == rest[..result.size]
  claim result.size == format.sound_count(rest, full.count, full.checksum)
  claim every byte in result { byte.count_ones() % 2 == 1 }

  differences = rest.slice(0, full.count) else return []
  match differences.find_where(byte => not has_odd_parity(byte)) {
    none if crc32(differences) == full.checksum => differences
    some(suspect) if is_only_damage(differences, suspect, full.checksum) => differences[..suspect]
    else => []
  }
}

// Parity misses half of all garbled bytes, so damage may start before the byte that shows it. The
// CRC vouches for the other bytes if replacing this one alone could satisfy it.
fn is_only_damage(differences: [u8], suspect: Size, checksum: u32) -> Bool {
  require suspect < differences.size
  claim result == format.is_confined(differences, suspect, checksum)

  if not differences[suspect + 1..].all(has_odd_parity) { return false }
  var trial = copy differences
  for byte in u8(0)..=0xFF {
    trial[suspect] = byte
    if has_odd_parity(byte) and crc32(trial) == checksum { return true }
  }

  false
}

fn step(difference: u8) -> i8 {
  claim result == format.step(difference)

  i8(difference & 0x7F) - step_bias
}

fn has_odd_parity(byte: u8) -> Bool { byte.count_ones() % 2 == 1 }
fn crc32(bytes: [u8]) -> u32 { crc.crc32(0, bytes) }
