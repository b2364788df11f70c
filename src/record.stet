// Unpacks a room decay record. legacy/FORMAT.md describes the bytes.
import crc
import cursor
import ./format
import ./levels { Level, Stored, rebuild }

const magic = "RDR1"
const marker: u8 = 0xFF
const full_value_size = 15
const step_bias = 64

pub data Band { hz: u16, levels: List<Level?> }

pub data Record {
  interval_us: u32,
  bands: List<Band>,
  skipped_bytes: Size,  // These were damaged, or belonged to no run.
}

pub data BadHeader {}

type Header { interval_us: u32, length: Size, frequencies: List<u16>, size: Size }

// `count` and `checksum` are those of the differences that follow it.
type FullValue { band: Size, index: Size, level: Level, count: Size, checksum: u32 }

pub fn unpack(file: [u8]) -> Record {
  header = read_header(file) catch cursor.Error(_) { fail BadHeader {} }
  (stored, skipped_bytes) = read_runs(file[header.size..], header)
  bands = List.filled_by(stored.size, band => Band {
    hz: header.frequencies[band],
    levels: rebuild(stored[band]),
  })

  Record { interval_us: header.interval_us, bands, skipped_bytes }
}

pub fn Band.lost_count(self) -> Int { @levels.count(level => level is none) }

fn read_header(file: [u8]) -> Header {
  claim succeeds == format.has_header(file)
  claim if succeeds { result.is_that_of(file) }

  var input = cursor.new(file)
  if input.bytes(magic.size) != magic.bytes { fail BadHeader {} }
  interval_us = input.be32()
  length = input.be16()
  band_count = input.u8()
  if interval_us == 0 or length == 0 or band_count == 0 { fail BadHeader {} }

  var frequencies = List<u16>()
  for _ in 0..band_count { frequencies.push(input.be16()) }
  expected = crc32(file[..input.position()])
  if input.be32() != expected { fail BadHeader {} }
  Header { interval_us, length, frequencies, size: input.position() }
}

spec fn Header.is_that_of(self, file: [u8]) -> Bool {
  @interval_us == format.interval_us(file)
    and @length == format.length(file)
    and @size == format.header_size(file)
    and @frequencies.size == format.band_count(file)
    and every band, hz in @frequencies { hz == format.hz(file, band) }
}

// Returns what each band holds, and how many bytes were skipped. A moment that no sound byte speaks
// for counts as damaged.
fn read_runs(runs: [u8], header: Header) -> (List<List<Stored>>, Size) {
  var stored = List.filled(header.frequencies.size, List.filled(header.length, Stored.damaged))
  var at = 0, skipped_bytes = 0, last_end = (0, 0)
  while at < runs.size {
    if read_full_value(runs[at..]) is some(full) and full.belongs(header, last_end) {
      differences = sound_differences(runs[at + full_value_size..], full)
      edit band = stored[full.band]
      band[full.index] = :full(full.level)
      for offset, byte in differences { band[full.index + 1 + offset] = :difference(step(byte)) }
      last_end = (full.band, full.end())
      at += full_value_size + differences.size
    } else {
      skipped_bytes += 1
      at += 1
    }
  }

  (stored, skipped_bytes)
}

fn read_full_value(bytes: [u8]) -> FullValue? {
  claim if result is some(full) {
    format.first_run(bytes) == full.run()
  } else {
    format.first_run(bytes) is none
  }

  if bytes.size < full_value_size or bytes[0] != marker { return none }
  if bytes.be32(11) != crc32(bytes[..11]) { return none }
  FullValue {
    band: bytes[1],
    index: try bytes.be16(2),
    level: try Level.of(i16.wrap(try bytes.be16(4))),
    count: bytes[6],
    checksum: try bytes.be32(7),
  }
}

spec fn FullValue.run(self) -> format.Run {
  format.Run { band: @band, index: @index, level: @level, count: @count, checksum: @checksum }
}

fn FullValue.end(self) -> Int { @index + 1 + @count }

// `last_end` is the band and the index at which the last run ended.
fn FullValue.belongs(self, header: Header, last_end: (Int, Int)) -> Bool {
  @band < header.frequencies.size and @end() <= header.length and (@band, @index) >= last_end
}

// Returns a run's differences as far as they're known to be undamaged.
fn sound_differences(rest: [u8], full: FullValue) -> [u8] {
  claim result.size <= rest.size and result == rest[..result.size]
  claim result.size == format.sound_count(rest, full.count, full.checksum)
  claim every byte in result { byte.count_ones() % 2 == 1 }

  differences = rest.slice(0, full.count) else return []
  match differences.find_where(byte => not has_odd_parity(byte)) {
    none if crc32(differences) == full.checksum => differences
    some(suspect) if is_only_damage(differences, suspect, full.checksum) => differences[..suspect]
    else => []
  }
}

// Parity misses half of all garbled bytes, so damage may start before the byte that shows it. The
// CRC vouches for the other bytes if replacing this one alone could satisfy it.
fn is_only_damage(differences: [u8], suspect: Size, checksum: u32) -> Bool {
  require suspect < differences.size
  claim result == format.is_confined(differences, suspect, checksum)

  if not differences[suspect + 1..].all(has_odd_parity) { return false }
  var trial = copy differences
  for byte in u8(0)..=0xFF {
    trial[suspect] = byte
    if has_odd_parity(byte) and crc32(trial) == checksum { return true }
  }

  false
}

fn step(difference: u8) -> i8 {
  claim result == format.step(difference)

  i8(difference & 0x7F) - step_bias
}

fn has_odd_parity(byte: u8) -> Bool { byte.count_ones() % 2 == 1 }
fn crc32(bytes: [u8]) -> u32 { crc.crc32(0, bytes) }
