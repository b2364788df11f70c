// Says what legacy/FORMAT.md says, for the claims in record.stet. It shares no constant or helper
// with that code, so that one slip can't change both.
import crc

// A full value, with what it says of the differences that follow it.
pub spec data Run { band: Int, index: Int, level: Int, count: Int, checksum: Int }

pub spec fn has_header(file: [u8]) -> Bool {
  file.size >= header_size(file)
    and file[..4] == "RDR1".bytes
    and interval_us(file) >= 1
    and length(file) >= 1
    and band_count(file) >= 1
    and is_followed_by_crc(file, header_size(file) - 4)
}

pub spec fn interval_us(file: [u8]) -> Int { four_bytes(file, 4) }
pub spec fn length(file: [u8]) -> Int { two_bytes(file, 8) }
pub spec fn band_count(file: [u8]) -> Int { one_byte(file, 10) }
pub spec fn hz(file: [u8], band: Int) -> Int { two_bytes(file, 11 + 2 * band) }
pub spec fn header_size(file: [u8]) -> Int { 15 + 2 * band_count(file) }

// The run that these bytes start with, if its full value is sound.
pub spec fn first_run(bytes: [u8]) -> Run? {
  if bytes.size < 15 or bytes[0] != 0xFF or not is_followed_by_crc(bytes, 11) { return none }
  level = two_bytes(bytes, 4) - if bytes[4] >= 0x80 { 0x10000 } else { 0 }
  if level.abs() > 2000 { return none }
  Run {
    band: bytes[1],
    index: two_bytes(bytes, 2),
    level,
    count: bytes[6],
    checksum: four_bytes(bytes, 7),
  }
}

// How many of a run's `count` differences are used. `rest` is all that follows its full value.
pub spec fn sound_count(rest: [u8], count: Int, checksum: Int) -> Int {
  opaque

  claim 0 <= result <= min(rest.size, max(count, 0))
  claim every at in 0..result { is_difference(rest[at]) }

  if count < 0 or rest.size < count { return 0 }
  differences = rest[..count]
  fault = differences.find_where(byte => not is_difference(byte))
    else return if crc.crc32_of(0, differences) == checksum { count } else { 0 }
  if is_confined(differences, fault, checksum) { fault } else { 0 }
}

// No later byte has bad parity, and some difference in this one's place would match the CRC.
pub spec fn is_confined(differences: [u8], fault: Int, checksum: Int) -> Bool {
  0 <= fault < differences.size
    and differences[fault + 1..].all(byte => is_difference(byte))
    and any byte: u8 { is_mended_by(differences, fault, byte, checksum) }
}

pub spec fn is_mended_by(differences: [u8], fault: Int, byte: u8, checksum: Int) -> Bool {
  is_difference(byte) and crc.crc32_of(0, differences.with_item_at(fault, byte)) == checksum
}

pub spec fn is_difference(byte: u8) -> Bool { byte.count_ones() % 2 == 1 }
pub spec fn step(difference: u8) -> Int { difference % 128 - 64 }

spec fn is_followed_by_crc(bytes: [u8], size: Int) -> Bool {
  0 <= size <= bytes.size - 4 and four_bytes(bytes, size) == crc.crc32_of(0, bytes[..size])
}

spec fn one_byte(bytes: [u8], at: Int) -> Int { bytes.get(at) else 0 }

spec fn two_bytes(bytes: [u8], at: Int) -> Int {
  0x100 * one_byte(bytes, at) + one_byte(bytes, at + 1)
}

spec fn four_bytes(bytes: [u8], at: Int) -> Int {
  0x10000 * two_bytes(bytes, at) + two_bytes(bytes, at + 2)
}
