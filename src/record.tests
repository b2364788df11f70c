import ./old_packer { OldPacker }

expect crc32("123456789") == 0xCBF43926

// Two bands of 40 levels, so each has a run of 32 and a run of 8. No two levels are alike.
const ramp: List<i16> = List.filled_by(80, at => i16(100 - 3 * at))
const first_run = 19
const first_difference = 34
const second_run = 65

fn ramp_file() -> List<u8> { OldPacker.pack(5000, [500, 1000], ramp) }

// Returns the positions in `ramp` that were lost, and expects every other level to be right.
fn lost_from_ramp(file: [u8]) -> List<Int> {
  var lost = List<Int>()
  for at, level in unpack(file).bands.flat_map(band => band.levels) {
    if level is none { lost.push(at) } else { expect level == ramp[at] }
  }

  lost
}

fn positions(from: Int, to: Int) -> List<Int> { List.filled_by(to - from, at => from + at) }

type Move = step(i8) | jump(Level)

test "what's packed is unpacked" (moves: List<Move>, hz: u16) {
  var levels: List<i16> = [0], level: i16 = 0
  for move in moves {
    level = match move {
      :step(by) => (level + by).clamp(-2000, 2000)
      :jump(to) => to
    }

    levels.push(level)
  }

  band = Band { hz, levels: levels.map(tenths => Level.of(tenths)) }
  expect unpack(OldPacker.pack(70_000, [hz, hz], levels + levels))
    == Record { interval_us: 70_000, bands: [band, band], skipped_bytes: 0 }
}

test "a damaged difference loses the levels from there to the next full value" {
  var file = ramp_file()
  damaged = each(0..31)
  file[first_difference + damaged] ^= each(0x01, 0x80, 0x0E)
  expect lost_from_ramp(file) == positions(damaged + 1, 32)
}

test "damage that parity can't place loses all of the run's differences" {
  var file = ramp_file()
  file[first_difference + 9] ^= 0x03
  if each(false, true) { file[first_difference + 10] ^= 0x01 }
  expect lost_from_ramp(file) == positions(1, 32)
}

// A 16-bit CRC let about one of these in 256 through, as if only the last were damaged.
test "damage that parity misses isn't excused by a later fault that it catches" {
  var file = ramp_file()
  file[first_difference + 20] ^= 0x01
  unseen = positions(1, 256).map(mask => u8(mask)).filter(mask => not has_odd_parity(mask))
  for first in unseen {
    for second in unseen {
      var worn = copy file
      worn[first_difference + 3] ^= first
      worn[first_difference + 9] ^= second
      expect unpack(worn).bands[0].lost_count() == 31
    }
  }
}

test "a damaged full value loses its run" {
  var file = ramp_file()
  file[first_run + each(0..full_value_size)] ^= 0x01
  expect lost_from_ramp(file) == positions(0, 32)
}

test "a dropped or added byte moves no level, and costs at most one run" {
  whole = ramp_file()
  for at in first_run..whole.size {
    expect 1 <= lost_from_ramp(concat([whole[..at], whole[at + 1..]])).size <= 32
    expect lost_from_ramp(concat([whole[..at], [0x40], whole[at..]])).size <= 32
  }
}

test "a file that's cut short keeps its whole runs and full values" {
  expect lost_from_ramp(ramp_file()[..first_run]) == positions(0, 80)
  expect lost_from_ramp(ramp_file()[..second_run + 14]) == positions(32, 80)
  expect lost_from_ramp(ramp_file()[..second_run + 18]) == positions(33, 80)
}

test "a second record in the file is skipped, and doesn't overwrite the first" {
  other = OldPacker.pack(5000, [500, 1000], ramp.reversed())
  file = ramp_file() + other
  expect lost_from_ramp(file).is_empty() and unpack(file).skipped_bytes == other.size
}

test "a header that's damaged or cut short is refused" {
  var file = ramp_file()
  at = each(0..first_run)
  expect unpack(file[..at]) fails BadHeader {}
  file[at] ^= 0x04
  expect unpack(file) fails BadHeader {}
}
