import crc
import ./old_packer { OldPacker }

fn small_file() -> List<u8> { OldPacker.pack(5000, [500], [30, 20, 10]) }

fn answer_next(interval_us: u32, hz: u16, levels: List<i16>) {
  OldUnpacker.unpack.answer_next(OldRecord { interval_us, bands: [OldBand { hz, levels }] })
}

test "one level that differs refuses the file" {
  theirs = each(i16(9), 11, old_unpacker.lost)
  answer_next(5000, 500, [30, 20, theirs])
  expect read_record(small_file()) fails Disagreement.level(LevelMismatch {
    hz: 500,
    index: 2,
    ours: some(10),
    ..,
  })
}

test "a header that differs refuses the file" {
  match each(0..5) {
    0 => answer_next(5001, 500, [30, 20, 10])
    1 => answer_next(5000, 501, [30, 20, 10])
    2 => answer_next(5000, 500, [30, 20, 10, 0])
    3 => OldUnpacker.unpack.answer_next(OldRecord { interval_us: 5000, bands: [] })
    else => OldUnpacker.unpack.answer_next(none)
  }

  expect read_record(small_file()) fails Disagreement.header
}

test "a header that only the old unpacker accepts is a disagreement" {
  expect read_record("RDR0") fails BadHeader {}
  answer_next(5000, 500, [30])
  expect read_record("RDR0") fails Disagreement.header
}

test "both unpackers refuse a header that's wrong, even with a good CRC" {
  expect read_record(forged_header("RDR1", 1, 1, 1)).bands == [Band { hz: 500, levels: [none] }]
  expect read_record(forged_header("RDR2", 1, 1, 1)) fails BadHeader {}
  expect read_record(forged_header("RDR1", 0, 1, 1)) fails BadHeader {}
  expect read_record(forged_header("RDR1", 1, 0, 1)) fails BadHeader {}
  expect read_record(forged_header("RDR1", 1, 1, 0)) fails BadHeader {}
}

fn forged_header(magic: Str, interval_us: u32, length: u16, band_count: u8) -> List<u8> {
  var header = copy magic.bytes
  header.put_be32(interval_us)
  header.put_be16(length)
  header.push(band_count)
  for _ in 0..band_count { header.put_be16(500) }
  header.put_be32(crc.crc32(0, header))
  header
}

type Damage = overwrite(u8) | insert(u8) | drop | truncate

test "the two unpackers agree on damaged files" (damages: List<(u8, Damage)>) {
  var file = OldPacker.pack(5000, [500, 1000], List.filled_by(180, at => i16(at * at % 97)))
  header_size = 19
  for (offset, damage) in damages {
    if file.size == header_size { break }
    at = header_size + offset % (file.size - header_size)
    match damage {
      :overwrite(byte) => file[at] = byte
      :insert(byte) => file.insert(at, byte)
      :drop => _ = file.remove(at)
      :truncate => file.truncate(at)
    }

    expect read_record(file).bands.size == 2
  }
}

// A run with good CRCs that the packer might never write, as it can overlap another, overrun its
// band or leave the range of levels.
type Few = u8 where it <= 7
type Near = i16 where -2002 <= it <= 2002
type Forged { band: Few, index: Few, level: Near, differences: List<u8> }

fn Forged.bytes(self) -> List<u8> {
  differences = @differences.first_items(255)
  var run: List<u8> = [0xFF, @band, 0, @index]
  run.put_be16(u16.wrap(@level))
  run.push(u8(differences.size))
  run.put_be32(crc.crc32(0, differences))
  run.put_be32(crc.crc32(0, run))
  run + differences
}

test "the two unpackers agree on forged runs" (runs: List<Forged>) {
  header = copy OldPacker.pack(1, [1, 2, 3], List.filled(21, i16(0)))[..21]
  expect read_record(header + runs.flat_map(run => run.bytes())).bands.size == 3
}

test "both unpackers lose a run's levels once they leave the range" {
  header = copy OldPacker.pack(1, [500], [0, 0, 0, 0])[..17]
  run = Forged { band: 0, index: 0, level: 1999, differences: [0xC1, 0xC1, 0xBF] }  // +1, +1, -1
  expect read_record(header + run.bytes()).bands[0].levels == [1999, 2000, none, none]
}

test "both unpackers skip a full value that's out of range" {
  (level, expected) =
    each((2000, Level.of(2000)), (2001, none), (-2000, Level.of(-2000)), (-2001, none))
  run = Forged { band: 0, index: 0, level: Near(level), differences: [] }
  expect read_record(forged_header("RDR1", 1, 1, 1) + run.bytes()).bands[0].levels == [expected]
}
