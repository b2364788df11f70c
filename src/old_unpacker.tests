import ./old_packer { OldPacker }

test "the old unpacker reads what the old packer wrote" {
  file = OldPacker.pack(5000, [500, 1000], [2000, 1990, -2000, 3, 2, 1])
  expect OldUnpacker.unpack(file) == OldRecord {
    interval_us: 5000,
    bands: [
      OldBand { hz: 500, levels: [2000, 1990, -2000] },
      OldBand { hz: 1000, levels: [3, 2, 1] },
    ],
  }
}

test "the old unpacker marks lost levels, and refuses a bad header" {
  file = OldPacker.pack(1, [500], [3, 2, 1])
  expect OldUnpacker.unpack(file[..file.size - 1])
    == OldRecord { interval_us: 1, bands: [OldBand { hz: 500, levels: [3, lost, lost] }] }
  expect OldUnpacker.unpack(file[..each(0..17)]) is none
}

test "the old packer refuses what the format can't hold" {
  expect OldPacker.pack(0, [500], [0]) fails glue.LibraryError { .. }
  expect OldPacker.pack(1, [], []) fails glue.LibraryError { .. }
  expect OldPacker.pack(1, [500], []) fails glue.LibraryError { .. }
  expect OldPacker.pack(1, [500], [2001]) fails glue.LibraryError { .. }
  expect OldPacker.pack(1, [500, 1000], [1, 2, 3]) fails glue.LibraryError { .. }
  expect OldPacker.pack(1, [500], List.filled(65_536, i16(0))) fails glue.LibraryError { .. }
}
