// Reads a file with both unpackers, and gives out its record only if they agree.
import ./levels { Level }
import ./old_unpacker { OldBand, OldRecord, OldUnpacker }
import ./record { BadHeader, Band, Record, unpack }

pub type Disagreement = header | level(LevelMismatch)
pub data LevelMismatch { hz: u16, index: Size, ours: Level?, theirs: i16 }

pub fn read_record(file: [u8]) -> Record {
  claim if succeeds {
    any OldUnpacker.unpack(given) returned answer {
      given == file and answer is some(theirs) and is_same_record(result, theirs)
    }
  }

  answer = OldUnpacker.unpack(file)
  ours = unpack(file) catch BadHeader(refusal) {
    if answer is none { fail refusal }
    fail Disagreement.header
  }

  theirs = answer else fail Disagreement.header
  compare(ours, theirs)
  ours
}

fn compare(ours: Record, theirs: OldRecord) {
  claim succeeds == is_same_record(ours, theirs)

  if ours.interval_us != theirs.interval_us or ours.bands.size != theirs.bands.size {
    fail Disagreement.header
  }

  for at, band in ours.bands { compare_band(band, theirs.bands[at]) }
}

fn compare_band(ours: Band, theirs: OldBand) {
  claim succeeds == is_same_band(ours, theirs)

  if ours.hz != theirs.hz or ours.levels.size != theirs.levels.size { fail Disagreement.header }
  for index, level in ours.levels {
    if (level else old_unpacker.lost) != theirs.levels[index] {
      mismatch = LevelMismatch { hz: ours.hz, index, ours: level, theirs: theirs.levels[index] }
      fail Disagreement.level(mismatch)
    }
  }
}

spec fn is_same_record(ours: Record, theirs: OldRecord) -> Bool {
  ours.interval_us == theirs.interval_us
    and ours.bands.size == theirs.bands.size
    and every at in 0..ours.bands.size { is_same_band(ours.bands[at], theirs.bands[at]) }
}

spec fn is_same_band(ours: Band, theirs: OldBand) -> Bool {
  ours.hz == theirs.hz
    and ours.levels.size == theirs.levels.size
    and every at in 0..ours.levels.size { is_same_level(ours.levels[at], theirs.levels[at]) }
}

spec fn is_same_level(ours: Level?, theirs: i16) -> Bool {
  if ours is some(level) { theirs == level } else { theirs == -32768 }
}
