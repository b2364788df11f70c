// Measures a band's background, which is the level of its last tenth.
import ./curve { Point, mean_by_energy }
import ./levels { Level }

// In tenths of a decibel.
const least_drop_into_padding = 100

// Leaves out silence that was added after the recording stopped, which would pass for a very low
// background. That's one unchanging level at the end, which the curve only ever reaches by a sudden
// drop. A drop across a gap may have been sudden, so it counts as one, which errs toward rejection.
pub fn without_padding(levels: [Level?]) -> [Level?] {
  claim result.size <= levels.size and result == levels[..result.size]

  // Nothing that varies is left out, and nor is a whole curve.
  claim if result.size < levels.size {
    result.size > 0
      and every entry in levels[result.size..] { entry is none or entry == levels[result.size] }
  }

  some(some(last)) = levels.last_where(level => level is not none) else return levels
  var end = levels.size, previous = last
  for index, entry in levels {
    invariant previous == last or (index > 0 and levels[index..].has(last))
    invariant end == levels.size or (0 < end < index and levels[end] == last)
    invariant if previous == last {
      every at in end..index { levels[at] is none or levels[at] == last }
    }

    level = entry else continue
    if level == last and previous != last {
      if previous - level < least_drop_into_padding { return levels }
      end = index
    }

    previous = level
  }

  levels[..end]
}

// Returns the mean energy of the last tenth of a band of `length` levels. Earlier levels make up
// for lost ones, as far back as the last third. Returns none if that leaves too few.
//
// If the record ends while the sound is still fading, this is too high, which errs toward
// rejection.
pub fn find_background(points: [Point], length: Size) -> Level? {
  require length >= 10

  tail = points.last_items(length / 10)
  if tail.size < length / 10 or tail[0].index < length - length / 3 { return none }
  mean_by_energy(tail.map(point => point.level))
}
