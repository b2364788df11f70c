// The moment when the source was switched off, and the pace of the decay from there. Levels are in
// tenths of a decibel.
import ./curve { Point }
import ./levels { Level }

// `steady_level` is the level while the source was on.
pub data Cutoff { index: Size, steady_level: Level }

// Returns how many intervals a fall of this size takes, at the pace of the decay's first 20 dB, or
// none if it never gets that far. Near the source a decay starts with a sudden drop, so if the last
// 10 dB of those were slower, this goes by them.
pub fn Cutoff.time_to_fall(self, decay: [Point], fall: Int) -> Int? {
  at_10_db = try @first_down_by(decay, 100)
  at_20_db = try @first_down_by(decay, 200)
  max((at_20_db - @index) * fall / 200, (at_20_db - at_10_db) * fall / 100)
}

// Returns the first index at which the decay has fallen this far. Across a gap it's taken to fall
// evenly, since the gap's end would make it seem slower than it is.
fn Cutoff.first_down_by(self, decay: [Point], fall: Int) -> Int? {
  target = @steady_level - fall
  at = try decay.find_where(point => point.smoothed <= target)
  if at == 0 { return decay[0].index }

  (above, below) = (decay[at - 1], decay[at])
  intervals = below.index - above.index
  above.index + (intervals * (above.smoothed - target)).ceil_div(above.smoothed - below.smoothed)
}
