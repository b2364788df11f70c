// Chooses which of a band's sounds is the source. Levels are in tenths of a decibel.
import ./curve { Point, is_in_order }
import ./cutoff { Cutoff }
import ./fades { Track, return_margin }
import ./sound { Sound, sound_at }

// Returns the loudest sound that isn't a knock, or none if no sound stands out and then fades.
pub fn find_source(track: Track) -> Sound? {
  claim if result is some(found) {
    found.has_ended(track) or is_followed_by_louder(track.points, found.cutoff)
  }

  peak_at = try track.points.find_max_by(point => point.smoothed)
  loudest = try sound_at(track, peak_at)
  if loudest.is_long(track.interval_us) { return loudest }

  halfway = (Int(track.points[peak_at].smoothed) + track.background).floor_div(2)
  long = loudest_long_sound(track, halfway) else return loudest
  if long.cutoff.steady_level <= halfway { return loudest }
  without_knock(track, long, loudest) else long
}

// A knock soon after a fade passes for the sound's return. This returns what came before it, if the
// knock is too loud to be the source, and falls too fast for the fall before it to be a dropout.
fn without_knock(track: Track, long: Sound, knock: Sound) -> Sound? {
  claim if result is some(found) and is_in_order(track.points) {
    is_followed_by_louder(track.points, found.cutoff)
  }

  onset = knock.onset(track)
  if not (onset <= long.corner < knock.faded) { return none }

  earlier = Track { ..track, points: track.points[..onset] }
  peak_at = try earlier.points.find_max_by(point => point.smoothed)
  knock_peak = try track.points[onset..knock.faded].max_by(point => point.smoothed)
  if knock_peak.smoothed - earlier.points[peak_at].smoothed <= return_margin { return none }

  sound = try sound_at(earlier, peak_at)
  is_slower = sound.fall_us(track) > knock.fall_us(track)
  if sound.is_long(track.interval_us) and is_slower { sound } else { none }
}

// Tries the sounds that peak above `least`, loudest first, until one is long or never fades.
fn loudest_long_sound(track: Track, least: Int) -> Sound? {
  claim if result is some(found) { found.has_ended(track) }

  points = track.points
  peaks = List.filled_by(points.size, at => at).filter(at => points[at].smoothed > least)
  var is_tried = List.filled(points.size, false)
  for peak_at in peaks.sorted_by(at => -points[at].smoothed) {
    if is_tried[peak_at] { continue }
    sound = try sound_at(track, peak_at)
    if sound.is_long(track.interval_us) { return sound }

    for at in min(sound.onset(track), peak_at)..sound.faded { is_tried[at] = true }
  }

  none
}

// Something after this cutoff is over 5 dB louder than everything up to it.
pub spec fn is_followed_by_louder(points: [Point], cutoff: Cutoff) -> Bool {
  any later in points {
    every point in points {
      if point.index <= cutoff.index { later.smoothed > point.smoothed + 50 }
    }
  }
}
