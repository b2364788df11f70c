// Chooses which of a band's sounds is the source. Levels are in tenths of a decibel.
import ./curve { Point, is_in_order }
import ./cutoff { Cutoff }
import ./sound { Sound, is_last_fall, sound_at }
import ./track { Track, return_margin }

// `start` is the index at which the source came on, or the first of a gap that it comes out of.
pub data Source { start: Size, cutoff: Cutoff }

// Returns none if no sound stands out and then fades. The search works in the track's positions,
// and this turns its answer into the record's indexes.
pub fn find_source(track: Track) -> Source? {
  claim if result is some(found) { may_be_measured(track, found.cutoff) }

  sound = try choose_sound(track)
  Source { start: track.earliest_index(sound.onset), cutoff: sound.cutoff(track) }
}

// Returns the loudest sound that isn't a knock.
fn choose_sound(track: Track) -> Sound? {
  claim if result is some(found) {
    found.is_within(track) and may_be_measured(track, found.cutoff(track))
  }

  peak = try track.peak()
  loudest = try sound_at(track, peak)
  if loudest.is_long() { return loudest }

  halfway = (Int(track.point(peak).smoothed) + track.background).floor_div(2)
  long = loudest_long_sound(track, halfway) else return loudest
  if long.steady_level <= halfway { return loudest }
  without_knock(track, long, loudest) else long
}

// A knock soon after a fade passes for the sound's return. This returns what came before it, if the
// knock is too loud to be the source, and falls too fast for the fall before it to be a dropout.
fn without_knock(track: Track, long: Sound, knock: Sound) -> Sound? {
  claim if result is some(found) and is_in_order(track.points) {
    found.is_within(track) and is_followed_by_louder(track.points, found.cutoff(track))
  }

  if not (knock.onset <= long.corner < knock.faded) { return none }

  earlier = track.before(knock.onset)
  peak = try earlier.peak()
  knock_peak = try track.span(knock.onset, knock.faded - 1).max_by(point => point.smoothed)
  if knock_peak.smoothed - earlier.point(peak).smoothed <= return_margin { return none }

  sound = try sound_at(earlier, peak)
  is_slower = sound.fall_us(track) > knock.fall_us(track)
  if sound.is_long() and is_slower { sound } else { none }
}

// Tries the sounds that peak above `least`, loudest first, until one is long or never fades.
fn loudest_long_sound(track: Track, least: Int) -> Sound? {
  claim if result is some(found) { found.has_ended(track) }

  var is_tried = List.filled(track.points.size, false)
  for peak in track.all_above(least) {
    if is_tried[Int(peak)] { continue }
    sound = try sound_at(track, peak)
    if sound.is_long() { return sound }

    for at in Int(min(sound.onset, peak))..Int(sound.faded) { is_tried[at] = true }
  }

  none
}

// The sound doesn't come back after this cutoff, though a much louder knock may follow it.
spec fn may_be_measured(track: Track, cutoff: Cutoff) -> Bool {
  is_last_fall(track, cutoff) or is_followed_by_louder(track.points, cutoff)
}

// Something after this cutoff is over 5 dB louder than everything up to it.
pub spec fn is_followed_by_louder(points: [Point], cutoff: Cutoff) -> Bool {
  any later in points {
    every point in points {
      if point.index <= cutoff.index { later.smoothed > point.smoothed + 50 }
    }
  }
}
