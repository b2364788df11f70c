// Chooses the usable stretch of a band's curve, and estimates from it the time to fade by 60 dB.
// Levels are in tenths of a decibel.
//
// A band's background is the level of its last tenth, and its floor is the level at which its decay
// stops. Its noise, which is reported and limits its range, is the higher of the two.
import ./background { find_background, without_padding }
import ./curve { Line, Point, crossing, falls_faster, fit_line, surviving_count, surviving_points }
import ./cutoff { Cutoff }
import ./floor { find_floor }
import ./levels { Level }
import ./sound { stays_away }
import ./source { find_source, is_followed_by_louder }
import ./track { Track }

// As in ISO 3382, a stretch starts 5 dB below the steady level, and ends 10 dB or more above the
// noise.
const skipped_fall = 50
const headroom = 100

const least_band_levels = 30
const least_stretch_levels = 5
const least_r_squared = 0.9

// A decay is curved if its T30 is longer than its T20 by more than this.
const curved_percent = 10

// A corner that's found within this many levels of a gap may really be inside it.
const cutoff_clearance = 5

// If less than this of a sound survives a gap, it may be just a waver in the source's decay.
const least_surviving_us = 500_000

// A curve has passed a level for good once it has stayed below it for as long as this fall takes,
// and for longer than a dropout.
const settling_fall = 50
const least_settling_levels = 3

pub table Method | label: Str | fall: Int {
  t30            | "T30"      | 300
  t20            | "T20"      | 200
}

pub table Rejection | message: Str {
  too_short         | "the record is too short"
  noise_damaged     | "damage hides the noise"
  no_decay          | "no decay stands out from the noise"
  cutoff_damaged    | "damage may hide the cutoff"
  too_little_range  | "less than 35 dB above the noise"
  stretch_damaged   | "damage hides the decay"
  too_fast          | "too few levels in the decay"
  not_straight      | "the decay isn't straight"
}

// `first` and `last` are the indexes of the levels at the ends of the stretch.
pub data Estimate { seconds: F64, method: Method, first: Size, last: Size, r_squared: F64 }

pub type Verdict = estimated(Estimate) | rejected(Rejection)

pub type Analysis {
  pub readonly noise: Level? = none,
  pub readonly cutoff: Cutoff? = none,
  pub readonly verdict: Verdict,
  pub readonly curved_t20: F64? = none,  // In seconds, if it shows that a T30's decay is curved.
}
  // A band without enough range above the noise gets no estimate.
  claim if @verdict is :estimated(estimate) {
    @noise is some(noise)
      and @cutoff is some(cutoff)
      and cutoff.steady_level - noise >= if estimate.method == :t30 { 450 } else { 350 }
  }
  // Nor does one whose line fits badly.
  claim if @verdict is :estimated(estimate) { estimate.r_squared >= 0.9 }
  // A decay's shape is only judged if it has enough range.
  claim if @verdict is :rejected(:not_straight | :too_fast) {
    @noise is some(noise) and @cutoff is some(cutoff) and cutoff.steady_level - noise >= 350
  }
  // Only a T30 is marked as curved.
  claim if @curved_t20 is not none { @verdict is :estimated(estimate) and estimate.method == :t30 }

pub fn analyze(recorded: [Level?], interval_us: u32) -> Analysis {
  // A band with enough range is never told that it has too little.
  claim (result.verdict is :rejected(:too_little_range))
    == (result.noise is some(low) and result.cutoff is some(high) and high.steady_level - low < 350)

  // Nor is one whose last level before any padding is lost.
  claim if result.verdict is :rejected(:too_little_range) {
    without_padding(recorded).last() is some(some(_))
  }

  // A band's noise is never below its background.
  claim if result.noise is some(level) {
    background_of(without_padding(recorded)) is some(least) and level >= least
  }

  // A band that lost no level is never rejected for damage.
  claim if result.verdict is :rejected(:noise_damaged | :cutoff_damaged | :stretch_damaged) {
    recorded.has(none)
  }

  // A line is fitted only to levels that survived, each at its own time.
  claim before fit_line(fitted) {
    every point in fitted {
      point.index < recorded.size and recorded[point.index] == point.level
    }
  }

  // An estimate's stretch lies after a cutoff that's clear of damage, and enough of it survived.
  claim if result.verdict is :estimated(estimate) {
    result.cutoff is some(cutoff) and is_supported(without_padding(recorded), cutoff, estimate)
  }

  // No time comes from a fall that the source comes back from within half a second. What comes
  // back may be a knock if it's much louder.
  claim if result.verdict is :estimated(_) {
    survivors = surviving_points(without_padding(recorded))
    result.cutoff is some(cutoff)
      and background_of(without_padding(recorded)) is some(background)
      and (stays_away(survivors, cutoff, background, interval_us)
        or is_followed_by_louder(survivors, cutoff))
  }

  levels = without_padding(recorded)
  if levels.size < least_band_levels { return Analysis { verdict: :rejected(:too_short) } }
  points = surviving_points(levels)
  background = find_background(points, levels.size)
    else return Analysis { verdict: :rejected(:noise_damaged) }
  source = find_source(Track { points, background, interval_us }) else {
    reason: Rejection = if levels.has(none) { :cutoff_damaged } else { :no_decay }
    return Analysis { noise: background, verdict: :rejected(reason) }
  }

  cutoff = source.cutoff
  before_cutoff = levels[source.start..cutoff.index]
  if is_near_gap(levels, cutoff.index) or is_source_lost(before_cutoff, interval_us) {
    return Analysis { noise: background, verdict: :rejected(:cutoff_damaged) }
  }

  later = points[points.partition_point(point => point.index <= cutoff.index)..]
  floor = find_floor(later, cutoff, background)
  noise = max(background, floor else background)
  range = Int(cutoff.steady_level) - noise
  if not Method.t20.has_room_in(range) {
    // If the ending is lost, what stood in for the noise may be part of the decay.
    if levels.last() is some(none) { return Analysis { verdict: :rejected(:noise_damaged) } }
    return Analysis { noise, cutoff, verdict: :rejected(:too_little_range) }
  }

  decay = decay_of(later, noise)
  for method in Method.all {
    if method.has_room_in(range) and find_stretch(decay, cutoff, method) is some(stretch) {
      proof counts_its_survivors(levels, stretch)
      verdict = judge(stretch, method, interval_us)
      has_t30 = method is :t30 and verdict is :estimated(_)
      curved_t20 = if has_t30 { t20_if_curved(decay, cutoff, stretch, interval_us) } else { none }
      return Analysis { noise, cutoff, verdict, curved_t20 }
    }
  }

  // With nothing lost, a curve that has no stretch isn't falling steadily into the noise.
  reason: Rejection = if levels.has(none) { :stretch_damaged } else { :not_straight }
  Analysis { noise, cutoff, verdict: :rejected(reason) }
}

spec fn background_of(levels: [Level?]) -> Level? {
  if levels.size < 10 { none } else { find_background(surviving_points(levels), levels.size) }
}

// What a band's levels have to hold for it to get this estimate.
spec fn is_supported(levels: [Level?], cutoff: Cutoff, estimate: Estimate) -> Bool {
  levels.size >= 30
    and cutoff.index < estimate.first < estimate.last < levels.size
    and has_enough_survivors(levels[estimate.first..=estimate.last])
    and is_clear_of_gaps(levels, cutoff.index)
}

spec fn is_clear_of_gaps(levels: [Level?], cutoff_index: Size) -> Bool {
  every index, level in levels {
    if level is none { (index - cutoff_index).abs() > 5 }
  }
}

spec fn has_enough_survivors(stretch: [Level?]) -> Bool {
  surviving_count(stretch) >= 5 and 3 * surviving_count(stretch) >= 2 * stretch.size
}

pub fn Verdict.seconds(self) -> F64? {
  if self is :estimated(estimate) { estimate.seconds } else { none }
}

// How far the steady level is above the noise.
pub fn Analysis.range(self) -> Int? { Int(try @cutoff?.steady_level) - try @noise }

fn Method.has_room_in(self, range: Int) -> Bool { skipped_fall + @fall + headroom <= range }

fn is_near_gap(levels: [Level?], index: Size) -> Bool {
  claim result or is_clear_of_gaps(levels, index)

  levels[max(index - cutoff_clearance, 0)..min(index + cutoff_clearance + 1, levels.size)].has(none)
}

fn is_source_lost(sound: [Level?], interval_us: u32) -> Bool {
  sound.has(none) and sound.count(level => level is not none) * interval_us < least_surviving_us
}

// Returns the points after the cutoff, up to the first that's down in the noise.
fn decay_of(later: [Point], noise: Level) -> [Point] {
  last = later.find_where(point => point.smoothed <= noise) else return later
  later[..=last]
}

// Returns the points in the method's part of the decay, or none if over a third of it was lost.
fn find_stretch(decay: [Point], cutoff: Cutoff, method: Method) -> [Point]? {
  top = Int(cutoff.steady_level) - skipped_fall
  settling = max(try cutoff.time_to_fall(decay, settling_fall), least_settling_levels)
  start = crossing(decay, top, settling)
  end = start + crossing(decay[start..], top - method.fall, settling)

  // A gap at either end may hide part of the stretch, so all of that gap counts.
  before = if start > 0 { decay[start - 1].index } else { cutoff.index }
  after = (try decay.get(end)).index
  length = after - before - 1
  lost = length - (end - start)
  if 3 * lost > length { none } else { decay[start..end] }
}

fn judge(stretch: [Point], method: Method, interval_us: u32) -> Verdict {
  if stretch.size < least_stretch_levels { return :rejected(:too_fast) }
  line = fit_line(stretch) else return :rejected(:not_straight)
  is_straight_fall = line.slope < 0.0 and line.r_squared >= least_r_squared
  if not is_straight_fall { return :rejected(:not_straight) }

  :estimated(Estimate {
    seconds: seconds_to_fade(line, interval_us),
    method,
    first: stretch[0].index,
    last: stretch[stretch.size - 1].index,
    r_squared: line.r_squared,
  })
}

// Returns the T20, if there is one and T30 is too much longer. Its r² doesn't matter.
fn t20_if_curved(decay: [Point], cutoff: Cutoff, t30_stretch: [Point], interval_us: u32) -> F64? {
  stretch = try find_stretch(decay, cutoff, :t20)
  if stretch.size < least_stretch_levels { return none }
  if not falls_faster(stretch, t30_stretch, curved_percent) { return none }
  seconds_to_fade(try fit_line(stretch), interval_us)
}

fn seconds_to_fade(line: Line, interval_us: u32) -> F64 {
  intervals_to_fall_60_db = -600.0 / line.slope
  intervals_to_fall_60_db * F64(interval_us) / 1e6
}

spec fn skips_no_survivor(levels: [Level?], points: [Point]) -> Bool {
  every at, point in points {
    points[0].index <= point.index < levels.size
      and levels[point.index] is not none
      and surviving_count(levels[..point.index]) == surviving_count(levels[..points[0].index]) + at
  }
}

proof fn counts_its_survivors(levels: [Level?], stretch: [Point]) {
  require skips_no_survivor(levels, stretch)
  claim if stretch.last() is some(last) {
    surviving_count(levels[stretch[0].index..=last.index]) == stretch.size
  }
}
