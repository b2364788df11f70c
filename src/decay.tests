import random
import ./rooms { Room, with_gap }

// Anywhere in a room's curve, or at its end.
type Index = Int where 0 <= it <= 1000

fn verdict_on(levels: [Level?]) -> Verdict { analyze(levels, rooms.interval_us).verdict }

fn estimate_of(levels: [Level?]) -> Estimate {
  match verdict_on(levels) {
    :estimated(estimate) => estimate
    :rejected(reason) => fail reason
  }
}

fn Estimate.percent_off(self, room: Room) -> F64 { 100.0 * (@seconds / room.seconds - 1.0).abs() }

test "a clean decay is measured to within 1%" {
  room = Room { seconds: each(0.1, 0.5, 1.5, 3.0), source_off: each(0, 100) }
  expect estimate_of(room.levels()).percent_off(room) < 1.0
}

// With this ripple, a line through the ideal stretch has a standard error of 1.6%.
test "ragged decays are measured without bias, and as well as the ripple allows" {
  errors = List.filled_by(500, seed => {
    room = Room { ripple_db: 3.0, seed: u64(seed) }
    100.0 * (estimate_of(room.levels()).seconds / room.seconds - 1.0)
  })

  expect (errors.sum() / 500.0).abs() < 0.3
  expect (errors.sum(error => error * error) / 500.0).sqrt() < 1.7
}

// The room fades by 0.2 dB at each index after 100, so it's 5 dB down at 125 and 35 dB down at 275.
test "the stretch runs from 5 to 35 dB below the steady level" {
  expect estimate_of(Room {}.levels()) is Estimate { method: :t30, first: 125, last: 274, .. }
}

test "the range decides the method, to the tenth of a decibel" {
  (noise_db, method) = each((45.0, Method.t30), (45.1, Method.t20), (55.0, Method.t20))
  room = Room { noise_db }
  estimate = estimate_of(room.levels())
  expect estimate.method == method and estimate.percent_off(room) < 2.0
  expect verdict_on(Room { noise_db: 55.1 }.levels()) is :rejected(:too_little_range)
}

test "a click doesn't lend range to a weak band" {
  at = each(50, 99, 700)
  expect verdict_on(Room { noise_db: 60.0 }.levels_with(at, at + 2, 1200))
    is :rejected(:too_little_range)
}

test "wherever a click falls, and however short the sound, a weak band gets no estimate" {
  source_on = each(0, 20)
  room = Room { noise_db: 60.0, source_on, source_off: source_on + each(0, 6, 10), length: 400 }
  for at in 0..room.length - 1 {
    expect verdict_on(room.levels_with(at, at + 2, 1100)) is :rejected(_)
  }
}

test "a record that ends in mid-decay has only the range that it shows" {
  expect verdict_on(Room { length: 250 }.levels()) is :rejected(:too_little_range)
}

test "silence after the recording doesn't lend range to a weak band" {
  padded = Room { noise_db: 60.0 }.levels_with(each(220, 310, 800), 1000, 0)
  expect verdict_on(padded) is :rejected(:too_little_range)
  expect analyze(Room {}.levels_with(800, 1000, 0), rooms.interval_us).noise == 300
}

test "damage next to the padding doesn't lend range to a weak band" {
  levels =
    with_gap(Room { noise_db: 60.0 }.levels_with(310, 1000, 0), each(289, 309, 310), each(310, 342))
  reason: Rejection = if levels.has(none) { :noise_damaged } else { :too_little_range }
  expect verdict_on(levels) == :rejected(reason)
}

test "damage hides a weak band's noise only if its very last level is lost" {
  weak = Room { noise_db: 55.1 }
  expect analyze(weak.levels_with(999, 1000, none), rooms.interval_us)
    == Analysis { verdict: :rejected(:noise_damaged) }
  expect verdict_on(weak.levels_with(900, 999, none)) is :rejected(:too_little_range)
  expect verdict_on(Room { noise_db: 55.0 }.levels_with(999, 1000, none)) is :estimated(_)
}

test "a gap from mid-decay to the padding hides the noise" {
  levels = with_gap(Room {}.levels_with(260, 1000, 0), 220, 260)
  expect verdict_on(levels) is :rejected(:noise_damaged)
}

test "earlier silence doesn't let the padding lend range to a weak band" {
  var levels = Room { noise_db: 60.0 }.levels_with(310, 1000, 0)
  levels[each(0, 50)] = 0
  expect verdict_on(levels) is :rejected(:too_little_range)
}

// The room's levels until `from`, and then those of a noise alone.
fn with_ending(room: Room, from: Int, noise_db: F64, ripple_db: F64) -> List<Level?> {
  ending = Room { source_on: room.length, noise_db, ripple_db, length: room.length }
  room.levels()[..from] + ending.levels()[from..]
}

test "padding that varies doesn't lend range to a weak band" {
  padded = with_ending(Room { noise_db: 60.0 }, each(310, 220), noise_db: 0.0, ripple_db: 0.2)
  expect verdict_on(padded) is :rejected(:too_little_range)
}

test "nor does an ending that's less than 10 dB quieter" {
  levels = with_ending(Room { noise_db: 60.0 }, each(800, 400), 51.0, ripple_db: each(0.0, 1.0))
  expect analyze(levels, rooms.interval_us)
    is Analysis { noise: some(600), verdict: :rejected(:too_little_range), .. }
}

test "nor does one after noise that's loud enough to slow the decay" {
  expect verdict_on(with_ending(Room { noise_db: each(58.4, 62.5) }, 400, 55.0, ripple_db: 0.0))
    is :rejected(:too_little_range)
}

test "a decay that's cut off by a long dropout isn't passed off as a T30" {
  expect verdict_on(Room {}.levels_with(220, 230, 300)) is :rejected(:too_little_range)
}

type LoudNoise = Int where 551 <= it <= 800
type Drop = Int where 10 <= it <= 1000

// README.md's limits give the endings that can't be told from the noise, or from more of the decay.
test "no quieter ending gives a weak band an estimate" (noise: LoudNoise, from: Index, drop: Drop) {
  room = Room { seconds: each(1.5, 0.3), noise_db: F64(noise) / 10.0 }
  start = if drop < 200 { max(from, 400) } else { from }
  levels = with_ending(room, start, F64(noise - drop) / 10.0, ripple_db: each(0.0, 0.5))
  expect verdict_on(levels) is :rejected(_)
}

// Adds a wave of 4 dB each way, as two of a room's modes do when they beat.
fn with_beats(levels: [Level?], period: Int) -> List<Level?> {
  List.filled_by(levels.size, index => {
    wave = 40.0 * (360.0 * F64(index) / F64(period)).to_radians().sin()
    Level.of(try levels[index] + (wave.round().to_int() else panic("a sine is finite")))
  })
}

test "no ripple or beat is taken for a decay's noise" {
  (ripple_db, period) = (each(0.5, 4.0, 8.0, 12.0), each(7, 20, 45))
  for seed in 0..20 {
    levels = with_beats(Room { ripple_db, seed: u64(seed) }.levels(), period)
    last_tenth = curve.mean_by_energy(levels[900..].filter_map(level => level))
    expect analyze(levels, rooms.interval_us).noise == last_tenth
  }
}

test "no ripple or beat lets a quieter ending lend range to a weak band" {
  (ripple_db, period, ending_db) = (each(0.5, 4.0, 8.0), each(7, 20, 45), each(30.0, 50.0))
  for seed in 0..20 {
    room = Room { noise_db: 63.0, ripple_db, seed: u64(seed) }
    levels = with_beats(with_ending(room, 500, ending_db, ripple_db), period)
    expect verdict_on(levels) is :rejected(:too_little_range)
  }
}

test "of two bursts, the louder is measured" {
  loud = Room {}
  soft = Room { steady_db: 88.0, seconds: 0.5, source_off: 600 }
  expect estimate_of(loud.levels() + soft.levels()).percent_off(loud) < 1.0
  expect estimate_of(soft.levels() + loud.levels()).percent_off(loud) < 1.0
}

test "a second burst, before the first is down in the noise, doesn't move the stretch" {
  second = Room { steady_db: 88.0, seconds: 0.5, source_on: 450, source_off: 550 }
  expect estimate_of(Room {}.levels_over(second)) == estimate_of(Room {}.levels())
}

// By index 300 the room is 5 dB below the end of its stretch.
type Later = Int where 300 <= it <= 700
type Softer = Int where 30 <= it <= 88

test "no later sound moves the stretch" (source_on: Later, duration: u8, steady_db: Softer) {
  room = Room { length: 1500 }
  later = Room {
    seconds: each(0.01, 1.5),
    steady_db: F64(steady_db),
    source_on,
    source_off: source_on + duration,
  }

  levels = room.levels_over(later)

  // The room has faded at 226, so three levels within 5 dB that start before 326 are its return.
  if source_on < 326 and levels[source_on + 2] is some(third) and third >= 850 {
    expect analyze(levels, rooms.interval_us).cutoff?.index == later.source_off
    return
  }

  verdict = verdict_on(levels)
  if verdict is :estimated(estimate) {
    expect estimate.first == 125
      and estimate.last == if estimate.method is :t30 { 274 } else { 224 }
  }

  // A sound that starts sooner may count as noise, and cost the band some range. So may one that
  // stops dead on this room's perfectly level noise, which is just what padding looks like.
  if source_on >= 400 and without_padding(levels) == levels {
    expect verdict == verdict_on(room.levels())
  }
}

type KnockOffset = Int where 0 <= it <= 300
type KnockLength = Int where 1 <= it <= 49
type KnockDb = Int where 91 <= it <= 115

// The source is on from 400 to 800, and the room is quiet again by 1200.
test "no knock before the source or after its decay is measured, or lends range to a weak band" (
  offset: KnockOffset,
  length: KnockLength,
  steady_db: KnockDb,
) {
  room = Room { noise_db: each(30.0, 60.0), source_on: 400, source_off: 800, length: 2000 }
  source_on = each(0, 1200) + offset

  // One or two quiet levels at a record's start pass for a dropout, and so for part of the knock.
  source_off = if source_on <= 2 { Int(length) } else { source_on + length }
  knock = Room { seconds: 0.1, steady_db: F64(steady_db), source_on, source_off }
  expect analyze(room.levels_over(knock), rooms.interval_us)
    == analyze(room.levels(), rooms.interval_us)
}

// This room has faded at 142, and is down in its noise by 200.
test "a louder knock soon after the decay isn't the source's return" {
  (room, source_on) = (Room { seconds: 0.5 }, each(200..250))
  knock = Room { seconds: 0.27, steady_db: each(98.0, 115.0), source_on, source_off: source_on + 5 }
  expect verdict_on(room.levels_over(knock)) == verdict_on(room.levels())
}

// The first room takes 25 levels to fall 5 dB, and the second takes less than one.
test "a curve has passed a level once it stays below it for a fall of 5 dB, and for 3 levels" {
  (seconds, last, settling) = each((1.5, 274, 25), (0.05, 105, 3))
  room = Room { seconds }
  at = last + settling
  expect estimate_of(room.levels_with(at, at + 1, 560)).last == last + 1
  expect estimate_of(room.levels_with(at + 1, at + 2, 560)).last == last
}

test "a curve that isn't a usable decay is rejected, with the reason" {
  expect verdict_on([]) is :rejected(:too_short)
  expect verdict_on(Room { length: 29 }.levels()) is :rejected(:too_short)
  expect verdict_on(Room { steady_db: 0.0 }.levels()) is :rejected(:no_decay)
  expect verdict_on(Room { seconds: each(0.001, 0.03), ripple_db: 0.5 }.levels())
    is :rejected(:too_fast)
  expect verdict_on(Room { ripple_db: 8.0 }.levels()) is :rejected(:not_straight)
}

test "a decay that levels off has only the range that it got through" {
  (from, level) = each((200, Level(700)), (250, 600))
  expect verdict_on(Room { ripple_db: 0.5 }.levels_with(from, 600, level))
    is :rejected(:too_little_range)

  held = Room {}.levels_with(280, 380, 600)[..380] + Room { steady_db: 60.0 }.levels()
  expect verdict_on(held) is :rejected(:too_little_range)
}

test "a sudden drop as the source stops doesn't cost a band its estimate" {
  room = Room { steady_db: each(84.0, 78.0, 72.0), ripple_db: 0.5 }
  levels = room.levels_over(Room { seconds: 0.001 })
  expect estimate_of(levels).method == :t30 and estimate_of(levels).percent_off(room) < 2.0
}

test "a band needs 30 levels, not counting padding" {
  room = Room { seconds: 0.05, source_off: 10 }
  expect verdict_on(room.levels()[..30]) is :estimated(_)
  expect verdict_on(room.levels()[..29]) is :rejected(:too_short)
  expect verdict_on(room.levels_with(30, 1000, 0)) is :estimated(_)
  expect verdict_on(room.levels_with(29, 1000, 0)) is :rejected(:too_short)
}

// These rooms fade by 6 dB and by 7.5 dB at each index.
test "a stretch needs 5 levels" {
  expect estimate_of(Room { seconds: 0.05 }.levels()) is Estimate { first: 101, last: 105, .. }
  expect verdict_on(Room { seconds: 0.04 }.levels()) is :rejected(:too_fast)
}

fn verdict_on_stretch(levels: [Level?]) -> Verdict {
  judge(surviving_points(levels), :t30, rooms.interval_us)
}

test "a line has to fall, with an r² of 0.9 or more" {
  expect verdict_on_stretch([800, 800, 700, 600, 600])
    == :estimated(Estimate { seconds: 0.05, method: :t30, first: 0, last: 4, r_squared: 0.9 })
  expect verdict_on_stretch([800, 801, 700, 600, 600]) is :rejected(:not_straight)
  expect verdict_on_stretch([600, 650, 700, 750, 800]) is :rejected(:not_straight)
  expect verdict_on_stretch([700, 700, 700, 700, 700]) is :rejected(:not_straight)
}

test "a dropout doesn't end the decay" {
  expect estimate_of(Room {}.levels_with(250, 251, 300)) is Estimate { method: :t30, .. }
}

test "a dropout before the stretch doesn't cost a band its range" {
  impulse = Room { noise_db: 54.0, source_off: 0 }
  expect estimate_of(impulse.levels_with(10, 12, 0)).percent_off(impulse) < 2.0
}

type MuteLength = Int where 3 <= it <= 99
type MuteEnd = Int where 110 <= it <= 395
type MuteStep = Int where 5 <= it <= 600

// The level falls by `step` at each index in from..to, as far as the room's noise.
fn muted(take levels: List<Level?>, from: Int, to: Int, step: Int) -> List<Level?> {
  for index in from..to {
    levels[index] = Level.of(max(900 - step * (index - from + 1), 300))
  }

  levels
}

// The peak may come before the dropout or after it. A sound fades once three levels are 25 dB down.
test "no dropout under half a second changes a band's results" (
  length: MuteLength,
  end: MuteEnd,
  least_step: MuteStep,
) {
  peak_at = each(2, 396)
  whole = Room { seconds: each(0.3, 1.5), source_off: 400 }.levels_with(peak_at, peak_at + 3, 902)
  levels = muted(whole, end - length, end, max(least_step, Int(251).ceil_div(length - 2)))
  found = analyze(levels, rooms.interval_us)
  expect found.verdict == verdict_on(whole) and found.noise == 300 and found.range() == 600

  // The peak is as high as one level of the decay, which counts if little else is left to fit.
  expect found.cutoff?.index == 400 or (peak_at == 396 and found.cutoff?.index == 399)
}

test "a long dip just before the cutoff isn't fitted as part of the decay" {
  room = Room { source_off: 400 }
  expect verdict_on(room.levels_with(340, 394, 780)) == verdict_on(room.levels())
}

type DipLevel = Int where 650 <= it <= 799

test "no dip of over 10 dB gets into a decay" (length: MuteLength, end: MuteEnd, level: DipLevel) {
  room = Room { seconds: each(1.5, 3.0), source_off: 400, length: 1500 }
  found = analyze(room.levels_with(end - length, end, Level.of(level)), rooms.interval_us)
  expect found.cutoff is some(cutoff) and cutoff.index >= 400
  expect found.verdict is :estimated(estimate) and estimate.percent_off(room) < 1.0
}

test "a decay has no stretch unless it gets to the bottom of it" {
  cutoff = Cutoff { index: 100, steady_level: 900 }
  points = surviving_points(Room {}.levels())
  expect find_stretch(points[101..=275], cutoff, :t30) == points[125..275]
  expect find_stretch(points[101..275], cutoff, :t30) is none
}

test "a decay that bends after 30 dB doesn't fall back to T20" {
  annex = Room { steady_db: 65.0, seconds: 12.0 }
  room = Room { length: 3000 }
  expect verdict_on(room.levels_over(annex)) is :rejected(:not_straight)
  expect estimate_of(Room { ..room, noise_db: 46.0 }.levels_over(annex)).method == :t20
}

// A band whose T30 is fitted to just these levels. Those above 65 dB are T20's.
fn curved_t20_of(stretch: [Level?]) -> F64? {
  ending: List<Level?> = [530, 480, 430, 380, 330]
  levels = List.filled(10, Level.of(900)) + [870] + stretch + ending + List.filled(40, 300)
  found = analyze(levels, 50_000)
  expect found.verdict is :estimated(Estimate { method: :t30, first: 11, last, .. })
    and last == 10 + stretch.size
  found.curved_t20
}

test "a T30 that's exactly 10% longer isn't marked" {
  expect curved_t20_of([835, 805, 779, 752, 712, 682, 649, 631, 613, 582, 562]) is none
  expect curved_t20_of([835, 805, 779, 752, 712, 682, 650, 631, 613, 582, 562]) is not none
}

test "a mark's T20 needs 5 levels" {
  expect curved_t20_of([840, 800, 760, 720, 680, 640, 620, 600, 580, 560]) == 0.75
  expect curved_t20_of([820, 775, 730, 685, 640, 620, 600, 580, 560]) is none
}

// This T20's r² is 0.81.
test "a mark's T20 needn't be straight" {
  expect curved_t20_of([840, 800, 720, 760, 680, 640, 620, 600, 580, 560]) is some(seconds)
    and seconds.to_fixed(3) == "0.833"
}

test "a mark's T20 has to fall" {
  step = each(0, 40)
  early = List.filled_by(5, at => Level.of(660 + step * at))
  points = surviving_points(early + List.filled_by(20, at => Level.of(640 - 5 * at)))
  cutoff = Cutoff { index: 0, steady_level: 900 }
  expect find_stretch(points, cutoff, :t20) == points[..5]
  expect t20_if_curved(points, cutoff, points[..23], rooms.interval_us) is none
}

test "an intact curve that jumps in and out of the noise isn't called damaged" {
  jumps: List<Level?> = [-2000, 2000, 2000, -1680, -1680, -1787, -1894, -2000, -2000, -2000]
  rise: List<Level?> = [-1697, -1394, -1090, -787, -483, -180, 123, 427, 730, 1034]
  expect verdict_on(List.filled(10, Level.of(1827)) + jumps + rise) is :rejected(:not_straight)
}

// The first source has no level to spare from its half second, and the second has just one run.
test "one lost run leaves the estimate alone, unless it may hide the cutoff" {
  (source_off, first_rejected) = each((100, 0), (132, 96))
  room = Room { source_off }
  for from in 0..=room.length - 32 {
    levels = room.levels_with(from, from + 32, none)
    if first_rejected <= from <= source_off + 5 {
      expect verdict_on(levels) is :rejected(:cutoff_damaged)
    } else {
      expect estimate_of(levels).percent_off(room) < 1.0
    }
  }
}

test "half a second of a sound has to survive a gap, whatever its range" {
  room = Room { noise_db: each(30.0, 60.0), source_off: 400 }
  from = each(0, 50)
  expect verdict_on(room.levels_with(from, from + 300, none)) == verdict_on(room.levels())
  expect analyze(room.levels_with(from, from + 301, none), rooms.interval_us)
    is Analysis { cutoff: none, verdict: :rejected(:cutoff_damaged), .. }
}

test "a gap only counts against a short sound that it touches" {
  bang = Room { source_on: 100, source_off: 110 }
  expect verdict_on(bang.levels_with(50, 99, none)) == verdict_on(bang.levels())
  expect verdict_on(bang.levels_with(each(50, 99), 100, none)) is :rejected(:cutoff_damaged)
}

test "what survives of a sound counts from before its dropouts" {
  room = Room { source_off: 400 }
  levels = with_gap(room.levels_with(350, 360, 300), 380, 381)
  expect verdict_on(levels) == verdict_on(room.levels())
}

test "a knock isn't measured in place of a source that was lost" {
  knock = Room { steady_db: 98.0, source_on: 500, source_off: 505 }
  levels = with_gap(Room {}.levels_over(knock), 0, each(90, 150))
  expect verdict_on(levels) is :rejected(:cutoff_damaged)
}

test "heavy damage shortens the stretch, or rejects the band" {
  expect estimate_of(Room {}.levels_with(230, 330, none)).method == :t20
  expect verdict_on(Room {}.levels_with(140, 220, none)) is :rejected(:stretch_damaged)
  expect verdict_on(Room {}.levels_with(0, each(150, 500), none)) is :rejected(:cutoff_damaged)
  expect verdict_on(Room {}.levels_with(each(0, 300), 1000, none)) is :rejected(:noise_damaged)
}

// T30's stretch has 150 levels, and T20's has 100.
test "a third of a stretch may be lost, and no more" {
  levels = Room {}.levels_with(226, 275, none)
  expect estimate_of(with_gap(levels, 150, 151)).method == :t30
  expect estimate_of(with_gap(levels, 150, 152)).method == :t20

  noisy = Room { noise_db: 45.1 }
  expect estimate_of(noisy.levels_with(150, 183, none)) is Estimate { first: 125, last: 224, .. }
  expect verdict_on(noisy.levels_with(150, 184, none)) is :rejected(:stretch_damaged)
}

test "all of a gap at either end of a stretch counts as lost from it" {
  expect estimate_of(Room {}.levels_with(110, 165, none)) is Estimate { first: 165, last: 274, .. }
  expect verdict_on(Room {}.levels_with(109, 165, none)) is :rejected(:stretch_damaged)
  expect estimate_of(Room {}.levels_with(275, 350, none)).method == :t30
  expect estimate_of(Room {}.levels_with(275, 351, none)).method == :t20
}

test "no gaps lead to a wrong estimate" (gaps: List<(Index, u8)>) {
  room = Room {}
  var levels = room.levels()
  for (from, size) in gaps {
    levels = with_gap(levels, from, from + size)
    if verdict_on(levels) is :estimated(estimate) { expect estimate.percent_off(room) < 1.0 }
  }
}

type AfterCutoff = Int where 401 <= it <= 800

// What's left of the decay may have any range, or none.
test "a band whose source was lost is told so, whatever its range" (end: AfterCutoff, seed: u64) {
  room = Room { ripple_db: each(0.0, 3.0), seed, source_on: 40, source_off: 400 }
  period = each(1, 20, 45)
  verdict = verdict_on(with_beats(room.levels_with(each(0, 30), end, none), period))

  // Within 25 dB of the noise, a waver can part what's left from the gap, or keep it going.
  is_faint_and_ragged = end > 575 and (room.ripple_db > 0.0 or period > 1)
  expect verdict is :rejected(:cutoff_damaged)
    or (is_faint_and_ragged and verdict is :rejected(:too_little_range))
}

// The gaps are clear of the cutoff and the last tenth. The noise varies, so it isn't padding.
test "no gaps in a decay are taken for its noise" (gaps: List<(u8, u8)>, seed: u64) {
  room = Room { seconds: each(0.2, 0.5, 1.5), ripple_db: each(0.2, 2.0), seed }
  var levels = room.levels()
  for (offset, size) in gaps {
    from = 106 + Int(offset)
    levels = with_gap(levels, from, from + size)
    found = analyze(levels, rooms.interval_us)
    expect found.noise is some(noise) and F64((noise - 300).abs()) <= 10.0 * room.ripple_db
    expect found.verdict is not :rejected(:too_little_range)
  }
}

test "no gaps give a weak band an estimate" (gaps: List<(Index, u8)>, padded_from: Index) {
  var levels = Room { noise_db: 55.1 }.levels_with(padded_from, 1000, 0)
  for (from, size) in gaps {
    levels = with_gap(levels, from, from + size)
    expect verdict_on(levels) is :rejected(_)
  }
}

// Returns a curve of straight pieces, each with its length and the level that it ends at.
fn joined(pieces: [(u8, Level)]) -> List<Level> {
  var levels = List<Level>(), from = 0
  for (length, to) in pieces {
    for at in 1..=Int(length) { levels.push(Level(from + (to - from) * at / length)) }
    from = to
  }

  levels
}

test "whatever its shape, a curve with an estimate spans 35 dB" (pieces: List<(u8, Level)>) {
  levels = joined(pieces)
  if verdict_on(levels.map(level => some(level))) is :estimated(estimate) {
    expect levels.max() is some(high) and levels.min() is some(low) and high - low >= 350
    expect 0.0 < estimate.seconds < F64.infinity()
  }
}

test "however ragged, a curve's noise is within its levels" (pieces: List<(u8, Level)>, seed: u64) {
  var rng = random.new(seed)
  (ripple, lost_share) = (rng.between(15, 200), each(0.0, 0.02))
  levels = joined(pieces).map(level => {
    if rng.chance(lost_share) { none } else { Level.of(level / 2 + rng.between(-ripple, ripple)) }
  })

  survivors = levels.filter_map(level => level)
  if analyze(levels, rooms.interval_us).noise is some(noise) {
    expect survivors.min() is some(low) and survivors.max() is some(high) and low <= noise <= high
  }
}
