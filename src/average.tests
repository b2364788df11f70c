import random
import ./decay { Estimate }
import ./rooms { Room }
import ./samples { Few, Variety, curve_rejected_as, record_of }

test "a curve is used if it has an estimate, isn't straight or is too fast" {
  usable_reasons: List<Rejection> = [:not_straight, :too_fast]
  ragged = Room { ripple_db: 8.0 }.levels()
  usable = [Room {}.levels(), ragged] + usable_reasons.map(curve_rejected_as)
  for levels in usable {
    expect average([record_of([levels])]) == [:mean(Mean { used: 1, levels, spread: none })]
  }

  good = record_of([usable[0]])
  for reason in Rejection.all.filter(other => not usable_reasons.has(other)) {
    bad = record_of([curve_rejected_as(reason)])
    expect average([bad, bad]) == [:unusable(reason)]
    expect average([bad, good, bad]) == average([good])
  }
}

test "a band has no reason if its records gave different ones" {
  (short, weak) = (record_of([[900]]), record_of([Room { noise_db: 60.0 }.levels()]))
  expect average([short, short, weak]) == [:unusable(none)]
}

fn cutoffs_of(bands: [Room]) -> List<Size?> {
  record = record_of(bands.map(room => room.levels()))
  measure(record).map(measurement => measurement.curve?.cutoff)
}

test "a record's cutoff is the median of its usable curves', or the earlier of the middle two" {
  (early, middle, late) = (Room { source_off: 90 }, Room {}, Room { source_off: 150 })
  weak = Room { source_off: 200, noise_db: 60.0 }
  expect cutoffs_of([late, early, middle]) == [100, 100, 100]
  expect cutoffs_of([late, weak, early, weak]) == [90, none, 90, none]
}

test "padding is left out, and so ends the mean" {
  records = [record_of([Room {}.levels()]), record_of([Room {}.levels_with(800, 1000, 0)])]
  expect average(records) == [:mean(Mean { used: 2, levels: Room {}.levels()[..800], spread: 0.0 })]
}

fn estimated(seconds: F64) -> Verdict {
  :estimated(Estimate { seconds, method: :t30, first: 0, last: 9, r_squared: 1.0 })
}

test "the spread is the sample standard deviation of the unrounded estimates" {
  ragged = Verdict.rejected(:not_straight)
  expect spread_of([estimated(3.0), ragged, estimated(1.0), estimated(2.0)]) == 1.0
  expect spread_of([estimated(1.0004), estimated(1.0006)])?.to_fixed(5) == "0.00014"
  expect spread_of([estimated(3.0), ragged]) is none
}

test "the order of the estimates doesn't change a bit of their spread" (milliseconds: List<u16>) {
  verdicts = milliseconds.map(time => estimated(F64(time) / 1000.0))
  expect spread_of(verdicts.reversed()) == spread_of(verdicts)
}

test "records have to have the same interval and frequencies, but not the same length" {
  first = record_of([[900], [900]])
  expect find_mismatch(first, record_of([[800, 700], [800, none]])) is none
  expect find_mismatch(first, Record { ..first, interval_us: 5001 }) == :interval
  expect find_mismatch(first, Record { ..first, bands: first.bands.reversed() }) == :frequencies
  expect find_mismatch(first, record_of([[900]])) == :frequencies
  expect find_mismatch(first, record_of([[900], [900], [900]])) == :frequencies
}

// README.md's rules for an average, a moment at a time. It shares only what `report` does with the
// real code.
fn model_average(records: [Record], band: Size) -> Average {
  var curves = List<Map<Int, Level?>>(), times = List<F64>(), reasons = Set<Rejection>()
  for record in records {
    levels = record.bands[band].levels
    match analyze(levels, record.interval_us).verdict {
      :estimated(estimate) => times.push(estimate.seconds)
      :rejected(reason) => _ = reasons.add(reason)
    }

    if model_cutoff(levels) is none { continue }
    cutoffs = record.bands.filter_map(other => model_cutoff(other.levels)).sorted()
    cutoff = cutoffs[cutoffs.size.ceil_div(2) - 1]
    var by_moment = Map<Int, Level?>()
    for index, level in without_padding(levels) { by_moment[index - cutoff] = level }
    curves.push(by_moment)
  }

  if curves.is_empty() {
    return :unusable(if reasons.size == 1 { reasons.keys()[0] } else { none })
  }

  moments = curves[0].keys().filter(moment => curves.all(curve => curve.has(moment)))
  levels = moments.map(moment => model_level(curves, moment))
  :mean(Mean { used: curves.size, levels, spread: model_spread(times) })
}

fn model_cutoff(levels: [Level?]) -> Size? {
  found = analyze(levels, rooms.interval_us)
  match found.verdict {
    :estimated(_) | :rejected(:not_straight) | :rejected(:too_fast) => found.cutoff?.index
    else => none
  }
}

fn model_level(curves: [Map<Int, Level?>], moment: Int) -> Level? {
  var energy = 0.0
  for curve in curves {
    some(some(level)) = curve.get(moment) else return none
    energy += F64(10).pow(F64(level) / 100.0) / F64(curves.size)
  }

  Level.of(try (100.0 * energy.log10() + 0.5).floor().to_int())
}

fn model_spread(times: [F64]) -> F64? {
  if times.size < 2 { return none }
  squares = times.sum(one => times.sum(other => (one - other) * (one - other)))
  (squares / F64(2 * times.size * (times.size - 1))).sqrt()
}

// These curves may be weak, ragged, fast or padded, or have lost a level.
const variety = Variety {
  most_seconds: 0.32,
  least_steady_db: 55.0,
  most_ripple_db: 6.0,
  padded_share: 1.0 / 3.0,
  gap_share: 1.0 / 3.0,
  longest_gap: 1,
}

test "an average agrees with a slow model, in any order" (files: Few, bands: Few, seed: u64) {
  var rng = random.new(seed)
  var records = List.filled_by(files, _ => {
    length = 60 + rng.below(140)
    record_of(List.filled_by(bands, _ => {
      source_off = rng.below(length - 30)
      variety.random_curve(edit rng, length, source_off)
    }))
  })

  averages = average(records)
  expect averages.size == bands
  for band, combined in averages {
    expected = model_average(records, band)
    if combined is :mean(mean) and mean.spread is some(spread) {
      expect expected is :mean(model)
        and Mean { ..model, spread } == mean
        and model.spread is some(other)
        and (spread - other).abs() < 1e-12
    } else {
      expect combined == expected
    }
  }

  rng.shuffle(edit records)
  expect average(records) == averages
}
