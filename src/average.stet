// Combines repeated measurements of a room, band by band.
part proofs/average

import ./background { without_padding }
import ./curve { median }
import ./decay { Analysis, Rejection, Verdict, analyze }
import ./levels { Level }
import ./mean { Curve, mean_curve, mean_ignores_order }
import ./proofs/order { permutation_filter_map }
import ./record { Record }

// A band with no usable curve has a reason only if every record gave the same one.
pub type Average = mean(Mean) | unusable(Rejection?)

// `spread` is that of the used curves' own estimates, in seconds.
pub data Mean { used: Size, levels: List<Level?>, spread: F64? }

// One band of one record. It has a curve only if it's usable.
data Measurement { verdict: Verdict, curve: Curve? }

pub table Mismatch | message: Str {
  interval         | "its interval differs from the first file's"
  frequencies      | "its frequencies, or their order, differ from the first file's"
}

pub fn find_mismatch(first: Record, other: Record) -> Mismatch? {
  if other.interval_us != first.interval_us { return :interval }
  if other.bands.map(band => band.hz) != first.bands.map(band => band.hz) { return :frequencies }
  none
}

// Returns an average for each band.
pub fn average(records: [Record]) -> List<Average> {
  require not records.is_empty()
  require records.all(record => find_mismatch(records[0], record) is none)

  // Each band's average comes from that band of every record.
  claim result.size == records[0].bands.size
  claim every band, combined in result {
    identical(combined, combine(records.map(measure).map(bands => bands[band])))
  }

  measured = records.map(measure)
  List.filled_by(records[0].bands.size, band => combine(measured.map(bands => bands[band])))
}

fn measure(record: Record) -> List<Measurement> {
  claim result.size == record.bands.size

  // Every usable curve is used, and no other.
  claim every at, band in record.bands {
    (result[at].curve is not none)
      == (analyze(band.levels, record.interval_us).verdict is :estimated(_)
        | :rejected(:not_straight)
        | :rejected(:too_fast))
  }

  // No curve without enough range gets into a mean.
  claim every at, band in record.bands {
    if result[at].curve is not none {
      analyze(band.levels, record.interval_us).range() is some(range) and range >= 350
    }
  }

  // A curve is its own band's, and all of a record's curves move together.
  claim every at, band in record.bands {
    if result[at].curve is some(curve) {
      curve.levels == without_padding(band.levels) and every other in result {
        if other.curve is some(theirs) { theirs.cutoff == curve.cutoff }
      }
    }
  }

  analyses = record.bands.map(band => analyze(band.levels, record.interval_us))
  cutoff = shared_cutoff(analyses)
  List.filled_by(analyses.size, band => {
    verdict = analyses[band].verdict
    if not is_usable(verdict) { return Measurement { verdict, curve: none } }
    levels = without_padding(record.bands[band].levels)
    Measurement {
      verdict,
      curve: Curve { levels, cutoff: cutoff else panic("this curve has one") },
    }
  })
}

// The source stops in every band at once, and a narrow band's own cutoff is unreliable. Returns
// none if no curve is usable.
fn shared_cutoff(analyses: [Analysis]) -> Size? {
  usable = analyses.filter(found => is_usable(found.verdict))
  if usable.is_empty() { return none }
  median(usable.map(found => found.cutoff?.index else panic("a usable curve has a cutoff")))
}

fn is_usable(verdict: Verdict) -> Bool {
  verdict is :estimated(_) | :rejected(:not_straight | :too_fast)
}

fn combine(measurements: [Measurement]) -> Average {
  spec usable = measurements.filter_map(measurement => measurement.curve)
  claim match result {
    :mean(mean) => 0 < mean.used == usable.size and mean.levels == mean_curve(usable)
    :unusable(_) => usable.is_empty()
  }

  verdicts = measurements.map(measurement => measurement.verdict)
  curves = measurements.filter_map(measurement => measurement.curve)
  if curves.is_empty() { return :unusable(shared_reason(verdicts)) }
  :mean(Mean { used: curves.size, levels: mean_curve(curves), spread: spread_of(verdicts) })
}

fn shared_reason(verdicts: [Verdict]) -> Rejection? {
  some(:rejected(reason)) = verdicts.first() else return none
  if verdicts.all(verdict => verdict == :rejected(reason)) { reason } else { none }
}

// Returns the sample standard deviation of the estimates, if there are two or more.
fn spread_of(verdicts: [Verdict]) -> F64? {
  var times = verdicts.filter_map(verdict => verdict.seconds())
  if times.size < 2 { return none }
  times.sort_by(time => time.bits())  // A sum of floats depends on their order.
  middle = times.sum() / F64(times.size)
  (times.sum(time => (time - middle) * (time - middle)) / F64(times.size - 1)).sqrt()
}
