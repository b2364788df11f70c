part of average

// The order of the files never changes any band's average.
pub proof fn average_ignores_order(records: [Record], shuffled: [Record]) {
  require is_permutation(records, shuffled)
  require average(records) returns _, average(shuffled) returns _
  claim identical(average(records), average(shuffled))

  prove records[0].bands.size == shuffled[0].bands.size
  prove is_permutation(records.map(measure), shuffled.map(measure))
  prove every band, combined in average(records) {
    identical(combined, average(shuffled)[band])
  } by {
    band_ignores_order(
      records.map(measure).map(bands => bands[band]),
      shuffled.map(measure).map(bands => bands[band]),
    )
  }
}

proof fn band_ignores_order(measurements: [Measurement], shuffled: [Measurement]) {
  require is_permutation(measurements, shuffled)
  require combine(measurements) returns _, combine(shuffled) returns _
  claim identical(combine(measurements), combine(shuffled))

  verdicts_ignore_order(
    measurements.map(measurement => measurement.verdict),
    shuffled.map(measurement => measurement.verdict),
  )
  permutation_filter_map(measurements, shuffled, measurement => measurement.curve)
  curves = measurements.filter_map(measurement => measurement.curve)
  if not curves.is_empty() {
    mean_ignores_order(curves, shuffled.filter_map(measurement => measurement.curve))
  }
}

proof fn verdicts_ignore_order(verdicts: [Verdict], shuffled: [Verdict]) {
  require is_permutation(verdicts, shuffled)
  claim identical(spread_of(verdicts), spread_of(shuffled))
  claim shared_reason(verdicts) == shared_reason(shuffled)

  permutation_filter_map(verdicts, shuffled, verdict => verdict.seconds())
}
