part of mean

pub proof fn mean_ignores_order(curves: [Curve], shuffled: [Curve]) {
  require not curves.is_empty(), is_permutation(curves, shuffled)
  require mean_curve(curves) returns _, mean_curve(shuffled) returns _
  claim mean_curve(curves) == mean_curve(shuffled)

  prove shared_moments(curves) == shared_moments(shuffled)
  prove every index, level in mean_curve(curves) { level == mean_curve(shuffled)[index] } by {
    moment = shared_moments(curves).0 + index
    survivors_ignore_order(
      curves.map(curve => curve.levels[curve.cutoff + moment]),
      shuffled.map(curve => curve.levels[curve.cutoff + moment]),
    )
  }
}

proof fn survivors_ignore_order(levels: [Level?], shuffled: [Level?]) {
  require is_permutation(levels, shuffled)
  claim levels.has(none) == shuffled.has(none)
  claim levels.filter_map(level => level).sorted() == shuffled.filter_map(level => level).sorted()

  permutation_filter_map(levels, shuffled, level => level)
}
