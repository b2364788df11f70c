// Lines up several curves of one band, and takes their mean.
part proofs/mean

import ./curve { mean_by_energy }
import ./levels { Level }
import ./proofs/order { permutation_filter_map }

// `cutoff` is the file's and not the curve's own, so it can be past the last level.
pub data Curve { levels: [Level?], cutoff: Size }

// Returns a level for each moment that all the curves reach.
pub fn mean_curve(curves: [Curve]) -> List<Level?> {
  claim result.size == max(shared_moments(curves).1 - shared_moments(curves).0, 0)
  claim every index, level in result { is_mean_at(curves, shared_moments(curves).0 + index, level) }

  (start, end) = shared_moments(curves)
  List.filled_by(max(end - start, 0), index => mean_at(curves, start + index))
}

// Returns the first moment that all the curves reach, and the one after the last. A moment counts
// from each curve's cutoff.
fn shared_moments(curves: [Curve]) -> (Int, Int) {
  require not curves.is_empty()
  claim every moment: Int {
    (result.0 <= moment < result.1)
      == every curve in curves { 0 <= curve.cutoff + moment < curve.levels.size }
  }

  start = curves.map(curve => -curve.cutoff).max() else panic("there's a curve")
  end = curves.map(curve => curve.levels.size - curve.cutoff).min() else panic("there's a curve")
  (start, end)
}

// It's the mean of one surviving level of each curve, or it's lost because one of theirs is.
spec fn is_mean_at(curves: [Curve], moment: Int, mean: Level?) -> Bool {
  levels = curves.map(curve => curve.levels[curve.cutoff + moment])
  if levels.has(none) { return mean is none }
  mean == mean_by_energy(levels.filter_map(level => level).sorted())
}

fn mean_at(curves: [Curve], moment: Int) -> Level? {
  claim is_mean_at(curves, moment, result)

  var survivors = curves.filter_map(curve => curve.levels[curve.cutoff + moment])
  if survivors.size < curves.size { return none }
  survivors.sort()  // A sum of floats depends on their order.
  mean_by_energy(survivors)
}
