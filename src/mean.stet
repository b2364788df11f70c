// Lines up several curves of one band, and takes their mean.
import ./curve { mean_by_energy }
import ./levels { Level }

// `cutoff` is the file's and not the curve's own, so it can be past the last level.
pub data Curve { levels: [Level?], cutoff: Size }

// Returns a level for each moment that all the curves reach.
pub fn mean_curve(curves: [Curve]) -> List<Level?> {
  require not curves.is_empty()

  start = curves.map(curve => -curve.cutoff).max() else panic("there's a curve")
  end = curves.map(curve => curve.levels.size - curve.cutoff).min() else panic("there's a curve")
  List.filled_by(max(end - start, 0), index => mean_at(curves, start + index))
}

// A moment counts from each curve's cutoff.
fn mean_at(curves: [Curve], moment: Int) -> Level? {
  var survivors = curves.filter_map(curve => curve.levels[curve.cutoff + moment])
  if survivors.size < curves.size { return none }
  survivors.sort()  // A sum of floats depends on their order.
  mean_by_energy(survivors)
}
