// The curves and records that the tests of tables, sheets and averages share.
import random
import ./decay { Rejection }
import ./levels { Level }
import ./record { Band, Record }
import ./rooms { Room, with_gap, with_level }

// How many files or bands to draw.
pub type Few = Int where 1 <= it <= 5

// Its bands are at 100 Hz, 101 Hz and so on.
pub fn record_of(curves: [List<Level?>]) -> Record {
  bands = List.filled_by(curves.size, at => Band { hz: u16(100 + at), levels: curves[at] })
  Record { interval_us: rooms.interval_us, bands, skipped_bytes: 0 }
}

// Returns a curve with a T30, one with a T20, and one that's rejected for each reason.
pub fn curves_of_every_verdict() -> List<List<Level?>> {
  [Room {}.levels(), Room {}.levels_with(230, 330, none)] + Rejection.all.map(curve_rejected_as)
}

pub fn curve_rejected_as(reason: Rejection) -> List<Level?> {
  match reason {
    :too_short => Room { length: 29 }.levels()
    :noise_damaged => Room {}.levels_with(0, 1000, none)
    :no_decay => Room { steady_db: 0.0 }.levels()
    :cutoff_damaged => Room {}.levels_with(100, 101, none)
    :too_little_range => Room { noise_db: 55.1 }.levels()
    :stretch_damaged => Room {}.levels_with(140, 220, none)
    :too_fast => Room { seconds: 0.04 }.levels()
    :not_straight => Room {}.levels_with(250, 252, 1100)
  }
}

// How much random curves vary.
pub data Variety {
  most_seconds: F64,
  least_steady_db: F64,
  most_ripple_db: F64,
  may_bend: Bool = false,
  padded_share: F64 = 0.0,
  gap_share: F64,
  longest_gap: Int,
}

pub fn Variety.random_curve(
  self,
  edit rng: random.Rng,
  length: Size,
  source_off: Int,
) -> List<Level?> {
  room = Room {
    seconds: 0.02 + (@most_seconds - 0.02) * rng.float(),
    steady_db: @least_steady_db + (100.0 - @least_steady_db) * rng.float(),
    ripple_db: @most_ripple_db * rng.float(),
    seed: u64(rng.below(1000)),
    source_off,
    length,
  }

  annex = Room { ..room, seconds: 0.8, steady_db: 80.0 * rng.float() }
  var levels = if @may_bend { room.levels_over(annex) } else { room.levels() }
  if rng.chance(@padded_share) { levels = with_level(levels, rng.below(length), length, 0) }
  if not rng.chance(@gap_share) { return levels }

  gap = rng.below(length - @longest_gap + 1)
  with_gap(levels, gap, gap + 1 + rng.below(@longest_gap))
}
