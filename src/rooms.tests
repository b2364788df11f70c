// Makes the curves of rooms whose true answers are known.
import random
import ./levels { Level }

pub const interval_us: u32 = 5000

// Times are indexes, apart from `seconds`, which is the time to fade by 60 dB.
pub data Room {
  seconds: F64 = 1.5,
  steady_db: F64 = 90.0,
  noise_db: F64 = 30.0,
  ripple_db: F64 = 0.0,  // Each level is off by up to this much.
  seed: u64 = 0,
  source_on: Int = 0,
  source_off: Int = 100,
  length: Size = 1000,
}

pub fn Room.levels(self) -> List<Level?> { @levels_from(index => @sound_at(index)) }

pub fn Room.levels_with(self, from: Int, to: Int, replacement: Level?) -> List<Level?> {
  with_level(@levels(), from, to, replacement)
}

// Returns the levels with another sound heard over them.
pub fn Room.levels_over(self, other: Room) -> List<Level?> {
  @levels_from(index => @sound_at(index) + other.sound_at(index))
}

fn Room.sound_at(self, index: Int) -> F64 {
  faded_for = F64(max(index - @source_off, 0)) * F64(interval_us) / 1e6
  if index < @source_on { 0.0 } else { energy(@steady_db - 60.0 * faded_for / @seconds) }
}

// Adds the room's noise and ripple to a sound's energy.
fn Room.levels_from(self, sound_at: fn(Int) -> F64) -> List<Level?> {
  var rng = random.new(@seed)
  List.filled_by(@length, index => {
    ripple = @ripple_db * (2.0 * rng.float() - 1.0)
    db = 10.0 * (sound_at(index) + energy(@noise_db)).log10() + ripple
    Level.of((10.0 * db).round().to_int() else panic("a level is finite"))
  })
}

fn energy(db: F64) -> F64 { F64(10).pow(db / 10.0) }

// Returns the levels with those in from..to replaced.
pub fn with_level(take levels: List<Level?>, from: Int, to: Int, level: Level?) -> List<Level?> {
  for index in from..to { levels[index] = level }
  levels
}

// Returns the levels with those in from..to lost. The gap may run past their end.
pub fn with_gap(take levels: List<Level?>, from: Int, to: Int) -> List<Level?> {
  end = min(to, levels.size)
  with_level(levels, from, end, none)
}
