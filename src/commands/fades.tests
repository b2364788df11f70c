// Draws bands from straight lines, so that their answers can be worked out by hand. Levels are in
// tenths of a decibel, and times are indexes.
import /src/levels { Level }
import /src/record { Band }
import /src/rooms { with_gap, with_level }

const steps_before_bend = 12

// A band that's steady until `cutoff`, and then falls by `step` at each index to the noise.
pub data Fade {
  hz: u16,
  steady: Int = 900,
  cutoff: Int = 9,
  step: Int = 20,
  later_step: Int? = none,  // With this, the fall bends.
  noise: Int = 300,
  length: Size = 70,
  changes: List<Change> = [],
}

// A change covers from..to, or as many levels as it has.
pub type Change =
  | lost(from: Int, to: Int)
  | held(from: Int, to: Int, level: Level)
  | replaced(from: Int, levels: List<Int>)
  | ragged(from: Int, to: Int)  // These are 4 dB too high and too low by turns.

pub fn Fade.band(self) -> Band {
  var levels = List.filled_by(@length, index => Level.of(max(@steady - @fall_at(index), @noise)))
  for change in @changes { levels = change.applied_to(levels) }
  Band { hz: @hz, levels }
}

fn Fade.fall_at(self, index: Int) -> Int {
  steps = max(index - @cutoff, 0)
  later_steps = max(steps - steps_before_bend, 0)
  @step * (steps - later_steps) + (@later_step else @step) * later_steps
}

fn Change.applied_to(self, take levels: List<Level?>) -> List<Level?> {
  match self {
    :lost(from, to) => return with_gap(levels, from, to)
    :held(from, to, level) => return with_level(levels, from, to, level)
    :replaced(from, others) => for at, level in others { levels[from + at] = Level(level) }
    :ragged(from, to) => for index in from..to {
      if edit levels[index] is some(level) {
        level += if index % 2 == 0 { 40 } else { -40 }
      }
    }
  }

  levels
}

// Another sound, which takes the band's place at `on`, and falls from `off` to a noise of 30 dB.
pub fn burst(on: Int, off: Int, steady: Int, step: Int) -> Change {
  length = off - on + (steady - 300) / step + 1
  :replaced(on, List.filled_by(length, at => steady - step * max(on + at - off, 0)))
}
