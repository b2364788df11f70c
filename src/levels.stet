// Rebuilds a band's levels from its full values and differences.

// In tenths of a decibel.
pub type Level = i16 where -2000 <= it <= 2000

// What a file holds for one moment in one band.
pub type Stored = full(Level) | difference(i8) | damaged

// Returns a level for each moment, or none where it was lost.
pub fn rebuild(stored: [Stored]) -> List<Level?> {
  claim result.size == stored.size
  claim every at in 0..stored.size { is_rebuilt(stored, result, at) }

  // After damage, nothing is used until the next full value.
  claim every from in 0..stored.size {
    every at in from..stored.size {
      if follows_damage(stored, from, at) { result[at] is none }
    }
  }

  var levels = List<Level?>(), level: Level? = none
  for entry in stored {
    level = next_level(level, entry)
    levels.push(level)
  }

  levels
}

fn next_level(previous: Level?, entry: Stored) -> Level? {
  match entry {
    :full(level) => level
    :difference(step) => Level.of(Int(try previous) + step)
    :damaged => none
  }
}

// A full value is always used. A difference is used if the level before it was, and their sum is in
// range.
pub spec fn is_rebuilt(stored: [Stored], levels: [Level?], at: Int) -> Bool {
  match stored[at] {
    :full(level) => levels[at] == level
    :difference(step)
      if at > 0 and levels[at - 1] is some(before) and -2000 <= before + step <= 2000 =>
        levels[at] is some(level) and level == before + step
    else => levels[at] is none
  }
}

// There's damage at `from`, and no full value from there to `at`.
spec fn follows_damage(stored: [Stored], from: Int, at: Int) -> Bool {
  stored[from] is :damaged and every between in from..=at { stored[between] is not :full(_) }
}

expect rebuild([]).is_empty()
expect rebuild([:full(900), :difference(-3), :difference(1)]) == [900, 897, 898]
expect rebuild([:difference(1), :full(5)]) == [none, 5]
expect rebuild([:full(2000), :difference(1), :difference(-1)]) == [2000, none, none]

expect rebuild([:full(9), :damaged, :difference(1), :full(7), :difference(1)])
  == [9, none, none, 7, 8]
