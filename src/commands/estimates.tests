// Which time, mark or reason `report` gives a decay.
import server/scenarios
import /src/main { with_tool }
import ./fades { Fade }
import ./files { expect_rows }

test "a band's range decides its method, or why it has no time" with scenarios {
  bands = [
    Fade { hz: 125, noise: 450 },
    Fade { hz: 250, noise: 451 },
    Fade { hz: 500, noise: 550 },
    Fade { hz: 1000, noise: 551 },
    Fade { hz: 2000, noise: 600, changes: [:held(50, 70, 0)] },
    Fade { hz: 4000, steady: 400, step: 0 },
    Fade { hz: 8000, step: 75 },
  ]
  with_tool(() => expect_rows(bands, 0, [
    " 125     0     0.450      45.0      45.0  1.500  T30 over 0.600-1.300 s, r2 1.000",
    " 250     0     0.450      45.1      44.9  1.500  T20 over 0.600-1.050 s, r2 1.000",
    " 500     0     0.450      55.0      35.0  1.500  T20 over 0.600-1.050 s, r2 1.000",
    "1000     0     0.450      55.1      34.9      -  rejected: less than 35 dB above the noise",
    "2000     0     0.450      60.0      30.0      -  rejected: less than 35 dB above the noise",
    "4000     0         -      40.0         -      -  rejected: no decay stands out from the noise",
    "8000     0     0.450      30.0      60.0      -  rejected: too few levels in the decay",
  ]))
}

test "a decay that a fan bends is marked" with scenarios {
  fan: List<Int> = [
    761, 741, 721, 702, 683, 665, 648, 632, 618, 605, 595, 588, 582, 578, 575, 573, 572,
    543, 514, 485, 456, 429, 402, 378, 356, 338, 324, 315, 309, 305, 303, 302, 301, 301,
  ]
  bands = [Fade { hz: 500, changes: [:replaced(16, fan)] }, Fade { hz: 1000 }]
  with_tool(() => expect_rows(bands, 0, [
    " 500     0     0.450      30.0      60.0  2.117  T30 over 0.600-1.600 s, r2 0.949, curved: T20 1.537",
    "1000     0     0.450      30.0      60.0  1.500  T30 over 0.600-1.300 s, r2 1.000",
  ]))
}

test "two slopes are marked if they make T30 over 10% longer" with scenarios {
  bands = [
    Fade { hz: 250, later_step: 8, noise: 400 },
    Fade { hz: 500, later_step: 15, noise: 400 },
    Fade { hz: 1000, later_step: 16, noise: 400 },
    Fade { hz: 2000, later_step: 8, noise: 500 },
  ]
  with_tool(() => expect_rows(bands, 0, [
    " 250     0     0.450      40.0      50.0  2.410  T30 over 0.600-1.700 s, r2 0.949, curved: T20 1.542",
    " 500     0     0.450      40.0      50.0  1.672  T30 over 0.600-1.400 s, r2 0.995, curved: T20 1.500",
    "1000     0     0.450      40.0      50.0  1.616  T30 over 0.600-1.350 s, r2 0.997",
    "2000     0     0.450      50.0      40.0  1.542  T20 over 0.600-1.100 s, r2 0.998",
  ]))
}

test "a click is fitted, and can get a band marked, until it's struck out" with scenarios {
  bands = [
    Fade { hz: 500, changes: [:held(25, 26, 680)] },
    Fade { hz: 1000, changes: [:lost(25, 26)] },
  ]
  with_tool(() => expect_rows(bands, 1, [
    " 500     0     0.450      30.0      60.0  1.680  T30 over 0.600-1.300 s, r2 0.917, curved: T20 1.500",
    "1000     1     0.450      30.0      60.0  1.500  T30 over 0.600-1.300 s, r2 1.000",
  ]))
}

test "there's no mark if over a third of T20's stretch is lost" with scenarios {
  bands = [
    Fade { hz: 500, later_step: 8, noise: 400, changes: [:lost(16, 19)] },
    Fade { hz: 1000, later_step: 8, noise: 400, changes: [:lost(16, 20)] },
  ]
  with_tool(() => expect_rows(bands, 1, [
    " 500     3     0.450      40.0      50.0  2.404  T30 over 0.600-1.700 s, r2 0.944, curved: T20 1.543",
    "1000     4     0.450      40.0      50.0  2.384  T30 over 0.600-1.700 s, r2 0.945",
  ]))
}

test "a gap in a steady fall isn't taken for the noise" with scenarios {
  bands = [
    Fade { hz: 500, changes: [:lost(16, 36)] },
    Fade { hz: 1000, noise: 600, changes: [:lost(16, 20)] },
  ]
  with_tool(() => expect_rows(bands, 1, [
    " 500    20     0.450      30.0      60.0      -  rejected: damage hides the decay",
    "1000     4     0.450      60.0      30.0      -  rejected: less than 35 dB above the noise",
  ]))
}

test "a band that loses the end of its decay is told that damage hides the noise" with scenarios {
  bands = [
    Fade { hz: 250, length: 36, changes: [:lost(27, 36)] },
    Fade { hz: 500, noise: 600, length: 36, changes: [:lost(30, 35)] },
    Fade { hz: 1000, step: 30, length: 36, changes: [:lost(35, 36)] },
  ]
  with_tool(() => expect_rows(bands, 1, [
    " 250     9         -         -         -      -  rejected: damage hides the noise",
    " 500     5     0.450      60.0      30.0      -  rejected: less than 35 dB above the noise",
    "1000     1     0.450      30.0      60.0  1.000  T30 over 0.550-1.000 s, r2 1.000",
  ]))
}

// This is a known limit. The second band's last two levels differ, so they aren't padding.
test "one level after a gap at the end can count as padding, and cost a band range" with scenarios {
  bands = [
    Fade { hz: 500, length: 42, changes: [:lost(33, 41)] },
    Fade { hz: 1000, length: 42, changes: [:lost(33, 40), :held(40, 41, 301)] },
  ]
  with_tool(() => expect_rows(bands, 1, [
    " 500     8     0.450      47.6      42.4  1.500  T20 over 0.600-1.050 s, r2 1.000",
    "1000     7     0.450      42.2      47.8  1.500  T30 over 0.600-1.300 s, r2 1.000",
  ]))
}
