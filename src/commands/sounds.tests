// Which sound is measured, where there are dropouts, knocks or gaps.
import server/scenarios { CommandResult, run_command }
import /src/main { with_tool }
import ./fades { Change, Fade, burst }
import ./files { expect_rows, write_listing }

// At 10 ms a level, this source runs for 2 s, and peaks near its start.
fn long_source(hz: u16, step: Int, changes: [Change]) -> Fade {
  Fade { hz, cutoff: 200, step, length: 450, changes: [Change.held(20, 23, 902)] + changes }
}

test "a dropout isn't measured in place of the room" with scenarios {
  bands = [
    long_source(500, 4, [:replaced(100, List.filled_by(20, at => 878 - 22 * at))]),
    long_source(1000, 5, [:held(115, 118, 300)]),
  ]
  with_tool(() => {
    write_listing("mute.txt", bands, interval_us: 10_000)
    expect run_command("report --csv mute.txt") == CommandResult {
      stdout: """
        file,hz,lost,t60_s,method,note
        mute.txt,500,0,1.500,T30,
        mute.txt,1000,0,1.200,T30,

        """,
    }
  })
}

test "a dropout in one file of twelve doesn't move their average" with scenarios {
  dropout = Change.held(160, 163, 300)
  whole = [long_source(500, 4, []), long_source(1000, 5, [])]
  broken = [long_source(500, 4, [dropout]), long_source(1000, 5, [dropout])]
  with_tool(() => {
    write_listing("a.txt", whole, interval_us: 10_000)
    write_listing("b.txt", broken, interval_us: 10_000)
    expect run_command("average --csv b.txt{" a.txt".repeat(11)}") == CommandResult {
      stdout: """
        hz,used,lost,t60_s,spread_s,method,note
        500,12,0,1.500,0.000,T30,
        1000,12,0,1.200,0.000,T30,

        """,
    }
  })
}

// The first sound has faded at 26, and half a second is 10 levels.
test "a sound has come back only if it's within 5 dB, in under half a second" with scenarios {
  first = Fade { hz: 250, cutoff: 19, step: 40, length: 130 }
  bands = [
    Fade { ..first, changes: [burst(on: 35, off: 64, steady: 880, step: 20)] },
    Fade { ..first, hz: 500, changes: [burst(on: 36, off: 65, steady: 880, step: 20)] },
    Fade { ..first, hz: 1000, changes: [burst(on: 35, off: 64, steady: 849, step: 20)] },
  ]
  with_tool(() => expect_rows(bands, 0, [
    " 250     0     3.200      30.0      58.0  1.500  T30 over 3.350-4.050 s, r2 1.000",
    " 500     0     0.950      30.0      60.0  0.750  T30 over 1.050-1.350 s, r2 1.000",
    "1000     0     0.950      30.0      60.0  0.750  T30 over 1.050-1.350 s, r2 1.000",
  ]))
}

test "a louder sound that's on for a quarter of a second isn't a knock" with scenarios {
  source = Fade { hz: 500, cutoff: 19, length: 120 }
  bands = [
    Fade { ..source, changes: [burst(on: 70, off: 74, steady: 980, step: 40)] },
    Fade { ..source, hz: 1000, changes: [burst(on: 70, off: 75, steady: 980, step: 40)] },
  ]
  with_tool(() => expect_rows(bands, 0, [
    " 500     0     0.950      30.0      60.0  1.500  T30 over 1.100-1.800 s, r2 1.000",
    "1000     0     3.750      30.0      68.0  0.750  T30 over 3.850-4.150 s, r2 1.000",
  ]))
}

test "a knock isn't measured in place of the source" with scenarios {
  knock = burst(on: 450, off: 452, steady: 980, step: 22)
  band = Fade { ..long_source(1000, 4, [knock]), length: 600 }
  with_tool(
    () => expect_rows(
      [band],
      0,
      ["1000     0     2.000      30.0      60.0  1.500  T30 over 2.130-2.870 s, r2 1.000"],
      interval_us: 10_000,
    )
  )
}

test "a lone bang is measured, and so is the louder of two long bursts" with scenarios {
  softer = burst(on: 350, off: 450, steady: 850, step: 5)
  bands = [
    Fade { hz: 500, cutoff: 54, step: 4, length: 700, changes: [:held(0, 50, 300)] },
    Fade { hz: 1000, cutoff: 100, step: 4, length: 700, changes: [softer] },
  ]
  with_tool(
    () => expect_rows(
      bands,
      0,
      [
        " 500     0     0.540      30.0      60.0  1.500  T30 over 0.670-1.410 s, r2 1.000",
        "1000     0     1.000      30.0      60.0  1.500  T30 over 1.130-1.870 s, r2 1.000",
      ],
      interval_us: 10_000,
    )
  )
}

test "a band that lost only the first half of its source keeps its time" with scenarios {
  band = Fade { hz: 1000, cutoff: 200, step: 4, length: 600, changes: [:lost(0, 100)] }
  with_tool(
    () => expect_rows(
      [band],
      1,
      ["1000   100     2.000      30.0      60.0  1.500  T30 over 2.130-2.870 s, r2 1.000"],
      interval_us: 10_000,
    )
  )
}

test "half a second of a source has to survive a gap" with scenarios {
  bands = [
    Fade { hz: 500, cutoff: 30, length: 90, changes: [:lost(0, 20)] },
    Fade { hz: 1000, cutoff: 30, length: 90, changes: [:lost(0, 21)] },
  ]
  with_tool(() => expect_rows(bands, 1, [
    " 500    20     1.500      30.0      60.0  1.500  T30 over 1.650-2.350 s, r2 1.000",
    "1000    21         -      30.0         -      -  rejected: damage may hide the cutoff",
  ]))
}
