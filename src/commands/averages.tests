// What `average` prints, as a table and as a sheet, and when it prints nothing.
import server/scenarios { CommandResult, run_command, write_file }
import /src/main { with_tool }
import /src/old_unpacker { OldUnpacker }
import ./fades { Fade }
import ./files {
  booth_file, expect_average, hall_file, small_file, tiny_listing, write_listing, write_listings,
}

const hall_average = """
  average of 1 file
    Hz  used  lost  cutoff s  noise dB  range dB  T60 s  spread s  basis
   500     1     0     0.500      30.0      60.0  1.500         -  T30 over 0.625-1.370 s, r2 1.000
  1000     0     -         -         -         -      -         -  rejected: less than 35 dB above the noise


  """

test "average takes packed files and listings, and counts a file each time" with scenarios {
  with_tool(() => {
    write_file("hall", hall_file())
    write_file("hall.txt", run_command("unpack hall").stdout)
    expect run_command("average hall") == CommandResult { stdout: hall_average }
    expect run_command("average hall hall.txt hall") == CommandResult {
      stdout: hall_average
        .replace("1 file", "3 files")
        .replace(" 500     1", " 500     3")
        .replace("1.500         -", "1.500     0.000"),
    }
  })
}

test "average has report's messages and exit code, but no table after a refusal" with scenarios {
  names = ["hall", "cut", "joined", "gone", "empty", "bad.txt"]
  (first, second) = (each(0..6), each(0..6))
  with_tool(() => {
    write_file("hall", hall_file())
    write_file("cut", small_file()[..36])
    write_file("joined", hall_file()[..1467] + booth_file())
    write_file("empty", "")
    write_file("bad.txt", "interval_us 5000\nhz 500 1000\n900 900\n900\n")
    reported = run_command("report {names[first]} {names[second]}")
    averaged = run_command("average {names[first]} {names[second]}")
    expect averaged.exit_code == reported.exit_code and averaged.stderr == reported.stderr
    expect averaged.stdout.is_empty() == (max(first, second) >= 3)
  })
}

test "a disagreement about one file leaves no average" with scenarios {
  OldUnpacker.unpack.answer_next(none)
  with_tool(() => {
    expect run_command("average small small") == CommandResult {
      exit_code: 4,
      stderr: "decay: small: the unpackers disagree on the header\n",
    }
  })
}

test "average names the first file that differs, unless any is refused" with scenarios {
  with_tool(() => {
    write_file("cut", small_file()[..36])
    write_file("slow", tiny_listing.replace("5000", "5001"))
    write_file("swapped", tiny_listing.replace("500\t1000", "1000 500"))
    expect run_command("average small small swapped slow") == CommandResult {
      exit_code: 2,
      stderr: "decay: swapped: its frequencies, or their order, differ from the first file's\n",
    }

    expect run_command("average small slow swapped cut") == CommandResult {
      exit_code: 2,
      stderr: "decay: cut: damaged, with 3 levels lost and 0 bytes skipped\n"
        + "decay: slow: its interval differs from the first file's\n",
    }

    expect run_command("average small slow gone")
      == CommandResult { exit_code: 2, stderr: "decay: gone: no such file or folder\n" }
  })
}

test "files that differ only in their interval get no table" with scenarios {
  bands = [
    Fade { hz: 500, later_step: 10, noise: 400 },
    Fade { hz: 1000, later_step: 18, noise: 400 },
  ]
  with_tool(() => {
    write_listing("bent.txt", bands)
    write_listing("quick.txt", bands, interval_us: 25_000)
    expect run_command("average bent.txt quick.txt") == CommandResult {
      exit_code: 2,
      stderr: "decay: quick.txt: its interval differs from the first file's\n",
    }
  })
}

test "files may differ in length, loudness and cutoff" with scenarios {
  files: List<List<Fade>> = [
    [Fade { hz: 500 }, Fade { hz: 1000 }],
    [
      Fade { hz: 500, steady: 840, cutoff: 15, noise: 240, length: 80 },
      Fade { hz: 1000, cutoff: 15, step: 16, length: 80 },
    ],
  ]
  with_tool(() => expect_average(files, 0, [
    "  Hz  used  lost  cutoff s  noise dB  range dB  T60 s  spread s  basis",
    " 500     2     0     0.450      28.0      60.0  1.500     0.000  T30 over 0.600-1.300 s, r2 1.000",
    "1000     2     0     0.450      30.0      60.0  1.758     0.265  T30 over 0.600-1.450 s, r2 1.000",
  ]))
}

test "ragged curves get an estimate together, and each file's bands move as one" with scenarios {
  files: List<List<Fade>> = [
    [Fade { hz: 100, changes: [:ragged(12, 34)] }, Fade { hz: 500 }, Fade { hz: 1000 }],
    [
      Fade { hz: 100, cutoff: 12, changes: [:ragged(15, 37)] },
      Fade { hz: 500, cutoff: 12 },
      Fade { hz: 1000, cutoff: 14 },
    ],
  ]
  with_tool(() => expect_average(files, 0, [
    "  Hz  used  lost  cutoff s  noise dB  range dB  T60 s  spread s  basis",
    " 100     2     0     0.450      30.0      60.0  1.500         -  T30 over 0.650-1.350 s, r2 1.000",
    " 500     2     0     0.450      30.0      60.0  1.500     0.000  T30 over 0.600-1.300 s, r2 1.000",
    "1000     2     0     0.500      30.0      60.0  1.500     0.000  T30 over 0.650-1.350 s, r2 1.000",
  ]))
}

fn weak_files() -> List<List<Fade>> {
  [
    [Fade { hz: 125, noise: 600 }, Fade { hz: 250, noise: 600 }, Fade { hz: 500 }],
    [
      Fade { hz: 125, noise: 580 },
      Fade { hz: 250, steady: 400, step: 0 },
      Fade { hz: 500, noise: 600 },
    ],
    [Fade { hz: 125, noise: 560 }, Fade { hz: 250, noise: 600 }, Fade { hz: 500, noise: 500 }],
  ]
}

test "a band with no usable curve is still reported" with scenarios {
  with_tool(() => expect_average(weak_files(), 0, [
    " Hz  used  lost  cutoff s  noise dB  range dB  T60 s  spread s  basis",
    "125     0     -         -         -         -      -         -  rejected: less than 35 dB above the noise",
    "250     0     -         -         -         -      -         -  rejected: no curve is usable",
    "500     2     0     0.450      47.0      43.0  1.500     0.000  T20 over 0.600-1.050 s, r2 1.000",
  ]))
}

fn files_with_gaps() -> List<List<Fade>> {
  [
    [
      Fade { hz: 500, steady: 960, changes: [:lost(16, 19)] },
      Fade { hz: 1000, step: 16, changes: [:lost(8, 11)] },
    ],
    [Fade { hz: 500, cutoff: 11 }, Fade { hz: 1000, cutoff: 11 }],
  ]
}

test "a mean has the gaps of just the curves that it uses" with scenarios {
  with_tool(() => expect_average(files_with_gaps(), 1, [
    "  Hz  used  lost  cutoff s  noise dB  range dB  T60 s  spread s  basis",
    " 500     2     3     0.450      30.0      64.0  1.500     0.000  T30 over 0.600-1.300 s, r2 1.000",
    "1000     1     0     0.550      30.0      60.0  1.500         -  T30 over 0.700-1.400 s, r2 1.000",
  ]))
}

test "a mean can be curved, and padding lends it no range" with scenarios {
  files: List<List<Fade>> = [
    [Fade { hz: 250, step: 30 }, Fade { hz: 500, noise: 500, changes: [:held(50, 70, 0)] }],
    [Fade { hz: 250, steady: 700, step: 10 }, Fade { hz: 500 }],
  ]
  with_tool(() => expect_average(files, 0, [
    " Hz  used  lost  cutoff s  noise dB  range dB  T60 s  spread s  basis",
    "250     2     0     0.450      30.0      57.0  1.339     1.414  T30 over 0.550-1.200 s, r2 0.982, curved: T20 1.097",
    "500     2     0     0.450      47.0      43.0  1.500     0.000  T20 over 0.600-1.050 s, r2 1.000",
  ]))
}

test "an average's sheet has no figures for a band with no usable curve" with scenarios {
  with_tool(() => {
    expect run_command("average --csv {write_listings(weak_files())}") == CommandResult {
      stdout: """
        hz,used,lost,t60_s,spread_s,method,note
        125,0,,,,,less than 35 dB above the noise
        250,0,,,,,no curve is usable
        500,2,0,1.500,0.000,T20,

        """,
    }
  })
}

test "an average's sheet counts the mean's gaps, and has no spread for one curve" with scenarios {
  with_tool(() => {
    expect run_command("average {write_listings(files_with_gaps())} --csv") == CommandResult {
      exit_code: 1,
      stdout: """
        hz,used,lost,t60_s,spread_s,method,note
        500,2,3,1.500,0.000,T30,
        1000,1,0,1.500,,T30,

        """,
      stderr: "decay: 0.txt: damaged, with 6 levels lost and 0 bytes skipped\n",
    }
  })
}

test "an average's sheet marks a curved mean in its note" with scenarios {
  with_tool(() => {
    write_listing("fast", [Fade { hz: 250, step: 30 }])
    write_listing("slow", [Fade { hz: 250, steady: 700, step: 10 }])
    expect run_command("average fast --csv slow") == CommandResult {
      stdout: """
        hz,used,lost,t60_s,spread_s,method,note
        250,2,0,1.339,1.414,T30,curved: T20 1.097

        """,
    }
  })
}

test "files that differ get no sheet, and no header" with scenarios {
  bands = [Fade { hz: 500 }, Fade { hz: 1000 }]
  with_tool(() => {
    write_listing("a.txt", bands)
    write_listing("swapped.txt", bands.reversed())
    expect run_command("average --csv a.txt swapped.txt") == CommandResult {
      exit_code: 2,
      stderr: "decay: swapped.txt: its frequencies, or their order, differ from the first file's\n",
    }
  })
}
