// These tests run the real main, and the real C code, on a simulated machine.
import server/scenarios { CommandResult, run_command, start_command, write_file }
import ./commands/fades { Change, Fade, burst }
import ./old_packer { OldPacker }
import ./old_unpacker { OldBand, OldRecord, OldUnpacker }
import ./rooms { Room }

fn small_file() -> List<u8> { OldPacker.pack(5000, [500, 1000], [900, 897, 893, 3, 0, -4]) }

fn with_tool(scene: fn()) {
  scenarios.run(main, autostart: false, () => {
    write_file("small", small_file())
    scene()
  })
}

fn write_listing(name: Str, fades: [Fade], interval_us: u32 = 50_000) {
  bands = fades.map(fade => fade.band())
  write_file(name, list_levels(Record { interval_us, bands, skipped_bytes: 0 }))
}

// Returns the names of listings of these bands.
fn write_listings(files: [List<Fade>]) -> Text {
  names = List.filled_by(files.size, at => "{at}.txt")
  for at, bands in files { write_listing(names[at], bands) }
  names.join(" ")
}

// Reports on a listing of these bands.
fn expect_rows(bands: [Fade], exit_code: u8, rows: [Str], interval_us: u32 = 50_000) {
  titles = "  Hz  lost  cutoff s  noise dB  range dB  T60 s  basis"
  write_listing("room.txt", bands, interval_us)
  result = run_command("report room.txt")
  expect result.stdout == "room.txt\n{titles}\n{rows.join("\n")}\n\n"
  expect result.exit_code == exit_code and result.stderr.contains("damaged") == (exit_code == 1)
}

// Averages listings of these bands, with 50 ms between levels. Only the first may be damaged.
fn expect_average(files: [List<Fade>], exit_code: u8, lines: [Str]) {
  result = run_command("average {write_listings(files)}")
  expect result.stdout == "average of {files.size} files\n{lines.join("\n")}\n\n"
  expect result.exit_code == exit_code
  expect result.stderr.contains("0.txt: damaged") == (exit_code == 1)
}

test "unpack prints every level" with scenarios {
  with_tool(() => {
    expect run_command("unpack small")
      == CommandResult { stdout: "interval_us 5000\nhz 500 1000\n900 3\n897 0\n893 -4\n" }
  })
}

test "unpack marks lost levels, and exits with 1" with scenarios {
  var file = small_file()
  file[35] = 0  // This is the second difference of the first band.
  with_tool(() => {
    write_file("worn", file)
    expect run_command("unpack worn") == CommandResult {
      exit_code: 1,
      stdout: "interval_us 5000\nhz 500 1000\n900 3\n897 0\n? -4\n",
      stderr: "decay: worn: damaged, with 1 level lost and 1 byte skipped\n",
    }
  })
}

test "a stray byte is damage, even though no level is lost" with scenarios {
  var file = small_file()
  file.insert(each(19, 36, file.size), 0)  // That's before, between or after the two runs.
  with_tool(() => {
    write_file("stray", file)
    expect run_command("unpack stray") == CommandResult {
      exit_code: 1,
      stdout: "interval_us 5000\nhz 500 1000\n900 3\n897 0\n893 -4\n",
      stderr: "decay: stray: damaged, with 0 levels lost and 1 byte skipped\n",
    }
  })
}

test "a missing run is damage, even though no byte is skipped" with scenarios {
  with_tool(() => {
    write_file("cut", small_file()[..36])
    expect run_command("unpack cut") == CommandResult {
      exit_code: 1,
      stdout: "interval_us 5000\nhz 500 1000\n900 ?\n897 ?\n893 ?\n",
      stderr: "decay: cut: damaged, with 3 levels lost and 0 bytes skipped\n",
    }
  })
}

test "a file that can't be read exits with 2" with scenarios {
  with_tool(() => {
    write_file("empty", "")
    expect run_command("unpack empty") == CommandResult {
      exit_code: 2,
      stderr: "decay: empty: not a decay record, or its header is damaged\n",
    }

    expect run_command("unpack gone")
      == CommandResult { exit_code: 2, stderr: "decay: gone: no such file or folder\n" }
  })
}

test "a wrong command line exits with 2" with scenarios {
  with_tool(() => {
    for command in ["", "report", "average", "unpack small small", "pack small"] {
      expect run_command(command) is CommandResult { exit_code: 2, stdout: "", .. }
    }

    for command in ["report --csv", "average --csv", "unpack --csv small", "unpack small --csv"] {
      expect run_command(command) is CommandResult { exit_code: 2, stdout: "", .. }
    }
  })
}

test "lost output exits with 3" with scenarios {
  command = each("unpack", "average", "average --csv")
  with_tool(() => {
    process = start_command("{command} small")
    process.close_output()
    expect process.wait_for_exit(1m) == 3
  })
}

test "report reads no more files once its output is lost" with scenarios {
  command = each("report", "report --csv")
  with_tool(() => {
    process = start_command("{command} small small")
    process.close_output()
    expect process.wait_for_exit(1m) == 3
  })

  expect OldUnpacker.unpack.calls.size == 1
}

test "if the unpackers disagree, nothing is printed" with scenarios {
  bands: List<OldBand> = [
    OldBand { hz: 500, levels: [900, 897, 893] },
    OldBand { hz: 1000, levels: [3, 1, -4] },
  ]
  command = each("unpack", "report", "average", "report --csv", "average --csv")
  OldUnpacker.unpack.answer_next(OldRecord { interval_us: 5000, bands })
  with_tool(() => {
    expect run_command("{command} small") == CommandResult {
      exit_code: 4,
      stderr: "decay: small: the unpackers disagree on level 1 at 1000 Hz (new: 0, old: 1)\n",
    }
  })
}

test "a disagreement says which unpacker lost the level" with scenarios {
  (size, theirs, message) =
    each((53, old_unpacker.lost, "new: 3, old: lost"), (36, i16(3), "new: lost, old: 3"))
  bands: List<OldBand> = [
    OldBand { hz: 500, levels: [900, 897, 893] },
    OldBand { hz: 1000, levels: [theirs, 0, -4] },
  ]
  OldUnpacker.unpack.answer_next(OldRecord { interval_us: 5000, bands })
  with_tool(() => {
    write_file("small", small_file()[..size])
    expect run_command("unpack small") == CommandResult {
      exit_code: 4,
      stderr: "decay: small: the unpackers disagree on level 0 at 1000 Hz ({message})\n",
    }
  })
}

type FailingUnpacker {}

FailingUnpacker is OldUnpacker {
  fn unpack(self, _file: [u8]) -> OldRecord? { fail glue.LibraryError { message: "out of memory" } }
}

test "if the old unpacker fails, nothing is printed"
    with scenarios, OldUnpacker = FailingUnpacker {} {
  with_tool(() => {
    expect run_command("report small")
      == CommandResult { exit_code: 2, stderr: "decay: small: old unpacker: out of memory\n" }
  })
}

fn hall_file() -> List<u8> {
  levels = Room {}.levels() + Room { noise_db: 60.0 }.levels()
  OldPacker.pack(rooms.interval_us, [500, 1000], levels.filter_map(level => level))
}

const hall_report = """
  hall
    Hz  lost  cutoff s  noise dB  range dB  T60 s  basis
   500     0     0.500      30.0      60.0  1.500  T30 over 0.625-1.370 s, r2 1.000
  1000     0     0.500      60.0      30.0      -  rejected: less than 35 dB above the noise


  """

test "report shows estimates and rejected bands" with scenarios {
  with_tool(() => {
    write_file("hall", hall_file())
    expect run_command("report hall") == CommandResult { stdout: hall_report }
  })
}

test "a file's name can't send control characters to the terminal" with scenarios {
  name = "hall{Char(u8(27))}\tb"  // std/cli escapes the first of these, but not the tab.
  with_tool(() => {
    write_file(name, hall_file())
    expect run_command("report '{name}'")
      == CommandResult { stdout: hall_report.replace("hall", "hall\\x1b\u{FFFD}b") }
  })
}

test "report goes on past a file that it can't read" with scenarios {
  with_tool(() => {
    write_file("hall", hall_file())
    expect run_command("report hall gone hall") == CommandResult {
      exit_code: 2,
      stdout: hall_report + hall_report,
      stderr: "decay: gone: no such file or folder\n",
    }
  })
}

test "with several files, the exit code is the highest, in any order" with scenarios {
  names_by_code = ["small", "cut", "gone"]
  codes = [each(0..3), each(0..3), each(0..3)]
  names = codes.map(code => names_by_code[code]).join(" ")
  with_tool(() => {
    write_file("cut", small_file()[..36])
    expect Int(run_command("report {names}").exit_code) == codes.max()
  })
}

test "a disagreement outranks a later file that's unreadable" with scenarios {
  OldUnpacker.unpack.answer_next(none)
  with_tool(() => {
    write_file("hall", hall_file())
    expect run_command("report small gone hall") == CommandResult {
      exit_code: 4,
      stdout: hall_report,
      stderr: "decay: small: the unpackers disagree on the header\n"
        + "decay: gone: no such file or folder\n",
    }
  })
}

test "a disagreement outranks output that's lost later" with scenarios {
  OldUnpacker.unpack.answer_next(none)
  with_tool(() => {
    process = start_command("report small small")
    process.close_output()
    expect process.wait_for_exit(1m) == 4
  })
}

test "a damaged difference in the stretch doesn't change the estimate" with scenarios {
  var file = hall_file()
  file[19 + 5 * 46 + 15] ^= 0x40  // This would add 6.4 dB to level 161 and the rest of its run.
  with_tool(() => {
    write_file("hall", file)
    expect run_command("report hall") == CommandResult {
      exit_code: 1,
      stdout: hall_report.replace(" 500     0", " 500    31"),
      stderr: "decay: hall: damaged, with 31 levels lost and 31 bytes skipped\n",
    }
  })
}

// A record of other bands, in a room that rings for a third as long as the hall.
fn booth_file() -> List<u8> {
  levels = Room { seconds: 0.5 }.levels().filter_map(level => level)
  OldPacker.pack(rooms.interval_us, [4000, 8000], levels + levels)
}

test "a band that was cut off doesn't get the next record's estimate" with scenarios {
  with_tool(() => {
    write_file("hall", hall_file()[..1467] + booth_file())  // The first band ends there.
    result = run_command("report hall")
    expect result.exit_code == 1
    expect result.stderr == "decay: hall: damaged, with 1,000 levels lost and 2,915 bytes skipped\n"
    expect result.stdout.lines()[3]
      == "1000  1000         -         -         -      -  rejected: damage hides the noise"
  })
}

// The cut is anywhere after the hall's header, and the bytes before the next record are any.
type Cut = Int where 19 <= it <= 2915

test "another record never changes a record's report" (cut: Cut, between: List<u8>) with scenarios {
  first = concat([hall_file()[..cut], between])
  with_tool(() => {
    write_file("hall", first)
    alone = run_command("report hall")
    write_file("hall", first + booth_file())
    joined = run_command("report hall")
    expect joined.stdout == alone.stdout and joined.exit_code == 1
  })
}

const tiny_listing = "interval_us 5000\r\nhz 500\t1000\r\n900  -2000\r\n897 2000"

test "report takes a listing, and goes on past a bad one" with scenarios {
  with_tool(() => {
    write_file("take.wav", "RIFF....WAVEfmt ")
    write_file("loud.txt", "interval_us 5000\nhz 500\n2001\n")
    write_file("short.txt", "interval_us 5000\nhz 500 1000\n900 850\n897\n894 851\n")
    write_file("tiny.txt", tiny_listing)
    expect run_command("report take.wav loud.txt short.txt tiny.txt") == CommandResult {
      exit_code: 2,
      stdout: """
        tiny.txt
          Hz  lost  cutoff s  noise dB  range dB  T60 s  basis
         500     0         -         -         -      -  rejected: the record is too short
        1000     0         -         -         -      -  rejected: the record is too short


        """,
      stderr: """
        decay: take.wav: not a decay record, or its header is damaged
        decay: loud.txt: line 3: expected a level from -2000 to 2000, or ?, for each band
        decay: short.txt: line 4: expected a level from -2000 to 2000, or ?, for each band

        """,
    }
  })
}

test "unpack takes no listing, and nor does report if anything comes before it" with scenarios {
  (command, before) = each(("unpack", ""), ("report", " "), ("report", "\u{FEFF}"))
  with_tool(() => {
    write_file("tiny.txt", before + tiny_listing)
    expect run_command("{command} tiny.txt") == CommandResult {
      exit_code: 2,
      stderr: "decay: tiny.txt: not a decay record, or its header is damaged\n",
    }
  })
}

test "a ? in a listing is damage, and the old unpacker isn't asked" with scenarios {
  with_tool(() => {
    write_file("struck.rdr", tiny_listing.replace("897", "?"))
    result = run_command("report struck.rdr")
    expect result.exit_code == 1
    expect result.stderr == "decay: struck.rdr: damaged, with 1 level lost and 0 bytes skipped\n"
  })

  expect OldUnpacker.unpack.calls.is_empty()
}

// This is anywhere after the hall's header.
type Offset = Int where 19 <= it < 2915

test "a record, whole or damaged, has the same report as its listing" (
  damage: List<(Offset, u8)>,
  cut: Cut?,
) with scenarios {
  var file = hall_file()
  for (at, byte) in damage { file[at] = byte }
  if cut is some(size) { file.truncate(size) }
  with_tool(() => {
    write_file("hall", file)
    packed = run_command("report hall")
    listing = run_command("unpack hall").stdout
    write_file("hall", listing)
    listed = run_command("report hall")
    expect listed.stdout == packed.stdout
    expect listed.exit_code == if listing.has('?') { 1 } else { 0 }
  })
}

test "a decay that a fan bends is marked" with scenarios {
  fan: List<Int> = [
    761, 741, 721, 702, 683, 665, 648, 632, 618, 605, 595, 588, 582, 578, 575, 573, 572,
    543, 514, 485, 456, 429, 402, 378, 356, 338, 324, 315, 309, 305, 303, 302, 301, 301,
  ]
  bands = [Fade { hz: 500, changes: [:replaced(16, fan)] }, Fade { hz: 1000 }]
  with_tool(() => expect_rows(bands, 0, [
    " 500     0     0.450      30.0      60.0  2.117  T30 over 0.600-1.600 s, r2 0.949, curved: T20 1.537",
    "1000     0     0.450      30.0      60.0  1.500  T30 over 0.600-1.300 s, r2 1.000",
  ]))
}

test "two slopes are marked if they make T30 over 10% longer" with scenarios {
  bands = [
    Fade { hz: 250, later_step: 8, noise: 400 },
    Fade { hz: 500, later_step: 15, noise: 400 },
    Fade { hz: 1000, later_step: 16, noise: 400 },
    Fade { hz: 2000, later_step: 8, noise: 500 },
  ]
  with_tool(() => expect_rows(bands, 0, [
    " 250     0     0.450      40.0      50.0  2.410  T30 over 0.600-1.700 s, r2 0.949, curved: T20 1.542",
    " 500     0     0.450      40.0      50.0  1.672  T30 over 0.600-1.400 s, r2 0.995, curved: T20 1.500",
    "1000     0     0.450      40.0      50.0  1.616  T30 over 0.600-1.350 s, r2 0.997",
    "2000     0     0.450      50.0      40.0  1.542  T20 over 0.600-1.100 s, r2 0.998",
  ]))
}

test "a click is fitted, and can get a band marked, until it's struck out" with scenarios {
  bands = [
    Fade { hz: 500, changes: [:held(25, 26, 680)] },
    Fade { hz: 1000, changes: [:lost(25, 26)] },
  ]
  with_tool(() => expect_rows(bands, 1, [
    " 500     0     0.450      30.0      60.0  1.680  T30 over 0.600-1.300 s, r2 0.917, curved: T20 1.500",
    "1000     1     0.450      30.0      60.0  1.500  T30 over 0.600-1.300 s, r2 1.000",
  ]))
}

test "there's no mark if over a third of T20's stretch is lost" with scenarios {
  bands = [
    Fade { hz: 500, later_step: 8, noise: 400, changes: [:lost(16, 19)] },
    Fade { hz: 1000, later_step: 8, noise: 400, changes: [:lost(16, 20)] },
  ]
  with_tool(() => expect_rows(bands, 1, [
    " 500     3     0.450      40.0      50.0  2.404  T30 over 0.600-1.700 s, r2 0.944, curved: T20 1.543",
    "1000     4     0.450      40.0      50.0  2.384  T30 over 0.600-1.700 s, r2 0.945",
  ]))
}

test "a gap in a steady fall isn't taken for the noise" with scenarios {
  bands = [
    Fade { hz: 500, changes: [:lost(16, 36)] },
    Fade { hz: 1000, noise: 600, changes: [:lost(16, 20)] },
  ]
  with_tool(() => expect_rows(bands, 1, [
    " 500    20     0.450      30.0      60.0      -  rejected: damage hides the decay",
    "1000     4     0.450      60.0      30.0      -  rejected: less than 35 dB above the noise",
  ]))
}

test "a band that loses the end of its decay is told that damage hides the noise" with scenarios {
  bands = [
    Fade { hz: 250, length: 36, changes: [:lost(27, 36)] },
    Fade { hz: 500, noise: 600, length: 36, changes: [:lost(30, 35)] },
    Fade { hz: 1000, step: 30, length: 36, changes: [:lost(35, 36)] },
  ]
  with_tool(() => expect_rows(bands, 1, [
    " 250     9         -         -         -      -  rejected: damage hides the noise",
    " 500     5     0.450      60.0      30.0      -  rejected: less than 35 dB above the noise",
    "1000     1     0.450      30.0      60.0  1.000  T30 over 0.550-1.000 s, r2 1.000",
  ]))
}

const hall_average = """
  average of 1 file
    Hz  used  lost  cutoff s  noise dB  range dB  T60 s  spread s  basis
   500     1     0     0.500      30.0      60.0  1.500         -  T30 over 0.625-1.370 s, r2 1.000
  1000     0     -         -         -         -      -         -  rejected: less than 35 dB above the noise


  """

test "average takes packed files and listings, and counts a file each time" with scenarios {
  with_tool(() => {
    write_file("hall", hall_file())
    write_file("hall.txt", run_command("unpack hall").stdout)
    expect run_command("average hall") == CommandResult { stdout: hall_average }
    expect run_command("average hall hall.txt hall") == CommandResult {
      stdout: hall_average
        .replace("1 file", "3 files")
        .replace(" 500     1", " 500     3")
        .replace("1.500         -", "1.500     0.000"),
    }
  })
}

test "average has report's messages and exit code, but no table after a refusal" with scenarios {
  names = ["hall", "cut", "joined", "gone", "empty", "bad.txt"]
  (first, second) = (each(0..6), each(0..6))
  with_tool(() => {
    write_file("hall", hall_file())
    write_file("cut", small_file()[..36])
    write_file("joined", hall_file()[..1467] + booth_file())
    write_file("empty", "")
    write_file("bad.txt", "interval_us 5000\nhz 500 1000\n900 900\n900\n")
    reported = run_command("report {names[first]} {names[second]}")
    averaged = run_command("average {names[first]} {names[second]}")
    expect averaged.exit_code == reported.exit_code and averaged.stderr == reported.stderr
    expect averaged.stdout.is_empty() == (max(first, second) >= 3)
  })
}

test "a disagreement about one file leaves no average" with scenarios {
  OldUnpacker.unpack.answer_next(none)
  with_tool(() => {
    expect run_command("average small small") == CommandResult {
      exit_code: 4,
      stderr: "decay: small: the unpackers disagree on the header\n",
    }
  })
}

test "average names the first file that differs, unless any is refused" with scenarios {
  with_tool(() => {
    write_file("cut", small_file()[..36])
    write_file("slow", tiny_listing.replace("5000", "5001"))
    write_file("swapped", tiny_listing.replace("500\t1000", "1000 500"))
    expect run_command("average small small swapped slow") == CommandResult {
      exit_code: 2,
      stderr: "decay: swapped: its frequencies, or their order, differ from the first file's\n",
    }

    expect run_command("average small slow swapped cut") == CommandResult {
      exit_code: 2,
      stderr: "decay: cut: damaged, with 3 levels lost and 0 bytes skipped\n"
        + "decay: slow: its interval differs from the first file's\n",
    }

    expect run_command("average small slow gone")
      == CommandResult { exit_code: 2, stderr: "decay: gone: no such file or folder\n" }
  })
}

test "files may differ in length, loudness and cutoff" with scenarios {
  files: List<List<Fade>> = [
    [Fade { hz: 500 }, Fade { hz: 1000 }],
    [
      Fade { hz: 500, steady: 840, cutoff: 15, noise: 240, length: 80 },
      Fade { hz: 1000, cutoff: 15, step: 16, length: 80 },
    ],
  ]
  with_tool(() => expect_average(files, 0, [
    "  Hz  used  lost  cutoff s  noise dB  range dB  T60 s  spread s  basis",
    " 500     2     0     0.450      28.0      60.0  1.500     0.000  T30 over 0.600-1.300 s, r2 1.000",
    "1000     2     0     0.450      30.0      60.0  1.758     0.265  T30 over 0.600-1.450 s, r2 1.000",
  ]))
}

test "ragged curves get an estimate together, and each file's bands move as one" with scenarios {
  files: List<List<Fade>> = [
    [Fade { hz: 100, changes: [:ragged(12, 34)] }, Fade { hz: 500 }, Fade { hz: 1000 }],
    [
      Fade { hz: 100, cutoff: 12, changes: [:ragged(15, 37)] },
      Fade { hz: 500, cutoff: 12 },
      Fade { hz: 1000, cutoff: 14 },
    ],
  ]
  with_tool(() => expect_average(files, 0, [
    "  Hz  used  lost  cutoff s  noise dB  range dB  T60 s  spread s  basis",
    " 100     2     0     0.450      30.0      60.0  1.500         -  T30 over 0.650-1.350 s, r2 1.000",
    " 500     2     0     0.450      30.0      60.0  1.500     0.000  T30 over 0.600-1.300 s, r2 1.000",
    "1000     2     0     0.500      30.0      60.0  1.500     0.000  T30 over 0.650-1.350 s, r2 1.000",
  ]))
}

fn weak_files() -> List<List<Fade>> {
  [
    [Fade { hz: 125, noise: 600 }, Fade { hz: 250, noise: 600 }, Fade { hz: 500 }],
    [
      Fade { hz: 125, noise: 580 },
      Fade { hz: 250, steady: 400, step: 0 },
      Fade { hz: 500, noise: 600 },
    ],
    [Fade { hz: 125, noise: 560 }, Fade { hz: 250, noise: 600 }, Fade { hz: 500, noise: 500 }],
  ]
}

test "a band with no usable curve is still reported" with scenarios {
  with_tool(() => expect_average(weak_files(), 0, [
    " Hz  used  lost  cutoff s  noise dB  range dB  T60 s  spread s  basis",
    "125     0     -         -         -         -      -         -  rejected: less than 35 dB above the noise",
    "250     0     -         -         -         -      -         -  rejected: no curve is usable",
    "500     2     0     0.450      47.0      43.0  1.500     0.000  T20 over 0.600-1.050 s, r2 1.000",
  ]))
}

fn files_with_gaps() -> List<List<Fade>> {
  [
    [
      Fade { hz: 500, steady: 960, changes: [:lost(16, 19)] },
      Fade { hz: 1000, step: 16, changes: [:lost(8, 11)] },
    ],
    [Fade { hz: 500, cutoff: 11 }, Fade { hz: 1000, cutoff: 11 }],
  ]
}

test "a mean has the gaps of just the curves that it uses" with scenarios {
  with_tool(() => expect_average(files_with_gaps(), 1, [
    "  Hz  used  lost  cutoff s  noise dB  range dB  T60 s  spread s  basis",
    " 500     2     3     0.450      30.0      64.0  1.500     0.000  T30 over 0.600-1.300 s, r2 1.000",
    "1000     1     0     0.550      30.0      60.0  1.500         -  T30 over 0.700-1.400 s, r2 1.000",
  ]))
}

test "a mean can be curved, and padding lends it no range" with scenarios {
  files: List<List<Fade>> = [
    [Fade { hz: 250, step: 30 }, Fade { hz: 500, noise: 500, changes: [:held(50, 70, 0)] }],
    [Fade { hz: 250, steady: 700, step: 10 }, Fade { hz: 500 }],
  ]
  with_tool(() => expect_average(files, 0, [
    " Hz  used  lost  cutoff s  noise dB  range dB  T60 s  spread s  basis",
    "250     2     0     0.450      30.0      57.0  1.339     1.414  T30 over 0.550-1.200 s, r2 0.982, curved: T20 1.097",
    "500     2     0     0.450      47.0      43.0  1.500     0.000  T20 over 0.600-1.050 s, r2 1.000",
  ]))
}

fn write_longer_listing(name: Str) {
  write_listing(name, [
    Fade { hz: 500, steady: 840, cutoff: 15, noise: 240, length: 80 },
    Fade { hz: 1000, cutoff: 15, step: 16, length: 80 },
  ])
}

test "a sheet has one header and then each file's bands, wherever --csv comes" with scenarios {
  arguments = each("--csv b.txt a.txt", "b.txt --csv a.txt", "b.txt a.txt --csv")
  with_tool(() => {
    write_listing("a.txt", [Fade { hz: 500 }, Fade { hz: 1000 }])
    write_longer_listing("b.txt")
    expect run_command("report {arguments}") == CommandResult {
      stdout: """
        file,hz,lost,t60_s,method,note
        b.txt,500,0,1.500,T30,
        b.txt,1000,0,1.875,T30,
        a.txt,500,0,1.500,T30,
        a.txt,1000,0,1.500,T30,

        """,
    }
  })
}

test "a sheet gives a rejected band its reason and no time" with scenarios {
  with_tool(() => {
    fades = [Fade { hz: 125, noise: 600 }, Fade { hz: 250, noise: 600 }, Fade { hz: 500 }]
    write_listing("a.txt", fades)
    write_listing("cut.txt", [
      Fade { hz: 250, length: 36, changes: [:lost(27, 36)] },
      Fade { hz: 500, noise: 600, length: 36, changes: [:lost(30, 35)] },
      Fade { hz: 1000, step: 30, length: 36, changes: [:lost(35, 36)] },
    ])
    expect run_command("report a.txt --csv cut.txt") == CommandResult {
      exit_code: 1,
      stdout: """
        file,hz,lost,t60_s,method,note
        a.txt,125,0,,,less than 35 dB above the noise
        a.txt,250,0,,,less than 35 dB above the noise
        a.txt,500,0,1.500,T30,
        cut.txt,250,9,,,damage hides the noise
        cut.txt,500,5,,,less than 35 dB above the noise
        cut.txt,1000,1,1.000,T30,

        """,
      stderr: "decay: cut.txt: damaged, with 15 levels lost and 0 bytes skipped\n",
    }
  })
}

test "a sheet marks a curved decay in its note" with scenarios {
  with_tool(() => {
    write_listing("room", [
      Fade { hz: 500, later_step: 15, noise: 400 },
      Fade { hz: 1000, later_step: 16, noise: 400 },
      Fade { hz: 2000, later_step: 8, noise: 500 },
    ])
    expect run_command("report --csv room") == CommandResult {
      stdout: """
        file,hz,lost,t60_s,method,note
        room,500,0,1.672,T30,curved: T20 1.500
        room,1000,0,1.616,T30,
        room,2000,0,1.542,T20,

        """,
    }
  })
}

test "a sheet quotes a name with a comma or a double quote" with scenarios {
  with_tool(() => {
    write_listing("hall, left.txt", [Fade { hz: 500 }, Fade { hz: 1000 }])
    write_longer_listing(`6" foam.txt`)
    write_file("seat 2.txt", tiny_listing)
    expect run_command(`report 'hall, left.txt' '6" foam.txt' 'seat 2.txt' --csv`)
      == CommandResult {
        stdout: """
          file,hz,lost,t60_s,method,note
          "hall, left.txt",500,0,1.500,T30,
          "hall, left.txt",1000,0,1.500,T30,
          "6"" foam.txt",500,0,1.500,T30,
          "6"" foam.txt",1000,0,1.875,T30,
          seat 2.txt,500,0,,,the record is too short
          seat 2.txt,1000,0,,,the record is too short

          """,
      }
  })
}

test "a sheet shows a name as the table's title does, on one line" with scenarios {
  name = each("a\nb", "a\rb", "a\tb", "a\u{2028}b", "\u{FEFF}a", " a ", "=1+1")
  with_tool(() => {
    write_file(name, small_file())
    shown = run_command("report '{name}'").stdout
    (title, _) = shown.cut('\n')
    expect run_command("report --csv '{name}'").stdout.lines() == [
      "file,hz,lost,t60_s,method,note",
      "{title},500,0,,,the record is too short",
      "{title},1000,0,,,the record is too short",
    ]
  })
}

test "a sheet's header waits for the first band" with scenarios {
  with_tool(() => {
    write_file("take.wav", "RIFF....WAVEfmt ")
    write_file("loud.txt", "interval_us 5000\nhz 500\n2001\n")
    write_file("short.txt", "interval_us 5000\nhz 500 1000\n900 850\n897\n894 851\n")
    write_file("tiny.txt", tiny_listing)
    expect run_command("report --csv take.wav tiny.txt loud.txt tiny.txt") == CommandResult {
      exit_code: 2,
      stdout: """
        file,hz,lost,t60_s,method,note
        tiny.txt,500,0,,,the record is too short
        tiny.txt,1000,0,,,the record is too short
        tiny.txt,500,0,,,the record is too short
        tiny.txt,1000,0,,,the record is too short

        """,
      stderr: """
        decay: take.wav: not a decay record, or its header is damaged
        decay: loud.txt: line 3: expected a level from -2000 to 2000, or ?, for each band

        """,
    }

    expect run_command("report --csv short.txt") == CommandResult {
      exit_code: 2,
      stderr: "decay: short.txt: line 4: expected a level from -2000 to 2000, or ?, for each band\n",
    }
  })
}

test "an average's sheet has no figures for a band with no usable curve" with scenarios {
  with_tool(() => {
    expect run_command("average --csv {write_listings(weak_files())}") == CommandResult {
      stdout: """
        hz,used,lost,t60_s,spread_s,method,note
        125,0,,,,,less than 35 dB above the noise
        250,0,,,,,no curve is usable
        500,2,0,1.500,0.000,T20,

        """,
    }
  })
}

test "an average's sheet counts the mean's gaps, and has no spread for one curve" with scenarios {
  with_tool(() => {
    expect run_command("average {write_listings(files_with_gaps())} --csv") == CommandResult {
      exit_code: 1,
      stdout: """
        hz,used,lost,t60_s,spread_s,method,note
        500,2,3,1.500,0.000,T30,
        1000,1,0,1.500,,T30,

        """,
      stderr: "decay: 0.txt: damaged, with 6 levels lost and 0 bytes skipped\n",
    }
  })
}

test "an average's sheet marks a curved mean in its note" with scenarios {
  with_tool(() => {
    write_listing("fast", [Fade { hz: 250, step: 30 }])
    write_listing("slow", [Fade { hz: 250, steady: 700, step: 10 }])
    expect run_command("average fast --csv slow") == CommandResult {
      stdout: """
        hz,used,lost,t60_s,spread_s,method,note
        250,2,0,1.339,1.414,T30,curved: T20 1.097

        """,
    }
  })
}

test "files that differ get no sheet, and no header" with scenarios {
  bands = [Fade { hz: 500 }, Fade { hz: 1000 }]
  with_tool(() => {
    write_listing("a.txt", bands)
    write_listing("swapped.txt", bands.reversed())
    expect run_command("average --csv a.txt swapped.txt") == CommandResult {
      exit_code: 2,
      stderr: "decay: swapped.txt: its frequencies, or their order, differ from the first file's\n",
    }
  })
}

test "--csv changes no message or exit code, or whether anything is printed" with scenarios {
  names = ["hall", "cut", "booth", "gone", "empty"]
  command = "{each("report", "average")} {each(names)} {each(names)}"
  with_tool(() => {
    write_file("hall", hall_file())
    write_file("cut", small_file()[..36])
    write_file("booth", booth_file())
    write_file("empty", "")
    (plain, with_csv) = (run_command(command), run_command("{command} --csv"))
    expect with_csv.exit_code == plain.exit_code and with_csv.stderr == plain.stderr
    expect with_csv.stdout.is_empty() == plain.stdout.is_empty()
  })
}

test "the help shows --csv, except for unpack" with scenarios {
  command = each("", "report", "average", "unpack")
  with_tool(() => {
    expect run_command("{command} --help").stdout.contains("--csv") == (command != "unpack")
  })
}

// At 10 ms a level, this source runs for 2 s, and peaks near its start.
fn long_source(hz: u16, step: Int, changes: [Change]) -> Fade {
  Fade { hz, cutoff: 200, step, length: 450, changes: [Change.held(20, 23, 902)] + changes }
}

test "a dropout isn't measured in place of the room" with scenarios {
  bands = [
    long_source(500, 4, [:replaced(100, List.filled_by(20, at => 878 - 22 * at))]),
    long_source(1000, 5, [:held(115, 118, 300)]),
  ]
  with_tool(() => {
    write_listing("mute.txt", bands, interval_us: 10_000)
    expect run_command("report --csv mute.txt") == CommandResult {
      stdout: """
        file,hz,lost,t60_s,method,note
        mute.txt,500,0,1.500,T30,
        mute.txt,1000,0,1.200,T30,

        """,
    }
  })
}

test "a dropout in one file of twelve doesn't move their average" with scenarios {
  dropout = Change.held(160, 163, 300)
  whole = [long_source(500, 4, []), long_source(1000, 5, [])]
  broken = [long_source(500, 4, [dropout]), long_source(1000, 5, [dropout])]
  with_tool(() => {
    write_listing("a.txt", whole, interval_us: 10_000)
    write_listing("b.txt", broken, interval_us: 10_000)
    expect run_command("average --csv b.txt{" a.txt".repeat(11)}") == CommandResult {
      stdout: """
        hz,used,lost,t60_s,spread_s,method,note
        500,12,0,1.500,0.000,T30,
        1000,12,0,1.200,0.000,T30,

        """,
    }
  })
}

test "a knock isn't measured in place of the source" with scenarios {
  knock = burst(on: 450, off: 452, steady: 980, step: 22)
  band = Fade { ..long_source(1000, 4, [knock]), length: 600 }
  with_tool(
    () => expect_rows(
      [band],
      0,
      ["1000     0     2.000      30.0      60.0  1.500  T30 over 2.130-2.870 s, r2 1.000"],
      interval_us: 10_000,
    )
  )
}

test "a lone bang is measured, and so is the louder of two long bursts" with scenarios {
  softer = burst(on: 350, off: 450, steady: 850, step: 5)
  bands = [
    Fade { hz: 500, cutoff: 54, step: 4, length: 700, changes: [:held(0, 50, 300)] },
    Fade { hz: 1000, cutoff: 100, step: 4, length: 700, changes: [softer] },
  ]
  with_tool(
    () => expect_rows(
      bands,
      0,
      [
        " 500     0     0.540      30.0      60.0  1.500  T30 over 0.670-1.410 s, r2 1.000",
        "1000     0     1.000      30.0      60.0  1.500  T30 over 1.130-1.870 s, r2 1.000",
      ],
      interval_us: 10_000,
    )
  )
}

test "a band that lost only the first half of its source keeps its time" with scenarios {
  band = Fade { hz: 1000, cutoff: 200, step: 4, length: 600, changes: [:lost(0, 100)] }
  with_tool(
    () => expect_rows(
      [band],
      1,
      ["1000   100     2.000      30.0      60.0  1.500  T30 over 2.130-2.870 s, r2 1.000"],
      interval_us: 10_000,
    )
  )
}
