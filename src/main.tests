// These tests run the real main, and the real C code, on a simulated machine. They cover the
// command line and the exit codes, and those in commands/ cover what each command prints.
import server/scenarios { CommandResult, run_command, start_command, write_file }
import ./old_unpacker { OldBand, OldRecord, OldUnpacker }
import ./commands/files { hall_file, hall_report, small_file }

pub fn with_tool(scene: fn()) {
  scenarios.run(main, autostart: false, () => {
    write_file("small", small_file())
    scene()
  })
}

test "a file that can't be read exits with 2" with scenarios {
  with_tool(() => {
    write_file("empty", "")
    expect run_command("unpack empty") == CommandResult {
      exit_code: 2,
      stderr: "decay: empty: not a decay record, or its header is damaged\n",
    }

    expect run_command("unpack gone")
      == CommandResult { exit_code: 2, stderr: "decay: gone: no such file or folder\n" }
  })
}

test "a wrong command line exits with 2" with scenarios {
  with_tool(() => {
    for command in ["", "report", "average", "unpack small small", "pack small"] {
      expect run_command(command) is CommandResult { exit_code: 2, stdout: "", .. }
    }

    for command in ["report --csv", "average --csv", "unpack --csv small", "unpack small --csv"] {
      expect run_command(command) is CommandResult { exit_code: 2, stdout: "", .. }
    }
  })
}

test "the help shows --csv, except for unpack" with scenarios {
  command = each("", "report", "average", "unpack")
  with_tool(() => {
    expect run_command("{command} --help").stdout.contains("--csv") == (command != "unpack")
  })
}

test "lost output exits with 3" with scenarios {
  command = each("unpack", "average", "average --csv")
  with_tool(() => {
    process = start_command("{command} small")
    process.close_output()
    expect process.wait_for_exit(1m) == 3
  })
}

test "report reads no more files once its output is lost" with scenarios {
  command = each("report", "report --csv")
  with_tool(() => {
    process = start_command("{command} small small")
    process.close_output()
    expect process.wait_for_exit(1m) == 3
  })

  expect OldUnpacker.unpack.calls.size == 1
}

test "if the unpackers disagree, nothing is printed" with scenarios {
  bands: List<OldBand> = [
    OldBand { hz: 500, levels: [900, 897, 893] },
    OldBand { hz: 1000, levels: [3, 1, -4] },
  ]
  command = each("unpack", "report", "average", "report --csv", "average --csv")
  OldUnpacker.unpack.answer_next(OldRecord { interval_us: 5000, bands })
  with_tool(() => {
    expect run_command("{command} small") == CommandResult {
      exit_code: 4,
      stderr: "decay: small: the unpackers disagree on level 1 at 1000 Hz (new: 0, old: 1)\n",
    }
  })
}

test "a disagreement says which unpacker lost the level" with scenarios {
  (size, theirs, message) =
    each((53, old_unpacker.lost, "new: 3, old: lost"), (36, i16(3), "new: lost, old: 3"))
  bands: List<OldBand> = [
    OldBand { hz: 500, levels: [900, 897, 893] },
    OldBand { hz: 1000, levels: [theirs, 0, -4] },
  ]
  OldUnpacker.unpack.answer_next(OldRecord { interval_us: 5000, bands })
  with_tool(() => {
    write_file("small", small_file()[..size])
    expect run_command("unpack small") == CommandResult {
      exit_code: 4,
      stderr: "decay: small: the unpackers disagree on level 0 at 1000 Hz ({message})\n",
    }
  })
}

type FailingUnpacker {}

FailingUnpacker is OldUnpacker {
  fn unpack(self, _file: [u8]) -> OldRecord? { fail glue.LibraryError { message: "out of memory" } }
}

test "if the old unpacker fails, nothing is printed"
    with scenarios, OldUnpacker = FailingUnpacker {} {
  with_tool(() => {
    expect run_command("report small")
      == CommandResult { exit_code: 2, stderr: "decay: small: old unpacker: out of memory\n" }
  })
}

test "report goes on past a file that it can't read" with scenarios {
  with_tool(() => {
    write_file("hall", hall_file())
    expect run_command("report hall gone hall") == CommandResult {
      exit_code: 2,
      stdout: hall_report + hall_report,
      stderr: "decay: gone: no such file or folder\n",
    }
  })
}

test "with several files, the exit code is the highest, in any order" with scenarios {
  names_by_code = ["small", "cut", "gone"]
  codes = [each(0..3), each(0..3), each(0..3)]
  names = codes.map(code => names_by_code[code]).join(" ")
  with_tool(() => {
    write_file("cut", small_file()[..36])
    expect Int(run_command("report {names}").exit_code) == codes.max()
  })
}

test "a disagreement outranks a later file that's unreadable" with scenarios {
  OldUnpacker.unpack.answer_next(none)
  with_tool(() => {
    write_file("hall", hall_file())
    expect run_command("report small gone hall") == CommandResult {
      exit_code: 4,
      stdout: hall_report,
      stderr: "decay: small: the unpackers disagree on the header\n"
        + "decay: gone: no such file or folder\n",
    }
  })
}

test "a disagreement outranks output that's lost later" with scenarios {
  OldUnpacker.unpack.answer_next(none)
  with_tool(() => {
    process = start_command("report small small")
    process.close_output()
    expect process.wait_for_exit(1m) == 4
  })
}
