// What `unpack` prints, and what it counts as damage.
import server/scenarios { CommandResult, run_command, write_file }
import /src/main { with_tool }
import /src/old_packer { OldPacker }
import ./files { small_file }

test "unpack prints every level" with scenarios {
  with_tool(() => {
    expect run_command("unpack small")
      == CommandResult { stdout: "interval_us 5000\nhz 500 1000\n900 3\n897 0\n893 -4\n" }
  })
}

test "unpack marks lost levels, and exits with 1" with scenarios {
  var file = small_file()
  file[35] = 0  // This is the second difference of the first band.
  with_tool(() => {
    write_file("worn", file)
    expect run_command("unpack worn") == CommandResult {
      exit_code: 1,
      stdout: "interval_us 5000\nhz 500 1000\n900 3\n897 0\n? -4\n",
      stderr: "decay: worn: damaged, with 1 level lost and 1 byte skipped\n",
    }
  })
}

test "a stray byte is damage, even though no level is lost" with scenarios {
  var file = small_file()
  file.insert(each(19, 36, file.size), 0)  // That's before, between or after the two runs.
  with_tool(() => {
    write_file("stray", file)
    expect run_command("unpack stray") == CommandResult {
      exit_code: 1,
      stdout: "interval_us 5000\nhz 500 1000\n900 3\n897 0\n893 -4\n",
      stderr: "decay: stray: damaged, with 0 levels lost and 1 byte skipped\n",
    }
  })
}

test "a missing run is damage, even though no byte is skipped" with scenarios {
  with_tool(() => {
    write_file("cut", small_file()[..36])
    expect run_command("unpack cut") == CommandResult {
      exit_code: 1,
      stdout: "interval_us 5000\nhz 500 1000\n900 ?\n897 ?\n893 ?\n",
      stderr: "decay: cut: damaged, with 3 levels lost and 0 bytes skipped\n",
    }
  })
}

test "a header alone has lost every level" with scenarios {
  with_tool(() => {
    write_file("stub", OldPacker.pack(10_000, [125, 8000], List.filled(22, i16(0)))[..19])
    expect run_command("unpack stub") == CommandResult {
      exit_code: 1,
      stdout: "interval_us 10000\nhz 125 8000\n" + "? ?\n".repeat(11),
      stderr: "decay: stub: damaged, with 22 levels lost and 0 bytes skipped\n",
    }
  })
}
