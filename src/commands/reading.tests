// How `report` reads packed files and listings, whole or damaged.
import server/scenarios { CommandResult, run_command, write_file }
import /src/main { with_tool }
import /src/old_unpacker { OldUnpacker }
import ./files { booth_file, hall_file, hall_report, tiny_listing }

test "report shows estimates and rejected bands" with scenarios {
  with_tool(() => {
    write_file("hall", hall_file())
    expect run_command("report hall") == CommandResult { stdout: hall_report }
  })
}

test "a file's name can't send control characters to the terminal" with scenarios {
  name = "hall{Char(u8(27))}\tb"  // std/cli escapes the first of these, but not the tab.
  with_tool(() => {
    write_file(name, hall_file())
    expect run_command("report '{name}'")
      == CommandResult { stdout: hall_report.replace("hall", "hall\\x1b\u{FFFD}b") }
  })
}

test "a damaged difference in the stretch doesn't change the estimate" with scenarios {
  var file = hall_file()
  file[19 + 5 * 46 + 15] ^= 0x40  // This would add 6.4 dB to level 161 and the rest of its run.
  with_tool(() => {
    write_file("hall", file)
    expect run_command("report hall") == CommandResult {
      exit_code: 1,
      stdout: hall_report.replace(" 500     0", " 500    31"),
      stderr: "decay: hall: damaged, with 31 levels lost and 31 bytes skipped\n",
    }
  })
}

test "a band that was cut off doesn't get the next record's estimate" with scenarios {
  with_tool(() => {
    write_file("hall", hall_file()[..1467] + booth_file())  // The first band ends there.
    result = run_command("report hall")
    expect result.exit_code == 1
    expect result.stderr == "decay: hall: damaged, with 1,000 levels lost and 2,915 bytes skipped\n"
    expect result.stdout.lines()[3]
      == "1000  1000         -         -         -      -  rejected: damage hides the noise"
  })
}

// The cut is anywhere after the hall's header, and the bytes before the next record are any.
type Cut = Int where 19 <= it <= 2915

test "another record never changes a record's report" (cut: Cut, between: List<u8>) with scenarios {
  first = concat([hall_file()[..cut], between])
  with_tool(() => {
    write_file("hall", first)
    alone = run_command("report hall")
    write_file("hall", first + booth_file())
    joined = run_command("report hall")
    expect joined.stdout == alone.stdout and joined.exit_code == 1
  })
}

test "report takes a listing, and goes on past a bad one" with scenarios {
  with_tool(() => {
    write_file("take.wav", "RIFF....WAVEfmt ")
    write_file("loud.txt", "interval_us 5000\nhz 500\n2001\n")
    write_file("short.txt", "interval_us 5000\nhz 500 1000\n900 850\n897\n894 851\n")
    write_file("tiny.txt", tiny_listing)
    expect run_command("report take.wav loud.txt short.txt tiny.txt") == CommandResult {
      exit_code: 2,
      stdout: """
        tiny.txt
          Hz  lost  cutoff s  noise dB  range dB  T60 s  basis
         500     0         -         -         -      -  rejected: the record is too short
        1000     0         -         -         -      -  rejected: the record is too short


        """,
      stderr: """
        decay: take.wav: not a decay record, or its header is damaged
        decay: loud.txt: line 3: expected a level from -2000 to 2000, or ?, for each band
        decay: short.txt: line 4: expected a level from -2000 to 2000, or ?, for each band

        """,
    }
  })
}

test "unpack takes no listing, and nor does report if anything comes before it" with scenarios {
  (command, before) = each(("unpack", ""), ("report", " "), ("report", "\u{FEFF}"))
  with_tool(() => {
    write_file("tiny.txt", before + tiny_listing)
    expect run_command("{command} tiny.txt") == CommandResult {
      exit_code: 2,
      stderr: "decay: tiny.txt: not a decay record, or its header is damaged\n",
    }
  })
}

test "a ? in a listing is damage, and the old unpacker isn't asked" with scenarios {
  with_tool(() => {
    write_file("struck.rdr", tiny_listing.replace("897", "?"))
    result = run_command("report struck.rdr")
    expect result.exit_code == 1
    expect result.stderr == "decay: struck.rdr: damaged, with 1 level lost and 0 bytes skipped\n"
  })

  expect OldUnpacker.unpack.calls.is_empty()
}

// This is anywhere after the hall's header.
type Offset = Int where 19 <= it < 2915

test "a record, whole or damaged, has the same report as its listing" (
  damage: List<(Offset, u8)>,
  cut: Cut?,
) with scenarios {
  var file = hall_file()
  for (at, byte) in damage { file[at] = byte }
  if cut is some(size) { file.truncate(size) }
  with_tool(() => {
    write_file("hall", file)
    packed = run_command("report hall")
    listing = run_command("unpack hall").stdout
    write_file("hall", listing)
    listed = run_command("report hall")
    expect listed.stdout == packed.stdout
    expect listed.exit_code == if listing.has('?') { 1 } else { 0 }
  })
}
