// What `report --csv` prints, and what `--csv` leaves alone.
import server/scenarios { CommandResult, run_command, write_file }
import /src/main { with_tool }
import ./fades { Fade }
import ./files { booth_file, hall_file, small_file, tiny_listing, write_listing }

fn write_longer_listing(name: Str) {
  write_listing(name, [
    Fade { hz: 500, steady: 840, cutoff: 15, noise: 240, length: 80 },
    Fade { hz: 1000, cutoff: 15, step: 16, length: 80 },
  ])
}

test "a sheet has one header and then each file's bands, wherever --csv comes" with scenarios {
  arguments = each("--csv b.txt a.txt", "b.txt --csv a.txt", "b.txt a.txt --csv")
  with_tool(() => {
    write_listing("a.txt", [Fade { hz: 500 }, Fade { hz: 1000 }])
    write_longer_listing("b.txt")
    expect run_command("report {arguments}") == CommandResult {
      stdout: """
        file,hz,lost,t60_s,method,note
        b.txt,500,0,1.500,T30,
        b.txt,1000,0,1.875,T30,
        a.txt,500,0,1.500,T30,
        a.txt,1000,0,1.500,T30,

        """,
    }
  })
}

test "a sheet gives a rejected band its reason and no time" with scenarios {
  with_tool(() => {
    fades = [Fade { hz: 125, noise: 600 }, Fade { hz: 250, noise: 600 }, Fade { hz: 500 }]
    write_listing("a.txt", fades)
    write_listing("cut.txt", [
      Fade { hz: 250, length: 36, changes: [:lost(27, 36)] },
      Fade { hz: 500, noise: 600, length: 36, changes: [:lost(30, 35)] },
      Fade { hz: 1000, step: 30, length: 36, changes: [:lost(35, 36)] },
    ])
    expect run_command("report a.txt --csv cut.txt") == CommandResult {
      exit_code: 1,
      stdout: """
        file,hz,lost,t60_s,method,note
        a.txt,125,0,,,less than 35 dB above the noise
        a.txt,250,0,,,less than 35 dB above the noise
        a.txt,500,0,1.500,T30,
        cut.txt,250,9,,,damage hides the noise
        cut.txt,500,5,,,less than 35 dB above the noise
        cut.txt,1000,1,1.000,T30,

        """,
      stderr: "decay: cut.txt: damaged, with 15 levels lost and 0 bytes skipped\n",
    }
  })
}

test "a sheet marks a curved decay in its note" with scenarios {
  with_tool(() => {
    write_listing("room", [
      Fade { hz: 500, later_step: 15, noise: 400 },
      Fade { hz: 1000, later_step: 16, noise: 400 },
      Fade { hz: 2000, later_step: 8, noise: 500 },
    ])
    expect run_command("report --csv room") == CommandResult {
      stdout: """
        file,hz,lost,t60_s,method,note
        room,500,0,1.672,T30,curved: T20 1.500
        room,1000,0,1.616,T30,
        room,2000,0,1.542,T20,

        """,
    }
  })
}

test "a file that's averaged with itself keeps its times and its mark" with scenarios {
  with_tool(() => {
    write_listing("bent.txt", [
      Fade { hz: 500, later_step: 10, noise: 400 },
      Fade { hz: 1000, later_step: 18, noise: 400 },
    ])
    expect run_command("report --csv bent.txt") == CommandResult {
      stdout: """
        file,hz,lost,t60_s,method,note
        bent.txt,500,0,2.051,T30,curved: T20 1.500
        bent.txt,1000,0,1.556,T30,

        """,
    }

    expect run_command("average --csv bent.txt bent.txt") == CommandResult {
      stdout: """
        hz,used,lost,t60_s,spread_s,method,note
        500,2,0,2.051,0.000,T30,curved: T20 1.500
        1000,2,0,1.556,0.000,T30,

        """,
    }
  })
}

test "a sheet quotes a name with a comma or a double quote" with scenarios {
  with_tool(() => {
    write_listing("hall, left.txt", [Fade { hz: 500 }, Fade { hz: 1000 }])
    write_longer_listing(`6" foam.txt`)
    write_file("seat 2.txt", tiny_listing)
    expect run_command(`report 'hall, left.txt' '6" foam.txt' 'seat 2.txt' --csv`)
      == CommandResult {
        stdout: """
          file,hz,lost,t60_s,method,note
          "hall, left.txt",500,0,1.500,T30,
          "hall, left.txt",1000,0,1.500,T30,
          "6"" foam.txt",500,0,1.500,T30,
          "6"" foam.txt",1000,0,1.875,T30,
          seat 2.txt,500,0,,,the record is too short
          seat 2.txt,1000,0,,,the record is too short

          """,
      }
  })
}

test "a sheet shows a name as the table's title does, on one line" with scenarios {
  name = each("a\nb", "a\rb", "a\tb", "a\u{2028}b", "\u{FEFF}a", " a ", "=1+1")
  with_tool(() => {
    write_file(name, small_file())
    shown = run_command("report '{name}'").stdout
    (title, _) = shown.cut('\n')
    expect run_command("report --csv '{name}'").stdout.lines() == [
      "file,hz,lost,t60_s,method,note",
      "{title},500,0,,,the record is too short",
      "{title},1000,0,,,the record is too short",
    ]
  })
}

test "a sheet's header waits for the first band" with scenarios {
  with_tool(() => {
    write_file("take.wav", "RIFF....WAVEfmt ")
    write_file("loud.txt", "interval_us 5000\nhz 500\n2001\n")
    write_file("short.txt", "interval_us 5000\nhz 500 1000\n900 850\n897\n894 851\n")
    write_file("tiny.txt", tiny_listing)
    expect run_command("report --csv take.wav tiny.txt loud.txt tiny.txt") == CommandResult {
      exit_code: 2,
      stdout: """
        file,hz,lost,t60_s,method,note
        tiny.txt,500,0,,,the record is too short
        tiny.txt,1000,0,,,the record is too short
        tiny.txt,500,0,,,the record is too short
        tiny.txt,1000,0,,,the record is too short

        """,
      stderr: """
        decay: take.wav: not a decay record, or its header is damaged
        decay: loud.txt: line 3: expected a level from -2000 to 2000, or ?, for each band

        """,
    }

    expect run_command("report --csv short.txt") == CommandResult {
      exit_code: 2,
      stderr: "decay: short.txt: line 4: expected a level from -2000 to 2000, or ?, for each band\n",
    }
  })
}

test "--csv changes no message or exit code, or whether anything is printed" with scenarios {
  names = ["hall", "cut", "booth", "gone", "empty"]
  command = "{each("report", "average")} {each(names)} {each(names)}"
  with_tool(() => {
    write_file("hall", hall_file())
    write_file("cut", small_file()[..36])
    write_file("booth", booth_file())
    write_file("empty", "")
    (plain, with_csv) = (run_command(command), run_command("{command} --csv"))
    expect with_csv.exit_code == plain.exit_code and with_csv.stderr == plain.stderr
    expect with_csv.stdout.is_empty() == plain.stdout.is_empty()
  })
}
