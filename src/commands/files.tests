// The files that the tests of commands share, and the helpers that write and run listings.
import server/scenarios { run_command, write_file }
import /src/listing { list_levels }
import /src/old_packer { OldPacker }
import /src/record { Record }
import /src/rooms { Room }
import ./fades { Fade }

pub fn small_file() -> List<u8> { OldPacker.pack(5000, [500, 1000], [900, 897, 893, 3, 0, -4]) }

pub fn hall_file() -> List<u8> {
  levels = Room {}.levels() + Room { noise_db: 60.0 }.levels()
  OldPacker.pack(rooms.interval_us, [500, 1000], levels.filter_map(level => level))
}

pub const hall_report = """
  hall
    Hz  lost  cutoff s  noise dB  range dB  T60 s  basis
   500     0     0.500      30.0      60.0  1.500  T30 over 0.625-1.370 s, r2 1.000
  1000     0     0.500      60.0      30.0      -  rejected: less than 35 dB above the noise


  """

// A record of other bands, in a room that rings for a third as long as the hall.
pub fn booth_file() -> List<u8> {
  levels = Room { seconds: 0.5 }.levels().filter_map(level => level)
  OldPacker.pack(rooms.interval_us, [4000, 8000], levels + levels)
}

pub const tiny_listing = "interval_us 5000\r\nhz 500\t1000\r\n900  -2000\r\n897 2000"

pub fn write_listing(name: Str, fades: [Fade], interval_us: u32 = 50_000) {
  bands = fades.map(fade => fade.band())
  write_file(name, list_levels(Record { interval_us, bands, skipped_bytes: 0 }))
}

// Returns the names of listings of these bands.
pub fn write_listings(files: [List<Fade>]) -> Text {
  names = List.filled_by(files.size, at => "{at}.txt")
  for at, bands in files { write_listing(names[at], bands) }
  names.join(" ")
}

// Reports on a listing of these bands.
pub fn expect_rows(bands: [Fade], exit_code: u8, rows: [Str], interval_us: u32 = 50_000) {
  titles = "  Hz  lost  cutoff s  noise dB  range dB  T60 s  basis"
  write_listing("room.txt", bands, interval_us)
  result = run_command("report room.txt")
  expect result.stdout == "room.txt\n{titles}\n{rows.join("\n")}\n\n"
  expect result.exit_code == exit_code and result.stderr.contains("damaged") == (exit_code == 1)
}

// Averages listings of these bands, with 50 ms between levels. Only the first may be damaged.
pub fn expect_average(files: [List<Fade>], exit_code: u8, lines: [Str]) {
  result = run_command("average {write_listings(files)}")
  expect result.stdout == "average of {files.size} files\n{lines.join("\n")}\n\n"
  expect result.exit_code == exit_code
  expect result.stderr.contains("0.txt: damaged") == (exit_code == 1)
}
