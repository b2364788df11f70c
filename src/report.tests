import ./decay { Rejection }
import ./levels { Level }
import ./rooms { Room }

test "every kind of verdict is shown, with the measures that were found" {
  curves: List<List<Level?>> = [
    Room {}.levels(),
    Room {}.levels_with(230, 330, none),
    Room { length: 29 }.levels(),
    Room {}.levels_with(0, 1000, none),
    Room { steady_db: 0.0 }.levels(),
    Room {}.levels_with(100, 101, none),
    Room { noise_db: 55.1 }.levels(),
    Room {}.levels_with(140, 220, none),
    Room { seconds: 0.04 }.levels(),
    Room {}.levels_with(250, 252, 1100),
  ]
  expect curves.size == 2 + Rejection.all.size

  bands = List.filled_by(curves.size, at => Band { hz: u16(1000 - 100 * at), levels: curves[at] })
  expect report(Record { interval_us: 10_000, bands, skipped_bytes: 0 }) == """
      Hz  lost  cutoff s  noise dB  range dB  T60 s  basis
    1000     0     1.000      30.0      60.0  3.000  T30 over 1.250-2.740 s, r2 1.000
     900   100     1.000      30.0      60.0  3.000  T20 over 1.250-2.240 s, r2 1.000
     800     0         -         -         -      -  rejected: the record is too short
     700  1000         -         -         -      -  rejected: damage hides the noise
     600     0         -      30.0         -      -  rejected: no decay stands out from the noise
     500     1         -      30.0         -      -  rejected: damage may hide the cutoff
     400     0     1.000      55.1      34.9      -  rejected: less than 35 dB above the noise
     300    80     1.000      30.0      60.0      -  rejected: damage hides the decay
     200     0     1.000      30.0      60.0      -  rejected: too few levels in the decay
     100     0     1.000      30.0      60.0      -  rejected: the decay isn't straight

    """
}
