# The room decay record (.rdr)
A file holds one measurement: a curve of levels for each frequency band, all of the same length. A
level is in tenths of a decibel, from -2000 to 2000. Numbers are big-endian. Each CRC is
CRC-32, as in zlib.

## Header
| Bytes | Field |
|-|-|
| 4 | `RDR1` |
| 4 | microseconds between levels, at least 1 |
| 2 | levels in each band, at least 1 |
| 1 | bands, at least 1 |
| 2 for each band | its center frequency in Hz |
| 4 | CRC of the header so far |

## Runs
The rest of the file is runs, in order of band and then of time. A run is a full value, and then the
differences that lead on from it.

| Bytes | Field |
|-|-|
| 1 | 0xFF |
| 1 | band, from 0 |
| 2 | index of the level in its band, from 0 |
| 2 | the level, signed |
| 1 | how many differences follow |
| 4 | CRC of those differences |
| 4 | CRC of the eleven bytes above |
| 1 for each difference | the step from the level before |

A difference has its step plus 64 in the low seven bits, so a step is from -64 to 63. The top bit
makes the number of ones odd, so 0x00 and 0xFF are never differences. The packer starts a new run
after 32 levels, and wherever a step is too large.

## Damage
- A file with a bad header is refused.
- A full value counts only if its CRC matches, its level is in range, its run fits its band, and it
  comes after the end of the last run that counted. Otherwise the reader moves on one byte.
- If a run's differences all have odd parity and match their CRC, they're all used.
- If just one has even parity, and some other difference in its place would match the CRC, the
  damage is confined to that one. Those before it are used, and the rest are lost.
- Any other damage to a run's differences, or a file that ends among them, loses them all, since
  nothing shows which was the first to be damaged.
- A difference that takes the level out of range is lost, with the rest of its run.
- The search for the next full value starts after the last difference whose byte was sound.

## As text
`rdrpack` reads this form and `rdrunpack` writes it. There's a column for each band and a row for
each moment. A lost level is written as `?`, which can't be packed.

    interval_us 5000
    hz 500 1000
    900 850
    897 852
