# Reviews

## 2027-01-08, at a32b2c2
Four bugs, all in the estimates or their reasons. None found in unpacking or in `--csv`.

### What was tried
- Sheets against tables, field by field, on 102,000 odd bands each for `report` and `average`. All agree,
  and nothing panics.
- Names with commas, quotes, line breaks and bytes that aren't UTF-8; `--csv` in each place; links, pipes,
  folders, missing files and a full disk.
- 1,500 files with bytes flipped, zeroed, garbled, dropped, repeated or cut off. `unpack` always matches
  `rdrunpack` and notices the damage, and each file's listing gets the same rows.
- 20,000 files in one run (9 s), and the largest record, whole (1.6 s) and damaged in every run (6 s).
- Rooms with known answers, from 0.2 to 8 s, at intervals from 1 to 100 ms: weak, ragged, with gaps, clicks,
  later sounds, long or drifting sources, bangs and two bursts.

### Bugs
To repeat these, build as README.md says, and define this. It runs the project's own simulation on other
third-octave bands, each given as in examples/chamber.py. The source always stops at 2.0 s.

    sim() { PYTHONPATH=examples python3 -Bc "import hall; hall.print_measurement([$1], 1/3)" $2; }

**1. A ragged band's cutoff can be a second early, and an average of low bands is then half as long again,
with no warning.**

    for n in $(seq 13 24); do sim '(100, 0.8, 90, 30)' $n > tmp/low$n.txt; done
    tmp/main average tmp/low*.txt
    python3 -B examples/chamber.py 23 | tmp/main report /dev/stdin

- Right: the room's time is 0.8 s. The energy mean of these twelve curves, left where they are, gets 0.873 s
  from `report`. The chamber's cutoffs are all 2.0 s, since README.md says that's when the source stopped.
- Got: **1.225 s**, as an unmarked T30 with r² 0.930 and a spread of only 0.039. The chamber's 50 Hz band
  has its cutoff at **0.970 s**.
- How often: of 50 such sets of twelve, 12 are over 20% out and unmarked, and 14 are rejected. With bands
  of 50, 63, 80 and 100 Hz in each file, that's 33 and 58 of 200. Left where they are, all come within 20%.
  So do files with bands from 50 to 800 Hz. Of chamber measurements 1 to 400, 41 have a 50 Hz cutoff that's
  over 0.5 s early.

**2. A band without enough range gets an estimate, a seventh of the true time.**

    sim '(50, 2.6, 88, 60)' 2658 | tmp/main report /dev/stdin

- Right: "less than 35 dB above the noise". The source is 28 dB above it, and SPEC.md rules out an estimate.
- Got: cutoff 1.320, range 36.3 and **0.362 s**, as a T20 with r² 0.960, in a room of 2.6 s. Its stretch,
  1.360-1.470 s, lies where the source is still on.
- How often: 1 of measurements 1 to 5,000. Another 134 are called not straight, so `average` would use them.
  At an interval of 2 ms, with only 25 dB of range, 2 of 400 get an estimate, and 26 are called not straight.

**3. Damage that hides the source is reported as too little range.**

    python3 -B examples/hall.py | tmp/rdrpack > tmp/gap.rdr
    dd if=/dev/zero of=tmp/gap.rdr bs=1 seek=750 count=512 conv=notrunc
    tmp/main report tmp/gap.rdr

- Right: "damage may hide the cutoff" at 250 Hz. That band loses its first 2.12 s, cutoff included. Whole, it
  has 41.0 dB of range and a time. The lab needs a better copy, and not a louder source.
- Got: cutoff 2.300, range 34.1 and "less than 35 dB above the noise". The lost levels and exit code 1 are right.
- How often: 1 of the 1,500 damaged files.

**4. A smooth decay that starts at its loudest level loses range, and can be rejected for it.** That's a bang,
or a record that starts as the source stops. This one falls from 90 dB, by 2 dB a level, to noise of 52 dB.

    { echo interval_us 20000; echo hz 500; seq 900 -20 540; yes 520 | head -80; } > tmp/bang.txt
    tmp/main report tmp/bang.txt

- Right: range 38.0 and a T20 of 0.600 s, which is what it gets with one more 900 in front. It has no click.
- Got: range 34.0 and "less than 35 dB above the noise". At 3 dB a level, a range of 40 dB shows as 34.0 too.

### For the owner to decide
Each of these follows a rule or a limit in README.md or NOTES.md, but could hurt a user.
- **Should a record that follows a damaged header be kept out?** A 1 s room's file, cut short and followed by
  a 2 s room's with its first byte changed, gets 2.000 s with no level lost. The exit code is 1, but the
  sheet's line looks whole.
- **Should a T20 be checked for a bend?** A 1 s decay, with a 3 s one starting 12 dB below it and 40 dB of
  range, gets an unmarked 1.703 s.
- **Should a dropout in the stretch be marked?** Two levels that are 10 dB low turn 0.300 s into 0.241 s.
- **May a quieter ending get a weak band an estimate?** With 28 dB of range, and an ending 8 dB quieter that
  starts just after the decay reaches the noise, a 1.5 s room gets range 35.9 and an unmarked 1.672 s.
- **Should `average` take files with two bursts?** If the first is 0.1 dB louder in one file and the second
  in another, each file gets 1.500 s, but their average is told "no decay stands out from the noise".
- **Should `--csv` guard a name such as `=1+1`?** It's printed unchanged, as NOTES.md says.
