# Reviews
Each review is of the program as it was then. Bugs 1, 2, 3, 5, 6 and 8 have since been fixed, and README.md
gives 4 and 7 as limits. The owner settled every question by keeping the behavior.

## 2027-01-08, at a32b2c2
Four bugs, all in the estimates or their reasons. None found in unpacking or in `--csv`.

### What was tried
- Sheets against tables, field by field, on 102,000 odd bands each for `report` and `average`. All agree,
  and nothing panics.
- Names with commas, quotes, line breaks and bytes that aren't UTF-8; `--csv` in each place; links, pipes,
  folders, missing files and a full disk.
- 1,500 files with bytes flipped, zeroed, garbled, dropped, repeated or cut off. `unpack` always matches
  `rdrunpack` and notices the damage, and each file's listing gets the same rows.
- 20,000 files in one run (9 s), and the largest record, whole (1.6 s) and damaged in every run (6 s).
- Rooms with known answers, from 0.2 to 8 s, at intervals from 1 to 100 ms: weak, ragged, with gaps, clicks,
  later sounds, long or drifting sources, bangs and two bursts.

### Bugs
To repeat these, build as README.md says, and define this. It runs the project's own simulation on other
third-octave bands, each given as in examples/chamber.py. The source always stops at 2.0 s.

    sim() { PYTHONPATH=examples python3 -Bc "import hall; hall.print_measurement([$1], 1/3)" $2; }

**1. A ragged band's cutoff can be a second early, and an average of low bands is then half as long again,
with no warning.**

    for n in $(seq 13 24); do sim '(100, 0.8, 90, 30)' $n > tmp/low$n.txt; done
    tmp/main average tmp/low*.txt
    python3 -B examples/chamber.py 23 | tmp/main report /dev/stdin

- Right: the room's time is 0.8 s. The energy mean of these twelve curves, left where they are, gets 0.873 s
  from `report`. The chamber's cutoffs are all 2.0 s, since README.md says that's when the source stopped.
- Got: **1.225 s**, as an unmarked T30 with r² 0.930 and a spread of only 0.039. The chamber's 50 Hz band
  has its cutoff at **0.970 s**.
- How often: of 50 such sets of twelve, 12 are over 20% out and unmarked, and 14 are rejected. With bands
  of 50, 63, 80 and 100 Hz in each file, that's 33 and 58 of 200. Left where they are, all come within 20%.
  So do files with bands from 50 to 800 Hz. Of chamber measurements 1 to 400, 41 have a 50 Hz cutoff that's
  over 0.5 s early.

**2. A band without enough range gets an estimate, a seventh of the true time.**

    sim '(50, 2.6, 88, 60)' 2658 | tmp/main report /dev/stdin

- Right: "less than 35 dB above the noise". The source is 28 dB above it, and SPEC.md rules out an estimate.
- Got: cutoff 1.320, range 36.3 and **0.362 s**, as a T20 with r² 0.960, in a room of 2.6 s. Its stretch,
  1.360-1.470 s, lies where the source is still on.
- How often: 1 of measurements 1 to 5,000. Another 134 are called not straight, so `average` would use them.
  At an interval of 2 ms, with only 25 dB of range, 2 of 400 get an estimate, and 26 are called not straight.

**3. Damage that hides the source is reported as too little range.**

    python3 -B examples/hall.py | tmp/rdrpack > tmp/gap.rdr
    dd if=/dev/zero of=tmp/gap.rdr bs=1 seek=750 count=512 conv=notrunc
    tmp/main report tmp/gap.rdr

- Right: "damage may hide the cutoff" at 250 Hz. That band loses its first 2.12 s, cutoff included. Whole, it
  has 41.0 dB of range and a time. The lab needs a better copy, and not a louder source.
- Got: cutoff 2.300, range 34.1 and "less than 35 dB above the noise". The lost levels and exit code 1 are right.
- How often: 1 of the 1,500 damaged files.

**4. A smooth decay that starts at its loudest level loses range, and can be rejected for it.** That's a bang,
or a record that starts as the source stops. This one falls from 90 dB, by 2 dB a level, to noise of 52 dB.

    { echo interval_us 20000; echo hz 500; seq 900 -20 540; yes 520 | head -80; } > tmp/bang.txt
    tmp/main report tmp/bang.txt

- Right: range 38.0 and a T20 of 0.600 s, which is what it gets with one more 900 in front. It has no click.
- Got: range 34.0 and "less than 35 dB above the noise". At 3 dB a level, a range of 40 dB shows as 34.0 too.

### For the owner to decide
Each of these follows a rule or a limit in README.md or NOTES.md, but could hurt a user.
- **Should a record that follows a damaged header be kept out?** A 1 s room's file, cut short and followed by
  a 2 s room's with its first byte changed, gets 2.000 s with no level lost. The exit code is 1, but the
  sheet's line looks whole.
- **Should a T20 be checked for a bend?** A 1 s decay, with a 3 s one starting 12 dB below it and 40 dB of
  range, gets an unmarked 1.703 s.
- **Should a dropout in the stretch be marked?** Two levels that are 10 dB low turn 0.300 s into 0.241 s.
- **May a quieter ending get a weak band an estimate?** With 28 dB of range, and an ending 8 dB quieter that
  starts just after the decay reaches the noise, a 1.5 s room gets range 35.9 and an unmarked 1.672 s.
- **Should `average` take files with two bursts?** If the first is 0.1 dB louder in one file and the second
  in another, each file gets 1.500 s, but their average is told "no decay stands out from the noise".
- **Should `--csv` guard a name such as `=1+1`?** It's printed unchanged, as NOTES.md says.

## 2027-01-08, at 3bcd4f6
A second look at the same code, where the review above didn't go. Four more bugs, all in the estimates or
their reasons. Those above are still open.

### What was tried
- One bad file among good ones in an average: with a dropout, a bang, a gap over its cutoff or two bursts.
- Rooms near the source, with beating modes, a thump as the source starts, two sources, a muted microphone or
  changing noise. Meters that clip, round or hold their levels, and intervals down to 0.1 ms.
- 48,000 bands with lost runs, and 2,287 files with 512 bytes zeroed, each compared with its whole self.
- Adding a constant to every level, and averaging a file with itself. Neither changed a time in 1,020 bands.
- Closed standard streams, an empty environment, few file handles, running through a link, odd options and
  joined files. Nothing was wrong.
- An average of 8,000 files (2.5 s), and the largest record with every level a full value (2.5 s). That takes
  372 MB, where README.md says 160 MB, but no real room would give it.

All inputs were simulated.

### Bugs
To repeat these, build as README.md says, and define this. It takes an interval in microseconds, and a list
of levels in Python.

    curve() { python3 -c "print('interval_us $1\nhz 1000', *map(round, $2), sep='\n')" | tmp/main report /dev/stdin; }

**5. A dropout of 30 ms in one file of twelve makes their average two thirds too long, with no warning.**
These are README.md's twelve files. In one, three rows drop to 30 dB, 0.85 s before the source stops.

    for n in $(seq 12); do python3 -B examples/chamber.py $n > tmp/take$n.txt; done
    sed -i '118,120s/[0-9][0-9]*/300/g' tmp/take2.txt
    tmp/main average tmp/take*.txt

- Right: 1.809 s at 800 Hz, or else no time. No decay was touched, and that's the answer without the dropout,
  or with it struck out. `report` gives even the bad file 1.811 s in that band.
- Got: **3.048 s**, as an unmarked T30 with 12 curves used, a spread of only 0.067 and exit code 0. The other
  four bands lose their times. Nothing names the bad file, and the sheet has `800,12,0,3.048,0.067,T30,`.
- How often: of 360 choices of the file and the moment, 57 leave an unmarked time that's over 20% out, and
  80 lose a band. Unlike bug 1, it needs no low band. A loud bang while the source is on does it too.

**6. A longer dropout is measured in place of the room, which gets a seventh of its time.** Here README.md's
hall is muted for 0.2 s while the source is on. Its levels fall at the pace of its own 20 ms meter, and then
come straight back.

    python3 -B examples/hall.py > tmp/hall.txt
    awk 'NR > 150 && NR <= 170 { for (i = 1; i <= NF; i++) $i -= 22 * (NR - 150) } 1' tmp/hall.txt > tmp/mute.txt
    tmp/main report tmp/mute.txt

- Right: the hall's times, such as 1.842 s at 500 Hz, since its decays are untouched, or else a rejection.
  README.md says that a dropout can be taken for the cutoff, but that "the band is then usually rejected".
- Got: **0.268 s**, as an unmarked T30 with r² 0.990. All five bands that have a time get 0.222 to 0.282 s.
- How often: in halls 1 to 100, 304 of the 400 bands from 500 Hz up take this dropout for the cutoff. All of those
  get a time under 0.4 s, and none is rejected.

**7. A decay that starts with a sudden drop is given noise that isn't there.** That's a microphone near the
source. This curve drops 22 dB in about 11 ms, and then falls evenly, as a room of 1.5 s does, to noise of 20 dB.

    curve 1000 '[900] * 1000 + [max(900 - 20 * i, 680 - 0.4 * i, 200) for i in range(3000)]'

- Right: noise 20.0 and range 70.0, and then a time or "the decay isn't straight". It never stops or wavers
  above 20 dB. With 700 in place of 680, it gets that noise and range, and a marked T30.
- Got: noise **66.4**, range 23.6 and "less than 35 dB above the noise". So the lab looks for a noise that
  isn't there.
- How often: all of 600 simulated 8 kHz bands with a drop of 22 or 25 dB, at intervals of 1 or 2 ms, and 14
  of 300 with a drop of 18 dB.

**8. A band whose cutoff is lost can get an estimate, from a cutoff that's made up.** This is like bug 3, but
the band isn't rejected.

    python3 -B examples/chamber.py 16 | tmp/rdrpack > tmp/gap.rdr
    dd if=/dev/zero of=tmp/gap.rdr bs=1 seek=3552 count=512 conv=notrunc
    tmp/main report tmp/gap.rdr

- Right: "damage may hide the cutoff" at 400 Hz. That band loses 0.01 to 2.61 s, which is all of the source and
  the first 18 dB of the decay. Whole, it has its cutoff at 2.040 and a T30 of 2.061 s, in a room of 2.0 s.
- Got: cutoff **2.730** and 1.770 s, called a T20, though its stretch starts some 25 dB below the source. The
  lost levels and exit code 1 are right.
- How often: 20 bands in the 2,287 files have an estimate and a cutoff that's over 0.25 s late.

### For the owner to decide
Each of these follows a rule or a limit in README.md or NOTES.md, but could hurt a user.
- **Should a long source cost a band its estimate?** A clean 0.5 s decay, with 60 dB of range and 1.5 s of
  noise after it, gets its time if the source ran for 2 s. If it ran for 20 s, the last tenth takes in the whole
  decay, so the band gets noise 80.4 and "no decay stands out from the noise".

      curve 10000 '[900] * 2000 + [max(900 - 12 * i, 300) for i in range(200)]'

- **Should a T20 that's all sudden drop be shown?** Bug 7's room, at 10 ms with a slower meter and 44 dB of
  range, gets an unmarked 0.273 s with r² 1.000. That's the meter's time, and the room's is 1.5 s.

      curve 10000 '[900] * 200 + [max(900 - 22 * i, 680 - 4 * i, 460) for i in range(400)]'

- **Should a stretch with a flat step in it count as straight?** If a second source, 15 dB quieter, stops 0.4 s
  after the first, a 1 s room gets an unmarked 1.831 s with r² 0.919.

      curve 10000 '[900] * 150 + [max(900 - 6 * i, 750) for i in range(40)] + [max(750 - 6 * i, 460) for i in range(400)]'

- **Should `average` use a curve that a door slam has bent?** It uses any that isn't straight. With a slam during
  or just after one decay of twelve, 24 of 240 bands in a 1.5 s room are over 20% out and unmarked, up to 2.434 s.
