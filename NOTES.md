# Notes

## Rules that must always hold
The rules about levels and bands hold for `average` as they do for `report`, and for the sheet that
`--csv` prints as they do for the table.

1. Every level from a packed file that's printed or used is the old unpacker's, to the tenth of a
   decibel. If the two readers disagree about anything in a file, I get no results from that file.
2. A band without enough range above the noise gets no estimate.
3. After a damaged difference, nothing is used until the next full value.
4. Within a record, damage never moves a later level to another time or another band.
5. Every band is reported, with an estimate or with the reason why it has none.
6. For a file of one record, whole or damaged, `report` gives the same rows as for its listing.
7. A T30 that's over 10% longer than its band's T20 is never shown unmarked. The mark ends the table's
   `basis`, and is the sheet's `note`. No other band with a time has a note.
8. Every level of a mean curve comes from one surviving level of each used curve, all at the same time
   from their files' cutoffs.
9. The order of the files never changes `average`'s table or sheet.
10. A band's noise is never below its background, which is the level of its last tenth.
11. Each time in the sheet is the table's for that band, and a band with no time in the table has none in
    the sheet.
12. However a file is named, every line of a sheet has as many fields as its header.
13. No time is fitted to a fall that the source comes back from within half a second.
14. A band that lost no level is never rejected for damage.

## Other rules
These add to what SPEC.md and README.md say.

### Files
- Bytes that belong to no run count as damage, even if no level was lost. So does a second record.
- A listing's first bad line is the one that `rdrpack` would name. If it ends too soon, that's the line
  that's missing.

### Padding and the background
- An ending is only padding if the curve never reaches its level except by a drop of 10 dB or more. A drop
  across a gap counts.
- If some of the last tenth is lost, earlier levels make up the number for the background, as far back as
  the last third. If that isn't enough, the band is told "damage hides the noise", and shows no cutoff, noise
  or range. The same goes for a band with too little range whose last level before any padding is lost.

### Sounds and their cutoffs
- A sound has to peak 10 dB above the background, and then fade, to have a cutoff. It has faded once three
  levels in five are over 25 dB down, or over halfway to the background. It starts where it rises above the
  level at which it would have faded.
- A sound's scatter is the median distance of its levels from its steady level.
- A fade is measured from a sound's peak, or from its steady level if the peak is over 3 dB above that. In
  that case the cutoff's fit goes on past the fade, by 12 times the scatter. It stops at the background, or
  after 0.3 s.
- Clicks and dropouts of one or two levels don't count toward the cutoff or the steady level. Those
  are levels over 3 dB from the median of the five around them.
- A knock's quarter of a second is counted up to its cutoff, without its breaks. It gives way to the loudest
  longer sound, if that one's steady level is over halfway from the background to the band's peak. The search
  for one ends at any sound that never fades.
- A sound is back from a break once three levels in five are no more than 5 dB below its steady level. A break
  of half a second or more separates two sounds.
  - If it's back at the end of a gap, it's taken to have come back at the gap's start.
  - A knock isn't a return if it's the band's loudest sound, peaks over 5 dB above everything before it, and
    takes less time to fade than the long sound before it did.
  - Its steady level comes from all its parts, without the breaks.
  - A sound whose steady level is under 10 dB above the background isn't followed any further.
- A sound that hasn't faded can come back from a dip in the same way, if it then stays out of it for a quarter
  of a second. A dip is a fall of over 10 dB, plus 12 times the sound's scatter.
- A band is told "damage may hide the cutoff", whatever its range, if a level within 5 of its cutoff is lost, or
  if a gap touches its sound before the cutoff and under half a second of that sound survives there. Such a gap
  counts toward the sound's length, so what's left of a lost source isn't passed over as a knock.

### The floor, where a decay stops
- A decay's pace is that of its first 20 dB, or of the second half of those if that's slower. Across
  a gap, it's taken to fall evenly.
- A decay's floor is the level at which it levels off or breaks off.
  - It's followed in blocks as long as a fall of 10 dB, and of at least 10 levels. It levels off at
    the first block whose median isn't 1 dB below the one before, unless that's a rise of 10 dB or more.
  - It breaks off at a drop from one level to the next of 10 dB more than twice its own pace. That
    allows for the time that a gap between them takes.
  - Neither counts within 5 dB of the steady level.
- A ragged decay lingers at a level if each decibel within 8 dB of it takes over 1.8 times as long as those of
  the rest of its fall. Any other pause is a waver.
  - Its fall runs from the steady level to 3 dB above the background, and ends once no more than a third of
    its levels are above that. Lost levels and later sounds don't count toward its time.
  - Its swing is how far it climbs back in two or more thirds of its fall, apart from clicks and
    dropouts. It's ragged if that's 3 dB or more.
  - It pauses at a block that falls by under 1 dB, or under a quarter of its swing. The loudest pause
    that lingers is the floor, and the fall to that floor is then searched in the same way.
  - A stop within 3 dB of the background needn't linger, but counts for no more than the median
    of as many blocks again.
  - A rise also has to match its swing to be another sound, and a break to be 4 times its median step.

### The stretch
- A curve has passed either end of a stretch once it stays below that level for as long as it takes
  to fall 5 dB, and for at least 3 levels. No sound after that moves the stretch.
- T30 falls back to T20 if over a third of its stretch is lost, but not if its line isn't straight.
- If a band that lost no level has no stretch, it isn't straight.

### Averages
- `average` reads every file, even after one is refused, and gives each one's message. It only compares
  their intervals and frequencies if none was refused.
- If a file has two middle cutoffs, the earlier is its median.
- A mean curve's levels are rounded to the nearest tenth of a decibel. It's judged as a listing of it would
  be, so its own ending can count as padding too.
