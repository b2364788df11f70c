# Notes

## Open questions
- Should a knock that's within 5 dB of the source, less than half a second after it fades, be a return? It
  is, since only a click is ruled out, so the band gets the knock's time.
- Should a dropout be passed over if it lasts until the decay is over 5 dB down? It isn't, since the sound
  never comes back to within 5 dB, so the band can get the meter's time.

## Rules that must always hold
The rules about levels and bands hold for `average` as they do for `report`, and for the sheet that
`--csv` prints as they do for the table.

1. Every level from a packed file that's printed or used is the old unpacker's, to the tenth of a
   decibel. If the two readers disagree about anything in a file, I get no results from that file.
2. A band without enough range above the noise gets no estimate.
3. After a damaged difference, nothing is used until the next full value.
4. Within a record, damage never moves a later level to another time or another band.
5. Every band is reported, with an estimate or with the reason why it has none.
6. For a file of one record, whole or damaged, `report` gives the same rows as for its listing.
7. A T30 that's over 10% longer than its band's T20 is never shown unmarked.
8. Every level of a mean curve comes from one surviving level of each used curve, all at the same time
   from their files' cutoffs.
9. The order of the files never changes `average`'s table or sheet.
10. A band's noise is never below that of its last tenth.
11. Each time in the sheet is the table's for that band, and a band with no time in the table has none in
    the sheet.
12. However a file is named, every line of a sheet has as many fields as its header.
13. No time is fitted to a fall that the source comes back from within half a second.
14. A band that lost no level is never rejected for damage.

## Other rules
- What counts as damage, and which levels it loses, is in legacy/FORMAT.md. Nothing is repaired.
- A band needs 30 levels, not counting padding, and a stretch needs 5 that survived.
- If a curve ends at one unchanging level, which it only ever reaches by a drop of 10 dB or more,
  that ending is padding, and isn't measured. A drop across a gap counts. If the curve ever reaches
  that level in any other way, the ending is noise.
- If some of the last tenth is lost, earlier levels make up the number for the noise, as far back as
  the last third. If that isn't enough, the band is rejected.
- If a band has too little range, and its last level before any padding is lost, it's told "damage
  hides the noise", and shows no cutoff, noise or range.
- If a decay levels off or breaks off above that noise, its noise is the level at which it does so.
  - It's followed in blocks as long as a fall of 10 dB, and of at least 10 levels. It levels off at
    the first block whose median isn't 1 dB below the one before, unless that's a rise of 10 dB or more.
  - It breaks off at a drop from one level to the next of 10 dB more than twice its own pace. That
    allows for the time that a gap between them takes.
  - Neither counts within 5 dB of the steady level.
- A ragged decay only levels off where it lingers: each decibel within 8 dB of that level takes over 1.8
  times as long as those of the rest of its fall. Any other pause is a waver.
  - Its fall runs from the steady level to 3 dB above the noise, and ends once no more than a third of
    its levels are above that. Lost levels and later sounds don't count toward its time.
  - Its swing is how far it climbs back in two or more thirds of its fall, apart from clicks and
    dropouts. It's ragged if that's 3 dB or more.
  - It pauses at a block that falls by under 1 dB, or under a quarter of its swing. The loudest pause
    that lingers is the noise, and the fall to that noise is then searched in the same way.
  - A stop within 3 dB of the last tenth's noise needn't linger, but counts for no more than the median
    of as many blocks again.
  - A rise also has to match its swing to be another sound, and a break to be 4 times its median step.
- A decay's pace is that of its first 20 dB, or of the second half of those if that's slower. Across
  a gap, it's taken to fall evenly.
- A sound has to peak 10 dB above the noise, and then fade, to have a cutoff. It has faded once three
  levels in five are over 25 dB down, or over halfway to the noise. Of several, the loudest is measured.
- A sound that's on for under a quarter of a second before its cutoff, not counting its breaks, may be a knock.
  It gives way to the loudest longer sound, if that one's steady level is over halfway from the noise to the band's
  peak. The search for one ends at any sound that never fades.
- If three levels in five are no more than 5 dB below a sound's steady level again, less than half a second
  after it faded, it has come back, and its cutoff is that of its later fall. A longer break separates two sounds.
  - If it's back at the end of a gap, it's taken to have come back at the gap's start.
  - A knock isn't a return if it's the band's loudest sound, peaks over 5 dB above everything before it, and
    takes less time to fade than the long sound before it did.
  - Its steady level comes from all its parts, without the breaks.
  - A sound whose steady level is under 10 dB above the noise isn't followed any further.
- A sound that hasn't faded can come back from a dip in the same way, if it then stays out of it for a quarter
  of a second. A dip is a fall of over 10 dB, plus 12 times the sound's scatter, which is the median distance
  of its levels from its steady level.
- A fade is measured from a sound's peak, or from its steady level if the peak is over 3 dB above that.
  - In that case the cutoff's fit goes on past the fade, by 12 times the scatter. It stops at the noise, or
    after 0.3 s.
- Clicks and dropouts of one or two levels don't count toward the cutoff or the steady level. Those
  are levels over 3 dB from the median of the five around them.
- A band is rejected if a level within 5 of its cutoff is lost.
- If a gap touches the sound before its cutoff, and under half a second of that sound's levels survive before
  the cutoff, the band is told "damage may hide the cutoff", whatever its range. The sound starts where it
  rises above the level at which it would have faded. Such a gap counts toward its length, so what's left of
  a lost source isn't passed over as a knock.
- A curve has passed either end of a stretch once it stays below that level for as long as it takes
  to fall 5 dB, and for at least 3 levels. No sound after that moves the stretch.
- A stretch with over a third of its levels lost isn't used. T30 then falls back to T20.
- A band is rejected if its line has r² below 0.9. That doesn't fall back to T20.
- If a band that lost no level has no stretch, it isn't straight.
- Bytes that belong to no run count as damage, even if no level was lost. So does a second record.
- A listing's first bad line is the one that `rdrpack` would name. If it ends too soon, that's the line
  that's missing.
- `average` reads every file, even after one is refused, and gives each one's message. It only compares
  their intervals and frequencies if none was refused.
- A band's mean uses every curve that has an estimate, isn't straight or has too few levels in its
  decay, and no others. They're lined up on their files' cutoffs, each the median of the cutoffs of
  that file's usable curves, or the earlier of two middle ones.
- A mean curve covers the moments that all its curves reach without their padding. Each level is their
  mean energy, to the nearest tenth of a decibel, and is lost if any of theirs is.
- A mean curve is judged as a listing of it would be, so its own ending can count as padding too.
- In a sheet, a curved band's `note` is its mark, as in `curved: T20 1.537`, because of rule 7. Any other
  band with a time has no note.
