# Notes

## Open questions
- **Is this the lab's format?** SPEC.md gives no layout and no sample file, so the one in
  legacy/FORMAT.md was designed here. Try a real file before relying on it.
- **What is "the cutoff"?** It's taken to be the moment when the source was switched off, and not
  the point where the decay sinks into the noise.
- **How much range is "enough"?** The figures are those of ISO 3382: 35 dB for an estimate from a
  fall of 20 dB (T20), and 45 dB for one from a fall of 30 dB (T30).

## Rules that must always hold
1. Every level that's printed or used is the old unpacker's, to the tenth of a decibel. If the two
   readers disagree about anything in a file, I get no results from that file.
2. A band without enough range above the noise gets no estimate.
3. After a damaged difference, nothing is used until the next full value.
4. Damage never moves a later level to another time or another band.
5. Every band is reported, with an estimate or with the reason why it has none.
