// The C unpacker in legacy/, which old_unpacker.c calls.
import glue

// Stands for a level that was lost to damage, as RDR_LOST does in legacy/rdr.h.
pub const lost: i16 = -32768

pub data OldBand { hz: u16, levels: List<i16> }
pub data OldRecord { interval_us: u32, bands: List<OldBand> }

pub port OldUnpacker {
  // Returns none for a file with a bad header, and fails if memory runs out.
  unpack(file: [u8]) readonly -> OldRecord? fails glue.LibraryError
}
