// The C packer in legacy/, which old_packer.c calls. Only the tests use it, to make their files.
import glue

pub port OldPacker {
  // `levels` has one whole band after another.
  pack(interval_us: u32, hz: [u16], levels: [i16]) readonly -> List<u8> fails glue.LibraryError
}
