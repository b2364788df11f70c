#include "rdr.h"

unsigned rdr_crc(const uint8_t *bytes, size_t size) {
  unsigned crc = 0xFFFF;
  for (size_t i = 0; i < size; i++) {
    /* Eight steps of division by x^16 + x^12 + x^5 + 1 at once. */
    unsigned top = (crc >> 8) ^ bytes[i];
    top ^= top >> 4;
    crc = ((crc << 8) ^ (top << 12) ^ (top << 5) ^ top) & 0xFFFF;
  }
  return crc;
}

int rdr_has_odd_parity(unsigned byte) {
  byte ^= byte >> 4;
  byte ^= byte >> 2;
  byte ^= byte >> 1;
  return byte & 1;
}

int rdr_is_level(long level) { return -RDR_MAX_LEVEL <= level && level <= RDR_MAX_LEVEL; }
