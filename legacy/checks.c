#include "rdr.h"

uint32_t rdr_crc(const uint8_t *bytes, size_t size) {
  /* The remainder of each four bits. */
  static const uint32_t table[16] = {
      0x00000000, 0x1DB71064, 0x3B6E20C8, 0x26D930AC, 0x76DC4190, 0x6B6B51F4,
      0x4DB26158, 0x5005713C, 0xEDB88320, 0xF00F9344, 0xD6D6A3E8, 0xCB61B38C,
      0x9B64C2B0, 0x86D3D2D4, 0xA00AE278, 0xBDBDF21C,
  };
  uint32_t crc = 0xFFFFFFFF;
  for (size_t i = 0; i < size; i++) {
    crc ^= bytes[i];
    crc = (crc >> 4) ^ table[crc & 0xF];
    crc = (crc >> 4) ^ table[crc & 0xF];
  }
  return ~crc;
}

int rdr_has_odd_parity(unsigned byte) {
  byte ^= byte >> 4;
  byte ^= byte >> 2;
  byte ^= byte >> 1;
  return byte & 1;
}

int rdr_is_level(long level) { return -RDR_MAX_LEVEL <= level && level <= RDR_MAX_LEVEL; }
