#include <stdlib.h>
#include <string.h>
#include "rdr.h"

#define RUN_LEVELS 32

static uint8_t *put16(uint8_t *out, unsigned value) {
  out[0] = (value >> 8) & 0xFF;
  out[1] = value & 0xFF;
  return out + 2;
}

static uint8_t *put32(uint8_t *out, uint32_t value) {
  return put16(put16(out, value >> 16), value & 0xFFFF);
}

static int can_pack(const struct rdr_record *record) {
  if (record->interval_us == 0) return 0;
  if (record->bands == 0 || record->bands > RDR_MAX_BANDS) return 0;
  if (record->length == 0 || record->length > RDR_MAX_LENGTH) return 0;
  for (size_t i = 0; i < record->bands * record->length; i++) {
    if (!rdr_is_level(record->levels[i])) return 0;
  }
  return 1;
}

static void put_header(uint8_t *start, const struct rdr_record *record) {
  memcpy(start, RDR_MAGIC, 4);
  uint8_t *out = put32(start + 4, record->interval_us);
  out = put16(out, record->length);
  *out++ = record->bands;
  for (size_t band = 0; band < record->bands; band++) out = put16(out, record->hz[band]);
  put32(out, rdr_crc(start, out - start));
}

/* Writes the run that starts at this level, and returns how many differences it has. */
static size_t put_run(uint8_t *out, const struct rdr_record *record, size_t band, size_t index) {
  const int16_t *levels = record->levels + band * record->length + index;
  uint8_t *differences = out + RDR_FULL_SIZE;
  size_t count = 0;
  while (count + 1 < RUN_LEVELS && index + count + 1 < record->length) {
    int code = levels[count + 1] - levels[count] + RDR_STEP_BIAS;
    if (code < 0 || code > 0x7F) break;
    differences[count++] = rdr_has_odd_parity(code) ? code : code | 0x80;
  }

  out[0] = RDR_MARKER;
  out[1] = band;
  put16(out + 2, index);
  put16(out + 4, (uint16_t)levels[0]);
  out[6] = count;
  put32(out + 7, rdr_crc(differences, count));
  put32(out + 11, rdr_crc(out, 11));
  return count;
}

enum rdr_status rdr_pack(const struct rdr_record *record, uint8_t **file, size_t *size) {
  if (!can_pack(record)) return RDR_INVALID;

  /* At worst, every level is a full value. */
  size_t used = RDR_HEADER_SIZE(record->bands);
  uint8_t *out = malloc(used + record->bands * record->length * RDR_FULL_SIZE);
  if (!out) return RDR_NO_MEMORY;

  put_header(out, record);
  for (size_t band = 0; band < record->bands; band++) {
    for (size_t index = 0; index < record->length;) {
      size_t count = put_run(out + used, record, band, index);
      used += RDR_FULL_SIZE + count;
      index += 1 + count;
    }
  }

  *file = out;
  *size = used;
  return RDR_OK;
}
