#include <stdlib.h>
#include <string.h>
#include "rdr.h"

static unsigned get16(const uint8_t *bytes) { return (unsigned)bytes[0] << 8 | bytes[1]; }

static uint32_t get32(const uint8_t *bytes) {
  return (uint32_t)get16(bytes) << 16 | get16(bytes + 2);
}

static int ends_with_its_crc(const uint8_t *bytes, size_t size) {
  return rdr_crc(bytes, size - 4) == get32(bytes + size - 4);
}

static int read_header(const uint8_t *file, size_t size, struct rdr_record *record) {
  if (size < RDR_HEADER_SIZE(0) || memcmp(file, RDR_MAGIC, 4) != 0) return 0;
  record->interval_us = get32(file + 4);
  record->length = get16(file + 8);
  record->bands = file[10];
  if (record->interval_us == 0 || record->length == 0 || record->bands == 0) return 0;

  size_t header_size = RDR_HEADER_SIZE(record->bands);
  if (size < header_size || !ends_with_its_crc(file, header_size)) return 0;
  for (size_t band = 0; band < record->bands; band++) record->hz[band] = get16(file + 11 + 2 * band);
  return 1;
}

/* Returns how many of a run's first differences are sound. */
static size_t count_sound(const uint8_t *differences, size_t count, uint32_t crc) {
  size_t faults = 0, suspect = 0;
  for (size_t i = 0; i < count; i++) {
    if (!rdr_has_odd_parity(differences[i])) {
      faults++;
      suspect = i;
    }
  }
  if (faults == 0 && rdr_crc(differences, count) == crc) return count;
  if (faults != 1) return 0;

  uint8_t trial[UINT8_MAX];
  memcpy(trial, differences, count);
  for (unsigned byte = 0; byte <= 0xFF; byte++) {
    trial[suspect] = byte;
    if (rdr_has_odd_parity(byte) && rdr_crc(trial, count) == crc) return suspect;
  }
  return 0;
}

/* Unpacks the run at these bytes, if there is one, and returns how far to move on. *next is the
   position in record->levels at which the last run ended. */
static size_t read_run(const uint8_t *run, size_t left, struct rdr_record *record, size_t *next) {
  if (run[0] != RDR_MARKER || !ends_with_its_crc(run, RDR_FULL_SIZE)) return 1;
  size_t band = run[1], index = get16(run + 2), count = run[6];
  size_t position = band * record->length + index;
  long level = (int16_t)get16(run + 4);
  if (band >= record->bands || index + count >= record->length) return 1;
  if (position < *next || !rdr_is_level(level)) return 1;

  const uint8_t *differences = run + RDR_FULL_SIZE;
  size_t sound = count > left - RDR_FULL_SIZE ? 0 : count_sound(differences, count, get32(run + 7));
  record->levels[position] = level;
  for (size_t i = 0; i < sound; i++) {
    level += (differences[i] & 0x7F) - RDR_STEP_BIAS;
    if (!rdr_is_level(level)) break;
    record->levels[position + 1 + i] = level;
  }

  *next = position + 1 + count;
  return RDR_FULL_SIZE + sound;
}

enum rdr_status rdr_unpack(const uint8_t *file, size_t size, struct rdr_record *record) {
  if (!read_header(file, size, record)) return RDR_INVALID;

  size_t total = record->bands * record->length;
  record->levels = malloc(total * sizeof *record->levels);
  if (!record->levels) return RDR_NO_MEMORY;
  for (size_t i = 0; i < total; i++) record->levels[i] = RDR_LOST;

  size_t at = RDR_HEADER_SIZE(record->bands), next = 0;
  while (size - at >= RDR_FULL_SIZE) at += read_run(file + at, size - at, record, &next);
  return RDR_OK;
}
