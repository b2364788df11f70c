/* Room decay records. FORMAT.md describes the bytes. */
#ifndef RDR_H
#define RDR_H

#include <stddef.h>
#include <stdint.h>

#define RDR_MAGIC "RDR1"
#define RDR_MARKER 0xFF
#define RDR_FULL_SIZE 15
#define RDR_HEADER_SIZE(bands) (15 + 2 * (size_t)(bands))
#define RDR_STEP_BIAS 64
#define RDR_MAX_BANDS 255
#define RDR_MAX_LENGTH 65535
#define RDR_MAX_LEVEL 2000
#define RDR_LOST INT16_MIN /* stands for a level that was lost to damage */

struct rdr_record {
  uint32_t interval_us;
  size_t bands;
  size_t length; /* levels in each band */
  uint16_t hz[RDR_MAX_BANDS];
  int16_t *levels; /* one whole band after another */
};

enum rdr_status { RDR_OK, RDR_INVALID, RDR_NO_MEMORY };

/* After RDR_OK, the caller frees *file. */
enum rdr_status rdr_pack(const struct rdr_record *record, uint8_t **file, size_t *size);

/* After RDR_OK, the caller frees record->levels. Only a bad header is RDR_INVALID. */
enum rdr_status rdr_unpack(const uint8_t *file, size_t size, struct rdr_record *record);

uint32_t rdr_crc(const uint8_t *bytes, size_t size);
int rdr_has_odd_parity(unsigned byte);
int rdr_is_level(long level);

#endif
