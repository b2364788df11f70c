// files: legacy
// cc: -Ilegacy legacy/pack.c legacy/checks.c
#include <stdlib.h>
#include "rdr.h"
#include "stet.h"

static StetOutcome old_packer_pack(uint32_t interval_us, U16Slice hz, I16Slice levels,
                                   StetOutcome ok(Bytes result)) {
  if (hz.size == 0 || hz.size > RDR_MAX_BANDS) return stet_fail("expected 1 to 255 bands");
  if (levels.size % hz.size != 0) return stet_fail("the bands differ in length");

  struct rdr_record record = {
      .interval_us = interval_us,
      .bands = hz.size,
      .length = levels.size / hz.size,
      .levels = (int16_t *)levels.data,  // The packer only reads them.
  };
  for (size_t i = 0; i < hz.size; i++) record.hz[i] = hz.data[i];

  uint8_t *file;
  size_t size;
  enum rdr_status status = rdr_pack(&record, &file, &size);
  if (status == RDR_NO_MEMORY) return stet_fail("out of memory");
  if (status == RDR_INVALID) return stet_fail("the record doesn't fit the format");

  Bytes result = stet_bytes(file, size);
  free(file);
  return ok(result);
}
