// files: legacy
// cc: -Ilegacy legacy/unpack.c legacy/checks.c
#include <stdlib.h>
#include "rdr.h"
#include "stet.h"

static StetOutcome old_unpacker_unpack(Bytes file, StetOutcome ok(OldRecordOrNone result)) {
  struct rdr_record record;
  enum rdr_status status = rdr_unpack(file.data, file.size, &record);
  if (status == RDR_NO_MEMORY) return stet_fail("out of memory");
  if (status == RDR_INVALID) return ok((OldRecordOrNone){.is_some = false});

  OldRecord result = {.interval_us = record.interval_us};
  for (size_t i = 0; i < record.bands; i++) {
    OldBand band = {.hz = record.hz[i]};
    stet_append(&band.levels, record.levels + i * record.length, record.length);
    stet_push(&result.bands, band);
  }
  free(record.levels);
  return ok((OldRecordOrNone){.is_some = true, .value = result});
}
