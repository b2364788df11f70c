/* rdrunpack < RECORD > TEXT */
#include <stdio.h>
#include <stdlib.h>
#include "rdr.h"

static void die(const char *message) {
  fprintf(stderr, "rdrunpack: %s\n", message);
  exit(2);
}

static uint8_t *read_input(size_t *size) {
  uint8_t *bytes = NULL;
  *size = 0;
  for (size_t capacity = 4096; !feof(stdin); capacity *= 2) {
    bytes = realloc(bytes, capacity);
    if (!bytes) die("out of memory");
    *size += fread(bytes + *size, 1, capacity - *size, stdin);
    if (ferror(stdin)) die("can't read the input");
  }
  return bytes;
}

static void print_record(const struct rdr_record *record) {
  printf("interval_us %lu\nhz", (unsigned long)record->interval_us);
  for (size_t band = 0; band < record->bands; band++) printf(" %d", record->hz[band]);
  putchar('\n');

  for (size_t index = 0; index < record->length; index++) {
    for (size_t band = 0; band < record->bands; band++) {
      int level = record->levels[band * record->length + index];
      if (band > 0) putchar(' ');
      if (level == RDR_LOST) putchar('?');
      else printf("%d", level);
    }
    putchar('\n');
  }
}

int main(void) {
  size_t size;
  uint8_t *file = read_input(&size);
  struct rdr_record record;
  enum rdr_status status = rdr_unpack(file, size, &record);
  free(file);
  if (status != RDR_OK) die(status == RDR_NO_MEMORY ? "out of memory" : "bad header");

  print_record(&record);
  if (fflush(stdout) != 0 || ferror(stdout)) die("can't write the output");
  free(record.levels);
  return 0;
}
