/* rdrpack < TEXT > RECORD */
#define _POSIX_C_SOURCE 200809L
#include <stdio.h>
#include <stdlib.h>
#include <string.h>
#include "rdr.h"

#define BLANKS " \t\r\n"

static long line_number;

static void die(const char *message) {
  fprintf(stderr, "rdrpack: %s\n", message);
  exit(2);
}

static void refuse_line(const char *message) {
  fprintf(stderr, "rdrpack: line %ld: %s\n", line_number, message);
  exit(2);
}

/* Reads a line of numbers, after its label if it has one. Returns how many, or 0 at the end. */
static size_t read_row(const char *label, long long low, long long high, long long *row) {
  static char *line;
  static size_t capacity;
  line_number++;
  ssize_t size = getline(&line, &capacity, stdin);
  if (size < 0) {
    if (!feof(stdin)) die("can't read the input");
    return 0;
  }
  if (strlen(line) != (size_t)size) refuse_line("not text");

  char *word = strtok(line, BLANKS);
  if (label) {
    if (!word || strcmp(word, label) != 0) refuse_line("expected interval_us, and then hz");
    word = strtok(NULL, BLANKS);
  }

  size_t count = 0;
  for (; word; word = strtok(NULL, BLANKS)) {
    char *end;
    long long number = strtoll(word, &end, 10);
    if (*end || number < low || number > high) refuse_line("not a whole number in range");
    if (count == RDR_MAX_BANDS) refuse_line("too many bands");
    row[count++] = number;
  }
  if (count == 0) refuse_line("expected a number");
  return count;
}

static void read_record(struct rdr_record *record) {
  long long row[RDR_MAX_BANDS];
  if (read_row("interval_us", 1, UINT32_MAX, row) != 1) refuse_line("expected one interval");
  record->interval_us = row[0];
  size_t bands = read_row("hz", 0, UINT16_MAX, row);
  if (bands == 0) refuse_line("expected the bands");
  for (size_t band = 0; band < bands; band++) record->hz[band] = row[band];

  /* The length isn't known yet, so each band starts with the most room, and they close up after. */
  int16_t *levels = malloc(bands * RDR_MAX_LENGTH * sizeof *levels);
  if (!levels) die("out of memory");
  size_t length = 0, count;
  while ((count = read_row(NULL, -RDR_MAX_LEVEL, RDR_MAX_LEVEL, row)) != 0) {
    if (count != bands) refuse_line("expected one level for each band");
    if (length == RDR_MAX_LENGTH) refuse_line("too many levels");
    for (size_t band = 0; band < bands; band++) levels[band * RDR_MAX_LENGTH + length] = row[band];
    length++;
  }
  if (length == 0) refuse_line("expected levels");
  for (size_t band = 1; band < bands; band++) {
    memmove(levels + band * length, levels + band * RDR_MAX_LENGTH, length * sizeof *levels);
  }

  record->bands = bands;
  record->length = length;
  record->levels = levels;
}

int main(void) {
  struct rdr_record record;
  read_record(&record);

  uint8_t *file;
  size_t size;
  enum rdr_status status = rdr_pack(&record, &file, &size);
  if (status != RDR_OK) die(status == RDR_NO_MEMORY ? "out of memory" : "can't be packed");
  if (fwrite(file, 1, size, stdout) != size || fflush(stdout) != 0) die("can't write the output");
  free(file);
  free(record.levels);
  return 0;
}
