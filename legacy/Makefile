# Builds the old tools into OUT.
OUT = ../tmp
CFLAGS = -std=c99 -O2 -Wall -Wextra -pedantic

all: $(OUT)/rdrpack $(OUT)/rdrunpack

$(OUT)/rdr%: rdr%.c %.c checks.c rdr.h
	mkdir -p $(OUT)
	$(CC) $(CFLAGS) -o $@ $(filter %.c,$^)
