// Runs one part of a test program, which the command line names by its function. So to find what
// runs a check, search test/ and slow/ for its part's name.

#pragma once
#include "studio.h"

typedef struct { const char *name; void (*check)(void), (*check_trials)(int); } Part;

#define PART(function) {#function, .check = function}
#define PART_WITH_TRIALS(function) {#function, .check_trials = function}

// Returns the program's exit code.
static inline int run_part(const Part *parts, int count, int argc, char **argv) {
  int trials = argc == 3 ? atoi(argv[2]) : 0;
  for (const Part *part = parts; part < parts + count; part++) {
    bool fits = part->check ? argc == 2 : trials > 0;
    if (!fits || strcmp(argv[1], part->name)) continue;

    if (part->check) part->check();
    else part->check_trials(trials);
    printf("%s%s: %d failures\n", part->name, chosen_volume() > 0 ? ", turned up" : "", failures);
    return failures > 0;
  }

  for (const Part *part = parts; part < parts + count; part++)
    fprintf(stderr, "usage: %s %s%s\n", argv[0], part->name, part->check ? "" : " TRIALS");
  return 2;
}
