// Tests that `max_steps` bounds the time of a search for corrections, on rulebooks with many rules.
// Each is timed against a plain rulebook, so the machine's speed doesn't matter.
#include <stdio.h>
#include <stdlib.h>
#include <string.h>
#include <time.h>
#include "speller.h"

enum { RULES = 200, STEPS = 1000000, MAX_SLOWDOWN = 25 };

// `rule` is written RULES times, with another number each time, between `start` and `end`.
typedef struct {
  const char *name, *start, *rule, *end;
  // How many `capital` lines come first.
  int capitals;
} Case;

static const Case plain = {"plain", "", "# %d\n", "", 0};

static const Case cases[] = {
    {"exceptions to a suffix", "suffix s n -> other\n", "form after %d\n", "form add s\n", 0},
    {"exceptions with letters of their own", "suffix s n -> n\n", "form add x after %d\n", "form\n", 0},
    {"exceptions that drop letters", "suffix s n -> other\n", "form drop %d\n", "form\nstems n ba299 do299 fu299\n", 0},
    {"exceptions to a prefix", "prefix p n -> n\n", "form before %d\n", "form\n", 0},
    {"exceptions to the left of a link", "link l n + n -> n\n", "form after %d\n", "form\n", 0},
    {"exceptions to the right of a link", "link l n + n -> n\n", "form before %d\n", "form\n", 0},
    {"suffixes that fit", "", "suffix s%d n -> other\nform\n", "", 0},
    {"suffixes that don't fit", "", "suffix s%d other -> n\nform\n", "", 0},
    {"suffixes that stack", "", "suffix s%d n -> n\nform\n", "", 0},
    {"prefixes", "", "prefix p%d n -> n\nform add ba\n", "", 0},
    {"links", "", "link l%d n + n -> n\nform\n", "", 0},
    {"stems that are written alike", "", "stems n ba do fu # %d\n", "", 0},
    {"irregular suffixes", "", "suffix s%1$d n -> n\nform\nirregular n ba s%1$d\nirregular n vw s%1$d vw\n", "", 0},
    {"irregular forms that reforms replaced", "suffix s n -> n\nform\n", "reform %d\nirregular n ba s ba\nirregular n vw s vw\n", "", 0},
    {"capitals", "", "# %d\n", "", 10 * RULES},
};

// Every syllable is a stem and they all compound, so that a search always runs out of steps.
static speller_Speller compile(const Case *test) {
  static char source[RULES * 256 + 4096];
  char *end = source;
  for (int i = 0; i < test->capitals; i++) end += sprintf(end, "capital \xe6%c%c X\n", 0x80 + i / 64, 0x80 + i % 64);
  end = stpcpy(end, "class n other\nlink joint n + n -> n\nform\nstems n vw");
  for (const char *first = "bdfgklmnprst"; *first; first++) {
    for (const char *second = "aeiou"; *second; second++) end += sprintf(end, " %c%c", *first, *second);
  }
  // These are 256 stems of one Chinese letter, any of which can mend a typo.
  for (int i = 0; i < 256; i++) end += sprintf(end, " \xe5%c%c", 0x80 + i / 64, 0x80 + i % 64);
  end += sprintf(end, "\n%s", test->start);
  for (int number = 100; number < 100 + RULES; number++) end += sprintf(end, test->rule, number);
  end = stpcpy(end, test->end);

  speller_SpellerOrBadRule compiled = speller_Speller_compile((speller_Bytes){(uint8_t *)source, end - source});
  if (compiled.kind != speller_SpellerOrBadRule_ok) printf("FAILED: %s doesn't compile\n", test->name), exit(1);
  return compiled.ok;
}

static double seconds_to_search(const Case *test, const char *word) {
  speller_Speller speller = compile(test);
  speller_Limits limits = {.max_corrections = STEPS, .max_steps = STEPS};

  clock_t start = clock();
  speller_Verdict verdict = speller_Speller_check(&speller, (speller_Bytes){(uint8_t *)word, strlen(word)}, &limits);
  double seconds = (double)(clock() - start) / CLOCKS_PER_SEC;
  if (verdict.kind != speller_Verdict_unknown || !verdict.unknown.is_cut_short) {
    printf("FAILED: %s didn't use up its steps\n", test->name), exit(1);
  }

  speller_drop_Verdict(&verdict);
  speller_drop_Speller(&speller);
  return seconds;
}

int main(void) {
  // One word has no corrections. The other has many long ones, each of which has to be analyzed.
  // With a capital second letter they're rejected at once, so that only the search is timed.
  const char *hopeless = "bAdofukilamobadofukilamobadofukilamobadofukilamobadofukilamozzz";
  static char fruitful[4096] = "vW";
  for (int i = 0; i < 150; i++) strcat(fruitful, "vw");
  strcat(fruitful, "z");

  double usual = seconds_to_search(&plain, hopeless);
  int status = 0;
  for (const Case *test = cases; test < cases + sizeof cases / sizeof *cases; test++) {
    double first = seconds_to_search(test, hopeless) / usual, second = seconds_to_search(test, fruitful) / usual;
    if (first > MAX_SLOWDOWN || second > MAX_SLOWDOWN) printf("FAILED: "), status = 1;
    printf("%s: a step takes %.1f and %.1f times as long\n", test->name, first, second);
  }
  return status;
}
