// Gives the sample language words of 200 KB that are chosen to be costly, and holds each call to a
// heap of 100 bytes for each byte of the word. It runs in the package's folder.
#include <stdio.h>
#include <stdlib.h>
#include <string.h>
#include <unistd.h>
#include "speller.h"

enum { WORD_SIZE = 200000, HEAP_PER_BYTE = 100, SECONDS_PER_WORD = 30 };

// The word is `start`, then `part` over and over, and then `end`.
typedef struct {
  const char *start, *part, *end;
  int kind;
  // How its first correction ends, or NULL if it has none or the default steps run out first.
  const char *corrected_end;
} Case;

static const Case cases[] = {
    {"", "om", "lese", speller_Verdict_accepted, NULL},
    {"", "om", "lesx", speller_Verdict_unknown, "omles"},
    {"", "OM", "LESX", speller_Verdict_unknown, "OMLES"},
    {"x", "om", "lese", speller_Verdict_unknown, "omlese"},
    {"", "ur", "husx", speller_Verdict_unknown, NULL},
    {"", "tal", "x", speller_Verdict_unknown, NULL},
    {"", "hus", "xx", speller_Verdict_unknown, NULL},
    {"", "photo", "", speller_Verdict_outdated, NULL},
    {"", "hus", "mössen", speller_Verdict_accepted, NULL},
    {"", "hus", "muserna", speller_Verdict_unknown, "husmössen"},
    {"", "photo", "-ögor", speller_Verdict_outdated, NULL},
    {"", "hus\u00ad", "mössen", speller_Verdict_unknown, "hushusmössen"},
    {"", "pho\u00adto", "hus", speller_Verdict_unknown, "fotohus"},
    {"", "\u00ad", "skol", speller_Verdict_unknown, "sköl"},
    {"", "i'’", "", speller_Verdict_unknown, NULL},
    {"", "x", "", speller_Verdict_unknown, NULL},
    {"a", "\u0301\u0316", "", speller_Verdict_unknown, NULL},
    {"", "om", "\xff", speller_Verdict_not_utf8, NULL},
};

static speller_Speller compile_sample(void) {
  static uint8_t source[1 << 16];
  FILE *file = fopen("sample/velmish.rules", "rb");
  if (!file) perror("sample/velmish.rules"), exit(1);
  size_t size = fread(source, 1, sizeof source, file);
  fclose(file);
  speller_SpellerOrBadRule compiled = speller_Speller_compile((speller_Bytes){source, size});
  if (compiled.kind != speller_SpellerOrBadRule_ok) puts("FAILED: the sample doesn't compile"), exit(1);
  return compiled.ok;
}

static bool ends_with(speller_Text text, const char *end) {
  return text.size >= strlen(end) && memcmp(text.data + text.size - strlen(end), end, strlen(end)) == 0;
}

// Returns what went wrong, or NULL.
static const char *problem_with(const speller_Speller *speller, const Case *test, speller_Heap *heap) {
  static char text[WORD_SIZE + 64];
  char *end = stpcpy(text, test->start);
  while (end < text + WORD_SIZE) end = stpcpy(end, test->part);
  end = stpcpy(end, test->end);
  speller_Bytes word = {(const uint8_t *)text, end - text};

  speller_Verdict verdict;
  if (speller_try_Speller_check(heap, speller, word, &speller_default_limits, &verdict) != speller_RETURNED) {
    return speller_stopped();
  }
  if ((int)verdict.kind != test->kind) return "the wrong verdict";
  if (!test->corrected_end) return NULL;
  if (verdict.unknown.words.size == 0) return "no correction";
  return ends_with(verdict.unknown.words.data[0], test->corrected_end) ? NULL : "the wrong correction";
}

int main(void) {
  speller_Speller speller = compile_sample();
  int status = 0;
  for (const Case *test = cases; test < cases + sizeof cases / sizeof *cases; test++) {
    alarm(SECONDS_PER_WORD);
    speller_Heap heap = {.limit = HEAP_PER_BYTE * WORD_SIZE};
    const char *problem = problem_with(&speller, test, &heap);
    if (problem) printf("FAILED: %s, for %s%s...%s\n", problem, test->start, test->part, test->end), status = 1;
    speller_free_heap(&heap);
  }
  speller_drop_Speller(&speller);
  return status;
}
