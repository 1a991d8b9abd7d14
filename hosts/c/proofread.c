// Proofreads the document on standard input, as a server would one of its own.
//
//     proofread [--explain] RULEBOOK < DOCUMENT
//
// It exits with 0 if every word is right, 1 if one isn't, and 2 if it can't do its work.
#include <stdio.h>
#include <stdlib.h>
#include <string.h>
#include "speller.h"

// The library's text has a size, and no zero byte after it.
#define TEXT(text) (int)(text).size, (const char *)(text).data

// A call needs memory in proportion to the word's length, and a document's author chooses that.
enum { MEMORY_FOR_ONE_WORD = 256 << 20 };

static speller_Bytes read_all(FILE *file, const char *name) {
  uint8_t *data = NULL;
  size_t size = 0, capacity = 0;
  while (file && size == capacity) {
    capacity = capacity * 2 + 4096;
    if (!(data = realloc(data, capacity))) break;
    size += fread(data + size, 1, capacity - size, file);
  }
  if (!data || ferror(file)) {
    perror(name);
    exit(2);
  }
  return (speller_Bytes){data, size};
}

static speller_Speller load(const char *path) {
  FILE *file = fopen(path, "rb");
  speller_Bytes source = read_all(file, path);
  fclose(file);
  speller_SpellerOrBadRule compiled = speller_Speller_compile(source);
  free((void *)source.data);
  if (compiled.kind == speller_SpellerOrBadRule_ok) return compiled.ok;

  fprintf(stderr, "%s:%lld: %.*s\n", path, (long long)compiled.failed.line, TEXT(compiled.failed.message));
  speller_drop_BadRule(&compiled.failed);
  exit(2);
}

static void print_construction(const speller_Construction *built) {
  for (size_t i = 0; i < built->pieces.size; i++) {
    const speller_Piece *piece = &built->pieces.data[i];
    if (i) printf(" + ");
    if (piece->is_irregular && piece->kind == speller_Kind_suffix) {
      // Its text isn't added to the stem, but stands for both.
      printf("[%.*s, irregular: %.*s]", TEXT(piece->name), TEXT(piece->text));
      continue;
    }
    printf("%.*s[%.*s", TEXT(piece->text), TEXT(piece->name));
    if (piece->drops.size) printf(", drops %.*s", TEXT(piece->drops));
    printf("]");
  }
}

static void print_corrections(const char *problem, const speller_Corrections *found) {
  printf("%s", problem);
  for (size_t i = 0; i < found->words.size; i++) {
    printf("%s%.*s", i ? ", " : "; try ", TEXT(found->words.data[i]));
  }
  if (found->is_cut_short) printf(" (search cut short)");
}

static void print_verdict(const speller_Verdict *verdict) {
  switch (verdict->kind) {
    case speller_Verdict_accepted: print_construction(&verdict->accepted); break;
    case speller_Verdict_outdated:
      printf("older spelling; the %.*s reform replaced it, and today it's %.*s",
             TEXT(verdict->outdated.reform), TEXT(verdict->outdated.new_spelling));
      break;
    case speller_Verdict_forbidden: print_corrections("forbidden", &verdict->forbidden); break;
    case speller_Verdict_unknown: print_corrections("unknown", &verdict->unknown); break;
    case speller_Verdict_not_utf8: printf("not UTF-8"); break;
  }
}

// Prints a line about a word, and returns whether it's right.
static bool report(const speller_Speller *speller, speller_Bytes word, size_t line) {
  speller_Limits limits = speller_default_limits;
  limits.max_corrections = 3;

  // With a heap of its own, a call that runs out of memory returns and doesn't end the process.
  speller_Heap heap = {.limit = MEMORY_FOR_ONE_WORD};
  speller_Verdict verdict;
  bool has_verdict = speller_try_Speller_check(&heap, speller, word, &limits, &verdict) == speller_RETURNED;

  printf("%zu: %.*s: ", line, TEXT(word));
  if (has_verdict) print_verdict(&verdict);
  else printf("not checked: %s", speller_stopped());
  printf("\n");

  bool is_right = has_verdict && verdict.kind == speller_Verdict_accepted;
  speller_free_heap(&heap);  // This frees the verdict too.
  return is_right;
}

// Most words are right, and this is the quick way to find that out.
static bool is_known_right(const speller_Speller *speller, speller_Bytes word) {
  speller_Heap heap = {.limit = MEMORY_FOR_ONE_WORD};
  bool is_accepted;
  bool has_answer = speller_try_Speller_accepts(&heap, speller, word, &is_accepted) == speller_RETURNED;
  speller_free_heap(&heap);
  return has_answer && is_accepted;
}

// Only a huge word beside an apostrophe can use up the heap. It's then checked without the apostrophe.
static speller_SpanOrNone first_word(const speller_Speller *speller, speller_Bytes text) {
  speller_Heap heap = {.limit = MEMORY_FOR_ONE_WORD};
  speller_SpanOrNone found;
  bool has_answer = speller_try_Speller_first_word(&heap, speller, text, &found) == speller_RETURNED;
  speller_free_heap(&heap);
  return has_answer ? found : speller_first_word(text);
}

int main(int argc, char **argv) {
  bool should_explain = argc > 1 && strcmp(argv[1], "--explain") == 0;
  if (argc != 2 + should_explain) {
    fprintf(stderr, "usage: proofread [--explain] RULEBOOK < DOCUMENT\n");
    return 2;
  }

  speller_Speller speller = load(argv[argc - 1]);
  speller_Bytes document = read_all(stdin, "standard input"), rest = document;
  size_t line = 1;
  bool is_all_right = true;
  for (speller_SpanOrNone found; (found = first_word(&speller, rest)).is_some;) {
    size_t start = found.value.start, end = found.value.end;
    for (size_t i = 0; i < start; i++) line += rest.data[i] == '\n';
    speller_Bytes word = {rest.data + start, end - start};
    if (should_explain || !is_known_right(&speller, word)) is_all_right &= report(&speller, word, line);
    rest = (speller_Bytes){rest.data + end, rest.size - end};
  }

  free((void *)document.data);
  speller_drop_Speller(&speller);
  if (fflush(stdout) != 0 || ferror(stdout)) {
    perror("standard output");
    return 2;
  }
  return is_all_right ? 0 : 1;
}
