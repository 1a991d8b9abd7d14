// Tests the library through its C interface, on a rulebook as large as a national language's, with
// several threads sharing one speller as a server's would.
#include <pthread.h>
#include <stdio.h>
#include <stdlib.h>
#include <string.h>
#include <time.h>
#include "speller.h"

enum { STEMS = 500000, THREADS = 4, WORDS_PER_THREAD = 50000, TYPOS_PER_THREAD = 200, WORD_ROOM = 128 };

#define EXPECT(condition, word)                                                  \
  do {                                                                           \
    if (!(condition)) {                                                          \
      printf("FAILED at line %d: %s, for %.80s\n", __LINE__, #condition, word); \
      exit(1);                                                                   \
    }                                                                            \
  } while (0)

static char stems[STEMS][16];
static speller_Speller speller;

static speller_Bytes bytes_of(const char *text) { return (speller_Bytes){(const uint8_t *)text, strlen(text)}; }

static bool equals(speller_Text text, const char *other) {
  return text.size == strlen(other) && memcmp(text.data, other, text.size) == 0;
}

static speller_Verdict check(const char *word) {
  return speller_Speller_check(&speller, bytes_of(word), &speller_default_limits);
}

static size_t below(uint64_t *seed, size_t count) {
  *seed = *seed * 6364136223846793005u + 1442695040888963407u;
  return (*seed >> 33) % count;
}

// Every stem is a noun that compounds freely, which is the hardest case for corrections. None has a
// q, so the words with one are under the tests' control.
static void compile_large_rulebook(void) {
  char *source = malloc(STEMS * 32 + 4096), *end = source;
  end += sprintf(end, "class noun plural\nstems noun qqph qqq\nforbid qqqer\n"
                      "prefix ancient noun -> noun\nform add ur\n"
                      "suffix plural noun -> plural\nform add or drop a\nform add er\n"
                      "link joint noun + noun -> noun\nform add s after [dt]\nform\n");
  uint64_t seed = 1;
  for (size_t i = 0; i < STEMS; i++) {
    char *letter = stems[i];
    for (size_t syllables = i < 1000 ? 1 : i < 50000 ? 2 : 3 + i % 2; syllables > 0; syllables--) {
      *letter++ = "bdfghjklmnprstv"[below(&seed, 15)];
      *letter++ = "aeiouy"[below(&seed, 6)];
      if (i < 1000 || below(&seed, 2)) *letter++ = "dgklmnprst"[below(&seed, 10)];
    }
    end += sprintf(end, "stems noun %s\n", stems[i]);
  }
  sprintf(end, "reform 2011\nrespell noun qqph qqf\n");

  speller_SpellerOrBadRule compiled = speller_Speller_compile(bytes_of(source));
  free(source);
  EXPECT(compiled.kind == speller_SpellerOrBadRule_ok, "the rulebook");
  speller = compiled.ok;
}

// Appends a stem to a word, after the link that the word needs.
static void join(char *word, const char *stem) {
  if (*word && strchr("dt", word[strlen(word) - 1])) strcat(word, "s");
  strcat(word, stem);
}

static void make_word(uint64_t *seed, char *word) {
  *word = 0;
  for (size_t count = 1 + below(seed, 2); count > 0; count--) {
    if (below(seed, 8) == 0) join(word, "ur"), strcat(word, stems[below(seed, STEMS)]);
    else join(word, stems[below(seed, STEMS)]);
  }
  char *last = word + strlen(word) - 1;
  if (below(seed, 2)) *last == 'a' ? strcpy(last, "or") : strcat(word, "er");
}

// Applies the affixes to the stems without the library's help. No prefix here drops letters.
static bool reproduces(const speller_Construction *built, const char *word) {
  char rebuilt[WORD_ROOM];
  size_t size = 0;
  for (size_t i = 0; i < built->pieces.size; i++) {
    speller_Piece piece = built->pieces.data[i];
    if (piece.drops.size > size) return false;
    size -= piece.drops.size;
    if (piece.drops.size && memcmp(rebuilt + size, piece.drops.data, piece.drops.size) != 0) return false;
    if (piece.text.size) memcpy(rebuilt + size, piece.text.data, piece.text.size);
    size += piece.text.size;
  }
  return built->casing == speller_Casing_as_listed && equals((speller_Text){rebuilt, size, 0}, word);
}

static void *check_right_words(void *seed) {
  for (int i = 0; i < WORDS_PER_THREAD; i++) {
    char word[WORD_ROOM];
    make_word(seed, word);
    speller_Verdict verdict = check(word);
    EXPECT(verdict.kind == speller_Verdict_accepted && reproduces(&verdict.accepted, word), word);
    speller_drop_Verdict(&verdict);
  }
  return NULL;
}

static void *check_typos(void *seed) {
  for (int i = 0; i < TYPOS_PER_THREAD; i++) {
    char word[WORD_ROOM];
    make_word(seed, word);
    word[below(seed, strlen(word))] = 'z';
    speller_Verdict verdict = check(word);
    EXPECT(verdict.kind == speller_Verdict_unknown, word);
    EXPECT(verdict.unknown.words.size > 0 && !verdict.unknown.is_cut_short, word);
    for (size_t at = 0; at < verdict.unknown.words.size; at++) {
      speller_Text offered = verdict.unknown.words.data[at];
      EXPECT(speller_Speller_accepts(&speller, (speller_Bytes){(const uint8_t *)offered.data, offered.size}), word);
    }
    speller_drop_Verdict(&verdict);
  }
  return NULL;
}

static void on_every_thread(void *(*work)(void *)) {
  pthread_t threads[THREADS];
  uint64_t seeds[THREADS];
  for (int i = 0; i < THREADS; i++) {
    seeds[i] = i + 2;
    EXPECT(pthread_create(&threads[i], NULL, work, &seeds[i]) == 0, "a thread");
  }
  for (int i = 0; i < THREADS; i++) pthread_join(threads[i], NULL);
}

static void test_right_words(void) { on_every_thread(check_right_words); }

static void test_typos(void) { on_every_thread(check_typos); }

static void test_other_verdicts(void) {
  speller_Verdict verdict = check("Urqqpher");
  EXPECT(verdict.kind == speller_Verdict_outdated && equals(verdict.outdated.new_spelling, "Urqqfer")
         && equals(verdict.outdated.reform, "2011"), "Urqqpher");
  speller_drop_Verdict(&verdict);

  verdict = check("qqqer");
  EXPECT(verdict.kind == speller_Verdict_forbidden && equals(verdict.forbidden.words.data[0], "qqfer"), "qqqer");
  speller_drop_Verdict(&verdict);

  EXPECT(check("\xff").kind == speller_Verdict_not_utf8, "a bad byte");
  EXPECT(!speller_Speller_accepts(&speller, (speller_Bytes){NULL, 0}), "no bytes");
}

// A construction has to carry the language's capitals, since it's spelled without the speller.
static void test_own_capitals(void) {
  speller_SpellerOrBadRule compiled = speller_Speller_compile(
      bytes_of("capital ß SS\nclass n\nstems n straße ß s\nlink joint n + n -> n\nform\n"));
  EXPECT(compiled.kind == speller_SpellerOrBadRule_ok, "the rulebook");
  speller_Verdict verdict = speller_Speller_check(&compiled.ok, bytes_of("STRASSE"), &speller_default_limits);

  // Each S here may be a letter, or either half of one.
  enum { SIZE = 200000 };
  char *word = memset(calloc(SIZE + 1, 1), 'S', SIZE);
  EXPECT(speller_Speller_accepts(&compiled.ok, bytes_of(word)), word);
  word[SIZE - 1] = 'Z';
  speller_Verdict mistake = speller_Speller_check(&compiled.ok, bytes_of(word), &speller_default_limits);
  EXPECT(mistake.kind == speller_Verdict_unknown && mistake.unknown.is_cut_short, word);
  speller_drop_Verdict(&mistake);
  free(word);
  speller_drop_Speller(&compiled.ok);

  EXPECT(verdict.kind == speller_Verdict_accepted, "STRASSE");
  speller_TextOrNone spelled = speller_Construction_spell(&verdict.accepted);
  EXPECT(spelled.is_some && equals(spelled.value, "STRASSE"), "STRASSE");
  speller_drop_TextOrNone(&spelled);
  speller_drop_Verdict(&verdict);
}

// A construction has to carry the writer's apostrophes, each of which may be of either kind.
static void test_apostrophes(void) {
  enum { PAIRS = 100000 };
  speller_SpellerOrBadRule compiled =
      speller_Speller_compile(bytes_of("class n\nstems n o’\nlink joint n + n -> n\nform\n"));
  EXPECT(compiled.kind == speller_SpellerOrBadRule_ok, "the rulebook");
  char *word = malloc(PAIRS * sizeof "o'o’"), *end = word;
  for (int i = 0; i < PAIRS; i++) end = stpcpy(end, "o'o’");
  speller_Verdict verdict = speller_Speller_check(&compiled.ok, bytes_of(word), &speller_default_limits);
  speller_SpanOrNone whole = speller_Speller_first_word(&compiled.ok, bytes_of(word));
  speller_drop_Speller(&compiled.ok);

  // Only the speller knows that the last apostrophe isn't a quotation mark.
  EXPECT(whole.is_some && whole.value.end == end - word, word);
  EXPECT(speller_first_word(bytes_of(word)).value.end == end - strlen("’") - word, word);

  EXPECT(verdict.kind == speller_Verdict_accepted && verdict.accepted.apostrophes.size == 2 * PAIRS, word);
  const speller_Apostrophe *kinds = verdict.accepted.apostrophes.data;
  EXPECT(kinds[0] == speller_Apostrophe_straight && kinds[1] == speller_Apostrophe_curly, word);
  speller_TextOrNone spelled = speller_Construction_spell(&verdict.accepted);
  EXPECT(spelled.is_some && equals(spelled.value, word), word);
  speller_drop_TextOrNone(&spelled);
  speller_drop_Verdict(&verdict);
  free(word);
}

// Each stem's plural is irregular here, and a reform respells every tenth stem.
static void test_irregular_forms(void) {
  enum { COUNT = 100000, PLACES = 100000 };
  char *source = malloc(COUNT * 100 + 4096), *end = source;
  end += sprintf(end, "class n\nsuffix plural n -> n\nform add er\nlink joint n + n -> n\nform\n"
                      "stems n mus\nirregular n mus plural möss\n");
  for (int i = 0; i < COUNT; i++) end += sprintf(end, "stems n a%d\nirregular n a%d plural b%d\n", i, i, i);
  end = stpcpy(end, "reform 1\n");
  for (int i = 0; i < COUNT; i += 10) end += sprintf(end, "respell n a%d c%d\n", i, i);
  speller_SpellerOrBadRule compiled = speller_Speller_compile(bytes_of(source));
  free(source);
  EXPECT(compiled.kind == speller_SpellerOrBadRule_ok, "the rulebook");

  speller_Verdict verdict = speller_Speller_check(&compiled.ok, bytes_of("B70"), &speller_default_limits);
  EXPECT(verdict.kind == speller_Verdict_accepted && verdict.accepted.pieces.size == 2, "B70");
  const speller_Piece *stem = &verdict.accepted.pieces.data[0], *suffix = stem + 1;
  EXPECT(stem->kind == speller_Kind_stem && stem->is_irregular && equals(stem->text, "c70"), "B70");
  EXPECT(suffix->is_irregular && equals(suffix->name, "plural") && equals(suffix->text, "b70"), "B70");
  speller_TextOrNone spelled = speller_Construction_spell(&verdict.accepted);
  EXPECT(spelled.is_some && equals(spelled.value, "B70"), "B70");
  speller_drop_TextOrNone(&spelled);
  speller_drop_Verdict(&verdict);

  // Every place in a long word is mended.
  char *word = malloc(PLACES * 5 + 1), *meant = malloc(PLACES * 5 + 1);
  for (int i = 0; i < PLACES; i++) strcpy(word + i * 5, "muser"), strcpy(meant + i * 5, "möss");
  verdict = speller_Speller_check(&compiled.ok, bytes_of(word), &speller_default_limits);
  EXPECT(verdict.kind == speller_Verdict_unknown && verdict.unknown.words.size > 0, word);
  EXPECT(equals(verdict.unknown.words.data[0], meant), word);
  speller_drop_Verdict(&verdict);
  free(word);
  free(meant);
  speller_drop_Speller(&compiled.ok);
}

static void test_huge_word(void) {
  enum { SIZE = 1000000 };
  char *word = calloc(SIZE + WORD_ROOM, 1);
  uint64_t seed = 9;
  join(word, stems[0]);
  for (size_t size = strlen(word); size < SIZE; size += strlen(word + size)) {
    join(word + size - 1, stems[below(&seed, STEMS)]);
  }

  speller_Verdict verdict = check(word);
  EXPECT(verdict.kind == speller_Verdict_accepted, word);
  speller_drop_Verdict(&verdict);

  word[SIZE - 1] = 'z';
  verdict = check(word);
  EXPECT(verdict.kind == speller_Verdict_unknown && verdict.unknown.is_cut_short, word);
  speller_drop_Verdict(&verdict);

  // A call that runs out of its heap leaves the speller as it was.
  speller_Heap heap = {.limit = 1 << 20};
  EXPECT(speller_try_Speller_check(&heap, &speller, bytes_of(word), &speller_default_limits, &verdict)
         != speller_RETURNED, word);
  speller_free_heap(&heap);
  EXPECT(speller_Speller_accepts(&speller, bytes_of(stems[0])), stems[0]);
  free(word);
}

static void run(const char *name, void (*test)(void)) {
  clock_t start = clock();
  test();
  printf("%s: %.2f s of processor time\n", name, (double)(clock() - start) / CLOCKS_PER_SEC);
}

int main(void) {
  run("compiling", compile_large_rulebook);
  run("right words", test_right_words);
  run("typos", test_typos);
  run("other verdicts", test_other_verdicts);
  run("own capitals", test_own_capitals);
  run("apostrophes", test_apostrophes);
  run("irregular forms", test_irregular_forms);
  run("a huge word", test_huge_word);
  speller_drop_Speller(&speller);
}
