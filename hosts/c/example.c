#include <stdio.h>
#include <string.h>
#include "speller.h"

static speller_Bytes bytes(const char *text) { return (speller_Bytes){(const uint8_t *)text, strlen(text)}; }

int main(void) {
  speller_SpellerOrBadRule compiled = speller_Speller_compile(bytes(
      "class noun\n stems noun photo\n reform 2011\n respell noun photo foto\n"));
  if (compiled.kind != speller_SpellerOrBadRule_ok) return 1;

  speller_Verdict verdict = speller_Speller_check(&compiled.ok, bytes("Photo"), &speller_default_limits);
  if (verdict.kind == speller_Verdict_outdated) {
    speller_Text word = verdict.outdated.new_spelling;
    printf("%.*s\n", (int)word.size, word.data);
  }

  speller_drop_Verdict(&verdict);
  speller_drop_Speller(&compiled.ok);
}
