# speller

A spelling checker for programs in C. It compiles an academy's *rulebook* of stems, affixes, compounding rules, irregular forms and reforms, without listing the words that they build. Given a word, it says how the word is built, or that it's an older spelling and what the new one is, or offers ranked corrections.

## Try it
Build the library, and the small proofreader that calls it:
```sh
stet release speller.stet --lib c -o out
cc -O2 -iquote out hosts/c/proofread.c out/speller_rt.c out/speller_try.c out/libspeller.a -pthread -o out/proofread
```
sample/velmish.rules is the rulebook of an invented language.
```console
$ out/proofread sample/velmish.rules < sample/letter.txt
1: skol: unknown; try sköl, stor
2: Lamporne: older spelling; the 1952 reform replaced it, and today it's Lamporna
2: qvarnen: older spelling; the 1952 reform replaced it, and today it's kvernen
2: ustor: forbidden; try stor, dator, unustor
2: vindfisk: unknown; try vindsfisk, mildfisk, sinefisk
3: Fjällampa: older spelling; the 2011 reform replaced it, and today it's Fjälllampa
4: Husmuserna: unknown; try Husmössen, Hushuserna, Husljuserna
4: sjöng: older spelling; the 2011 reform replaced it, and today it's sjungede
$ echo Rosedaler urmöss | out/proofread --explain sample/velmish.rules
1: Rosedaler: rosa[noun] + e[noun-noun, drops a] + dal[noun] + er[plural]
1: urmöss: ur[ancient] + mus[noun] + [plural, irregular: möss]
$ echo "i'morgon i’morgon i’morgn" | out/proofread sample/velmish.rules
1: i’morgn: unknown; try i’morgon
```

## Calling it from C
```c
#include <stdio.h>
#include <string.h>
#include "speller.h"

static speller_Bytes bytes(const char *text) { return (speller_Bytes){(const uint8_t *)text, strlen(text)}; }

int main(void) {
  speller_SpellerOrBadRule compiled = speller_Speller_compile(bytes(
      "class noun\n stems noun photo\n reform 2011\n respell noun photo foto\n"));
  if (compiled.kind != speller_SpellerOrBadRule_ok) return 1;

  speller_Verdict verdict = speller_Speller_check(&compiled.ok, bytes("Photo"), &speller_default_limits);
  if (verdict.kind == speller_Verdict_outdated) {
    speller_Text word = verdict.outdated.new_spelling;
    printf("%.*s\n", (int)word.size, word.data);  // Foto
  }

  speller_drop_Verdict(&verdict);
  speller_drop_Speller(&compiled.ok);
}
```

| Function | What it gives |
|-|-|
| `speller_Speller_compile` | A speller, or the first bad line of the rulebook. Any number of threads can share a speller |
| `speller_Speller_check` | A verdict: `accepted` with the construction, `outdated` with the new spelling, `forbidden` or `unknown` with corrections, or `not_utf8` |
| `speller_Speller_accepts` | Just whether the word is right |
| `speller_Construction_spell` | The word that a construction makes. A construction carries the language's own capitals and the writer's apostrophes, so this needs no speller |
| `speller_Speller_first_word` | Where a document's next word is, with any apostrophe at its start or end that belongs to it |
| `speller_first_word` | The same without a speller, so it takes every such apostrophe for a quotation mark |

out/speller.h documents each type. A call needs memory in proportion to the word's length, and running out of it ends the process. So a server should give each call a heap with a limit, as hosts/c/proofread.c does.

In a document, a word is a run of letters and digits, which a single hyphen or apostrophe may join to another run. For `Speller_first_word`, an apostrophe just before or after it is part of it too, if the word is then right, forbidden or an older spelling. Both apostrophes are tried, then the last alone, and then the first alone. Otherwise they're quotation marks. This has three limits:
- A closing quotation mark can be taken for an apostrophe. If un' is forbidden, ‘un’ is reported, though un is right.
- A word with soft hyphens keeps no outer apostrophe, since it's always unknown. If po' has a soft hyphen, just po is reported, and taking the correction po' doubles the apostrophe.
- Other punctuation still ends a word, so listed words such as `t.ex.` and `col·legi` are cut up.

A construction lists a word's stems and affixes in order. If a stem and its suffix are irregular, both pieces have `is_irregular` set. The stem's `text` is then the stem as it's listed, such as mus, and the suffix's is what's written for the two together, such as möss. To apply the pieces yourself, leave that stem out.

The pieces have the kind of apostrophe that comes first in the rulebook, which may not be the writer's. `apostrophes` lists the kind of each one in the word, in order. To apply the pieces yourself, give the word those kinds last, after its capitals.

Corrections are the accepted words within two edits, apart from those for soft hyphens and the first one for a regular form (see below). An edit adds, removes or changes a letter, or swaps two neighbors. Letters that are swapped have to be side by side in both words. Edits are counted on a correction's letters as it's offered, so STRASE is one edit from STRASSE. Fewer edits rank first, then fewer stems, then likely slips (a swap, a doubled or undoubled letter, or `similar` letters). The caller sets how many corrections it wants and how much work the search may do, and is told if that cut the search short.

A word with soft hyphens (U+00AD) is unknown, however many it has. If it's right without them, that's its only correction, with each apostrophe as it was written. If it's an older spelling without them, today's spelling is its only correction. Otherwise it gets the corrections that it would get without them.

## Writing a rulebook
It's UTF-8, with one rule on each line. Lines end with LF or CR LF. `#` begins a comment. A name has to be declared before it's used. Words are separated by spaces alone, so one on a `stems`, `form`, `forbid`, `respell` or `replace` line, or an irregular form, is refused if it has a comma, a semicolon, or the invisible U+00AD, U+200B, U+2060 or U+FEFF.

| Line | Meaning |
|-|-|
| `capital ό Ο Ό` | Gives a letter the language's own capital. These lines come before every other rule |
| `class noun plural` | Declares classes whose members are words |
| `bound root` | Declares classes whose members need an affix to become words |
| `stems noun hus rosa` | Lists stems of a class |
| `prefix again verb -> verb` | Declares an affix by its name, the class that it takes and the class that it gives |
| `suffix plural noun -> plural` | The same, for a suffix |
| `link joint adjective + noun -> noun` | The same, for what joins two parts of a compound |
| `form add or drop a after [^u]a` | One way to write the affix above it |
| `irregular noun mus plural möss` | Lists the right ways to write a stem and a suffix together |
| `forbid ustor fisker` | Rejects these words |
| `similar a ä å` | Says that writers confuse these letters |
| `reform 2011` | Begins a reform. The stems and affixes below it are new in it. List the oldest reform first |
| `respell noun photo foto` | In a reform, changes a stem in every word that has it |
| `revise plural` | In a reform, replaces an affix's forms with those below this line |
| `regular noun mus plural` | In a reform, makes a stem and a suffix regular again |
| `replace paa på` | In a reform, replaces one whole word, but not what's built from it |

**A later reform wins.** A replaced word comes back if a later reform gives it with `replace`, or with `stems` or `respell` in a class that isn't bound. It also comes back if an `irregular` or `regular` line gives it, as a word that needs no other affix. If the later word only looks like it in some casing, as the name Paa looks like paa with a capital, that spelling is right just as long as the rules build the later word.

**`capital LETTER ALL [FIRST]`** takes the place of Unicode's capital for one letter, in every edition. ALL is the one or more letters that stand for it in a word in all capitals. FIRST stands for it as a word's first capital, and is ALL if it's left out. So Turkish has `capital i İ`, and German has `capital ß SS`. Two words may then have the same capitals:
- A forbidden word's capitals are rejected even if another word has the same capitals. After `forbid maße`, MASSE is forbidden, though masse is right.
- So are a replaced word's, unless the other word is the one that replaces it. After `replace daß dass`, DASS stays right.

**A word** is read from left to right. It begins with a *base*, which is a stem with any number of prefixes. Then come any number of suffixes, and of links that each bring another base. A suffix or a link takes the class of all that's before it.

**An affix takes the first of its forms that fits,** and makes no word if none does. Each part of a form is optional:
- `add` gives its letters.
- `drop` gives letters that it takes off its neighbor: off the start of the next piece for a prefix, and otherwise off the end of the previous one. It only fits if they're there, and no letter can be dropped twice.
- `after` is how the previous piece has to end, for a suffix or a link, and `before` is how the next has to begin, for a prefix or a link. In these, `[aä]` is any one of those letters, and `[^aä]` is any other.

**Each letter in brackets has to be one character in NFC.** A letter and the accents that NFC joins to it are one, so ä may be written either way. Otherwise the text can't show what was meant, and the line is refused if:
- NFC would split a character in its brackets, as it does ड़ (U+095C). Write that letter without brackets, in a form of its own.
- NFC would join two combining marks there into one, as it does the Tamil U+0BC7 and U+0BBE. List them in another order.
- A mark there follows a letter even after NFC. If the two are one letter, write it without brackets. Otherwise list the mark before any letter.

A form sees only the stem or affix right beside it, as the rulebook lists it, even if that's an affix with no letters.

### Apostrophes
The straight apostrophe, ' (U+0027), and the curly one, ’ (U+2019), count as one letter.
- **A writer may use either,** even both in one word, and changing its kind is no edit.
- **So may the academy,** in its words, forms and patterns. The names of classes, affixes and reforms stay as they're written, so there the two are different.
- **A correction or a new spelling** has the kind that comes first in the writer's word. If that word has none, it has the kind that comes first in the rulebook, comments aside. A word that's right without its soft hyphens keeps all of its own. No correction is offered twice.
- Nothing else is taken for an apostrophe, so ‘ (U+2018) and ʼ (U+02BC) stay as they are.

### Irregular forms
In **`irregular CLASS STEM SUFFIX FORM...`**, each FORM is a right way to write that stem and suffix together. With no FORM, the stem doesn't take that suffix at all.
- It holds wherever the suffix comes right after the stem: after prefixes, in compounds, and before more suffixes or links. So möss gives urmöss, husmöss and mössen.
- The suffix still has to take the class of all that's before it, but none of its own forms need fit. So a participle's sungen can be right only after ge-.
- The regular form isn't built there, unless it's listed as a FORM. Other stems are untouched, even one with the same letters in another class.
- The affixes on either side see the FORM as their neighbor, for `before`, `after` and `drop`.
- Capitals, `forbid`, `replace` and corrections treat these words like any others.

**If a word is wrong only because it has regular forms** in such places, its first correction has the first FORM in each, however many edits away that is. The other affixes take the forms that then fit, and the writer's capitals are kept, so Husmuserna gets Husmössen. Only the word's simplest reading is used. The usual corrections follow, with none twice, and all within `max_corrections`. A forbidden word gets this correction too, while an older spelling is still reported as one.

**In a reform,** an `irregular` line takes the place of an earlier one for that stem and suffix, and `regular CLASS STEM SUFFIX` makes them regular again. Words that stop being right are older spellings. A new spelling keeps the writer's form if that's still a FORM, and otherwise has the first FORM, or the regular form. A respelled stem keeps its irregular forms as they're written, and `revise` leaves them alone.

Either line is refused if it's malformed, if the class has no such stem at that point, if SUFFIX isn't a declared suffix, or if this edition already has a line for that stem and suffix. `regular` is refused if they aren't irregular.

## What's proved and what's tested
The claims are in speller.stet. They rest on src/rules.stet, which says what it means for a rulebook to build a word, apart from how words are recognized. A word's three *casings* are as it's listed, with a first capital, and in all capitals.

**Proved,** for every word and every rulebook:
- A word is accepted if today's rules build it, in one of its casings, and it's neither replaced nor forbidden. No other word is. `check` and `accepts` agree on that.
- Changing an apostrophe to the other kind never changes whether a word is accepted.
- The construction that `check` reports has the rulebook's own stems and forms, in an order that today's rules allow, with the class that they give. `Construction_spell` turns it into exactly the word, with each apostrophe as it was written.
- Where a stem and a suffix are irregular today, an accepted word only joins them in a FORM that's listed today. Its construction marks just those pieces as irregular. The regular form's letters are still accepted if other pieces build them.
- `Construction_spell` joins the pieces in order, without irregular stems or dropped letters, and then applies the capitals and the kinds of apostrophe. It only fails if a letter to be dropped isn't there, or is dropped twice.
- The language's own capitals are just those on the rulebook's `capital` lines, and a reported construction carries them.
- A word on a `forbid` line is never accepted, in any casing or with either apostrophe, and `check` calls it forbidden. The only other words that it calls forbidden are those same words with their accents written another way.
- Every correction is accepted, and so is the new spelling that's given for an older one. Each is checked on every call, and left out if it isn't.
- If an unknown word is right without its soft hyphens, that's its only correction, unless the caller asks for none. That a word with soft hyphens is unknown is only tested.
- A word is only called an older spelling if it isn't right today, and was last right just before the reform that's named. A word that the reform replaces with a `replace` line counts as having been right, however its accents are written, and even if the rules never built it. So does a spelling that's replaced again when a word like it goes. But a word that isn't replaced today is never called older for a reform that replaced it, or for one before that.
- `check`, `accepts` and `Construction_spell` always end, and never crash, unless memory runs out. Neither `first_word` crashes, unless the speller's runs out of memory, and what they find is inside the text and isn't empty.

**Where the proofs stop:**
- Reading a rulebook is only tested, apart from its `capital` and `forbid` lines. The proofs take the rest as it was read, so they don't cover:
  - its stems, affixes, patterns and reforms, and which FORMs each edition has
  - which words a reform replaces or brings back, in which casings, and for how long
  - that its two apostrophes are one letter except in names, and which kind comes first
  - that a good rulebook compiles, and a bad one is refused.
- They assume that C passes valid values. A word may be any bytes, but if you make a construction yourself and its text isn't UTF-8, `Construction_spell` ends the process.
- They trust Stet's `unicode` package for Unicode's capitals, NFC, NFD and what counts as a space.
- The claims share a few functions with the code, and those are only tested. `Casing.own_capital` and `Casing.letter` pick a letter's capital, `Casing.recased` and its helpers find the word that one with separate accents stands for, and `Period.has` says whether an edition has a rule.
- They set no limit on time or memory, so a call that's proved to end may still take very long. See Speed, below.

**Only tested,** against a plain model on random rulebooks (tests/):
- That every older spelling is found, and that its new spelling is the right one among the accepted words.
- That the nearest corrections are found, and come in the right order.
- That a word with regular forms gets the irregular ones as its first correction.
- That the reported construction is the simplest.

Three of those tests use capitals, two reforms, new stems, `replace`, `similar` and a forbidden list all at once, with and without `capital` lines, and with irregular forms that the reforms change. Their words have up to four letters, or four pieces. A fourth follows bare stems through four reforms, to see that none turns into another word. A fifth follows replaced words through six reforms, as others that look like them come and go. One more puts `irregular` and `regular` lines in any order among those that list and respell their stems.

**Also only tested:**
- Which kind of apostrophe a correction or a new spelling has, that changing its kind is no edit, and that no correction is offered twice. On random rulebooks, any mix of the two kinds gets the verdicts and corrections that one ordinary letter would.
- That any other word with soft hyphens gets the new spelling or the corrections that it would without them, on random rulebooks.
- That `forbid` and `replace` cover a word in every casing, however its accents are written, with four sets of capitals. NOTES.md has one case that they don't cover. Each kind of line that brings a word back is tested in the same way.
- That brackets match just the letters that are listed in them, or are refused, on every list of up to three of ten letters, marks and symbols.
- That `compile` doesn't crash or hang, on generated and damaged input.
- That each of eighteen costly words of 200 KB is checked within 30 s and a heap of 20 MB, with the sample language. Another rulebook may need more.
- That `max_steps` bounds the time of a search for corrections, on fourteen rulebooks with 200 rules of one kind, and one with 2,000 `capital` lines.
- That `first_word` finds the words that a reader sees, and that `Speller_first_word` adds just the apostrophes that belong to them.
- The C interface, with four threads sharing a speller, with a word of a million letters, with one of 200,000 apostrophes, and with 100,000 irregular stems.

## Speed
hosts/c/test_library.c has a rulebook of 500,000 stems that all compound with each other, which is a hard case. On one core, it compiles in 0.6 s, a right word takes 9 µs to explain, and a mistake takes 15 ms on average to correct. The whole test needs 240 MB. With the sample language, the proofreader checks 1.5 million right words a second.

If a stem, an affix, a capital or a listed word can begin or end with an apostrophe, `Speller_first_word` checks a word that has one beside it up to three times, without looking for corrections. That adds about 5 µs to a short word in quotation marks. In any other language it checks nothing.

A later word that looks like a replaced one is looked up in each edition after it. With 100,000 such names and 20 reforms, compiling takes 6.5 s.

Where a capital stands for two letters, a search has to try both. With 500,000 random Greek stems whose accents are dropped in capitals, a mistake in all capitals takes 100 ms to correct, and 15 ms without the `capital` lines.

With 500,000 stems that each have two irregular forms, a reform that respells them all and another that makes half of them regular, compiling takes 8 s and 900 MB. Correcting a regular form goes through all of that line's FORMs, at each place in the word, and `max_steps` doesn't limit that.

`max_steps` doesn't limit recognizing a word. That takes time in proportion to the word's length, and at least to the square of how many pieces can meet at one letter. If a, aa, aaa and so on up to 30 letters are all stems that compound, a word of 1,000 a's takes seconds.
