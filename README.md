# speller

This is a spelling checker that programs in C can call. It's for a language academy that publishes its spelling as a *rulebook*, which lists stems, rules for prefixes, suffixes and compounds, irregular forms and reforms. The library compiles a rulebook without listing the words that it builds. Given a word, it says how the word is built, or that it's an older spelling and what the new one is, or it offers ranked corrections.

## Try it
These commands build the library, and a small proofreader that calls it. Run them in this folder.
```sh
stet build speller.stet --lib c -o out
cc -O2 -iquote out hosts/c/proofread.c out/speller_rt.c out/speller_try.c out/libspeller.a -pthread -o out/proofread
```
Here is a whole rulebook. It has three nouns, which take -er in the plural and can be joined into compounds. One plural is irregular, one compound is forbidden, and a reform has changed one stem.
```console
$ cat sample/small.rules
class noun plural
stems noun hus mus photo

suffix many noun -> plural
  form add er
link joint noun + noun -> noun
  form

irregular noun mus many möss
forbid hushus

reform 2011
respell noun photo foto
```
The proofreader prints the line number and the verdict of each wrong word in a document. With `--explain`, it also says how each right word is built.
```console
$ echo Husmöss huser muser hushus photoer | out/proofread --explain sample/small.rules
1: Husmöss: hus[noun] + [joint] + mus[noun] + [many, irregular: möss]
1: huser: hus[noun] + er[many]
1: muser: unknown; try möss, huser, mus
1: hushus: forbidden; try husmus, mushus, hushuser
1: photoer: older spelling; the 2011 reform replaced it, and today it's fotoer
```
sample/velmish.rules is the larger rulebook of an invented language, and has comments that explain it.
```console
$ out/proofread sample/velmish.rules < sample/letter.txt
1: skol: unknown; try sköl, stor
2: Lamporne: older spelling; the 1952 reform replaced it, and today it's Lamporna
2: qvarnen: older spelling; the 1952 reform replaced it, and today it's kvernen
2: ustor: forbidden; try stor, dator, unustor
2: vindfisk: unknown; try vindsfisk, mildfisk, sinefisk
3: Fjällampa: older spelling; the 2011 reform replaced it, and today it's Fjälllampa
4: Husmuserna: unknown; try Husmössen, Hushuserna, Husljuserna
4: sjöng: older spelling; the 2011 reform replaced it, and today it's sjungede
```
To ship the library, write `stet release` in place of `stet build`. That takes some minutes, because it first proves the claims and runs the tests.

## Calling it from C
This program, hosts/c/example.c, compiles a rulebook and prints the new spelling of a word.
```c
#include <stdio.h>
#include <string.h>
#include "speller.h"

static speller_Bytes bytes(const char *text) { return (speller_Bytes){(const uint8_t *)text, strlen(text)}; }

int main(void) {
  speller_SpellerOrBadRule compiled = speller_Speller_compile(bytes(
      "class noun\n stems noun photo\n reform 2011\n respell noun photo foto\n"));
  if (compiled.kind != speller_SpellerOrBadRule_ok) return 1;

  speller_Verdict verdict = speller_Speller_check(&compiled.ok, bytes("Photo"), &speller_default_limits);
  if (verdict.kind == speller_Verdict_outdated) {
    speller_Text word = verdict.outdated.new_spelling;
    printf("%.*s\n", (int)word.size, word.data);
  }

  speller_drop_Verdict(&verdict);
  speller_drop_Speller(&compiled.ok);
}
```
Once the library is in out/, you can build it and run it.
```sh
cc -O2 -iquote out hosts/c/example.c out/libspeller.a -pthread -o out/example
```
```console
$ out/example
Foto
```

| Function | What it gives |
|-|-|
| `speller_Speller_compile` | A speller, or a bad line of the rulebook and what's wrong with it. Any number of threads can share a speller |
| `speller_Speller_check` | A verdict: `accepted` with the construction, `outdated` with the new spelling, `forbidden` or `unknown` with corrections, or `not_utf8` |
| `speller_Speller_accepts` | Just whether the word is right |
| `speller_Construction_spell` | The word that a construction makes. A construction carries the language's own capitals and the writer's apostrophes, so this needs no speller |
| `speller_Speller_first_word` | Where a document's next word is, with any apostrophe at its start or end that belongs to it |
| `speller_first_word` | The same without a speller, so it takes every such apostrophe for a quotation mark |

out/speller.h documents each type. A call needs memory in proportion to the word's length, and running out of it ends the process. So a server should give each call a heap with a limit, as hosts/c/proofread.c does.

## Writing a rulebook
A rulebook is UTF-8 text with one rule on each line, and `#` begins a comment. A name has to be declared before it's used. Each reform begins a new *edition* of the spelling.

| Line | Meaning |
|-|-|
| `capital ό Ο Ό` | Gives a letter the language's own capital. These lines come before every other rule |
| `class noun plural` | Declares classes whose members are words |
| `bound root` | Declares classes whose members need an affix to become words |
| `stems noun hus rosa` | Lists stems of a class |
| `prefix again verb -> verb` | Declares an affix by its name, the class that it takes and the class that it gives |
| `suffix plural noun -> plural` | The same, for a suffix |
| `link joint adjective + noun -> noun` | The same, for what joins two parts of a compound |
| `form add or drop a after [^u]a` | One way to write the affix above it |
| `irregular noun mus plural möss` | Lists the right ways to write a stem and a suffix together |
| `forbid ustor fisker` | Rejects these words |
| `similar a ä å` | Says that writers confuse these letters |
| `reform 2011` | Begins a reform. The stems and affixes below it are new in it. List the oldest reform first |
| `respell noun photo foto` | In a reform, changes a stem in every word that has it |
| `revise plural` | In a reform, replaces an affix's forms with those below this line |
| `regular noun mus plural` | In a reform, makes a stem and a suffix regular again |
| `replace paa på` | In a reform, replaces one whole word, but not what's built from it |

**A word** is read from left to right. It begins with a *base*, which is a stem with any number of prefixes. Then come any number of suffixes, and of links that each bring another base. A suffix or a link takes the class of all that's before it.

**An affix takes the first of its forms that fits,** and makes no word if none does. Each part of a form is optional:
- `add` gives its letters.
- `drop` gives letters that it takes off its neighbor: off the start of the next piece for a prefix, and otherwise off the end of the previous one. It only fits if they're there, and no letter can be dropped twice.
- `after` is how the previous piece has to end, for a suffix or a link, and `before` is how the next has to begin, for a prefix or a link. In these, `[aä]` is any one of those letters, and `[^aä]` is any other.

A form sees only the stem or affix right beside it, as the rulebook lists it, even if that's an affix with no letters.

**A word has three *casings*.** It may be written as it's listed, with a first capital, or in all capitals. A listed capital can't be left out.

## What's proved and what's tested
The claims are in speller.stet. src/rules.stet says what they mean by a word that's built, forbidden or replaced, and src/rule_lines.stet says what a rulebook's `capital` and `forbid` lines mean. Neither depends on how the code recognizes words. To check everything, run `stet prove --thorough` and then `stet test --thorough --scripts`.

**These are proved** for every word and every rulebook:
- A word is accepted if today's rules build it, in one of its casings, and it's neither replaced nor forbidden. No other word is. `check` and `accepts` agree on that.
- Changing an apostrophe to the other kind never changes whether a word is accepted.
- The construction that `check` reports has the rulebook's own stems and forms, in an order that today's rules allow, with the class that they give. `Construction_spell` turns it into exactly the word, with each apostrophe as it was written.
- Where a stem and a suffix are irregular today, an accepted word only joins them in a FORM that's listed today. Its construction marks just those pieces as irregular. The regular form's letters are still accepted if other pieces build them.
- `Construction_spell` joins the pieces in order, without irregular stems or dropped letters, and then applies the capitals and the kinds of apostrophe. It only fails if a letter to be dropped isn't there, or is dropped twice.
- The language's own capitals are just those on the rulebook's `capital` lines, and a reported construction carries them.
- A word on a `forbid` line is never accepted, in any casing or with either apostrophe, and `check` calls it forbidden. The only other words that it calls forbidden are those same words with their accents written another way.
- Every correction is accepted, and so is the new spelling that's given for an older one. Each is checked on every call, and left out if it isn't.
- If an unknown word is right without its soft hyphens, that's its only correction, unless the caller asks for none. That a word with soft hyphens is unknown is only tested.
- A word is only called an older spelling if it isn't right today, and was last right just before the reform that's named. A word that the reform replaces with a `replace` line counts as having been right, however its accents are written, and even if the rules never built it. So does a spelling that's replaced again when a word like it goes. But a word that isn't replaced today is never called older for a reform that replaced it, or for one before that.
- `check`, `accepts` and `Construction_spell` always end, and never crash, unless memory runs out. Neither `first_word` crashes, unless the speller's runs out of memory, and what they find is inside the text and isn't empty.

**The proofs stop at these points:**
- Reading a rulebook is only tested, apart from its `capital` and `forbid` lines. The proofs take the rest as it was read, so they don't cover:
  - its stems, affixes, patterns and reforms, and which FORMs each edition has
  - which words a reform replaces or brings back, in which casings, for how long, and with which new word
  - that its two apostrophes are one letter except in names, and which kind comes first
  - that a good rulebook compiles, and a bad one is refused.
- They assume that C passes valid values. A word may be any bytes, but if you make a construction yourself and its text isn't UTF-8, `Construction_spell` ends the process.
- They trust Stet's `unicode` package for Unicode's capitals, NFC, NFD and what counts as a space.
- The claims share a few functions with the code, and those are only tested. `Casing.own_capital` and `Casing.letter` pick a letter's capital, `is_accent`, `Casing.recased` and its helpers find the word that one with separate accents stands for, and `Period.has` says whether an edition has a rule.
- They set no limit on time or memory, so a call that's proved to end may still take very long. See Speed, below.

**These are only tested.** Known limits, below, has the cases in which they're known to fail.
- Every older spelling is found, and its new spelling is the right one among the accepted words.
- The nearest corrections are found, and come in the right order.
- A word with regular forms gets the irregular ones as its first correction.
- The reported construction is the simplest.
- A correction or a new spelling has the right kind of apostrophe, changing that kind is no edit, and no correction is offered twice.
- A word with soft hyphens that's wrong without them gets the new spelling or the corrections that it would then get.
- `forbid` and `replace` cover a word in every casing, however its accents are written, and so does a line that brings it back. NOTES.md has one case that they don't cover.
- Brackets match just the letters that are listed in them, or are refused.
- `first_word` finds the words that a reader sees, and `Speller_first_word` adds just the apostrophes that belong to them.

Most of those tests compare the library with a slow, plain model, on short words and small random rulebooks that mix the kinds of rule.

Other tests show that `compile` doesn't crash or hang on generated and damaged input, that `max_steps` bounds the time of a search for corrections, and that threads can share a speller through the C interface. With the sample language, they check costly words of 200 KB within 30 s and a heap of 20 MB. Another rulebook may need more.

## Fine points
These rules hold apart from the known limits that follow them. NOTES.md has the rarer ones.

### Constructions
A construction lists a word's stems and affixes in order. If a stem and its suffix are irregular, both pieces have `is_irregular` set. The stem's `text` is then the stem as it's listed, such as mus, and the suffix's is what's written for the two together, such as möss. To apply the pieces yourself, leave that stem out.

The pieces have the kind of apostrophe that comes first in the rulebook, which may not be the writer's. `apostrophes` lists the kind of each one in the word, in order. To apply the pieces yourself, give the word those kinds last, after its capitals.

### Corrections
Corrections are the accepted words within two edits, apart from those for soft hyphens and the first one for a regular form (see below). An edit adds, removes or changes a letter, or swaps two neighbors. Letters that are swapped have to be side by side in both words. Edits are counted on a correction's letters as it's offered, so STRASE is one edit from STRASSE. Fewer edits rank first, then fewer stems, then likely slips (a swap, a doubled or undoubled letter, or `similar` letters). The caller sets how many corrections it wants and how much work the search may do, and is told if that cut the search short.

A word with soft hyphens (U+00AD) is unknown, however many it has. If it's right without them, that's its only correction, with each apostrophe as it was written. If it's an older spelling without them, today's spelling is its only correction. Otherwise it gets the corrections that it would get without them.

### Words in a document
In a document, a word is a run of letters and digits, which a single hyphen or apostrophe may join to another run. For `Speller_first_word`, an apostrophe just before or after it is part of it too, if the word is then right, forbidden or an older spelling. Both apostrophes are tried, then the last alone, and then the first alone. Otherwise they're quotation marks. This has these limits:
- A closing quotation mark can be taken for an apostrophe. If un' is forbidden, ‘un’ is reported, though un is right.
- A word with soft hyphens keeps no outer apostrophe, since it's always unknown. If po' has a soft hyphen, just po is reported, and taking the correction po' doubles the apostrophe.
- Other punctuation still ends a word, so listed words such as `t.ex.` and `col·legi` are cut up.
- A word loses a zero-width joiner (U+200D) at its end, so a Malayalam word that's listed with one is reported, and taking the correction changes nothing.

### A rulebook's text
Lines end with LF or CR LF. Words are separated by spaces alone, so one on a `stems`, `form`, `forbid`, `respell` or `replace` line, or an irregular form, is refused if it has a comma, a semicolon, or the invisible U+00AD, U+200B, U+2060 or U+FEFF.

**Each letter in brackets has to be one character in NFC.** A letter and the accents that NFC joins to it are one, so ä may be written either way. Otherwise the text can't show what was meant, and the line is refused if:
- NFC would split a character in its brackets, as it does ड़ (U+095C). Write that letter without brackets, in a form of its own.
- NFC would join two combining marks there into one, as it does the Tamil U+0BC7 and U+0BBE. List them in another order.
- A mark there follows a letter even after NFC. If the two are one letter, write it without brackets. Otherwise list the mark before any letter.

### Words that come back
A later reform wins. A replaced word comes back if a later reform gives it with `replace`, or with `stems` or `respell` in a class that isn't bound. It also comes back if an `irregular` or `regular` line gives it, as a word that needs no other affix. If the later word only looks like it in some casing, as the name Paa looks like paa with a capital, that spelling is right just as long as the rules build the later word.

### A language's own capitals
**`capital LETTER ALL [FIRST]`** takes the place of Unicode's capital for one letter, in every edition. ALL is the one or more letters that stand for it in a word in all capitals. FIRST stands for it as a word's first capital, and is ALL if it's left out. So Turkish has `capital i İ`, and German has `capital ß SS`. Two words may then have the same capitals:
- A forbidden word's capitals are rejected even if another word has the same capitals. After `forbid maße`, MASSE is forbidden, though masse is right.
- So are a replaced word's, unless the other word is the one that replaces it. After `replace daß dass`, DASS stays right.

### Apostrophes
The straight apostrophe, ' (U+0027), and the curly one, ’ (U+2019), count as one letter.
- **A writer may use either,** even both in one word, and changing its kind is no edit.
- **So may the academy,** in its words, forms and patterns. The names of classes, affixes and reforms stay as they're written, so there the two are different.
- **A correction or a new spelling** has the kind that comes first in the writer's word. If that word has none, it has the kind that comes first in the rulebook, comments aside. A word that's right without its soft hyphens keeps all of its own. No correction is offered twice.
- Nothing else is taken for an apostrophe, so ‘ (U+2018) and ʼ (U+02BC) stay as they are.

### Irregular forms
In **`irregular CLASS STEM SUFFIX FORM...`**, each FORM is a right way to write that stem and suffix together. With no FORM, the stem doesn't take that suffix at all.
- It holds wherever the suffix comes right after the stem: after prefixes, in compounds, and before more suffixes or links. So möss gives urmöss, husmöss and mössen.
- The suffix still has to take the class of all that's before it, but none of its own forms need fit. So a participle's sungen can be right only after ge-.
- The regular form isn't built there, unless it's listed as a FORM. Other stems are untouched, even one with the same letters in another class.
- The affixes on either side see the FORM as their neighbor, for `before`, `after` and `drop`.
- Capitals, `forbid`, `replace` and corrections treat these words like any others.

**If a word is wrong only because it has regular forms** in such places, its first correction has the first FORM in each, however many edits away that is. The other affixes take the forms that then fit, and the writer's capitals are kept, so Husmuserna gets Husmössen. Only the word's simplest reading is used. The usual corrections follow, with none twice, and all within `max_corrections`. A forbidden word gets this correction too, while an older spelling is still reported as one.

**In a reform,** an `irregular` line takes the place of an earlier one for that stem and suffix, and `regular CLASS STEM SUFFIX` makes them regular again. Words that stop being right are older spellings. A new spelling keeps the writer's form if that's still a FORM, and otherwise has the first FORM, or the regular form. A respelled stem keeps its irregular forms as they're written, and `revise` leaves them alone.

Either line is refused if it's malformed, if the class has no such stem at that point, if SUFFIX isn't a declared suffix, or if this edition already has a line for that stem and suffix. `regular` is refused if they aren't irregular.

## Known limits
These are bugs. In the examples, a slash separates a rulebook's lines.
- A good rulebook is refused if a new word's capitals look like a word that the same reform replaces, as with `replace Kvarn Kvern / replace mölla kvarn`.
- `compile` may report a later bad line than the first, since it only finds that a `replace` line's new word isn't built once it has read every line.
- A word in all capitals may not get its simplest construction, so with `stems n utv u TV` and a link, UTV is explained as u and TV.
- With a capital, an older spelling is updated to an unrelated word if it looks like a replaced one on its way through the reforms, so after `respell n qvarn kvarn` and a later `replace Kvarn Mölla`, Qvarn becomes Mölla.
- Two small letters with one Unicode capital, such as σ and ς or s and ſ, are taken to differ only in capitals, so `replace ſein sein` is refused and changing one to the other counts as no edit.
- A correction gets a capital that the writer didn't use if the word and a `capital` line's capital both begin with an apostrophe, so with `capital ŉ 'N`, 'kat is corrected to Kat.

These follow from the rules, but may surprise you.
- A first capital can only be a word's first character, so if 'tis or ʻāina is listed, 'Tis and ʻĀina are mistakes.
- `forbid` and `replace` don't follow a respelled stem, so after `forbid qvarner` and `respell n qvarn kvarn`, kvarner is accepted.
- An older spelling with a second slip gets little help, so after `respell n café kaffe`, a café with a separate accent is a mistake, and kaffe isn't offered.
- A new spelling drops the writer's capital if the old word was listed with it, so after `respell n Aal ål`, Aal is updated to ål even where it begins a sentence.
- The kinds of hyphen are different letters, so foto-öga is a mistake if it's written with U+2010 or U+2011, and its first correction looks just the same.
- An invisible direction mark (U+200F) is taken for a letter, so `forbid hus` with one after it doesn't forbid hus.
- Brackets have no ranges, so `[a-z]` means a, - or z.
- `#` begins a comment even inside a word, so `stems n C# Java` lists just C.
- A no-break space parts a rule's words, so a form can't add one, as Mongolian suffixes do with U+202F.
- Thousands of forms that drop a whole stem, such as `form add went drop go`, slow down every word and can use up `max_steps`, so write such exceptions as `irregular` lines.
- Each reform adds to the time for a mistake, and `max_steps` doesn't limit that, so with 1,000 reforms one wrong compound of 62 KB takes 17 s.

## Speed
hosts/c/test_library.c has a rulebook of 500,000 stems that all compound with each other, which is a hard case. On one core, it compiles in 0.6 s, a right word takes 9 µs to explain, and a mistake takes 15 ms on average to correct. The whole test needs 240 MB. With the sample language, the proofreader checks 1.5 million right words a second.

If a stem, an affix, a capital or a listed word can begin or end with an apostrophe, `Speller_first_word` checks a word that has one beside it up to three times, without looking for corrections. That adds about 5 µs to a short word in quotation marks. In any other language it checks nothing.

A later word that looks like a replaced one is looked up in each edition after it. With 100,000 such names and 20 reforms, compiling takes 6.5 s.

Where a capital stands for two letters, a search has to try both. With 500,000 random Greek stems whose accents are dropped in capitals, a mistake in all capitals takes 100 ms to correct, and 15 ms without the `capital` lines.

With 500,000 stems that each have two irregular forms, a reform that respells them all and another that makes half of them regular, compiling takes 8 s and 900 MB. Correcting a regular form goes through all of that line's FORMs, at each place in the word, and `max_steps` doesn't limit that.

`max_steps` doesn't limit recognizing a word. That takes time in proportion to the word's length, and at least to the square of how many pieces can meet at one letter. If a, aa, aaa and so on up to 30 letters are all stems that compound, a word of 1,000 a's takes seconds.
