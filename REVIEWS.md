# Reviews

## 2027-01-07, at 1d94cd3

### What I tried
I called the built library from C, through the proofreader and a caller of my own.
- **Random rulebooks.** I checked 2.5 million words on 67,000 rulebooks against a model of my own. They had a prefix, a suffix, irregular forms, up to four reforms, both apostrophes and decomposed accents, but no compounds or capitals. I compared what's accepted, the reform that's named, the corrections and their order by edits, and different values of `max_corrections`. I compared new spellings where there was no `replace` line. Only bug 2 came up.
- **By hand:** German, Greek, Turkish, French and Dutch capitals, compounds, reforms that undo each other, soft hyphens, bad rulebooks, unreadable files, and the gaps that README.md and NOTES.md name.
- **Large input:** words of about a megabyte, 400,000 accents on one letter, and 300,000 stems with 3,000 classes, 100,000 replacements or 100 reforms. Nothing crashed. The slowest compile took 6 s, and with 3,000 classes a mistake took 0.12 s.

I found nothing wrong with the two apostrophes.

### Bugs, worst first
A slash separates a rulebook's lines.

**1. A replaced word is accepted in capitals, if a name that looked like it has come and gone.**
- Rulebook: `class n name / stems n paa på / reform 1 / replace paa på / reform 2 / stems name Paa / reform 3 / respell name Paa Po`. Words: `Paa` and `PAA`.
- Right: both are older spellings. The name is gone, and no reform gave paa back. NOTES.md says that a replaced word is also rejected with a first capital and in all capitals.
- Seen: both are accepted, and explained as `paa[n]`, while `paa` is still an older spelling of på.
- The same happens with a language's own capitals. With `capital ß SS / class n / stems n maße mase / reform 1 / replace maße mase / reform 2 / stems n masse / reform 3 / respell n masse mas`, `MASSE` is accepted as `maße[n]`.

**2. A word that has come back is still called an older spelling if its accents are decomposed, and the writer is sent to another word.**
- Rulebook: `class n / stems n café kafe / reform 1 / replace café kafe / reform 2 / stems n café`. Word: `cafe` followed by U+0301.
- Right: a mistake whose first correction is `café`, which is right today. NOTES.md says so of decomposed words, and says that a word comes back when a later reform lists it.
- Seen: "older spelling; the 1 reform replaced it, and today it's kafe". The composed `café` is accepted.
- With `reform 3 / respell n café kaffé` added, the composed word is updated to kaffé, and the decomposed one still to kafe.

**3. A good rulebook is refused if a new word's capitals look like a word that the same reform replaces.**
- Rulebook: `class n name / stems n mölla kvarn / stems name Kvarn Kvern / reform 1 / replace Kvarn Kvern / replace mölla kvarn`.
- Right: it compiles, and mölla is an older spelling of kvarn. NOTES.md refuses a new word that the rules don't build, but they build kvarn, and it's accepted if the last line is left out.
- Seen: line 6 is refused with "`Kvarn` isn't a word after this reform".
- Line 6 of `capital ß SS / class n / stems n maße masse mase menge / reform 1 / replace maße mase / replace menge masse` is refused too, for `MASSE`.

**4. A word with soft hyphens may get no correction, or another word first.**
- Rulebook: sample/velmish.rules. Words: `ro-se-da-ler` and `tal-land`, with U+00AD for each hyphen. A hyphenated document has one between any two syllables.
- Right: `rosedaler` and `talland`, which are both accepted. NOTES.md says that such a word's correction is the word without the soft hyphen.
- Seen: the first has no correction. The second gets `taleland, talland, dalland`.

**5. `compile` doesn't always give the first bad line.**
- Rulebook: `class n / stems n a / reform 1 / replace a zz / bogus`.
- Right: line 4, since zz isn't a word. README.md and speller.h promise the first bad line.
- Seen: line 5. Line 4 is only reported once line 5 is gone.

**6. A word in all capitals may not get its simplest construction.**
- Rulebook: `class n / stems n utv u TV / link j n + n -> n / form`. Word: `UTV`.
- Right: `utv[n]`. Both constructions add capitals, so by NOTES.md the one with fewer stems is reported.
- Seen: `u[n] + [j] + TV[n]`.

### For the owner to decide
I saw each of these. They follow the written rules, but could hurt a user.
1. **A document's words lose an apostrophe at either end.** With `class n / stems n un po' / forbid un'`, the proofreader passes the forbidden `un'`. It reports the right `po'` as "po: unknown; try po'", so taking the correction changes nothing. Listed words such as `col·legi` and `t.ex.` are cut in two and reported. The last ticket left word boundaries alone. Should they follow the rulebook?
2. **A first capital can only be the word's first character.** If `ʻāina` (with U+02BB) or `'tis` is listed, `ʻĀina` and `'Tis` are mistakes, so such a word can't begin a sentence.
3. **A spelling can outlive both its words** (NOTES.md). After `capital ß SS`, `replace daß dass` and a later `respell n dass das`, `DASS` is accepted, though daß and dass are both older spellings.
4. **A forbidden word can get through in capitals** (NOTES.md). With `capital ê E / class n / stems n ê / forbid ệ` and a suffix that adds U+0323, `E` followed by U+0323 is accepted.
5. **`forbid` and `replace` don't follow a respelled stem.** After `forbid qvarner` and `respell n qvarn kvarn`, `kvarner` is accepted, and offered as the correction. After `replace dalmor dalsmor` and a later `respell n dal daal`, `daalmor` is accepted.
6. **Two slips in a rulebook pass without a message.** `forbid hus` followed by an invisible direction mark (U+200F), as right-to-left text often has, forbids nothing. And `after [a-z]` means a, - or z, and not a range.
7. **An older spelling with a second slip gets little help.** With the sample, `qvarnen` is updated, but with a soft hyphen in it there's no correction. Likewise after `respell n café kaffe`, a decomposed `café` is a mistake, and kaffe isn't offered.
