# Reviews
Findings are taken out once they're fixed, and the others keep their numbers.

## 2027-01-07, at 1d94cd3

### What I tried
I called the built library from C, through the proofreader and a caller of my own.
- **Random rulebooks.** I checked 2.5 million words on 67,000 rulebooks against a model of my own. They had a prefix, a suffix, irregular forms, up to four reforms, both apostrophes and decomposed accents, but no compounds or capitals. I compared what's accepted, the reform that's named, the corrections and their order by edits, and different values of `max_corrections`. I compared new spellings where there was no `replace` line. Only bug 2 came up.
- **By hand:** German, Greek, Turkish, French and Dutch capitals, compounds, reforms that undo each other, soft hyphens, bad rulebooks, unreadable files, and the gaps that README.md and NOTES.md name.
- **Large input:** words of about a megabyte, 400,000 accents on one letter, and 300,000 stems with 3,000 classes, 100,000 replacements or 100 reforms. Nothing crashed. The slowest compile took 6 s, and with 3,000 classes a mistake took 0.12 s.

I found nothing wrong with the two apostrophes.

### Bugs, worst first
A slash separates a rulebook's lines.

**3. A good rulebook is refused if a new word's capitals look like a word that the same reform replaces.**
- Rulebook: `class n name / stems n mölla kvarn / stems name Kvarn Kvern / reform 1 / replace Kvarn Kvern / replace mölla kvarn`.
- Right: it compiles, and mölla is an older spelling of kvarn. NOTES.md refuses a new word that the rules don't build, but they build kvarn, and it's accepted if the last line is left out.
- Seen: line 6 is refused with "`Kvarn` isn't a word after this reform".
- Line 6 of `capital ß SS / class n / stems n maße masse mase menge / reform 1 / replace maße mase / replace menge masse` is refused too, for `MASSE`.

**5. `compile` doesn't always give the first bad line.**
- Rulebook: `class n / stems n a / reform 1 / replace a zz / bogus`.
- Right: line 4, since zz isn't a word. README.md and speller.h promise the first bad line.
- Seen: line 5. Line 4 is only reported once line 5 is gone.

**6. A word in all capitals may not get its simplest construction.**
- Rulebook: `class n / stems n utv u TV / link j n + n -> n / form`. Word: `UTV`.
- Right: `utv[n]`. Both constructions add capitals, so by NOTES.md the one with fewer stems is reported.
- Seen: `u[n] + [j] + TV[n]`.

### For the owner to decide
I saw each of these. They follow the written rules, but could hurt a user.
1. **A document's words are cut at other punctuation.** Listed words such as `col·legi` and `t.ex.` are cut in two and reported. The last ticket left word boundaries alone. Should they follow the rulebook?
2. **A first capital can only be the word's first character.** If `ʻāina` (with U+02BB) or `'tis` is listed, `ʻĀina` and `'Tis` are mistakes, so such a word can't begin a sentence.
3. **A spelling can outlive both its words** (NOTES.md). After `capital ß SS`, `replace daß dass` and a later `respell n dass das`, `DASS` is accepted, though daß and dass are both older spellings.
4. **A forbidden word can get through in capitals** (NOTES.md). With `capital ê E / class n / stems n ê / forbid ệ` and a suffix that adds U+0323, `E` followed by U+0323 is accepted.
5. **`forbid` and `replace` don't follow a respelled stem.** After `forbid qvarner` and `respell n qvarn kvarn`, `kvarner` is accepted, and offered as the correction. After `replace dalmor dalsmor` and a later `respell n dal daal`, `daalmor` is accepted.
6. **Two slips in a rulebook pass without a message.** `forbid hus` followed by an invisible direction mark (U+200F), as right-to-left text often has, forbids nothing. And `after [a-z]` means a, - or z, and not a range.
7. **An older spelling with a second slip gets little help.** After `respell n café kaffe`, a decomposed `café` is a mistake, and kaffe isn't offered.

## 2027-01-07, second review, at 1e1281e
The code hasn't changed since the review above, so its findings stand, and the numbers here go on from its own.

### What I tried
I called the released library from C, and looked at what that review's model left out.
- **Random rulebooks** with compounds, dropped letters, patterns, bound classes, names, `capital` lines, irregular forms and up to three reforms: 5.6 million words on 167,000 rulebooks.
  - Without `replace` lines, a model of my own agreed on what's accepted, how simple the construction is, the reform that's named and the new spelling. It also agreed on the corrections of 51,000 mistakes and their order by edits, stems and likely slips, where nothing was irregular.
  - With `replace` lines, I compared the library with itself: with an empty reform added, with the last reforms cut off, and in each casing. Only updating a word in two goes ever differed from doing it in one, 86 times. The nine that I read came from a spelling that can be read in two casings.
- **The C interface,** with AddressSanitizer in the caller: four threads with heap limits from 1 byte up, `compile` under such limits, null empty input, and the sample cut short at every byte. Nothing crashed, leaked or changed its verdict.
- **By hand:** Hindi, Tamil, Bengali, Malayalam, Yoruba, Afrikaans and Greek letters, the long s, names that look like other words, and a megabyte of English through the proofreader.
- **Large input:** 200,000 Korean stems with patterns of 10,000 letters, thousands of forms that drop a whole stem, and 1,000 reforms.

### Bugs, worst first
A slash separates a rulebook's lines.

**8. With a capital, an older spelling is updated to an unrelated word.**
- Rulebook: `class n name / stems n qvarn / stems name Kvarn Mölla / reform 1 / respell n qvarn kvarn / reform 2 / respell n kvarn kvern / replace Kvarn Mölla`. Words: `Qvarn` and `QVARN`.
- Right: `Kvern` and `KVERN`. `qvarn` is updated to kvern, `Kvern` is accepted, and the name was never spelled Qvarn. NOTES.md says that a new spelling keeps the writer's capitals.
- Seen: "today it's Mölla", and MÖLLA. So the word changes its meaning at the start of a sentence. With `respell name Kvarn Mölla` as the last line, the answers are right.
- It needs no name. With `capital ß SS / class n / stems n maasse maße mase / reform 1 / respell n maasse masse / reform 2 / replace maße mase / reform 3 / respell n masse mas`, `maasse` is updated to mas, but `MAASSE` to MASE.

**9. Two small letters with one Unicode capital, such as σ and ς or s and ſ, are taken to differ only in capitals.**
- Rulebook: `class n / stems n προσπαθώ προςπαθώ / reform 1 / replace προςπαθώ προσπαθώ`.
- Right: it compiles. Neither word has a capital, and NOTES.md allows a new word that merely looks the same in capitals. It does compile after `capital ς Σ`, which only repeats Unicode.
- Seen: line 4 is refused with "to change only a word's capitals, respell its stem". So is `replace ſein sein`.
- Changing one to the other isn't counted as an edit either. With `class n / stems n ſein sein`, `ſeinn` gets `sein, ſein`, though ſein is one edit away and sein two.

**10. A correction gets a capital that the writer didn't use, if a `capital` line's capital begins with an apostrophe.**
- Rulebook: `capital ŉ 'N / class n / stems n ŉ kat`. Words: `'kat` and `'n`, passed to `check`.
- Right: `kat` and `ŉ`, since the writer used no capitals, and NOTES.md says that corrections keep the writer's.
- Seen: `Kat` and `'N`. It's the same with U+02BC in place of the apostrophe, as Unicode has it.

### For the owner to decide
I saw each of these. They follow the written rules, or could be wanted, but could hurt a user.

8. **A new spelling drops the writer's capital if the old word was listed with it.** After `respell n Aal ål`, as in Denmark's reform of 1948, `Aal` is updated to ål, even where it begins a sentence. After a reform's `irregular n Mus pl möss`, `Muser` is updated to möss, while the same line outside a reform gives the correction Möss. Should the capital stay?
9. **Hyphens have the trouble that apostrophes had.** With the sample, `foto-öga` is a mistake if its hyphen is U+2010 or the non-breaking U+2011, and its first correction looks just the same. Should they count as one letter?
10. **A document's word loses a zero-width joiner at its end,** which is how much Malayalam text writes a final consonant. If അവന് followed by U+200D is listed, the proofreader reports it, and taking the correction changes nothing. This belongs with gap 1.
11. **Two more slips in a rulebook pass without a message.** `stems n C# Java` lists C, and loses Java to a comment. A no-break space parts words, so `form add` with U+202F before its letters, as Mongolian suffixes have, adds just the letters.
12. **Exceptions that drop a whole stem slow down every word.** With 3,000 forms like `form add went drop go`, an unrelated right word takes 7 ms, against some microseconds with 3,000 `irregular` lines. With about as many on 100,000 stems that compound, the default limits ran out before a word with one extra letter got any correction. README.md could steer an academy to `irregular`.
13. **Each reform adds to the time for a mistake, and `max_steps` doesn't limit that.** With 1,000 reforms that each add one stem to 100,000, compiling takes 8 s, and one wrong compound of 62 KB takes 17 s. It would matter to an academy that issues each list of new words as a reform.
