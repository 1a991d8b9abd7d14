# Notes

## Rules that must always hold
1. A correction that I'm offered is itself accepted under the current spelling, in the language's own capitals too.
2. A word on the forbidden list is rejected, even if the rules could build it, and in the language's own capitals too.
3. Applying the reported affixes to the reported stems gives exactly the word that I wrote, with each apostrophe of the kind that I wrote.
4. Every other word that the current rules build is accepted, and nothing else is.
5. I'm only told that a spelling is older if it used to be right and no longer is, and the new one that I'm given is accepted.
6. Nothing in a document crashes the server or keeps it busy without end.
7. Where a stem and a suffix are irregular today, no accepted word, correction or new spelling joins them in any way but a listed FORM.
8. Changing an apostrophe from one kind to the other never changes whether my word is right.
9. If my word is right without its soft hyphens, that's the correction that I get.
10. A word that a reform brought back isn't treated as still replaced, however its accents are written.

## Other rules
These are the ones that neither SPEC.md nor README.md gives. README.md's known limits are exceptions to them.

### Capitals and accents
- A `capital` line changes just its one letter, wherever that letter gets a capital. So a name that's listed with Ό needs a line for Ό too, if it's to lose its accent in all capitals. The line is refused if it gives a letter a second time, or has anything but letters, accents and apostrophes.
- A replaced word, like a forbidden one, is rejected in every casing, even if a name is spelled that way, and whether or not its accents are separate characters. There are two exceptions:
  - A spelling that a `replace` line's two words share stays right as long as the rules build it from either, and either may explain it. If a reform after `replace daß dass` respells dass, DASS is still built from daß, until that reform also has `replace DASS DAS`.
  - If an affix adds an accent to a letter that has a `capital` line, the accent goes on that line's capital. If that's several letters, or another letter's too, then `forbid` and `replace` may miss this spelling in capitals. With `capital ê E`, `forbid ệ` doesn't cover the Ẹ that ê and a separate dot give, which is also how ẹ is written. An affix can avoid this with `add ệ drop ê`.
- A rulebook is converted to NFC as it's read, and a word whose accents aren't written as its pieces write them is a mistake. If they're decomposed (NFD), its first correction is the composed word, and a server that wants it accepted converts its documents to NFC. But if an affix adds the accent, it's the composed form that's a mistake, and it may be too far off to get a correction. So a server for such a language mustn't convert to NFC, and `replace` can't give such a word. An affix can avoid this with `add á drop a`.

### Constructions and stems
- If a word has several constructions, the simplest is reported. That's the one that adds no capitals, then the one with the fewest stems, then the one with the fewest pieces. A FORM counts as one stem and two pieces.
- A stem that's listed twice in a class is one stem, so listing it again doesn't make it regular. An `irregular` or `regular` line names it by the letters that it has at that line, and a later `respell` in the same reform takes the line along.
- If a reform respells a stem into one that its class already has, they're one stem from then on, as they are for a later `respell`. It's irregular with a suffix if either was, and has the FORMs of both, with those of the respelled one last. So after `respell n mus hus`, huser is an older spelling of möss, unless the reform then has `irregular n hus plural huser möss`.

### The forbidden list
- It covers every edition, wherever it stands in the rulebook, so no reform brings back a forbidden word. It may have words that the rules can't build.
- Forbidding a word doesn't forbid what's built from it, so the academy lists each inflection that it wants rejected too.

### Older spellings
- An older spelling is updated by its simplest construction alone, through every later reform, and keeps the writer's capitals. If a reform respells it into a word that's still replaced, it gets that replacement as it's spelled today.
- It's a mistake instead, and gets corrections, if its new spelling is forbidden, if today's rules can't write it, or if the reforms lead in a circle. That's so even if another construction has a new spelling. An `irregular` line with no FORM makes such mistakes, since it takes the suffix away. A word that mixes old and new spelling is a mistake too, since it was never right.
- A new spelling keeps the writer's form of a stem and suffix if it's a FORM today, even if it was the regular form when it was written, or wasn't a FORM in between. If the affixes beside the FORM that's due have no form that fits it, no other FORM is tried.

### Replaced words
- A `replace` line is refused if its reform's rules don't build the new word, or if that differs from the old one only in capitals or in the kinds of its apostrophes. One that merely looks the same in the language's capitals, as dass and daß do, is allowed, and `respell` can change a stem's capitals. To replace both a name and the same word without its capital, list the name first.
- A word that comes back does so in every casing. The word that a `regular` line gives is the regular form as that reform spells it. Words that are built from one that's given don't come back, and nor do the FORMs that a respelled stem keeps.
- Within one reform, `replace` wins over a `stems`, `respell`, `irregular` or `regular` line that gives the word, in either order. So such a reform may replace a word again, and then its new word is the one that's given. Otherwise a rulebook that replaces a word twice is refused.
- When a later word that only looks like a replaced one goes, the spelling that they share is replaced again. The reform that takes the later word away is then the one that's named, and the spelling is updated by its simplest construction before that reform. A `replace` line may still give it another new word.

### Corrections
- A correction is one word, so a missing space isn't corrected.
- Corrections keep the writer's capitals. Among those that tie, the ones that add no capitals come first, and then they're in the order of their code points, with the apostrophes that they're offered with.
- A letter and its capital are no edit apart, unless that capital is several letters or is really another letter's, as E is with `capital é E`. So with `capital ß SS`, STRAßE is two edits from STRASSE, and nearer words rank before it.
- The correction of a regular form leaves alone each place where the writer has a FORM. It's left out if it's forbidden, replaced or can't be written, and no other FORM or reading is tried.
- Two corrections take none of `max_steps`, so they're given even if that's 0. One is that of a regular form, and the other is that of a word which is right or an older spelling without its soft hyphens. A server that wants such a word accepted takes soft hyphens out first.

### A rulebook's text
- The two apostrophes are one letter on `capital` and `similar` lines too, so a rulebook can't give each kind a capital. The rulebook's first apostrophe may be in a name. A construction's capitals have that kind, as its pieces do, and so does a word that's quoted when a rulebook is refused.
- A comma, or another character that a word can't have, is refused in a form's patterns too, as in `after [a,e]`, and the message names it. A class, an affix or a reform may have one in its name.
