# Notes

## Rules that must always hold
1. A correction that I'm offered is itself accepted under the current spelling, in the language's own capitals too.
2. A word on the forbidden list is rejected, even if the rules could build it, and in the language's own capitals too.
3. Applying the reported affixes to the reported stems gives exactly the word that I wrote, with each apostrophe of the kind that I wrote.
4. Every other word that the current rules build is accepted, and nothing else is.
5. I'm only told that a spelling is older if it used to be right and no longer is, and the new one that I'm given is accepted.
6. Nothing in a document crashes the server or keeps it busy without end.
7. Where a stem and a suffix are irregular today, no accepted word, correction or new spelling joins them in any way but a listed FORM.
8. Changing an apostrophe from one kind to the other never changes whether my word is right.
9. If neither the rulebook nor my word has an apostrophe, the rules for apostrophes change no answer and don't slow it down.
10. If my word is right without its soft hyphens, that's the correction that I get.
11. A word that a reform brought back isn't treated as still replaced, however its accents are written.

## Other rules
- A word may be written as it's listed, with a first capital, or in all capitals. A listed capital can't be left out.
- A `capital` line takes the place of Unicode's capital for its one letter, in every edition, and other letters keep theirs. So a name that's listed with Ό needs a line for Ό too, if it's to lose its accent in all capitals. These capitals apply to accepting a word, spelling its construction, `forbid`, `replace`, new spellings and corrections.
- A `capital` line is refused if it comes after another kind of rule, gives a letter a second time, or has anything but letters, accents and apostrophes.
- A forbidden or replaced word is also rejected with a first capital and in all capitals, even if a name or another word is spelled that way, and whether or not its accents are separate characters. But a spelling that a `replace` line's two words share stays right.
- A spelling that an old and a new word share stays right as long as the rules build it from either. After `replace daß dass`, DASS may be explained by either stem. If a later reform respells dass, DASS is still built from daß, until that reform also has `replace DASS DAS`.
- If an affix adds an accent to a letter that has a `capital` line, the accent goes on that line's capital. If that's several letters, or another letter's too, then `forbid` and `replace` may miss this spelling in capitals. With `capital ê E`, `forbid ệ` doesn't cover the Ẹ that ê and a separate dot give, which is also how ẹ is written. An affix can avoid this with `add ệ drop ê`.
- Forbidding a word doesn't forbid what's built from it, so the academy lists each inflection that it wants rejected too.
- A word that mixes old and new spelling was never right, so it's a mistake, and gets corrections.
- If a word is right or an older spelling without its soft hyphens, its one correction takes none of `max_steps`, so it's given even if that's 0. A server that wants such a word accepted takes soft hyphens out first.
- A word whose accents aren't written as its pieces write them is a mistake. If they're decomposed (NFD), its first correction is the composed word, and a server that wants it accepted converts its documents to NFC.
- If an affix adds the accent, it's the composed form that's a mistake, and it may be too far off to get a correction. So a server for such a language mustn't convert to NFC, and `replace` can't give such a word. An affix can avoid this with `add á drop a`.
- The forbidden list covers every edition, wherever it stands in the rulebook. An older spelling whose new one is forbidden, or that today's rules can't write, is a mistake.
- If a word has several constructions, the one that adds no capitals is reported, then the one with the fewest stems, then the one with the fewest pieces. A FORM counts as one stem and two pieces.
- An older spelling is updated by its simplest construction alone. If that one is forbidden or can't be written, it's a mistake, even if another construction has a new spelling.
- The later reform wins. A replaced word comes back, in every casing, when a later reform gives it on a `replace` line, or on a `stems` or `respell` line whose class isn't bound. So does a FORM of an `irregular` line, or the regular form that a `regular` line gives as that reform spells it, if it's a word with no other affix. Words that are built from any of these don't come back, and nor do the FORMs that a respelled stem keeps. Within one reform `replace` wins, in either order, and a forbidden word stays forbidden.
- A later word that only looks like a replaced one, in some casing, doesn't bring it back. The spelling that they share is right in each edition that builds the later word, and is otherwise replaced again. The reform that takes the later word away is then the one that's named, and the spelling is updated by its simplest construction before that reform. A `replace` line may still give it another new word.
- A reform that brings a word back by `stems`, `respell`, `irregular` or `regular` may replace it again, and then its new word is the one that's given. Otherwise a rulebook that replaces a word twice is refused.
- If a reform respells a word into one that's still replaced, its new spelling is that replacement as it's spelled today. If that leads in a circle, it's a mistake.
- The reform that's named for an older spelling is the one at which it last stopped being right. The spelling that's given is today's.
- New spellings and corrections keep the writer's capitals. Among corrections that tie, those that add no capitals come first, and then they're in the order of their code points, with the apostrophes that they're offered with.
- A correction's edits are counted on its letters as it's offered, so ß is one letter in straße and two in STRASSE. A letter and its capital are no edit apart, unless that capital is several letters or is really another letter's, as E is with `capital é E`. So with `capital ß SS`, STRAßE is two edits from STRASSE, and nearer words rank before it.
- A correction is one word, so a missing space isn't corrected.
- A rulebook is converted to NFC as it's read.
- The straight and the curly apostrophe are one letter on `capital` and `similar` lines too. So a rulebook is refused if it gives each kind a capital, or replaces a word with one that differs only in the kinds of its apostrophes.
- The rulebook's first apostrophe may be in a name. A construction's pieces and capitals have that kind throughout, and so does a word that's quoted when a rulebook is refused.
- A rulebook is refused if a word on a `stems`, `forbid`, `respell`, `replace` or `form` line, or a FORM, has a comma, a semicolon, U+00AD, U+200B, U+2060 or U+FEFF. That covers a form's patterns, so `after [a,e]` is refused. The message names the character. A class, an affix or a reform may have one in its name. Any other `forbid` word is allowed, even if the rules can't build it.
- A rulebook is refused if a reform replaces a word with one that its rules don't build, or that differs only in capitals. One that merely looks the same in the language's capitals, as dass and daß do, is allowed. `respell` can change a stem's capitals. To replace both a name and the same word without its capital, list the name first.
- A stem that's listed twice in a class is one stem, so listing it again doesn't make it regular. An `irregular` or `regular` line names it by the letters that it has at that line, and a later `respell` in the same reform takes the line along.
- If a reform respells a stem into one that its class already has, they're one stem from then on, as they are for a later `respell`. It's irregular with a suffix if either was, and has the FORMs of both, with those of the respelled one last. So after `respell n mus hus`, huser is an older spelling of möss, unless the reform then has `irregular n hus plural huser möss`.
- If a reform takes a word's suffix away, by an `irregular` line with no FORM, the word has no new spelling. So it's a mistake and gets corrections, like any other older spelling that today's rules can't write.
- A new spelling keeps the writer's form of a stem and suffix if it's a FORM today, even if it was the regular form when it was written, or wasn't a FORM in between. If the affixes beside the FORM that's due have no form that fits it, no other FORM is tried.
- The correction of a regular form leaves alone each place where the writer has a FORM. It's left out if it's forbidden, replaced or can't be written, and no other FORM or reading is tried. It takes none of `max_steps`, so it's given even if that's 0.
