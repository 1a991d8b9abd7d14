# Notes

## Open questions
The brief is silent on these. Each says what the library does today.

- **Does forbidding a word forbid what's built from it?** No. Only the listed word is rejected, so the academy lists each inflection that it wants rejected too.
- **Is a word that mixes old and new spelling an older spelling?** No. It was never right, so it's a mistake, and gets corrections.
- **Is a word with decomposed accents (NFD) right?** No, since its stems and affixes wouldn't reproduce it exactly. It's a mistake whose first correction is the composed word. A server that wants it accepted converts its documents to NFC.
- **Is the composed form right, if an affix adds the accent?** No, for the same reason, and it may be too far off to get a correction. So a server for such a language mustn't convert to NFC, and `replace` can't give such a word. An affix can avoid this with `add á drop a`.
- **Is a word with a soft hyphen in it right?** No, for the same reason. It's one mistake, whose correction is the word without it. A server that wants it accepted takes soft hyphens out first.
- **Should a stray comma be refused on other lines too?** It isn't. After `form add s,` the suffix has a comma in it, and a class, an affix or a reform may have one in its name.
- **Does a language have its own capitals?** No. Each letter has Unicode's one-letter capital, so German STRASSE, Turkish İki and Greek capitals without accents are mistakes. A rulebook would need a line to say otherwise.
- **Should an older spelling with several constructions get several new ones?** It gets that of its simplest. If that one is forbidden or can't be written, it's a mistake, even if another construction has a new spelling.

## Rules that must always hold
1. A correction that I'm offered is itself accepted under the current spelling.
2. A word on the forbidden list is rejected, even if the rules could build it.
3. Applying the reported affixes to the reported stems gives exactly the word that I wrote.
4. Every other word that the current rules build is accepted, and nothing else is.
5. I'm only told that a spelling is older if it used to be right and no longer is, and the new one that I'm given is accepted.
6. Nothing in a document crashes the server or keeps it busy without end.

## Other rules
- A word may be written as it's listed, with a first capital, or in all capitals. A listed capital can't be left out.
- A forbidden or replaced word is also rejected with a first capital and in all capitals, even if a name is spelled that way, and whether or not its accents are separate characters.
- The forbidden list covers every edition, wherever it stands in the rulebook. An older spelling whose new one is forbidden, or that today's rules can't write, is a mistake.
- If a word has several constructions, the one that adds no capitals is reported, then the one with the fewest stems, then the one with the fewest pieces.
- The later reform wins. A replaced word comes back, in every casing, when a later reform gives it on a `replace` line, or on a `stems` or `respell` line whose class isn't bound. Words that are built from that stem don't come back. Within one reform `replace` wins, in either order, and a forbidden word stays forbidden.
- A reform that brings a word back by `stems` or `respell` may replace it again, and then its new word is the one that's given. Otherwise a rulebook that replaces a word twice is refused.
- If a reform respells a word into one that's still replaced, its new spelling is that replacement as it's spelled today. If that leads in a circle, it's a mistake.
- The reform that's named for an older spelling is the one at which it last stopped being right. The spelling that's given is today's.
- New spellings and corrections keep the writer's capitals. Among corrections that tie, those that add no capitals come first, and then they're in the order of their code points.
- A correction is one word, so a missing space isn't corrected.
- A rulebook is converted to NFC as it's read. Straight and curly apostrophes are different letters.
- A rulebook is refused if a word on a `stems`, `forbid`, `respell` or `replace` line has a comma, a semicolon, U+00AD, U+200B, U+2060 or U+FEFF. The message names the character. Any other `forbid` word is allowed, even if the rules can't build it.
- A rulebook is refused if a reform replaces a word with one that its rules don't build, or that differs only in capitals. `respell` can change a stem's capitals. To replace both a name and the same word without its capital, list the name first.
