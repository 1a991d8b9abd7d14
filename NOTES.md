# Notes

## Open questions
The brief is silent on these. Each says what the library does today.

- **Does forbidding a word forbid what's built from it?** No. Only the listed word is rejected, so the academy lists each inflection that it wants rejected too.
- **Is a word that mixes old and new spelling an older spelling?** No. It was never right, so it's a mistake, and gets corrections.
- **Is a word with decomposed accents (NFD) right?** No, since its stems and affixes wouldn't reproduce it exactly. It's a mistake whose first correction is the composed word. A server that wants it accepted converts its documents to NFC.

## Rules that must always hold
1. A correction that I'm offered is itself accepted under the current spelling.
2. A word on the forbidden list is rejected, even if the rules could build it.
3. Applying the reported affixes to the reported stems gives exactly the word that I wrote.
4. Every other word that the current rules build is accepted, and nothing else is.
5. I'm only told that a spelling is older if it used to be right and no longer is, and the new one that I'm given is accepted.
6. Nothing in a document crashes the server or keeps it busy without end.
