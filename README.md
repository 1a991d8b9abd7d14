# speller

A spelling checker for programs in C. It recognizes words from an academy's stems, affixes and compounding rules. SPEC.md is the brief.
