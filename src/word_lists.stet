// How a word is kept in the forbidden list or among the replaced words, and how it's found there,
// however its accents are written.

import unicode
import ./casing { Capital, Casing, is_accent }
import ./rules { is_alias_of, is_cased }

// Returns what a list keeps a word under, for one casing.
pub fn list_entries(word: Str, casing: Casing, capitals: [Capital]) -> List<Text> {
  claim every text: Text {
    result.has(text) == is_cased(text.bytes, casing, word, capitals)
  }

  var entries: List<Text> = [casing.apply(word, capitals)]
  entries.push_unique(casing.apply_composed(word, capitals))
  entries
}

// Returns what else a list may call this word. The lists are in NFC, while an affix that begins
// with an accent builds words that aren't.
pub fn aliases_of(word: Str, capitals: [Capital]) -> List<Text> {
  claim every text: Text { result.has(text) == is_alias_of(text.bytes, word, capitals) }

  if word.bytes.is_ascii() { return [] }
  var aliases: List<Text> = [unicode.nfc(word)]
  if Casing.all_capitals.apply(word, capitals) == word {
    aliases.push(Casing.all_capitals.apply_composed(word, capitals))
  }

  if has_separate_accent(word, capitals) {
    for casing in [Casing.capitalized, Casing.all_capitals] {
      if casing.apply(word, capitals) == word { aliases.push(casing.recased(word, capitals)) }
    }
  }

  aliases
}

// Only a language's own capitals make it matter whether such an accent is composed first.
fn has_separate_accent(word: Str, capitals: [Capital]) -> Bool {
  not capitals.is_empty() and word.chars.any(is_accent)
}
