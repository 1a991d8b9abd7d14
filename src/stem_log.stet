// Keeps track of stems while a rulebook is read: which of them a line names, what a respelled one
// becomes, and which irregular forms each has in each edition.

import ./rulebook { AffixId, ClassId, Irregular, Rulebook, StemId }

// It's about the edition that's being read, and its methods take the rulebook so far.
pub type StemLog {
  // The stems that this reform can still respell.
  earlier: Map<(ClassId, Text), List<StemId>> = Map(),
  // The edition's own stems, up to `indexed`. Few lines need them, so those fill this in.
  own: Map<(ClassId, Text), List<StemId>> = Map(),
  indexed: Size = 0,
  // The stems and suffixes that the edition has an `irregular` or a `regular` line for.
  with_line: Set<(StemId, AffixId)> = Set(),
  // Those of them that it makes regular.
  made_regular: List<(StemId, AffixId)> = [],
}

pub fn StemLog.new() -> StemLog { StemLog {} }

pub fn StemLog.begin_reform(edit self, book: Rulebook) {
  @with_line.clear()
  @own.clear()
  @indexed = book.stems.size
  @earlier.clear()
  for id: StemId, stem in book.stems {
    if stem.period.until is none { @earlier.get_or_insert((stem.class, stem.text), []).push(id) }
  }
}

// A stem as a line names it, by its class and its letters. It has an id for each time it's listed.
pub type NamedStem {
  ids: List<StemId>,
  // The first from before this reform and the first from within it, if it has them. Each gets the
  // line's forms, since a later `respell` may yet part them.
  firsts: List<StemId>,
}

// Returns none if the class has no such stem at this point.
pub fn StemLog.find(edit self, class: ClassId, letters: Str, book: Rulebook) -> NamedStem? {
  for at in @indexed..book.stems.size {
    id = StemId.at(book.stems, at)
    @own.get_or_insert((book.stems[id].class, book.stems[id].text), []).push(id)
  }

  @indexed = book.stems.size

  key = (class, Text(letters))
  earlier: [StemId] = @earlier.get(key) else []
  own: [StemId] = @own.get(key) else []
  if earlier.is_empty() and own.is_empty() { return none }
  NamedStem { ids: earlier + own, firsts: earlier.first_items(1) + own.first_items(1) }
}

// Notes that the edition has a line for a stem and a suffix. Returns false if it already had one.
pub fn StemLog.reserve_line(edit self, stem: NamedStem, suffix: AffixId) -> Bool {
  if stem.ids.any(id => @with_line.has((id, suffix))) { return false }
  for id in stem.firsts { @with_line.add((id, suffix)) }
  true
}

// Returns whether the stem and a suffix are a word with no other affix.
pub fn NamedStem.makes_word(self, suffix: AffixId, book: Rulebook) -> Bool {
  is_word_alone(@ids[0], suffix, book)
}

fn is_word_alone(stem: StemId, suffix: AffixId, book: Rulebook) -> Bool {
  affix = book.affixes[suffix]
  affix.takes == book.stems[stem].class and book.classes[affix.gives].stands_alone
}

// From this edition on, the stem has these forms with a suffix, in place of any that it had.
pub fn NamedStem.make_irregular(self, suffix: AffixId, forms: [Str], edit book: Rulebook) {
  proved require book.is_whole()
  require book.affixes[suffix].role is :suffix
  claim book.is_whole()

  @end_irregulars(suffix, edit book)
  listed: [Str] = if forms.is_empty() { [""] } else { forms }
  for stem in @firsts {
    for form in listed {
      book.add_irregular(Irregular { stem, suffix, form, period: book.from_now() })
    }
  }
}

// Returns false if the two aren't irregular.
pub fn StemLog.make_regular(
  edit self,
  stem: NamedStem,
  suffix: AffixId,
  edit book: Rulebook,
) -> Bool {
  proved require book.is_whole()
  claim book.is_whole()

  if not book.is_irregular(stem.ids[0], suffix, book.current_edition()) { return false }
  stem.end_irregulars(suffix, edit book)
  for id in stem.firsts { @made_regular.push((id, suffix)) }
  true
}

fn NamedStem.end_irregulars(self, suffix: AffixId, edit book: Rulebook) {
  proved require book.is_whole()
  claim book.is_whole()

  edition = book.current_edition()
  for id in book.irregulars_of(@ids[0], suffix, edition) {
    book.irregulars[id].period.until = edition
  }
}

// Returns the ids of a stem from before this reform, which no later line can then name.
pub fn StemLog.take_earlier(edit self, class: ClassId, letters: Str) -> List<StemId>? {
  @earlier.swap_remove((class, letters))
}

// Ends a stem, and gives its irregular forms to its successor, along with this reform's lines for
// them.
pub fn StemLog.respell(edit self, ended: [StemId], successor: StemId, edit book: Rulebook) {
  proved require book.is_whole() and Int(successor) < book.stems.size
  claim book.is_whole()

  for id in ended {
    book.stems[id].period.until = book.current_edition()
    book.stems[id].successor = successor
  }

  for suffix in book.irregular_ids.keys() {
    hand_on_irregulars(ended, successor, suffix, edit book)
    if ended.any(id => @with_line.has((id, suffix))) { @with_line.add((successor, suffix)) }
  }
}

fn hand_on_irregulars(ended: [StemId], successor: StemId, suffix: AffixId, edit book: Rulebook) {
  proved require book.is_whole() and Int(successor) < book.stems.size
  claim book.is_whole()

  edition = book.current_edition()
  for id in book.irregulars_of(ended[0], suffix, edition) {
    // This reform may have given the old letters to another stem, which keeps its own forms.
    if not ended.has(book.irregulars[id].stem) { continue }
    book.irregulars[id].period.until = edition
    book.add_irregular(Irregular {
      ..book.irregulars[id],
      stem: successor,
      period: book.from_now(),
    })
  }
}

// Returns the words that this reform's `regular` lines give. They aren't known until its end, since
// a later line may respell the stem or revise the suffix.
pub fn StemLog.end_reform(edit self, book: Rulebook) -> List<Text> {
  proved require book.is_whole()

  replace(edit @made_regular, []).filter_map(((stem, suffix)) => regular_word(stem, suffix, book))
}

fn regular_word(listed: StemId, suffix: AffixId, book: Rulebook) -> Text? {
  proved require book.is_whole()

  edition = book.current_edition()
  stem = book.stem_in(listed, edition)
  if not is_word_alone(stem, suffix, book) or book.is_irregular(stem, suffix, edition) {
    return none
  }

  book.regular_form(stem, try book.choose_form(suffix, book.stems[stem].text, "", edition))
}
