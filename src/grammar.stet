// A rulebook, compiled to a machine that reads a word from left to right, a piece at a time. Its
// size depends on the stems and affixes, and not on how many words they build.

import ./apostrophe { is_at_either_end }
import ./bad_rule { BadRule }
import ./construction { trimmed }
import ./rulebook {
  ClassId, Draft, Edition, FormId, IrregularId, Morph, Rulebook, Standard, StemId,
}
import ./rules { awaits_base, begins_base, has_morph, piece_of }
import ./trie { Trie }

// A piece as it shows in a word, where its neighbors may have dropped some bytes at either end.
pub data Entry { morph: Morph, front_cut: Size, back_cut: Size }

// All that the pieces so far require of the rest of the word.
pub type State = start | open(Open) | built(Built)

// A prefix or a link has been read. It `needs` a stem of some class, or a prefix that gives that
// class. Once the stem has come, the word so far has the class in `gives`.
pub data Open {
  form: FormId,
  // The piece before a link. Whether the link has the right form depends on both its neighbors.
  left: Morph? = none,
  needs: ClassId,
  gives: ClassId,
}

// A stem has been read, and maybe some suffixes.
pub data Built { last: Morph, back_cut: Size, class: ClassId }

pub type Grammar {
  pub readonly book: Rulebook,
  // Stems, irregular forms and prefixes.
  bases: Trie<Entry>,
  // Suffixes and links.
  endings: Trie<Entry>,
  // If not, no word of any edition or list begins or ends with an apostrophe.
  pub readonly has_outer_apostrophe: Bool,
}
  claim @book.is_whole()
  claim every pair in @bases.pairs() { is_entry(@book, pair.0.bytes, pair.1, true) }
  claim every pair in @endings.pairs() { is_entry(@book, pair.0.bytes, pair.1, false) }
  claim every entry: Entry {
    if can_show(@book, entry) {
      lists(if begins_base(@book, entry.morph) { @bases.pairs() } else { @endings.pairs() }, entry)
    }
  }

pub spec fn lists(pairs: [(Text, Entry)], entry: Entry) -> Bool {
  any pair in pairs { pair.1 == entry }
}

// Each of the entry's cuts is none at all, or one that some form could make.
pub spec fn can_show(book: Rulebook, entry: Entry) -> Bool {
  text = piece_of(book, entry.morph).text.bytes
  has_morph(book, entry.morph)
    and entry.front_cut + entry.back_cut <= text.size
    and (entry.front_cut == 0
      or begins_base(book, entry.morph) and is_dropped(book, text[..entry.front_cut], true))
    and (entry.back_cut == 0
      or not awaits_base(book, entry.morph)
        and is_dropped(book, text[text.size - entry.back_cut..], false))
}

pub spec fn is_dropped(book: Rulebook, letters: [u8], by_prefix: Bool) -> Bool {
  any form in book.forms {
    form.drops.bytes == letters
      and book.affixes.get(Int(form.affix)) is some(affix)
      and (affix.role is :prefix) == by_prefix
  }
}

// The key is what's left of the piece, which is only cut where it can have a neighbor that drops.
pub spec fn is_entry(book: Rulebook, key: [u8], entry: Entry, is_base: Bool) -> Bool {
  text = piece_of(book, entry.morph).text.bytes
  has_morph(book, entry.morph)
    and begins_base(book, entry.morph) == is_base
    and entry.front_cut + entry.back_cut <= text.size
    and key == trimmed(text, entry.front_cut, entry.back_cut)
    and (entry.front_cut == 0 or is_base)
    and (entry.back_cut == 0 or not awaits_base(book, entry.morph))
}

// Every id in the state stands for something.
pub spec fn is_state(book: Rulebook, state: State) -> Bool {
  match state {
    :start => true
    :open(open) => has_morph(book, :form(open.form))
      and Int(open.gives) < book.classes.size
      and if open.left is some(left) { has_morph(book, left) }
    :built(built) => has_morph(book, built.last) and Int(built.class) < book.classes.size
  }
}

pub fn Grammar.new(take draft: Draft) -> Grammar fails BadRule {
  proved require draft.book.is_whole()
  claim if succeeds {
    identical(result.book, Rulebook { ..old draft.book, replacements: result.book.replacements })
  }

  // The machine reads words without the replacements, and they can't be worked out without it.
  Draft { book, log } = take draft
  var grammar = Grammar.without_replacements(book)
  replacements = log.finish(grammar)
  grammar.has_outer_apostrophe = grammar.has_outer_apostrophe
    or replacements.by_spelling.any((spelling, _) => is_at_either_end(spelling))
  grammar.book.replacements = replacements
  grammar
}

fn Grammar.without_replacements(take book: Rulebook) -> Grammar {
  proved require book.is_whole()
  claim identical(result.book, old book)

  var front_drops = Set<Text>(), back_drops = Set<Text>()
  for at, form in book.forms {
    invariant every done in book.forms[..at] {
      if book.affixes[done.affix].role is :prefix {
        front_drops.has(done.drops)
      } else {
        back_drops.has(done.drops)
      }
    }

    edit drops = if book.affixes[form.affix].role is :prefix { front_drops } else { back_drops }
    drops.add(form.drops)
  }

  no_drops = Set<Text>()
  prove every entry: Entry {
    if can_show(book, entry) {
      can_cut(
        piece_of(book, entry.morph).text,
        entry,
        if begins_base(book, entry.morph) { front_drops } else { no_drops },
        if awaits_base(book, entry.morph) { no_drops } else { back_drops },
      )
    }
  } by {
    cuts_between_letters(
      book,
      entry,
      if begins_base(book, entry.morph) { front_drops } else { no_drops },
      if awaits_base(book, entry.morph) { no_drops } else { back_drops },
    )
  }

  var bases = List<(Text, Entry)>(), endings = List<(Text, Entry)>()
  for id: StemId, stem in book.stems {
    invariant every entry: Entry {
      if can_show(book, entry) and entry.morph is :stem(done) and Int(done) < Int(id) {
        lists(bases, entry)
      }
    }

    add_entries(edit bases, :stem(id), stem.text, front_drops, back_drops)
  }

  for id: IrregularId, irregular in book.irregulars {
    invariant every entry: Entry {
      if can_show(book, entry)
          and (entry.morph is :stem(_) or entry.morph is :irregular(done) and Int(done) < Int(id)) {
        lists(bases, entry)
      }
    }

    if irregular.form.is_empty() { continue }
    add_entries(edit bases, :irregular(id), irregular.form, front_drops, back_drops)
  }

  for id: FormId, form in book.forms {
    invariant every pair in bases { is_entry(book, pair.0.bytes, pair.1, true) }
    invariant every pair in endings { is_entry(book, pair.0.bytes, pair.1, false) }
    invariant every entry: Entry {
      if can_show(book, entry) and not (entry.morph is :form(later) and Int(later) >= Int(id)) {
        lists(if begins_base(book, entry.morph) { bases } else { endings }, entry)
      }
    }

    match book.affixes[form.affix].role {
      :prefix => add_entries(edit bases, :form(id), form.adds, front_drops, no_drops)
      :suffix => add_entries(edit endings, :form(id), form.adds, no_drops, back_drops)
      :link(_) => add_entries(edit endings, :form(id), form.adds, no_drops, no_drops)
    }
  }

  has_outer_apostrophe = bases.any(pair => is_at_either_end(pair.0))
    or endings.any(pair => is_at_either_end(pair.0))
    or book.capitals.any(own => is_at_either_end(own.all) or is_at_either_end(own.first))
    or book.forbidden.any(word => is_at_either_end(word))

  Grammar {
    book,
    bases: Trie<Entry>.of(bases),
    endings: Trie<Entry>.of(endings),
    has_outer_apostrophe,
  }
}

// Adds a piece under its own letters, and under what the drops that fit would leave of them.
fn add_entries(
  edit entries: List<(Text, Entry)>,
  morph: Morph,
  text: Str,
  front_drops: Set<Text>,
  back_drops: Set<Text>,
) {
  claim (old entries).is_prefix_of(entries)
  claim every at in old entries.size..entries.size {
    is_cut_of(entries[at], morph, text, front_drops, back_drops)
  }

  claim every entry: Entry {
    if lists(old entries, entry)
        or entry.morph == morph and can_cut(text, entry, front_drops, back_drops) {
      lists(entries, entry)
    }
  }

  for front_cut in 0..text.size + 1 {
    if not can_drop(text.slice(0, front_cut), front_drops) { continue }
    for end in front_cut..text.size + 1 {
      invariant every entry: Entry {
        if entry.morph == morph
            and can_cut(text, entry, front_drops, back_drops)
            and (entry.front_cut < front_cut
              or entry.front_cut == front_cut and text.size - entry.back_cut < end) {
          lists(entries, entry)
        }
      }

      if not can_drop(text.slice(end, text.size), back_drops) { continue }
      entries.push((text[front_cut..end], Entry { morph, front_cut, back_cut: text.size - end }))
    }
  }
}

spec fn can_cut(text: Str, entry: Entry, front_drops: Set<Text>, back_drops: Set<Text>) -> Bool {
  entry.front_cut + entry.back_cut <= text.size
    and can_drop(text.slice(0, entry.front_cut), front_drops)
    and can_drop(text.slice(text.size - entry.back_cut, text.size), back_drops)
}

// A drop that fits a text has whole letters, so its cut doesn't split one.
proof fn cuts_between_letters(
  book: Rulebook,
  entry: Entry,
  front_drops: Set<Text>,
  back_drops: Set<Text>,
) {
  require can_show(book, entry), book.is_whole()
  require entry.front_cut == 0 or every form in book.forms {
    if book.affixes[form.affix].role is :prefix { front_drops.has(form.drops) }
  }

  require entry.back_cut == 0 or every form in book.forms {
    if book.affixes[form.affix].role is not :prefix { back_drops.has(form.drops) }
  }

  claim can_cut(piece_of(book, entry.morph).text, entry, front_drops, back_drops)
}

spec fn is_cut_of(
  pair: (Text, Entry),
  morph: Morph,
  text: Str,
  front_drops: Set<Text>,
  back_drops: Set<Text>,
) -> Bool {
  (key, entry) = pair
  entry.morph == morph
    and entry.front_cut + entry.back_cut <= text.size
    and key.bytes == trimmed(text.bytes, entry.front_cut, entry.back_cut)
    and (entry.front_cut == 0 or not front_drops.is_empty())
    and (entry.back_cut == 0 or not back_drops.is_empty())
}

// `letters` is none if the cut would split a letter.
fn can_drop(letters: Str?, drops: Set<Text>) -> Bool {
  text = letters else return false

  // Hashing each end of a long piece would take time in the square of its length.
  if text.size > drops.size { return drops.any(dropped => dropped == text) }
  text.is_empty() or drops.has(text)
}

// Returns the pieces that are worth trying in a state, by their letters.
pub fn Grammar.pieces_after(self, state: State) -> read Trie<Entry> {
  from self
  claim every pair in result.pairs() {
    is_entry(@book, pair.0.bytes, pair.1, state is not :built(_))
  }

  claim every entry: Entry {
    if can_show(@book, entry) and begins_base(@book, entry.morph) == (state is not :built(_)) {
      lists(result.pairs(), entry)
    }
  }

  if state is :built(_) { @endings } else { @bases }
}

// Returns the state after a piece from `pieces_after`, or none if the rules don't allow it here.
pub fn Grammar.follow(self, state: State, entry: Entry, standard: Standard) -> State? {
  proved require is_state(@book, state) and has_morph(@book, entry.morph)
  proved require begins_base(@book, entry.morph) == (state is not :built(_))
  claim if result is some(next) { is_state(@book, next) }
  claim never panics
  claim terminates

  if not @book.period_of(entry.morph).has(standard.edition) { return none }
  match state {
    :start => if entry.front_cut == 0 {
      @begin_with(entry, gives: @base_class(entry.morph))
    } else {
      none
    }
    :open(open) => @follow_open(open, entry, standard.edition)
    :built(built) => @follow_built(built, entry, standard)
  }
}

// Returns how many forms `follow` may go through before it allows a piece.
pub fn Grammar.forms_to_weigh(self, state: State, entry: Entry) -> Size {
  proved require is_state(@book, state) and has_morph(@book, entry.morph)

  if state is :open(open) { return @book.affix_of(open.form).forms.size }
  if entry.morph is :form(id) and @book.affix_of(id).role is :suffix {
    return @book.affix_of(id).forms.size
  }

  0
}

// Returns a stem's class, or the class that a prefix gives.
fn Grammar.base_class(self, morph: Morph) -> ClassId {
  match morph {
    :stem(id) => @book.stems[id].class
    :form(id) => @book.affix_of(id).gives
    :irregular(id) => @book.stems[@book.irregulars[id].stem].class
  }
}

fn Grammar.begin_with(self, entry: Entry, gives: ClassId) -> State? {
  match entry.morph {
    :stem(_) => :built(Built { last: entry.morph, back_cut: entry.back_cut, class: gives })
    :form(form) => :open(Open { form, needs: @book.affix_of(form).takes, gives })
    :irregular(id) => {
      suffix = @book.affixes[@book.irregulars[id].suffix]
      if suffix.takes != gives { return none }
      :built(Built { last: entry.morph, back_cut: entry.back_cut, class: suffix.gives })
    }
  }
}

fn Grammar.follow_open(self, open: Open, entry: Entry, edition: Edition) -> State? {
  form = @book.forms[open.form]
  front_cut = if @book.affixes[form.affix].role is :prefix { form.drops.size } else { 0 }
  if @base_class(entry.morph) != open.needs or entry.front_cut != front_cut { return none }

  left = if open.left is some(morph) { @book.text_of(morph) } else { "" }
  right = @book.text_of(entry.morph)
  if not @book.is_chosen(open.form, left, right, edition) { return none }
  @begin_with(entry, open.gives)
}

fn Grammar.follow_built(self, built: Built, entry: Entry, standard: Standard) -> State? {
  :form(id) = entry.morph else panic("a stem is never among the endings")
  form = @book.forms[id]
  affix = @book.affixes[form.affix]
  if affix.takes != built.class or form.drops.size != built.back_cut { return none }

  left = @book.text_of(built.last)
  if affix.role is :link(needs) {
    // `follow_open` decides whether this form is right. Testing half of that now saves work.
    if not form.after.ends(left) { return none }
    return :open(Open { form: id, left: built.last, needs, gives: affix.gives })
  }

  if not @book.is_chosen(id, left, "", standard.edition) { return none }
  if built.last is :stem(stem)
      and not standard.allows_regular
      and @book.is_irregular(stem, form.affix, standard.edition) {
    return none
  }

  :built(Built { last: entry.morph, back_cut: entry.back_cut, class: affix.gives })
}

// Returns the class of the word, if it may end in this state.
pub fn Grammar.finished_class(self, state: State) -> ClassId? {
  proved require is_state(@book, state)
  claim never panics

  :built(built) = state else return none
  if built.back_cut == 0 and @book.classes[built.class].stands_alone { built.class } else { none }
}
