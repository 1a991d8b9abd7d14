// Reads a rulebook's text. README.md describes the format.

part proofs/reader

import unicode
import ./apostrophe { Apostrophe, kind_of, kinds_in }
import ./bad_rule { BadRule }
import ./brackets
import ./casing { Capital }
import ./fields { stray_in, with_names_of }
import ./pattern { Pattern }
import ./replacements { ReplacementLog }
import ./rule_lines {
  capitals_of, capitals_on, forbids, has_forbid_line, is_forbidden_by, lines_of, words_on,
}
import ./rulebook {
  Affix, AffixId, Class, ClassId, Draft, Form, FormId, Role, Rulebook, Stem, StemId,
}
import ./rules { is_casing_of }
import ./stem_log { NamedStem, StemLog }

pub fn read_rulebook(source: [u8]) -> Draft fails BadRule {
  claim if succeeds {
    result.book.is_whole()
      and result.book.capitals == capitals_of(lines_of(source), result.book.apostrophe)
  }

  // The forbidden list has the words of the `forbid` lines in each casing, and no others.
  claim if succeeds {
    every text: Text {
      result.book.forbidden.has(text)
        == is_forbidden_by(lines_of(source), text.bytes, result.book.apostrophe)
    }
  }

  apostrophe = first_apostrophe(source)
  var reader = Reader { book: Rulebook { apostrophe } }
  spec var done: [[u8]] = []
  for bytes in (source.strip_prefix("\u{feff}") else source).split('\n') {
    invariant done + _rest.remaining() == lines_of(source)
    invariant reader.book.apostrophe == apostrophe
      and reader.book.capitals == capitals_of(done, apostrophe)
    invariant reader.is_past_capitals or not any_forbids(done, apostrophe)
    invariant every text: Text {
      reader.book.forbidden.has(text)
        == has_forbid_line(done, text.bytes, reader.book.capitals, apostrophe)
    }

    reader.line += 1
    text = bytes.utf8() else fail reader.bad("this isn't UTF-8")
    if has_inner_line_break(text) {
      fail reader.bad("this has a line break that isn't LF or CR LF")
    }

    (rule, _) = text.cut('#')
    composed = unicode.nfc(rule)
    spec before = reader
    if apostrophe.may_change(composed) {
      changed = apostrophe.apply(composed)
      words = unicode.words(changed)
      prove words == words_on(bytes, apostrophe)
      reader.read_rule(with_names_of(composed, words), rule)
    } else {
      prove unicode.words(composed) == words_on(bytes, apostrophe)
      reader.read_rule(unicode.words(composed), rule)
    }

    prove reader.book.capitals == before.book.capitals + capitals_on(words_on(bytes, apostrophe))

    prove every listed: Text {
      before.book.forbidden.has(listed)
        == has_forbid_line(done, listed.bytes, reader.book.capitals, apostrophe)
    } by {
      if not before.is_past_capitals {
        forbids_nothing_yet(done, listed.bytes, before.book.capitals, apostrophe)
        forbids_nothing_yet(done, listed.bytes, reader.book.capitals, apostrophe)
      }
    }

    prove every listed: Text {
      reader.book.forbidden.has(listed)
        == (has_forbid_line(done, listed.bytes, reader.book.capitals, apostrophe)
          or forbids(words_on(bytes, apostrophe), listed.bytes, reader.book.capitals))
    }

    prove every listed: Text {
      reader.book.forbidden.has(listed)
        == has_forbid_line(done + [bytes], listed.bytes, reader.book.capitals, apostrophe)
    }

    spec done += [bytes]
  }

  reader.end_forms()
  reader.end_reform()
  Draft { book: take reader.book, log: take reader.replacement_log }
}

// Returns the kind that comes first, comments aside. If there's none, either kind will do.
fn first_apostrophe(source: [u8]) -> Apostrophe {
  if not source.contains(Apostrophe.curly.text) { return :straight }
  for line in source.split('\n') {
    if kinds_in(line.cut('#').0.utf8_lossy()).first() is some(kind) { return kind }
  }

  :straight
}

// An editor may show what follows such a break as a rule of its own, while it would be read as more
// words of this one, or of its comment.
fn has_inner_line_break(line: Str) -> Bool {
  unicode.trim(line).chars.any(char => char is '\u{b}'..='\r' | '\u{85}' | '\u{2028}' | '\u{2029}')
}

type Reader {
  book: Rulebook = Rulebook {},
  stem_log: StemLog = StemLog.new(),
  replacement_log: ReplacementLog = ReplacementLog.new(),
  line: Size = 0,
  is_past_capitals: Bool = false,
  class_ids: Map<Text, ClassId> = Map(),
  affix_ids: Map<Text, AffixId> = Map(),
  heading: Heading? = none,
}
  claim @book.is_whole()
  claim every _, id in @class_ids { Int(id) < @book.classes.size }

// The line that the `form` lines below it belong to.
type Heading { affix: AffixId, line: Size, has_forms: Bool = false }

fn Reader.bad(self, take message: Text) -> BadRule { BadRule { line: @line, message } }

// Takes a rule's words in NFC, and its text as it was written.
fn Reader.read_rule(edit self, words: [Str], written: Str) {
  claim @book.apostrophe == old @book.apostrophe
  claim if succeeds { @book.capitals == old @book.capitals + capitals_on(words) }
  claim if succeeds and (old @is_past_capitals or words.first() == "forbid") {
    @is_past_capitals and @book.capitals == old @book.capitals
  }

  claim if succeeds {
    every text: Text {
      @book.forbidden.has(text)
        == ((old @book.forbidden).has(text) or forbids(words, text.bytes, @book.capitals))
    }
  }

  keyword = words.first() else return
  rest = words[1..]
  if keyword == "capital" { return @add_capital(rest) }

  @is_past_capitals = true
  if keyword == "form" { return @add_form(words, written) }

  @end_forms()
  if keyword == "irregular" { return @add_irregular(words) }
  if keyword == "regular" { return @make_regular(words) }

  // `form`, `irregular` and `regular` lines do this themselves, since a wrong shape or place is
  // reported first.
  @refuse_strays(words)
  match keyword {
    "class" => @add_classes(rest, stands_alone: true)
    "bound" => @add_classes(rest, stands_alone: false)
    "stems" => @add_stems(rest)
    "prefix" => @add_prefix_or_suffix(:prefix, rest)
    "suffix" => @add_prefix_or_suffix(:suffix, rest)
    "link" => @add_link(rest)
    "forbid" => @forbid(rest)
    "similar" => @add_similar(rest)
    "reform" => @begin_reform(rest)
    "respell" => @respell(rest)
    "revise" => @revise(rest)
    "replace" => @replace(rest)
    else => fail @bad("no rule begins with `{keyword}`")
  }
}

// Takes a whole rule, with its keyword.
fn Reader.refuse_strays(self, words: [Str]) {
  if stray_in(words, name => @class_ids.has(name)) is some(complaint) { fail @bad(complaint) }
}

fn Reader.add_capital(edit self, words: [Str]) {
  // The lists hold each word in every casing, so they can't be made until the capitals are known.
  if @is_past_capitals {
    fail @bad("`capital` lines have to come before every other rule")
  }

  capital = parse_capital(words) else fail @bad("expected `capital LETTER ALL [FIRST]`")
  if @book.capitals.any(earlier => earlier.letter == capital.letter) {
    fail @bad("`{capital.letter}` already has a capital")
  }

  @book.capitals.push(capital)
}

fn parse_capital(words: [Str]) -> Capital? {
  if not 2 <= words.size <= 3 or not words.all(word => word.chars.all(is_letter)) { return none }
  Capital { letter: try casing.only_letter(words[0]), all: words[1], first: words[words.size - 1] }
}

// Some capitals need a separate accent or an apostrophe, as those of ǰ and ŉ do.
fn is_letter(char: Char) -> Bool {
  unicode.is_letter(char) or casing.is_accent(char) or kind_of(char) is not none
}

fn Reader.add_classes(edit self, names: [Str], stands_alone: Bool) {
  if names.is_empty() { fail @bad("expected the name of a class") }
  for name in names {
    if @class_ids.has(name) { fail @bad("there's already a class `{name}`") }
    @book.classes.push(Class { name, stands_alone })
    @class_ids[name] = ClassId.at(@book.classes, @book.classes.size - 1)
  }
}

fn Reader.class_named(self, name: Str) -> ClassId {
  @class_ids.get(name) else fail @bad("there's no class `{name}`")
}

fn Reader.add_stems(edit self, words: [Str]) {
  [class_name, _, ..] = words else fail @bad("expected `stems CLASS STEM...`")
  class = @class_named(class_name)
  for text in words[1..] { @add_stem(text, class) }
}

fn Reader.add_stem(edit self, text: Str, class: ClassId) {
  @book.stems.push(Stem { text, class, period: @book.from_now() })
  if @book.classes[class].stands_alone { @replacement_log.give(text, @book) }
}

fn Reader.add_prefix_or_suffix(edit self, role: Role, words: [Str]) {
  [name, takes, "->", gives] = words else fail @bad("expected `{role} NAME CLASS -> CLASS`")
  @add_affix(name, role, takes, gives)
}

fn Reader.add_link(edit self, words: [Str]) {
  [name, takes, "+", joins, "->", gives] =
    words else fail @bad("expected `link NAME CLASS + CLASS -> CLASS`")
  @add_affix(name, :link(@class_named(joins)), takes, gives)
}

fn Reader.add_affix(edit self, name: Str, role: Role, takes: Str, gives: Str) {
  if @affix_ids.has(name) { fail @bad("there's already an affix `{name}`") }

  @book.affixes.push(Affix { name, role, takes: @class_named(takes), gives: @class_named(gives) })
  affix = AffixId.at(@book.affixes, @book.affixes.size - 1)
  @affix_ids[name] = affix
  @heading = Heading { affix, line: @line }
}

fn Reader.add_form(edit self, words: [Str], written: Str) {
  heading = @heading else fail @bad("a form has to follow its affix")
  @refuse_strays(words)
  role = @book.affixes[heading.affix].role
  var form = Form { affix: heading.affix, period: @book.from_now() }
  var seen = List<Str>(), unclear: Text? = none
  for at in 1..words.size by 2 {
    key = words[at]
    value = words.get(at + 1) else fail @bad("expected something after `{key}`")
    if seen.has(key) { fail @bad("`{key}` is given twice") }
    seen.push(key)
    match key {
      "add" => form.adds = value
      "drop" => form.drops = value
      "after" if role is not :prefix => form.after = @pattern(value)
      "before" if role is not :suffix => form.before = @pattern(value)
      else => fail @bad("a form of this affix can't have `{key}`")
    }

    // Brackets are judged as they were written, since NFC would hide what it changes.
    if key is "after" | "before" and value.has('[') and unclear is none {
      unclear = brackets.problem_in(unicode.words(written)[at + 1])
    }
  }

  // Any other fault of the line is reported first.
  if unclear is some(problem) { fail @bad(problem) }

  @book.forms.push(form)
  @book.affixes[heading.affix].forms.push(FormId.at(@book.forms, @book.forms.size - 1))
  @heading = Heading { ..heading, has_forms: true }
}

fn Reader.pattern(self, text: Str) -> Pattern {
  Pattern.parse(text) else fail @bad("the brackets in `{text}` are wrong")
}

fn Reader.end_forms(edit self) {
  if @heading.take() is some(heading) and not heading.has_forms {
    fail BadRule { line: heading.line, message: "expected a form below this line" }
  }
}

fn Reader.add_irregular(edit self, words: [Str]) {
  [_, class_name, letters, suffix_name, ..] =
    words else fail @bad("expected `irregular CLASS STEM SUFFIX FORM...`")
  @refuse_strays(words)
  (stem, suffix) = @reserve_pair(class_name, letters, suffix_name)
  forms = words[4..]
  stem.make_irregular(suffix, forms, edit @book)
  if stem.makes_word(suffix, @book) {
    for form in forms { @replacement_log.give(form, @book) }
  }
}

fn Reader.make_regular(edit self, words: [Str]) {
  [_, class_name, letters, suffix_name] =
    words else fail @bad("expected `regular CLASS STEM SUFFIX`")
  if @book.current_edition() == 0 { fail @bad("only a reform can make a stem regular") }
  @refuse_strays(words)
  (stem, suffix) = @reserve_pair(class_name, letters, suffix_name)
  if not @stem_log.make_regular(stem, suffix, edit @book) {
    fail @bad("`{letters}` isn't irregular with `{suffix_name}`")
  }
}

// Returns the stem and the suffix that a line names, which no other line of its edition may.
fn Reader.reserve_pair(
  edit self,
  class_name: Str,
  letters: Str,
  suffix_name: Str,
) -> (NamedStem, AffixId) {
  class = @class_named(class_name)
  stem = @stem_log.find(class, letters, @book)
    else fail @bad("there's no stem `{letters}` of that class")
  suffix = @suffix_named(suffix_name)
  if not @stem_log.reserve_line(stem, suffix) {
    fail @bad("this edition already has a line for `{letters}` with `{suffix_name}`")
  }

  (stem, suffix)
}

fn Reader.suffix_named(self, name: Str) -> AffixId {
  if @affix_ids.get(name) is some(id) and @book.affixes[id].role is :suffix { return id }
  fail @bad("there's no suffix `{name}`")
}

fn Reader.forbid(edit self, words: [Str]) {
  claim if succeeds {
    every text: Text {
      @book.forbidden.has(text)
        == ((old @book.forbidden).has(text)
          or any word in words { is_casing_of(text.bytes, word, @book.capitals) })
    }
  }

  if words.is_empty() { fail @bad("expected `forbid WORD...`") }
  for word in words { @book.forbid(word) }
}

fn Reader.add_similar(edit self, words: [Str]) {
  if words.size < 2 or words.any(word => word.char_count() != 1) {
    fail @bad("expected `similar LETTER LETTER...`")
  }

  @book.similar.add_group(words.flat_map(word => word.char_list()), @book.capitals)
}

fn Reader.begin_reform(edit self, words: [Str]) {
  @end_reform()
  [name] = words else fail @bad("expected `reform NAME`")
  if @book.reforms.has(name) { fail @bad("there's already a reform `{name}`") }
  @book.reforms.push(name)
  @stem_log.begin_reform(@book)
}

fn Reader.end_reform(edit self) {
  for word in @stem_log.end_reform(@book) { @replacement_log.give_built(word, @book) }
  @replacement_log.end_reform(@book)
}

fn Reader.respell(edit self, words: [Str]) {
  [class_name, old_text, text] = words else fail @bad("expected `respell CLASS OLD NEW`")
  class = @class_named(class_name)
  ended = @stem_log.take_earlier(class, old_text)
    else fail @bad("no stem `{old_text}` of that class is left from before a reform")

  @add_stem(text, class)
  successor = StemId.at(@book.stems, @book.stems.size - 1)
  @stem_log.respell(ended, successor, edit @book)
}

fn Reader.revise(edit self, words: [Str]) {
  [name] = words else fail @bad("expected `revise AFFIX`")
  affix = @affix_ids.get(name) else fail @bad("there's no affix `{name}`")
  edition = @book.current_edition()
  for id in @book.affixes[affix].forms {
    edit period = @book.forms[id].period
    if period.since == edition {
      fail @bad("no forms of `{name}` are left from before a reform")
    }

    if period.until is none { period.until = edition }
  }

  @heading = Heading { affix, line: @line }
}

fn Reader.replace(edit self, words: [Str]) {
  [old_word, new_word] = words else fail @bad("expected `replace OLD NEW`")
  if @book.current_edition() == 0 { fail @bad("only a reform can replace a word") }
  @replacement_log.replace(old_word, new_word, @line, @book)
}
