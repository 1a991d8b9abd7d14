// Reads a rulebook's text. README.md describes the format.

import unicode
import ./rulebook { Class, ClassId, Rulebook, Stem }

// The first thing that's wrong with a rulebook. Lines count from 1.
pub data BadRule { line: Size, message: Text }

BadRule is Shown {
  fn text(self) -> Text { "line {@line}: {@message}" }
}

pub fn read_rulebook(source: [u8]) -> Rulebook fails BadRule {
  var reader = Reader {}
  for bytes in (source.strip_prefix("\u{feff}") else source).split('\n') {
    reader.line += 1
    text = bytes.utf8() else fail reader.bad("this isn't UTF-8")
    (rule, _) = text.cut('#')
    composed = unicode.nfc(rule)
    reader.read_rule(unicode.words(composed))
  }

  take reader.book
}

type Reader { book: Rulebook = Rulebook {}, line: Size = 0, class_ids: Map<Text, ClassId> = Map() }

fn Reader.bad(self, take message: Text) -> BadRule { BadRule { line: @line, message } }

fn Reader.read_rule(edit self, words: [Str]) {
  keyword = words.first() else return
  rest = words[1..]
  match keyword {
    "class" => @add_classes(rest, stands_alone: true)
    "bound" => @add_classes(rest, stands_alone: false)
    "stems" => @add_stems(rest)
    else => fail @bad("no rule begins with `{keyword}`")
  }
}

fn Reader.add_classes(edit self, names: [Str], stands_alone: Bool) {
  if names.is_empty() { fail @bad("expected the name of a class") }
  for name in names {
    if @class_ids.has(name) { fail @bad("there's already a class `{name}`") }
    @book.classes.push(Class { name, stands_alone })
    @class_ids[name] = ClassId.at(@book.classes, @book.classes.size - 1)
  }
}

fn Reader.class_named(self, name: Str) -> ClassId {
  @class_ids.get(name) else fail @bad("there's no class `{name}`")
}

fn Reader.add_stems(edit self, words: [Str]) {
  [class_name, _, ..] = words else fail @bad("expected `stems CLASS STEM...`")
  class = @class_named(class_name)
  for text in words[1..] { @book.stems.push(Stem { text, class }) }
}
