// Words and rulebooks that would take minutes if a step were quadratic. hosts/c has larger ones.

import /speller { Speller }

test "a word that splits in very many ways is quick to check" {
  speller = Speller.compile("class n\nstems n a aa aaa\nlink joint n + n -> n\nform")
  word = "a".repeat(3000)
  expect speller.check(word) is :accepted(built) and built.pieces.size == 1999
  expect not speller.accepts(word + "b")
}

// A set of this many drops hashes what it's asked for.
fn many_drops(role: Str) -> Text {
  "{role} {role} n -> n\n" + List.filled_by(20, number => "form drop {number}\n").join("")
}

test "a very long stem is quick to compile" {
  stem = "z".repeat(1_000_000)
  expect Speller.compile("class n\n{many_drops("suffix")}stems n {stem}").accepts(stem)
}

test "a very long word is quick to compile, in any kind of line" {
  line = each(
    "class *",
    "stems n *",
    "prefix * n -> n\nform add * drop * before *",
    "suffix * n -> n\nform add * drop * after *",
    "link * n + n -> n\nform add * drop * after * before *",
    "stems n *\nirregular n * suffix * *\nreform 1\nregular n * suffix",
    "forbid *",
    "reform *\nrespell n a *",
    "reform 1\nreplace * a",
  )

  start = each("", "capital z ZZ\n")
    + "class n\nstems n a b\n{many_drops("prefix")}{many_drops("suffix")}"
  expect Speller.compile(start + line.replace("*", "z".repeat(500_000))).accepts("b")
}
