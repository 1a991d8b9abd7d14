fn complaint(source: [u8]) -> Text {
  _ = read_rulebook(source) catch e { return "{e}" }
  "none"
}

test "comments, blank lines, CR LF and a byte order mark are passed over" {
  book = read_rulebook("\u{feff}# Nouns\r\n\r\nclass noun\r\n\tstems noun  mor lun # hus\r\n").book
  expect book.stems.map(stem => stem.text) == ["mor", "lun"]
}

test "a line break other than LF is refused between two rules" {
  expect complaint("class noun\nstems noun mor\u{2028}forbid hus")
    == "line 2: this has a line break that isn't LF or CR LF"
  expect complaint("# Nouns\rclass noun\r")
    == "line 1: this has a line break that isn't LF or CR LF"
}

test "whichever line ends with whichever break, a rulebook means the same or is refused" {
  lines = [
    "# Nouns",
    "class noun",
    "stems noun a b",
    "suffix plural noun -> noun",
    "form add s",
    "",
    "forbid as",
    "similar a b  # Often",
    "reform 1",
    "respell noun a c",
    "replace b c",
  ]

  // These are all that Unicode has.
  line_break = each("\r\n", "\r", "\u{b}", "\u{c}", "\u{85}", "\u{2028}", "\u{2029}")
  at = each(1..lines.size + 1)
  Draft { book, log } = read_rulebook(
    lines[..at].join("\n") + line_break + lines[at..].join("\n")
  ) catch e {
    expect e.line == at and line_break != "\r\n"
    expect not lines[at - 1].is_empty() and not lines[at].is_empty()
    return
  }

  Draft { book: plain, log: plain_log } = read_rulebook(lines.join("\n"))
  expect (book.classes, book.stems, book.affixes, book.forbidden)
    == (plain.classes, plain.stems, plain.affixes, plain.forbidden)
  expect log.replacements.by_spelling.keys() == plain_log.replacements.by_spelling.keys()
}

test "wherever a stray character is in a rulebook, it's refused there or changes no rule" {
  source = """
    class n # Nouns
    stems n ab ba
    forbid abba baab
    reform 1
    respell n ab áb
    replace ba áb
    """

  (stray, name) = each(
    (",", "comma"),
    (";", "semicolon"),
    ("\u{ad}", "U+00AD"),
    ("\u{200b}", "U+200B"),
    ("\u{2060}", "U+2060"),
    ("\u{feff}", "U+FEFF"),
  )

  at = each(0..=source.size)
  (before, after) = (source.slice(0, at) else return, source[at..])
  line = before.split('\n').list().last() else ""

  // A class or a reform may have any name, and a class that isn't declared is refused anyway.
  is_name = line.starts_with("reform ") or line == "class " or line == "class n"
  Draft { book, log } = read_rulebook("{before}{stray}{after}") catch e {
    if is_name { return }
    expect e.line == before.count("\n") + 1 and not line.has('#')
    if line.has(' ') { expect e.message.contains(name) }
    return
  }

  plain = read_rulebook(source)
  expect (book.stems, book.forbidden, log) == (plain.book.stems, plain.book.forbidden, plain.log)
}

const strays: List<(Text, Text)> = [
  (",", "a comma"),
  (";", "a semicolon"),
  ("\u{ad}", "the invisible character U+00AD"),
  ("\u{200b}", "the invisible character U+200B"),
  ("\u{2060}", "the invisible character U+2060"),
  ("\u{feff}", "the invisible character U+FEFF"),
]

test "a stray character is refused in each part of a form, and not in a name" {
  (stray, name) = each(strays)
  link = "class n{stray}\nlink l{stray} n{stray} + n{stray} -> n{stray}\n"
  (key, value) = each(("add", "s*"), ("drop", "*s"), ("after", "[a*e]"), ("before", "a*"))
  word = value.replace("*", stray)
  expect complaint("{link}form {key} {word}") == "line 3: `{word}` has {name}"
  expect complaint("{link}form add s # {word}") == "none"
}

test "a stray character is refused in an irregular form" {
  (stray, name) = each(strays)
  expect complaint("{plural}form\nstems noun a\nirregular noun a plural b c{stray}d")
    == "line 5: `c{stray}d` has {name}"
}

test "accents are composed" {
  expect read_rulebook("class noun\nstems noun sko\u{308}l").book.stems[0].text == "sköl"
}

test "a bad class or stem is reported with its line" {
  expect complaint("\nstem noun mor") == "line 2: no rule begins with `stem`"
  expect complaint("class") == "line 1: expected the name of a class"
  expect complaint("class noun\nbound noun") == "line 2: there's already a class `noun`"
  expect complaint("stems noun mor") == "line 1: there's no class `noun`"
  expect complaint("class noun\nstems noun") == "line 2: expected `stems CLASS STEM...`"
  expect complaint(['\n', 0xff]) == "line 2: this isn't UTF-8"
}

const plural = "class noun\nsuffix plural noun -> noun\n"

test "a bad suffix or form is reported with its line" {
  expect complaint("class noun\nsuffix plural noun noun")
    == "line 2: expected `suffix NAME CLASS -> CLASS`"
  expect complaint("class noun\nsuffix plural noun -> nouns") == "line 2: there's no class `nouns`"
  expect complaint(plural) == "line 2: expected a form below this line"
  expect complaint(plural + "\nclass verb") == "line 2: expected a form below this line"
  expect complaint(plural + "form\nsuffix plural noun -> noun")
    == "line 4: there's already an affix `plural`"
  expect complaint(plural + "form\nclass verb\nform") == "line 5: a form has to follow its affix"
  expect complaint(plural + "form add") == "line 3: expected something after `add`"
  expect complaint(plural + "form add a add b") == "line 3: `add` is given twice"
  expect complaint(plural + "form before a") == "line 3: a form of this affix can't have `before`"
  expect complaint(plural + "form after [a") == "line 3: the brackets in `[a` are wrong"
}

const hus = "class n\nstems n hus\nsuffix s n -> n\n"

test "a form's unclear brackets are only reported if nothing else is wrong with it" {
  expect complaint("{hus}form after [\u{95c}] add s,") == "line 4: `s,` has a comma"
  expect complaint("{hus}form after [\u{95c}] add") == "line 4: expected something after `add`"
  expect complaint("{hus}form before [\u{95c}]")
    == "line 4: a form of this affix can't have `before`"
}

test "a comma is reported in a stem, and in what may be one, but not in a name" {
  expect complaint("{hus}form\nstems n, mus") == "line 5: `n,` has a comma"
  expect complaint("{hus}form\nirregular n, hus s husar") == "line 5: there's no class `n,`"
  expect complaint("{hus}form\nirregular n hus, s husar") == "line 5: `hus,` has a comma"
  expect complaint("{hus}form\nirregular n hus s, husar") == "line 5: there's no suffix `s,`"
}

test "a line with a comma and another fault is refused for just one of them" {
  expect complaint("{hus}form\nreplace hus,") == "line 5: `hus,` has a comma"
  expect complaint("{hus}form\nirregular n hus, s husar,") == "line 5: `husar,` has a comma"
  expect complaint("{hus}form\nirregular n hus,")
    == "line 5: expected `irregular CLASS STEM SUFFIX FORM...`"
  expect complaint("{hus}form\nregular n hus, s") == "line 5: only a reform can make a stem regular"
  expect complaint("form add s,") == "line 1: a form has to follow its affix"
}

test "a prefix can't look to its left" {
  expect complaint("class verb\nprefix again verb -> verb\nform after a")
    == "line 3: a form of this affix can't have `after`"
}

test "a link names three classes" {
  expect complaint("class noun\nlink joint noun -> noun")
    == "line 2: expected `link NAME CLASS + CLASS -> CLASS`"
  expect complaint("class noun\nlink joint noun + verb -> noun")
    == "line 2: there's no class `verb`"
}

expect complaint("forbid") == "line 1: expected `forbid WORD...`"

test "a reform only changes what came before it, and only once" {
  book = "class noun\nstems noun a\nsuffix plural noun -> noun\nform\n"
  no_stem = "no stem `a` of that class is left from before a reform"
  no_forms = "no forms of `plural` are left from before a reform"
  expect complaint(book + "respell noun a b") == "line 5: {no_stem}"
  expect complaint(book + "reform 1\nrespell noun a b\nrespell noun a c") == "line 7: {no_stem}"
  expect complaint(book + "revise plural\nform") == "line 5: {no_forms}"
  expect complaint(book + "reform 1\nrevise plural\nform\nrevise plural") == "line 8: {no_forms}"
  expect complaint(book + "reform 1\nrevise plural") == "line 6: expected a form below this line"
  expect complaint("reform 1\nrevise plural") == "line 2: there's no affix `plural`"
  expect complaint("reform 1\nreform 1") == "line 2: there's already a reform `1`"
  expect complaint("reform") == "line 1: expected `reform NAME`"
  expect complaint("respell a b") == "line 1: expected `respell CLASS OLD NEW`"
  expect complaint("revise") == "line 1: expected `revise AFFIX`"
}

test "a bad replacement is reported with its line" {
  expect complaint("replace a") == "line 1: expected `replace OLD NEW`"
  expect complaint("replace a b") == "line 1: only a reform can replace a word"
  expect complaint("reform 1\nreplace a b\nreplace a c") == "line 3: `a` is already replaced"
  expect complaint("reform 1\nreplace Ab ab")
    == "line 2: to change only a word's capitals, respell its stem"
}

test "a later reform can't replace a word again, unless it gives that word as a stem" {
  book = "class n\nbound r\nreform 1\nreplace a b\nreform 2\nreplace a c\n"
  expect complaint(book + each("", "stems r a", "reform 3\nstems n a"))
    == "line 6: `a` is already replaced"
  expect complaint(book + "stems n a") == "none"
  expect complaint(book + each("replace a d\nstems n a", "replace a d\nstems n a\nreform 3"))
    == "line 7: `a` is already replaced"
}

test "similar letters are listed one by one" {
  expect complaint(each("similar a", "similar f ph"))
    == "line 1: expected `similar LETTER LETTER...`"
}

test "a capital is the same at the start of a word, unless its line gives another" {
  source = "# Capitals\n\ncapital ß SS\ncapital ο\u{301} Ο Ό\ncapital ǰ J\u{30c}"
  expect read_rulebook(source).book.capitals == [
    Capital { letter: 'ß', all: "SS", first: "SS" },
    Capital { letter: 'ό', all: "Ο", first: "Ό" },
    Capital { letter: 'ǰ', all: "J\u{30c}", first: "J\u{30c}" },
  ]
}

test "a bad capital is reported with its line" {
  expect complaint(each("class n", "forbid a", "similar a b", "reform 1") + "\ncapital i İ")
    == "line 2: `capital` lines have to come before every other rule"
  expect complaint("capital i İ\ncapital i I") == "line 2: `i` already has a capital"

  rest = each("", "i", "ij IJ", "i I İ I", "i İ,", "i İ I\u{ad}", "1 I")
  expect complaint("capital {rest}") == "line 1: expected `capital LETTER ALL [FIRST]`"
}
