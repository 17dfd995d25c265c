// Spaces of several widths, joiners, a soft hyphen, marks of direction, and control characters.
const unseen = [
  " ",
  "\t",
  "\n",
  "\u{a0}",
  "\u{2009}",
  "\u{202f}",
  "\u{3000}",
  "\u{200b}",
  "\u{200c}",
  "\u{200d}",
  "\u{2060}",
  "\u{feff}",
  "\u{ad}",
  "\u{200e}",
  "\u{202a}",
  "\u{fe0f}",
  "\u{3164}",
  "\u{2}",
  "\u{7f}",
]

test "a space or a character that doesn't show makes no new name, wherever it's put" {
  name = "Lakeshore State University"
  for extra in unseen {
    for at in 0..=name.size {
      expect Name("{name[..at]}{extra}{name[at..]}").key == Name(name).key
    }
  }

  expect Name("LakeshoreState University").key == Name(name).key
  expect Name("E\u{200b}\u{301}cole").key == Name("École").key
}

test "a space or a character that doesn't show can be put in any name, and it's the same name" (
  before: Text,
  after: Text,
) {
  for extra in unseen {
    expect Name.read("{before}{extra}{after}")?.key == Name.read("{before}{after}")?.key
  }
}

test "a name with nothing to see is blank" {
  for extra in unseen { expect Name.read(extra.repeat(2)) is none }
}

test "typeset punctuation is the same as the keyboard's" {
  expect Name("King’s College").key == Name("King's College").key
  expect Name("Wisconsin–Madison").key == Name("Wisconsin - Madison").key
}

fn chars_that_are(property: Str) -> List<Char> {
  ranges = unicode.property_ranges(property) else panic("that isn't a property")
  var chars = List<Char>()
  for at in 0..ranges.size by 2 {
    for code in ranges[at]..=ranges[at + 1] { chars.push(Char(code)) }
  }

  chars
}

test "nothing that Unicode calls punctuation, space or ignorable makes a new name" {
  property = each("P", "Dash", "Quotation_Mark", "White_Space", "Default_Ignorable_Code_Point")
  for char in chars_that_are(property) { expect Name("St{char}Olaf").key == Name("St Olaf").key }
}

test "a letter or a symbol that passes for an apostrophe or a space makes no new name" {
  for char in "ʹʻʼʽʾʿ`´\u{2800}".chars { expect Name("Hawai{char}i").key == Name("Hawaii").key }
}

test "no letter's capital, small or full-width form makes a new name" {
  for char in chars_that_are("LC") {
    name = "{char}"
    for form in [unicode.upper(name), unicode.lower_simple(name), unicode.nfkc(name)] {
      expect Name(form).key == Name(name).key
    }
  }
}

test "names that read differently stay different" {
  (one, other) = each(
    ("Aim 1.1", "Aim 11"),
    ("Site 1-2", "Site 12"),
    ("C++", "C"),
    ("Peña", "Pena"),
    ("北京", "南京"),
  )
  expect Name(one).key != Name(other).key
}

test "a name reads back as it's shown" (text: Text) {
  if Name.read(text) is some(name) { expect Name.read("{name}") == name }
}
