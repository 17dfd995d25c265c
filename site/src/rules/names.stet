// The name of a line. Two names have the same key if they differ only in their capitals, their
// spaces, their punctuation, the width or style of a letter, or characters that don't show.
import unicode

const blank_braille: Char = '\u{2800}'

pub type Name { written: Text, pub readonly key: Text }

pub Name is Shown {
  fn text(self) -> Text { @written }
}

pub Name is FromText {
  misfit = "needs a letter or a digit"

  fn read(text: Str) -> Name? {
    written = unicode.trim(text).replace("\u{a0}", " ").words().list().join(" ")
    name = Name { key: key_of(written), written }
    if name.key.is_empty() { none } else { name }
  }
}

// For a name that's written in the source.
pub fn Name.new(text: Str) -> Name { Name.read(text) else panic("a name can't be blank") }

// For a saved line whose own name is no longer allowed. The mark keeps it from being blank.
pub fn Name.marked(text: Str) -> Name {
  written = "{text} (check this name)"
  Name { key: key_of(written), written }
}

fn key_of(written: Str) -> Text {
  // Decomposing turns some punctuation into accents, and finds more in a letter such as Ŀ.
  plain = without_punctuation(unicode.nfkd(without_punctuation(written)))

  // Turkish pairs i with İ and ı with I, so all four count as one letter.
  unicode.name_key(unicode.upper(plain).replace("I\u{307}", "I"))
}

// Between digits it leaves a period, since "Aim 1.1" isn't "Aim 11".
fn without_punctuation(written: Str) -> Text {
  var kept = "", ends_in_digit = false, has_passed_punctuation = false
  for char in written.chars {
    if is_punctuation(char) {
      has_passed_punctuation = true
    } else if is_visible(char) {
      if ends_in_digit and has_passed_punctuation and unicode.is_digit(char) { kept.push('.') }
      kept.push_char(char)
      (ends_in_digit, has_passed_punctuation) = (unicode.is_digit(char), false)
    }
  }

  kept
}

fn is_visible(char: Char) -> Bool {
  is_gap = char.is_space() or char == blank_braille
  not (is_gap or unicode.is_default_ignorable(char) or unicode.category(char) == :control)
}

// Unicode counts some apostrophes as letters or symbols, as in "Hawaiʻi", and a minus as a symbol.
fn is_punctuation(char: Char) -> Bool {
  unicode.category(char).label.starts_with("P") or char is 'ʹ'..='ʿ' | '`' | '´' | '−' | '⁻' | '₋'
}

expect Name(" éCOLE \u{a0} normale ").key == Name("École Normale").key
expect Name("Postdoc 1").key != Name("Postdoc 2").key
expect "{Name(" Ada  Okafor ")}" == "Ada Okafor"
expect Name.read(" \u{a0}") is none
