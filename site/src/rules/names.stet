// The name of a line. Two names have the same key if they differ only in their capitals, their
// spaces, characters that don't show, or the style of a dash or an apostrophe.
import unicode

pub type Name { written: Text, pub readonly key: Text }

pub Name is Shown {
  fn text(self) -> Text { @written }
}

pub Name is FromText {
  misfit = "can't be blank"

  fn read(text: Str) -> Name? {
    written = unicode.trim(text).replace("\u{a0}", " ").words().list().join(" ")
    name = Name { key: key_of(written), written }
    if name.key.is_empty() { none } else { name }
  }
}

// For a name that's written in the source.
pub fn Name.new(text: Str) -> Name { Name.read(text) else panic("a name can't be blank") }

// For a saved line whose own name is no longer allowed. The mark keeps it from being blank.
pub fn Name.marked(text: Str) -> Name {
  written = "{text} (check this name)"
  Name { key: key_of(written), written }
}

fn key_of(written: Str) -> Text {
  var seen = ""
  for char in written.chars {
    if is_visible(char) { seen.push_char(as_typed(char)) }
  }

  unicode.name_key(seen)
}

fn is_visible(char: Char) -> Bool {
  not (char.is_space() or unicode.is_default_ignorable(char) or unicode.category(char) == :control)
}

// A pasted name often has typeset punctuation, where a typed one has the keyboard's.
fn as_typed(char: Char) -> Char {
  if unicode.category(char) == :dash_punctuation { return '-' }
  if char is '‘' | '’' { '\'' } else { char }
}

expect Name(" éCOLE \u{a0} normale ").key == Name("École Normale").key
expect Name("Postdoc 1").key != Name("Postdoc 2").key
expect "{Name(" Ada  Okafor ")}" == "Ada Okafor"
expect Name.read(" \u{a0}") is none
