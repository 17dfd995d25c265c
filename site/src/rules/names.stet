// The name of a line. Names that differ only in their capitals or their spaces have the same key.
import unicode

pub type Name { written: Text, pub readonly key: Text }

pub Name is Shown {
  fn text(self) -> Text { @written }
}

pub Name is FromText {
  misfit = "can't be blank"

  fn read(text: Str) -> Name? {
    written = unicode.trim(text).replace("\u{a0}", " ").words().list().join(" ")
    if written.is_empty() { return none }
    Name { key: unicode.name_key(written), written }
  }
}

// For a name that's written in the source.
pub fn Name.new(text: Str) -> Name { Name.read(text) else panic("a name can't be blank") }

expect Name(" éCOLE \u{a0} normale ").key == Name("École Normale").key
expect Name("Postdoc 1").key != Name("Postdoc 2").key
expect "{Name(" Ada  Okafor ")}" == "Ada Okafor"
expect Name.read(" \u{a0}") is none
