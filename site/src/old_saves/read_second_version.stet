// A budget as the page saved it while punctuation could still tell two names apart. This is a copy
// of how it was read then, so it mustn't follow later changes to names.stet.
import json { Json }
import unicode
import ../rules/budget { Heading, max_lines }
import ../rules/names { Name }
import ./read_first_version { BudgetV1 }
import ./read_third_version { ItemV3, LineV3, TermsV3 }

pub type NameV2 { written: Text, pub readonly key: Text }

pub NameV2 is Shown {
  fn text(self) -> Text { @written }
}

pub NameV2 is FromText {
  misfit = "can't be blank"

  fn read(text: Str) -> NameV2? {
    written = unicode.trim(text).replace("\u{a0}", " ").words().list().join(" ")
    name = NameV2 { key: key_of(written), written }
    if name.key.is_empty() { none } else { name }
  }
}

// For a saved line whose own name is no longer allowed. The mark keeps it from being blank.
pub fn NameV2.marked(text: Str) -> NameV2 {
  written = "{text} (check this name)"
  NameV2 { key: key_of(written), written }
}

fn key_of(written: Str) -> Text {
  var seen = ""
  for char in written.chars {
    if is_visible(char) { seen.push_char(as_typed(char)) }
  }

  unicode.name_key(seen)
}

fn is_visible(char: Char) -> Bool {
  not (char.is_space() or unicode.is_default_ignorable(char) or unicode.category(char) == :control)
}

// A pasted name often has typeset punctuation, where a typed one has the keyboard's.
fn as_typed(char: Char) -> Char {
  if unicode.category(char) == :dash_punctuation { return '-' }
  if char is '‘' | '’' { '\'' } else { char }
}

pub data LineV2 { id: Int, name: NameV2, item: ItemV3 }
pub type LinesV2 = List<LineV2> where it.size <= max_lines

pub type BudgetV2 {
  pub readonly heading: Heading,
  pub readonly terms: TermsV3,
  pub readonly lines: LinesV2,
  pub readonly next_id: Int,
}
  claim every later, line in @lines {
    every earlier in 0..later {
      @lines[earlier].id != line.id and @lines[earlier].name.key != line.name.key
    }
  }
  claim every line in @lines { line.id < @next_id }

pub BudgetV2 is Json {
  version = 2

  fn upgrade(take saved: BudgetV1) -> BudgetV2 { BudgetV2.from_first_version(saved) }
}

fn BudgetV2.from_first_version(saved: BudgetV1) -> BudgetV2 {
  // Nothing but a name can change.
  claim result.heading == saved.heading and result.terms == saved.terms
  claim result.lines.size == saved.lines.size
  claim every i, line in result.lines { line.item == saved.lines[i].item }

  var lines: LinesV2 = []
  for done, line in saved.lines {
    invariant lines.size == done
    invariant every i, kept in lines {
      kept.id == saved.lines[i].id and kept.item == saved.lines[i].item
    }

    // Each name is chosen to differ from those before it.
    invariant every later, kept in lines {
      every earlier in 0..later { lines[earlier].name.key != kept.name.key }
    }

    lines.push(LineV2 { id: line.id, name: line.name.upgraded(lines), item: line.item })
  }

  BudgetV2 { heading: saved.heading, terms: saved.terms, lines, next_id: saved.next_id }
}

// A name that's now blank or repeated is marked, since refusing it would lose the whole budget, and
// only the officer knows whether two lines are one partner.
pub fn NameV2.upgraded(self, earlier: [LineV3]) -> Name {
  claim every line in earlier { line.name.key != result.key }

  var name = Name.read(@written) else Name.marked(@written)
  while earlier.any(line => line.name.key == name.key) { name = Name.marked("{name}") }

  name
}
