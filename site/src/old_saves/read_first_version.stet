// A budget as the page first saved it. Back then, a missing space or a character that doesn't show
// was enough to tell two names apart.
import json { Json }
import unicode
import ../rules/budget { Heading, max_lines }
import ./read_second_version { LineV2, NameV2 }
import ./read_third_version { ItemV3, TermsV3 }

pub data NameV1 { written: Text, key: Text }

pub NameV1 is Shown {
  fn text(self) -> Text { @written }
}

pub NameV1 is FromText {
  misfit = "can't be blank"

  fn read(text: Str) -> NameV1? {
    written = unicode.trim(text).replace("\u{a0}", " ").words().list().join(" ")
    if written.is_empty() { return none }
    NameV1 { key: unicode.name_key(written), written }
  }
}

pub data LineV1 { id: Int, name: NameV1, item: ItemV3 }
pub type LinesV1 = List<LineV1> where it.size <= max_lines

pub type BudgetV1 {
  pub readonly heading: Heading,
  pub readonly terms: TermsV3,
  pub readonly lines: LinesV1,
  pub readonly next_id: Int,
}
  claim every later, line in @lines {
    every earlier in 0..later {
      @lines[earlier].id != line.id and @lines[earlier].name.key != line.name.key
    }
  }
  claim every line in @lines { line.id < @next_id }

pub BudgetV1 is Json

// A name that's now blank or repeated is marked, since refusing it would lose the whole budget, and
// only the officer knows whether two lines are one partner.
pub fn NameV1.upgraded(self, earlier: [LineV2]) -> NameV2 {
  claim every line in earlier { line.name.key != result.key }

  var name = NameV2.read(@written) else NameV2.marked(@written)
  while earlier.any(line => line.name.key == name.key) { name = NameV2.marked("{name}") }

  name
}
