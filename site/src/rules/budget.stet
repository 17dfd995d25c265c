// A whole budget, as it's edited and saved.
import json { Json }
import ../old_saves/read_third_version { BudgetV3 }
import ./lines { Item, Line, same_but_for_quantities }
import ./names { Name }
import ./terms { Caps, Terms }
import ./units { Dollars, Limit, Months, Year }

// Far more than any sponsor would read, and few enough that no total can overflow.
pub const max_lines = 200

pub type Lines = List<Line> where it.size <= max_lines

// What's printed at the top of each sheet.
pub data Heading { title: Text = "", investigator: Text = "", sponsor: Text = "" }

pub type Budget { pub heading: Heading, pub terms: Terms, pub readonly lines: Lines, next_id: Int }
  // A second line for the same partner would get a second threshold, and one for the same person
  // would get their time twice. So no two lines have the same name.
  claim every later, line in @lines {
    every earlier in 0..later {
      @lines[earlier].id != line.id and @lines[earlier].name.key != line.name.key
    }
  }
  claim every line in @lines { line.id < @next_id }

pub Budget is Json {
  is_saved = true
  version = 4

  fn upgrade(take saved: BudgetV3) -> Budget { Budget.from_third_version(saved) }
}

pub type Refusal =
  | name_is_taken
  | too_many_lines
  | no_ids_left
  | line_is_gone
  | advice_is_stale
  | no_cap_left
  | only_one_year
  | not_available(year: Year, available: Months)

pub fn Budget.new(heading: Heading, terms: Terms) -> Budget {
  Budget { heading, terms, lines: [], next_id: 1 }
}

fn Budget.from_third_version(saved: BudgetV3) -> Budget {
  claim result.heading == saved.heading and result.terms == saved.terms.upgraded()
  claim result.lines.size == saved.lines.size
  claim every i, line in result.lines {
    line.name == saved.lines[i].name and line.item == saved.lines[i].item.upgraded()
  }

  claim never panics

  Budget {
    heading: saved.heading,
    terms: saved.terms.upgraded(),
    lines: saved.lines.map(line => Line {
      id: line.id,
      name: line.name,
      item: line.item.upgraded(),
    }),
    next_id: saved.next_id,
  }
}

pub fn Budget.positions(self) -> List<Size> {
  claim result.size == @lines.size
  claim every i, position in result { position == i }

  List.filled_by(@lines.size, position => position)
}

// The order that lines are shown in, with people first.
pub fn Budget.positions_by_category(self) -> List<Size> {
  claim is_permutation(result, @positions())

  @positions().sorted_by(position => Int(@lines[position].category()))
}

pub fn Budget.position_of(self, id: Int) -> Size? { @lines.find_where(line => line.id == id) }

// Every budget uses the same ids, and another tab may have opened a different budget since the line
// was seen. So it's only the same line if it has the same name too.
pub fn Budget.id_of(self, seen: Line) -> Int {
  claim succeeds == any line in @lines { line.id == seen.id and line.name.key == seen.name.key }
  claim if succeeds { result == seen.id }

  line = @lines.first_where(it => it.id == seen.id) else fail Refusal.line_is_gone
  if line.name.key != seen.name.key { fail Refusal.line_is_gone }
  line.id
}

pub spec fn same_but_for_lines(before: Budget, after: Budget) -> Bool {
  identical(after.heading, before.heading) and identical(after.terms, before.terms)
}

// Everything is the same but one line's months or dollars.
pub spec fn same_but_for_quantities_of(id: Int, before: Budget, after: Budget) -> Bool {
  same_but_for_lines(before, after)
    and after.lines.size == before.lines.size
    and every i, was in before.lines {
      if was.id == id {
        same_but_for_quantities(was, after.lines[i])
      } else {
        identical(after.lines[i], was)
      }
    }
}

// One year of one line has the quantity, and nothing else has changed.
spec fn is_entered(id: Int, year: Year, quantity: Int, before: Budget, after: Budget) -> Bool {
  same_but_for_quantities_of(id, before, after) and every i, was in before.lines {
    was.id != id or every other: Year {
      after.lines[i].quantity_in(other)
        == if other == year { quantity } else { was.quantity_in(other) }
    }
  }
}

// Returns the new line's id.
pub fn Budget.add(edit self, name: Name, item: Item) -> ignorable Int {
  spec is_new = every line in old @lines { line.name.key != name.key }
  claim succeeds == (is_new and old @lines.size < max_lines and old @next_id < Int.max_value())
  claim if succeeds { @lines == old @lines + [Line { id: result, name, item }] }
  claim same_but_for_lines(old self, self)
  claim if fails { identical(self, old self) }
  claim never panics

  if @lines.any(line => line.name.key == name.key) { fail Refusal.name_is_taken }
  if @lines.size == max_lines { fail Refusal.too_many_lines }
  if @next_id == Int.max_value() { fail Refusal.no_ids_left }
  id = @next_id
  @next_id += 1
  @lines.push(Line { id, name, item })
  id
}

// Replaces the line that has the same id.
pub fn Budget.replace(edit self, line: Line) {
  spec is_there = any was in old @lines { was.id == line.id }
  spec is_own_name = every other in old @lines {
    other.id == line.id or other.name.key != line.name.key
  }

  claim succeeds == (is_there and is_own_name)
  claim same_but_for_lines(old self, self)
  claim if succeeds {
    @lines == (old @lines).map(was => if was.id == line.id { line } else { was })
  }

  claim if fails { identical(self, old self) }
  claim never panics

  position = @position_of(line.id) else fail Refusal.line_is_gone
  if @lines.any(other => other.id != line.id and other.name.key == line.name.key) {
    fail Refusal.name_is_taken
  }

  @lines[position] = line
}

pub fn Budget.set_months(edit self, id: Int, year: Year, months: Months) {
  claim succeeds == any line in old @lines {
    line.id == id and line.item is :person(person) and months <= person.efforts[year].available
  }

  claim if succeeds { is_entered(id, year, months.units, old self, self) }

  // Too many months are refused before they can break an Effort's own condition.
  claim never panics
  claim if fails { identical(self, old self) }

  position = @position_of(id) else fail Refusal.line_is_gone
  if edit @lines[position].item is :person(person) {
    available = person.efforts[year].available
    if months > available { fail Refusal.not_available(year, available) }
    person.efforts[year].months = months
  } else {
    fail Refusal.line_is_gone
  }
}

pub fn Budget.set_amount(edit self, id: Int, year: Year, amount: Dollars) {
  claim succeeds == any line in old @lines { line.id == id and line.item is :expense(_) }
  claim if succeeds { is_entered(id, year, amount, old self, self) }
  claim if fails { identical(self, old self) }
  claim never panics

  position = @position_of(id) else fail Refusal.line_is_gone
  if edit @lines[position].item is :expense(expense) {
    expense.amounts[year] = amount
  } else {
    fail Refusal.line_is_gone
  }
}

pub fn Budget.set_caps(edit self, project: Limit, yearly: Limit) {
  claim succeeds == (project != :off or yearly != :off)
  claim if succeeds { @terms.caps == Caps { ..(old @terms).caps, project, yearly } }
  claim identical(self, Budget { ..old self, terms: Terms { ..old @terms, caps: @terms.caps } })
  claim if fails { identical(self, old self) }
  claim never panics

  if project == :off and yearly == :off { fail Refusal.no_cap_left }
  @terms.caps = Caps { ..@terms.caps, project, yearly }
}

pub fn Budget.with_item(self, position: Size, item: Item) -> Budget {
  require position < @lines.size

  var changed = copy self
  changed.lines[position].item = item
  changed
}

pub fn Budget.remove(edit self, id: Int) {
  claim @lines == (old @lines).filter(line => line.id != id)
  claim same_but_for_lines(old self, self)
  claim never panics

  @lines.retain(line => line.id != id)
}
