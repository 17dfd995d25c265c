// Moving a line's months or dollars a year later or earlier.
import ./budget { Budget, Refusal, same_but_for_quantities_of }
import ./lines { Expense, Item, Line }
import ./people { Effort, Person }
import ./units { Amounts, Hundredths, Year, YearCount, max_years }

pub type Direction = earlier | later

// `line` is as it was before the move, so it still has the figure that `year` lost.
pub data Dropped { line: Line, year: Year }

pub fn Dropped.quantity(self) -> Int { @line.quantity_in(@year) }

// What a year has after the move.
spec fn landed(was: Line, year: Year, direction: Direction, year_count: YearCount) -> Int {
  if year >= year_count { return was.quantity_in(year) }
  match direction {
    :later => if year == 0 { 0 } else { was.quantity_in(year - 1) }
    :earlier => if year == year_count - 1 { 0 } else { was.quantity_in(year + 1) }
  }
}

spec fn has_the_time(was: Line, direction: Direction, year_count: YearCount) -> Bool {
  :person(person) = was.item else return true
  every year: Year {
    landed(was, year, direction, year_count) <= person.efforts[year].available.units
  }
}

spec fn in_all_years(line: Line) -> Int {
  line.quantity_in(0)
    + line.quantity_in(1)
    + line.quantity_in(2)
    + line.quantity_in(3)
    + line.quantity_in(4)
}

fn moved_quantity(line: Line, year: Year, direction: Direction, year_count: YearCount) -> Int {
  if year >= year_count { return line.quantity_in(year) }
  source = if direction == :later { year - 1 } else { year + 1 }
  if 0 <= source < year_count { line.quantity_in(source) } else { 0 }
}

// Available time belongs to its year, so it stays, and the months have to fit where they land.
fn moved_item(line: Line, direction: Direction, year_count: YearCount) -> Item {
  moved = List.filled_by(max_years, year => moved_quantity(line, year, direction, year_count))
  match line.item {
    :person(person) => {
      for year, effort in person.efforts {
        if moved[year] > effort.available.units {
          fail Refusal.not_available(year, effort.available)
        }
      }

      efforts = List.filled_by(max_years, year => Effort {
        ..person.efforts[year],
        months: Hundredths.units(moved[year]),
      })

      :person(Person { ..person, efforts })
    }
    :expense(expense) => {
      amounts: Amounts = List.filled_by(max_years, year => moved[year])
      :expense(Expense { ..expense, amounts })
    }
  }
}

// Returns the figure that was pushed off the project, unless that was zero.
pub fn move_line(edit budget: Budget, id: Int, direction: Direction) -> Dropped? {
  spec before = old budget
  spec year_count = before.terms.year_count

  // No cap stops a move.
  claim succeeds
    == (year_count > 1
      and any was in before.lines { was.id == id and has_the_time(was, direction, year_count) })

  claim if fails { identical(budget, before) }
  claim same_but_for_quantities_of(id, before, budget)
  claim if succeeds {
    every i, was in before.lines {
      was.id != id or every year: Year {
        budget.lines[i].quantity_in(year) == landed(was, year, direction, year_count)
      }
    }
  }

  claim if succeeds and result is some(dropped) {
    dropped.line.id == id
      and before.lines.has(dropped.line)
      and dropped.year == (if direction == :later { year_count - 1 } else { 0 })
      and dropped.quantity() > 0
  }

  // Every month or dollar is either still on the line or reported, and none is made up.
  claim if succeeds {
    every i, was in before.lines {
      was.id != id
        or in_all_years(was) - in_all_years(budget.lines[i])
          == if result is some(dropped) { dropped.quantity() } else { 0 }
    }
  }

  claim never panics

  position = budget.position_of(id) else fail Refusal.line_is_gone
  (line, count) = (copy budget.lines[position], budget.terms.year_count)
  if count == 1 { fail Refusal.only_one_year }

  budget = budget.with_item(position, moved_item(line, direction, count))
  dropped = Dropped { line, year: if direction == :later { count - 1 } else { 0 } }
  if dropped.quantity() > 0 { dropped } else { none }
}
