import ./names { Name }
import ./samples { DrawnBudget, budget_of, partner, usual }
import ./terms { Terms }
import ./units { Months, all_years }

fn quantities(line: Line) -> List<Int> { all_years.map(year => line.quantity_in(year)) }

test "a move stays inside a project of any length, and reports what it pushes off" {
  (year_count, direction, expected, lost) = each(
    (2, Direction.later, [0, 10, 30, 40, 50], (1, 20)),
    (2, :earlier, [20, 0, 30, 40, 50], (0, 10)),
    (4, :later, [0, 10, 20, 30, 50], (3, 40)),
    (4, :earlier, [20, 30, 40, 0, 50], (0, 10)),
    (5, :later, [0, 10, 20, 30, 40], (4, 50)),
    (5, :earlier, [20, 30, 40, 50, 0], (0, 10)),
  )
  var budget = budget_of(Terms { ..usual, year_count }, [partner("Oslo", 50, [10, 20, 30, 40, 50])])
  expect move_line(edit budget, 1, direction) is some(dropped)
    and (dropped.year, dropped.quantity()) == lost
  expect quantities(budget.lines[0]) == expected[..]
}

fn one_person(months: [Months; 5], available: [Months; 5]) -> Budget {
  efforts = all_years.map(year => Effort { months: months[year], available: available[year] })
  item = Item.person(Person { role: :faculty, salary: 90_000, paid_months: 9, efforts })
  budget_of(usual, [Line { id: 0, name: Name("Ada"), item }])
}

test "months may just fill the year where they land, whose available time stays" {
  var budget = one_person([2, 1, 0, 4, 0], [3, 2, 1, 4, 0])
  expect move_line(edit budget, 1, :later) is none
  expect budget == one_person([0, 2, 1, 4, 0], [3, 2, 1, 4, 0])
}

test "a hundredth of a month too many refuses the whole move" {
  var budget = one_person([1, 2.01, 1, 0, 0], [2, 3, 2, 0, 0])
  before = copy budget
  expect move_line(edit budget, 1, :later) fails Refusal.not_available(2, 2)
  expect move_line(edit budget, 1, :earlier) fails Refusal.not_available(0, 2)
  expect budget == before
}

// Retypes the line year by year. It's none if the line couldn't be typed that way.
fn retyped(budget: Budget, line: Line, direction: Direction) -> Budget? {
  own = quantities(line)[..budget.terms.year_count]
  zero: List<Int> = [0]
  figures = if direction == :later { zero + own[..own.size - 1] } else { own[1..] + zero }
  var typed = copy budget
  for year, figure in figures {
    if line.is_person() {
      typed.set_months(line.id, year, Hundredths.units(figure)) catch _ { return none }
    } else {
      typed.set_amount(line.id, year, figure) catch _ { return none }
    }
  }

  typed
}

test "a move gives just the budget that retyping would" (drawn: DrawnBudget, direction: Direction) {
  before = drawn.budget()
  for position, line in before.lines {
    var budget = copy before
    if before.terms.year_count > 1 and retyped(before, line, direction) is some(expected) {
      reported = move_line(edit budget, line.id, direction)?.quantity() else 0
      expect budget == expected
      expect reported == quantities(line).sum() - quantities(budget.lines[position]).sum()
    } else {
      expect move_line(edit budget, line.id, direction) fails Refusal.only_one_year
        | Refusal.not_available(_, _)
      expect budget == before
    }
  }
}
