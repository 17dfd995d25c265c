// How a budget stands against the sponsor's cap.
import ./budget { Budget }
import ./totals { direct_in, direct_total, grand_total }

// The figure that the sponsor compares with its cap.
pub fn capped_cost(budget: Budget) -> Int {
  claim never panics

  match budget.terms.cap_basis {
    :total => grand_total(budget)
    :direct => direct_total(budget)
    :yearly_direct => budget.terms.years().map(year => direct_in(budget, year)).max()
      else panic("a project has at least one year")
  }
}

// This is negative if the budget is over its cap.
pub fn room_left(budget: Budget) -> Int { budget.terms.cap - capped_cost(budget) }

pub fn fits(budget: Budget) -> Bool {
  spec cap = budget.terms.cap
  claim result == match budget.terms.cap_basis {
    :total => grand_total(budget) <= cap
    :direct => direct_total(budget) <= cap
    :yearly_direct => every year in budget.terms.years() { direct_in(budget, year) <= cap }
  }

  room_left(budget) >= 0
}
