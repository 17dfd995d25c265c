// How a budget stands against the sponsor's cap.
import ./budget { Budget }
import ./totals { category_in, category_total, direct_in, direct_total, grand_total }
import ./units { Year }
import ./terms { Category }

// The year that has the highest direct costs.
pub fn costliest_year(budget: Budget) -> Year {
  budget.terms.years().max_by(year => direct_in(budget, year))
    else panic("a project has at least one year")
}

// The figure that the sponsor compares with its cap.
pub fn capped_cost(budget: Budget) -> Int {
  claim never panics

  match budget.terms.cap_basis {
    :total => grand_total(budget)
    :direct => direct_total(budget)
    :yearly_direct => direct_in(budget, costliest_year(budget))
  }
}

// This is negative if the budget is over its cap.
pub fn room_left(budget: Budget) -> Int {
  spec cap = budget.terms.cap
  spec years = budget.terms.years()
  claim match budget.terms.cap_basis {
    :total => grand_total(budget) + result == cap
    :direct => direct_total(budget) + result == cap
    :yearly_direct => (every year in years { direct_in(budget, year) + result <= cap })
      and any year in years { direct_in(budget, year) + result == cap }
  }

  claim never panics

  budget.terms.cap - capped_cost(budget)
}

// What one year has left under a cap on each year. It's negative if that year is over.
pub fn room_in(budget: Budget, year: Year) -> Int {
  claim direct_in(budget, year) + result == budget.terms.cap
  claim never panics

  budget.terms.cap - direct_in(budget, year)
}

pub fn fits(budget: Budget) -> Bool {
  spec cap = budget.terms.cap
  claim result == match budget.terms.cap_basis {
    :total => grand_total(budget) <= cap
    :direct => direct_total(budget) <= cap
    :yearly_direct => every year in budget.terms.years() { direct_in(budget, year) <= cap }
  }

  claim never panics

  room_left(budget) >= 0
}

// One category's part of the figure that's compared with the cap.
pub fn capped_part(budget: Budget, category: Category) -> Int {
  match budget.terms.cap_basis {
    :total | :direct => category_total(budget, category)
    :yearly_direct => category_in(budget, category, costliest_year(budget))
  }
}
