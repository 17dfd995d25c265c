// How a budget stands against the sponsor's caps.
import ./budget { Budget }
import ./lines { Line }
import ./terms { Category, Terms }
import ./totals { category_in, direct_in, grand_total, overhead_in, own_overhead_in }
import ./units { Dollars, Limit, Year }

// Something that the sponsor may check: the whole project, or one year against the yearly cap.
pub type Cap = project | year(Year)

// No cap limits a year past the project's end.
pub fn limit_of(terms: Terms, cap: Cap) -> Limit {
  match cap {
    :project => terms.caps.project
    :year(year) => if year < terms.year_count { terms.caps.yearly } else { :off }
  }
}

// The project's cap comes first.
pub fn caps_in_force(terms: Terms) -> List<Cap> {
  claim every cap: Cap { result.has(cap) == (limit_of(terms, cap) != :off) }

  caps: List<Cap> = [Cap.project] + terms.years().map(year => Cap.year(year))
  caps.filter(cap => limit_of(terms, cap) != :off)
}

pub fn amount_of(terms: Terms, cap: Cap) -> Dollars {
  require limit_of(terms, cap) != :off
  claim limit_of(terms, cap) == :dollars(result)

  :dollars(amount) = limit_of(terms, cap) else panic("the cap is in force")
  amount
}

fn left_out_in(budget: Budget, year: Year) -> Int {
  if budget.terms.caps.leave_out_own_overhead { own_overhead_in(budget, year) } else { 0 }
}

// The direct costs that count toward a cap on direct costs.
pub fn counted_in(budget: Budget, year: Year) -> Int {
  spec own_overhead = budget.lines.sum(line => line.own_overhead_in(year))
  claim result
    == direct_in(budget, year)
      - if budget.terms.caps.leave_out_own_overhead { own_overhead } else { 0 }
  claim never panics

  direct_in(budget, year) - left_out_in(budget, year)
}

pub fn counted_total(budget: Budget) -> Int {
  budget.terms.years().sum(year => counted_in(budget, year))
}

pub fn is_on_total(terms: Terms, cap: Cap) -> Bool {
  cap == :project and terms.caps.project_basis == :total
}

// The figure that the sponsor compares with the cap.
pub fn capped_cost(budget: Budget, cap: Cap) -> Int {
  claim never panics

  match cap {
    :project if is_on_total(budget.terms, cap) => grand_total(budget)
    :project => counted_total(budget)
    :year(year) => counted_in(budget, year)
  }
}

// One category's part of that figure.
pub fn capped_part(budget: Budget, cap: Cap, category: Category) -> Int {
  years = budget.terms.years().filter(year => cap == :project or cap == :year(year))
  cost = years.sum(year => category_in(budget, category, year))
  if category != :partners or is_on_total(budget.terms, cap) { return cost }
  cost - years.sum(year => left_out_in(budget, year))
}

// This is negative if the budget is over that cap.
pub fn room_under(budget: Budget, cap: Cap) -> Int {
  require limit_of(budget.terms, cap) != :off
  spec caps = budget.terms.caps
  claim match cap {
    :project => caps.project is :dollars(amount) and match caps.project_basis {
      :total => grand_total(budget) + result == amount
      :direct => counted_total(budget) + result == amount
    }
    :year(year) => caps.yearly is :dollars(amount) and counted_in(budget, year) + result == amount
  }

  claim never panics

  amount_of(budget.terms, cap) - capped_cost(budget, cap)
}

// A cap that's off is always met.
pub fn is_met(budget: Budget, cap: Cap) -> Bool {
  spec caps = budget.terms.caps
  claim result == match cap {
    :project => if caps.project is :dollars(amount) {
      match caps.project_basis {
        :total => grand_total(budget) <= amount
        :direct => counted_total(budget) <= amount
      }
    } else {
      true
    }
    :year(year) => if caps.yearly is :dollars(amount) and year < budget.terms.year_count {
      counted_in(budget, year) <= amount
    } else {
      true
    }
  }

  claim never panics

  limit_of(budget.terms, cap) == :off or room_under(budget, cap) >= 0
}

pub fn years_over(budget: Budget) -> List<Year> {
  claim every year: Year { result.has(year) == not is_met(budget, :year(year)) }

  budget.terms.years().filter(year => not is_met(budget, :year(year)))
}

// The cap that has least room, which on a tie is the project's.
pub fn tightest(budget: Budget) -> Cap {
  spec terms = budget.terms
  claim limit_of(terms, result) != :off
  claim every cap: Cap {
    limit_of(terms, cap) == :off or room_under(budget, result) <= room_under(budget, cap)
  }

  claim result == :project
    or terms.caps.project == :off
    or room_under(budget, result) < room_under(budget, :project)

  caps_in_force(budget.terms).min_by(cap => room_under(budget, cap))
    else panic("a budget has at least one cap")
}

// No choice about the caps changes any line's cost or overhead base, or any year's totals. That
// includes leaving out partners' own overhead.
pub proof fn caps_change_no_cost(budget: Budget, other: Budget, year: Year) {
  require identical(other.lines, budget.lines)
  require identical(other.terms, Terms { ..budget.terms, caps: other.terms.caps })
  claim every line in budget.lines { costs_the_same(line, year, budget.terms, other.terms) }
  claim direct_in(other, year) == direct_in(budget, year)
  claim overhead_in(other, year) == overhead_in(budget, year)
}

spec fn costs_the_same(line: Line, year: Year, terms: Terms, other: Terms) -> Bool {
  line.base_in(year, terms) == line.base_in(year, other)
    and line.direct_in(year, terms) == line.direct_in(year, other)
    and every category: Category {
      line.cost_in(category, year, terms) == line.cost_in(category, year, other)
    }
}
