// A plain second version, which walks through the years as someone would on paper. It calls none of
// the arithmetic that it checks.
import ./budget { Budget }
import ./lines { ExpenseKind, Line }
import ./terms { Category, Terms }

data Cost { position: Int, year: Int, category: Category, amount: Int, charged: Int }
data Share { position: Int, year: Int, overhead: Int }

// Where each dollar of a budget goes.
pub type Ledger { costs: List<Cost>, shares: List<Share> }

pub fn Ledger.of_year(self, year: Int) -> Ledger {
  Ledger {
    costs: @costs.filter(it => it.year == year),
    shares: @shares.filter(it => it.year == year),
  }
}

pub fn Ledger.of_line(self, position: Int) -> Ledger {
  Ledger {
    costs: @costs.filter(it => it.position == position),
    shares: @shares.filter(it => it.position == position),
  }
}

pub fn Ledger.cost_of(self, category: Category) -> Int {
  @costs.filter(it => it.category == category).sum(it => it.amount)
}

pub fn Ledger.direct(self) -> Int { @costs.sum(it => it.amount) }

pub fn Ledger.base(self) -> Int { @costs.sum(it => it.charged) }

pub fn Ledger.overhead(self) -> Int { @shares.sum(it => it.overhead) }

pub fn Ledger.total(self) -> Int { @direct() + @overhead() }

pub fn work_out(budget: Budget) -> Ledger {
  terms = budget.terms
  var costs = List<Cost>(), shares = List<Share>(), bases = [0; 5], overheads = [0; 5]
  for position, line in budget.lines {
    var threshold_left: Int = terms.partner_threshold
    for (year, category, amount) in costs_of(line, terms) {
      var charged = if terms.skipped.has(category) { 0 } else { amount }
      if category == :partners {
        charged = min(charged, threshold_left)
        threshold_left -= charged
      }

      costs.push(Cost { position, year, category, amount, charged })
      bases[year] += charged
      so_far = (bases[year] * terms.overhead_rate.units + 5_000) / 10_000
      shares.push(Share { position, year, overhead: so_far - overheads[year] })
      overheads[year] = so_far
    }
  }

  Ledger { costs, shares }
}

// What the sponsor compares with its caps, and what each of them has left.
pub fn project_cost(budget: Budget) -> Int {
  if budget.terms.caps.project_basis == :total { return work_out(budget).total() }
  var cost = 0
  for year in 0..budget.terms.year_count { cost += year_cost(budget, year) }

  cost
}

// Without its own overhead, a partner counts for just the dollars that were entered.
pub fn year_cost(budget: Budget, year: Int) -> Int {
  var cost = 0
  for line in budget.lines {
    if budget.terms.caps.leave_out_own_overhead and line.item is :expense(it) {
      cost += it.amounts[year]
    } else {
      cost += costs_of(line, budget.terms).filter(it => it.0 == year).sum(it => it.2)
    }
  }

  cost
}

pub fn project_room(budget: Budget) -> Int {
  :dollars(cap) = budget.terms.caps.project else panic("there's no project cap")
  cap - project_cost(budget)
}

pub fn year_room(budget: Budget, year: Int) -> Int {
  :dollars(cap) = budget.terms.caps.yearly else panic("there's no yearly cap")
  cap - year_cost(budget, year)
}

fn costs_of(line: Line, terms: Terms) -> List<(Int, Category, Int)> {
  var costs = List<(Int, Category, Int)>()
  match line.item {
    :expense(it) => for year in 0..terms.year_count {
      hundredths = 10_000 + (it.own_rate?.units else 0)
      costs.push((year, category_of(it.kind), (it.amounts[year] * hundredths + 5_000) / 10_000))
    }
    :person(it) => {
      rates = terms.benefit_rates
      rate = [rates.faculty, rates.postdoc, rates.staff, rates.student][Int(it.role)]
      var salary: Int = it.salary
      for year in 0..terms.year_count {
        var allowed = salary
        if terms.salary_limit is :dollars(limit) {
          allowed = min(salary, (limit * it.paid_months + 6) / 12)
        }

        pay = (allowed * it.efforts[year].months.units / it.paid_months + 50) / 100
        costs.push((year, :salaries, pay))
        costs.push((year, :benefits, (pay * rate.units + 5_000) / 10_000))
        salary = (salary * (10_000 + terms.yearly_raise.units) + 5_000) / 10_000
      }
    }
  }

  costs
}

table category_of(kind: ExpenseKind) -> Category {
  :equipment => :equipment
  :travel    => :travel
  :tuition   => :tuition
  :supplies  => :supplies
  :partner   => :partners
}
