// The terms that the sponsor and the university set for a project.
import time
import ./units { Dollars, Limit, Percent, Year, YearCount, all_years }

// The kinds of direct cost, in the order that a budget lists them.
pub table Category | label: Str {
  salaries         | "Salaries"
  benefits         | "Benefits"
  equipment        | "Equipment"
  travel           | "Travel"
  tuition          | "Tuition"
  supplies         | "Supplies"
  partners         | "Partners"
}

pub table Role | label: Str {
  faculty      | "Faculty"
  postdoc      | "Postdoc"
  staff        | "Staff"
  student      | "Student"
}

// What the sponsor compares with its cap on the whole project.
pub table CapBasis | label: Str {
  total            | "The total cost, with overhead"
  direct           | "Direct costs, over the whole project"
}

pub data Caps {
  project: Limit,
  project_basis: CapBasis,
  // This is on each year's direct costs.
  yearly: Limit,
  // Whether the caps on direct costs leave out partners' own overhead. One on the total never does.
  leave_out_own_overhead: Bool,
} where project != :off or yearly != :off, "A budget needs a project cap or a yearly cap."

pub fn Caps.has_both(self) -> Bool { @project != :off and @yearly != :off }

pub data BenefitRates { faculty: Percent, postdoc: Percent, staff: Percent, student: Percent }

pub fn BenefitRates.of(self, role: Role) -> Percent {
  match role {
    :faculty => @faculty
    :postdoc => @postdoc
    :staff => @staff
    :student => @student
  }
}

pub fn BenefitRates.set(edit self, role: Role, rate: Percent) {
  claim every other: Role {
    @of(other) == if other == role { rate } else { (old self).of(other) }
  }

  match role {
    :faculty => @faculty = rate
    :postdoc => @postdoc = rate
    :staff => @staff = rate
    :student => @student = rate
  }
}

// No term or benefit rate may have a default, since a file that left it out would be costed on
// that.
pub data Terms {
  start: time.YearMonth,
  year_count: YearCount,
  caps: Caps,
  // The most that the sponsor counts of a salary for twelve months. It never rises.
  salary_limit: Limit,
  yearly_raise: Percent,
  benefit_rates: BenefitRates,
  overhead_rate: Percent,
  // The categories that overhead isn't charged on.
  skipped: List<Category>,
  // Overhead covers only this much of each partner's total for the whole project.
  partner_threshold: Dollars,
}

pub fn Terms.years(self) -> [Year] {
  claim result.size == @year_count
  claim every i, year in result { year == i }

  all_years[..@year_count]
}

pub fn Terms.set_charged(edit self, category: Category, is_charged: Bool) {
  claim every other: Category {
    @skipped.has(other)
      == if other == category { not is_charged } else { (old @skipped).has(other) }
  }

  claim identical(self, Terms { ..old self, skipped: @skipped })

  @skipped.retain(other => other != category)
  if not is_charged { @skipped.push(category) }
}

// How much of a cost in this category the overhead rate applies to.
pub fn Terms.unless_skipped(self, category: Category, cost: Int) -> Int {
  if @skipped.has(category) { 0 } else { cost }
}
