// A budget as the page saved it while it had one cap, no salary limit and no partners' rates. The
// first two versions had these terms and items too.
import json { Json }
import time
import ../rules/budget { Heading, max_lines }
import ../rules/lines { Expense, ExpenseKind, Item }
import ../rules/names { Name }
import ../rules/people { Person }
import ../rules/terms { BenefitRates, Caps, Category, Terms }
import ../rules/units { Amounts, Dollars, Percent, YearCount }
import ./read_second_version { BudgetV2 }

pub type CapBasisV3 = total | direct | yearly_direct

pub data TermsV3 {
  start: time.YearMonth,
  year_count: YearCount,
  cap: Dollars,
  cap_basis: CapBasisV3,
  yearly_raise: Percent,
  benefit_rates: BenefitRates,
  overhead_rate: Percent,
  skipped: List<Category>,
  partner_threshold: Dollars,
}

pub data ExpenseV3 { kind: ExpenseKind, amounts: Amounts }
pub type ItemV3 = person(Person) | expense(ExpenseV3)
pub data LineV3 { id: Int, name: Name, item: ItemV3 }
pub type LinesV3 = List<LineV3> where it.size <= max_lines

pub type BudgetV3 {
  pub readonly heading: Heading,
  pub readonly terms: TermsV3,
  pub readonly lines: LinesV3,
  pub readonly next_id: Int,
}
  claim every later, line in @lines {
    every earlier in 0..later {
      @lines[earlier].id != line.id and @lines[earlier].name.key != line.name.key
    }
  }
  claim every line in @lines { line.id < @next_id }

pub BudgetV3 is Json {
  version = 3

  fn upgrade(take saved: BudgetV2) -> BudgetV3 { BudgetV3.from_second_version(saved) }
}

fn BudgetV3.from_second_version(saved: BudgetV2) -> BudgetV3 {
  // Nothing but a name can change.
  claim result.heading == saved.heading and result.terms == saved.terms
  claim result.lines.size == saved.lines.size
  claim every i, line in result.lines { line.item == saved.lines[i].item }

  var lines: LinesV3 = []
  for done, line in saved.lines {
    invariant lines.size == done
    invariant every i, kept in lines {
      kept.id == saved.lines[i].id and kept.item == saved.lines[i].item
    }

    // Each name is chosen to differ from those before it.
    invariant every later, kept in lines {
      every earlier in 0..later { lines[earlier].name.key != kept.name.key }
    }

    lines.push(LineV3 { id: line.id, name: line.name.upgraded(lines), item: line.item })
  }

  BudgetV3 { heading: saved.heading, terms: saved.terms, lines, next_id: saved.next_id }
}

pub fn TermsV3.upgraded(self) -> Terms {
  claim result.start == @start and result.year_count == @year_count
  claim result.yearly_raise == @yearly_raise and result.benefit_rates == @benefit_rates
  claim result.overhead_rate == @overhead_rate and result.skipped == @skipped
  claim result.partner_threshold == @partner_threshold and result.salary_limit == :off

  // It has the one cap that it had.
  claim result.caps.yearly == if @cap_basis == :yearly_direct { :dollars(@cap) } else { :off }
  claim result.caps.project == if @cap_basis == :yearly_direct { :off } else { :dollars(@cap) }
  claim (result.caps.project_basis == :direct) == (@cap_basis == :direct)
  claim not result.caps.leave_out_own_overhead

  is_yearly = @cap_basis == :yearly_direct
  caps = Caps {
    project: if is_yearly { :off } else { :dollars(@cap) },
    project_basis: if @cap_basis == :direct { :direct } else { :total },
    yearly: if is_yearly { :dollars(@cap) } else { :off },
    leave_out_own_overhead: false,
  }

  Terms {
    start: @start,
    year_count: @year_count,
    caps,
    salary_limit: :off,
    yearly_raise: @yearly_raise,
    benefit_rates: @benefit_rates,
    overhead_rate: @overhead_rate,
    skipped: @skipped,
    partner_threshold: @partner_threshold,
  }
}

pub fn ItemV3.upgraded(self) -> Item {
  claim match self {
    :person(was) => result == :person(was)
    :expense(was) => result is :expense(now)
      and now.kind == was.kind
      and now.amounts == was.amounts
      and now.own_rate == if was.kind == :partner { some(0) } else { none }
  }

  match self {
    :person(person) => :person(person)
    :expense(ExpenseV3 { kind, amounts }) => :expense(Expense(kind, amounts))
  }
}
