// The lines of a budget, and what each one costs before overhead.
import ./names { Name }
import ./partners { Cost, Costs }
import ./people { Person, max_pay }
import ./terms { Category, Terms }
import ./units { Amounts, Dollars, Percent, Year, is_rounded, max_years, percent_of }

// The kinds of line that are entered in dollars.
pub table ExpenseKind | label: Str  | category: Category {
  equipment           | "Equipment" | :equipment
  travel              | "Travel"    | :travel
  tuition             | "Tuition"   | :tuition
  supplies            | "Supplies"  | :supplies
  partner             | "Partner"   | :partners
}

// A partner's amounts are its direct costs, and it adds its own overhead to them at `own_rate`.
pub data Expense { kind: ExpenseKind, amounts: Amounts, own_rate: Percent? }
  where (own_rate is not none) == (kind == :partner),
    "Each partner has a rate, and no other line does."

pub type Item = person(Person) | expense(Expense)
pub data Line { key id: Int, name: Name, item: Item }

// A partner's own rate is 0% at first.
pub fn Expense.new(kind: ExpenseKind, amounts: Amounts) -> Expense {
  Expense { kind, amounts, own_rate: if kind == :partner { some(0) } else { none } }
}

pub fn Expense.own_overhead_in(self, year: Year) -> Int {
  claim if @own_rate is some(rate) {
    is_rounded(result, @amounts[year] * rate.units, 10_000)
  } else {
    result == 0
  }

  claim 0 <= result <= @amounts[year]
  claim never panics

  if @own_rate is some(rate) and rate > 0 { percent_of(@amounts[year], rate) } else { 0 }
}

// At 0%, a partner's cost has only one part to show.
pub fn Expense.rate_to_show(self) -> Percent? {
  if @own_rate == 0 { none } else { @own_rate }
}

// Our direct cost, which includes a partner's own overhead.
pub fn Expense.cost_in(self, year: Year) -> Cost { @amounts[year] + @own_overhead_in(year) }

pub fn Expense.costs(self) -> Costs {
  claim every year: Year { result[year] == @amounts[year] + @own_overhead_in(year) }
  claim never panics

  List.filled_by(max_years, year => @cost_in(year))
}

// The advice asks this thousands of times, so it doesn't build the list of costs.
fn Expense.covered_in(self, year: Year, threshold: Dollars) -> Int {
  claim result == partners.covered_in(@costs(), year, threshold)
  claim never panics

  var earlier = 0
  for before in 0..year {
    invariant earlier == @costs()[..before].sum()

    earlier += @cost_in(before)
  }

  partners.covered_after(earlier, @cost_in(year), threshold)
}

// What's entered for a year, in dollars, or for a person in hundredths of a month.
pub fn Line.quantity_in(self, year: Year) -> Int {
  match @item {
    :person(person) => person.efforts[year].months.units
    :expense(expense) => expense.amounts[year]
  }
}

// Everything is the same but the months or the dollars that are entered for each year.
pub spec fn same_but_for_quantities(before: Line, after: Line) -> Bool {
  identical(after, Line { ..before, item: after.item }) and match before.item {
    :person(was) => after.item is :person(now)
      and identical(now, Person { ..was, efforts: now.efforts })
      and every year: Year { now.efforts[year].available == was.efforts[year].available }
    :expense(was) =>
      after.item is :expense(now) and identical(now, Expense { ..was, amounts: now.amounts })
  }
}

spec fn entered_as(kind: ExpenseKind, item: Item, year: Year) -> Int {
  if item is :expense(expense) and expense.kind == kind { expense.amounts[year] } else { 0 }
}

// It's nothing for any line but a partner.
pub fn Line.own_overhead_in(self, year: Year) -> Int {
  if @item is :expense(expense) { expense.own_overhead_in(year) } else { 0 }
}

// What the line adds to one category in one year.
pub fn Line.cost_in(self, category: Category, year: Year, terms: Terms) -> Int {
  claim result == match category {
    :salaries => if @item is :person(person) { person.pay_in(year, terms) } else { 0 }
    :benefits => if @item is :person(person) { person.benefits_in(year, terms) } else { 0 }
    :equipment => entered_as(:equipment, @item, year)
    :travel => entered_as(:travel, @item, year)
    :tuition => entered_as(:tuition, @item, year)
    :supplies => entered_as(:supplies, @item, year)
    :partners => entered_as(:partner, @item, year) + @own_overhead_in(year)
  }

  claim 0 <= result <= max_pay
  claim never panics

  match @item {
    :person(person) if category == :salaries => person.pay_in(year, terms)
    :person(person) if category == :benefits => person.benefits_in(year, terms)
    :expense(expense) if category == expense.kind.category => expense.cost_in(year)
    else => 0
  }
}

// All that the line costs in one year, before overhead.
pub fn Line.direct_in(self, year: Year, terms: Terms) -> Int {
  claim result == Category.all.sum(category => @cost_in(category, year, terms))
  claim 0 <= result <= 2 * max_pay
  claim never panics

  match @item {
    :person(person) => person.pay_in(year, terms) + person.benefits_in(year, terms)
    :expense(expense) => expense.cost_in(year)
  }
}

// The part of that which overhead is charged on.
pub fn Line.base_in(self, year: Year, terms: Terms) -> Int {
  // No dollar that the terms skip is ever charged, and only a partner has others that aren't.
  spec chargeable = Category.all.sum(category => if terms.skipped.has(category) {
    0
  } else {
    @cost_in(category, year, terms)
  })

  claim 0 <= result <= chargeable
  claim @cost_in(:partners, year, terms) > 0 or result == chargeable
  claim never panics

  match @item {
    :person(person) => terms.unless_skipped(:salaries, person.pay_in(year, terms))
      + terms.unless_skipped(:benefits, person.benefits_in(year, terms))
    :expense(partner) if partner.kind == :partner =>
      terms.unless_skipped(:partners, partner.covered_in(year, terms.partner_threshold))
    :expense(expense) => terms.unless_skipped(expense.kind.category, expense.amounts[year])
  }
}

// This is no part of the request.
pub fn Line.university_part_in(self, year: Year, terms: Terms) -> Int {
  if @item is :person(person) { person.university_part_in(year, terms) } else { 0 }
}

// The category that the line is listed under.
pub fn Line.category(self) -> Category {
  match @item {
    :person(_) => :salaries
    :expense(expense) => expense.kind.category
  }
}

pub fn Line.is_partner(self) -> Bool { @item is :expense(Expense { kind: :partner, .. }) }

pub fn Line.is_person(self) -> Bool { @item is :person(_) }

// A partner's first dollars are the ones that are charged, so each year has the part of the
// threshold that its own cost uses.
pub proof fn a_partner_is_charged_as_it_spends(
  line: Line,
  partner: Expense,
  year: Year,
  terms: Terms,
) {
  require line.item == :expense(partner)
    and partner.kind == :partner
    and not terms.skipped.has(:partners)

  spec threshold = terms.partner_threshold
  spec costs = partner.costs()
  claim line.is_partner()
  claim line.base_in(year, terms)
    == min(costs[..year + 1].sum(), threshold) - min(costs[..year].sum(), threshold)
}

// Over the whole project, overhead is charged on a partner's total or on one threshold, whichever
// is less.
pub proof fn a_partner_gets_one_threshold(line: Line, terms: Terms) {
  require line.is_partner()

  spec charged_on = terms.years().sum(year => line.base_in(year, terms))
  spec total = terms.years().sum(year => line.direct_in(year, terms))
  claim charged_on <= terms.partner_threshold
  claim terms.skipped.has(:partners) or charged_on == min(total, terms.partner_threshold)

  :expense(partner) = line.item else return
  (years, costs) = (terms.years(), partner.costs())
  prove every n in 0..=years.size {
    years[..n].sum(year => line.direct_in(year, terms)) == costs[..n].sum()
  }

  if terms.skipped.has(:partners) { return }
  prove every n in 0..=years.size {
    years[..n].sum(year => line.base_in(year, terms))
      == min(costs[..n].sum(), terms.partner_threshold)
  }
}
