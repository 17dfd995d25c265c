// The budget that's open, which is saved in the browser at each change.
import storage
import ./example { example_budget }
import ./rules/budget { Budget }
import ./rules/growth { Span }
import ./rules/units { Dollars, Months, Year }

live store = storage.slot("grant-budget", example_budget())

pub live current = @store.value

// Every edit comes through here. One that fails changes nothing.
fn change<E>(make_change: pure fn(edit Budget) fails E) fails E {
  @store.change(budget => make_change(edit budget))
}

pub fn set_months(id: Int, year: Year, months: Months) {
  change(budget => budget.set_months(id, year, months))
}

pub fn set_amount(id: Int, year: Year, amount: Dollars) {
  change(budget => budget.set_amount(id, year, amount))
}

pub fn fit_to_cap(id: Int, span: Span) {
  change(budget => growth.fit_to_cap(edit budget, id, span))
}
