// What a person's time costs.
import ./terms { Role, Terms }
import ./units { Dollars, Months, Percent, Year, divide_rounded, max_years, percent_of }

// Someone's time in one year. No Effort can exist that budgets more than they have available.
pub data Effort { months: Months, available: Months }
  where months <= available, "That's more time than they have available."

// A professor's salary often pays for nine months, so a month of their time costs a ninth of it.
pub type PaidMonths = Int where 1 <= it <= 12, "Enter a whole number of months, from 1 to 12."

// There's an effort for every year that a project could have, so shortening one loses nothing.
pub type Efforts = List<Effort> where it.size == max_years

pub data Person { role: Role, salary: Dollars, paid_months: PaidMonths, efforts: Efforts }

// Raises begin in the second year, and compound. Each year's salary is a whole number of dollars.
fn raised(salary: Dollars, raise: Percent, year: Year) -> Int {
  claim result >= salary
  decreases year

  if year == 0 { return salary }
  previous = raised(salary, raise, year - 1)
  previous + percent_of(previous, raise)
}

// Their whole salary in that year, after raises.
pub fn Person.salary_in(self, year: Year, terms: Terms) -> Int {
  raised(@salary, terms.yearly_raise, year)
}

// The part of their salary that the project pays.
pub fn Person.pay_in(self, year: Year, terms: Terms) -> Int {
  claim result >= 0
  claim if @efforts[year].months == 0 { result == 0 }
  claim if @efforts[year].months.units == @paid_months * 100 { result == @salary_in(year, terms) }

  divide_rounded(@salary_in(year, terms) * @efforts[year].months.units, @paid_months * 100)
}

pub fn Person.benefits_in(self, year: Year, terms: Terms) -> Int {
  percent_of(@pay_in(year, terms), terms.benefit_rates.of(@role))
}
