// What a person's time costs.
import ./terms { Role, Terms }
import ./units {
  Dollars, Months, Percent, Year, divide_rounded, is_rounded, max_dollars, max_years, percent_of,
}

// A salary can double four times, and twelve months of it can be paid where it covers just one.
pub const max_pay = max_dollars * 16 * 12

// Someone's time in one year. No Effort can exist that budgets more than they have available.
pub data Effort { months: Months, available: Months }
  where months <= available, "That's more time than they have available."

// A professor's salary often pays for nine months, so a month of their time costs a ninth of it.
pub type PaidMonths = Int where 1 <= it <= 12, "Enter a whole number of months, from 1 to 12."

pub type Efforts = List<Effort> where it.size == max_years

pub data Person { role: Role, salary: Dollars, paid_months: PaidMonths, efforts: Efforts }

// Their whole salary in that year. Raises begin in the second year, and compound.
pub fn Person.salary_in(self, year: Year, terms: Terms) -> Int {
  claim @salary <= result <= @salary << year
  claim never panics

  var salary: Int = @salary
  for raises in 0..year {
    invariant @salary <= salary <= @salary << raises

    salary += percent_of(salary, terms.yearly_raise)
  }

  salary
}

// The first year has the salary that was entered, and each later one has the year before's, raised.
pub proof fn raises_compound(person: Person, year: Year, terms: Terms) {
  spec salary = person.salary_in(year, terms)
  claim if year == 0 {
    salary == person.salary
  } else {
    is_rounded(
      salary,
      person.salary_in(year - 1, terms) * (10_000 + terms.yearly_raise.units),
      10_000,
    )
  }
}

// As much of their salary as the sponsor's limit allows. A salary for nine months has nine twelfths
// of the limit.
pub fn Person.allowed_salary_in(self, year: Year, terms: Terms) -> Int {
  spec salary = @salary_in(year, terms)
  claim 0 <= result <= salary
  claim match terms.salary_limit {
    :off => result == salary
    :dollars(limit) => 12 * result <= limit * @paid_months + 6
      and (result == salary or is_rounded(result, limit * @paid_months, 12))
  }

  claim never panics

  :dollars(limit) = terms.salary_limit else return @salary_in(year, terms)
  min(@salary_in(year, terms), divide_rounded(limit * @paid_months, 12))
}

// The part of their salary that the project pays.
pub fn Person.pay_in(self, year: Year, terms: Terms) -> Int {
  spec salary = @allowed_salary_in(year, terms)
  claim is_rounded(result, salary * @efforts[year].months.units, @paid_months * 100)
  claim 0 <= result <= max_pay
  claim never panics
  claim if @efforts[year].months == 0 { result == 0 }
  claim if @efforts[year].months.units == @paid_months * 100 { result == salary }

  @pay_on(@allowed_salary_in(year, terms), year)
}

// The sponsor is never asked for more than the limit's twelfths for the months that are worked,
// apart from the rounding of the salary and of the pay.
pub proof fn pay_stays_within_the_limit(person: Person, year: Year, terms: Terms, limit: Dollars) {
  require terms.salary_limit == :dollars(limit)

  spec months = person.efforts[year].months.units
  claim person.pay_in(year, terms) * 1_200 <= (limit + 6) * months + 600
}

fn Person.pay_on(self, salary: Int, year: Year) -> Int {
  divide_rounded(salary * @efforts[year].months.units, @paid_months * 100)
}

pub fn Person.benefits_in(self, year: Year, terms: Terms) -> Int {
  spec rate = match @role {
    :faculty => terms.benefit_rates.faculty
    :postdoc => terms.benefit_rates.postdoc
    :staff => terms.benefit_rates.staff
    :student => terms.benefit_rates.student
  }

  claim is_rounded(result, @pay_in(year, terms) * rate.units, 10_000)

  // The project pays no benefits on time that it doesn't use.
  claim if @efforts[year].months == 0 { result == 0 }
  claim 0 <= result <= @pay_in(year, terms)
  claim never panics

  percent_of(@pay_in(year, terms), terms.benefit_rates.of(@role))
}

// The pay and benefits that the salary limit leaves to the university.
pub fn Person.university_part_in(self, year: Year, terms: Terms) -> Int {
  spec unlimited = Terms { ..terms, salary_limit: :off }
  claim @pay_in(year, terms) + @benefits_in(year, terms) + result
    == @pay_in(year, unlimited) + @benefits_in(year, unlimited)
  claim 0 <= result <= 2 * max_pay
  claim if @allowed_salary_in(year, terms) == @salary_in(year, terms) { result == 0 }
  claim never panics

  full_pay = @pay_on(@salary_in(year, terms), year)
  full_benefits = percent_of(full_pay, terms.benefit_rates.of(@role))
  full_pay + full_benefits - @pay_in(year, terms) - @benefits_in(year, terms)
}
