// The units that a budget is entered in, and the one way in which money is rounded.

// Sponsors ask for whole dollars. The limit keeps every product far inside an Int.
pub const max_dollars = 99_999_999
pub const max_years = 5

pub type Dollars = Int where 0 <= it <= max_dollars, "Enter whole dollars, from 0 to 99,999,999."

// This isn't an optional, since a file that left one out would be read as having no limit.
pub type Limit = off | dollars(Dollars)

pub type Hundredths = Decimal(2)
pub type Percent = Hundredths where 0 <= it <= 100, "Enter a percentage from 0 to 100."
pub type Months = Hundredths where 0 <= it <= 12, "Enter from 0 to 12 months."

// A year of the project. The first is 0.
pub type Year = Int where 0 <= it < max_years
pub type YearCount = Int where 1 <= it <= max_years

pub const all_years: [Year; max_years] = [0, 1, 2, 3, 4]

// There's an amount for every year that a project could have, so shortening one loses nothing.
pub type Amounts = List<Dollars> where it.size == max_years

// Whether `amount` is the fraction to the nearest dollar, with a half rounded up. Just one amount
// is.
pub spec fn is_rounded(amount: Int, numerator: Int, denominator: Int) -> Bool {
  -denominator < 2 * (amount * denominator - numerator) <= denominator
}

// Divides to the nearest whole number, and rounds a half up.
pub fn divide_rounded(numerator: Int, denominator: Int) -> Int {
  require numerator >= 0 and denominator > 0
  claim is_rounded(result, numerator, denominator)

  (2 * numerator + denominator) / (2 * denominator)
}

// That percentage of an amount, to the nearest dollar.
pub fn percent_of(amount: Int, rate: Percent) -> Int {
  require amount >= 0
  claim -5_000 < result * 10_000 - amount * rate.units <= 5_000
  claim 0 <= result <= amount

  divide_rounded(amount * rate.units, 10_000)
}

expect percent_of(1_000, 54.5) == 545
expect percent_of(1, 50) == 1
expect percent_of(1, 49.99) == 0
expect percent_of(max_dollars, 100) == max_dollars
