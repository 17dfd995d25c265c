// Overhead covers only the first part of each partner's total, up to a threshold.
import ./units { Amounts, Dollars, Year, YearCount }

// How much of one year's amount is within the threshold, after what earlier years have used.
pub fn covered_in(amounts: Amounts, year: Year, threshold: Dollars) -> Int {
  claim 0 <= result <= amounts[year]

  left = max(0, threshold - amounts[..year].sum())
  min(amounts[year], left)
}

// The threshold is used once. By the end of any year, what has been covered is all that the partner
// has had so far, or the threshold if that's less.
pub proof fn threshold_is_used_once(amounts: Amounts, years: YearCount, threshold: Dollars) {
  spec covered = range_list(0, years).sum(year => covered_in(amounts, year, threshold))
  claim covered == min(amounts[..years].sum(), threshold)
}
