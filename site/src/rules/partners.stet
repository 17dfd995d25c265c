// Overhead covers only the first part of each partner's total, up to a threshold.
import ./units { Dollars, Year, YearCount, max_dollars, max_years }

// A partner's own overhead can double the dollars that are entered.
pub type Cost = Int where 0 <= it <= 2 * max_dollars
pub type Costs = List<Cost> where it.size == max_years

// How much of one year's cost is within the threshold, after what earlier years have used.
pub fn covered_in(costs: Costs, year: Year, threshold: Dollars) -> Int {
  claim 0 <= result <= costs[year]

  covered_after(costs[..year].sum(), costs[year], threshold)
}

pub fn covered_after(earlier: Int, cost: Cost, threshold: Dollars) -> Int {
  min(cost, max(0, threshold - earlier))
}

// The threshold is used once. By the end of any year, what has been covered is all that the partner
// has had so far, or the threshold if that's less.
pub proof fn threshold_is_used_once(costs: Costs, years: YearCount, threshold: Dollars) {
  spec covered = range_list(0, years).sum(year => covered_in(costs, year, threshold))
  claim covered == min(costs[..years].sum(), threshold)
}
