fn covered(costs: Costs, threshold: Dollars) -> List<Int> {
  List.filled_by(costs.size, year => covered_in(costs, year, threshold))
}

// The threshold is crossed partway through the second year, and then in the first.
expect covered([15_000, 40_000, 9_000, 0, 0], 25_000) == [15_000, 10_000, 0, 0, 0]
expect covered([25_001, 25_000, 0, 0, 1], 25_000) == [25_000, 0, 0, 0, 0]

// It's met exactly at the end of a year.
expect covered([10_000, 15_000, 1, 0, 0], 25_000) == [10_000, 15_000, 0, 0, 0]

// A partner who joins late, or pauses, still gets one threshold.
expect covered([0, 20_000, 0, 0, 20_000], 25_000) == [0, 20_000, 0, 0, 5_000]
expect covered([1, 2, 3, 4, 5], 0) == [0, 0, 0, 0, 0]
