import ./plain { project_room, year_room }
import ./samples { DrawnBudget }
import ./totals { overhead_total }

test "each cap has the room that the plain version says, and its parts add up" (
  drawn: DrawnBudget,
) {
  budget = drawn.budget()
  for cap in caps_in_force(budget.terms) {
    room = if cap is :year(year) { year_room(budget, year) } else { project_room(budget) }
    expect room_under(budget, cap) == room

    overhead = if is_on_total(budget.terms, cap) { overhead_total(budget) } else { 0 }
    parts = Category.all.sum(category => capped_part(budget, cap, category))
    expect parts + overhead + room == amount_of(budget.terms, cap)
  }
}
