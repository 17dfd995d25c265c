// The advice under both caps, on generated budgets, against the plain version. What the page shows
// for the example is in views/growth_panel_both_caps.tests.
import ../rules/growth { fit_to_cap }
import ../rules/plain { project_room, work_out, year_room }
import ../rules/units { max_dollars }
import ../words { describe_quantity }
import ./advice { advise }
import ./questions { Margin, Question, typed_in, under_both }
import ./wording { in_years, listed }

// Every chosen year moves by the change, and then any that's above its ceiling is typed back down.
fn moved(budget: Budget, position: Size, span: Span, change: Int, ceiling: Line) -> Budget {
  var typed = typed_in(budget, position, span, change)
  for year in budget.terms.years() {
    above = typed.lines[position].quantity_in(year) - ceiling.quantity_in(year)
    if above > 0 { typed = typed_in(typed, position, :only(year), -above) }
  }

  typed
}

test "under both caps, the years move together to the most that fits, and no cap is broken" (
  question: Question,
  near: Year,
  margin: Margin,
) {
  (budget, position, span, ceiling) = under_both(question, near, margin, each(:total, :direct))
  (line, advice) = (budget.lines[position], advise(budget, position, span))
  var made = copy budget
  fit_to_cap(edit made, line.id, span)
  expect made.lines[position] == advice.proposed
  for year in budget.terms.years() {
    expect year_room(budget, year) < 0 or year_room(made, year) >= 0
  }

  if project_room(typed_in(budget, position, span, -max_dollars)) < 0 {
    expect made == budget
    return
  }

  // Each year that's below its ceiling has moved by the full amount, unless it has reached zero.
  change = budget.terms.years()
      .filter(year => advice.proposed.quantity_in(year) < ceiling.quantity_in(year))
      .map(year => advice.proposed.quantity_in(year) - line.quantity_in(year))
      .min()
    else max_dollars
  expect made == moved(budget, position, span, change, ceiling) and project_room(made) >= 0
  one_more = moved(budget, position, span, change + 1, ceiling)
  expect one_more == made or project_room(one_more) < 0
}

test "under both caps, the words give the room, what stops the line, and the years that are over" (
  question: Question,
  near: Year,
  margin: Margin,
) {
  (budget, position, span, ceiling) = under_both(question, near, margin, each(:total, :direct))
  (line, advice) = (budget.lines[position], advise(budget, position, span))
  made = budget.with_item(position, advice.proposed.item)
  emptied = typed_in(budget, position, span, -max_dollars)
  years = budget.terms.years()
  chosen = years.filter(year => span == :every_year or span == :only(year))
  is_cut = project_room(budget) < 0 or chosen.any(year => year_room(budget, year) < 0)
  changes = years.map(year => (advice.proposed.quantity_in(year) - line.quantity_in(year)).abs())
  changed = years.filter(year => changes[year] > 0)

  var opening = "As it is, the budget has"
  if changed.map(year => changes[year]).max() is some(size) {
    (verb, effect, sign) = if is_cut { ("Cut", "saves", -1) } else { ("Add", "adds", 1) }
    up_to = if changed.all(year => changes[year] == size) { "" } else { " up to" }
    is_everywhere = span == :every_year and changed.size == years.size
    when = if is_everywhere { "in every year" } else { in_years(changed) }
    expect advice.headline == "{verb}{up_to} {describe_quantity(line, size)} {when}"

    (before, after) = (work_out(budget), work_out(made))
    opening = "That {effect} {dollars(sign * (after.direct() - before.direct()))} of direct costs "
      + "and {dollars(sign * (after.overhead() - before.overhead()))} of overhead, and leaves"
  } else {
    expect advice.headline == if is_cut { "Cutting this isn't enough" } else { "No room to grow" }
  }

  var sentences = List<Text>(), rooms = List<Text>()
  if project_room(emptied) < 0 {
    when = if span == :every_year { "" } else { " {in_years(chosen)}" }
    excess = dollars(-project_room(emptied))
    sentences.push("With nothing here{when}, the project is still {excess} over its cap.")
  } else {
    rooms.push("{dollars(project_room(made))} under the project cap")
  }

  left = years
    .filter(year => year_room(made, year) >= 0)
    .map(year => "{dollars(year_room(made, year))} in year {year + 1}")
  if not left.is_empty() { rooms.push("{listed(left, "and")} under the yearly cap") }
  if not rooms.is_empty() { sentences.push("{opening} {rooms.join(", and ")}.") }

  if project_room(emptied) >= 0 {
    var by_project = List<Year>(), by_year = List<Year>(), full = List<Year>()
    for year in chosen {
      if is_cut and not changed.has(year) { continue }
      one_more = typed_in(made, position, :only(year), 1)
      if advice.proposed.quantity_in(year) < ceiling.quantity_in(year) {
        by_project.push(year)
      } else if one_more == made and not is_cut {
        full.push(year)
      } else {
        expect year_room(one_more, year) < 0
        by_year.push(year)
      }
    }

    does = if is_cut { "calls for the cut" } else { "stops it" }
    at_most = if line.is_person() {
      "They have no more time available"
    } else {
      "No more can be entered"
    }

    if not by_project.is_empty() {
      sentences.push("The project cap {does} {in_years(by_project)}.")
    }

    if not by_year.is_empty() { sentences.push("The yearly cap {does} {in_years(by_year)}.") }
    if not full.is_empty() { sentences.push("{at_most} {in_years(full)}.") }
  }

  over = years.filter(year => year_room(made, year) < 0)
  if not over.is_empty() {
    verb = if over.size == 1 { "is" } else { "are" }
    sentences.push("{in_years(over).replace("in y", "Y")} {verb} still over the yearly cap.")
  }

  excesses = chosen
    .filter(year => year_room(emptied, year) < 0)
    .map(year => "year {year + 1} would be {dollars(-year_room(emptied, year))} over")
  if not excesses.is_empty() {
    sentences.push("Even with nothing here, {listed(excesses, "and")}.")
  }

  expect advice.detail == sentences.join(" ")
}
