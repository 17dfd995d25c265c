// The advice under a project cap alone, on generated budgets, against the plain version.
import ../rules/growth { fit_to_cap }
import ../rules/plain { project_room, work_out }
import ../rules/units { Hundredths, max_dollars }
import ./advice { advise }
import ./questions { Question, typed_in }
import ./wording { in_years }

// Reads "Cut up to $1,200 in every year" as -1200, and "Add 0.2 months in year 1" as 20.
fn read_change(headline: Str) -> Int? {
  parts = headline.replace(" up to", "").split(' ').list().map(part => Text(part))
  size = if parts[1].strip_prefix("$") is some(figures) {
    try figures.replace(",", "").to_int()
  } else {
    (try Hundredths.read(parts[1])).units
  }

  match parts[0] {
    "Add" => size
    "Cut" => -size
    else => none
  }
}

test "under a project cap, the button does what the advice says, and it costs what it says" (
  question: Question,
) {
  (budget, position, span) = question.parts(each(:total, :direct))
  (line, advice) = (budget.lines[position], advise(budget, position, span))
  var made = copy budget
  fit_to_cap(edit made, line.id, span)
  expect made.lines[position] == advice.proposed

  changed =
    budget.terms.years().filter(year => advice.proposed.quantity_in(year) != line.quantity_in(year))
  years = match span {
    :only(year) => "in year {year + 1}"
    :every_year if 0 < changed.size < budget.terms.year_count => in_years(changed)
    :every_year => "in every year"
  }

  emptied = typed_in(budget, position, span, -max_dollars)
  excess = -project_room(emptied)
  if excess > 0 {
    expect advice.headline == "Cutting this isn't enough" and made == budget
    expect advice.detail
      == "With nothing here {years}, the budget is still {dollars(excess)} over the cap."
    return
  }

  change = read_change(advice.headline) else 0
  expect made == typed_in(budget, position, span, change) and project_room(made) >= 0

  one_more = typed_in(budget, position, span, change + 1)
  expect one_more == made or project_room(one_more) < 0
  limit = if change < 0 {
    "A smaller cut wouldn't be enough."
  } else if one_more != made {
    "Another {if line.is_person() { "0.01 months" } else { "$1" }} {years} wouldn't fit."
  } else if line.is_person() {
    "They have no more time available."
  } else {
    "No more can be entered."
  }

  if change == 0 {
    expect advice.headline == "No room to grow" and advice.detail == limit
    return
  }

  in_full = budget.terms.years()
    .count(year => advice.proposed.quantity_in(year) == line.quantity_in(year) + change)
  expect in_full > 0 and advice.headline.ends_with(years)
  expect advice.headline.contains("up to") == (in_full < changed.size)

  (before, after) = (work_out(budget), work_out(made))
  (verb, sign) = if change < 0 { ("saves", -1) } else { ("adds", 1) }
  direct = dollars(sign * (after.direct() - before.direct()))
  overhead = dollars(sign * (after.overhead() - before.overhead()))
  expect advice.detail
    == "That {verb} {direct} of direct costs and {overhead} of overhead, "
      + "and leaves {dollars(project_room(made))} under the cap. {limit}"
}
