// The advice under a yearly cap alone, on generated budgets, against the plain version.
import ../rules/growth { fit_to_cap }
import ../rules/plain { work_out, year_room }
import ../rules/units { max_dollars }
import ../words { describe_quantity }
import ./advice { advise }
import ./questions { Question, near_a_year, typed_in }
import ./wording { in_years, listed }

test "under a yearly cap, each year is judged by itself, and the words say what happens to it" (
  question: Question,
  near: Year,
  is_exact: Bool,
) {
  (budget, position, span) = near_a_year(question, near, is_exact)
  (line, advice) = (budget.lines[position], advise(budget, position, span))
  var made = copy budget
  fit_to_cap(edit made, line.id, span)
  expect made.lines[position] == advice.proposed

  chosen = budget.terms.years().filter(year => span == :every_year or span == :only(year))
  is_cut = chosen.any(year => year_room(budget, year) < 0)
  var expected = copy budget, changed = List<Year>(), sizes = List<Int>()
  var capped = List<Text>(), full = List<Year>(), excesses = List<Text>()
  for year in chosen {
    if is_cut and year_room(budget, year) >= 0 { continue }
    excess = -year_room(typed_in(budget, position, :only(year), -max_dollars), year)
    if excess > 0 {
      excesses.push("year {year + 1} is still {dollars(excess)} over")
      continue
    }

    change = advice.proposed.quantity_in(year) - line.quantity_in(year)
    expected = typed_in(expected, position, :only(year), change)
    one_more = typed_in(expected, position, :only(year), 1)
    expect year_room(expected, year) >= 0
      and (one_more == expected or year_room(one_more, year) < 0)
    if one_more == expected { full.push(year) } else { capped.push("{year + 1}") }
    if change != 0 {
      changed.push(year)
      sizes.push(change.abs())
    }
  }

  expect made == expected

  var sentences = List<Text>()
  if sizes.max() is some(size) {
    (verb, effect, sign) = if is_cut { ("Cut", "saves", -1) } else { ("Add", "adds", 1) }
    up_to = if sizes.min() == size { "" } else { " up to" }
    is_everywhere = span == :every_year and changed.size == budget.terms.year_count
    when = if is_everywhere { "in every year" } else { in_years(changed) }
    expect advice.headline == "{verb}{up_to} {describe_quantity(line, size)} {when}"

    (before, after) = (work_out(budget), work_out(made))
    direct = dollars(sign * (after.direct() - before.direct()))
    overhead = dollars(sign * (after.overhead() - before.overhead()))
    rooms = listed(changed.map(it => "{dollars(year_room(made, it))} in year {it + 1}"), "and")
    sentences.push("That {effect} {direct} of direct costs and {overhead} of overhead,")
    sentences.push("and leaves {rooms} under the cap.")
    if is_cut { sentences.push("A smaller cut wouldn't be enough.") }
  } else {
    expect advice.headline == if is_cut { "Cutting this isn't enough" } else { "No room to grow" }
  }

  (least, at_most) = if line.is_person() {
    ("0.01 months", "They have no more time available")
  } else {
    ("$1", "No more can be entered")
  }

  if not is_cut and not capped.is_empty() {
    sentences.push("Another {least} in year {listed(capped, "or")} wouldn't fit.")
  }

  if not full.is_empty() { sentences.push("{at_most} {in_years(full)}.") }
  if not excesses.is_empty() {
    sentences.push("With nothing here, {listed(excesses, "and")} the cap.")
  }

  elsewhere =
    budget.terms.years().filter(year => not chosen.has(year) and year_room(made, year) < 0)
  if not elsewhere.is_empty() {
    verb = if elsewhere.size == 1 { "is" } else { "are" }
    sentences.push("{in_years(elsewhere).replace("in y", "Y")} {verb} still over the cap.")
  }

  expect advice.detail == sentences.join(" ")
}
