// What holds of the advice under any caps. Each kind of cap has its own tests beside this file.
import ../rules/units { Year }
import ./questions { Margin, Question, under_both }

// Reads the years from the end of "Cut $5 in years 2 and 3", or of "Add $5 in every year".
fn years_named(sentence: Str, budget: Budget) -> List<Year> {
  ending = sentence.cut_text(" in ").1 else panic("it names no year")
  budget.terms.years().filter(year => ending == "every year" or ending.contains("{year + 1}"))
}

test "under any caps, a cut or an addition names just the years whose figures change" (
  question: Question,
  near: Year,
  margin: Margin,
) {
  (both, position, span, _) = under_both(question, near, margin, :total)
  var budget = copy both
  (project, yearly) = (both.terms.caps.project, both.terms.caps.yearly)
  (kept_project, kept_yearly) = each((true, true), (true, false), (false, true))
  budget.set_caps(
    if kept_project { project } else { :off },
    if kept_yearly { yearly } else { :off },
  )

  (line, advice) = (budget.lines[position], advise(budget, position, span))
  changed =
    budget.terms.years().filter(year => advice.proposed.quantity_in(year) != line.quantity_in(year))
  if changed.is_empty() { return }

  expect years_named(advice.headline, budget) == changed
  expect changed.size == budget.terms.year_count or not advice.detail.contains("every year")
  reasons = advice.detail.split_text(". ").list().filter(it => it.contains("calls for the cut"))
  expect reasons.is_empty() or reasons.flat_map(it => years_named(it, budget)).sorted() == changed
}
