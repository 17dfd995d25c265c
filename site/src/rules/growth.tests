import ./lines { Line }
import ./samples { budget_of, expense, professor, usual }
import ./search { year_search }
import ./steps { filled, filling_step }
import ./terms { CapBasis, Caps, Terms }
import ./units { Dollars }

fn under(cap: Dollars, lines: [Line], project_basis: CapBasis = :total) -> Budget {
  budget_of(
    Terms { ..usual, caps: Caps { ..usual.caps, project: :dollars(cap), project_basis } },
    lines,
  )
}

fn project_step(budget: Budget, position: Size, span: Span) -> Step? {
  largest_step(budget, position, project_search(budget, position, span))
}

test "equipment gets all the room, and travel shares it with overhead" {
  budget =
    under(17_500, [expense("Rig", :equipment, 1_000, 0, 0), expense("Trips", :travel, 1_000, 0, 0)])
  expect project_step(budget, 0, :only(2)) == 15_000
  expect project_step(budget, 1, :only(2)) == 10_000

  // Each year's overhead rounds up from a half, which uses the last dollar.
  expect project_step(budget, 1, :every_year) == 3_333
}

test "a partner's growth bears overhead only until it crosses the threshold" {
  // Of the 20,000 that's left, 7,500 buys the 5,000 up to the threshold.
  budget = under(50_000, [expense("North", :partner, 0, 20_000, 0)])
  expect project_step(budget, 0, :only(each(0, 1, 2))) == 17_500
}

test "a person stops at the cap or at their available time, whichever comes first" {
  // With benefits and overhead, a hundredth of a month costs $195.
  expect project_step(under(20_000, [professor("Ada", 0)]), 0, :only(0)) == 102

  budget = under(900_000, [professor("Ada", 1)])
  expect project_step(budget, 0, :every_year) == filling_step
  :person(ada) = filled(budget, 0, :every_year).lines[0].item else panic("Ada is a person")
  expect ada.efforts.map(effort => effort.months.units) == [300, 300, 300, 100, 100]
}

test "over the cap, the answer is a cut, if one is enough" {
  budget = under(9_000, [
    expense("Rig", :equipment, 9_000, 0, 0), expense("Trips", :travel, 200, 1_000, 0),
  ])
  expect project_step(budget, 0, :every_year) == -1_800
  expect project_step(budget, 1, :every_year) == -1_000
  expect project_step(budget, 1, :only(1)) is none
}

test "a cap on direct costs leaves overhead out" {
  lines = [expense("Trips", :travel, 1_000, 4_000, 2_000)]
  expect project_step(under(10_000, lines, project_basis: :direct), 0, :only(0)) == 3_000

  var yearly = under(10_000, lines)
  yearly.set_caps(:off, :dollars(10_000))
  expect largest_step(yearly, 0, year_search(0)) == 9_000

  made = fitted_year_by_year(yearly, 0, :every_year)
  expect made.lines[0].item == expense("Trips", :travel, 10_000, 10_000, 10_000).item
}
