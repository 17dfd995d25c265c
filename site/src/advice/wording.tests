// The tests' own way of listing years. It mustn't share the advice's, or one slip would change
// both.
import ../rules/units { Year }

pub fn listed(items: [Text], last_word: Str) -> Text {
  (start, some(last)) = items.join("|").cut_last('|') else return items.join("")
  "{start.replace("|", ", ")} {last_word} {last}"
}

pub fn in_years(years: [Year]) -> Text {
  if years.size == 1 { return "in year {years[0] + 1}" }
  "in years {listed(years.map(year => "{year + 1}"), "and")}"
}
