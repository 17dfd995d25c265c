// How figures, dates and refusals are written.
import time
import ./rules/budget { Refusal, max_lines }
import ./rules/cap { Cap }
import ./rules/lines { Line }
import ./rules/terms { Terms }
import ./rules/units { Hundredths, Year }

const month_names = [
  "Jan", "Feb", "Mar", "Apr", "May", "Jun", "Jul", "Aug", "Sep", "Oct", "Nov", "Dec",
]

pub fn dollars(amount: Int) -> Text {
  sign = if amount < 0 { "−" } else { "" }
  "{sign}${amount.abs().with_commas()}"
}

// Leaves out the zeros at the end of a fraction.
pub fn number(value: Hundredths) -> Text {
  full = "{value}"
  full.strip_suffix(".00") else full.strip_suffix("0") else full
}

pub fn percent(rate: Hundredths) -> Text { "{number(rate)}%" }

pub fn months(count: Hundredths) -> Text {
  if count == 1 { "1 month" } else { "{number(count)} months" }
}

// What a line has in a year, which for a person is in hundredths of a month.
pub fn describe_quantity(line: Line, quantity: Int) -> Text {
  if line.is_person() { months(Hundredths.units(quantity)) } else { dollars(quantity) }
}

pub fn year_name(year: Year) -> Text { "Year {year + 1}" }

pub fn cap_name(cap: Cap) -> Text {
  if cap is :year(year) { year_name(year) } else { "Project" }
}

// As in "a, b and c".
pub fn series(items: [Text], conjunction: Str = "and") -> Text {
  last = items.last() else return ""
  if items.size == 1 { last } else { "{items[..items.size - 1].join(", ")} {conjunction} {last}" }
}

pub fn year_dates(terms: Terms, year: Year) -> Text { dates(terms.start, year, year + 1) }

pub fn project_dates(terms: Terms) -> Text { dates(terms.start, 0, terms.year_count) }

fn dates(start: time.YearMonth, from_year: Int, to_year: Int) -> Text {
  "{month_after(start, from_year * 12)} – {month_after(start, to_year * 12 - 1)}"
}

fn month_after(start: time.YearMonth, count: Int) -> Text {
  from_january = start.month - 1 + count
  "{month_names[from_january % 12]} {start.year + from_january / 12}"
}

pub fn explain(refusal: Refusal) -> Text {
  match refusal {
    :name_is_taken => "Another line has that name. Keep each person or partner on one line, so that their time or their threshold counts once."
    :too_many_lines => "A budget can have at most {max_lines} lines."
    :no_ids_left => "This budget came from a damaged file, and can't take another line."
    :line_is_gone => "That line has been changed or removed in another tab."
    :advice_is_stale => "The budget has changed, so that advice no longer holds."
    :no_cap_left => "A budget needs a project cap or a yearly cap, so they can't both be off."
    :only_one_year => "The project is now one year long, so there's no other year to move to."
    :not_available(year, available) =>
      "That's more than the {months(available)} available in year {year + 1}."
  }
}

expect [1_234_567, 0, -50].map(dollars) == ["$1,234,567", "$0", "−$50"]
expect [number(10), number(1.5), number(0.25), number(0)] == ["10", "1.5", "0.25", "0"]
expect dates(time.YearMonth { year: 2027, month: 1 }, 1, 2) == "Jan 2028 – Dec 2028"
expect dates(time.YearMonth { year: 2027, month: 12 }, 0, 3) == "Dec 2027 – Nov 2030"
